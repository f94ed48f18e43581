import sim
import ./land { Edge, Patch }

const metre = 100_000
const hour = 3_600_000
const corner = Cell { column: 0, row: 0 }

// Cells are 100 m wide, and the breach is in the north-west one.
fn flood_of(
  columns: Size,
  rows: Size,
  levels: Str,
  width_metres: F64,
  sill: Level = 0,
  open_edges: [Edge] = [],
  ground: fn(Cell) -> Int,
) -> Flood {
  land = Land(columns, rows, 100.0, open_edges, cell => Patch {
    ground: Level(ground(cell)),
    roughness: 0.05,
  })

  Flood(
    land,
    river.parse("hour,level\n{levels}"),
    Breach { cells: [corner], scoured: Set.of([corner]), width_metres, sill },
    10_000,
  )
}

fn Flood.run_until(edit self, end: Ms) {
  while @time < end { @step(end) }
}

fn Flood.metres_deep(self, column: Size, row: Size = 0) -> F64 {
  at = @land.index(Cell { column, row })
  units.metres(@surface_at(at) - @land.ground[at])
}

test "a free breach lets in what the weir formula says" {
  var flood = flood_of(4, 4, "0,7\n1,7", 10.0, sill: 5 * metre, ground: _ => 0)
  flood.run_until(hour)
  expected = 1.705 * 10.0 * F64(2).pow(1.5) * 3600.0
  expect (flood.land.cubic_metres(flood.remaining()) / expected - 1.0).abs() < 0.001
}

test "a breach as wide as its cell follows the weir formula, though the cell's face is a weir too" {
  var flood = flood_of(3, 1, "0,1\n3,1", 100.0, 0, [:east], cell => -cell.column * 5 * metre)
  flood.run_until(3 * hour)
  expected = 1.705 * 100.0 * 3.0 * 3600.0
  expect (flood.land.cubic_metres(flood.ledger.entered) / expected - 1.0).abs() < 0.01
}

test "a basin fills to the river's level, and drains to the sill when the river falls" {
  var flood = flood_of(3, 2, "0,2\n6,2\n7,-1\n30,-1", 50.0, sill: metre / 2, ground: _ => 0)
  flood.run_until(6 * hour)
  expect (flood.metres_deep(2, 1) - 2.0).abs() < 0.005

  flood.run_until(30 * hour)
  expect (flood.metres_deep(2, 1) - 0.5).abs() < 0.005
  expect flood.ledger.back_to_river > 2 * flood.remaining() and flood.ledger.over_edges == 0
  expect flood.greatest_depth(Cell { column: 2, row: 1 }) >= 2 * metre
}

test "a river that stays at the sill lets nothing in" {
  var flood = flood_of(2, 2, "0,1\n5,3", 50.0, sill: 3 * metre, ground: _ => 0)
  flood.run_until(5 * hour)
  expect flood.ledger == Ledger {} and flood.arrival(corner) is none
}

test "a river that jumps within a step doesn't throw water above its own level" {
  var flood = flood_of(3, 3, "0,-1\n0.001,3\n1,3", 100.0, ground: _ => 0)
  flood.run_until(60_000)
  expect 0 < flood.greatest_depth(corner) <= 3 * metre
}

test "a channel to an open edge settles at Manning's normal depth" {
  var flood =
    flood_of(40, 1, "0,11\n12,11", 20.0, 10 * metre, [:east], cell => -cell.column * metre / 10)
  flood.run_until(12 * hour)
  normal_depth = (1.705 * 20.0 / 100.0 * 0.05 / F64(0.001).sqrt()).pow(0.6)
  expect (flood.metres_deep(15) / normal_depth - 1.0).abs() < 0.01
  expect flood.ledger.over_edges > flood.remaining()
}

// Hunter, Horritt, Bates, Wilson and Werner (2005) give the exact depth behind a front that crosses
// flat ground at a steady speed.
fn depth_behind_front(metres: F64, speed: F64) -> F64 {
  (7.0 / 3.0 * 0.05 * 0.05 * speed * speed * metres).pow(3.0 / 7.0)
}

test "a wave crosses flat ground as the exact solution does" {
  speed = 0.4
  levels =
    List.filled_by(61, i => "{F64(i) / 20.0},{depth_behind_front(speed * 180.0 * F64(i), speed)}")
  (cell_metres, per_km) = each((100.0, 10), (50.0, 20))
  land = Land(5 * per_km, 1, cell_metres, [], _ => Patch { ground: 0, roughness: 0.05 })
  gap = Breach { cells: [corner], scoured: Set.of([corner]), width_metres: cell_metres, sill: 0 }
  var flood = Flood(land, river.parse("hour,level\n{levels.join("\n")}"), gap, 10_000)
  flood.run_until(3 * hour)

  for km in 1..=3 {
    metres = 1000.0 * F64(km)
    exact = depth_behind_front(speed * 3.0 * 3600.0 - metres, speed)
    expect (flood.metres_deep(km * per_km) / exact - 1.0).abs() < 0.05

    // A cell begins to fill as soon as the one before it is wet, so the front runs a little ahead.
    arrival = flood.arrival(Cell { column: km * per_km, row: 0 }) else panic("the front has passed")
    expect 0.0 <= metres - speed * F64(arrival) < 2.0 * cell_metres
  }
}

type Few = Int where 1 <= it <= 5

test "every unit is accounted for at every step" (columns: Few, rows: Few, open_edges: List<Edge>) {
  levels = "0,{Sim.below(5)}\n0.1,{Sim.below(9)}\n0.2,{Sim.below(3) - 1}"
  sill = Level(Sim.below(2 * metre))
  var flood = flood_of(columns, rows, levels, 80.0, sill, open_edges, _ => Sim.below(3 * metre))
  while flood.time < hour / 5 {
    flood.step(hour / 5)

    var on_land = 0
    for row in 0..rows {
      for column in 0..columns {
        at = flood.land.index(Cell { column, row })
        expect flood.surface_at(at) >= flood.land.ground[at]
        on_land += flood.surface_at(at) - flood.land.ground[at]
      }
    }

    expect flood.ledger.entered == on_land + flood.ledger.back_to_river + flood.ledger.over_edges
  }
}

// The breach takes the whole west column, and the river swings widely, so water surges into its
// cells and goes back through them.
test "each cell's greatest depth and arrival go by its depths between the steps" (
  columns: Few,
  rows: Few,
  open_edges: List<Edge>,
) {
  land = Land(columns, rows, 100.0, open_edges, _ => Patch {
    ground: Level(Sim.below(2 * metre)),
    roughness: 0.02,
  })

  cells = List.filled_by(rows, row => Cell { column: 0, row })
  gap = Breach { cells, scoured: Set.of(cells), width_metres: 100.0 * F64(rows), sill: 0 }
  levels = "0,{Sim.below(6)}\n0.1,{Sim.below(6)}\n0.2,{Sim.below(6) - 1}"
  under = Depth(1 + Sim.below(4 * metre))
  var flood = Flood(land, river.parse("hour,level\n{levels}"), gap, under)
  var seen = List.filled_by(rows, row => flood.traces(row))
  while flood.time < hour / 5 {
    flood.step(hour / 5)
    for row, edit traces in seen {
      for column, edit trace in traces {
        cell = Cell { column, row }
        depth = flood.surface_at(land.index(cell)) - trace.ground
        trace.greatest_depth = max(trace.greatest_depth, depth)
        if trace.arrival is none and depth >= under { trace.arrival = flood.seconds() }
        expect flood.greatest_depth(cell) == trace.greatest_depth
        expect flood.arrival(cell) == trace.arrival
      }

      expect flood.traces(row) == traces
    }

    is_wet_beyond = seen.any(traces => traces[1..].any(trace => trace.greatest_depth > 0))
    if open_edges.is_empty() { expect flood.has_spread() == is_wet_beyond }
  }
}
