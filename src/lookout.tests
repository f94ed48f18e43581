import sim
import ./atlas { Atlas }
import ./flood { Trace }
import ./land { Edge }
import ./site { Gap }
import ./solver { Sharing }
import ./watch { Thresholds }
import ./units

const side = 6
const one_band = Sharing { cores: 1 }
const hour = 3_600_000

// Bands this small are dealt again and again as the water spreads.
fn eager(cores: Int) -> Sharing { Sharing { cores, least_cells: 1, steps_per_deal: 2 } }

fn any_point() -> Text { "{Sim.below(200 * side)} {Sim.below(200 * side)}" }

fn any_metres(most_cm: Int) -> F64 { F64(Sim.below(most_cm)) / 100.0 }

// The breach is in the west, and a few roads wander between three places. Some are raised, some
// cross the breach or a wall, and many share cells.
fn any_flood(
  levels: Str,
  open_edges: [Edge],
  thresholds: Thresholds,
  sharing: Sharing,
) -> (Flood, Watch) {
  var heights = "ncols {side}\nnrows {side}\nxllcorner 0\nyllcorner 0\ncellsize 200\n"
  for i in 0..side * side {
    heights.add(if i % side > 0 and Sim.below(12) == 11 { "-9999 " } else { "{any_metres(100)} " })
  }

  var roads = "name,from,to,level,via\n"
  for _ in 0..=Sim.below(6) {
    ends = "{sim.one_of(["a", "b", "c"])},{sim.one_of(["a", "b", "c"])}"
    level = sim.one_of(["", "{any_metres(200)}"])
    roads.add("Road,{ends},{level},{sim.one_of(["", any_point()])}\n")
  }

  flood_of(heights, roads, levels, open_edges, thresholds, sharing)
}

fn flood_of(
  heights: Str,
  roads: Str,
  levels: Str,
  open_edges: [Edge],
  thresholds: Thresholds,
  sharing: Sharing = one_band,
) -> (Flood, Watch) {
  ground = site.read_ground(heights)
  gap = Gap.read("100,300,100,500") else panic("the gap is valid")
  breach = site.place_breach(ground, gap, 20_000)
  land = site.lay_out(ground, breach, open_edges, _ => 0.02)
  places = atlas.read_places(
    "name,kind,x,y\na,junction,300,100\nb,junction,500,1100\nc,shelter,900,500\n",
    ground,
  )
  map = Atlas { places, roads: atlas.read_roads(roads, places, ground.frame) }
  watch = Watch(map, land, breach, thresholds)
  (Flood(land, river.parse("hour,level\n{levels}"), breach, thresholds.under, sharing), watch)
}

fn expect_same(a: Watch, b: Watch) {
  expect a.histories == b.histories and a.spots == b.spots and a.thresholds == b.thresholds
  expect a.access.cut_off == b.access.cut_off and a.access.rejoined == b.access.rejoined
  expect a.access.is_passable() == b.access.is_passable()
  expect a.access.has_route() == b.access.has_route()
}

// Returns the watch, once it has been compared with one that looked at everything.
fn expect_same_as_looking(flood: Flood, watch: Watch, end: Ms) -> Watch {
  var plain_flood = copy flood, plain_watch = copy watch
  while plain_flood.time < end {
    plain_flood.step(end)
    plain_watch.look(
      watch.all_roads(),
      at => plain_flood.surface_at(at),
      proof_only(plain_flood.surface()),
      plain_flood.seconds(),
    )
  }

  var fast_flood = copy flood, fast_watch = copy watch
  run(edit fast_flood, edit fast_watch, end)
  expect_same(fast_watch, plain_watch)

  // A road that isn't raised is as deep as the deepest of its cells, and goes under with the first.
  traces = List.filled_by(flood.land.rows, row => fast_flood.traces(row))
  for road, spots in watch.spots {
    if spots.any(spot => spot.level > flood.land.ground[spot.at]) { continue }
    var crossed = List<Trace>()
    for row in 0..flood.land.rows {
      for column, trace in traces[row] {
        at = flood.land.index(land.Cell { column, row })
        if spots.any(spot => spot.at == at) { crossed.push(trace) }
      }
    }

    history = fast_watch.histories[road]
    expect history.deepest == crossed.map(trace => trace.greatest_depth).max()
    expect history.under == crossed.filter_map(trace => trace.arrival).min()
  }

  // The alarms share their place with the arrival times.
  for row in 0..flood.land.rows {
    for column in 0..side {
      cell = land.Cell { column, row }
      expect fast_flood.arrival(cell) == plain_flood.arrival(cell)
    }
  }

  fast_watch
}

type Cores = Int where 1 <= it <= 4

test "the alarms miss nothing as a river rises and falls" (open_edges: List<Edge>, cores: Cores) {
  levels = List.filled_by(7, i => "{F64(i) / 3.0},{any_metres(400) - 1.0}").join("\n")
  depths: List<units.Depth> = [100, 10_000, 30_000, 80_000]
  thresholds = Thresholds { under: sim.one_of(depths), impassable: sim.one_of(depths) }
  (flood, watch) = any_flood(levels, open_edges, thresholds, eager(cores))
  _ = expect_same_as_looking(flood, watch, 2 * hour)
}

test "the alarms follow a road that closes and opens twice, and one that the breach took" {
  heights = "ncols 6\nnrows 6\nxllcorner 0\nyllcorner 0\ncellsize 200\n" + "0.2 ".repeat(36)
  roads = "name,from,to,level,via\nLow,a,c,,\nHigh,a,c,0.6,\nBank,a,b,,100 400\n"
  levels = "0,2\n1,2\n1.01,0\n6,0\n6.01,2\n7,2\n7.01,0\n12,0"
  thresholds = Thresholds { under: each(10_000, 50_000), impassable: 30_000 }
  (flood, watch) = flood_of(heights, roads, levels, [], thresholds)
  after = expect_same_as_looking(flood, watch, 12 * hour)
  expect after.access.cut_off[0] is some(first) and first.time < 3600 and first.last_road == 1
  expect after.access.rejoined[0] is some(last) and last > 7 * 3600
  expect after.histories[2].is_washed_out and after.histories[2].under is not none
}

// The breach is in the south, so every band's first row keeps moving north with the water.
test "the alarms follow roads that end in every row, as the rows are dealt from band to band" {
  rows = 16
  heights =
    "ncols 6\nnrows {rows}\nxllcorner 0\nyllcorner 0\ncellsize 200\n" + "0.2 ".repeat(6 * rows)
  var roads = "name,from,to,level,via\n"
  for row in 0..rows {
    roads.add("Spur,c,c,{0.2 + F64(row) / 20.0},900 {100 + 200 * row}\n")
  }

  roads.add("Link,a,c,0.5,\n")
  thresholds = Thresholds { under: 10_000, impassable: 30_000 }
  levels = "0,2.5\n2,2.5\n2.01,0\n9,0"
  (flood, watch) = flood_of(heights, roads, levels, [:north], thresholds, eager(each(2, 4)))
  after = expect_same_as_looking(flood, watch, 9 * hour)
  expect after.histories.all(history => history.impassable is not none)
  expect after.access.is_passable().all(is_passable => is_passable)
  (on_one_core, _) = flood_of(heights, roads, levels, [:north], thresholds)
  expect_same(after, expect_same_as_looking(on_one_core, watch, 9 * hour))
}
