import sim
import ./land { Cell, Edge, Patch }
import ./plain { Water }

const arrival_depth = 10_000

// Runs the solver and the plain version side by side, and compares all that they know at each step.
// Before each step, `pour` may name a cell and a new depth for it.
fn expect_same_as_plain(land: Land, cores: Int, steps: Size, pour: fn(Int) -> (Cell, Int)?) {
  var solver = Solver(land, arrival_depth, Sharing { cores, least_cells: 1, steps_per_deal: 3 })
  var water = Water.still(land.ground)
  var highest = copy land.ground, arrival = List<Seconds?>.filled(land.ground.size, none)
  var last_step = 60_000
  for count in 0..steps {
    now = Seconds(count)
    if pour(count) is some((cell, depth)) and not land.is_wall(cell) {
      at = land.index(cell)
      level = Level(land.ground[at] + depth)
      solver.set_surface(land, at, level, now)
      water.surface[at] = level
      note(land, water, now, edit highest, edit arrival)
    }

    // Two steps in three are as long as the last, if that's stable.
    stable = face.stable_step(land.cell_metres, solver.deepest)
    step = if count % 3 == 0 { stable } else { min(stable, last_step) }
    pace = Pace(land.cell_metres, step, last_step)
    last_step = step
    drained = solver.step(land, pace, now)
    water = plain.step(land, water, pace)
    note(land, water, now, edit highest, edit arrival)
    expect solver.deepest
      == List.filled_by(highest.size, at => water.surface[at] - land.ground[at]).max()

    var left = 0
    for at in land.outfalls {
      left += replace(edit water.surface[at], land.ground[at]) - land.ground[at]
    }

    expect drained == left
    expect solver.water(land) == water
  }

  expect List.filled_by(highest.size, at => solver.highest_at(land, at)) == highest
  expect List.filled_by(arrival.size, at => solver.arrival_at(land, at)) == arrival
}

fn Solver.water(self, land: Land) -> Water {
  var surface = List<Level>(), east = List<face.Flow>(), south = List<face.Flow>()
  for number in 0..land.row_count() {
    var opened = copy @row(number)
    opened.open(land.ground_of_row(number))
    surface.extend(opened.strip.surface)
    east.extend(opened.strip.east)
    south.extend(opened.strip.south)
  }

  Water { surface, east, south }
}

fn note(land: Land, water: Water, now: Seconds, edit highest: [Level], edit arrival: [Seconds?]) {
  for at, level in water.surface {
    if level > highest[at] { highest[at] = level }
    if arrival[at] is none and level - land.ground[at] >= arrival_depth { arrival[at] = now }
  }
}

type Columns = Int where 1 <= it <= 70
type Rows = Int where 1 <= it <= 8
type Cores = Int where 1 <= it <= 4

// How uneven the ground is, and how deep a pour may be. The last is as far as heights go.
table Relief | units: Int {
  flat       | 1
  delta      | 100_000
  hills      | 3_000_000
  absurd     | 500_000_000
}

test "the solver matches the plain version on any land" (
  columns: Columns,
  rows: Rows,
  ground: Relief,
  flood: Relief,
  open_edges: List<Edge>,
  cores: Cores,
  is_even: Bool,
) {
  usual = sim.one_of([0.005, 0.05, 1.0])
  land = Land(columns, rows, sim.one_of([1.0, 30.0, 10_000.0]), open_edges, _ => {
    if Sim.below(10) == 0 { return none }
    Patch {
      ground: Level(Sim.below(ground.units) - 50_000),
      roughness: if is_even { usual } else { sim.one_of([0.005, 0.05, 1.0]) },
    }
  })

  expect_same_as_plain(land, cores, 30, count => {
    if count % 8 != 1 { return none }
    (Cell { column: Sim.below(columns), row: Sim.below(rows) }, Sim.below(flood.units + 1))
  })
}

test "the solver matches the plain version as a flood crosses blocks and rows in every direction" {
  land = Land(61, 9, 30.0, Edge.all, _ => Patch { ground: 0, roughness: 0.02 })
  expect_same_as_plain(land, each(1, 3), 150, _ => (Cell { column: 30, row: 4 }, 400_000))
}

test "alarms ring at exactly their depths, and don't disturb the time of arrival" {
  land = Land(1, 1, 30.0, [], _ => Patch { ground: 500, roughness: 0.05 })
  at = land.index(Cell { column: 0, row: 0 })
  var solver = Solver(land, arrival_depth, Sharing { cores: 1 })
  solver.set_alarm(land, at, 1, Alarm { reaches: 5 })
  solver.set_alarm(land, at, 1, Alarm { reaches: 100 })
  solver.set_alarm(land, at, 2, Alarm { reaches: 20_000, falls_below: 99 })

  // The cell has walls all round, so a step leaves it as it is.
  cases: List<(Int, List<Tag>)> = [
    (98, [2]),
    (99, []),
    (100, [1]),
    (19_999, [1]),
    (20_000, [1, 2]),
    (99, []),
    (0, [2]),
  ]
  for now, (depth, tags) in cases {
    solver.set_surface(land, at, Level(500 + depth), Seconds(now))
    expect solver.take_rung() == tags
    _ = solver.step(land, Pace(30.0, 1000, 1000), Seconds(now))
    expect solver.take_rung() == tags
  }

  expect solver.arrival_at(land, at) == 3
}

// A cell that has an alarm keeps its arrival in another place.
test "water that's revised away counts toward neither a cell's highest surface nor its arrival" {
  land = Land(1, 1, 30.0, [], _ => Patch { ground: 0, roughness: 0.05 })
  at = land.index(Cell { column: 0, row: 0 })
  var solver = Solver(land, arrival_depth, Sharing { cores: 1 })
  if each(false, true) { solver.set_alarm(land, at, 1, Alarm { reaches: 20_000 }) }

  cases: List<(Level, Level, Seconds?)> = [
    (9999, 9999, none),
    (0, 9999, none),
    (10_000, 10_000, 2),
    (0, 10_000, 2),
  ]
  for now, (level, highest, arrival) in cases {
    highest_before = solver.highest_at(land, at)
    solver.set_surface(land, at, 50_000, Seconds(now))
    solver.revise_surface(land, at, level, highest_before, Seconds(now))
    expect solver.highest_at(land, at) == highest and solver.arrival_at(land, at) == arrival
  }
}

data Setting { at: Size, alarm: Alarm }

test "just the right alarms ring, as their rows are dealt from band to band" (_run: u8) {
  land = Land(3, 14, 30.0, [:south], _ => Patch { ground: Level(Sim.below(5000)), roughness: 0.02 })
  var solver = Solver(land, arrival_depth, Sharing {
    cores: 2 + Sim.below(3),
    least_cells: 1,
    steps_per_deal: 2,
  })

  // Water that spread evenly from the middle would leave two bands as they were.
  spring = land.index(Cell { column: 1, row: sim.one_of([0, 3, 13]) })
  var settings = Map<Tag, Setting>(), deals = Set<List<Size>>()
  for now in 0..40 {
    for _ in 0..3 {
      // Each tag has a cell of its own.
      tag = Tag(Sim.below(3 * 14))
      at = land.index(Cell { column: tag % 3, row: tag / 3 })
      was_wet = solver.highest_at(land, at) > land.ground[at]
      alarm = Alarm {
        reaches: sim.one_of([none, some(1 + Sim.below(100_000))]),
        falls_below: if was_wet { sim.one_of([none, some(Sim.below(100_000))]) } else { none },
      }

      solver.set_alarm(land, at, tag, alarm)
      settings[tag] = Setting { at, alarm }
    }

    if now < 20 { solver.set_surface(land, spring, 300_000, Seconds(now)) }
    _ = solver.take_rung()
    step = face.stable_step(30.0, 300_000)
    _ = solver.step(land, Pace(30.0, step, step), Seconds(now))
    deals.add(solver.bands.map(each => each.first))

    due = settings.filter_map((tag, setting) => {
      depth = solver.surface_at(land, setting.at) - land.ground[setting.at]
      is_due = depth >= (setting.alarm.reaches else depth + 1)
        or depth < (setting.alarm.falls_below else 0)
      if is_due { some(tag) } else { none }
    })

    expect solver.take_rung() == due.sorted()
  }

  expect deals.size >= 3
}
