// A flood in progress: the river feeds the breach, the water spreads, and some of it leaves again.
import ./breach { Breach }
import ./face { Pace, StepMs }
import ./land { Cell, Land }
import ./plain
import ./river { Ms, River }
import ./row { Alarm, Span, Tag }
import ./solver { Alarms, Sharing, Solver }
import ./units { Depth, Level, Seconds, ceiling }
import ./view

// The units of water that have crossed the map's boundary.
pub data Ledger { entered: Int = 0, back_to_river: Int = 0, over_edges: Int = 0 }

pub data Trace { ground: Level, greatest_depth: Depth, arrival: Seconds? }

pub fn Trace.is_wall(self) -> Bool { @ground == ceiling }

// A cell of the breach, by its index in the land. `highest_before` is noted as each step begins,
// and is only for `trade_with_river` to use in that step.
data Inlet { at: Size, highest_before: Level = 0 }

pub type Flood {
  pub readonly land: Land,
  pub readonly time: Ms = 0,
  pub readonly ledger: Ledger = Ledger {},
  river: River,
  breach: Breach,
  solver: Solver,
  inlets: List<Inlet>,
  last_step: StepMs = 60_000,

  // The water at the start and after each step, and the highest that it has been in any of those.
  pub readonly past: ProofOnly<List<Snapshot>>,
  pub readonly highest: ProofOnly<List<Level>>,
}
  claim identical(@solver.land, @land)

  // The river meets the land in the breach's cells, and nowhere else.
  claim @inlets.size == @breach.cells.size and every i, inlet in @inlets {
    at = inlet.at
    at == @land.index_of(@breach.cells[i]) and @land.is_cell(at) and at < @land.ground.size
  }

  // What entered equals what remains plus what left.
  claim @ledger.entered == @solver.held() + @ledger.back_to_river + @ledger.over_edges

  claim @past.last() is some(last)
    and last.time == @time / 1000
    and last.surface == @solver.surface()
  claim @highest.size == @land.ground.size

  // The solver's record of a cell is the one to report, even in the breach.
  claim every at, level in @highest {
    if @land.is_cell(at) { level == @solver.highest_surface()[at] }
  }

// In the claims, a `surface` has the water's surface in every cell, by its index in the land.
pub spec data Snapshot { time: Seconds, surface: List<Level> }

pub spec fn Flood.surface(self) -> [Level] { @solver.surface() }

pub spec fn Flood.alarms(self) -> Alarms { @solver.alarms }

pub spec fn Flood.rung(self) -> [Tag] { @solver.rung }

// Whether the river, at this level, is above the floor of the gap in this cell.
spec fn Flood.is_fed(self, at: Int, river: Level) -> Bool {
  (any inlet in @inlets { inlet.at == at })
    and river > @breach.sill
    and @land.ground.get(at) is some(ground)
    and river > ground
}

// Starts with dry land. Water has arrived in a cell once it's `arrival_depth` deep. `sharing` only
// changes the speed.
pub fn Flood.new(
  take land: Land,
  take river: River,
  take breach: Breach,
  arrival_depth: Depth,
  sharing: Sharing = Sharing { cores: 1 },
) -> Flood {
  require breach.cells.all(cell => not land.is_wall(cell))
  claim identical(result.land, land) and result.time == 0 and result.highest == land.ground
  claim identical(result.river, river) and identical(result.breach, breach)
  claim result.past == [Snapshot { time: 0, surface: land.ground }]

  solver = Solver(land, arrival_depth, sharing)
  inlets = breach.cells.map(cell => Inlet { at: land.index(cell) })
  spec ground = land.ground
  Flood {
    land,
    river,
    breach,
    solver,
    inlets,
    past: proof_only([Snapshot { time: 0, surface: ground }]),
    highest: proof_only(ground),
  }
}

// Takes one step, which doesn't go past `end`.
pub fn Flood.step(edit self, end: Ms) {
  require @time < end <= @river.end()
  spec before = (old self).surface()
  claim old @time < @time <= end
  claim @past == old @past + [Snapshot { time: @seconds(), surface: @surface() }]
  claim every at, level in @highest { level == max((old @highest)[at], @surface()[at]) }
  claim identical(@river, old @river) and identical(@breach, old @breach)

  // Only what the solver drains is counted as having left over the edges.
  claim last Solver.step returned drained and @ledger.over_edges == old @ledger.over_edges + drained

  // No depth is negative.
  claim plain.is_above_ground(@land, @surface())

  // A cell only gains water from a neighbor whose surface is above the ground on both sides, or
  // from a river that's above the floor of the gap there.
  claim every at, level in @surface() {
    if level > before[at] and plain.has_no_inflow(@land, before, at) {
      @is_fed(at, @river.level_at(old @time + (@time - old @time) / 2))
    }
  }

  // No alarm is missed.
  claim identical(@alarms(), (old self).alarms())
  claim solver.has_rung(@alarms(), @land.ground, before, @surface(), @rung())

  step: StepMs = min(@stable_step(), end - @time)
  river = @river.level_at(@time + step / 2)

  for edit inlet in @inlets { inlet.highest_before = @solver.highest_at(@land, inlet.at) }
  prove every inlet in @inlets {
    @land.is_cell(inlet.at) and inlet.highest_before == @highest[inlet.at]
  }

  @time += step
  now = seconds_of(@time)
  @ledger.over_edges += @solver.step(@land, Pace(@land.cell_metres, step, @last_step), now)
  @last_step = step

  for inlet in @inlets {
    // The ledger has what ran off the edges, and each inlet's gain or loss so far.
    invariant @ledger.entered == @solver.held() + @ledger.back_to_river + @ledger.over_edges
    invariant @solver.has_rung_since(before)
    invariant every at, level in @solver.highest_surface() {
      if @land.is_cell(at) { level == max(@highest[at], @solver.surface()[at]) }
    }

    trade_with_river(edit @solver, edit @ledger, @land, @breach, inlet, river, step, now)
  }

  proof view.stays_above_ground(@solver.views, @land)
  spec surface = @solver.surface()
  @past = proof_only(@past + [Snapshot { time: now, surface }])
  @highest = proof_only(higher_of(@highest, surface))
}

// Lets a step's water in or out through one cell of the breach, once the solver has moved the rest.
fn trade_with_river(
  edit solver: Solver,
  edit ledger: Ledger,
  land: Land,
  gap: Breach,
  inlet: Inlet,
  river: Level,
  step: StepMs,
  now: Seconds,
) {
  proved require identical(land, solver.land) and inlet.at < land.ground.size
  proved require solver.highest_surface()[inlet.at]
    == max(inlet.highest_before, solver.surface()[inlet.at])
  spec before = (old solver).surface()
  spec highest = (old solver).highest_surface()

  // Only this cell changes, and its record counts the water that it's left with.
  claim solver.surface() == before.with_item_at(inlet.at, solver.surface()[inlet.at])
  claim solver.highest_surface()
    == highest.with_item_at(inlet.at, max(inlet.highest_before, solver.surface()[inlet.at]))

  // Water only comes in over the floor of the gap, and the ledger has all that comes and goes.
  claim if solver.surface()[inlet.at] > before[inlet.at] {
    river > gap.sill and river > land.ground[inlet.at]
  }

  claim ledger.entered - old ledger.entered
    == solver.held() - (old solver).held() + ledger.back_to_river - old ledger.back_to_river

  // No alarm is missed.
  claim solver.has_rung_since(before) and (old solver.rung).is_prefix_of(solver.rung)

  was = solver.surface_at(land, inlet.at)
  crest = max(land.ground[inlet.at], gap.sill)
  after = breach.surface_after(gap.wanted_gain(land, step, river, crest, was), river, crest, was)
  if after > was {
    ledger.entered += after - was
    solver.set_surface(land, inlet.at, after, now)
  } else if after < was {
    // This water was only there within the step, so it mustn't count as the cell's depth.
    ledger.back_to_river += was - after
    solver.revise_surface(land, inlet.at, after, inlet.highest_before, now)
  }
}

spec fn higher_of(a: [Level], b: [Level]) -> [Level] {
  opaque

  require a.size == b.size
  claim result.size == a.size and every at, level in result { level == max(a[at], b[at]) }

  range_list(0, a.size).map(at => max(a[at], b[at]))
}

// The river counts too, since the breach may be as deep as that after one step.
fn Flood.stable_step(self) -> StepMs {
  river = @river.level_at(@time)
  var deepest = @solver.deepest
  for inlet in @inlets { deepest = max(deepest, river - @land.ground[inlet.at]) }
  face.stable_step(@land.cell_metres, deepest)
}

// The time so far. It's rounded down, as every time that's reported is, so a warning errs early.
pub fn Flood.seconds(self) -> Seconds { seconds_of(@time) }

fn seconds_of(time: Ms) -> Seconds { Seconds(time / 1000) }

// The units of water on the land. They're counted cell by cell.
pub fn Flood.remaining(self) -> Int {
  claim @ledger.entered == result + @ledger.back_to_river + @ledger.over_edges

  var total = 0
  for number in 0..@land.row_count() {
    invariant total == @solver.views[..number].sum(each => each.held())

    total += @solver.surfaces(@land, number).sum(level => Int(level))
      - @land.ground_of_row(number).sum(level => Int(level))
  }

  total
}

// The claims make this needless, but it's cheap, and a wrong map could cost lives.
pub fn Flood.check_ledger(self) {
  if @ledger.entered != @remaining() + @ledger.back_to_river + @ledger.over_edges {
    panic("what entered equals what remains plus what left")
  }
}

// `at` is a cell's index in the land.
pub fn Flood.surface_at(self, at: Size) -> Level {
  require at < @land.ground.size
  claim never panics
  claim terminates
  claim result == @surface()[at]

  @solver.surface_at(@land, at)
}

// The highest that `surface_at` has been.
pub fn Flood.highest_surface_at(self, at: Size) -> Level {
  require at < @land.ground.size
  claim never panics
  claim terminates
  claim if @land.is_cell(at) { result == @highest[at] }

  @solver.highest_at(@land, at)
}

// An alarm on a cell of the breach may also ring for what the cell held within a step.
pub fn Flood.set_alarm(edit self, at: Size, tag: Tag, alarm: Alarm) {
  claim identical(@alarms(), (old self).alarms().with_entry((at, tag), alarm))

  @solver.set_alarm(@land, at, tag, alarm)
}

pub fn Flood.take_rung(edit self) -> List<Tag> {
  claim identical(@alarms(), (old self).alarms())
  claim every tag in (old self).rung() { result.has(tag) }

  @solver.take_rung()
}

// The most water that a cell had after any step, which is how a road's depth is measured.
spec fn Flood.most_water_in(self, cell: Cell) -> Int {
  at = @land.index_of(cell)
  (@highest.get(at) else 0) - (@land.ground.get(at) else 0)
}

// Whether a depth is that of the deepest of these cells.
pub spec fn Flood.is_deepest_in(self, depth: Int, cells: [Cell]) -> Bool {
  (every cell in cells { @most_water_in(cell) <= depth })
    and (depth == 0 or any cell in cells { @most_water_in(cell) == depth })
}

pub fn Flood.greatest_depth(self, cell: Cell) -> Depth {
  claim result == @most_water_in(cell)

  at = @land.index(cell)
  @highest_surface_at(at) - @land.ground[at]
}

pub fn Flood.arrival(self, cell: Cell) -> Seconds? { @solver.arrival_at(@land, @land.index(cell)) }

// What the flood has done to each cell in a row of the map.
pub fn Flood.traces(self, row: Size) -> List<Trace> {
  claim result.size == @land.columns
  claim every column, trace in result {
    trace.greatest_depth == @most_water_in(Cell { column, row })
  }

  start = @land.index(Cell { column: 0, row })
  (number, from) = (start / @land.stride, start % @land.stride)
  to = from + @land.columns
  ground = @land.ground_of_row(number)[from..to]
  highest = @solver.highest(@land, number)[from..to]
  arrivals = @solver.arrivals(number, Span { from, to })
  traces = List.filled_by(ground.size, i => Trace {
    ground: ground[i],
    greatest_depth: highest[i] - ground[i],
    arrival: arrivals[i],
  })

  traces
}

// Whether water can run straight off the map from the breach.
pub fn Flood.is_breach_on_open_edge(self) -> Bool {
  @breach.scoured.any(cell => {
    at = @land.index(cell)
    [at - 1, at + 1, at - @land.stride, at + @land.stride].any(
      next => @land.outfalls.has(Size(next))
    )
  })
}

// Whether some part of the breach only leads to ground that the river never rises above.
pub fn Flood.is_breach_partly_blocked(self) -> Bool {
  @breach.highest_exit is some(level) and level >= @river.highest()
}

// Whether the river may be in the grid as if it were land, so that the flood can run off down it.
pub fn Flood.has_ground_on_both_sides_of_breach(self) -> Bool { @breach.has_ground_on_both_sides }

// Whether any water has got beyond the breach's own cells.
pub fn Flood.has_spread(self) -> Bool {
  var wet_cells = 0
  for number in 0..@land.row_count() {
    ground = @land.ground_of_row(number)
    for column, level in @solver.highest(@land, number) { wet_cells += Int(level > ground[column]) }
  }

  wet_cells > @breach.scoured.count(cell => @greatest_depth(cell) > 0)
}
