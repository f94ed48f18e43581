// A flood in progress: the river feeds the breach, the water spreads, and some of it leaves again.
import ./breach { Breach }
import ./face { Pace, StepMs }
import ./land { Cell, Land }
import ./plain
import ./river { Ms, River }
import ./row { Alarm, Span, Tag }
import ./solver { Alarms, Sharing, Solver }
import ./units { Depth, Level, Seconds, ceiling }
import ./view

// The units of water that have crossed the map's boundary.
pub data Ledger { entered: Int = 0, back_to_river: Int = 0, over_edges: Int = 0 }

pub data Trace { ground: Level, greatest_depth: Depth, arrival: Seconds? }

pub fn Trace.is_wall(self) -> Bool { @ground == ceiling }

// A cell of the breach, by its index in the land, and what its water has reached between two steps.
// The solver's own record of such a cell also counts what it held within a step, before the river
// took that back, so it's never reported.
data Inlet { at: Size, highest: Level, arrival: Seconds? = none }

pub type Flood {
  pub readonly land: Land,
  pub readonly time: Ms = 0,
  pub readonly ledger: Ledger = Ledger {},
  river: River,
  breach: Breach,
  solver: Solver,
  inlets: List<Inlet>,
  arrival_depth: Depth,
  last_step: StepMs = 60_000,

  // The water at the start and after each step, and the highest that it has been in any of those.
  pub readonly past: ProofOnly<List<Snapshot>>,
  pub readonly highest: ProofOnly<List<Level>>,
}
  claim identical(@solver.land, @land)

  // The river meets the land in the breach's cells, and nowhere else.
  claim @inlets.size == @breach.cells.size
    and every i, inlet in @inlets { inlet.at == @land.index_of(@breach.cells[i]) }

  // What entered equals what remains plus what left.
  claim @ledger.entered == @solver.held() + @ledger.back_to_river + @ledger.over_edges

  claim @past.last() is some(last)
    and last.time == @time / 1000
    and last.surface == @solver.surface()
  claim @highest.size == @land.ground.size
  claim every inlet in @inlets { @highest.get(inlet.at) == inlet.highest }
  claim every at, level in @highest {
    if @land.is_cell(at) and not has_inlet(@inlets, at) { level == @solver.highest_surface()[at] }
  }

// In the claims, a `surface` has the water's surface in every cell, by its index in the land.
pub spec data Snapshot { time: Seconds, surface: List<Level> }

pub spec fn Flood.surface(self) -> [Level] { @solver.surface() }

pub spec fn Flood.alarms(self) -> Alarms { @solver.alarms }

pub spec fn Flood.rung(self) -> [Tag] { @solver.rung }

spec fn has_inlet(inlets: [Inlet], at: Int) -> Bool {
  any inlet in inlets { inlet.at == at }
}

// Whether the river, at this level, is above the floor of the gap in this cell.
spec fn Flood.is_fed(self, at: Int, river: Level) -> Bool {
  has_inlet(@inlets, at)
    and river > @breach.sill
    and @land.ground.get(at) is some(ground)
    and river > ground
}

// Starts with dry land. Water has arrived in a cell once it's `arrival_depth` deep. `sharing` only
// changes the speed.
pub fn Flood.new(
  take land: Land,
  take river: River,
  take breach: Breach,
  arrival_depth: Depth,
  sharing: Sharing = Sharing { cores: 1 },
) -> Flood {
  require breach.cells.all(cell => not land.is_wall(cell))
  claim identical(result.land, land) and result.time == 0 and result.highest == land.ground
  claim identical(result.river, river) and identical(result.breach, breach)
  claim result.past == [Snapshot { time: 0, surface: land.ground }]

  solver = Solver(land, arrival_depth, sharing)
  inlets =
    breach.cells.map(cell => Inlet { at: land.index(cell), highest: land.ground[land.index(cell)] })
  spec ground = land.ground
  Flood {
    land,
    river,
    breach,
    solver,
    inlets,
    arrival_depth,
    past: proof_only([Snapshot { time: 0, surface: ground }]),
    highest: proof_only(ground),
  }
}

// Takes one step, which doesn't go past `end`.
pub fn Flood.step(edit self, end: Ms) {
  require @time < end <= @river.end()
  spec before = (old self).surface()
  claim old @time < @time <= end
  claim @past == old @past + [Snapshot { time: @seconds(), surface: @surface() }]
  claim every at, level in @highest { level == max((old @highest)[at], @surface()[at]) }
  claim identical(@river, old @river) and identical(@breach, old @breach)

  // Only what the solver drains is counted as having left over the edges.
  claim last Solver.step returned drained and @ledger.over_edges == old @ledger.over_edges + drained

  // No depth is negative.
  claim plain.is_above_ground(@land, @surface())

  // A cell only gains water from a neighbor whose surface is above the ground on both sides, or
  // from a river that's above the floor of the gap there.
  claim every at, level in @surface() {
    if level > before[at] and plain.has_no_inflow(@land, before, at) {
      @is_fed(at, @river.level_at(old @time + (@time - old @time) / 2))
    }
  }

  // No alarm is missed.
  claim identical(@alarms(), (old self).alarms())
  claim solver.has_rung(@alarms(), @land.ground, before, @surface(), @rung())

  step: StepMs = min(@stable_step(), end - @time)
  river = @river.level_at(@time + step / 2)

  @time += step
  now = seconds_of(@time)
  @ledger.over_edges += @solver.step(@land, Pace(@land.cell_metres, step, @last_step), now)
  @last_step = step

  for inlet in @inlets {
    // The ledger has what ran off the edges, and each inlet's gain or loss so far.
    invariant @ledger.entered == @solver.held() + @ledger.back_to_river + @ledger.over_edges
    invariant @solver.has_rung_since(before)

    at = inlet.at
    was = @solver.surface_at(@land, at)
    crest = max(@land.ground[at], @breach.sill)
    wanted = @breach.wanted_gain(@land, step, river, crest, was)
    after = breach.surface_after(wanted, river, crest, was)
    if after > was { @ledger.entered += after - was } else { @ledger.back_to_river += was - after }

    @solver.set_surface(@land, at, after, now)
  }

  proof view.stays_above_ground(@solver.views, @land)
  spec surface = @solver.surface()
  for done, edit inlet in @inlets {
    invariant every i, each in @inlets {
      was = (old @inlets)[i]
      each.at == was.at
        and each.highest == if i < done { max(was.highest, surface[was.at]) } else { was.highest }
    }

    inlet.highest = max(inlet.highest, @solver.surface_at(@land, inlet.at))
    if inlet.arrival is none and inlet.highest - @land.ground[inlet.at] >= @arrival_depth {
      inlet.arrival = now
    }
  }

  @past = proof_only(@past + [Snapshot { time: now, surface }])
  @highest = proof_only(higher_of(@highest, surface))
}

spec fn higher_of(a: [Level], b: [Level]) -> [Level] {
  opaque

  require a.size == b.size
  claim result.size == a.size and every at, level in result { level == max(a[at], b[at]) }

  range_list(0, a.size).map(at => max(a[at], b[at]))
}

// The river counts too, since the breach may be as deep as that after one step.
fn Flood.stable_step(self) -> StepMs {
  river = @river.level_at(@time)
  var deepest = @solver.deepest
  for inlet in @inlets { deepest = max(deepest, river - @land.ground[inlet.at]) }
  face.stable_step(@land.cell_metres, deepest)
}

// The time so far. It's rounded down, as every time that's reported is, so a warning errs early.
pub fn Flood.seconds(self) -> Seconds { seconds_of(@time) }

fn seconds_of(time: Ms) -> Seconds { Seconds(time / 1000) }

// The units of water on the land. They're counted cell by cell.
pub fn Flood.remaining(self) -> Int {
  claim @ledger.entered == result + @ledger.back_to_river + @ledger.over_edges

  var total = 0
  for number in 0..@land.row_count() {
    invariant total == @solver.views[..number].sum(each => each.held())

    total += @solver.surfaces(@land, number).sum(level => Int(level))
      - @land.ground_of_row(number).sum(level => Int(level))
  }

  total
}

// The claims make this needless, but it's cheap, and a wrong map could cost lives.
pub fn Flood.check_ledger(self) {
  if @ledger.entered != @remaining() + @ledger.back_to_river + @ledger.over_edges {
    panic("what entered equals what remains plus what left")
  }
}

// `at` is a cell's index in the land.
pub fn Flood.surface_at(self, at: Size) -> Level {
  require at < @land.ground.size
  claim never panics
  claim terminates
  claim result == @surface()[at]

  @solver.surface_at(@land, at)
}

// The highest that `surface_at` has been.
pub fn Flood.highest_surface_at(self, at: Size) -> Level {
  require at < @land.ground.size
  claim never panics
  claim terminates
  claim if @land.is_cell(at) { result == @highest[at] }

  @inlets.first_where(inlet => inlet.at == at)?.highest else @solver.highest_at(@land, at)
}

// An alarm on a cell of the breach may also ring for what the cell held within a step.
pub fn Flood.set_alarm(edit self, at: Size, tag: Tag, alarm: Alarm) {
  claim identical(@alarms(), (old self).alarms().with_entry((at, tag), alarm))

  @solver.set_alarm(@land, at, tag, alarm)
}

pub fn Flood.take_rung(edit self) -> List<Tag> {
  claim identical(@alarms(), (old self).alarms())
  claim every tag in (old self).rung() { result.has(tag) }

  @solver.take_rung()
}

// The most water that a cell had after any step, which is how a road's depth is measured.
spec fn Flood.most_water_in(self, cell: Cell) -> Int {
  at = @land.index_of(cell)
  (@highest.get(at) else 0) - (@land.ground.get(at) else 0)
}

// Whether a depth is that of the deepest of these cells.
pub spec fn Flood.is_deepest_in(self, depth: Int, cells: [Cell]) -> Bool {
  (every cell in cells { @most_water_in(cell) <= depth })
    and (depth == 0 or any cell in cells { @most_water_in(cell) == depth })
}

pub fn Flood.greatest_depth(self, cell: Cell) -> Depth {
  claim result == @most_water_in(cell)

  at = @land.index(cell)
  @highest_surface_at(at) - @land.ground[at]
}

pub fn Flood.arrival(self, cell: Cell) -> Seconds? {
  at = @land.index(cell)
  inlet = @inlets.first_where(inlet => inlet.at == at) else return @solver.arrival_at(@land, at)
  inlet.arrival
}

// What the flood has done to each cell in a row of the map.
pub fn Flood.traces(self, row: Size) -> List<Trace> {
  claim result.size == @land.columns
  claim every column, trace in result {
    trace.greatest_depth == @most_water_in(Cell { column, row })
  }

  start = @land.index(Cell { column: 0, row })
  (number, from) = (start / @land.stride, start % @land.stride)
  to = from + @land.columns
  ground = @land.ground_of_row(number)[from..to]
  highest = @solver.highest(@land, number)[from..to]
  arrivals = @solver.arrivals(number, Span { from, to })
  var traces = List.filled_by(ground.size, i => Trace {
    ground: ground[i],
    greatest_depth: highest[i] - ground[i],
    arrival: arrivals[i],
  })

  prove every i in 0..traces.size {
    @land.is_cell(start + i)
      and @land.ground[start + i] == ground[i]
      and @solver.highest_surface()[start + i] == highest[i]
  } by {
    prove (start + i) / @land.stride == number and (start + i) % @land.stride == from + i
    @land.locate(start + i)
  }

  for done, inlet in @inlets {
    invariant traces.size == ground.size and every i, trace in traces {
      at = start + i
      trace.ground == ground[i]
        and trace.ground + trace.greatest_depth
          == if has_inlet(@inlets[..done], at) { @highest[at] } else { highest[i] }
    }

    if not start <= inlet.at < start + traces.size { continue }
    edit trace = traces[inlet.at - start]
    (trace.greatest_depth, trace.arrival) = (inlet.highest - trace.ground, inlet.arrival)
  }

  traces
}

// Whether water can run straight off the map from the breach.
pub fn Flood.is_breach_on_open_edge(self) -> Bool {
  @breach.scoured.any(cell => {
    at = @land.index(cell)
    [at - 1, at + 1, at - @land.stride, at + @land.stride].any(
      next => @land.outfalls.has(Size(next))
    )
  })
}

// Whether some part of the breach only leads to ground that the river never rises above.
pub fn Flood.is_breach_partly_blocked(self) -> Bool {
  @breach.highest_exit is some(level) and level >= @river.highest()
}

// Whether the river may be in the grid as if it were land, so that the flood can run off down it.
pub fn Flood.has_ground_on_both_sides_of_breach(self) -> Bool { @breach.has_ground_on_both_sides }

// Whether any water has got beyond the breach's own cells.
pub fn Flood.has_spread(self) -> Bool {
  var wet_cells = 0
  for number in 0..@land.row_count() {
    ground = @land.ground_of_row(number)
    for column, level in @solver.highest(@land, number) { wet_cells += Int(level > ground[column]) }
  }

  // Both counts are the solver's, so a cell of the breach is wet in both or in neither.
  wet_cells > @breach.scoured.count(cell => {
    at = @land.index(cell)
    @solver.highest_at(@land, at) > @land.ground[at]
  })
}
