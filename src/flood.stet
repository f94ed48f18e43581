// A flood in progress: the river feeds the breach, the water spreads, and some of it leaves again.
import ./breach { Breach }
import ./face { Pace, StepMs }
import ./land { Cell, Land }
import ./river { Ms, River }
import ./row { Alarm, Seconds, Span, Tag }
import ./solver { Sharing, Solver }
import ./units { Depth, Level, ceiling }

// The units of water that have crossed the map's boundary.
pub data Ledger { entered: Int = 0, back_to_river: Int = 0, over_edges: Int = 0 }

pub data Trace { ground: Level, greatest_depth: Depth, arrival: Seconds? }

pub fn Trace.is_wall(self) -> Bool { @ground == ceiling }

// A cell of the breach, by its index in the land, and its highest surface between two steps.
data Inlet { at: Size, highest: Level }

pub type Flood {
  pub readonly land: Land,
  pub readonly time: Ms = 0,
  pub readonly ledger: Ledger = Ledger {},
  river: River,
  breach: Breach,
  solver: Solver,
  inlets: List<Inlet>,
  last_step: StepMs = 60_000,
}
  claim identical(@solver.land, @land)

// Starts with dry land. Water has arrived in a cell once it's `arrival_depth` deep. The number of
// cores only changes the speed.
pub fn Flood.new(
  take land: Land,
  take river: River,
  take breach: Breach,
  arrival_depth: Depth,
  cores: Int = 1,
) -> Flood {
  require breach.cells.all(cell => not land.is_wall(cell))

  solver = Solver(land, arrival_depth, Sharing { cores })
  inlets =
    breach.cells.map(cell => Inlet { at: land.index(cell), highest: land.ground[land.index(cell)] })
  Flood { land, river, breach, solver, inlets }
}

// Takes one step, which doesn't go past `end`.
pub fn Flood.step(edit self, end: Ms) {
  require @time < end <= @river.end()

  step: StepMs = min(@stable_step(), end - @time)
  river = @river.level_at(@time + step / 2)

  @time += step
  now = @seconds()
  @ledger.over_edges += @solver.step(@land, Pace(@land.cell_metres, step, @last_step), now)
  @last_step = step

  for edit inlet in @inlets {
    at = inlet.at
    before = @solver.surface_at(@land, at)
    crest = max(@land.ground[at], @breach.sill)
    wanted = @breach.wanted_gain(@land, step, river, crest, before)
    after = breach.surface_after(wanted, river, crest, before)
    if after > before {
      @ledger.entered += after - before
    } else {
      @ledger.back_to_river += before - after
    }

    @solver.set_surface(@land, at, after, now)
    inlet.highest = max(inlet.highest, after)
  }
}

// The river counts too, since the breach may be as deep as that after one step.
fn Flood.stable_step(self) -> StepMs {
  river = @river.level_at(@time)
  var deepest = @solver.deepest
  for inlet in @inlets { deepest = max(deepest, river - @land.ground[inlet.at]) }
  face.stable_step(@land.cell_metres, deepest)
}

// The time so far. It's rounded down, as every time that's reported is, so a warning errs early.
pub fn Flood.seconds(self) -> Seconds { Seconds(@time / 1000) }

// The units of water on the land. They're counted cell by cell, so that they can check the ledger.
pub fn Flood.remaining(self) -> Int {
  var total = 0
  for number in 0..@land.row_count() {
    ground = @land.ground_of_row(number)
    for column, level in @solver.surfaces(@land, number) { total += level - ground[column] }
  }

  if @ledger.entered != total + @ledger.back_to_river + @ledger.over_edges {
    panic("what entered equals what remains plus what left")
  }

  total
}

// `at` is a cell's index in the land.
pub fn Flood.surface_at(self, at: Size) -> Level { @solver.surface_at(@land, at) }

// The highest that `surface_at` has been. `greatest_depth` also counts what a cell of the breach
// held within a step, before the river took it back.
pub fn Flood.highest_surface_at(self, at: Size) -> Level {
  @inlets.first_where(inlet => inlet.at == at)?.highest else @solver.highest_at(@land, at)
}

// An alarm on a cell of the breach may also ring for what the cell held within a step.
pub fn Flood.set_alarm(edit self, at: Size, tag: Tag, alarm: Alarm) {
  @solver.set_alarm(@land, at, tag, alarm)
}

pub fn Flood.take_rung(edit self) -> List<Tag> { @solver.take_rung() }

pub fn Flood.greatest_depth(self, cell: Cell) -> Depth {
  at = @land.index(cell)
  @solver.highest_at(@land, at) - @land.ground[at]
}

pub fn Flood.arrival(self, cell: Cell) -> Seconds? { @solver.arrival_at(@land, @land.index(cell)) }

// What the flood has done to each cell in a row of the map.
pub fn Flood.traces(self, row: Size) -> List<Trace> {
  start = @land.index(Cell { column: 0, row })
  (number, from) = (start / @land.stride, start % @land.stride)
  to = from + @land.columns
  ground = @land.ground_of_row(number)[from..to]
  highest = @solver.highest(@land, number)[from..to]
  arrivals = @solver.arrivals(number, Span { from, to })
  List.filled_by(ground.size, i => Trace {
    ground: ground[i],
    greatest_depth: highest[i] - ground[i],
    arrival: arrivals[i],
  })
}

// Whether water can run straight off the map from the breach.
pub fn Flood.is_breach_on_open_edge(self) -> Bool {
  @breach.scoured.any(cell => {
    at = @land.index(cell)
    [at - 1, at + 1, at - @land.stride, at + @land.stride].any(
      next => @land.outfalls.has(Size(next))
    )
  })
}

// Whether any water has got beyond the breach's own cells.
pub fn Flood.has_spread(self) -> Bool {
  var wet_cells = 0
  for number in 0..@land.row_count() {
    ground = @land.ground_of_row(number)
    for column, level in @solver.highest(@land, number) { wet_cells += Int(level > ground[column]) }
  }

  wet_cells > @breach.scoured.count(cell => @greatest_depth(cell) > 0)
}
