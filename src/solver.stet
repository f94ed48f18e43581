// The time step that the program runs. It gives exactly the answers of plain.stet, but it works on
// rows with vectors, shares the rows among the cores, and skips ground that water hasn't reached.
// It also keeps each cell's highest surface and arrival time.
import parallel
import cpu/simd512
import ./face { Flow, Pace, moved }
import ./faces { Faces, rounded }
import ./land { Land, block }
import ./units { Depth, Level }

// Seconds since the breach.
pub type Seconds = i32 where it >= 0

const not_yet: Seconds = 2_147_483_647

// The numbers in `from..to`. It's empty if `from` isn't less than `to`.
data Span { from: Size, to: Size }

const empty = Span { from: 1 << 48, to: 0 }

fn Span.with(self, other: Span) -> Span {
  Span { from: min(@from, other.from), to: max(@to, other.to) }
}

pub type Solver {
  pub readonly surface: List<Level>,
  pub readonly highest: List<Level>,
  pub readonly deepest: Depth = 0,  // No cell is deeper than this now.
  arrival: List<Seconds>,
  arrival_depth: Depth,

  // The last step's flows, and room for the next step's.
  east: List<Flow>,
  south: List<Flow>,
  next_east: List<Flow>,
  next_south: List<Flow>,

  // These cover every cell that has ever been wet. They never shrink, so every flow that isn't
  // within a cell of them is still 0, in all four lists.
  wet_columns: List<Span>,
  wet_rows: Span = empty,
}

// Starts with dry land. Water has arrived in a cell once it's `arrival_depth` deep.
pub fn Solver.new(land: Land, arrival_depth: Depth) -> Solver {
  still = List<Flow>.filled(land.ground.size, 0)
  Solver {
    surface: land.ground,
    highest: land.ground,
    arrival: List.filled(land.ground.size, not_yet),
    arrival_depth,
    east: still,
    south: still,
    next_east: still,
    next_south: still,
    wet_columns: List.filled(land.ground.size / land.stride, empty),
  }
}

pub fn Solver.arrival_at(self, at: Size) -> Seconds? {
  if @arrival[at] == not_yet { none } else { @arrival[at] }
}

// Adds water to one cell, or takes some away.
pub fn Solver.set_surface(edit self, land: Land, at: Size, level: Level, now: Seconds) {
  depth: Depth = level - land.ground[at]
  @surface[at] = level
  if depth == 0 { return }

  @highest[at] = max(@highest[at], level)
  @deepest = max(@deepest, depth)
  if depth >= @arrival_depth { @arrival[at] = min(@arrival[at], now) }

  (row, column) = (at / land.stride, at % land.stride)
  @wet_columns[row] = @wet_columns[row].with(Span { from: column, to: column + 1 })
  @wet_rows = @wet_rows.with(Span { from: row, to: row + 1 })
}

// Moves the water on by one step, which ends at `now`.
pub fn Solver.step(edit self, land: Land, pace: Pace, now: Seconds) {
  if @wet_rows == empty { return }

  // Water moves at most one cell in a step. The first and last rows are walls.
  first = max(@wet_rows.from - 1, 1)
  end = min(@wet_rows.to + 1, @wet_columns.size - 1)
  reach = List.filled_by(end - first, k => within_reach(@wet_columns, first + k, land.stride))

  @find_flows(land, pace, first, reach)
  @move_water(land, now, first, reach)
}

// The columns of a row that the next step may change, in whole blocks.
fn within_reach(wet_columns: [Span], row: Size, stride: Size) -> Span {
  wet = wet_columns[row - 1].with(wet_columns[row]).with(wet_columns[row + 1])
  if wet == empty { return Span { from: 0, to: 0 } }
  Span { from: max(wet.from - 1, 0) / block * block, to: min((wet.to + 1).round_up(block), stride) }
}

// `reach` has the columns to work on in each row, starting with row `first`.
fn Solver.find_flows(edit self, land: Land, pace: Pace, first: Size, reach: [Span]) {
  stride = land.stride
  edit next_east = @next_east[first * stride..]
  edit next_south = @next_south[first * stride..]
  surface = @surface[..]
  east = @east[..]
  south = @south[..]
  can_skip_limits = faces.can_skip_limits(pace, @deepest, land.highest_ground)
  parallel.each_index(reach.size, k => {
    Span { from, to } = reach[k]
    start = (first + k) * stride + from
    flow_row(
      land,
      surface,
      east,
      south,
      start,
      1,
      stride,
      pace,
      can_skip_limits,
      edit next_east.chunk(k, stride)[from..to],
    )
    flow_row(
      land,
      surface,
      south,
      east,
      start,
      stride,
      1,
      pace,
      can_skip_limits,
      edit next_south.chunk(k, stride)[from..to],
    )
  })

  swap(edit @east, edit @next_east)
  swap(edit @south, edit @next_south)
}

// Works out the flow from each cell of a run that begins at `start`, to the one that's `ahead`
// further on. `along` has the last flows in that direction, and `across` those to the cell `aside`
// further on.
simd fn flow_row(
  land: Land,
  surface: [Level],
  along: [Flow],
  across: [Flow],
  start: Size,
  ahead: Size,
  aside: Size,
  pace: Pace,
  can_skip_limits: Bool,
  edit out: [Flow],
) {
  require surface.size == land.ground.size, along.size == surface.size, across.size == surface.size
  require start >= ahead, start >= aside, start + out.size + ahead <= surface.size

  simd512.enable()
  ground = land.ground[..]
  friction = land.friction[..]
  for first in 0..out.size by block {
    if first + block > out.size { panic("a run is made of whole blocks") }
    var run = Faces<block>.still()
    for k in 0..block {
      a = start + first + k
      b = a + ahead
      a_gain = along[a - ahead] - along[a] + across[a - aside] - across[a]
      b_gain = along[a] - along[b] + across[b - aside] - across[b]
      run.depth[k] = F32(max(surface[a], surface[b]) - max(ground[a], ground[b]))
      run.fall[k] = F32(surface[a] - surface[b])
      run.gain_gap[k] = F32(a_gain - b_gain)
      run.along[k] = F32(along[a])
      run.across[k] = F32(across[a - aside] + across[a] + across[b - aside] + across[b])
      run.friction[k] = friction[a] + friction[b]
    }

    (free, is_free) = run.free_flows(pace, false)
    if is_free and can_skip_limits {
      for k in 0..block { out[first + k] = rounded(free[k]) }
    } else {
      for k in 0..block {
        a = start + first + k
        b = a + ahead
        sill = max(ground[a], ground[b])
        out[first + k] = face.held_back(free[k], surface[a], surface[b], sill, pace)
      }
    }
  }
}

fn Solver.move_water(edit self, land: Land, now: Seconds, first: Size, reach: [Span]) {
  stride = land.stride
  edit surface = @surface[first * stride..]
  edit highest = @highest[first * stride..]
  edit arrival = @arrival[first * stride..]
  edit wet_columns = @wet_columns[first..]
  east = @east[..]
  south = @south[..]
  arrival_depth = @arrival_depth
  var deepest = List<Depth>.filled(reach.size, 0)
  parallel.each_index(reach.size, k => {
    Span { from, to } = reach[k]
    edit row = surface.chunk(k, stride)
    deepest[k] = move_row(
      land,
      east,
      south,
      (first + k) * stride + from,
      arrival_depth,
      now,
      edit row[from..to],
      edit highest.chunk(k, stride)[from..to],
      edit arrival.chunk(k, stride)[from..to],
    )
    wet_columns[k] = widened(wet_columns[k], reach[k], land.ground.chunk(first + k, stride), row)
  })

  @deepest = deepest.max() else panic("a wet row is within reach")
  if deepest[0] > 0 { @wet_rows.from = first }
  if deepest[reach.size - 1] > 0 { @wet_rows.to = first + reach.size }
}

// Applies the flows to a run of cells that begins at `start`, and returns its greatest depth.
simd fn move_row(
  land: Land,
  east: [Flow],
  south: [Flow],
  start: Size,
  arrival_depth: Depth,
  now: Seconds,
  edit surface: [Level],
  edit highest: [Level],
  edit arrival: [Seconds],
) -> Depth {
  require east.size == land.ground.size, south.size == east.size
  require start >= land.stride, start + surface.size <= east.size
  require highest.size == surface.size, arrival.size == surface.size

  ground = land.ground[..]
  stride = land.stride
  var deepest: Depth = 0
  for k in 0..surface.size {
    at = start + k
    gain = moved(east[at - 1]) - moved(east[at]) + moved(south[at - stride]) - moved(south[at])
    level: Level = surface[k] + gain
    depth: Depth = level - ground[at]
    surface[k] = level
    highest[k] = max(highest[k], level)
    arrival[k] = min(arrival[k], if depth >= arrival_depth { now } else { not_yet })
    deepest = max(deepest, depth)
  }

  deepest
}

// Adds the cells of a row that have just got wet to `wet`. It only looks outside `wet`.
fn widened(wet: Span, reach: Span, ground: [Level], surface: [Level]) -> Span {
  var from = reach.from, to = reach.to
  while from < min(wet.from, to) and surface[from] == ground[from] { from += 1 }
  while to > max(wet.to, from) and surface[to - 1] == ground[to - 1] { to -= 1 }
  if from < to { wet.with(Span { from, to }) } else { wet }
}
