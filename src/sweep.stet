// The vector loops, which take one row through a time step.
//
// Rows are stepped in place, from north to south. A row's flows depend on the last flows of the row
// above, which are gone by then, so a Sweep carries what's needed of them from row to row.
import cpu/simd512
import ./face { Flow, Pace, max_flow, parts_per_unit }
import ./faces { Depths, Faces, lanes, rounded }
import ./land { Land, block, margin }
import ./row { Row, Span, Strip }
import ./units { Depth, Level }

type TwoFlows = i32 where -2 * max_flow <= it <= 2 * max_flow
type FourFlows = i32 where -4 * max_flow <= it <= 4 * max_flow
type Moved = i32 where -max_flow / parts_per_unit <= it <= max_flow / parts_per_unit

// A row's span has to cover every cell, in that row and the next, that has ever had a flow through
// one of its faces. Then these lists are 0 outside the span of the row that reads them.
pub type Sweep {
  // These are sums of the last flows, for each cell of the row that comes next.
  gain: List<FourFlows>,
  west_and_east: List<TwoFlows>,
  north_and_south: List<TwoFlows>,

  // These are the whole units that move in this step.
  from_north: List<Moved>,
  to_east: List<Moved>,
}

pub fn Sweep.new(stride: Size) -> Sweep {
  Sweep {
    gain: List.filled(stride, 0),
    west_and_east: List.filled(stride, 0),
    north_and_south: List.filled(stride, 0),
    from_north: List.filled(stride, 0),
    to_east: List.filled(stride, 0),
  }
}

// What's the same for every face in a step.
pub data Rule { pace: Pace, can_skip_limits: Bool }

// Gets ready to find the flows of `strip`, where `north` has the last flows into it from above.
pub simd fn Sweep.start_at(edit self, north: [Flow], strip: Strip, span: Span) {
  simd512.enable()
  Span { from, to } = span
  (into, west) = (north[from..to], strip.east[from - 1..to - 1])
  (east, south) = (strip.east[from..to], strip.south[from..to])
  edit gain = @gain[from..to]
  edit west_and_east = @west_and_east[from..to]
  edit north_and_south = @north_and_south[from..to]
  for i in 0..gain.size {
    gain[i] = west[i] - east[i] + (into[i] - south[i])
    west_and_east[i] = west[i] + east[i]
    north_and_south[i] = into[i] + south[i]
  }
}

// Passes on the flows out of a row whose water is moved by another sweep.
pub simd fn Sweep.pass_over(edit self, strip: Strip, span: Span) {
  simd512.enable()
  south = strip.south[span.from..span.to]
  edit from_north = @from_north[span.from..span.to]
  for i in 0..south.size { from_north[i] = moved(south[i]) }
}

// Gets ready for another step. `span` is the last row's.
pub fn Sweep.finish(edit self, span: Span) {
  @gain[span.from..span.to].fill(0)
  @west_and_east[span.from..span.to].fill(0)
  @north_and_south[span.from..span.to].fill(0)
  @from_north[span.from..span.to].fill(0)
}

// Replaces the flows of `row`, which is row `number` of the land. `next` is the row below it, and
// `after_next` is only fetched into the cache.
pub simd fn Sweep.find_flows(
  edit self,
  land: Land,
  number: Size,
  span: Span,
  rule: Rule,
  edit row: Row,
  next: Strip,
  after_next: Strip,
) {
  simd512.enable()

  // Most steps are as long as the last, and most maps have one roughness. Each case gets a copy of
  // the loop that leaves out what it doesn't need.
  if rule.pace.carry != 1.0 {
    @find_flows_if(false, false, land, number, span, rule, edit row, next, after_next)
  } else if not land.has_even_friction() {
    @find_flows_if(true, false, land, number, span, rule, edit row, next, after_next)
  } else {
    @find_flows_if(true, true, land, number, span, rule, edit row, next, after_next)
  }
}

inline fn Sweep.find_flows_if(
  edit self,
  is_steady: Bool,
  is_even: Bool,
  land: Land,
  number: Size,
  span: Span,
  rule: Rule,
  edit row: Row,
  next: Strip,
  after_next: Strip,
) {
  require margin <= span.from <= span.to <= land.stride - margin

  stride = land.stride
  (ground, next_ground) = (land.ground.chunk(number, stride), land.ground.chunk(number + 1, stride))
  friction = land.friction_of_row(number)[..stride]
  next_friction = land.friction_of_row(number + 1)[..stride]
  (surface, next_surface) = (row.strip.surface[..stride], next.surface[..stride])
  (next_east, next_south) = (next.east[..stride], next.south[..stride])
  (highest, marks, later_ground) =
    (row.highest[..], row.marks[..], land.ground[(number + 2) * stride..])
  (later_surface, later_east, later_south) =
    (after_next.surface[..], after_next.east[..], after_next.south[..])
  edit east = row.strip.east[..stride]
  edit south = row.strip.south[..stride]
  edit gain = @gain[..stride]
  edit west_and_east = @west_and_east[..stride]
  edit north_and_south = @north_and_south[..stride]
  edit to_east = @to_east[..stride]

  (carry, even_friction) = (rule.pace.carry, friction[0] + friction[0])
  to_east[span.from - 1] = 0
  if span.from + block > span.to { return }

  var first = span.from
  var depths = depths_at(first, ground, next_ground, surface, next_surface)
  while first + block <= span.to {
    // The rows are too short for the processor to see what's coming. This saves a fifth of the
    // time.
    for line in 0..block / lanes {
      i = first + line * lanes
      highest.prefetch(i)
      marks.prefetch(i)
      later_ground.prefetch(i)
      later_surface.prefetch(i)
      later_east.prefetch(i)
      later_south.prefetch(i)
    }

    // The block's east faces come first, and then its south ones.
    var both = Faces<2 * block>.still()
    for k in 0..block {
      i = first + k
      along = carried(east[i], carry, is_steady)
      across = carried(north_and_south[i] + north_and_south[i + 1], carry, is_steady)
      both.fall[k] = F32(surface[i] - surface[i + 1])
      both.gain_gap[k] = F32(gain[i] - gain[i + 1])
      both.along[k] = along
      both.discharge[k] = faces.discharge(along, across)
    }

    for k in 0..block {
      (i, j) = (first + k, block + k)
      next_gain = next_east[i - 1] - next_east[i] + (south[i] - next_south[i])
      next_west_and_east = next_east[i - 1] + next_east[i]
      along = carried(south[i], carry, is_steady)
      across = carried(west_and_east[i] + next_west_and_east, carry, is_steady)
      both.fall[j] = F32(surface[i] - next_surface[i])
      both.gain_gap[j] = F32(gain[i] - next_gain)
      both.along[j] = along
      both.discharge[j] = faces.discharge(along, across)

      gain[i] = next_gain
      west_and_east[i] = next_west_and_east
      north_and_south[i] = south[i] + next_south[i]
    }

    if is_even {
      for k in 0..2 * block { both.friction[k] = even_friction }
    } else {
      for line in 0..block / lanes { next_friction.prefetch(stride + first + line * lanes) }
      for k in 0..block {
        both.friction[k] = friction[first + k] + friction[first + k + 1]
      }

      for k in 0..block {
        both.friction[block + k] = friction[first + k] + next_friction[first + k]
      }
    }

    // The next block's depths keep the processor busy while it waits for this one's divisions.
    free = both.free_flows(depths, rule.pace)
    if first + 2 * block <= span.to {
      depths = depths_at(first + block, ground, next_ground, surface, next_surface)
    }

    var flows: [Flow; 2 * block] = [0; 2 * block]
    if both.is_clear_of_limits(free) and rule.can_skip_limits {
      for k in 0..2 * block { flows[k] = rounded(free.flow[k]) }
    } else {
      flows = held_back(free.flow, first, ground, next_ground, surface, next_surface, rule.pace)
    }

    for k in 0..block {
      i = first + k
      (east[i], to_east[i], south[i]) = (flows[k], moved(flows[k]), flows[block + k])
    }

    first += block
  }
}

// Measures the east and south faces of the block that begins at `first`.
inline fn depths_at(
  first: Size,
  ground: [Level],
  next_ground: [Level],
  surface: [Level],
  next_surface: [Level],
) -> Depths<2 * block> {
  require first + block < ground.size, next_ground.size == ground.size
  require surface.size == ground.size, next_surface.size == ground.size

  var bits = [u32(0); 2 * block]
  for k in 0..block {
    i = first + k
    bits[k] = F32(max(surface[i], surface[i + 1]) - max(ground[i], ground[i + 1])).bits()
    bits[block + k] = F32(max(surface[i], next_surface[i]) - max(ground[i], next_ground[i])).bits()
  }

  Depths.of(bits)
}

inline fn carried(flows: i32, carry: F32, is_steady: Bool) -> F32 {
  if is_steady { F32(flows) } else { F32(flows) * carry }
}

// Applies the limits to the east and south faces of the block that begins at `first`.
inline fn held_back(
  free: [F32; 2 * block],
  first: Size,
  ground: [Level],
  next_ground: [Level],
  surface: [Level],
  next_surface: [Level],
  pace: Pace,
) -> [Flow; 2 * block] {
  require first + block < ground.size, next_ground.size == ground.size
  require surface.size == ground.size, next_surface.size == ground.size

  var flows: [Flow; 2 * block] = [0; 2 * block]
  for k in 0..block {
    i = first + k
    sill = max(ground[i], ground[i + 1])
    flows[k] = face.held_back(free[k], surface[i], surface[i + 1], sill, pace)
  }

  for k in 0..block {
    i = first + k
    sill = max(ground[i], next_ground[i])
    flows[block + k] = face.held_back(free[block + k], surface[i], next_surface[i], sill, pace)
  }

  flows
}

// This is face.moved, in one instruction fewer.
inline fn moved(flow: Flow) -> Moved {
  (if flow < 0 { flow + (parts_per_unit - 1) } else { flow }) >> 6
}

// Applies the flows that were just found to `row`, which is row `number` of the land. Returns its
// greatest depth, and whether any cell is as deep as its mark.
pub simd fn Sweep.move_water(
  edit self,
  land: Land,
  number: Size,
  span: Span,
  edit row: Row,
) -> (Depth, Bool) {
  require margin <= span.from <= span.to <= land.stride - margin

  simd512.enable()
  stride = land.stride
  (ground, to_east) = (land.ground.chunk(number, stride), @to_east[..stride])
  (south, marks) = (row.strip.south[..stride], row.marks[..stride])
  edit surface = row.strip.surface[..stride]
  edit highest = row.highest[..stride]
  edit from_north = @from_north[..stride]

  for i in span.from..span.to {
    to_south = moved(south[i])
    surface[i] += to_east[i - 1] - to_east[i] + (from_north[i] - to_south)
    from_north[i] = to_south
  }

  var deepest = [u32(0); block], at_mark = [u32(0); block], first = span.from
  while first + block <= span.to {
    for k in 0..block {
      i = first + k
      highest[i] = max(highest[i], surface[i])
      depth = u32.wrap(surface[i] - ground[i])
      deepest[k] = max(deepest[k], depth)
      at_mark[k] = if depth >= marks[i] { 1 } else { at_mark[k] }
    }

    first += block
  }

  var greatest: u32 = 0, any_at_mark: u32 = 0
  for k in 0..block { greatest = max(greatest, deepest[k]) }
  for k in 0..block { any_at_mark |= at_mark[k] }
  (Depth.of(greatest) else panic("no depth is negative"), any_at_mark != 0)
}
