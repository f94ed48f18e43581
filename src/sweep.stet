// The vector loops, which take one row through a time step.
//
// Rows are stepped in place, from north to south. A row's flows depend on the last flows of the row
// above, which are gone by then, so a Sweep carries what's needed of them from row to row.
part block_proofs

import cpu/simd512
import ./face { Flow, Pace, max_flow, parts_per_unit }
import ./faces { Depths, Faces, Free, face_depth, lanes, rounded }
import ./land { Land, block, margin }
import ./reach { is_whole_blocks }
import ./row { Row, Span, Strip }
import ./units { Depth, Level }
import ./view { View, may_cross, may_gain }

type TwoFlows = i32 where -2 * max_flow <= it <= 2 * max_flow
type FourFlows = i32 where -4 * max_flow <= it <= 4 * max_flow
type Moved = i32 where -max_flow / parts_per_unit <= it <= max_flow / parts_per_unit

// A row's span has to cover every cell, in that row and the next, that has ever had a flow through
// one of its faces. Then these lists are 0 outside the span of the row that reads them.
pub type Sweep {
  // These are sums of the last flows, for each cell of the row that comes next.
  gain: List<FourFlows>,
  west_and_east: List<TwoFlows>,
  north_and_south: List<TwoFlows>,

  // These are the whole units that move in this step.
  pub readonly from_north: List<Moved>,
  pub readonly to_east: List<Moved>,
}

// Whether the water that's on its way into row `number` may cross into it.
pub spec fn Sweep.may_enter(self, before: [View], number: Int) -> Bool {
  every column, units in @from_north {
    may_cross(units, before, number - 1, column, number, column)
  }
}

pub spec fn Sweep.only_enters_within(self, span: Span) -> Bool {
  every column, units in @from_north { units == 0 or span.has(column) }
}

pub spec fn Sweep.is_at_rest(self, stride: Int) -> Bool {
  @from_north.size == stride and every units in @from_north { units == 0 }
}

// Whether the flows that were found for row `number` may leave it.
pub spec fn Sweep.may_leave(self, south: [Flow], before: [View], number: Int, span: Span) -> Bool {
  1 <= span.from <= span.to <= min(@to_east.size, south.size)
    and @to_east[span.from - 1] == 0
    and @to_east[span.to - 1] == 0
    and every i in span.from..span.to {
      may_cross(@to_east[i], before, number, i, number, i + 1)
        and may_cross(face.moved(south[i]), before, number, i, number + 1, i)
    }
}

pub fn Sweep.new(stride: Size) -> Sweep {
  claim result.is_at_rest(stride)

  Sweep {
    gain: List.filled(stride, 0),
    west_and_east: List.filled(stride, 0),
    north_and_south: List.filled(stride, 0),
    from_north: List.filled(stride, 0),
    to_east: List.filled(stride, 0),
  }
}

// What's the same for every face in a step.
pub data Rule { pace: Pace, can_skip_limits: Bool, deepest: Depth }

pub fn Rule.new(pace: Pace, deepest: Depth, land: Land) -> Rule {
  claim result.deepest == deepest and result.is_for(land)

  Rule { pace, can_skip_limits: faces.can_skip_limits(pace, deepest, land.highest_ground), deepest }
}

pub spec fn Rule.is_for(self, land: Land) -> Bool {
  @can_skip_limits == faces.can_skip_limits(@pace, @deepest, land.highest_ground)
}

// Whether a step can start from `before`.
pub spec fn Rule.suits(self, before: [View], land: Land) -> Bool {
  @is_for(land)
    and view.is_on(before, land)
    and every each in before { each.is_no_deeper_than(@deepest) }
}

// Gets ready to find the flows of `strip`, where `north` has the last flows into it from above.
pub simd fn Sweep.start_at(edit self, north: [Flow], strip: Strip, span: Span) {
  simd512.enable()
  Span { from, to } = span
  (into, west) = (north[from..to], strip.east[from - 1..to - 1])
  (east, south) = (strip.east[from..to], strip.south[from..to])
  edit gain = @gain[from..to]
  edit west_and_east = @west_and_east[from..to]
  edit north_and_south = @north_and_south[from..to]
  for i in 0..gain.size {
    gain[i] = west[i] - east[i] + (into[i] - south[i])
    west_and_east[i] = west[i] + east[i]
    north_and_south[i] = into[i] + south[i]
  }
}

// Passes on the flows out of a row whose water is moved by another sweep. Returns their total.
pub simd fn Sweep.pass_over(edit self, strip: Strip, span: Span) -> Int {
  proved require @is_at_rest(@from_north.size)
  claim @from_north.size == old @from_north.size and result == @from_north.sum()
  claim every i, units in @from_north {
    units == if span.has(i) { face.moved(strip.south[i]) } else { 0 }
  }

  simd512.enable()
  south = strip.south[span.from..span.to]
  edit from_north = @from_north[span.from..span.to]
  for i in 0..south.size { from_north[i] = moved(south[i]) }
  from_north.sum(units => Int(units))
}

// Gets ready for another step. `span` is the last row's. Returns the units that it sent south.
pub simd fn Sweep.finish(edit self, span: Span) -> Int {
  proved require @only_enters_within(span)
  claim result == (old @from_north).sum() and @is_at_rest(old @from_north.size)

  simd512.enable()
  sent = @from_north[span.from..span.to].sum(units => Int(units))
  @gain[span.from..span.to].fill(0)
  @west_and_east[span.from..span.to].fill(0)
  @north_and_south[span.from..span.to].fill(0)
  @from_north[span.from..span.to].fill(0)
  sent
}

// Replaces the flows of `row`, which is row `number` of the land. `next` is the row below it, and
// `after_next` is only fetched into the cache.
pub simd fn Sweep.find_flows(
  edit self,
  land: Land,
  number: Size,
  span: Span,
  rule: Rule,
  edit row: Row,
  next: Strip,
  after_next: Strip,
  before: ProofOnly<List<View>>,
) {
  proved require rule.suits(before, land) and is_whole_blocks(span, land.stride)
  proved require number + 1 < before.size
  proved require row.strip.surface == before[number].surface
  proved require next.surface == before[number + 1].surface
  claim @may_leave(row.strip.south, before, number, span)

  simd512.enable()

  // Most steps are as long as the last, and most maps have one roughness. Each case gets a copy of
  // the loop that leaves out what it doesn't need.
  if rule.pace.carry != 1.0 {
    @find_flows_if(false, false, land, number, span, rule, edit row, next, after_next, before)
  } else if not land.has_even_friction() {
    @find_flows_if(true, false, land, number, span, rule, edit row, next, after_next, before)
  } else {
    @find_flows_if(true, true, land, number, span, rule, edit row, next, after_next, before)
  }
}

inline fn Sweep.find_flows_if(
  edit self,
  is_steady: Bool,
  is_even: Bool,
  land: Land,
  number: Size,
  span: Span,
  rule: Rule,
  edit row: Row,
  next: Strip,
  after_next: Strip,
  before: ProofOnly<List<View>>,
) {
  require margin <= span.from <= span.to <= land.stride - margin
  proved require rule.suits(before, land) and is_whole_blocks(span, land.stride)
  proved require number + 1 < before.size
  proved require row.strip.surface == before[number].surface
  proved require next.surface == before[number + 1].surface
  claim @may_leave(row.strip.south, before, number, span)

  stride = land.stride
  (ground, next_ground) = (land.ground.chunk(number, stride), land.ground.chunk(number + 1, stride))
  friction = land.friction_of_row(number)[..stride]
  next_friction = land.friction_of_row(number + 1)[..stride]
  (surface, next_surface) = (row.strip.surface[..stride], next.surface[..stride])
  (next_east, next_south) = (next.east[..stride], next.south[..stride])
  (highest, marks, later_ground) =
    (row.highest[..], row.marks[..], land.ground[(number + 2) * stride..])
  (later_surface, later_east, later_south) =
    (after_next.surface[..], after_next.east[..], after_next.south[..])
  edit east = row.strip.east[..stride]
  edit south = row.strip.south[..stride]
  edit gain = @gain[..stride]
  edit west_and_east = @west_and_east[..stride]
  edit north_and_south = @north_and_south[..stride]
  edit to_east = @to_east[..stride]

  (carry, even_friction) = (rule.pace.carry, friction[0] + friction[0])
  to_east[span.from - 1] = 0
  if span.from + block > span.to { return }

  var first = span.from
  var depths = depths_at(first, ground, next_ground, surface, next_surface)
  while first + block <= span.to {
    invariant span.from <= first <= span.to and (span.to - first) % block == 0
    invariant first == span.to
      or is_measured(depths, first, ground, next_ground, surface, next_surface)

    // The rows are too short for the processor to see what's coming. This saves a fifth of the
    // time.
    for line in 0..block / lanes {
      i = first + line * lanes
      highest.prefetch(i)
      marks.prefetch(i)
      later_ground.prefetch(i)
      later_surface.prefetch(i)
      later_east.prefetch(i)
      later_south.prefetch(i)
    }

    // The block's east faces come first, and then its south ones.
    var both = Faces<2 * block>.still()
    for k in 0..block {
      i = first + k
      along = carried(east[i], carry, is_steady)
      across = carried(north_and_south[i] + north_and_south[i + 1], carry, is_steady)
      both.fall[k] = F32(surface[i] - surface[i + 1])
      both.gain_gap[k] = F32(gain[i] - gain[i + 1])
      both.along[k] = along
      both.discharge[k] = faces.discharge(along, across)
    }

    for k in 0..block {
      (i, j) = (first + k, block + k)
      next_gain = next_east[i - 1] - next_east[i] + (south[i] - next_south[i])
      next_west_and_east = next_east[i - 1] + next_east[i]
      along = carried(south[i], carry, is_steady)
      across = carried(west_and_east[i] + next_west_and_east, carry, is_steady)
      both.fall[j] = F32(surface[i] - next_surface[i])
      both.gain_gap[j] = F32(gain[i] - next_gain)
      both.along[j] = along
      both.discharge[j] = faces.discharge(along, across)

      gain[i] = next_gain
      west_and_east[i] = next_west_and_east
      north_and_south[i] = south[i] + next_south[i]
    }

    if is_even {
      for k in 0..2 * block { both.friction[k] = even_friction }
    } else {
      for line in 0..block / lanes { next_friction.prefetch(stride + first + line * lanes) }
      for k in 0..block {
        both.friction[k] = friction[first + k] + friction[first + k + 1]
      }

      for k in 0..block {
        both.friction[block + k] = friction[first + k] + next_friction[first + k]
      }
    }

    // The next block's depths keep the processor busy while it waits for this one's divisions.
    free = both.free_flows(depths, rule.pace)
    spec measured = depths
    if first + 2 * block <= span.to {
      depths = depths_at(first + block, ground, next_ground, surface, next_surface)
    }

    var flows: [Flow; 2 * block] = [0; 2 * block]
    if both.is_clear_of_limits(free) and rule.can_skip_limits {
      for k in 0..2 * block { flows[k] = rounded(free.flow[k]) }
      proof clear_block_is_spared(flows, both, measured, free, first, number, before, rule, land)
    } else {
      flows = held_back(free.flow, first, ground, next_ground, surface, next_surface, rule.pace)
    }

    for k in 0..block {
      invariant every i in span.from..first + k {
        may_cross(to_east[i], before, number, i, number, i + 1)
          and may_cross(face.moved(south[i]), before, number, i, number + 1, i)
      }

      i = first + k
      (east[i], to_east[i], south[i]) = (flows[k], moved(flows[k]), flows[block + k])
    }

    first += block
  }

  // As at the west end, the face there is dry, so no water leaves the span.
  to_east[span.to - 1] = 0
}

// Measures the east and south faces of the block that begins at `first`.
inline fn depths_at(
  first: Size,
  ground: [Level],
  next_ground: [Level],
  surface: [Level],
  next_surface: [Level],
) -> Depths<2 * block> {
  require first + block < ground.size, next_ground.size == ground.size
  require surface.size == ground.size, next_surface.size == ground.size
  claim is_measured(result, first, ground, next_ground, surface, next_surface)

  var bits = [u32(0); 2 * block]
  for k in 0..block {
    i = first + k
    bits[k] = face_depth(ground[i], surface[i], ground[i + 1], surface[i + 1])
    bits[block + k] = face_depth(ground[i], surface[i], next_ground[i], next_surface[i])
  }

  prove every i in first..first + block {
    bits[i - first] == face_depth(ground[i], surface[i], ground[i + 1], surface[i + 1])
      and bits[block + i - first]
        == face_depth(ground[i], surface[i], next_ground[i], next_surface[i])
  }

  Depths.of(bits)
}

inline fn carried(flows: i32, carry: F32, is_steady: Bool) -> F32 {
  if is_steady { F32(flows) } else { F32(flows) * carry }
}

// Applies the limits to the east and south faces of the block that begins at `first`.
inline fn held_back(
  free: [F32; 2 * block],
  first: Size,
  ground: [Level],
  next_ground: [Level],
  surface: [Level],
  next_surface: [Level],
  pace: Pace,
) -> [Flow; 2 * block] {
  require first + block < ground.size, next_ground.size == ground.size
  require surface.size == ground.size, next_surface.size == ground.size
  claim is_spared(result, first, ground, next_ground, surface, next_surface)

  var flows: [Flow; 2 * block] = [0; 2 * block]
  for k in 0..block {
    i = first + k
    sill = max(ground[i], ground[i + 1])
    flows[k] = face.held_back(free[k], surface[i], surface[i + 1], sill, pace)
  }

  for k in 0..block {
    i = first + k
    sill = max(ground[i], next_ground[i])
    flows[block + k] = face.held_back(free[block + k], surface[i], next_surface[i], sill, pace)
  }

  flows
}

// This is face.moved, in one instruction fewer.
inline fn moved(flow: Flow) -> Moved {
  claim result == face.moved(flow)

  (if flow < 0 { flow + (parts_per_unit - 1) } else { flow }) >> 6
}

// Applies the flows that were just found to `row`, which is row `number` of the land. Returns its
// greatest depth, and whether any cell is as deep as its mark.
pub simd fn Sweep.move_water(
  edit self,
  land: Land,
  number: Size,
  span: Span,
  edit row: Row,
  before: ProofOnly<List<View>>,
) -> (Depth, Bool) {
  require margin <= span.from <= span.to <= land.stride - margin
  proved require view.is_on(before, land) and number < before.size
  proved require row.marks.size > 0 and identical(View.of(row), before[number])
  proved require @from_north.size == land.stride
  proved require @may_enter(before, number) and @only_enters_within(span)
  proved require @may_leave(row.strip.south, before, number, span)
  claim @from_north.size == land.stride
  claim @may_enter(before, number + 1) and @only_enters_within(span)
  claim row.strip.surface.sum() + @from_north.sum()
    == (old row.strip.surface).sum() + (old @from_north).sum()
  claim row.strip.surface.size == land.stride and row.highest.size == land.stride
  claim every i, level in row.strip.surface {
    (was, depth) = (before[number], level - before[number].ground[i])
    depth >= 0
      and may_gain(level - was.surface[i], before, number, i)
      and row.highest[i] == max(was.highest[i], level)
      and if span.has(i) {
        depth <= result.0 and (result.1 or depth < row.marks[i])
      } else {
        level == was.surface[i]
      }
  }

  proved require (span.to - span.from) % block == 0

  simd512.enable()
  stride = land.stride
  (ground, to_east) = (land.ground.chunk(number, stride), @to_east[..stride])
  (south, marks) = (row.strip.south[..stride], row.marks[..stride])
  edit surface = row.strip.surface[..stride]
  edit highest = row.highest[..stride]
  edit from_north = @from_north[..stride]

  spec was = before[number]
  spec entering = from_north
  for i in span.from..span.to {
    invariant surface.sum() + from_north.sum() + to_east[i - 1]
      == was.surface.sum() + entering.sum()
    invariant every j in 0..stride {
      if span.from <= j < i {
        from_north[j] == face.moved(south[j])
          and surface[j]
            == was.surface[j] + to_east[j - 1] - to_east[j] + entering[j] - from_north[j]
      } else {
        from_north[j] == entering[j] and surface[j] == was.surface[j]
      }
    }

    to_south = moved(south[i])
    surface[i] += to_east[i - 1] - to_east[i] + (from_north[i] - to_south)
    from_north[i] = to_south
  }

  // This doesn't rest on the check below.
  prove every i in 0..stride {
    surface[i] >= ground[i] and may_gain(surface[i] - was.surface[i], before, number, i)
  }

  var deepest = [u32(0); block], at_mark = [u32(0); block], first = span.from
  while first + block <= span.to {
    invariant span.from <= first <= span.to and (span.to - first) % block == 0
    invariant every j in 0..stride {
      highest[j]
        == if span.from <= j < first { max(was.highest[j], surface[j]) } else { was.highest[j] }
    }

    invariant every j in span.from..first {
      is_counted(deepest, at_mark, (j - span.from) % block, surface[j] - ground[j], marks[j])
    }

    for k in 0..block {
      i = first + k
      highest[i] = max(highest[i], surface[i])
      depth = u32.wrap(surface[i] - ground[i])
      deepest[k] = max(deepest[k], depth)
      at_mark[k] = if depth >= marks[i] { 1 } else { at_mark[k] }
    }

    first += block
  }

  var greatest: u32 = 0, any_at_mark: u32 = 0
  for k in 0..block { greatest = max(greatest, deepest[k]) }
  for k in 0..block {
    invariant any_at_mark != 0 or every lane in 0..k { at_mark[lane] == 0 }

    any_at_mark |= at_mark[k]
  }

  (Depth.of(greatest) else panic("no depth is negative"), any_at_mark != 0)
}
