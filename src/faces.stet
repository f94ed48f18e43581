// face.flow for many faces at once, one in each lane. Its answers are the same to the last bit.
//
// Nearly every face is far from the limits in face.held_back, which cost a square root and a dozen
// other instructions. So this finds the free flows, and a cheap test says when they can be used as
// they are. Floats are only regrouped around a power of two, where that can't change the rounding.
import ./face { Flow, Pace, look_ahead, max_flow, parts_per_unit }
import ./units { Depth, Level, ceiling }

// Each face leads from a cell `a` to a cell `b`.
pub data Faces<n> {
  depth: [F32; n],     // the higher surface, above the higher ground
  fall: [F32; n],      // a's surface, above b's
  gain_gap: [F32; n],  // how much more the last flows gave to a than to b
  along: [F32; n],     // the last flow through this face
  across: [F32; n],    // the sum of the four last flows at a right angle to it
  friction: [F32; n],  // a's and b's together
}

pub inline fn Faces.still<n>() -> Faces<n> {
  zeros = [F32(0); n]
  Faces { depth: zeros, fall: zeros, gain_gap: zeros, along: zeros, across: zeros, friction: zeros }
}

// Both halves of the division are this many times too large, so that the top half has a term that
// can stand for a weir's flow in the test.
const scale = 16.0

// Returns the flows before any limit, and whether they're all clear of the limits. That answer only
// holds if `can_skip_limits` does. `is_steady` may be true if the step is as long as the last one.
//
// There are three loops so that the vectors take turns, as each has a long chain of work to wait
// on.
pub inline fn Faces.free_flows<n>(self, pace: Pace, is_steady: Bool) -> ([F32; n], Bool) {
  require n <= 64

  var root = [F32(0); n], third = [F32(0); n], along = [F32(0); n], drag = [F32(0); n]
  for k in 0..n {
    root[k] = guess_root(@depth[k])
    third[k] = @depth[k] * (1.0 / 3.0)
    along[k] = if is_steady { @along[k] } else { @along[k] * pace.carry }
    across = if is_steady { @across[k] } else { @across[k] * pace.carry }
    discharge = (across * across).mul_add(1.0 / 16.0, along[k] * along[k]).sqrt()
    drag[k] = @friction[k] * scale * discharge
  }

  var per_depth = [F32(0); n], divisor = [F32(0); n]
  for k in 0..n {
    better = newton_step(newton_step(root[k], third[k]), third[k])
    square = better * better
    per_depth[k] = square * better
    divisor[k] = scale + drag[k] * ((square * square) * per_depth[k])
  }

  var free = [F32(0); n], near_limit: u64 = 0
  for k in 0..n {
    drop = @gain_gap[k].mul_add(F32(look_ahead / F64(parts_per_unit)), @fall[k])
    push = pace.push * scale * @depth[k]
    free[k] = along[k].mul_add(scale, push * drop) / divisor[k]

    // A face that passes the first test has at most 92% of a weir's flow, and 94% of what the
    // higher cell can spare. If it runs uphill, the lower cell is the giver. The second test then
    // keeps that cell's surface so near the other's that it can spare the flow too, unless that
    // rounds to 0.
    speed = free[k] * per_depth[k]
    is_near = (speed * speed > push) | (speed * @fall[k] < -0.4)
    near_limit |= if is_near { u64(1) << k } else { 0 }
  }

  (free, near_limit == 0)
}

// Whether the test in `free_flows` can be trusted in a step. It can unless the water is over 80 m
// deep, or the step is longer than face.stable_step would choose.
pub fn can_skip_limits(pace: Pace, deepest: Depth, highest_ground: Level) -> Bool {
  deepest <= max_flow / (parts_per_unit / 4)
    and highest_ground + 2 * Int(deepest) <= ceiling
    and pace.push * F32(deepest) <= 14.0
    and pace.push * scale <= 0.85 * pace.weir * pace.weir
}

// The flow of a face that's clear of the limits.
pub inline fn rounded(free: F32) -> Flow {
  i32(free.round_half_even().to_int_clamped(-max_flow, max_flow))
}

// Multiplying a multiple of 3 by this, with wrapping, divides it by 3.
const inverse_of_three: u32 = 0xaaaa_aaab

// A remainder adds its own multiple of `inverse_of_three` to the quotient, and the top four bits
// then tell which it was. Each of these takes that away again. Only a depth of 0 reads the first.
const guesses: [u32; 16] = {
  even: u32 = 0x54a2_328c
  one = even +% inverse_of_three
  two = one +% inverse_of_three
  [F32(1).bits(), even, 0, 0, 0, 0, two, two, 0, 0, one, one, one, 0, 0, 0]
}

// The guess at depth^(-1/3) that face.flow starts from, without its division. A dry face gets 1, so
// it has no flow unless it had one before, and then it fails the test.
inline fn guess_root(depth: F32) -> F32 {
  quotient = depth.bits() *% inverse_of_three
  F32.from_bits(guesses[Int(quotient >> 28)] -% quotient)
}

inline fn newton_step(root: F32, third: F32) -> F32 {
  root * (4.0 / 3.0 - third * root * (root * root))
}
