// face.flow for many faces at once, one in each lane. Its answers are the same to the last bit.
//
// Nearly every face is far from the limits in face.held_back, which cost a square root and a dozen
// other instructions. So this finds the free flows, and a cheap test says when they can be used as
// they are. Floats are only regrouped around a power of two, where that can't change the rounding.
part shortcut

import ./face { Flow, Pace, look_ahead, max_flow, parts_per_unit }
import ./units { Depth, Level, ceiling }

// The lanes of the widest vector.
pub const lanes = 16

// How deep the water is at each face, which is the higher surface above the higher ground.
pub data Depths<n> {
  units: [F32; n],
  root: [F32; n],  // that to the power of -1/3
}

// The depth at the face between two cells, as a float's bits.
pub inline fn face_depth(
  a_ground: Level,
  a_surface: Level,
  b_ground: Level,
  b_surface: Level,
) -> u32 {
  F32(max(a_surface, b_surface) - max(a_ground, b_ground)).bits()
}

// `bits` has each depth as a float's bits.
pub inline fn Depths.of<n>(bits: [u32; n]) -> Depths<n> {
  claim every k in 0..n { result.is_of(k, bits[k]) }

  var depths = Depths { units: [F32(0); n], root: [F32(0); n] }
  for k in 0..n {
    depths.units[k] = F32.from_bits(bits[k])
    depths.root[k] = root_of(bits[k])
  }

  depths
}

pub spec fn Depths.is_of<n>(self, k: Int, bits: u32) -> Bool {
  require 0 <= k < n

  identical(@units[k], F32.from_bits(bits)) and identical(@root[k], root_of(bits))
}

// Each face leads from a cell `a` to a cell `b`.
pub data Faces<n> {
  fall: [F32; n],       // a's surface, above b's
  gain_gap: [F32; n],   // how much more the last flows gave to a than to b
  along: [F32; n],      // the last flow through this face, at this step's pace
  discharge: [F32; n],  // the size of the last flow there, in any direction
  friction: [F32; n],   // a's and b's together
}

pub inline fn Faces.still<n>() -> Faces<n> {
  zero = [F32(0); n]
  Faces { fall: zero, gain_gap: zero, along: zero, discharge: zero, friction: zero }
}

// `across` is the sum of the four flows at a right angle to the face.
pub inline fn discharge(along: F32, across: F32) -> F32 {
  (across * across).mul_add(1.0 / 16.0, along * along).sqrt()
}

// Both halves of the division are this many times too large, so that the top half has a term that
// can stand for a weir's flow in `is_near_limit`.
const scale = 16.0

// The flows before any limit, and two of their terms that `is_clear_of_limits` uses again.
pub data Free<n> { flow: [F32; n], per_depth: [F32; n], push: [F32; n] }

pub spec fn Free.is_of<n>(self, k: Int, depths: Depths<n>, pace: Pace) -> Bool {
  require 0 <= k < n

  root = depths.root[k]
  identical(@per_depth[k], root * root * root)
    and identical(@push[k], pace.push * scale * depths.units[k])
}

// It has two loops so that the vectors take turns, as each has a long chain of work to wait on.
pub inline fn Faces.free_flows<n>(self, depths: Depths<n>, pace: Pace) -> Free<n> {
  claim every k in 0..n { result.is_of(k, depths, pace) }

  var per_depth = [F32(0); n], divisor = [F32(0); n]
  for k in 0..n {
    square = depths.root[k] * depths.root[k]
    per_depth[k] = square * depths.root[k]
    divisor[k] = scale + @friction[k] * scale * @discharge[k] * ((square * square) * per_depth[k])
  }

  var flow = [F32(0); n], push = [F32(0); n]
  for k in 0..n {
    drop = @gain_gap[k].mul_add(F32(look_ahead / F64(parts_per_unit)), @fall[k])
    push[k] = pace.push * scale * depths.units[k]
    flow[k] = @along[k].mul_add(scale, push[k] * drop) / divisor[k]
  }

  Free { flow, per_depth, push }
}

// Whether all the free flows can be used as they are, provided that `can_skip_limits` holds.
pub inline fn Faces.is_clear_of_limits<n>(self, free: Free<n>) -> Bool {
  require n % lanes == 0
  claim if result {
    every k in 0..n {
      not is_near_limit(free.flow[k] * free.per_depth[k], free.push[k], @fall[k])
    }
  }

  var speed = [F32(0); n]
  for k in 0..n { speed[k] = free.flow[k] * free.per_depth[k] }

  var near_limit: u32 = 0
  for lane in 0..lanes {
    var is_near = false
    for vector in 0..n / lanes {
      k = vector * lanes + lane
      is_near |= is_near_limit(speed[k], free.push[k], @fall[k])
    }

    near_limit |= if is_near { u32(1) << lane } else { 0 }
  }

  near_limit == 0
}

// `speed` is the flow over the depth. A face that passes the first test has at most 92% of a weir's
// flow, and 94% of what the higher cell can spare. If it runs uphill, the lower cell is the giver.
// The second test then keeps that cell's surface so near the other's that it can spare the flow
// too, unless that rounds to 0. shortcut.stet proves it.
pub inline fn is_near_limit(speed: F32, push: F32, fall: F32) -> Bool {
  not ((speed * speed <= push) & (speed * fall >= -0.4))
}

const max_skipped_depth = max_flow / (parts_per_unit / 4)

// Whether `is_near_limit` can be trusted in a step. It can unless the water is over 80 m
// deep, or the step is longer than face.stable_step would choose.
pub fn can_skip_limits(pace: Pace, deepest: Depth, highest_ground: Level) -> Bool {
  deepest <= max_skipped_depth
    and highest_ground + 2 * Int(deepest) <= ceiling
    and 0.0 <= pace.push
    and 1e-9 <= pace.weir <= 1e3
    and pace.push * F32(deepest) <= 14.0
    and pace.push * scale <= 0.85 * pace.weir * pace.weir
}

// The flow of a face that's clear of the limits.
pub inline fn rounded(free: F32) -> Flow {
  i32(free.round_half_even().to_int_clamped(-max_flow, max_flow))
}

// Multiplying a multiple of 3 by this, with wrapping, divides it by 3.
const inverse_of_three: u32 = 0xaaaa_aaab

// A remainder adds its own multiple of `inverse_of_three` to the quotient, and the top four bits
// then tell which it was. Each of these takes that away again. Only a depth of 0 reads the first.
const guesses: [u32; 16] = {
  even: u32 = 0x54a2_328c
  one = even +% inverse_of_three
  two = one +% inverse_of_three
  [F32(1).bits(), even, 0, 0, 0, 0, two, two, 0, 0, one, one, one, 0, 0, 0]
}

// The guess at depth^(-1/3) that face.flow starts from, without its division. A dry face gets 1, so
// it has no flow unless it had one before, and then it fails the test.
inline fn guess_root(depth_bits: u32) -> F32 {
  quotient = depth_bits *% inverse_of_three
  F32.from_bits(guesses[Int(quotient >> 28)] -% quotient)
}

inline fn root_of(depth_bits: u32) -> F32 {
  third = F32.from_bits(depth_bits) * (1.0 / 3.0)
  newton_step(newton_step(guess_root(depth_bits), third), third)
}

inline fn newton_step(root: F32, third: F32) -> F32 {
  root * (4.0 / 3.0 - third * root * (root * root))
}
