// How much water crosses the face between two adjacent cells in one time step.
//
// Floats propose a flow, from the local inertial form of the shallow water equations (Bates,
// Horritt and Fewtrell, 2010). Integers then limit it, so the rules about water hold whatever the
// floats say.
import ./units { Depth, Level, ceiling }

pub const gravity = 9.81

// A broad-crested weir passes this many times h^1.5 m² a second, under h metres of water.
pub const weir_coefficient = 1.705

// A flow is kept in fractions of a unit, so that slow water can gather speed. Only whole units
// move.
pub const parts_per_unit = 64

// This is 21 m of water in one step, which only a flood 84 m deep could ask for.
pub const max_flow = 1 << 27

// What crosses a face in one step, in parts of a unit. It's positive toward the east or the south.
pub type Flow = i32 where -max_flow <= it <= max_flow

// The whole units that a flow takes from one cell and gives to the other.
pub inline fn moved(flow: Flow) -> i32 { flow / parts_per_unit }

// Time.

pub type CellMetres = F64 where 1.0 <= it <= 10_000.0
pub type StepMs = Int where 1 <= it <= 60_000

// The part of a cell that a wave may cross in one step. Up to 0.459, even a weir's flow stays
// within the quarter that `limited` allows, so that limit doesn't slow a real flood.
const courant_number = 0.45

// The longest step that's stable where the water is this deep.
pub fn stable_step(cell: CellMetres, deepest: Depth) -> StepMs {
  wave_speed = (gravity * units.metres(deepest)).sqrt()
  (1000.0 * courant_number * cell / wave_speed).to_int_clamped(1, 60_000)
}

// The factors that depend on the length of a step, and are the same for every face.
pub data Pace {
  carry: F32,  // This turns a flow of the last step into the same discharge in this one.
  push: F32,
  weir: F32,
}

pub fn Pace.new(cell: CellMetres, step: StepMs, last_step: StepMs) -> Pace {
  seconds_per_metre = F64(step) / 1000.0 / cell
  unit = units.metres(1)
  parts = F64(parts_per_unit)
  Pace {
    carry: F32(F64(step) / F64(last_step)),
    push: F32(parts * gravity * unit * seconds_per_metre * seconds_per_metre),
    weir: F32(parts * weir_coefficient * unit.sqrt() * seconds_per_metre),
  }
}

// Roughness.

// Manning's n.
pub type Roughness = F64 where 0.005 <= it <= 1.0

// A cell's half of the friction factor of each of its faces.
pub fn friction(cell: CellMetres, n: Roughness) -> F32 {
  F32(0.5 * gravity * n * n * cell * units.metres(1).pow(-4.0 / 3.0) / F64(parts_per_unit))
}

// The flow.

// One of the two cells that share a face, with the last step's flows through its other three faces.
pub data Side {
  ground: Level,
  surface: Level,
  friction: F32,
  far: Flow,        // through the opposite face
  cross_in: Flow,   // at a right angle, from the west or the north
  cross_out: Flow,  // at a right angle, to the east or the south
}

// Each surface is read this part of a step ahead. That damps ripples one cell long, which deep,
// smooth water would otherwise keep, and leaves a steady flow alone.
pub const look_ahead = 0.125

// Water only leaves a cell whose surface is above `sill`, which is the higher ground of the two. It
// takes at most a quarter of what's above that, so four flows can't take more than a cell holds.
pub spec fn can_spare(flow: Flow, a_surface: Int, b_surface: Int, sill: Int) -> Bool {
  quarter = parts_per_unit / 4
  -quarter * max(b_surface - sill, 0) <= flow <= quarter * max(a_surface - sill, 0)
}

// Water only leaves a cell whose surface is above the ground on both sides. And four such flows
// can't take more than a cell holds, or fill one past the ceiling.
pub spec fn is_allowed(
  flow: Flow,
  a_ground: Int,
  a_surface: Int,
  b_ground: Int,
  b_surface: Int,
) -> Bool {
  if flow > 0 {
    a_surface > a_ground
      and a_surface > b_ground
      and 4 * moved(flow) <= min(a_surface - a_ground, ceiling - b_surface)
  } else if flow < 0 {
    b_surface > a_ground
      and b_surface > b_ground
      and -4 * moved(flow) <= min(b_surface - b_ground, ceiling - a_surface)
  } else {
    true
  }
}

// Returns the flow from `a` to `b`, where `last` is what it was in the last step.
pub inline fn flow(a: Side, b: Side, last: Flow, pace: Pace) -> Flow {
  claim is_allowed(result, a.ground, a.surface, b.ground, b.surface)

  sill = max(a.ground, b.ground)
  depth = F32(max(max(a.surface, b.surface) - sill, 1))

  a_gain = a.far - last + a.cross_in - a.cross_out
  b_gain = last - b.far + b.cross_in - b.cross_out
  drop = F32(a.surface - b.surface) + F32(a_gain - b_gain) * F32(look_ahead / F64(parts_per_unit))

  // Friction depends on the whole speed, so that a flood spreads in a circle and not in a square.
  along = F32(last) * pace.carry
  across = F32(a.cross_in + a.cross_out + b.cross_in + b.cross_out) * (0.25 * pace.carry)
  discharge = (along * along + across * across).sqrt()
  drag = (a.friction + b.friction) * discharge * to_minus_seven_thirds(depth)
  held_back((along + pace.push * depth * drop) / (1.0 + drag), a.surface, b.surface, sill, pace)
}

// Returns as much as is allowed of the `free` flow from surface `a` to surface `b`, where `sill` is
// the higher ground of the two.
pub inline fn held_back(free: F32, a: Level, b: Level, sill: Level, pace: Pace) -> Flow {
  claim can_spare(result, a, b, sill)

  // Water that spills over a bank or down a step is held to a weir's flow.
  depth = F32(max(max(a, b) - sill, 1))
  over_weir = pace.weir * depth * depth.sqrt()
  capped = if free < over_weir { free } else { over_weir }
  held = if capped > -over_weir { capped } else { -over_weir }
  wanted = i32(held.round_half_even().to_int_clamped(-max_flow, max_flow))
  limited(wanted, a, b, sill)
}

// Holds a flow to what its giver can spare and its taker has room for. A cell has four faces, so
// each may use a quarter.
inline fn limited(wanted: Flow, a: Level, b: Level, sill: Level) -> Flow {
  forward = max(min(a - sill, ceiling - b), 0)
  back = max(min(b - sill, ceiling - a), 0)
  max(min(wanted, quarter_of(forward)), -quarter_of(back))
}

inline fn quarter_of(depth: Depth) -> Flow {
  min(depth, max_flow / (parts_per_unit / 4)) * (parts_per_unit / 4)
}

// Vectors have no cube root. This guesses one from the float's bits, and takes two Newton steps.
inline fn to_minus_seven_thirds(x: F32) -> F32 {
  third = x * (1.0 / 3.0)
  var root = F32.from_bits(0x54a2_328c -% x.bits() / 3)
  root = root * (4.0 / 3.0 - third * root * (root * root))
  root = root * (4.0 / 3.0 - third * root * (root * root))
  square = root * root
  (square * square) * (square * root)
}
