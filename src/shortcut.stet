// The proof that a face which passes the cheap test has the flow that the limits would give it.
part of faces

// `depth` is the higher of the surfaces `a` and `b`, above `sill`. `free` may be any float at all.
pub proof fn shortcut_changes_nothing(
  free: F32,
  a: Level,
  b: Level,
  sill: Level,
  depth: Depth,
  pace: Pace,
  deepest: Depth,
  highest_ground: Level,
) {
  require depth == max(a, b) - sill, depth <= deepest, sill <= highest_ground or sill == ceiling
  require can_skip_limits(pace, deepest, highest_ground)
  require not is_near_limit(free * per_depth_of(depth), pace.push * scale * F32(depth), F32(a - b))
  claim rounded(free) == face.held_back(free, a, b, sill, pace)

  root_is_close(checked_roots, depth)
  if depth == 0 {
    prove pace.push * scale * F32(depth) == 0.0
    dry_face_is_still(free, per_depth_of(depth))
  } else {
    push = pace.push * scale * F32(depth)
    prove 0.0 <= push <= 225.0
    is_small(free, per_depth_of(depth), depth, push)
    is_below_weir(free, per_depth_of(depth), depth, pace.push * scale, pace.weir)
    can_be_spared(free, per_depth_of(depth), depth, a - b)
    prove sill <= highest_ground
    prove -16 * (ceiling - a) <= rounded(free) <= 16 * (ceiling - b)
  }
}

// So its cell can spare it. This is for lane `k` of some faces that were found to be clear.
pub proof fn clear_face_can_spare<n>(
  faces: Faces<n>,
  depths: Depths<n>,
  free: Free<n>,
  k: Int,
  a_ground: Level,
  a: Level,
  b_ground: Level,
  b: Level,
  pace: Pace,
  deepest: Depth,
  highest_ground: Level,
) {
  require 0 <= k < n, 0 <= a - a_ground <= deepest, 0 <= b - b_ground <= deepest
  require a_ground <= highest_ground or a_ground == ceiling
  require b_ground <= highest_ground or b_ground == ceiling
  require can_skip_limits(pace, deepest, highest_ground)
  require depths.is_of(k, face_depth(a_ground, a, b_ground, b)), free.is_of(k, depths, pace)
  require identical(faces.fall[k], F32(a - b))
  require not is_near_limit(free.flow[k] * free.per_depth[k], free.push[k], faces.fall[k])
  claim face.can_spare(rounded(free.flow[k]), a, b, max(a_ground, b_ground))

  sill = max(a_ground, b_ground)
  shortcut_changes_nothing(
    free.flow[k],
    a,
    b,
    sill,
    Depth(max(a, b) - sill),
    pace,
    deepest,
    highest_ground,
  )
}

proof fn dry_face_is_still(free: F32, per_depth: F32) {
  require 1.0 <= per_depth <= 6.0, (free * per_depth) * (free * per_depth) <= 0.0
  claim rounded(free) == 0

  prove (free * per_depth).abs() <= 0.001
  prove free.abs() <= 0.01
}

type Wet = i32 where 1 <= it <= max_skipped_depth

proof fn is_small(free: F32, per_depth: F32, depth: Wet, push: F32) {
  require 0.999 <= per_depth * F32(depth) <= 1.001
  require (free * per_depth) * (free * per_depth) <= push, push <= 225.0
  claim free.abs() <= 15.5 * F32(depth)

  prove (free * per_depth * F32(depth)).abs() <= 15.2 * F32(depth)
}

proof fn is_below_weir(free: F32, per_depth: F32, depth: Wet, push: F32, weir: F32) {
  require 0.999 <= per_depth * F32(depth) <= 1.001, free.abs() <= 15.5 * F32(depth)
  require 1e-9 <= weir <= 1e3, 0.0 <= push <= 0.85 * weir * weir
  require (free * per_depth) * (free * per_depth) <= push * F32(depth)
  claim free.abs() < weir * F32(depth) * F32(depth).sqrt()

  prove (free * per_depth).abs() <= 0.95 * weir * F32(depth).sqrt()
}

type Fall = i32 where -1_100_000_000 <= it <= 1_100_000_000

proof fn can_be_spared(free: F32, per_depth: F32, depth: Wet, fall: Fall) {
  require 0.999 <= per_depth * F32(depth) <= 1.001, free.abs() <= 15.5 * F32(depth)
  require free * per_depth * F32(fall) >= -0.4
  claim -16 * max(depth - max(fall, 0), 0) <= rounded(free) <= 16 * max(depth + min(fall, 0), 0)

  prove 1e-7 <= per_depth <= 1.01
  prove free * per_depth * F32(fall) * F32(depth) >= -0.401 * F32(depth)
  prove if free <= 0.45 { rounded(free) <= 0 }
  prove if free >= -0.45 { rounded(free) >= 0 }
  prove rounded(free) <= 16 * depth
  prove -rounded(free) <= 16 * depth
  prove if fall < 0 and free > 0.45 { rounded(free) <= 16 * (depth + fall) }
  prove if fall > 0 and free < -0.45 { -rounded(free) <= 16 * (depth - fall) }
}

// The root begins as a trick on a float's bits, which the prover can't follow. So the compiler
// tries it on every depth at which the limits may be skipped.
const checked_roots: CheckedRoots = CheckedRoots.up_to(max_skipped_depth)

type CheckedRoots { most: Depth }
  claim every depth in 0..@most { is_root_close(depth + 1) }

fn CheckedRoots.up_to(most: Depth) -> CheckedRoots {
  for depth in 0..most {
    if not is_root_close(depth + 1) { return CheckedRoots { most: depth } }
  }

  CheckedRoots { most }
}

fn is_root_close(depth: Depth) -> Bool { 0.999 <= per_depth_of(depth) * F32(depth) <= 1.001 }

pub inline fn per_depth_of(depth: Depth) -> F32 {
  root = root_of(F32(depth).bits())
  root * root * root
}

proof fn root_is_close(checked: CheckedRoots, depth: Depth) {
  require depth <= checked.most
  claim if depth == 0 { 1.0 <= per_depth_of(depth) <= 6.0 } else { is_root_close(depth) }

  prove 1.0 <= per_depth_of(0) <= 6.0
  prove if depth > 0 { is_root_close(depth - 1 + 1) }
}
