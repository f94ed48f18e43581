const cell = 30.0
const pace = Pace(cell, 2000, 2000)

fn still(ground: F64, surface: F64, n: Roughness = 0.05) -> Side {
  Side {
    ground: units.level_of(ground) else panic("a test's ground is in range"),
    surface: units.level_of(surface) else panic("a test's surface is in range"),
    friction: friction(cell, n),
    far: 0,
    cross_in: 0,
    cross_out: 0,
  }
}

// The discharge in m² a second that a face settles at, in a wide sheet that all flows alike.
fn steady_discharge(a: Side, b: Side) -> F64 {
  var last: Flow = 0
  for _ in 0..5000 {
    last = flow(Side { ..a, far: last }, Side { ..b, far: last }, last, pace)
  }

  units.metres(last) / F64(parts_per_unit) * cell / 2.0
}

fn is_within(share: F64, found: F64, expected: F64) -> Bool {
  (found - expected).abs() <= share * expected.abs()
}

test "a sheet on a slope flows as Manning's formula says" {
  depth = each(0.1, 0.5, 2.0)
  n = each(0.03, 0.1)
  slope = each(0.000_1, 0.001)
  fall = slope * cell
  found = steady_discharge(still(0.0, depth, n), still(-fall, depth - fall, n))
  expect is_within(0.01, found, depth.pow(5.0 / 3.0) * slope.sqrt() / n)
}

test "water spills over a bank as it does over a weir" {
  found = steady_discharge(still(0.0, 4.5), still(4.0, 4.0, 0.01))
  expect is_within(0.001, found, 1.705 * F64(0.5).pow(1.5))
}

test "level water stays still, whatever is under it" {
  expect flow(still(0.0, 3.0), still(2.5, 3.0), 0, pace) == 0
}

test "fast water stops at ground that's as high as its surface" {
  expect flow(still(0.0, 2.0), still(2.0, 2.0), max_flow, pace) == 0
  expect flow(still(0.0, 2.0), still(1.9, 1.9), max_flow, pace) > 0
}

test "no direction is favored" (a: Side, b: Side, last: Flow) {
  rough_a = Side { ..a, friction: friction(cell, 0.03) }
  rough_b = Side { ..b, friction: friction(cell, 0.1) }
  back = flow(Side { ..rough_b, far: -b.far }, Side { ..rough_a, far: -a.far }, -last, pace)
  expect flow(rough_a, rough_b, last, pace) == -back
}

test "the quick power is close to the real one" (depth: Depth) {
  x = F32(max(depth, 1))
  expect is_within(0.000_2, F64(to_minus_seven_thirds(x)), F64(x).pow(-7.0 / 3.0))
}

expect stable_step(30.0, 400_000) == 2155
expect stable_step(30.0, 0) == 60_000 and stable_step(1.0, 1_100_000_000) == 1
