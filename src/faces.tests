import sim
import ./face { Side }

// Checks a face against face.flow, and returns whether it was found to be clear of the limits.
fn expect_same_flow(a: Side, b: Side, last: Flow, pace: Pace) -> Bool {
  sill = max(a.ground, b.ground)
  a_gain = a.far - last + a.cross_in - a.cross_out
  b_gain = last - b.far + b.cross_in - b.cross_out
  along = F32(last) * pace.carry
  across = F32(a.cross_in + a.cross_out + b.cross_in + b.cross_out) * pace.carry

  // The other lanes are dry.
  var run = Faces<lanes>.still(), depth_bits = [u32(0); lanes]
  depth_bits[0] = F32(max(a.surface, b.surface) - sill).bits()
  run.fall[0] = F32(a.surface - b.surface)
  run.gain_gap[0] = F32(a_gain - b_gain)
  run.along[0] = along
  run.discharge[0] = discharge(along, across)
  run.friction[0] = a.friction + b.friction

  free = run.free_flows(Depths.of(depth_bits), pace)
  expected = face.flow(a, b, last, pace)
  expect face.held_back(free.flow[0], a.surface, b.surface, sill, pace) == expected

  deepest = max(a.surface - a.ground, b.surface - b.ground)
  is_skipped = run.is_clear_of_limits(free) and can_skip_limits(pace, deepest, sill)
  if is_skipped { expect rounded(free.flow[0]) == expected }
  is_skipped
}

// Small numbers are as likely as large ones.
fn any_size(most_bits: Int) -> Int { Sim.below(1 << Sim.below(most_bits + 1)) }

fn any_flow(most_bits: Int) -> Flow { Flow(any_size(most_bits) * sim.one_of([-1, 1])) }

fn any_side(cell: F64, base: Int, bits: Int) -> Side {
  ground = min(base + any_size(bits), ceiling)
  Side {
    ground: Level(ground),
    surface: Level(min(ground + any_size(bits), ceiling)),
    friction: face.friction(cell, sim.one_of([0.005, 0.05, 1.0])),
    far: any_flow(min(bits + 4, 27)),
    cross_in: any_flow(min(bits + 4, 27)),
    cross_out: any_flow(min(bits + 4, 27)),
  }
}

test "any face gets the flow that face.flow gives it" (_run: u8) {
  for _ in 0..100 {
    cell = sim.one_of([1.0, 30.0, 10_000.0])
    (base, bits) = (sim.one_of([-50_000_000, 0, ceiling - 300_000]), Sim.below(30))
    (a, b) = (any_side(cell, base, bits), any_side(cell, base, bits))
    stable = face.stable_step(cell, max(a.surface - a.ground, b.surface - b.ground))
    step = sim.one_of([stable, stable, 1 + Sim.below(60_000)])
    pace = Pace(cell, step, sim.one_of([step, 1 + Sim.below(60_000)]))
    _ = expect_same_flow(a, b, any_flow(min(bits + 4, 27)), pace)
  }
}

fn sheet(depth: Int, flow: Flow) -> Side {
  friction = face.friction(1.0, 0.005)
  Side { ground: 0, surface: Level(depth), friction, far: flow, cross_in: 0, cross_out: 0 }
}

test "a face on either side of each limit gets the flow that face.flow gives it, downhill or up" {
  for depth in [0, 1, 2, 7, 100, 30_000, 350_000, 8_000_000] {
    step = face.stable_step(1.0, Depth(depth))
    for lower in [0, depth / 100, depth / 5, depth / 2, max(depth - 1, 0), depth] {
      var lasts: List<Int> = [0, 1, 2, 16 * lower + 1]
      for percent in 80..=104 { lasts.push(16 * depth * percent / 100) }
      for size in lasts {
        for last in [Flow(size), Flow(-size)] {
          _ = expect_same_flow(sheet(depth, last), sheet(lower, last), last, Pace(1.0, step, step))
        }
      }
    }
  }
}

test "an ordinary flow is clear of the limits, and so is dry ground" {
  step = face.stable_step(1.0, 300_000)
  pace = Pace(1.0, step, step)
  expect expect_same_flow(sheet(100_000, 150_000), sheet(99_000, 150_000), 150_000, pace)
  expect expect_same_flow(sheet(0, 0), Side { ..sheet(50_000, 0), ground: 50_000 }, 0, pace)
}

test "the guess at a root is the one that face.flow makes" {
  for bits in 0..=30 {
    for extra in 0..6 {
      for depth in [
        F32((1 << bits) + extra),
        F32(max((1 << bits) - extra, 1)),
        F32(1_100_000_000),
      ] {
        expect guess_root(depth.bits()).bits() == 0x54a2_328c - depth.bits() / 3
      }
    }
  }
}

expect is_near_limit(F32.nan(), 100.0, 0.0)
