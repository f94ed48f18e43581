// The gap in the embankment. It's a weir between the river and the cells that it runs through, and
// water crosses it either way.
import ./face { StepMs }
import ./land { Cell, Land }
import ./units { Level }

pub data Breach {
  cells: List<Cell>,  // These share the width equally.
  width_metres: F64,
  sill: Level,  // the floor of the gap
}

// The units that one of its cells would gain in a step, or lose if that's negative.
pub fn Breach.wanted_gain(
  self,
  land: Land,
  step: StepMs,
  river: Level,
  crest: Level,
  surface: Level,
) -> Int {
  outside = units.metres(max(river - crest, 0))
  inside = units.metres(max(surface - crest, 0))
  per_metre = if outside >= inside {
    discharge(outside, inside)
  } else {
    -discharge(inside, outside)
  }

  cubic_metres = per_metre * @width_metres / F64(@cells.size) * F64(step) / 1000.0
  (cubic_metres / land.cubic_metres(1)).round().to_int() else panic("a breach is inside the map")
}

// The m² a second that cross a weir, with the water this many metres above its crest on each side.
// The lower water only holds the flow back once it's over two thirds as high.
fn discharge(upper: F64, lower: F64) -> F64 {
  depth = max(lower, upper * 2.0 / 3.0)
  depth * (2.0 * face.gravity * (upper - depth)).sqrt()
}

// Returns a cell's surface after it has gained as much of `wanted` as it may.
pub fn surface_after(wanted: Int, river: Level, crest: Level, surface: Level) -> Level {
  // The river only comes in while it's above the crest, and fills a cell no higher than itself.
  claim if result > surface { river > crest and result <= river }

  // Water only goes back from above the crest, and drains no lower than the river.
  claim if result < surface { result >= crest and result >= river }

  most = if river > crest { max(river - surface, 0) } else { 0 }
  least = min(max(river, crest) - surface, 0)
  Level(surface + wanted.clamp(least, most))
}

expect (discharge(2.0, 0.0) - face.weir_coefficient * F64(2).pow(1.5)).abs() < 0.001
expect discharge(2.0, 1.3) == discharge(2.0, 0.0) and discharge(2.0, 1.4) < discharge(2.0, 0.0)
expect discharge(2.0, 2.0) == 0.0
expect surface_after(50, 400, 100, 200) == 250 and surface_after(500, 400, 100, 200) == 400
expect surface_after(-50, 0, 100, 200) == 150 and surface_after(-500, 0, 100, 200) == 100
