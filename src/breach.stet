// The gap in the embankment. It's a weir between the river and the cells that it runs through, and
// water crosses it either way.
import ./face { StepMs }
import ./land { Cell, Land }
import ./units { Level }

pub data Breach {
  cells: List<Cell>,   // These are on its line, and share the width equally.
  scoured: Set<Cell>,  // These include the rest of the embankment's thickness.
  width_metres: F64,
  sill: Level,  // the floor of the gap

  // Each part of the gap leads to the lower of the two cells just beyond its cut, leaving out one
  // that has no data. This is the highest of those.
  highest_exit: Level? = none,

  // Whether both of those cells have data, at every part of the gap.
  has_ground_on_both_sides: Bool = false,
}

// The units that one of its cells would gain in a step, or lose if that's negative. This is a free
// weir's flow. The lower water only holds it back by drawing level, in `surface_after`. A formula
// for a drowned weir would count a second time what the cell's own faces already hold back.
pub fn Breach.wanted_gain(
  self,
  land: Land,
  step: StepMs,
  river: Level,
  crest: Level,
  surface: Level,
) -> Int {
  head = units.metres(max(max(river, surface) - crest, 0))
  share_metres = @width_metres / F64(@cells.size)
  cubic_metres = face.weir_coefficient * head * head.sqrt() * share_metres * F64(step) / 1000.0
  amount =
    (cubic_metres / land.cubic_metres(1)).round().to_int() else panic("a breach is inside the map")
  if river >= surface { amount } else { -amount }
}

// Returns a cell's surface after it has gained as much of `wanted` as it may.
pub fn surface_after(wanted: Int, river: Level, crest: Level, surface: Level) -> Level {
  // The river only comes in while it's above the crest, and fills a cell no higher than itself.
  claim if result > surface { river > crest and result <= river }

  // Water only goes back from above the crest, and drains no lower than the river.
  claim if result < surface { result >= crest and result >= river }

  most = if river > crest { max(river - surface, 0) } else { 0 }
  least = min(max(river, crest) - surface, 0)
  Level(surface + wanted.clamp(least, most))
}

expect surface_after(50, 400, 100, 200) == 250 and surface_after(500, 400, 100, 200) == 400
expect surface_after(-50, 0, 100, 200) == 150 and surface_after(-500, 0, 100, 200) == 100
