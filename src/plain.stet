// One time step of the water, written plainly: every face, and then every cell.
import ./face { Flow, Pace, Side, moved }
import ./land { Land }
import ./units { Level }

// `east[i]` and `south[i]` are what left cell i through those faces in the last step.
pub data Water { surface: List<Level>, east: List<Flow>, south: List<Flow> }
  where east.size == surface.size, south.size == surface.size

pub fn Water.still(take surface: List<Level>) -> Water {
  none_yet = List<Flow>.filled(surface.size, 0)
  Water { surface, east: none_yet, south: none_yet }
}

// No depth is negative.
pub spec fn is_above_ground(land: Land, surface: [Level]) -> Bool {
  surface.size == land.ground.size
    and every at in 0..surface.size { surface[at] >= land.ground[at] }
}

// Whether a cell's water can't get to a neighbor, because it has none or the ground there is too
// high.
pub spec fn is_held_back(land: Land, surface: [Level], from: Int, to: Int) -> Bool {
  not 0 <= from < surface.size or surface[from] <= max(land.ground[from], land.ground[to])
}

// Whether no neighbor's water can get to a cell.
pub spec fn has_no_inflow(land: Land, surface: [Level], at: Int) -> Bool {
  require surface.size == land.ground.size, 0 <= at < surface.size

  is_held_back(land, surface, at - 1, at)
    and is_held_back(land, surface, at + 1, at)
    and is_held_back(land, surface, at - land.stride, at)
    and is_held_back(land, surface, at + land.stride, at)
}

pub fn step(land: Land, water: Water, pace: Pace) -> Water {
  require water.surface.size == land.ground.size
  proved require is_above_ground(land, water.surface)

  claim never panics
  claim result.surface.sum() == water.surface.sum()
  claim is_above_ground(land, result.surface)

  // A cell only gains water if a neighbor's surface is above the ground on both sides.
  claim every at in 0..land.ground.size {
    if has_no_inflow(land, water.surface, at) { result.surface[at] <= water.surface[at] }
  }

  east = flows(land, water.surface, water.east, water.south, 1, land.stride, pace)
  south = flows(land, water.surface, water.south, water.east, land.stride, 1, pace)

  var surface = List<Level>()
  for at, level in water.surface {
    invariant surface.sum()
      == water.surface[..at].sum() - on_its_way(east, at, 1) - on_its_way(south, at, land.stride)

    surface.push(Level(level + gain(east, at, 1) + gain(south, at, land.stride)))
  }

  Water { surface, east, south }
}

// What the cells before `at` have given to the cells from `at` on.
spec fn on_its_way(flows: [Flow], at: Int, ahead: Int) -> Int {
  flows[max(at - ahead, 0)..at].sum(flow => moved(flow))
}

// What a cell gains from the flows in one direction, where the next cell is `ahead` further on.
fn gain(flows: [Flow], at: Size, ahead: Size) -> Int {
  require at < flows.size

  entering = if at >= ahead { Int(moved(flows[at - ahead])) } else { 0 }
  entering - moved(flows[at])
}

// Returns the flow from each cell to the one that's `ahead` further on. `along` has the last step's
// flows in that direction, and `across` has those to the cell that's `aside` further on.
fn flows(
  land: Land,
  surface: [Level],
  along: [Flow],
  across: [Flow],
  ahead: Size,
  aside: Size,
  pace: Pace,
) -> List<Flow> {
  require surface.size == land.ground.size, along.size == surface.size, across.size == surface.size
  require ahead <= land.stride, aside <= land.stride
  claim result.size == surface.size
  claim every a in 0..result.size {
    if result[a] != 0 {
      a + ahead < result.size
        and face.is_allowed(
          result[a],
          land.ground[a],
          surface[a],
          land.ground[a + ahead],
          surface[a + ahead],
        )
    }
  }

  var found = List<Flow>.filled(surface.size, 0)
  for a in land.stride..surface.size - land.stride {
    b = a + ahead
    from = Side {
      ground: land.ground[a],
      surface: surface[a],
      friction: land.friction_at(a),
      far: along[a - ahead],
      cross_in: across[a - aside],
      cross_out: across[a],
    }

    to = Side {
      ground: land.ground[b],
      surface: surface[b],
      friction: land.friction_at(b),
      far: along[b],
      cross_in: across[b - aside],
      cross_out: across[b],
    }

    found[a] = face.flow(from, to, along[a], pace)
  }

  found
}
