// Looks at the water on every road after each step of a flood.
import parallel
import ./access { Access }
import ./atlas { Atlas, Road }
import ./breach { Breach }
import ./land { Land }
import ./solver { Seconds }
import ./units { Depth, Level }

// The depths at which a road has gone under, and at which nobody can use it.
pub data Thresholds { under: Depth, impassable: Depth } where under > 0, impassable > 0

// What has happened to a road. Its depth is that of its deepest point, and each time is the first.
pub data History {
  is_washed_out: Bool,  // It ran across the breach.
  deepest: Depth = 0,
  under: Seconds? = none,
  impassable: Seconds? = none,
}

// A cell that a road crosses, and the level of the road's surface there.
data Spot { at: Size, level: Level }

pub type Watch {
  pub readonly access: Access,
  pub readonly histories: List<History>,
  spots: List<List<Spot>>,
  thresholds: Thresholds,
} where spots.size == histories.size

pub fn Watch.new(atlas: Atlas, land: Land, breach: Breach, thresholds: Thresholds) -> Watch {
  var watch = Watch {
    access: Access(atlas.network()),
    histories: atlas.roads.map(road => History {
      is_washed_out: road.cells.any(cell => breach.scoured.has(cell)),
    }),
    spots: atlas.roads.map(road => spots_of(road, land)),
    thresholds,
  }

  watch.look(land.ground, 0)
  watch
}

fn spots_of(road: Road, land: Land) -> List<Spot> {
  road.cells.map(cell => {
    at = land.index(cell)
    ground = land.ground[at]
    Spot { at, level: if road.level is some(raised) { max(raised, ground) } else { ground } }
  })
}

spec fn Watch.can_be_used(self, road: Int, surface: [Level]) -> Bool {
  not @histories[road].is_washed_out and every spot in @spots[road] {
    0 <= spot.at < surface.size and surface[spot.at] - spot.level < @thresholds.impassable
  }
}

pub fn Watch.look(edit self, surface: [Level], now: Seconds) {
  // A road is impassable if it's washed out or any part of it is too deep, and otherwise it isn't.
  claim every road in 0..@spots.size {
    @access.is_passable[road] == (old self).can_be_used(road, surface)
  }

  depths = parallel.map(@spots, spots => deepest_of(spots, surface))
  var is_passable = List.filled(@histories.size, false)
  for road, depth in depths {
    invariant every done in 0..road { is_passable[done] == (old self).can_be_used(done, surface) }

    edit history = @histories[road]
    is_passable[road] = not history.is_washed_out and depth < @thresholds.impassable
    history.deepest = max(history.deepest, depth)
    if history.under is none and depth >= @thresholds.under { history.under = now }
    if history.impassable is none and not is_passable[road] { history.impassable = now }
  }

  @access.update(is_passable, now)
}

fn deepest_of(spots: [Spot], surface: [Level]) -> Depth {
  claim every spot in spots {
    spot.at < surface.size and surface[spot.at] - spot.level <= result
  }

  claim result == 0 or any spot in spots { surface[spot.at] - spot.level == result }

  var depth: Depth = 0
  for spot in spots { depth = max(depth, surface[spot.at] - spot.level) }
  depth
}
