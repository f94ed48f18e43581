// Looks at the water on the roads as a flood goes on.
import ./access { Access }
import ./atlas { Atlas, Road }
import ./breach { Breach }
import ./land { Land }
import ./row { Seconds }
import ./units { Depth, Level }

// The depths at which a road has gone under, and at which nobody can use it.
pub data Thresholds { under: Depth, impassable: Depth } where under > 0, impassable > 0

// What has happened to a road. Its depth is that of its deepest point, and each time is the first.
pub data History {
  is_washed_out: Bool,  // It ran across the breach.
  deepest: Depth = 0,
  under: Seconds? = none,
  impassable: Seconds? = none,
}

// A cell that a road crosses, and the level of the road's surface there.
pub data Spot { at: Size, level: Level }

pub type Watch {
  pub readonly access: Access,
  pub readonly histories: List<History>,
  pub readonly spots: List<List<Spot>>,
  is_passable: List<Bool>,
  pub readonly thresholds: Thresholds,
} where spots.size == histories.size, is_passable.size == histories.size

pub fn Watch.new(atlas: Atlas, land: Land, breach: Breach, thresholds: Thresholds) -> Watch {
  var watch = Watch {
    access: Access(atlas.network()),
    histories: atlas.roads.map(road => History {
      is_washed_out: road.cells.any(cell => breach.scoured.has(cell)),
    }),
    spots: atlas.roads.map(road => spots_of(road, land)),
    is_passable: List.filled(atlas.roads.size, true),
    thresholds,
  }

  watch.look(watch.all_roads(), at => land.ground[at], 0)
  watch
}

fn spots_of(road: Road, land: Land) -> List<Spot> {
  road.cells.map(cell => {
    at = land.index(cell)
    ground = land.ground[at]
    Spot { at, level: if road.level is some(raised) { max(raised, ground) } else { ground } }
  })
}

pub fn Watch.all_roads(self) -> List<Size> { List.filled_by(@spots.size, road => road) }

// Looks at these roads, and takes the others to be as they were.
pub fn Watch.look(edit self, roads: [Size], surface_at: fn(Size) -> Level, now: Seconds) {
  claim @access.is_passable == @is_passable

  for road in roads {
    @look_at(road, @spots[road].map(spot => surface_at(spot.at)), now)
  }

  @access.update(@is_passable, now)
}

// Counts the water that came and went while nobody was looking, in each road's greatest depth.
pub fn Watch.note_highest(edit self, highest_at: fn(Size) -> Level) {
  for road, spots in @spots {
    depth = deepest_of(spots, spots.map(spot => highest_at(spot.at)))
    @histories[road].deepest = max(@histories[road].deepest, depth)
  }
}

// `surfaces` has the water's surface at each of the road's spots.
spec fn Watch.can_be_used(self, road: Int, surfaces: [Level]) -> Bool {
  not @histories[road].is_washed_out
    and every i, spot in @spots[road] { surfaces[i] - spot.level < @thresholds.impassable }
}

fn Watch.look_at(edit self, road: Size, surfaces: [Level], now: Seconds) {
  require road < @spots.size, surfaces.size == @spots[road].size

  // A road is impassable if it's washed out or any part of it is too deep, and otherwise it isn't.
  claim @is_passable[road] == (old self).can_be_used(road, surfaces)
  claim every other in 0..@spots.size {
    other == road or @is_passable[other] == (old @is_passable)[other]
  }

  depth = deepest_of(@spots[road], surfaces)
  edit history = @histories[road]
  is_passable = not history.is_washed_out and depth < @thresholds.impassable
  history.deepest = max(history.deepest, depth)
  if history.under is none and depth >= @thresholds.under { history.under = now }
  if history.impassable is none and not is_passable { history.impassable = now }
  @is_passable[road] = is_passable
}

fn deepest_of(spots: [Spot], surfaces: [Level]) -> Depth {
  require surfaces.size == spots.size
  claim every i, spot in spots { surfaces[i] - spot.level <= result }
  claim result == 0 or any i in 0..spots.size { surfaces[i] - spots[i].level == result }

  var depth: Depth = 0
  for i, spot in spots { depth = max(depth, surfaces[i] - spot.level) }
  depth
}
