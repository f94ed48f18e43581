// Looks at the water on the roads as a flood goes on.
import ./access { Access }
import ./atlas { Atlas, Road }
import ./breach { Breach }
import ./flood { Snapshot }
import ./land { Land }
import ./routes
import ./truth { Setup, depth_on, first_time }
import ./units { Depth, Level, Seconds }

// The depths at which a road has gone under, and at which nobody can use it.
pub data Thresholds { under: Depth, impassable: Depth } where under > 0, impassable > 0

// What has happened to a road. Its depth is that of its deepest point, and each time is the first.
pub data History {
  is_washed_out: Bool,  // It ran across the breach.
  deepest: Depth = 0,
  under: Seconds? = none,
  impassable: Seconds? = none,
}

// A cell that a road crosses, and the level of the road's surface there.
pub data Spot { at: Size, level: Level }

pub type Watch {
  pub readonly access: Access,
  pub readonly histories: List<History>,
  pub readonly spots: List<List<Spot>>,
  pub readonly thresholds: Thresholds,
} where spots.size == histories.size, access.is_passable().size == histories.size
  // A road that crosses a cell twice has one level there.
  claim every spots in @spots { has_one_level_per_cell(spots) }

pub spec fn has_one_level_per_cell(spots: [Spot]) -> Bool {
  every a in spots {
    every b in spots { a.at != b.at or a.level == b.level }
  }
}

pub spec fn Watch.setup(self) -> Setup {
  Setup {
    spots: @spots,
    is_washed_out: @histories.map(history => history.is_washed_out),
    network: @access.network(),
    thresholds: @thresholds,
  }
}

// Whether it has the planner's roads, and a route only counts if it ends where people can be taken
// in: at a shelter with no limit, or with room for someone.
pub spec fn Watch.is_of(self, atlas: Atlas) -> Bool {
  @spots.size == atlas.roads.size
    and @access.network().is_goal == atlas.places.map(place => {
      place.kind is :shelter and (place.people is not some(room) or room > 0)
    })
    and @access.network().links == atlas.roads.map(road => road.link)
}

pub spec fn Watch.is_on(self, land: Land) -> Bool {
  every spots in @spots {
    every spot in spots { spot.at < land.ground.size and land.is_cell(spot.at) }
  }
}

// Whether every road's state and times, and every place's time, are what really happened. A road's
// greatest depth may still be too low.
pub spec fn Watch.is_true_to(self, past: [Snapshot]) -> Bool {
  setup = @setup()
  past.last() is some(last)
    and @access.is_passable() == setup.usable(last.surface)
    and (every road, history in @histories {
      history.under == setup.under_time(road, past)
        and history.impassable == setup.impassable_time(road, past)
        and history.deepest <= truth.greatest_depth(@spots[road], past)
    })
    and every place, cut_off in @access.cut_off { cut_off?.time == setup.cut_off_time(place, past) }
}

// Whether a road's state and times are those of `before`, brought up to date with `surface`.
pub spec fn Watch.has_seen(self, before: Watch, road: Int, surface: [Level], now: Seconds) -> Bool {
  require 0 <= road < @spots.size, @spots.size == before.spots.size

  (history, was, setup) = (@histories[road], before.histories[road], before.setup())
  @access.is_passable()[road] == setup.can_be_used(road, surface)
    and history.impassable == first_time(was.impassable, not setup.can_be_used(road, surface), now)
    and history.under == first_time(was.under, setup.is_under(road, surface), now)
    and history.deepest <= max(was.deepest, depth_on(@spots[road], surface))
}

// Whether the places that have no route, and no earlier time in `before`, are noted as cut off now,
// and no others are.
pub spec fn Watch.has_cut_off(self, before: Watch, now: Seconds) -> Bool {
  @access.cut_off.size == before.access.cut_off.size and every place, cut_off in @access.cut_off {
    cut_off?.time == first_time(
      before.access.cut_off[place]?.time,
      not @access.network().can_escape(@access.is_passable(), place),
      now,
    )
  }
}

pub fn Watch.new(atlas: Atlas, land: Land, breach: Breach, thresholds: Thresholds) -> Watch {
  claim result.is_on(land) and result.is_true_to([Snapshot { time: 0, surface: land.ground }])

  // It watches the planner's roads and places, in their order.
  claim result.is_of(atlas) and result.thresholds == thresholds
  claim every number, road in atlas.roads {
    are_spots_of(result.spots[number], road, land)
      and result.histories[number].is_washed_out
        == any cell in road.cells { breach.scoured.has(cell) }
  }

  var watch = Watch {
    access: Access(atlas.network_to_shelters_with_room()),
    histories: atlas.roads.map(road => History {
      is_washed_out: road.cells.any(cell => breach.scoured.has(cell)),
    }),
    spots: atlas.roads.map(road => spots_of(road, land)),
    thresholds,
  }

  spec unseen = watch
  watch.look(watch.all_roads(), at => land.ground[at], proof_only(land.ground), 0)

  // A place that has no route with every road passable has none now.
  prove every place in 0..watch.access.cut_off.size {
    if watch.access.network().can_escape(watch.access.is_passable(), place) {
      unseen.access.cut_off[place] is none
    }
  } by {
    routes.more_roads_keep_a_route(
      watch.access.network(),
      watch.access.is_passable(),
      unseen.access.is_passable(),
      place,
    )
  }

  prove watch.access.is_passable() == watch.setup().usable(land.ground)
  watch
}

// There's a spot for each of the road's cells, at the road's own level or else on the ground.
pub spec fn are_spots_of(spots: [Spot], road: Road, land: Land) -> Bool {
  spots.size == road.cells.size and every i, spot in spots {
    spot.at == land.index_of(road.cells[i])
      and land.ground.get(spot.at) is some(ground)
      and spot.level == max(road.level else ground, ground)
  }
}

fn spots_of(road: Road, land: Land) -> List<Spot> {
  claim are_spots_of(result, road, land) and has_one_level_per_cell(result)
  claim every spot in result { spot.at < land.ground.size and land.is_cell(spot.at) }

  road.cells.map(cell => {
    at = land.index(cell)
    ground = land.ground[at]
    Spot { at, level: if road.level is some(raised) { max(raised, ground) } else { ground } }
  })
}

pub fn Watch.all_roads(self) -> List<Size> {
  claim every road in 0..@spots.size { result[road] == road }
  claim result.size == @spots.size

  List.filled_by(@spots.size, road => road)
}

// Looks at these roads, and takes the others to be as they were. `surface` is what `surface_at`
// gives, for the claims to read.
pub fn Watch.look(
  edit self,
  roads: [Size],
  surface_at: fn(Size) -> Level,
  surface: ProofOnly<[Level]>,
  now: Seconds,
) {
  proved require every spots in @spots {
    every spot in spots {
      spot.at < surface.size and surface_at(spot.at) == surface[spot.at]
    }
  }

  claim identical(@setup(), (old self).setup())
  claim every road in 0..@spots.size {
    if roads.has(road) {
      @has_seen(old self, road, surface, now)
        and @histories[road].deepest
          == max((old @histories)[road].deepest, depth_on(@spots[road], surface))
    } else {
      @histories[road] == (old @histories)[road]
        and @access.is_passable()[road] == (old @access.is_passable())[road]
    }
  }

  claim @has_cut_off(old self, now)

  var closed = List<Size>(), opened = List<Size>()
  for done, road in roads {
    invariant every other in 0..@spots.size {
      was_passable = @access.is_passable()[other]
      if roads[..done].has(other) {
        depth = depth_on(@spots[other], surface)
        @histories[other] == (old @histories)[other].after(Depth(depth), @thresholds, now)
          and (old self).setup().can_be_used(other, surface)
            == (opened.has(other) or (was_passable and not closed.has(other)))
      } else {
        @histories[other] == (old @histories)[other]
          and not closed.has(other)
          and not opened.has(other)
      }
    }

    depth = deepest_of(@spots[road], surface_at, surface)
    is_passable = @histories[road].is_passable(depth, @thresholds)
    if is_passable != @access.is_passable()[road] {
      if is_passable { opened.push(road) } else { closed.push(road) }
    }

    @histories[road] = @histories[road].after(depth, @thresholds, now)
  }

  @access.update(closed, opened, now)
}

// Counts the water that came and went while nobody was looking, in each road's greatest depth.
pub fn Watch.note_highest(edit self, highest_at: fn(Size) -> Level, highest: ProofOnly<[Level]>) {
  proved require every spots in @spots {
    every spot in spots {
      spot.at < highest.size and highest_at(spot.at) == highest[spot.at]
    }
  }

  claim identical(@setup(), (old self).setup())
  claim every road, history in @histories {
    was = (old @histories)[road]
    history == History { ..was, deepest: history.deepest }
      and history.deepest == max(was.deepest, depth_on(@spots[road], highest))
  }

  for road, spots in @spots {
    @histories[road].deepest = max(@histories[road].deepest, deepest_of(spots, highest_at, highest))
  }
}

fn History.is_passable(self, depth: Depth, thresholds: Thresholds) -> Bool {
  not @is_washed_out and depth < thresholds.impassable
}

fn History.after(self, depth: Depth, thresholds: Thresholds, now: Seconds) -> History {
  var history = History { ..self, deepest: max(@deepest, depth) }
  if @under is none and depth >= thresholds.under { history.under = now }
  if @impassable is none and not @is_passable(depth, thresholds) { history.impassable = now }
  history
}

fn deepest_of(spots: [Spot], surface_at: fn(Size) -> Level, surface: ProofOnly<[Level]>) -> Depth {
  proved require every spot in spots {
    spot.at < surface.size and surface_at(spot.at) == surface[spot.at]
  }

  claim result == depth_on(spots, surface)

  var depth: Depth = 0
  for spot in spots { depth = max(depth, surface_at(spot.at) - spot.level) }

  depth
}
