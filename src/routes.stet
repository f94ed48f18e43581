// Which places still have a road route to a goal. The goals are whichever shelters count for the
// job at hand, as atlas.stet says. Places and roads are numbered from 0.

// A road, which can be traveled either way.
pub data Link { from: Size, to: Size }

pub fn Link.other_end(self, place: Size) -> Size {
  if @from == place { @to } else { @from }
}

pub type Network {
  pub readonly is_goal: List<Bool>,  // for each place
  pub readonly links: List<Link>,
  pub readonly exits: List<List<Size>>,  // the roads that end at each place, in order
}
  claim @exits.size == @is_goal.size
  claim every link in @links { link.from < @is_goal.size and link.to < @is_goal.size }
  claim every place, roads in @exits {
    every road in roads {
      road < @links.size and (@links[road].from == place or @links[road].to == place)
    }
  }
  claim every road, link in @links { @exits[link.from].has(road) and @exits[link.to].has(road) }

pub fn Network.new(take is_goal: List<Bool>, take links: List<Link>) -> Network {
  require every link in links { link.from < is_goal.size and link.to < is_goal.size }
  claim result.is_goal == old is_goal and result.links == old links

  var exits = List.filled(is_goal.size, List<Size>())
  for road, link in links {
    exits[link.from].push(road)
    exits[link.to].push(road)
  }

  Network { is_goal, links, exits }
}

// Whether `route` is a list of places that begins at a goal, with a passable road from each to
// the next.
pub spec fn Network.is_route(self, is_passable: [Bool], route: [Int]) -> Bool {
  route.size > 0
    and 0 <= route[0] < @is_goal.size
    and @is_goal[route[0]]
    and every i in 1..route.size { @is_joined(is_passable, route[i - 1], route[i]) }
}

pub spec fn Network.is_joined(self, is_passable: [Bool], a: Int, b: Int) -> Bool {
  any road in 0..min(@links.size, is_passable.size) {
    is_passable[road]
      and ((@links[road].from == a and @links[road].to == b)
        or (@links[road].from == b and @links[road].to == a))
  }
}

pub spec data Route { places: List<Int> }

// Whether some passable route, of any length, joins `place` to a goal.
pub spec fn Network.can_escape(self, is_passable: [Bool], place: Int) -> Bool {
  any route: Route {
    @is_route(is_passable, route.places) and route.places.last() == place
  }
}

// Returns, for each place, whether it has a route. It searches the whole network, outward from the
// goals, which is too slow to do each time a road closes, so a flood uses `WaysOut` instead. The
// plan calls this once, to tell `no road` from `no room`. It's also the slow model that
// access.tests compares `WaysOut` with, so keep the two apart.
pub fn Network.find_routes_afresh(self, is_passable: [Bool]) -> List<Bool> {
  require is_passable.size == @links.size
  claim result.size == @is_goal.size
  claim every place in 0..result.size { result[place] == @can_escape(is_passable, place) }

  var has_route = copy @is_goal, waiting = List<Size>()
  for place, is_goal in @is_goal {
    invariant every other in 0..place {
      if @is_goal[other] { waiting.has(other) }
    }

    if is_goal { waiting.push(place) }
  }

  prove every place in 0..has_route.size {
    if has_route[place] { @can_escape(is_passable, place) }
  } by {
    goal_escapes(self, is_passable, place)
  }

  while waiting.pop() is some(place) {
    invariant @is_sound(is_passable, has_route)
    invariant every other in waiting { other < has_route.size and has_route[other] }
    invariant every road in 0..@links.size {
      @is_settled(is_passable, has_route, road) or waiting.has(@reached_end(has_route, road))
    }

    for done, road in @exits[place] {
      invariant every other in 0..@links.size {
        @is_settled(is_passable, has_route, other)
          or waiting.has(@reached_end(has_route, other))
          or (@reached_end(has_route, other) == place and not @exits[place][..done].has(other))
      }

      next = @links[road].other_end(place)
      if is_passable[road] and not has_route[next] {
        proof one_road_further(self, is_passable, place, next)
        has_route[next] = true
        waiting.push(next)
      }
    }
  }

  proof none_is_missed(self, is_passable, has_route)
  has_route
}

// Every goal is marked, and every place that's marked has a route.
spec fn Network.is_sound(self, is_passable: [Bool], has_route: [Bool]) -> Bool {
  has_route.size == @is_goal.size and every place in 0..has_route.size {
    if has_route[place] { @can_escape(is_passable, place) } else { not @is_goal[place] }
  }
}

// A road leaves nothing to search if it's impassable, or its ends are marked alike.
pub spec fn Network.is_settled(self, is_passable: [Bool], has_route: [Bool], road: Int) -> Bool {
  not is_passable[road] or has_route[@links[road].from] == has_route[@links[road].to]
}

spec fn Network.reached_end(self, has_route: [Bool], road: Int) -> Size {
  if has_route[@links[road].from] { @links[road].from } else { @links[road].to }
}

pub proof fn goal_escapes(network: Network, is_passable: [Bool], place: Int) {
  require 0 <= place < network.is_goal.size and network.is_goal[place]
  claim network.can_escape(is_passable, place)

  route_shows_escape(network, is_passable, Route { places: [place] }, place)
}

proof fn route_shows_escape(network: Network, is_passable: [Bool], route: Route, place: Int) {
  require network.is_route(is_passable, route.places) and route.places.last() == place
  claim network.can_escape(is_passable, place)
}

pub proof fn one_road_further(network: Network, is_passable: [Bool], place: Int, next: Int) {
  require network.can_escape(is_passable, place), network.is_joined(is_passable, place, next)
  claim network.can_escape(is_passable, next)

  prove every route: Route {
    if network.is_route(is_passable, route.places) and route.places.last() == place {
      network.can_escape(is_passable, next)
    }
  } by {
    route_shows_escape(network, is_passable, Route { places: route.places + [next] }, next)
  }
}

// Once every road is settled, the places that are marked are all those that have a route.
pub proof fn none_is_missed(network: Network, is_passable: [Bool], has_route: [Bool]) {
  require is_passable.size == network.links.size, network.is_sound(is_passable, has_route)
  require every road in 0..network.links.size { network.is_settled(is_passable, has_route, road) }
  claim every place, has in has_route { has == network.can_escape(is_passable, place) }

  prove every route: Route {
    if network.is_route(is_passable, route.places) {
      has_route[route.places[route.places.size - 1]]
    }
  } by {
    whole_route_is_found(network, is_passable, has_route, route.places)
  }
}

proof fn whole_route_is_found(
  network: Network,
  is_passable: [Bool],
  has_route: [Bool],
  route: [Int],
) {
  require is_passable.size == network.links.size, network.is_sound(is_passable, has_route)
  require every road in 0..network.links.size { network.is_settled(is_passable, has_route, road) }
  require network.is_route(is_passable, route)
  claim every i in 0..route.size { 0 <= route[i] < has_route.size and has_route[route[i]] }
}

pub proof fn more_roads_keep_a_route(network: Network, fewer: [Bool], more: [Bool], place: Int) {
  require fewer.size == more.size,
    every road, is_passable in fewer { more[road] or not is_passable }
  require network.can_escape(fewer, place)
  claim network.can_escape(more, place)
}
