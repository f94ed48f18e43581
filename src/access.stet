// Follows the roads as they close and open, and notes when each place loses its last route.
import ./routes { Network }
import ./row { Seconds }

// `last_road` is the one whose closing did it, or none if the place never had a route.
pub data CutOff { time: Seconds, last_road: Size? }

pub type Access {
  pub readonly network: Network,
  pub readonly is_passable: List<Bool>,  // for each road

  // These are for each place.
  pub readonly has_route: List<Bool>,
  pub readonly cut_off: List<CutOff?>,    // the first time
  pub readonly rejoined: List<Seconds?>,  // the last time that it got a route back
}
  where is_passable.size == network.links.size,
    has_route.size == network.is_shelter.size,
    cut_off.size == has_route.size,
    rejoined.size == has_route.size
  claim every place in 0..@has_route.size {
    @has_route[place] == @network.can_escape(@is_passable, place)
  }

  // No place that lacks a route goes unreported.
  claim every place in 0..@has_route.size { @has_route[place] or @cut_off[place] is not none }

// Starts with every road passable.
pub fn Access.new(take network: Network) -> Access {
  claim identical(result.network, old network)
  claim every road in result.is_passable { road }
  claim every place in 0..result.cut_off.size {
    result.cut_off[place]?.time
      == if result.network.can_escape(result.is_passable, place) { none } else { some(0) }
  }

  is_passable = List.filled(network.links.size, true)
  has_route = network.find_routes(is_passable)
  cut_off: List<CutOff?> =
    has_route.map(has => if has { none } else { some(CutOff { time: 0, last_road: none }) })
  Access { network, is_passable, has_route, cut_off, rejoined: List.filled(has_route.size, none) }
}

// Takes in which roads are passable now.
pub fn Access.update(edit self, is_passable: [Bool], now: Seconds) {
  require is_passable.size == @is_passable.size
  claim @is_passable == is_passable and identical(@network, old @network)

  // A place is noted as cut off at the first update at which no route is passable, and only then.
  claim every place in 0..@cut_off.size {
    if (old @cut_off)[place] is none and not @network.can_escape(is_passable, place) {
      @cut_off[place] is some(noted) and noted.time == now
    } else {
      @cut_off[place] == (old @cut_off)[place]
    }
  }

  if is_passable == @is_passable { return }

  has_route = @network.find_routes(is_passable)
  last_roads = find_last_roads(@network, @is_passable, is_passable)
  for place, has in has_route {
    if has and not @has_route[place] { @rejoined[place] = now }
    if not has and @cut_off[place] is none {
      @cut_off[place] = CutOff { time: now, last_road: last_roads[place] }
    }
  }

  (@is_passable, @has_route) = (copy is_passable, has_route)
}

// Several roads may close in one step. This closes them one at a time, and returns for each place
// the one that left it with no route. A road that has only just opened was no way out until now.
fn find_last_roads(network: Network, before: [Bool], after: [Bool]) -> List<Size?> {
  require before.size == network.links.size, after.size == before.size

  var is_passable = copy before
  var last_roads = List<Size?>.filled(network.is_shelter.size, none)
  for road in 0..before.size {
    if not before[road] or after[road] { continue }
    is_passable[road] = false
    for place, has in network.find_routes(is_passable) {
      if not has and last_roads[place] is none { last_roads[place] = road }
    }
  }

  last_roads
}
