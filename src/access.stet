// Follows the roads as they close and open, and notes when each place loses its last route.
import ./routes { Network }
import ./units { Seconds }
import ./ways_out { WaysOut }

// `last_road` is the one whose closing did it, or none if the place never had a route.
pub data CutOff { time: Seconds, last_road: Size? }

pub type Access {
  ways_out: WaysOut,

  // These are for each place.
  pub readonly cut_off: List<CutOff?>,    // the first time
  pub readonly rejoined: List<Seconds?>,  // the last time that it got a route back
} where cut_off.size == ways_out.has_route().size, rejoined.size == cut_off.size
  // No place that lacks a route goes unreported.
  claim every place, has_route in @ways_out.has_route() { has_route or @cut_off[place] is not none }

pub spec fn Access.network(self) -> Network { @ways_out.network }

// Whether each road is passable now.
pub fn Access.is_passable(self) -> [Bool] { @ways_out.is_passable }

// Whether each place has a route now.
pub fn Access.has_route(self) -> [Bool] { @ways_out.has_route() }

// Starts with every road passable.
pub fn Access.new(take network: Network) -> Access {
  claim identical(result.network(), old network)
  claim every road in result.is_passable() { road }
  claim every place in 0..result.cut_off.size {
    result.cut_off[place]?.time
      == if result.network().can_escape(result.is_passable(), place) { none } else { some(0) }
  }

  ways_out = WaysOut(network)
  cut_off: List<CutOff?> = ways_out.has_route()
    .map(has => if has { none } else { some(CutOff { time: 0, last_road: none }) })
  Access { ways_out, cut_off, rejoined: List.filled(cut_off.size, none) }
}

// Takes in the roads that have just closed, and those that have just opened.
pub fn Access.update(edit self, closed: [Size], opened: [Size], now: Seconds) {
  proved require every road in closed { @is_passable().get(road) == true }
  claim identical(@network(), (old self).network())
  claim every road, is_passable in @is_passable() {
    is_passable == (opened.has(road) or ((old self).is_passable()[road] and not closed.has(road)))
  }

  // A place is noted as cut off at the first update at which no route is passable, and only then.
  claim every place in 0..@cut_off.size {
    if (old @cut_off)[place] is none and not @network().can_escape(@is_passable(), place) {
      @cut_off[place] is some(noted) and noted.time == now
    } else {
      @cut_off[place] == (old @cut_off)[place]
    }
  }

  // A road that has only just opened was no way out until now, so the closings come first.
  last_roads = close_roads(edit @ways_out, closed)
  for place in @ways_out.open(opened) {
    if not last_roads.has(place) { @rejoined[place] = now }
  }

  for place, road in last_roads {
    invariant every other, noted in @cut_off {
      was = (old @cut_off)[other]
      is_done = last_roads.has(other) and not _rest.has(other)
      if is_done and was is none and not @ways_out.has_route()[other] {
        noted?.time == now
      } else {
        noted == was
      }
    }

    if not @ways_out.has_route()[place] and @cut_off[place] is none {
      @cut_off[place] = CutOff { time: now, last_road: road }
    }
  }
}

// Several roads may close in one step. For each place that loses its route, this returns the one
// that would do it if they closed in turn. That's the one that gives it a route back as they're
// opened in the opposite order, which finds each place just once.
fn close_roads(edit ways_out: WaysOut, roads: [Size]) -> Map<Size, Size> {
  proved require every road in roads { ways_out.is_passable.get(road) == true }
  claim identical(ways_out.network, old ways_out.network)
  claim every road, is_passable in ways_out.is_passable {
    is_passable == ((old ways_out.is_passable)[road] and not roads.has(road))
  }

  claim every place, had_route in (old ways_out).has_route() {
    not had_route or ways_out.has_route()[place] or result.has(place)
  }

  ways_out.close(roads)
  spec without = ways_out

  var last_roads = Map<Size, Size>()
  for done, road in reverse roads {
    invariant every other, is_passable in ways_out.is_passable {
      is_passable == (without.is_passable[other] or roads[done..].has(other))
    }

    invariant every place, has in ways_out.has_route() {
      not has or without.has_route()[place] or last_roads.has(place)
    }

    for place in ways_out.open([road]) { last_roads[place] = road }
  }

  prove ways_out.is_passable == old ways_out.is_passable
  ways_out.close(roads)
  prove ways_out.is_passable == without.is_passable
  last_roads
}
