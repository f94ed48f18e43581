import sim
import ./routes { Link }

const village = 0
const stranded = 4

// The village has a road to shelter 1, and two in a row by junction 2 to shelter 3.
fn crossroads() -> Access {
  links = [Link { from: 0, to: 1 }, Link { from: 2, to: 0 }, Link { from: 2, to: 3 }]
  Access(Network([false, true, false, true, false], links))
}

// Takes in which roads are passable now.
fn Access.set(edit self, is_passable: [Bool], now: Seconds) {
  roads = List<Size>.filled_by(is_passable.size, road => road)
  changed = roads.filter(road => is_passable[road] != @is_passable()[road])
  @update(
    changed.filter(road => not is_passable[road]),
    changed.filter(road => is_passable[road]),
    now,
  )
}

test "a village is cut off when its last route goes, even far from home" {
  var access = crossroads()
  access.set([false, true, true], 10)
  expect access.cut_off[village] is none

  access.set([false, true, false], 20)
  access.set([false, false, false], 30)
  expect access.cut_off[village] == CutOff { time: 20, last_road: 2 }
}

test "routes that are lost at different times don't cut a village off" {
  var access = crossroads()
  access.set([false, true, true], 10)
  access.set([true, false, true], 20)
  expect access.cut_off[village] is none and access.rejoined[village] is none
}

test "a village that gets a route back keeps the time that it was first cut off" {
  var access = crossroads()
  access.set([false, false, true], 10)
  access.set([true, false, true], 20)
  access.set([false, false, true], 30)
  access.set([false, true, true], 40)
  expect access.cut_off[village] == CutOff { time: 10, last_road: 1 }
  expect access.has_route()[village] and access.rejoined[village] == 40
}

test "a village with no road is cut off from the start" {
  expect crossroads().cut_off[stranded] == CutOff { time: 0, last_road: none }
}

test "the last road is one that has just closed, on a route that was open until then" (
  steps: List<[Bool; 3]>,
) {
  routes: List<List<Size>> = [[0], [1, 2]]
  var access = crossroads()
  for i, is_passable in steps {
    before = copy access.is_passable()
    access.set(is_passable, Seconds(i))
    if access.cut_off[village] is some(noted) and noted.time == i {
      expect noted.last_road is some(road) and before[road] and not is_passable[road]
      expect routes.any(route => {
        route.any(road => noted.last_road == road) and route.all(road => before[road])
      })
    }
  }
}

// The way by the junction is never open from end to end.
test "the last road isn't one of a route that never opened" {
  var access = crossroads()
  access.set([true, false, true], 10)
  access.set([false, true, false], 20)
  expect access.cut_off[village] == CutOff { time: 20, last_road: 0 }
}

// A slow model, which searches the whole network each time. If several roads close in one step, it
// closes them in turn, and a place's last road is the one that leaves it with no route.
fn last_road_slowly(network: Network, before: [Bool], after: [Bool], place: Size) -> Size? {
  var is_passable = copy before
  for road in 0..before.size {
    is_passable[road] = before[road] and after[road]
    if not network.find_routes_afresh(is_passable)[place] { return road }
  }

  none
}

test "in any network, the times and the last roads are those of the slow model" (_run: Int) {
  is_goal = List.filled_by(1 + Sim.below(12), _ => Sim.below(5) == 4)
  network = Network(is_goal, List.filled_by(Sim.below(25), _ => Link {
    from: Sim.below(is_goal.size),
    to: Sim.below(is_goal.size),
  }))

  var access = Access(network), before = List.filled(network.links.size, true)
  var cut_off = copy access.cut_off, rejoined = List<Seconds?>.filled(is_goal.size, none)
  for now in 1..15 {
    odds = sim.one_of([2, 4, 10])
    after = before.map(was => if Sim.below(odds) == 1 { not was } else { was })
    access.set(after, Seconds(now))

    (had_route, has_route) = (network.find_routes_afresh(before), network.find_routes_afresh(after))
    for place, has in has_route {
      if has and not had_route[place] { rejoined[place] = Seconds(now) }
      if not has and cut_off[place] is none {
        last_road = last_road_slowly(network, before, after, place)
        cut_off[place] = CutOff { time: Seconds(now), last_road }
      }
    }

    expect access.has_route() == has_route
    expect access.cut_off == cut_off and access.rejoined == rejoined
    before = after
  }
}
