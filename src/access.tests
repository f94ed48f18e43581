import ./routes { Link }

const village = 0
const stranded = 4

// The village has a road to shelter 1, and two in a row by junction 2 to shelter 3.
fn crossroads() -> Access {
  links = [Link { from: 0, to: 1 }, Link { from: 2, to: 0 }, Link { from: 2, to: 3 }]
  Access(Network([false, true, false, true, false], links))
}

test "a village is cut off when its last route goes, even far from home" {
  var access = crossroads()
  access.update([false, true, true], 10)
  expect access.cut_off[village] is none

  access.update([false, true, false], 20)
  access.update([false, false, false], 30)
  expect access.cut_off[village] == CutOff { time: 20, last_road: 2 }
}

test "routes that are lost at different times don't cut a village off" {
  var access = crossroads()
  access.update([false, true, true], 10)
  access.update([true, false, true], 20)
  expect access.cut_off[village] is none and access.rejoined[village] is none
}

test "a village that gets a route back keeps the time that it was first cut off" {
  var access = crossroads()
  access.update([false, false, true], 10)
  access.update([true, false, true], 20)
  access.update([false, false, true], 30)
  access.update([false, true, true], 40)
  expect access.cut_off[village] == CutOff { time: 10, last_road: 1 }
  expect access.has_route[village] and access.rejoined[village] == 40
}

test "a village with no road is cut off from the start" {
  expect crossroads().cut_off[stranded] == CutOff { time: 0, last_road: none }
}

test "the last road is one that has just closed, on a route that was open until then" (
  steps: List<[Bool; 3]>,
) {
  routes: List<List<Size>> = [[0], [1, 2]]
  var access = crossroads()
  for i, is_passable in steps {
    before = access.is_passable
    access.update(is_passable, Seconds(i))
    if access.cut_off[village] is some(noted) and noted.time == i {
      expect noted.last_road is some(road) and before[road] and not is_passable[road]
      expect routes.any(route => {
        route.any(road => noted.last_road == road) and route.all(road => before[road])
      })
    }
  }
}

// The way by the junction is never open from end to end.
test "the last road isn't one of a route that never opened" {
  var access = crossroads()
  access.update([true, false, true], 10)
  access.update([false, true, false], 20)
  expect access.cut_off[village] == CutOff { time: 20, last_road: 0 }
}
