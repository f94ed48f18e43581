import ./routes { Link }

fn minutes_for(metres: F64, speed: Kmh) -> Int {
  minutes_along([Point { x: 0.0, y: 0.0 }, Point { x: metres, y: 0.0 }], speed)
}

test "a road's length is rounded to a metre, and its time up to at least a minute" {
  expect minutes_for(500.4, 3.0) == 10 and minutes_for(500.5, 3.0) == 11
  expect minutes_for(0.0, each(0.5, 50.0)) == 1
}

test "a road is measured along its bends, and rounded only once" {
  corners = [(0.0, 0.0), (300.0, 400.0), (300.0, 400.4), (300.4, 400.4)]
  expect minutes_along(corners.map(((x, y)) => Point { x, y }), 3.0) == 11
}

test "a road that takes a whole number of minutes gets no more, and a metre longer gets one more" {
  for hundredths in 50..=5000 {
    speed = Kmh(F64(hundredths) / 100.0)
    for minutes in [1, 2, 3, 6, 10, 30, 54, 60, 420, 99_996] {
      metres = hundredths * minutes / 6
      expect minutes_for(F64(metres), speed) == minutes
      expect minutes_for(F64(metres + 1), speed) == minutes + 1
    }
  }
}

// Each road is its two ends, the minutes that it takes, and the time to be off it.
fn ways_of(places: Size, roads: [(Int, Int, Int, Int)]) -> Ways {
  Ways {
    network: Network(
      List.filled(places, false),
      roads.map(road => Link { from: road.0, to: road.1 }),
    ),
    stretches: roads.map(road => Stretch { minutes: road.2, off_by: road.3 }),
  }
}

test "the latest start may be by a longer way, or before the breach" {
  ways = ways_of(5, [(0, 2, 10, 30), (0, 1, 20, 100), (2, 1, 20, 90), (3, 0, 15, 0)])
  expect ways.latest_starts([none, none, 200, none, none]) == [50, 70, 200, -15, none]
  expect ways.latest_starts([none, none, 25, none, none]) == [15, 5, 25, -15, none]
}

test "the latest start is for whichever end gives the most time" {
  ways = ways_of(3, [(0, 1, 5, 100), (1, 2, 5, 100)])
  expect ways.latest_starts([none, 20, 60]) == [50, 55, 60]
  expect ways.latest_starts([none, none, none]) == [none, none, none]
}

test "a walk goes the quickest way that's still open" {
  ways = ways_of(3, [(0, 2, 10, 30), (0, 1, 20, 100), (2, 1, 20, 90)])
  deadlines: List<Minute?> = [none, none, 200]
  expect ways.quickest_walk(0, 20, deadlines) == Walk { start: 20, minutes: 10, roads: [0], to: 2 }
  expect ways.quickest_walk(0, each(21, 50), deadlines)?.roads == [1, 2]
  expect ways.quickest_walk(0, 51, deadlines) is none
}

test "a walk passes a place that it's too late for" {
  ways = ways_of(3, [(0, 1, 5, 100), (1, 2, 5, 100)])
  expect ways.quickest_walk(0, 15, [none, 20, 60])?.to == 1
  expect ways.quickest_walk(0, 16, [none, 20, 60])?.to == 2
}

// The road at 0 is on the other way, but isn't the first to differ.
test "of equally quick walks, the one whose first differing road comes first is taken" {
  ways = ways_of(4, [(1, 3, 1, 99), (2, 0, 9, 99), (0, 1, 9, 99), (2, 3, 1, 99), (2, 3, 1, 99)])
  expect ways.quickest_walk(0, 0, [none, none, none, 99])?.roads == [1, 3]
}

test "a walk leaves an equally quick road that closes too soon" {
  ways = ways_of(2, [(0, 1, 5, 4), (0, 1, 5, 5)])
  expect ways.quickest_walk(0, 0, [none, 99])?.roads == [1]
}

test "of equally near places, a walk goes to the first, whatever the order of their roads" {
  ways = ways_of(3, [(0, 2, 5, 99), (0, 1, 5, 99)])
  expect ways.quickest_walk(0, 0, [none, 99, 99])?.to == 1
}
