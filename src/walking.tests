import ./routes { Link }

fn minutes_for(metres: F64, speed: Kmh) -> Int {
  minutes_along([Point { x: 0.0, y: 0.0 }, Point { x: metres, y: 0.0 }], speed)
}

test "a road's length is rounded to a metre, and its time up to at least a minute" {
  expect minutes_for(500.4, 3.0) == 10 and minutes_for(500.5, 3.0) == 11
  expect minutes_for(0.0, each(0.5, 50.0)) == 1
}

test "a road is measured along its bends, and rounded only once" {
  corners = [(0.0, 0.0), (300.0, 400.0), (300.0, 400.4), (300.4, 400.4)]
  expect minutes_along(corners.map(((x, y)) => Point { x, y }), 3.0) == 11
}

test "a road that takes a whole number of minutes gets no more, and a metre longer gets one more" {
  for hundredths in 50..=5000 {
    speed = Kmh(F64(hundredths) / 100.0)
    for minutes in [1, 2, 3, 6, 10, 30, 54, 60, 420, 99_996] {
      metres = hundredths * minutes / 6
      expect minutes_for(F64(metres), speed) == minutes
      expect minutes_for(F64(metres + 1), speed) == minutes + 1
    }
  }
}

// Each road is its two ends, the minutes that it takes, and the time to be off it.
fn ways_of(places: Size, roads: [(Int, Int, Int, Int)]) -> Ways {
  Ways {
    network: Network(
      List.filled(places, false),
      roads.map(road => Link { from: road.0, to: road.1 }),
    ),
    stretches: roads.map(road => Stretch { minutes: road.2, off_by: road.3 }),
  }
}

test "the latest start may be by a longer way, or before the breach" {
  ways = ways_of(5, [(0, 2, 10, 30), (0, 1, 20, 100), (2, 1, 20, 90), (3, 0, 15, 0)])
  expect ways.latest_starts([none, none, 200, none, none]) == [50, 70, 200, -15, none]
  expect ways.latest_starts([none, none, 25, none, none]) == [15, 5, 25, -15, none]
}

test "the latest start is for whichever end gives the most time" {
  ways = ways_of(3, [(0, 1, 5, 100), (1, 2, 5, 100)])
  expect ways.latest_starts([none, 20, 60]) == [50, 55, 60]
  expect ways.latest_starts([none, none, none]) == [none, none, none]
}
