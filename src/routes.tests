type Place = Int where 0 <= it < 7

test "a place has a route just when passable roads chain it to a goal" (
  goals: List<Place>,
  roads: List<(Place, Place, Bool)>,
) {
  is_goal = List.filled_by(7, place => goals.any(goal => goal == place))
  network = Network(is_goal, roads.map(((from, to, _)) => Link { from, to }))

  var expected = copy is_goal
  for _ in 0..7 {
    for (from, to, is_passable) in roads {
      if is_passable and (expected[from] or expected[to]) {
        expected[from] = true
        expected[to] = true
      }
    }
  }

  expect network.find_routes_afresh(roads.map(road => road.2)) == expected
}
