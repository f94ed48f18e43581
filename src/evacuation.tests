import sim
import ./routes { Link, Network }
import ./walking { Stretch }

// A slow model of the plan's rules in README.md and NOTES.md. It tries every route to every shelter
// from every start, and mustn't share code with `share`, or one slip would change both.

// Every route that visits no place twice, in the order of its first differing road.
fn routes_between(ways: Ways, from: Size, to: Size, passed: [Size] = []) -> List<List<Size>> {
  if from == to { return [[]] }

  var found = List<List<Size>>()
  for road, link in ways.network.links {
    next = if link.from == from { link.to } else if link.to == from { link.from } else { continue }
    if next == from or passed.has(next) { continue }
    for rest in routes_between(ways, next, to, passed + [from]) { found.push([road] + rest) }
  }

  found
}

fn is_in_time(ways: Ways, stops: [Stop], village: Size, walk: Walk) -> Bool {
  var time = walk.start
  for road in walk.roads {
    time += ways.stretches[road].minutes
    if time > ways.stretches[road].off_by { return false }
  }

  walk.start <= stops[village].dry_until and time <= stops[walk.to].dry_until
}

fn best_walk(ways: Ways, stops: [Stop], village: Size, to: Size) -> Walk? {
  routes = routes_between(ways, village, to)
  if routes.is_empty() { return none }

  var start = last_minute
  loop {
    walks = routes
      .map(roads => Walk {
        start,
        minutes: roads.sum(road => ways.stretches[road].minutes),
        roads,
        to,
      })
      .filter(walk => is_in_time(ways, stops, village, walk))
    if walks.sorted_by(walk => walk.minutes).first() is some(walk) { return walk }
    start -= 1
  }
}

fn share_slowly(ways: Ways, stops: [Stop], together: Bool) -> List<Party> {
  places = List.filled_by(stops.size, place => place)
  shelters = places.filter(place => ways.network.is_goal[place])
  choices = places.map(
    village => shelters
      .filter_map(shelter => best_walk(ways, stops, village, shelter))
      .sorted_by(walk => (-walk.start, walk.minutes, walk.to))
  )
  turns = places.sorted_by(village => {
    choices[village].first_where(walk => stops[walk.to].room != 0)?.start else 0
  })

  var taken = List.filled(stops.size, 0)
  var stranded = List<Party>(), placed = List<(Walk, Size, People)>()
  for village in turns {
    var left = stops[village].leaving
    big_enough = choices[village].filter(
      walk => stops[walk.to].room is not some(room) or taken[walk.to] + left <= room
    )
    walks = if together and not big_enough.is_empty() { big_enough } else { choices[village] }
    for walk in walks {
      people = if stops[walk.to].room is some(room) {
        min(left, room - taken[walk.to])
      } else {
        left
      }

      if people > 0 { placed.push((walk, village, people)) }
      taken[walk.to] += people
      left -= people
    }

    advice: Advice = if choices[village].is_empty() { :no_road } else { :no_room }
    if left > 0 { stranded.push(Party { village, people: left, advice }) }
  }

  stranded.sorted_by(party => party.village)
    + placed
      .sorted_by(((walk, village, _)) => (walk.start, village, walk.to))
      .map(((walk, village, people)) => Party { village, people, advice: :walk(walk) })
}

const last_minute = 8

// The times are few and close together, so that there are many ties.
fn any_time() -> Minute { min(Sim.below(2 * last_minute), last_minute) }

fn any_district() -> (Ways, List<Stop>) {
  is_shelter = List.filled_by(2 + Sim.below(7), _ => Sim.below(5) < 2)
  rooms: List<People?> = [0, 1, 2, 3, 5, none]
  stops = is_shelter.map(is_one => {
    if is_one {
      Stop { dry_until: any_time(), room: sim.one_of(rooms) }
    } else {
      Stop { dry_until: any_time(), leaving: Sim.below(5) }
    }
  })

  links = List.filled_by(Sim.below(13), _ => Link {
    from: Sim.below(stops.size),
    to: Sim.below(stops.size),
  })

  stretches = links.map(_ => Stretch { minutes: 1 + Sim.below(2), off_by: any_time() })
  (Ways { network: Network(is_shelter, links), stretches }, stops)
}

test "the shelters are shared as the slow model shares them" (_run: Int) {
  for _ in 0..20 {
    (ways, stops) = any_district()
    for together in [false, true] {
      expect share(ways, stops, together) == share_slowly(ways, stops, together)
    }
  }
}

// Villages 0 and 1 both want shelter 2, which has room for one of them. Village 0 has less time to
// get there, though it has all day to get to shelter 3.
fn who_is_left_out(room_next_door: People) -> List<Size> {
  links: List<Link> = [Link { from: 0, to: 2 }, Link { from: 1, to: 2 }, Link { from: 0, to: 3 }]
  ways = Ways {
    network: Network([false, false, true, true], links),
    stretches: [10, 20, 99].map(off_by => Stretch { minutes: 5, off_by }),
  }

  village = Stop { dry_until: 99, leaving: 50 }
  stops = [
    village,
    village,
    Stop { dry_until: 99, room: 50 },
    Stop { dry_until: 99, room: room_next_door },
  ]
  share(ways, stops).filter(party => party.advice is :no_room).map(party => party.village)
}

test "a shelter with no room at all doesn't put off a village's turn" {
  expect who_is_left_out(0) == [1]
  expect who_is_left_out(1) == [0]
}

// The villages are numbered first, and choose in that order. They and the shelters lie along one
// road, so the nearest shelter is the best. This gives each party's village, people and shelter.
fn keep_together(villages: [People], rooms: [People?]) -> List<(Size, People, Size?)> {
  stops = villages.map(leaving => Stop { dry_until: 99, leaving })
    + rooms.map(room => Stop { dry_until: 99, room })
  links = List.filled_by(stops.size - 1, from => Link { from, to: from + 1 })
  ways = Ways {
    network: Network(List.filled_by(stops.size, place => place >= villages.size), links),
    stretches: links.map(_ => Stretch { minutes: 5, off_by: 99 }),
  }

  share(ways, stops, together: true)
    .map(
      party => (
        party.village,
        party.people,
        if party.advice is :walk(walk) { some(walk.to) } else { none },
      )
    )
    .sorted_by(party => (party.0, -party.1))
}

test "a village passes over a shelter that earlier ones have left too little room in" {
  expect keep_together([60, 50, 40], [100, 50]) == [(0, 60, 3), (1, 50, 4), (2, 40, 3)]
}

test "a village that fits in no one shelter is split, and not told that there's no room" {
  expect keep_together([100], [70, 60]) == [(0, 70, 1), (0, 30, 2)]
  expect keep_together([100], [70, 20]) == [(0, 70, 1), (0, 20, 2), (0, 10, none)]
}

test "a village is split at its own turn, and the next one is still kept together" {
  expect keep_together([100, 50], [70, 60, 50]) == [(0, 70, 2), (0, 30, 3), (1, 50, 4)]
}
