// Shares the shelters among the villages that must leave. Places are numbered from 0.
part evacuation_promises, evacuation_proofs

import ./atlas { People }
import ./walking { Minute, Walk, Ways }

// A place, to the plan.
pub data Stop {
  dry_until: Minute,    // when it goes under, or else the run's end
  leaving: People = 0,  // all of a village's people, if it must leave
  room: People? = 0,    // This is none for a shelter with no limit.
}

pub type Advice = walk(Walk) | no_road | no_room

// Some of a village's people, and what they're told.
pub data Party { village: Size, people: People, advice: Advice }

// With `together`, a village is only split if roads join it to no shelter with room for all of it.
// The parties with nowhere to go come first, and then those that have to leave soonest.
pub fn share(ways: Ways, stops: [Stop], together: Bool = false) -> List<Party> {
  require stops.size == ways.network.exits.size

  // Nobody is sent into the water, or is left out or counted twice.
  claim every party in result { party.people > 0 and party.is_in_time(ways, stops) }
  claim every village, stop in stops { people_from(result, village) == stop.leaving }

  // No shelter is overfilled, and none is left with room that would have helped anyone, unless
  // that's too little for a village that was kept together.
  claim every shelter, stop in stops {
    if stop.room is some(room) { people_at(result, shelter) <= room }
  }

  claim every shelter, stop in stops {
    taken = people_at(result, shelter)
    stop.room == taken or every party in result {
      party.gains_nothing_at(ways, stops, shelter)
        or (together and stop.room is some(room) and party.is_too_big_for(room - taken, stops))
    }
  }

  // No shelter that had room for all of a village at its turn would have let it leave later.
  claim if together { keeps_together(result, ways, stops, turn_order(ways, stops)) }

  has_road = ways.network.find_routes_afresh(List.filled(ways.stretches.size, true))
  turns = turn_order(ways, stops)
  var vacancies = Vacancies(ways, stops, stops.map(stop => stop.room)), parties = List<Party>()
  for done, village in turns {
    // Room only ever shrinks, so a choice that was the best at its turn stays the best.
    invariant vacancies.is_left_by(parties, ways, stops, together)
    invariant every party in parties { turns[..done].has(party.village) }
    invariant if together { keeps_together(parties, ways, stops, turns) }
    invariant every place, stop in stops {
      people_from(parties, place) == if turns[..done].has(place) { stop.leaving } else { 0 }
    }

    spec before = parties
    spec at_turn = vacancies
    take_turn(edit vacancies, edit parties, ways, stops, village, has_road[village], together)
    prove if together { keeps_together(parties, ways, stops, turns) } by {
      turn_keeps_together(at_turn, before, parties, ways, stops, turns, done)
    }
  }

  parties.sort_by(party => match party.advice {
    :walk(walk) => (walk.start, party.village, walk.to)
    :no_road | :no_room => (Int.min_value(), party.village, 0)
  })

  parties
}

// Sends a village's people to the shelter that it chooses, and then to the next, until all are
// placed or no shelter is left.
fn take_turn(
  edit vacancies: Vacancies,
  edit parties: List<Party>,
  ways: Ways,
  stops: [Stop],
  village: Size,
  has_road: Bool,
  together: Bool,
) {
  require village < stops.size
  proved require vacancies.is_left_by(parties, ways, stops, together)
  proved require every party in parties { party.village != village }
  claim vacancies.is_left_by(parties, ways, stops, together)
  claim adds_only(old parties, parties, village, stops[village].leaving)
  claim if together {
    (old vacancies).is_best_for_all(parties, ways, stops, village)
  }

  everyone = stops[village].leaving
  var left = everyone
  while left > 0 {
    // The room that's left always accounts for every party so far.
    invariant vacancies.is_left_by(parties, ways, stops, together)

    invariant adds_only(old parties, parties, village, everyone - left)
    invariant if left == everyone { vacancies.room == (old vacancies).room }
    invariant if together {
      (old vacancies).is_best_for_all(parties, ways, stops, village)
    }

    // A village that's to be kept together is only split if it fitted nowhere at its turn.
    invariant if together and 0 < left < everyone {
      (old vacancies).fits_nowhere(ways, stops, village)
    }

    choice = vacancies.choose(ways, stops, village, keep_whole: together and left == everyone)
    (people, advice): (People, Advice) = match choice {
      some(walk) => (vacancies.admit(ways, walk.to, left), :walk(walk))
      none => (left, if has_road { :no_room } else { :no_road })
    }

    parties.push(Party { village, people, advice })
    left -= people
  }
}

// This is the rule for `together`. A village that's to be kept whole passes over the shelters that
// haven't room for all of it, unless roads lead to no other.
fn Vacancies.choose(self, ways: Ways, stops: [Stop], village: Size, keep_whole: Bool) -> Walk? {
  require village < stops.size
  proved require @is_current(ways, stops) and stops[village].leaving > 0
  claim if keep_whole and not @fits_nowhere(ways, stops, village) {
    @is_best_for_whole(result, ways, stops, village)
  } else {
    @is_best(result, ways, stops, village)
  }

  if keep_whole {
    big_enough = @with_room_for(stops[village].leaving, ways, stops)
    if big_enough.best_walk(ways, stops, village) is some(walk) {
      proof trip_joins(ways, village, Trip { start: walk.start, roads: walk.roads }, walk.to)
      return walk
    }
  }

  @best_walk(ways, stops, village)
}

// Every place, with those first that would have to leave soonest if every shelter were empty.
pub fn turn_order(ways: Ways, stops: [Stop]) -> List<Int> {
  claim every place in 0..stops.size { result.has(place) }

  empty = Vacancies(ways, stops, stops.map(stop => stop.room))
  List
    .filled_by(stops.size, place => place)
    .sorted_by(place => empty.leave_by(stops, place) else Int.max_value())
}

// The room that's left, and how late people can set out for it. Each list is for every place.
type Vacancies {
  room: List<People?>,
  deadlines: List<Minute?>,  // This is none where there's no room.
  latest_starts: List<Minute?>,
}

fn Vacancies.new(ways: Ways, stops: [Stop], take room: List<People?>) -> Vacancies {
  deadlines = List.filled_by(stops.size, place => {
    if room[place] == 0 { none } else { some(stops[place].dry_until) }
  })

  Vacancies { room, deadlines, latest_starts: ways.latest_starts(deadlines) }
}

// The same, but as if each shelter were full unless it can take all of `people`.
fn Vacancies.with_room_for(self, people: People, ways: Ways, stops: [Stop]) -> Vacancies {
  room = @room.map(room => if room is some(spare) and spare < people { some(0) } else { room })
  Vacancies(ways, stops, room)
}

// A village's latest leave-by for any shelter that has room.
fn Vacancies.leave_by(self, stops: [Stop], village: Size) -> Minute? {
  min(try @latest_starts[village], stops[village].dry_until)
}

// A village's best walk to any shelter that has room, or none if roads lead to no such shelter.
fn Vacancies.best_walk(self, ways: Ways, stops: [Stop], village: Size) -> Walk? {
  require village < stops.size
  proved require @is_current(ways, stops)
  claim @is_best(result, ways, stops, village) by {
    nothing_is_better(self, ways, stops, party_on(result, village))
  }

  start = try @leave_by(stops, village)

  // No shelter with room allows a later start, so all that this can get to are equally good.
  ways.quickest_walk(village, start, @deadlines) else panic("there's a walk from the latest start")
}

// Returns how many of the people fit.
fn Vacancies.admit(edit self, ways: Ways, shelter: Size, people: People) -> People {
  room = @room[shelter] else return people
  admitted = min(people, room)
  @room[shelter] = room - admitted
  if admitted == room {
    @deadlines[shelter] = none
    @latest_starts = ways.latest_starts(@deadlines)
  }

  admitted
}
