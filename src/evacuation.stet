// Shares the shelters among the villages that must leave. Places are numbered from 0.
import ./atlas { People }
import ./walking { Minute, Walk, Ways }

// A place, to the plan.
pub data Stop {
  dry_until: Minute,    // when it goes under, or else the run's end
  leaving: People = 0,  // all of a village's people, if it must leave
  room: People? = 0,    // This is none for a shelter with no limit.
}

pub type Advice = walk(Walk) | no_road | no_room

// Some of a village's people, and what they're told.
pub data Party { village: Size, people: People, advice: Advice }

pub spec fn people_from(parties: [Party], village: Int) -> Int {
  parties.sum(party => if party.village == village { party.people } else { 0 })
}

pub spec fn people_at(parties: [Party], shelter: Int) -> Int {
  parties.sum(party => if party.advice is :walk(walk) and walk.to == shelter {
    party.people
  } else {
    0
  })
}

// Whether people who set out at `start` keep ahead of the water, at both ends and on every road.
pub spec fn is_safe(
  ways: Ways,
  stops: [Stop],
  from: Int,
  start: Int,
  roads: [Size],
  to: Int,
) -> Bool {
  0 <= from < stops.size
    and 0 <= to < stops.size
    and ways.leads(from, roads, to)
    and start <= stops[from].dry_until
    and ways.are_open(start, roads)
    and start + ways.minutes_on(roads) <= stops[to].dry_until
}

pub spec fn Party.is_in_time(self, ways: Ways, stops: [Stop]) -> Bool {
  if @advice is :walk(walk) {
    is_safe(ways, stops, @village, walk.start, walk.roads, walk.to)
      and walk.minutes == ways.minutes_on(walk.roads)
  } else {
    true
  }
}

pub spec data Trip { start: Int, roads: List<Size> }

// Whether a shelter has nothing better for a party: no later start, and no way there at all for
// people who are told that they have nowhere to go.
pub spec fn Party.gains_nothing_at(self, ways: Ways, stops: [Stop], shelter: Int) -> Bool {
  every trip: Trip {
    if @advice is :walk(walk) {
      trip.start <= walk.start
        or not is_safe(ways, stops, @village, trip.start, trip.roads, shelter)
    } else {
      not ways.leads(@village, trip.roads, shelter)
    }
  }
}

// Whether a party is a whole village that has a shelter, and is too many for the room that's
// `spare`.
pub spec fn Party.is_too_big_for(self, spare: Int, stops: [Stop]) -> Bool {
  @advice is :walk(_) and stops.get(@village)?.leaving == @people and @people > spare
}

spec fn people_sent_by(villages: [Int], parties: [Party], shelter: Int) -> Int {
  parties.sum(party => {
    is_counted = villages.has(party.village) and party.advice is :walk(walk) and walk.to == shelter
    if is_counted { party.people } else { 0 }
  })
}

// Whether a shelter has room for all of a village, once the `earlier` ones have chosen.
spec fn has_room_after(
  earlier: [Int],
  parties: [Party],
  stops: [Stop],
  village: Int,
  shelter: Int,
) -> Bool {
  stops.get(shelter)?.room is not some(room)
    or people_sent_by(earlier, parties, shelter) + (stops.get(village)?.leaving else 0) <= room
}

spec fn is_joined(ways: Ways, village: Int, shelter: Int) -> Bool {
  any trip: Trip { ways.leads(village, trip.roads, shelter) }
}

// If roads lead to any shelter that had room for all of a party's village at its turn, then the
// party is the whole village, and that shelter wouldn't have let it leave later.
spec fn Party.is_kept_together(
  self,
  earlier: [Int],
  parties: [Party],
  ways: Ways,
  stops: [Stop],
) -> Bool {
  every shelter in 0..stops.size {
    if has_room_after(earlier, parties, stops, @village, shelter)
        and is_joined(ways, @village, shelter) {
      stops.get(@village)?.leaving == @people and @gains_nothing_at(ways, stops, shelter)
    }
  }
}

// Whether that holds for every party, if the villages choose in the order of `turns`.
pub spec fn keeps_together(parties: [Party], ways: Ways, stops: [Stop], turns: [Int]) -> Bool {
  every turn, village in turns {
    every party in parties {
      party.village != village or party.is_kept_together(turns[..turn], parties, ways, stops)
    }
  }
}

// With `together`, a village is only split if roads join it to no shelter with room for all of it.
// The parties with nowhere to go come first, and then those that have to leave soonest.
pub fn share(ways: Ways, stops: [Stop], together: Bool = false) -> List<Party> {
  require stops.size == ways.network.exits.size

  // Nobody is sent into the water, or is left out or counted twice.
  claim every party in result { party.people > 0 and party.is_in_time(ways, stops) }
  claim every village, stop in stops { people_from(result, village) == stop.leaving }

  // No shelter is overfilled, and none is left with room that would have helped anyone, unless
  // that's too little for a village that was kept together.
  claim every shelter, stop in stops {
    if stop.room is some(room) { people_at(result, shelter) <= room }
  }

  claim every shelter, stop in stops {
    taken = people_at(result, shelter)
    stop.room == taken or every party in result {
      party.gains_nothing_at(ways, stops, shelter)
        or (together and stop.room is some(room) and party.is_too_big_for(room - taken, stops))
    }
  }

  // No shelter that had room for all of a village at its turn would have let it leave later.
  claim if together { keeps_together(result, ways, stops, turn_order(ways, stops)) }

  has_road = ways.network.find_routes_afresh(List.filled(ways.stretches.size, true))
  turns = turn_order(ways, stops)
  var vacancies = Vacancies(ways, stops, stops.map(stop => stop.room)), parties = List<Party>()
  for done, village in turns {
    // Room only ever shrinks, so a choice that was the best at its turn stays the best.
    invariant vacancies.is_left_by(parties, ways, stops, together)
    invariant every party in parties { turns[..done].has(party.village) }
    invariant if together { keeps_together(parties, ways, stops, turns) }
    invariant every place, stop in stops {
      people_from(parties, place) == if turns[..done].has(place) { stop.leaving } else { 0 }
    }

    spec before = parties
    spec at_turn = vacancies
    var left = stops[village].leaving
    if together and left > 0 {
      big_enough = vacancies.with_room_for(left, ways, stops)
      if big_enough.best_walk(ways, stops, village) is some(walk) {
        party = Party { village, people: left, advice: :walk(walk) }
        proof nothing_is_better(big_enough, ways, stops, party)
        left -= vacancies.admit(ways, walk.to, left)
        parties.push(party)
      } else {
        proof nothing_is_better(big_enough, ways, stops, Party {
          village,
          people: left,
          advice: :no_room,
        })
      }
    }

    while left > 0 and vacancies.best_walk(ways, stops, village) is some(walk) {
      invariant vacancies.is_left_by(parties, ways, stops, together)
      invariant adds_only(before, parties, village)
      invariant if together { at_turn.is_best_for_all(parties, ways, stops, village) }
      invariant if together and left > 0 { at_turn.fits_nowhere(ways, stops, village) }
      invariant every place, stop in stops {
        people_from(parties, place) + (if place == village { left } else { 0 })
          == if turns[..done + 1].has(place) { stop.leaving } else { 0 }
      }

      proof nothing_is_better(vacancies, ways, stops, Party {
        village,
        people: left,
        advice: :walk(walk),
      })

      people = vacancies.admit(ways, walk.to, left)
      left -= people
      parties.push(Party { village, people, advice: :walk(walk) })
    }

    if left > 0 {
      advice: Advice = if has_road[village] { :no_room } else { :no_road }
      proof nothing_is_better(vacancies, ways, stops, Party { village, people: left, advice })
      parties.push(Party { village, people: left, advice })
    }

    prove if together { keeps_together(parties, ways, stops, turns) } by {
      turn_keeps_together(at_turn, before, parties, ways, stops, turns, done)
    }
  }

  parties.sort_by(party => match party.advice {
    :walk(walk) => (walk.start, party.village, walk.to)
    :no_road | :no_room => (Int.min_value(), party.village, 0)
  })

  parties
}

// Every place, with those first that would have to leave soonest if every shelter were empty.
pub fn turn_order(ways: Ways, stops: [Stop]) -> List<Int> {
  claim every place in 0..stops.size { result.has(place) }

  empty = Vacancies(ways, stops, stops.map(stop => stop.room))
  List
    .filled_by(stops.size, place => place)
    .sorted_by(place => empty.leave_by(stops, place) else Int.max_value())
}

// The room that's left, and how late people can set out for it. Each list is for every place.
type Vacancies {
  room: List<People?>,
  deadlines: List<Minute?>,  // This is none where there's no room.
  latest_starts: List<Minute?>,
}

fn Vacancies.new(ways: Ways, stops: [Stop], take room: List<People?>) -> Vacancies {
  deadlines = List.filled_by(stops.size, place => {
    if room[place] == 0 { none } else { some(stops[place].dry_until) }
  })

  Vacancies { room, deadlines, latest_starts: ways.latest_starts(deadlines) }
}

// The same, but as if each shelter were full unless it can take all of `people`.
fn Vacancies.with_room_for(self, people: People, ways: Ways, stops: [Stop]) -> Vacancies {
  room = @room.map(room => if room is some(spare) and spare < people { some(0) } else { room })
  Vacancies(ways, stops, room)
}

// A village's latest leave-by for any shelter that has room.
fn Vacancies.leave_by(self, stops: [Stop], village: Size) -> Minute? {
  min(try @latest_starts[village], stops[village].dry_until)
}

// A village's best walk to any shelter that has room, or none if roads lead to no such shelter.
fn Vacancies.best_walk(self, ways: Ways, stops: [Stop], village: Size) -> Walk? {
  start = try @leave_by(stops, village)

  // No shelter with room allows a later start, so all that this can get to are equally good.
  ways.quickest_walk(village, start, @deadlines) else panic("there's a walk from the latest start")
}

// Returns how many of the people fit.
fn Vacancies.admit(edit self, ways: Ways, shelter: Size, people: People) -> People {
  room = @room[shelter] else return people
  admitted = min(people, room)
  @room[shelter] = room - admitted
  if admitted == room {
    @deadlines[shelter] = none
    @latest_starts = ways.latest_starts(@deadlines)
  }

  admitted
}

spec fn Vacancies.is_current(self, ways: Ways, stops: [Stop]) -> Bool {
  @room.size == stops.size
    and ways.misses_nothing(@deadlines, @latest_starts)
    and @deadlines.size == stops.size
    and every place, stop in stops {
      @deadlines[place] == if @room[place] == 0 { none } else { some(stop.dry_until) }
    }
}

// Whether this is the room that the parties leave, and each of them got the best that there was.
spec fn Vacancies.is_left_by(
  self,
  parties: [Party],
  ways: Ways,
  stops: [Stop],
  together: Bool,
) -> Bool {
  @is_current(ways, stops)
    and (every party in parties { party.people > 0 and party.is_in_time(ways, stops) })
    and (every place, stop in stops {
      if stop.room is some(room) {
        @room[place] is some(spare) and spare == room - people_at(parties, place)
      } else {
        @room[place] is none
      }
    })
    and every place in 0..stops.size {
      @room[place] == 0 or every party in parties {
        party.gains_nothing_at(ways, stops, place)
          or (together and @room[place] is some(spare) and party.is_too_big_for(spare, stops))
      }
    }
}

proof fn nothing_is_better(vacancies: Vacancies, ways: Ways, stops: [Stop], party: Party) {
  require vacancies.is_current(ways, stops), party.village < stops.size
  require if party.advice is :walk(walk) {
    vacancies.latest_starts[party.village] is some(latest)
      and walk.start == min(latest, stops[party.village].dry_until)
  } else {
    vacancies.latest_starts[party.village] is none
  }

  claim every place in 0..stops.size {
    vacancies.room[place] == 0 or party.gains_nothing_at(ways, stops, place)
  }

  prove every place in 0..stops.size {
    if vacancies.room[place] != 0 { party.gains_nothing_at(ways, stops, place) }
  } by {
    prove every trip: Trip {
      if ways.leads(party.village, trip.roads, place) {
        party.advice is :walk(walk)
          and (trip.start <= walk.start
            or not is_safe(ways, stops, party.village, trip.start, trip.roads, place))
      }
    } by {
      walking.no_walk_is_missed(
        ways, vacancies.deadlines, vacancies.latest_starts, party.village, trip.start, trip.roads,
        place,
      )
    }
  }
}

// Whether `parties` is `before`, followed by parties of just this village.
spec fn adds_only(before: [Party], parties: [Party], village: Int) -> Bool {
  before.size <= parties.size
    and parties[..before.size] == before
    and every i in before.size..parties.size { parties[i].village == village }
}

// Whether a shelter has room for all of a village, and roads lead there.
spec fn Vacancies.takes_all(self, ways: Ways, stops: [Stop], village: Int, shelter: Int) -> Bool {
  0 <= village < stops.size
    and 0 <= shelter < @room.size
    and (@room[shelter] is not some(spare) or spare >= stops[village].leaving)
    and is_joined(ways, village, shelter)
}

spec fn Vacancies.fits_nowhere(self, ways: Ways, stops: [Stop], village: Int) -> Bool {
  every shelter in 0..stops.size { not @takes_all(ways, stops, village, shelter) }
}

// What `is_kept_together` says of one village, from the room at its turn.
spec fn Vacancies.is_best_for_all(
  self,
  parties: [Party],
  ways: Ways,
  stops: [Stop],
  village: Int,
) -> Bool {
  every party in parties {
    every shelter in 0..stops.size {
      if party.village == village and @takes_all(ways, stops, village, shelter) {
        party.people == stops[village].leaving and party.gains_nothing_at(ways, stops, shelter)
      }
    }
  }
}

proof fn turn_keeps_together(
  at_turn: Vacancies,
  before: [Party],
  parties: [Party],
  ways: Ways,
  stops: [Stop],
  turns: [Int],
  done: Int,
) {
  require 0 <= done < turns.size, 0 <= turns[done] < stops.size
  require every turn, village in turns { village != turns[done] or turn == done }
  require every party in before { turns[..done].has(party.village) }
  require at_turn.is_left_by(before, ways, stops, true), keeps_together(before, ways, stops, turns)
  require adds_only(before, parties, turns[done])
  require at_turn.is_best_for_all(parties, ways, stops, turns[done])
  claim keeps_together(parties, ways, stops, turns)

  prove parties == before + parties[before.size..]

  // The room at this village's turn is what the earlier ones left.
  prove every shelter in 0..stops.size {
    people_sent_by(turns[..done], before, shelter) == people_at(before, shelter)
  }

  // More parties never make more room at any turn, so the earlier choices stay the best.
  prove every turn in 0..turns.size {
    every shelter in 0..stops.size {
      people_sent_by(turns[..turn], before, shelter)
        <= people_sent_by(turns[..turn], parties, shelter)
    }
  }
}
