// Why `share` keeps its promises: what holds from turn to turn, and the lemmas.
part of evacuation

spec fn Vacancies.is_current(self, ways: Ways, stops: [Stop]) -> Bool {
  @room.size == stops.size
    and ways.misses_nothing(@deadlines, @latest_starts)
    and @deadlines.size == stops.size
    and every place, stop in stops {
      @deadlines[place] == if @room[place] == 0 { none } else { some(stop.dry_until) }
    }
}

// Whether this is the room that the parties leave, and each of them got the best that there was.
spec fn Vacancies.is_left_by(
  self,
  parties: [Party],
  ways: Ways,
  stops: [Stop],
  together: Bool,
) -> Bool {
  @is_current(ways, stops)
    and (every party in parties { party.people > 0 and party.is_in_time(ways, stops) })
    and (every place, stop in stops {
      if stop.room is some(room) {
        @room[place] is some(spare) and spare == room - people_at(parties, place)
      } else {
        @room[place] is none
      }
    })
    and every place in 0..stops.size {
      @room[place] == 0 or every party in parties {
        party.gains_nothing_at(ways, stops, place)
          or (together and @room[place] is some(spare) and party.is_too_big_for(spare, stops))
      }
    }
}

// Whether a party is in time, or could do better, doesn't depend on how many people it has.
spec fn party_on(choice: Walk?, village: Size) -> Party {
  Party { village, people: 0, advice: if choice is some(walk) { :walk(walk) } else { :no_room } }
}

// Whether a choice is a safe walk to a shelter with room, and no such shelter has anything better.
// It's none only if roads lead to no such shelter.
spec fn Vacancies.is_best(self, choice: Walk?, ways: Ways, stops: [Stop], village: Size) -> Bool {
  party = party_on(choice, village)
  @room.size == stops.size
    and party.is_in_time(ways, stops)
    and (if choice is some(walk) { @room[walk.to] != 0 })
    and every place in 0..stops.size {
      @room[place] == 0 or party.gains_nothing_at(ways, stops, place)
    }
}

// The same, among the shelters that have room for all of the village. There has to be one.
spec fn Vacancies.is_best_for_whole(
  self,
  choice: Walk?,
  ways: Ways,
  stops: [Stop],
  village: Size,
) -> Bool {
  party = party_on(choice, village)
  choice is some(walk)
    and party.is_in_time(ways, stops)
    and @has_room_for_all(stops, village, walk.to)
    and every place in 0..stops.size {
      not @has_room_for_all(stops, village, place) or party.gains_nothing_at(ways, stops, place)
    }
}

proof fn trip_joins(ways: Ways, village: Int, trip: Trip, shelter: Int) {
  require ways.leads(village, trip.roads, shelter)
  claim is_joined(ways, village, shelter)
}

proof fn nothing_is_better(vacancies: Vacancies, ways: Ways, stops: [Stop], party: Party) {
  require vacancies.is_current(ways, stops), party.village < stops.size
  require if party.advice is :walk(walk) {
    vacancies.latest_starts[party.village] is some(latest)
      and walk.start == min(latest, stops[party.village].dry_until)
  } else {
    vacancies.latest_starts[party.village] is none
  }

  claim every place in 0..stops.size {
    vacancies.room[place] == 0 or party.gains_nothing_at(ways, stops, place)
  }

  prove every place in 0..stops.size {
    if vacancies.room[place] != 0 { party.gains_nothing_at(ways, stops, place) }
  } by {
    prove every trip: Trip {
      if ways.leads(party.village, trip.roads, place) {
        party.advice is :walk(walk)
          and (trip.start <= walk.start
            or not is_safe(ways, stops, party.village, trip.start, trip.roads, place))
      }
    } by {
      walking.no_walk_is_missed(
        ways, vacancies.deadlines, vacancies.latest_starts, party.village, trip.start, trip.roads,
        place,
      )
    }
  }
}

// Whether `parties` is `before`, followed by parties of just this village, with so many people.
spec fn adds_only(before: [Party], parties: [Party], village: Int, people: Int) -> Bool {
  before.size <= parties.size
    and parties[..before.size] == before
    and (every i in before.size..parties.size { parties[i].village == village })
    and every place: Int {
      people_from(parties, place)
        == people_from(before, place) + if place == village { people } else { 0 }
    }
}

spec fn Vacancies.has_room_for_all(self, stops: [Stop], village: Int, shelter: Int) -> Bool {
  0 <= village < stops.size
    and 0 <= shelter < @room.size
    and (@room[shelter] is not some(spare) or spare >= stops[village].leaving)
}

// Whether a shelter has room for all of a village, and roads lead there.
spec fn Vacancies.takes_all(self, ways: Ways, stops: [Stop], village: Int, shelter: Int) -> Bool {
  @has_room_for_all(stops, village, shelter) and is_joined(ways, village, shelter)
}

spec fn Vacancies.fits_nowhere(self, ways: Ways, stops: [Stop], village: Int) -> Bool {
  every shelter in 0..stops.size { not @takes_all(ways, stops, village, shelter) }
}

// What `is_kept_together` says of one village, from the room at its turn.
spec fn Vacancies.is_best_for_all(
  self,
  parties: [Party],
  ways: Ways,
  stops: [Stop],
  village: Int,
) -> Bool {
  every party in parties {
    every shelter in 0..stops.size {
      if party.village == village and @takes_all(ways, stops, village, shelter) {
        party.people == stops[village].leaving and party.gains_nothing_at(ways, stops, shelter)
      }
    }
  }
}

proof fn turn_keeps_together(
  at_turn: Vacancies,
  before: [Party],
  parties: [Party],
  ways: Ways,
  stops: [Stop],
  turns: [Int],
  done: Int,
) {
  require 0 <= done < turns.size, 0 <= turns[done] < stops.size
  require every turn, village in turns { village != turns[done] or turn == done }
  require every party in before { turns[..done].has(party.village) }
  require at_turn.is_left_by(before, ways, stops, true), keeps_together(before, ways, stops, turns)
  require adds_only(before, parties, turns[done], stops[turns[done]].leaving)
  require at_turn.is_best_for_all(parties, ways, stops, turns[done])
  claim keeps_together(parties, ways, stops, turns)

  prove parties == before + parties[before.size..]

  // The room at this village's turn is what the earlier ones left.
  prove every shelter in 0..stops.size {
    people_sent_by(turns[..done], before, shelter) == people_at(before, shelter)
  }

  // More parties never make more room at any turn, so the earlier choices stay the best.
  prove every turn in 0..turns.size {
    every shelter in 0..stops.size {
      people_sent_by(turns[..turn], before, shelter)
        <= people_sent_by(turns[..turn], parties, shelter)
    }
  }
}
