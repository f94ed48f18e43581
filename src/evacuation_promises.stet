// What a plan promises. The claims on `share` and `plan.make` are in these terms.
part of evacuation

pub spec fn people_from(parties: [Party], village: Int) -> Int {
  parties.sum(party => if party.village == village { party.people } else { 0 })
}

pub spec fn people_at(parties: [Party], shelter: Int) -> Int {
  parties.sum(party => if party.advice is :walk(walk) and walk.to == shelter {
    party.people
  } else {
    0
  })
}

// Whether people who set out at `start` keep ahead of the water, at both ends and on every road.
pub spec fn is_safe(
  ways: Ways,
  stops: [Stop],
  from: Int,
  start: Int,
  roads: [Size],
  to: Int,
) -> Bool {
  0 <= from < stops.size
    and 0 <= to < stops.size
    and ways.leads(from, roads, to)
    and start <= stops[from].dry_until
    and ways.are_open(start, roads)
    and start + ways.minutes_on(roads) <= stops[to].dry_until
}

pub spec fn Party.is_in_time(self, ways: Ways, stops: [Stop]) -> Bool {
  if @advice is :walk(walk) {
    is_safe(ways, stops, @village, walk.start, walk.roads, walk.to)
      and walk.minutes == ways.minutes_on(walk.roads)
  } else {
    true
  }
}

pub spec data Trip { start: Int, roads: List<Size> }

// Whether a shelter has nothing better for a party: no later start, and no way there at all for
// people who are told that they have nowhere to go.
pub spec fn Party.gains_nothing_at(self, ways: Ways, stops: [Stop], shelter: Int) -> Bool {
  every trip: Trip {
    if @advice is :walk(walk) {
      trip.start <= walk.start
        or not is_safe(ways, stops, @village, trip.start, trip.roads, shelter)
    } else {
      not ways.leads(@village, trip.roads, shelter)
    }
  }
}

// Whether a party is a whole village that has a shelter, and is too many for the room that's
// `spare`.
pub spec fn Party.is_too_big_for(self, spare: Int, stops: [Stop]) -> Bool {
  @advice is :walk(_) and stops.get(@village)?.leaving == @people and @people > spare
}

spec fn people_sent_by(villages: [Int], parties: [Party], shelter: Int) -> Int {
  parties.sum(party => {
    is_counted = villages.has(party.village) and party.advice is :walk(walk) and walk.to == shelter
    if is_counted { party.people } else { 0 }
  })
}

// Whether a shelter has room for all of a village, once the `earlier` ones have chosen.
spec fn has_room_after(
  earlier: [Int],
  parties: [Party],
  stops: [Stop],
  village: Int,
  shelter: Int,
) -> Bool {
  stops.get(shelter)?.room is not some(room)
    or people_sent_by(earlier, parties, shelter) + (stops.get(village)?.leaving else 0) <= room
}

spec fn is_joined(ways: Ways, village: Int, shelter: Int) -> Bool {
  any trip: Trip { ways.leads(village, trip.roads, shelter) }
}

// If roads lead to any shelter that had room for all of a party's village at its turn, then the
// party is the whole village, and that shelter wouldn't have let it leave later.
spec fn Party.is_kept_together(
  self,
  earlier: [Int],
  parties: [Party],
  ways: Ways,
  stops: [Stop],
) -> Bool {
  every shelter in 0..stops.size {
    if has_room_after(earlier, parties, stops, @village, shelter)
        and is_joined(ways, @village, shelter) {
      stops.get(@village)?.leaving == @people and @gains_nothing_at(ways, stops, shelter)
    }
  }
}

// Whether that holds for every party, if the villages choose in the order of `turns`.
pub spec fn keeps_together(parties: [Party], ways: Ways, stops: [Stop], turns: [Int]) -> Bool {
  every turn, village in turns {
    every party in parties {
      party.village != village or party.is_kept_together(turns[..turn], parties, ways, stops)
    }
  }
}
