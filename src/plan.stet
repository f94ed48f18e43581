// The evacuation plan for a flood that has been run, as tables to read and as CSV.
import unicode
import ./atlas { Atlas }
import ./evacuation { Party, Stop, people_at, people_from }
import ./flood { Flood }
import ./notation { Spreadsheet, clock_of_minutes, clock_or_dash }
import ./units { Seconds }
import ./walking { Kmh, Minute, Stretch, Ways }
import ./watch { Watch }

pub fn make(atlas: Atlas, flood: Flood, watch: Watch, speed: Kmh, together: Bool) -> List<Party> {
  proved require watch.is_of(atlas)
  spec ways = ways_of(atlas, flood, watch, speed)
  spec stops = stops_of(atlas, flood, watch)

  // People who leave at their row's time, or earlier, are ahead of the flood's own times.
  claim every party in result {
    if party.advice is :walk(walk) {
      every start: Int {
        arrival = start + ways.minutes_on(walk.roads)
        start > walk.start
          or (ways.leads(party.village, walk.roads, walk.to)
            and atlas.places[walk.to].kind is :shelter
            and is_by(start, flood.arrival(atlas.places[party.village].cell))
            and is_by(arrival, flood.arrival(atlas.places[walk.to].cell))
            and is_by(arrival, flood.seconds())
            and every i, road in walk.roads {
              is_by(start + ways.minutes_on(walk.roads[..i + 1]), watch.histories[road].impassable)
            })
      }
    }
  }

  // Everyone in a village that's cut off or goes under has a row, and nobody else has.
  claim every number, place in atlas.places {
    is_at_risk = watch.access.cut_off[number] is not none or flood.arrival(place.cell) is not none
    if place.kind is :village and is_at_risk {
      place.people == people_from(result, number)
    } else {
      people_from(result, number) == 0
    }
  }

  // No shelter gets more than its room, and one that isn't full has nothing better for anyone,
  // unless what's left is too little for a village that was kept together.
  claim every number, place in atlas.places {
    if place.kind is :shelter {
      taken = people_at(result, number)
      (place.people is not some(room) or taken <= room)
        and (place.people == taken or every party in result {
          party.gains_nothing_at(ways, stops, number)
            or (together
              and place.people is some(room)
              and party.is_too_big_for(room - taken, stops))
        })
    }
  }

  // A village goes whole to the best of the shelters that had room for all of it at its turn.
  claim if together {
    evacuation.keeps_together(result, ways, stops, evacuation.turn_order(ways, stops))
  }

  evacuation.share(ways_of(atlas, flood, watch, speed), stops_of(atlas, flood, watch), together)
}

spec fn is_by(minute: Int, time: Seconds?) -> Bool {
  if time is some(seconds) { 60 * minute <= seconds } else { true }
}

// Whether a minute is in time, and the next one isn't.
spec fn is_last_minute(minute: Int, time: Seconds?, end: Seconds) -> Bool {
  is_by(minute, time)
    and is_by(minute, end)
    and not (is_by(minute + 1, time) and is_by(minute + 1, end))
}

// A road that's washed out is impassable from hour 0.
fn ways_of(atlas: Atlas, flood: Flood, watch: Watch, speed: Kmh) -> Ways {
  claim result.network.links == atlas.roads.map(road => road.link)
  claim result.network.is_goal == atlas.places.map(place => place.kind is :shelter)
  claim every road, stretch in result.stretches {
    is_last_minute(stretch.off_by, watch.histories[road].impassable, flood.seconds())
  }

  stretches = List.filled_by(atlas.roads.size, road => Stretch {
    minutes: walking.minutes_along(atlas.roads[road].course, speed),
    off_by: last_minute(watch.histories[road].impassable, flood),
  })

  Ways { network: atlas.network_to_all_shelters(), stretches }
}

fn stops_of(atlas: Atlas, flood: Flood, watch: Watch) -> List<Stop> {
  claim every number, stop in result {
    is_last_minute(stop.dry_until, flood.arrival(atlas.places[number].cell), flood.seconds())
  }

  claim result.size == atlas.places.size and every number, place in atlas.places {
    if place.kind is :shelter { result[number].room == place.people }
  }

  List.filled_by(atlas.places.size, number => {
    place = atlas.places[number]
    under = flood.arrival(place.cell)
    must_leave = under is not none or watch.access.cut_off[number] is not none
    Stop {
      dry_until: last_minute(under, flood),
      leaving: if place.kind is :village and must_leave {
        place.people else panic("with --walk, a village without people is refused")
      } else {
        0
      },
      room: if place.kind is :shelter { place.people } else { 0 },
    }
  })
}

// A time is rounded down, as it's printed. Nothing is known to be safe after the run's end.
fn last_minute(time: Seconds?, flood: Flood) -> Minute {
  end = flood.seconds()
  min(time else end, end) / 60
}

pub fn tables(parties: [Party], atlas: Atlas, flood: Flood) -> Text {
  var rows: List<List<Text>> = [["Village", "People", "Leave by", "Walk", "Shelter", "Route"]]
  var taken = List.filled(atlas.places.size, 0)
  for party in parties {
    (village, people) = (atlas.places[party.village].name, party.people.with_commas())
    route = route_of(party, atlas)
    if party.advice is :walk(walk) {
      taken[walk.to] += party.people
      shelter = atlas.places[walk.to].name
      (leave_by, length) = (clock_of_minutes(walk.start), clock_of_minutes(walk.minutes))
      rows.push([village, people, leave_by, length, shelter, route])
    } else {
      rows.push([village, people, "-", "-", "-", route])
    }
  }

  var shelters: List<List<Text>> = [["Shelter", "Room", "People", "Under"]]
  for number, place in atlas.places {
    if place.kind is not :shelter { continue }
    shelters.push([
      place.name,
      place.people.map(room => room.with_commas()) else "-",
      taken[number].with_commas(),
      clock_or_dash(flood.arrival(place.cell)),
    ])
  }

  unicode.format_table(rows, [:left, :right, :right, :right])
    + "\n"
    + unicode.format_table(shelters, [:left, :right, :right, :right])
}

pub fn as_csv(parties: [Party], atlas: Atlas) -> Text {
  var sheet = Spreadsheet()
  sheet.add_row(["village", "people", "leave_by_minute", "walk_minutes", "shelter", "route"])
  for party in parties {
    (village, people) = (atlas.places[party.village].name, "{party.people}")
    route = route_of(party, atlas)
    if party.advice is :walk(walk) {
      shelter = atlas.places[walk.to].name
      sheet.add_row([village, people, "{walk.start}", "{walk.minutes}", shelter, route])
    } else {
      sheet.add_row([village, people, "", "", "", route])
    }
  }

  sheet.into_text()
}

fn route_of(party: Party, atlas: Atlas) -> Text {
  match party.advice {
    :walk(walk) => {
      var names = walk.roads.map(road => atlas.roads[road].name)
      names.dedup()
      names.join(" > ")
    }
    :no_road => "no road"
    :no_room => "no room"
  }
}
