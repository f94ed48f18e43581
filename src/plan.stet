// The evacuation plan for a flood that has been run, as tables to read and as CSV.
import unicode
import ./atlas { Atlas }
import ./evacuation { Party, Stop }
import ./fates { clock_or_dash }
import ./flood { Flood }
import ./row { Seconds }
import ./walking { Kmh, Minute, Stretch, Ways }
import ./watch { Watch }

pub fn make(atlas: Atlas, flood: Flood, watch: Watch, speed: Kmh) -> List<Party> {
  evacuation.share(ways_of(atlas, flood, watch, speed), stops_of(atlas, flood, watch))
}

// A road that's washed out is impassable from hour 0.
fn ways_of(atlas: Atlas, flood: Flood, watch: Watch, speed: Kmh) -> Ways {
  stretches = List.filled_by(atlas.roads.size, road => Stretch {
    minutes: walking.minutes_along(atlas.roads[road].course, speed),
    off_by: minute_of(watch.histories[road].impassable else flood.seconds()),
  })

  Ways { network: watch.access.network, stretches }
}

fn stops_of(atlas: Atlas, flood: Flood, watch: Watch) -> List<Stop> {
  List.filled_by(atlas.places.size, number => {
    place = atlas.places[number]
    under = flood.arrival(place.cell)
    must_leave = under is not none or watch.access.cut_off[number] is not none
    Stop {
      dry_until: minute_of(under else flood.seconds()),
      leaving: if place.kind is :village and must_leave {
        place.people else panic("with --walk, a village without people is refused")
      } else {
        0
      },
      room: if place.kind is :shelter { place.people } else { 0 },
    }
  })
}

// Rounded down, as it's printed.
fn minute_of(time: Seconds) -> Minute { time / 60 }

pub fn tables(parties: [Party], atlas: Atlas, flood: Flood) -> Text {
  var rows: List<List<Text>> = [["Village", "People", "Leave by", "Walk", "Shelter", "Route"]]
  var taken = List.filled(atlas.places.size, 0)
  for party in parties {
    (village, people) = (atlas.places[party.village].name, party.people.with_commas())
    route = route_of(party, atlas)
    if party.advice is :walk(walk) {
      taken[walk.to] += party.people
      shelter = atlas.places[walk.to].name
      rows.push([village, people, clock(walk.start), clock(walk.minutes), shelter, route])
    } else {
      rows.push([village, people, "-", "-", "-", route])
    }
  }

  var shelters: List<List<Text>> = [["Shelter", "Room", "People", "Under"]]
  for number, place in atlas.places {
    if place.kind is not :shelter { continue }
    shelters.push([
      place.name,
      place.people.map(room => room.with_commas()) else "-",
      taken[number].with_commas(),
      clock_or_dash(flood.arrival(place.cell)),
    ])
  }

  unicode.format_table(rows, [:left, :right, :right, :right])
    + "\n"
    + unicode.format_table(shelters, [:left, :right, :right, :right])
}

pub fn as_csv(parties: [Party], atlas: Atlas) -> Text {
  var rows: List<List<Text>> = [
    ["village", "people", "leave_by_minute", "walk_minutes", "shelter", "route"],
  ]
  for party in parties {
    (village, people) = (atlas.places[party.village].name, "{party.people}")
    route = route_of(party, atlas)
    if party.advice is :walk(walk) {
      shelter = atlas.places[walk.to].name
      rows.push([village, people, "{walk.start}", "{walk.minutes}", shelter, route])
    } else {
      rows.push([village, people, "", "", "", route])
    }
  }

  fates.spreadsheet(rows)
}

fn route_of(party: Party, atlas: Atlas) -> Text {
  match party.advice {
    :walk(walk) => {
      var names = walk.roads.map(road => atlas.roads[road].name)
      names.dedup()
      names.join(" > ")
    }
    :no_road => "no road"
    :no_room => "no room"
  }
}

fn clock(minutes: Int) -> Text {
  sign = if minutes < 0 { "-" } else { "" }
  "{sign}{minutes.abs() / 60}:{(minutes.abs() % 60).zero_pad(2)}"
}

expect clock(0) == "0:00" and clock(-40) == "-0:40" and clock(-61) == "-1:01"
expect clock(6005) == "100:05"
