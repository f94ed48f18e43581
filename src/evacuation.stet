// Shares the shelters among the villages that must leave. Places are numbered from 0.
import ./atlas { People }
import ./walking { Minute, Walk, Ways }

// A place, to the plan.
pub data Stop {
  dry_until: Minute,    // when it goes under, or else the run's end
  leaving: People = 0,  // all of a village's people, if it must leave
  room: People? = 0,    // This is none for a shelter with no limit.
}

pub type Advice = walk(Walk) | no_road | no_room

// Some of a village's people, and what they're told.
pub data Party { village: Size, people: People, advice: Advice }

// The parties with nowhere to go come first, and then those that have to leave soonest.
pub fn share(ways: Ways, stops: [Stop]) -> List<Party> {
  require stops.size == ways.network.exits.size

  has_road = ways.network.find_routes(List.filled(ways.stretches.size, true))
  var vacancies = Vacancies(ways, stops)
  turns = List
    .filled_by(stops.size, place => place)
    .sorted_by(place => vacancies.leave_by(stops, place) else Int.max_value())

  var parties = List<Party>()
  for village in turns {
    var left = stops[village].leaving
    while left > 0 and vacancies.leave_by(stops, village) is some(start) {
      // No shelter with room allows a later start, so all that this can get to are equally good.
      walk = ways.quickest_walk(village, start, vacancies.deadlines)
        else panic("there's a walk from the latest start")
      people = vacancies.admit(ways, walk.to, left)
      left -= people
      parties.push(Party { village, people, advice: :walk(walk) })
    }

    if left > 0 {
      advice: Advice = if has_road[village] { :no_room } else { :no_road }
      parties.push(Party { village, people: left, advice })
    }
  }

  parties.sort_by(party => match party.advice {
    :walk(walk) => (walk.start, party.village, walk.to)
    :no_road | :no_room => (Int.min_value(), party.village, 0)
  })

  parties
}

// The room that's left, and how late people can set out for it. Each list is for every place.
type Vacancies {
  room: List<People?>,
  deadlines: List<Minute?>,  // This is none where there's no room.
  latest_starts: List<Minute?>,
}

fn Vacancies.new(ways: Ways, stops: [Stop]) -> Vacancies {
  deadlines = stops.map(stop => if stop.room == 0 { none } else { some(stop.dry_until) })
  Vacancies {
    room: stops.map(stop => stop.room),
    deadlines,
    latest_starts: ways.latest_starts(deadlines),
  }
}

// A village's latest leave-by for any shelter that has room.
fn Vacancies.leave_by(self, stops: [Stop], village: Size) -> Minute? {
  min(try @latest_starts[village], stops[village].dry_until)
}

// Returns how many of the people fit.
fn Vacancies.admit(edit self, ways: Ways, shelter: Size, people: People) -> People {
  room = @room[shelter] else return people
  admitted = min(people, room)
  @room[shelter] = room - admitted
  if admitted == room {
    @deadlines[shelter] = none
    @latest_starts = ways.latest_starts(@deadlines)
  }

  admitted
}
