// How long the roads take on foot, and how late people can set out along them.
import ./frame { Point }
import ./routes { Network }

// Whole minutes since the breach. It's negative before it.
pub type Minute = Int

pub type Minutes = Int where it >= 1
pub type Kmh = F64 where 0.5 <= it <= 50.0, "must be from 0.5 to 50 km/h"

// The length is taken to the nearest metre, and the time is rounded up.
pub fn minutes_along(course: [Point], speed: Kmh) -> Minutes {
  var length = 0.0
  for i in 1..course.size { length += course[i - 1].metres_to(course[i]) }
  metres = length.round()

  // A speed such as 4.1 has no exact F64, so dividing by it can be a minute out. But the speed that
  // a time calls for is rounded just as the planner's was, so those two can be compared.
  estimate = (metres * 60.0 / (speed * 1000.0)).floor().to_int() else panic("a road is on the map")
  minutes = max(estimate, 1)
  if metres * 60.0 / F64(minutes * 1000) <= speed { minutes } else { minutes + 1 }
}

// A road, to a walker.
pub data Stretch { minutes: Minutes, off_by: Minute }

pub data Ways { network: Network, stretches: List<Stretch> }
  where stretches.size == network.links.size

// The latest start at one end of a road, for someone who has to be at the other by `deadline`.
fn Stretch.latest_start(self, deadline: Minute) -> Minute { min(deadline, @off_by) - @minutes }

// A place that a search has yet to go on from.
data Visit { time: Minute, place: Size }

fn is_later(a: Visit, b: Visit) -> Bool { a.time > b.time }

// `deadlines` has a time for each place that people may walk to. This returns, for each place, the
// latest start that gets to any of those in time, or none if no roads lead to one. It searches
// outward from them, latest first.
pub fn Ways.latest_starts(self, deadlines: [Minute?]) -> List<Minute?> {
  require deadlines.size == @network.exits.size

  var latest = copy deadlines, waiting = Heap<Visit>()
  for place, deadline in deadlines {
    if deadline is some(time) { waiting.push(Visit { time, place }, is_later) }
  }

  while waiting.pop(is_later) is some(visit) {
    if latest[visit.place] != visit.time { continue }
    for road in @network.exits[visit.place] {
      place = @network.links[road].other_end(visit.place)
      time = @stretches[road].latest_start(visit.time)
      if latest[place] is some(known) and known >= time { continue }
      latest[place] = time
      waiting.push(Visit { time, place }, is_later)
    }
  }

  latest
}
