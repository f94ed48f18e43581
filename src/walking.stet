// How long the roads take on foot, how late people can set out along them, and which way they go.
import ./frame { Point }
import ./routes { Network }

// Whole minutes since the breach. It's negative before it.
pub type Minute = Int

pub type Minutes = Int where it >= 1
pub type Kmh = F64 where 0.5 <= it <= 50.0, "must be from 0.5 to 50 km/h"

// The length is taken to the nearest metre, and the time is rounded up.
pub fn minutes_along(course: [Point], speed: Kmh) -> Minutes {
  var length = 0.0
  for i in 1..course.size { length += course[i - 1].metres_to(course[i]) }
  metres = length.round()

  // A speed such as 4.1 has no exact F64, so dividing by it can be a minute out. But the speed that
  // a time calls for is rounded just as the planner's was, so those two can be compared.
  estimate = (metres * 60.0 / (speed * 1000.0)).floor().to_int() else panic("a road is on the map")
  minutes = max(estimate, 1)
  if metres * 60.0 / F64(minutes * 1000) <= speed { minutes } else { minutes + 1 }
}

// A road, to a walker.
pub data Stretch { minutes: Minutes, off_by: Minute }

pub data Ways { network: Network, stretches: List<Stretch> }
  where stretches.size == network.links.size

// Whether each road begins where the one before it ends, all the way from `from` to `to`.
pub spec fn Ways.leads(self, from: Int, roads: [Size], to: Int) -> Bool {
  last = roads.last() else return from == to
  link = @network.links.get(last) else return false
  before = roads[..roads.size - 1]
  (link.to == to and @leads(from, before, link.from))
    or (link.from == to and @leads(from, before, link.to))
}

pub spec fn Ways.minutes_on(self, roads: [Size]) -> Int {
  roads.sum(road => @stretches.get(road)?.minutes else 0)
}

// Whether someone who sets out at `start`, and never waits, is off each road in time.
pub spec fn Ways.are_open(self, start: Int, roads: [Size]) -> Bool {
  every i, road in roads {
    @stretches.get(road) is some(stretch) and start + @minutes_on(roads[..i + 1]) <= stretch.off_by
  }
}

// The latest start at one end of a road, for someone who has to be at the other by `deadline`.
fn Stretch.latest_start(self, deadline: Minute) -> Minute { min(deadline, @off_by) - @minutes }

// Being at a place at a time.
data Visit { time: Minute, place: Size }

fn is_later(a: Visit, b: Visit) -> Bool { a.time > b.time }
fn is_sooner(a: Visit, b: Visit) -> Bool { (a.time, a.place) < (b.time, b.place) }

// `deadlines` has a time for each place that people may walk to. This returns, for each place, the
// latest start that gets to any of those in time, or none if no roads lead to one. It searches
// outward from them, latest first.
pub fn Ways.latest_starts(self, deadlines: [Minute?]) -> List<Minute?> {
  require deadlines.size == @network.exits.size
  claim @misses_nothing(deadlines, result)

  var latest = copy deadlines, waiting = Heap<Visit>()
  for place, deadline in deadlines {
    invariant every other in 0..place { is_waiting(waiting.items(), latest, other) }

    if deadline is some(time) { waiting.push(Visit { time, place }, is_later) }
  }

  while waiting.pop(is_later) is some(visit) {
    invariant every other in 0..latest.size {
      is_waiting(waiting.items(), latest, other)
        or every road in @network.exits[other] { @is_counted(latest, other, road) }
    }

    if latest[visit.place] != visit.time { continue }
    for done, road in @network.exits[visit.place] {
      invariant covers(latest, deadlines) and latest[visit.place] == visit.time
      invariant every each in @network.exits[visit.place][..done] {
        @is_counted(latest, visit.place, each)
      }

      invariant every other in 0..latest.size {
        other == visit.place
          or is_waiting(waiting.items(), latest, other)
          or every each in @network.exits[other] { @is_counted(latest, other, each) }
      }

      place = @network.links[road].other_end(visit.place)
      time = @stretches[road].latest_start(visit.time)
      if latest[place] is some(known) and known >= time { continue }
      latest[place] = time
      waiting.push(Visit { time, place }, is_later)
    }
  }

  latest
}

spec fn is_waiting(waiting: [Visit], latest: [Minute?], place: Size) -> Bool {
  if place < latest.size and latest[place] is some(time) {
    waiting.has(Visit { time, place })
  } else {
    true
  }
}

pub spec fn is_at_least(latest: [Minute?], place: Int, time: Int) -> Bool {
  0 <= place < latest.size and latest[place] is some(known) and known >= time
}

spec fn covers(latest: [Minute?], deadlines: [Minute?]) -> Bool {
  latest.size == deadlines.size and every place, deadline in deadlines {
    if deadline is some(time) { is_at_least(latest, place, time) }
  }
}

// Whether the time at a road's other end allows for walking along it to `place`.
spec fn Ways.is_counted(self, latest: [Minute?], place: Size, road: Size) -> Bool {
  if place < latest.size and road < @stretches.size and latest[place] is some(time) {
    stretch = @stretches[road]
    start = min(time, stretch.off_by) - stretch.minutes
    is_at_least(latest, @network.links[road].other_end(place), start)
  } else {
    true
  }
}

// Whether no deadline and no road would make any of these times later.
pub spec fn Ways.misses_nothing(self, deadlines: [Minute?], latest: [Minute?]) -> Bool {
  latest.size == @network.exits.size
    and covers(latest, deadlines)
    and every place in 0..latest.size {
      every road in @network.exits[place] { @is_counted(latest, place, road) }
    }
}

// So a place has a time if any roads lead from it to one that has, and no walk can start later.
pub proof fn no_walk_is_missed(
  ways: Ways,
  deadlines: [Minute?],
  latest: [Minute?],
  from: Int,
  start: Int,
  roads: [Size],
  to: Int,
) {
  require ways.misses_nothing(deadlines, latest), ways.leads(from, roads, to)
  require 0 <= to < latest.size, latest[to] is not none
  claim 0 <= from < latest.size and latest[from] is not none
  claim if ways.are_open(start, roads) and is_at_least(latest, to, start + ways.minutes_on(roads)) {
    is_at_least(latest, from, start)
  }

  if roads.last() is some(last) {
    link = ways.network.links[last]
    no_walk_is_missed(
      ways,
      deadlines,
      latest,
      from,
      start,
      roads[..roads.size - 1],
      link.other_end(to),
    )
  }
}

pub data Walk { start: Minute, minutes: Int, roads: List<Size>, to: Size }

// The quickest walk that meets one of the `deadlines`, or none if `start` is too late for them all.
// Of equally quick ones, it goes to the first place, by the first road wherever they part.
pub fn Ways.quickest_walk(self, from: Size, start: Minute, deadlines: [Minute?]) -> Walk? {
  require deadlines.size == @network.exits.size
  claim if result is some(walk) {
    walk.start == start
      and @leads(from, walk.roads, walk.to)
      and @are_open(start, walk.roads)
      and walk.minutes == @minutes_on(walk.roads)
      and walk.to < deadlines.size
      and deadlines[walk.to] is some(deadline)
      and start + walk.minutes <= deadline
  }

  visits = try @search(from, start, deadlines)
  goal = visits.last() else panic("a search ends at its goal")

  // Nobody gains by being late, so a quickest walk is at each of its places as early as can be.
  // This has that time for each place that's on such a walk.
  var due = List<Minute?>.filled(deadlines.size, none)
  due[goal.place] = goal.time
  for visit in reverse visits {
    if @road_onward(visit, due) is not none { due[visit.place] = visit.time }
  }

  var at = Visit { time: start, place: from }, roads = List<Size>()
  while at != goal {
    // The walk is safe because of the roads that it takes here, whatever the search found.
    invariant @leads(from, roads, at.place) and @are_open(start, roads)
    invariant at.time == start + @minutes_on(roads)

    road = @road_onward(at, due) else panic("each place that's due leads on to the goal")
    at = @after(at, road)
    roads.push(road)
  }

  Walk { start, minutes: at.time - start, roads, to: at.place }
}

// The earliest visit to each place, in order, up to the first that meets its deadline.
fn Ways.search(self, from: Size, start: Minute, deadlines: [Minute?]) -> List<Visit>? {
  claim if result is some(visits) {
    visits.last() is some(goal)
      and goal.place < deadlines.size
      and deadlines[goal.place] is some(deadline)
      and goal.time <= deadline
  }

  var earliest = List<Minute?>.filled(deadlines.size, none)
  var visits = List<Visit>(), waiting = Heap<Visit>()
  earliest[from] = start
  waiting.push(Visit { time: start, place: from }, is_sooner)
  while waiting.pop(is_sooner) is some(visit) {
    if earliest[visit.place] != visit.time { continue }
    visits.push(visit)
    if deadlines[visit.place] is some(deadline) and visit.time <= deadline { return visits }

    for road in @network.exits[visit.place] {
      next = @after(visit, road)
      if next.time > @stretches[road].off_by { continue }
      if earliest[next.place] is some(known) and known <= next.time { continue }
      earliest[next.place] = next.time
      waiting.push(next, is_sooner)
    }
  }

  none
}

// The first road that's open for long enough, and gets to its other end just when that's due.
fn Ways.road_onward(self, visit: Visit, due: [Minute?]) -> Size? {
  for road in @network.exits[visit.place] {
    next = @after(visit, road)
    if next.time <= @stretches[road].off_by and due[next.place] == next.time { return road }
  }

  none
}

fn Ways.after(self, visit: Visit, road: Size) -> Visit {
  Visit {
    time: visit.time + @stretches[road].minutes,
    place: @network.links[road].other_end(visit.place),
  }
}
