// Runs a flood, and has the watch look at a road only when the water may have changed its state.
// The watch ends up just as if it had looked at every road after every step.
import ./flood { Flood, Snapshot }
import ./river { Ms }
import ./row { Alarm, Tag }
import ./solver
import ./truth { depth_at, depth_on, greatest_depth }
import ./units { Level, Seconds }
import ./watch { Spot, Watch }

// Whether the watch is up to date with the flood.
pub spec fn is_following(watch: Watch, flood: Flood) -> Bool {
  watch.is_on(flood.land) and watch.is_true_to(flood.past) and every spots in watch.spots {
    greatest_depth(spots, flood.past) == depth_on(spots, flood.highest)
  }
}

pub fn run(edit flood: Flood, edit watch: Watch, end: Ms) {
  proved require is_following(watch, flood)
  claim flood.time == max(end, old flood.time) and identical(watch.setup(), (old watch).setup())

  // Every time is the first at which that thing happened, and every depth is the greatest.
  claim watch.is_true_to(flood.past)
  claim every road, history in watch.histories {
    history.deepest == greatest_depth(watch.spots[road], flood.past)
      and history.deepest == depth_on(watch.spots[road], flood.highest)
  }

  arm(edit flood, watch, watch.all_roads())
  while flood.time < end {
    // Between any two steps, the watch is up to date.
    invariant is_following(watch, flood)
    invariant every road in 0..watch.spots.size { is_armed(watch, flood, road) }

    step(edit flood, edit watch, end)
  }

  watch.note_highest(at => flood.highest_surface_at(at), proof_only(flood.highest))
}

fn step(edit flood: Flood, edit watch: Watch, end: Ms) {
  proved require is_following(watch, flood)
  proved require every road in 0..watch.spots.size { is_armed(watch, flood, road) }

  // After each step, every road is passable exactly when it can be used, even if it isn't looked
  // at.
  claim every road, is_passable in watch.access.is_passable() {
    is_passable == watch.setup().can_be_used(road, flood.surface())
  }

  claim is_following(watch, flood) and identical(watch.setup(), (old watch).setup())
  claim every road in 0..watch.spots.size { is_armed(watch, flood, road) }
  claim old flood.time < flood.time <= end

  flood.step(end)
  spec stepped = flood
  spec surface = flood.surface()
  roads = flood.take_rung().map(tag => Size(tag))
  prove every road in 0..watch.spots.size {
    roads.has(road) or (is_armed(watch, flood, road) and is_as_it_was(watch, road, surface))
  } by {
    if not roads.has(road) { quiet_road_is_unchanged(watch, old flood, stepped, road) }
  }

  spec now = flood.seconds()
  if not roads.is_empty() {
    watch.look(roads, at => flood.surface_at(at), proof_only(surface), flood.seconds())
  }

  prove every road in 0..watch.spots.size { watch.has_seen(old watch, road, surface, now) }
  proof stays_true(old watch, watch, old flood.past, surface, now)
  prove every spots in watch.spots {
    greatest_depth(spots, flood.past) == depth_on(spots, flood.highest)
  } by {
    depth_on_higher(spots, old flood.highest, surface, flood.highest)
  }

  arm(edit flood, watch, roads)
}

// Whether an alarm will ring before the water can change a road's state or its times.
spec fn is_armed(watch: Watch, flood: Flood, road: Int) -> Bool {
  0 <= road < watch.spots.size
    and (every spot in watch.spots[road] { has_rise_alarm(watch, flood, road, spot) })
    and (watch.access.is_passable()[road]
      or watch.histories[road].is_washed_out
      or any spot in watch.spots[road] { has_fall_alarm(watch, flood, road, spot) })
}

spec fn alarm_on(flood: Flood, road: Int, spot: Spot) -> Alarm? {
  if 0 <= road < 1 << 32 { flood.alarms().get((spot.at, Tag(road))) } else { none }
}

spec fn has_rise_alarm(watch: Watch, flood: Flood, road: Int, spot: Spot) -> Bool {
  require 0 <= road < watch.spots.size

  ground = flood.land.ground.get(spot.at) else return false
  alarm = alarm_on(flood, road, spot) else return false
  (watch.histories[road].under is not none
      or (alarm.reaches is some(depth) and ground + depth <= spot.level + watch.thresholds.under))
    and (not watch.access.is_passable()[road]
      or (alarm.reaches is some(least)
        and ground + least <= spot.level + watch.thresholds.impassable))
}

spec fn has_fall_alarm(watch: Watch, flood: Flood, road: Int, spot: Spot) -> Bool {
  ground = flood.land.ground.get(spot.at) else return false
  alarm = alarm_on(flood, road, spot) else return false
  depth_at(spot, flood.surface()) >= watch.thresholds.impassable
    and alarm.falls_below == spot.level - ground + watch.thresholds.impassable
}

// Whether looking at a road would change nothing but its greatest depth.
spec fn is_as_it_was(watch: Watch, road: Int, surface: [Level]) -> Bool {
  require 0 <= road < watch.spots.size

  (setup, history) = (watch.setup(), watch.histories[road])
  watch.access.is_passable()[road] == setup.can_be_used(road, surface)
    and (history.under is not none or not setup.is_under(road, surface))
    and (history.impassable is not none or setup.can_be_used(road, surface))
}

proof fn quiet_road_is_unchanged(watch: Watch, before: Flood, after: Flood, road: Int) {
  require is_following(watch, before), is_armed(watch, before, road)
  require identical(after.land, before.land), identical(after.alarms(), before.alarms())
  require solver.has_rung(
    after.alarms(),
    after.land.ground,
    before.surface(),
    after.surface(),
    after.rung(),
  )
  require every tag in after.rung() { tag != road }
  claim is_armed(watch, after, road) and is_as_it_was(watch, road, after.surface())

  prove is_as_it_was(watch, road, before.surface())

  spots = watch.spots[road]
  prove every spot in spots {
    after.surface()[spot.at] == before.surface()[spot.at]
      or (alarm_on(before, road, spot) is some(alarm)
        and not alarm.rings_at(after.surface()[spot.at] - after.land.ground[spot.at]))
  }

  prove if watch.histories[road].under is none {
    every spot in spots { depth_at(spot, after.surface()) < watch.thresholds.under }
  }

  prove if watch.access.is_passable()[road] {
    every spot in spots {
      depth_at(spot, after.surface()) < watch.thresholds.impassable
    }
  }

  prove every spot in spots {
    if has_fall_alarm(watch, before, road, spot) { has_fall_alarm(watch, after, road, spot) }
  }
}

proof fn stays_true(before: Watch, after: Watch, past: [Snapshot], surface: [Level], now: Seconds) {
  require before.is_true_to(past), identical(after.setup(), before.setup())
  require every road in 0..after.spots.size { after.has_seen(before, road, surface, now) }
  require after.has_cut_off(before, now),
    after.access.is_passable() == after.setup().usable(surface)
  claim after.is_true_to(past + [Snapshot { time: now, surface }])
}

proof fn depth_on_higher(spots: [Spot], a: [Level], b: [Level], higher: [Level]) {
  require a.size == higher.size, b.size == higher.size
  require every at, level in higher { level == max(a[at], b[at]) }
  claim depth_on(spots, higher) == max(depth_on(spots, a), depth_on(spots, b))
}

spec fn has_same_water(flood: Flood, was: Flood) -> Bool {
  identical(flood.past, was.past)
    and flood.highest == was.highest
    and identical(flood.land, was.land)
    and flood.surface() == was.surface()
}

fn arm(edit flood: Flood, watch: Watch, roads: [Size]) {
  proved require is_following(watch, flood)
  claim has_same_water(flood, old flood)
  claim every road in 0..watch.spots.size {
    if roads.has(road) or is_armed(watch, old flood, road) { is_armed(watch, flood, road) }
  }

  for done, road in roads {
    invariant has_same_water(flood, old flood)
    invariant every other in 0..watch.spots.size {
      if roads[..done].has(other) or is_armed(watch, old flood, other) {
        is_armed(watch, flood, other)
      }
    }

    set_alarms(edit flood, watch, road)
  }
}

spec fn has_same_alarms(flood: Flood, was: Flood, except: Int) -> Bool {
  every (at, tag), alarm in was.alarms() { tag == except or flood.alarms().get((at, tag)) == alarm }
}

// A road goes under or closes when any of its spots gets deep enough. But it can't open again until
// all of them are shallow, so it's enough to watch one that isn't.
fn set_alarms(edit flood: Flood, watch: Watch, road: Size) {
  proved require is_following(watch, flood)
  claim is_armed(watch, flood, road)
  claim has_same_water(flood, old flood) and has_same_alarms(flood, old flood, road)

  (history, spots, limits) = (watch.histories[road], watch.spots[road], watch.thresholds)
  is_open = watch.access.is_passable()[road]

  var next_depths = List<Int>()
  if history.under is none { next_depths.push(limits.under) }
  if is_open { next_depths.push(limits.impassable) }

  deepest = if is_open or history.is_washed_out {
    none
  } else {
    spots.max_by(spot => flood.surface_at(spot.at) - spot.level)?.at
  }

  prove is_open or history.is_washed_out or any spot in spots {
    deepest == spot.at and depth_at(spot, flood.surface()) >= limits.impassable
  }

  for done, spot in spots {
    invariant every each in spots[..done] {
      has_rise_alarm(watch, flood, road, each)
        and (deepest != each.at
          or depth_at(each, flood.surface()) < limits.impassable
          or has_fall_alarm(watch, flood, road, each))
    }

    raised_by = Int(spot.level) - flood.land.ground[spot.at]
    alarm = Alarm {
      reaches: next_depths.min().map(depth => raised_by + depth),
      falls_below: if deepest == spot.at { raised_by + limits.impassable } else { none },
    }

    flood.set_alarm(spot.at, Tag(road), alarm)
  }
}
