// Runs a flood, and has the watch look at a road only when the water may have changed its state.
// The watch ends up just as if it had looked at every road after every step.
import ./flood { Flood }
import ./river { Ms }
import ./row { Alarm, Tag }
import ./watch { Watch }

pub fn run(edit flood: Flood, edit watch: Watch, end: Ms) {
  proved require watch.is_on(flood.land)

  for road in watch.all_roads() { set_alarms(edit flood, watch, road) }

  while flood.time < end {
    flood.step(end)
    roads = flood.take_rung().map(tag => Size(tag))
    if roads.is_empty() { continue }

    watch.look(roads, at => flood.surface_at(at), proof_only(flood.surface()), flood.seconds())
    for road in roads { set_alarms(edit flood, watch, road) }
  }

  watch.note_highest(at => flood.highest_surface_at(at), proof_only(flood.highest))
}

// A road goes under or closes when any of its spots gets deep enough. But it can't open again until
// all of them are shallow, so it's enough to watch one that isn't.
fn set_alarms(edit flood: Flood, watch: Watch, road: Size) {
  (history, spots, limits) = (watch.histories[road], watch.spots[road], watch.thresholds)
  is_open = watch.access.is_passable[road]

  var next_depths = List<Int>()
  if history.under is none { next_depths.push(limits.under) }
  if is_open { next_depths.push(limits.impassable) }

  deepest = if is_open or history.is_washed_out {
    none
  } else {
    spots.max_by(spot => flood.surface_at(spot.at) - spot.level)?.at
  }

  for spot in spots {
    raised_by = Int(spot.level) - flood.land.ground[spot.at]
    alarm = Alarm {
      reaches: next_depths.min().map(depth => raised_by + depth),
      falls_below: if deepest == spot.at { raised_by + limits.impassable } else { none },
    }

    flood.set_alarm(spot.at, Tag(road), alarm)
  }
}
