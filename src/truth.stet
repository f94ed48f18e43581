// What really happens to the roads and places, if every road is looked at after every step. This is
// what the watch is proved to find. A `surface` has the water's surface in every cell of the land.
import ./flood { Snapshot }
import ./routes { Network }
import ./units { Level, Seconds }
import ./watch { Spot, Thresholds }

// What stays the same throughout a flood.
pub spec data Setup {
  spots: List<List<Spot>>,    // for each road
  is_washed_out: List<Bool>,  // for each road
  network: Network,
  thresholds: Thresholds,
} where is_washed_out.size == spots.size

// This is negative where a raised road is above the water.
pub spec fn depth_at(spot: Spot, surface: [Level]) -> Int {
  (surface.get(spot.at) else spot.level) - spot.level
}

// The depth at a road's deepest point.
pub spec fn depth_on(spots: [Spot], surface: [Level]) -> Int {
  opaque

  claim result >= 0
  claim every spot in spots { depth_at(spot, surface) <= result }
  claim result == 0 or any spot in spots { depth_at(spot, surface) == result }

  last = spots.last() else return 0
  max(depth_on(spots[..spots.size - 1], surface), depth_at(last, surface))
}

pub spec fn Setup.is_under(self, road: Int, surface: [Level]) -> Bool {
  @spots.get(road) is some(spots) and depth_on(spots, surface) >= @thresholds.under
}

pub spec fn Setup.can_be_used(self, road: Int, surface: [Level]) -> Bool {
  @spots.get(road) is some(spots)
    and not @is_washed_out[road]
    and depth_on(spots, surface) < @thresholds.impassable
}

pub spec fn Setup.usable(self, surface: [Level]) -> [Bool] {
  opaque

  claim result.size == @spots.size
  claim every road, is_usable in result { is_usable == @can_be_used(road, surface) }

  range_list(0, @spots.size).map(road => @can_be_used(road, surface))
}

pub spec fn Setup.is_cut_off(self, place: Int, surface: [Level]) -> Bool {
  not @network.can_escape(@usable(surface), place)
}

// Each of these is the first time that it happened.

pub spec fn Setup.under_time(self, road: Int, past: [Snapshot]) -> Seconds? {
  last = past.last() else return none
  first_time(@under_time(road, past[..past.size - 1]), @is_under(road, last.surface), last.time)
}

pub spec fn Setup.impassable_time(self, road: Int, past: [Snapshot]) -> Seconds? {
  last = past.last() else return none
  earlier = @impassable_time(road, past[..past.size - 1])
  first_time(earlier, not @can_be_used(road, last.surface), last.time)
}

pub spec fn Setup.cut_off_time(self, place: Int, past: [Snapshot]) -> Seconds? {
  // A place is only called cut off at a moment when every route is impassable,
  claim if result is some(time) {
    any each in past { each.time == time and @is_cut_off(place, each.surface) }
  }

  // and if there's ever such a moment, it's called cut off.
  claim if result is none {
    every each in past { not @is_cut_off(place, each.surface) }
  }

  last = past.last() else return none
  earlier = @cut_off_time(place, past[..past.size - 1])
  first_time(earlier, @is_cut_off(place, last.surface), last.time)
}

pub spec fn first_time(earlier: Seconds?, is_happening: Bool, now: Seconds) -> Seconds? {
  if earlier is none and is_happening { now } else { earlier }
}

pub spec fn greatest_depth(spots: [Spot], past: [Snapshot]) -> Int {
  last = past.last() else return 0
  max(greatest_depth(spots, past[..past.size - 1]), depth_on(spots, last.surface))
}
