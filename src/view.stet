// The water as the proofs see it: row by row, whichever band has a row, and whether or not it has
// been opened. The rules for a step of the solver are stated here.
import ./land { Land }
import ./plain
import ./reach { Reach }
import ./row { Alarm, Row, Tag }
import ./units { Level }

pub spec data View {
  ground: List<Level>,
  surface: List<Level>,
  highest: List<Level>,
  alarms: SpecMap<(Size, Tag), Alarm>,
}

pub spec fn View.of(row: Row) -> View {
  View {
    ground: row.ground,
    surface: if row.marks.size > 0 { row.strip.surface } else { row.ground },
    highest: if row.marks.size > 0 { row.highest } else { row.ground },
    alarms: row.alarms,
  }
}

pub spec fn View.depth(self, column: Int) -> Int {
  if 0 <= column < @surface.size and column < @ground.size {
    @surface[column] - @ground[column]
  } else {
    0
  }
}

// The units of water in the row.
pub spec fn View.held(self) -> Int { @surface.sum() - @ground.sum() }

// No depth is negative.
pub spec fn View.is_sound(self, stride: Int) -> Bool {
  @ground.size == stride
    and @surface.size == stride
    and @highest.size == stride
    and every column in 0..stride { @ground[column] <= @surface[column] <= @highest[column] }
}

pub spec fn View.is_no_deeper_than(self, deepest: Int) -> Bool {
  every column in 0..@ground.size { @depth(column) <= deepest }
}

pub spec fn View.has_same_setting(self, other: View) -> Bool {
  @ground == other.ground and identical(@alarms, other.alarms)
}

// Whether `rung` has each alarm that should ring, on the cells that have changed since `before`.
pub spec fn View.has_rung(self, before: View, rung: [Tag]) -> Bool {
  every (column, tag), alarm in @alarms {
    if @depth(column) != before.depth(column) and alarm.rings_at(@depth(column)) { rung.has(tag) }
  }
}

// Whether these are the rows of `land`.
pub spec fn is_on(views: [View], land: Land) -> Bool {
  views.size == land.rows + 4 and every number, view in views {
    view.ground == land.row(number) and view.is_sound(land.stride)
  }
}

// Whether every cell that has water is one that the next step works on.
pub spec fn is_within(views: [View], reach: Reach) -> Bool {
  every number, view in views {
    every column in 0..view.ground.size { view.depth(column) == 0 or reach.covers(number, column) }
  }
}

// How far the surface of a cell is above the ground both there and in another cell. Only that water
// may cross from the one to the other.
pub spec fn head(views: [View], number: Int, column: Int, to_number: Int, to_column: Int) -> Int {
  if not (0 <= number < views.size and 0 <= to_number < views.size) { return 0 }

  (from, to) = (views[number], views[to_number])
  if not (0 <= column < min(from.surface.size, from.ground.size)
      and 0 <= to_column < to.ground.size) {
    return 0
  }

  max(from.surface[column] - max(from.ground[column], to.ground[to_column]), 0)
}

// Whether a cell may give `units` to another, or take them if that's negative.
pub spec fn may_cross(
  units: Int,
  views: [View],
  number: Int,
  column: Int,
  to_number: Int,
  to_column: Int,
) -> Bool {
  4 * units <= head(views, number, column, to_number, to_column)
    and -4 * units <= head(views, to_number, to_column, number, column)
}

// Whether a step may change a cell's depth by `gain`. Each of its four faces passes at most a
// quarter of the water that's above the ground on both sides, and so none if there's none.
pub spec fn may_gain(gain: Int, views: [View], number: Int, column: Int) -> Bool {
  4 * gain
      <= head(views, number, column - 1, number, column)
        + head(views, number, column + 1, number, column)
        + head(views, number - 1, column, number, column)
        + head(views, number + 1, column, number, column)
    and -4 * gain
      <= head(views, number, column, number, column - 1)
        + head(views, number, column, number, column + 1)
        + head(views, number, column, number - 1, column)
        + head(views, number, column, number + 1, column)
}

// Whether a step may turn row `number` of `before` into this one. Off the map, it also drains.
pub spec fn View.follows(self, before: [View], number: Int, land: Land) -> Bool {
  opaque

  0 <= number < before.size
    and before[number].is_sound(land.stride)
    and @is_sound(land.stride)
    and @has_same_setting(before[number])
    and every column in 0..land.stride {
      was = before[number]
      (may_gain(@surface[column] - was.surface[column], before, number, column)
          and @highest[column] == max(was.highest[column], @surface[column]))
        or (not land.is_on_map(number, column) and @depth(column) == 0)
    }
}

// The row after one of its cells has been given a new surface.
pub spec fn View.with_surface(self, column: Int, level: Level) -> View {
  require 0 <= column < min(@surface.size, @highest.size)

  View {
    ..self,
    surface: @surface.with_item_at(column, level),
    highest: @highest.with_item_at(column, max(@highest[column], level)),
  }
}

pub spec fn View.with_highest(self, column: Int, level: Level) -> View {
  require 0 <= column < @highest.size

  View { ..self, highest: @highest.with_item_at(column, level) }
}

pub spec fn View.with_alarm(self, column: Size, tag: Tag, alarm: Alarm) -> View {
  View { ..self, alarms: @alarms.with_entry((column, tag), alarm) }
}

// This and the next have every cell, by its index in the land.
pub spec fn surface_of(views: [View], land: Land) -> [Level] {
  opaque

  require is_on(views, land)
  claim result.size == land.ground.size
  claim every at, level in result {
    views.get(at / land.stride)?.surface.get(at % land.stride) == level
  }

  range_list(0, land.ground.size)
    .map(at => views.get(at / land.stride)?.surface.get(at % land.stride) else 0)
}

pub spec fn highest_of(views: [View], land: Land) -> [Level] {
  opaque

  require is_on(views, land)
  claim result.size == land.ground.size
  claim every at, level in result {
    views.get(at / land.stride)?.highest.get(at % land.stride) == level
  }

  range_list(0, land.ground.size)
    .map(at => views.get(at / land.stride)?.highest.get(at % land.stride) else 0)
}

pub proof fn set_one(views: [View], land: Land, at: Int, level: Level) {
  require is_on(views, land), 0 <= at < land.ground.size, level >= land.ground[at]

  spec number = at / land.stride

  require number < views.size

  spec after = views.with_item_at(number, views[number].with_surface(at % land.stride, level))
  claim is_on(after, land)
  claim surface_of(after, land) == surface_of(views, land).with_item_at(at, level)
  claim highest_of(after, land)
    == highest_of(views, land).with_item_at(at, max(highest_of(views, land)[at], level))
}

spec fn is_step(before: [View], after: [View], land: Land) -> Bool {
  is_on(before, land)
    and after.size == before.size
    and every number, each in after { each.follows(before, number, land) }
}

pub proof fn step_keeps_setting(before: [View], after: [View], land: Land) {
  require is_step(before, after, land)
  claim every number, each in after {
    each.has_same_setting(before[number]) and each.is_sound(land.stride)
  }
}

// What a step does to each cell, by its index in the land.
pub proof fn step_by_index(before: [View], after: [View], land: Land) {
  require is_step(before, after, land), is_on(after, land)
  claim every at, level in surface_of(after, land) {
    if plain.has_no_inflow(land, surface_of(before, land), at) {
      level <= surface_of(before, land)[at]
    }
  } by {
    has_no_head(before, land, at)
  }

  claim every at, level in highest_of(after, land) {
    if land.is_cell(at) {
      level == max(highest_of(before, land)[at], surface_of(after, land)[at])
    }
  }
}

proof fn has_no_head(views: [View], land: Land, at: Int) {
  require is_on(views, land), 0 <= at < land.ground.size

  spec number = at / land.stride
  spec column = at % land.stride
  claim if plain.has_no_inflow(land, surface_of(views, land), at) {
    head(views, number, column - 1, number, column) == 0
      and head(views, number, column + 1, number, column) == 0
      and head(views, number - 1, column, number, column) == 0
      and head(views, number + 1, column, number, column) == 0
  }

  // Each neighbor by its row and column is the same cell as by its index.
  index_of(views, land, number, column - 1, at - 1)            // west
  index_of(views, land, number, column + 1, at + 1)            // east
  index_of(views, land, number - 1, column, at - land.stride)  // north
  index_of(views, land, number + 1, column, at + land.stride)  // south
}

proof fn index_of(views: [View], land: Land, number: Int, column: Int, at: Int) {
  require is_on(views, land), at == number * land.stride + column
  claim if 0 <= number < views.size and 0 <= column < land.stride {
    0 <= at < land.ground.size
      and surface_of(views, land)[at] == views[number].surface[column]
      and land.ground[at] == views[number].ground[column]
  }
}

pub proof fn stays_above_ground(views: [View], land: Land) {
  require is_on(views, land)
  claim every at, level in surface_of(views, land) { level >= land.ground[at] }
}
