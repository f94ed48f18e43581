import sim
import ./atlas { Kind, Place }
import ./land { Cell }
import ./river
import ./site { Gap }
import ./frame { Point }

const side = 15

// The cells are 10 m wide. The sill is at 1 m, and the river's highest reading is 3 m.
fn flood_of(gap: Gap, thickness_metres: F64, height_at: fn(Cell) -> Int?) -> Flood {
  var text = "ncols {side}\nnrows {side}\nxllcorner 0\nyllcorner 0\ncellsize 10\n"
  for i in 0..side * side {
    text.add("{height_at(Cell { column: i % side, row: i / side }) else -9999} ")
  }

  ground = site.read_ground(text)
  breach = site.place_breach(ground, gap, 100_000, thickness_metres)
  levels = river.parse("hour,level\n0,2.5\n0.02,3\n0.05,0\n0.1,0\n")
  Flood(site.lay_out(ground, breach, [], _ => 0.05), levels, breach, 10_000)
}

const both_sides =
  "the breach has ground on both sides. Mark the river as no data, and check --thickness"

fn warnings_of(take flood: Flood) -> List<Text> {
  while flood.time < 10_000 { flood.step(10_000) }
  warnings(flood, Atlas { places: [], roads: [] })
}

fn is_said_to_be_blocked(take flood: Flood) -> Bool {
  blocked = "part of the breach is blocked by high ground. Check --thickness"
  found = warnings_of(flood).filter(warning => warning != both_sides)
  expect found.is_empty() or found == [blocked]
  found.has(blocked)
}

type Reach = Int where 0 <= it <= 2

// The gap runs through four cells of the middle column, or of the middle row. The first is open.
test "a breach is blocked exactly if one of its cells has only high ground across from it" (
  reach: Reach,
  is_turned: Bool,
) {
  choices: List<Int?> = [none, 2, 3, 9]
  var heights = List.filled_by(side, _ => List.filled_by(side, _ => sim.one_of(choices)))
  for along in 5..9 { heights[along][7] = 9 }
  heights[5][8 + reach] = 0

  gap = Gap.read(if is_turned { "51,75,89,75" } else { "75,99,75,61" }) else panic("it's valid")
  flood = flood_of(gap, F64(20 * reach), cell => {
    if is_turned { heights[cell.column][cell.row] } else { heights[cell.row][cell.column] }
  })

  expect is_said_to_be_blocked(flood) == heights[5..9].any(line => {
    match (line[6 - reach], line[8 + reach]) {
      (2, _) | (_, 0 | 2) | (none, none) => false
      else => true
    }
  })
}

type Degrees = Int where 0 <= it < 360
type Metres = Int where 0 <= it <= 40
type HalfCells = Int where 14 <= it <= 16

// Where some high ground is, for a gap that's 60 m wide.
type Hill = at_one_half | past_its_end | further_inland

// The river's side has no data, and the land is low apart from the hill.
test "at any angle, a hill only blocks a breach if it's right behind the cut" (
  degrees: Degrees,
  thickness: Metres,
  east: HalfCells,
  north: HalfCells,
  hill: Hill,
) {
  (x, y) = (F64(5 * east), F64(5 * north))
  (cos, sin) = (F64(degrees).to_radians().cos(), F64(degrees).to_radians().sin())
  from = Point { x: x - 30.0 * cos, y: y - 30.0 * sin }
  to = Point { x: x + 30.0 * cos, y: y + 30.0 * sin }
  flood = flood_of(Gap { from, to }, F64(thickness), cell => {
    (dx, dy) = (F64(10 * cell.column + 5) - x, F64(10 * (side - cell.row) - 5) - y)
    (along, across) = (dx * cos + dy * sin, dy * cos - dx * sin)
    is_high = match hill {
      :at_one_half => along > 0.0
      :past_its_end => along > 38.0
      :further_inland => across > F64(thickness) / 2.0 + 22.0
    }

    if across < -0.01 { none } else if is_high { 9 } else { 0 }
  })

  expect is_said_to_be_blocked(flood) == (hill is :at_one_half)
}

type Line = Int where 0 <= it < side

// The gap runs through four cells of any column or row, so a side of it may be off the map.
test "a breach has ground on both sides exactly if each of its cells has data across from it" (
  line: Line,
  reach: Reach,
  is_turned: Bool,
) {
  choices: List<Int?> = [0, 0, 2, 2, 3, 3, 9, 9, 9, none]
  var heights = List.filled_by(side, _ => List.filled_by(side, _ => sim.one_of(choices)))
  for along in 5..9 { heights[along][line] = 9 }

  (x, y) = (10 * line + 5, 10 * (side - line) - 5)
  gap = Gap.read(if is_turned { "51,{y},89,{y}" } else { "{x},99,{x},61" }) else panic("it's valid")
  found = warnings_of(flood_of(gap, F64(20 * reach), cell => {
    if is_turned { heights[cell.column][cell.row] } else { heights[cell.row][cell.column] }
  }))

  is_due = heights[5..9].all(cells => {
    [line - reach - 1, line + reach + 1].all(at => 0 <= at < side and cells[at] is not none)
  })

  expect found.count(warning => warning == both_sides) == Int(is_due)
  expect not is_due or found.last() == both_sides
}

// How much of the river's side has no data.
type Marked = nowhere | beside_one_half | everywhere

test "at any angle, a breach only has ground on both sides if no river beside it is marked" (
  degrees: Degrees,
  thickness: Metres,
  marked: Marked,
) {
  (cos, sin) = (F64(degrees).to_radians().cos(), F64(degrees).to_radians().sin())
  from = Point { x: 75.0 - 30.0 * cos, y: 75.0 - 30.0 * sin }
  to = Point { x: 75.0 + 30.0 * cos, y: 75.0 + 30.0 * sin }
  flood = flood_of(Gap { from, to }, F64(thickness), cell => {
    (dx, dy) = (F64(10 * cell.column - 70), F64(70 - 10 * cell.row))
    (along, across) = (dx * cos + dy * sin, dy * cos - dx * sin)
    is_marked = match marked {
      :nowhere => false
      :beside_one_half => along > 0.0
      :everywhere => true
    }

    if across < -0.01 and is_marked { none } else { 0 }
  })

  expect warnings_of(flood).has(both_sides) == (marked is :nowhere)
}

// The river rises and falls, so some places go under and are dry again by the end.
test "every shelter that goes under is named, with its time, and no other place is" (
  kinds: List<Kind>,
) {
  heights: List<Int?> = [1, 1, 1, 2, 2, 3, none]
  gap = Gap.read("5,101,5,139") else panic("it's valid")
  var flood = flood_of(gap, 0.0, cell => if cell.column < 2 { 1 } else { sim.one_of(heights) })
  places = List.filled_by(kinds.size, i => Place {
    name: "p{i}",
    kind: kinds[i],
    point: Point { x: 0.0, y: 0.0 },
    cell: Cell { column: Sim.below(side), row: Sim.below(side) },
  })

  var minutes = Map<Text, Int>()
  while flood.time < 360_000 {
    flood.step(360_000)
    for place in places {
      at = flood.land.index(place.cell)
      if flood.surface_at(at) - flood.land.ground[at] >= 10_000 {
        _ = minutes.get_or_insert(place.name, flood.time / 60_000)
      }
    }
  }

  expect warnings(flood, Atlas { places, roads: [] }) == places.filter_map(place => {
    if place.kind is not :shelter { return none }
    "the shelter {place.name} goes under at 0:0{try minutes.get(place.name)}"
  })
}
