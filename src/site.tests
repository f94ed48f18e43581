const header = "ncols 4\nnrows 2\nxllcorner 0\nyllcorner 0\ncellsize 10\n"

const no_ground =
  "part of it has no ground beside it. Move it to the land's edge, or give a larger --thickness"

const heights = header + "1 7 -9999 -9999\n1 1 -9999 -9999\n"

fn breach_at(text: Str, thickness_metres: F64 = 0.0) -> Breach {
  place_breach(
    read_ground(heights),
    Gap.read(text) else panic("a test's gap is valid"),
    200_000,
    thickness_metres,
  )
}

test "a breach cuts high ground and walls down to its sill, and leaves lower ground alone" {
  breach = breach_at("1,15,29,15")
  land = lay_out(read_ground(heights), breach, [], _ => 0.05)
  expect breach.width_metres == 28.0
  expect breach.cells.map(cell => land.ground[land.index(cell)]) == [100_000, 200_000, 200_000]
  expect land.is_wall(Cell { column: 3, row: 0 })
}

test "a breach has to be on the map, beside some ground" {
  expect breach_at("25,1,25,19").cells.size == 2
  expect breach_at(each("35,1,35,19", "25,1,35,19")) fails Mistake { message: no_ground, .. }
  expect breach_at("25,1,25,21") fails Mistake { message: "it's outside the map", .. }
}

test "a breach cuts straight across the embankment's thickness, as far as the map goes" {
  breach = breach_at("35,11,35,19", 40.0)
  land = lay_out(read_ground(heights), breach, [], _ => 0.05)
  expect breach.cells == [Cell { column: 3, row: 0 }]
  expect breach.scoured == Set.of([1, 2, 3].map(column => Cell { column, row: 0 }))
  expect land.ground[land.index(Cell { column: 1, row: 0 })] == 200_000
}

test "a cut that ends on a cell's border leaves that cell alone" {
  expect breach_at("15,11,15,19", 10.0).scoured == Set.of([Cell { column: 1, row: 0 }])
}

test "a slanted breach cuts at a right angle to itself" {
  ground =
    read_ground("ncols 5\nnrows 5\nxllcorner 0\nyllcorner 0\ncellsize 10\n" + "1 ".repeat(25))
  north_east = Gap { from: Point { x: 24.0, y: 24.0 }, to: Point { x: 26.0, y: 26.0 } }
  cells = [(1, 1), (2, 1), (1, 2), (2, 2), (3, 2), (2, 3), (3, 3)]
  expect place_breach(ground, north_east, 0, 30.0).scoured
    == Set.of(cells.map(((column, row)) => Cell { column, row }))
}

test "a roughness grid has to cover the same cells as the ground" {
  frame = read_ground(heights).frame
  values = "0.1 0.1 0.1 0.1 0.1 0.1 0.1 -9999"
  expect read_roughness(header.replace("xllcorner 0", "xllcenter 5.001") + values, frame) succeeds
  for (part, changed) in [
    ("xllcorner 0", "xllcorner 5"),
    ("size 10", "size 11"),
    ("4\nnrows 2", "2\nnrows 4"),
  ] {
    expect read_roughness(header.replace(part, changed) + values, frame) fails Mistake {
      line: none,
      ..,
    }
  }

  expect read_roughness(header + values.replace("0.1", "0"), frame) fails Mistake { line: 6, .. }
}

expect Gap.read("1,2,3") is none and Gap.read("1,2,x,4") is none and Gap.read("1,2,1,2") is none

test "a breach may lie along the map's southern border" {
  ground = read_ground(
    "ncols 3\nnrows 3\nxllcorner 0\nyllcorner 2700000\ncellsize 28.7\n" + "1 ".repeat(9)
  )
  gap = Gap.read("10,2700000,40,2700000") else panic("the gap is valid")
  expect place_breach(ground, gap, 0).cells == [0, 1].map(column => Cell { column, row: 2 })
}

type Degrees = Int where 0 <= it < 360
type Metres = Int where 1 <= it <= 40
type Decimetres = Int where 0 <= it < 100

// The cells are 10 m wide, and the gap's middle is somewhere in the middle one.
test "a cut at any angle goes through the whole thickness, and takes nothing else" (
  degrees: Degrees,
  width: Metres,
  thickness: Metres,
  east: Decimetres,
  north: Decimetres,
) {
  ground =
    read_ground("ncols 11\nnrows 11\nxllcorner 0\nyllcorner 0\ncellsize 10\n" + "1 ".repeat(121))
  (x, y) = (50.0 + F64(east) / 10.0, 50.0 + F64(north) / 10.0)
  (cos, sin) = (F64(degrees).to_radians().cos(), F64(degrees).to_radians().sin())
  (half_width, half_thickness) = (F64(width) / 2.0, F64(thickness) / 2.0)
  from = Point { x: x - half_width * cos, y: y - half_width * sin }
  to = Point { x: x + half_width * cos, y: y + half_width * sin }
  breach = place_breach(ground, Gap { from, to }, 0, F64(thickness))
  expect place_breach(ground, Gap { from: to, to: from }, 0, F64(thickness)).scoured
    == breach.scoured

  // How far a cell's middle can be from a side of the cut that touches it, and a hair more.
  touching = 5.0 * (cos.abs() + sin.abs()) + 0.01
  var left = Set<Cell>(), right = Set<Cell>()
  for row in 0..11 {
    for column in 0..11 {
      cell = Cell { column, row }
      (dx, dy) = (F64(10 * column + 5) - x, F64(105 - 10 * row) - y)
      (along, across) = ((dx * cos + dy * sin).abs(), dy * cos - dx * sin)
      if breach.scoured.has(cell) {
        expect along < half_width + touching and across.abs() < half_thickness + touching
      } else {
        expect along >= half_width or across.abs() >= half_thickness
      }

      if across > half_thickness - 0.01 { left.add(cell) }
      if across < 0.01 - half_thickness { right.add(cell) }
    }
  }

  for cell in breach.cells {
    wet = reached(ground.frame, cell, breach.scoured)
    expect wet.has_any(left) and wet.has_any(right)
  }
}

// The cells that water gets to from `start`, if it only passes through those that are `open`.
fn reached(frame: Frame, start: Cell, open: Set<Cell>) -> Set<Cell> {
  var found = Set.of([start]), waiting: List<Cell> = [start]
  while waiting.pop() is some(cell) {
    for (east, south) in [(-1, 0), (1, 0), (0, -1), (0, 1)] {
      next = frame.shifted(cell, east, south) else continue
      if not found.has(next) and open.has(next) { waiting.push(next) }
      found.add(next)
    }
  }

  found
}

test "a breach that only meets the ground at a corner is refused" {
  ground = read_ground(header + "1 -9999 -9999 -9999\n-9999 -9999 -9999 -9999\n")
  gap = Gap.read("15,1,15,9") else panic("the gap is valid")
  expect place_breach(ground, gap, 0) fails Mistake { message: no_ground, .. }
}

type East = Int where 0 <= it <= 40
type North = Int where 0 <= it <= 20

test "water can get to the ground from every breach that's accepted" (
  has_data: [Bool; 8],
  x: East,
  y: North,
  width: Metres,
  thickness: Metres?,
) {
  ground = read_ground(header + has_data.map(has => if has { "1" } else { "-9999" }).join(" "))
  gap = Gap { from: Point { x: F64(x), y: F64(y) }, to: Point { x: F64(x + width), y: F64(y) } }
  breach = place_breach(ground, gap, 0, F64(thickness else 0)) catch _ { return }
  for cell in breach.cells {
    expect reached(ground.frame, cell, breach.scoured).any(wet => ground.at(wet) is not none)
  }
}
