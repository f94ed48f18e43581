const frame = Frame {
  columns: 8,
  rows: 5,
  south_west: Point { x: 1000.0, y: -200.0 },
  cell_metres: 10.0,
}

expect frame.cell_at(Point { x: 1025.0, y: -155.0 }) == Cell { column: 2, row: 0 }
expect frame.cell_at(Point { x: 1000.0, y: -150.0 }) == Cell { column: 0, row: 0 }
expect frame.cell_at(Point { x: 1080.0, y: -200.0 }) == Cell { column: 7, row: 4 }
expect frame.cell_at(Point { x: 999.9, y: -170.0 }) is none
expect frame.cell_at(Point { x: 1040.0, y: -200.1 }) is none
expect frame.cell_at(Point { x: F64.nan(), y: -170.0 }) is none
expect frame.cells_along(frame.south_west, Point { x: 1e300, y: -170.0 }) is none

type East = Int where 0 <= it <= 80
type North = Int where 0 <= it <= 50

test "a line's cells join up, cover it, and go no further" (
  x1: East,
  y1: North,
  x2: East,
  y2: North,
) {
  from = Point { x: F64(1000 + x1), y: F64(y1 - 200) }
  to = Point { x: F64(1000 + x2), y: F64(y2 - 200) }
  cells = frame.cells_along(from, to) else panic("both ends are on the map")
  for i in 1..cells.size {
    expect (cells[i].column - cells[i - 1].column).abs() + (cells[i].row - cells[i - 1].row).abs()
      == 1
  }

  // These shares of the way never land on a corner between cells.
  for i in 1..101 {
    share = F64(i) / 101.0
    point = Point { x: from.x + share * (to.x - from.x), y: from.y + share * (to.y - from.y) }
    expect frame.cell_at(point) is some(cell) and cells.has(cell)
  }

  expect cells.size <= (x2 - x1).abs() / 10 + (y2 - y1).abs() / 10 + 3
}

type HalfCellsEast = Int where 0 <= it <= 16
type HalfCellsNorth = Int where 0 <= it <= 10

// Lines between these points often run through corners and along borders.
test "a line has the same cells from either end" (
  x1: HalfCellsEast,
  y1: HalfCellsNorth,
  x2: HalfCellsEast,
  y2: HalfCellsNorth,
) {
  a = Point { x: F64(1000 + 5 * x1), y: F64(5 * y1 - 200) }
  b = Point { x: F64(1000 + 5 * x2), y: F64(5 * y2 - 200) }
  expect frame.cells_along(a, b) is some(cells) and frame.cells_along(b, a) == cells.reversed()
}

type Millimetres = Int where 0 <= it <= 10_000_000_000
type CellMillimetres = Int where 1000 <= it <= 1_000_000
type Cells = Int where 1 <= it <= 5000

// Each coordinate is the float that a planner's three decimals would be read as.
test "any map has its four corners, and nothing a millimetre beyond them" (
  west: Millimetres,
  south: Millimetres,
  cell: CellMillimetres,
  columns: Cells,
  rows: Cells,
) {
  map = Frame { columns, rows, south_west: point_at(west, south), cell_metres: F64(cell) / 1000.0 }
  for (x, column, eastward) in [(west, 0, -1), (west + columns * cell, columns - 1, 1)] {
    for (y, row, northward) in [(south, rows - 1, -1), (south + rows * cell, 0, 1)] {
      expect map.cell_at(point_at(x, y)) == Cell { column, row }
      expect map.cell_at(point_at(x + eastward, y)) is none
      expect map.cell_at(point_at(x, y + northward)) is none
    }
  }
}

fn point_at(x_millimetres: Int, y_millimetres: Int) -> Point {
  Point { x: F64(x_millimetres) / 1000.0, y: F64(y_millimetres) / 1000.0 }
}

test "a line that leaves the map is followed as far as the edge" {
  from = Point { x: 1015.0, y: -185.0 }
  expect frame.cells_toward(from, Point { x: -1e300, y: -185.0 })
    == [1, 0].map(column => Cell { column, row: 3 })
  expect frame.cells_toward(from, Point { x: 1215.0, y: -485.0 })
    == [Cell { column: 1, row: 3 }, Cell { column: 1, row: 4 }, Cell { column: 2, row: 4 }]
}
