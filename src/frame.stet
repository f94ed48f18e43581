// Where a map lies, and which of its cells a point or a line is in. Coordinates are metres east and
// north, in whatever projection the ground grid uses.
import ./face { CellMetres }
import ./land { Cell }

pub data Point { x: F64, y: F64 }

pub type Count = Int where 1 <= it < 1 << 31

pub data Frame { columns: Count, rows: Count, south_west: Point, cell_metres: CellMetres }

pub fn Point.metres_to(self, other: Point) -> F64 { (other.x - @x).hypot(other.y - @y) }

// A point's distance from the north-west corner, in cells to the east and to the south.
pub fn Frame.offset(self, point: Point) -> (F64, F64) {
  north = @south_west.y + F64(@rows) * @cell_metres
  ((point.x - @south_west.x) / @cell_metres, (north - point.y) / @cell_metres)
}

// Returns none outside the map. A point on the map's border is inside it.
pub fn Frame.cell_at(self, point: Point) -> Cell? {
  (east, south) = @offset(point)
  Cell { column: try index_at(east, @columns), row: try index_at(south, @rows) }
}

// Rounding can put a point of the border outside the map, but by less than this part of a cell.
const border_slack = 1e-7

fn index_at(offset: F64, count: Count) -> Size? {
  if not -border_slack <= offset <= F64(count) + border_slack { return none }
  offset.floor().to_int_clamped(0, count - 1)
}

// The cell that's so many east and south of another, if that's on the map.
pub fn Frame.shifted(self, cell: Cell, east: Int, south: Int) -> Cell? {
  (column, row) = (cell.column + east, cell.row + south)
  if 0 <= column < @columns and 0 <= row < @rows { Cell { column, row } } else { none }
}

// Returns every cell that a straight line passes through, in order, or none if it leaves the map.
// Each shares a side with the one before, so water can't slip through the line at a corner.
pub fn Frame.cells_along(self, from: Point, to: Point) -> List<Cell>? {
  // Which way it steps around a corner depends on where it starts, so it always starts in the west.
  if to.x < from.x { return (try @cells_along(to, from)).reversed() }

  if @cell_at(to) is none { none } else { @cells_toward(from, to) }
}

// The same, but it stops at the edge of the map, and is only none if `from` is outside.
pub fn Frame.cells_toward(self, from: Point, to: Point) -> List<Cell>? {
  var cell = try @cell_at(from)
  (from_east, from_south) = @offset(from)
  (to_east, to_south) = @offset(to)
  (column, row) = (index_toward(to_east, @columns), index_toward(to_south, @rows))

  var cells: List<Cell> = [cell]
  while cell.column != column or cell.row != row {
    is_sideways = cell.row == row
      or (cell.column != column
        and leaves_at(cell.column, from_east, to_east) < leaves_at(cell.row, from_south, to_south))
    (east, south) = if is_sideways { (column - cell.column, 0) } else { (0, row - cell.row) }
    cell = @shifted(cell, east.sign(), south.sign()) else break
    cells.push(cell)
  }

  cells
}

// For an offset that's outside the map, this is the first column or row beyond that edge.
fn index_toward(offset: F64, count: Count) -> Int {
  if index_at(offset, count) is some(index) { return index }
  if offset < 0.0 { -1 } else { count }
}

// How far along the way from `from` to `to` a line leaves a column or a row, from 0 to 1.
fn leaves_at(index: Size, from: F64, to: F64) -> F64 {
  border = if to > from { index + 1 } else { index }
  (F64(border) - from) / (to - from)
}
