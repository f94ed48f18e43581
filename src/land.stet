// The ground, laid out for the solver.
//
// Cells are stored row by row, from the north-west. Around the map is a ring of cells that are
// walls or, beside an open edge, outfalls. Beyond that is more wall: a row above, a row below,
// enough columns to fill each row's last block, and a margin at each end of the row. So no loop
// needs a special case for an edge.
import ./face { CellMetres, Roughness }
import ./units { Level, ceiling }

// The solver works on this many cells of a row at a time.
pub const block = 32

// This is a cache line, so that every row's blocks start on one.
pub const margin = 16

pub type Edge = north | south | east | west

// A cell of the map, counted from the north-west corner.
pub data Cell { column: Size, row: Size }

pub data Patch { ground: Level, roughness: Roughness }

pub type Land {
  pub readonly columns: Size,
  pub readonly rows: Size,
  pub readonly cell_metres: CellMetres,
  pub readonly stride: Size,
  pub readonly ground: List<Level>,
  pub readonly highest_ground: Level,      // that isn't a wall
  friction: List<F32>,                     // If it's the same in every cell, this has just one row.
  pub readonly outfalls: List<Size> = [],  // What runs into these cells has left the map.
} where stride >= block, friction.size == ground.size or friction.size == stride
  claim @ground.size == @stride * (@rows + 4) and @stride % block == 0
  claim @stride >= margin + @columns + 2 + margin
  claim every level in @ground { level <= @highest_ground or level == ceiling }

// `patch_at` returns none for a cell that water can't enter.
pub fn Land.new(
  columns: Size,
  rows: Size,
  cell_metres: CellMetres,
  open_edges: [Edge],
  patch_at: fn(Cell) -> Patch?,
) -> Land {
  stride = margin + (columns + 2).round_up(block) + margin
  size = stride * (rows + 4)
  var ground = List<Level>.filled(size, ceiling), friction = List<F32>()
  var outfalls = List<Size>(), highest_ground: Level = -100_000_000
  for row in 0..rows {
    for column in 0..columns {
      patch = patch_at(Cell { column, row }) else continue
      at = position(Cell { column, row }, stride)
      ground[at] = patch.ground
      here = face.friction(cell_metres, patch.roughness)
      set_friction(edit friction, at, here, stride, size)
      highest_ground = max(highest_ground, patch.ground)

      for edge in open_edges {
        outfall = match edge {
          :north if row == 0 => at - stride
          :south if row == rows - 1 => at + stride
          :east if column == columns - 1 => at + 1
          :west if column == 0 => at - 1
          else => continue
        }

        ground[outfall] = patch.ground
        set_friction(edit friction, outfall, here, stride, size)
        outfalls.push(outfall)
      }
    }
  }

  if friction.is_empty() { friction.grow_to(stride, 0.0) }
  Land { columns, rows, cell_metres, stride, ground, highest_ground, friction, outfalls }
}

// The list stays one row long until two cells differ. A wall's friction has no effect.
fn set_friction(edit friction: List<F32>, at: Size, value: F32, stride: Size, size: Size) {
  if friction.is_empty() { friction.grow_to(stride, value) }
  if friction.size < size and value == friction[0] { return }

  friction.grow_to(size, friction[0])
  friction[at] = value
}

fn position(cell: Cell, stride: Size) -> Size { (cell.row + 2) * stride + margin + 1 + cell.column }

// Where a cell is in `ground`, and in every list that's laid out like it.
pub fn Land.index(self, cell: Cell) -> Size {
  require cell.column < @columns, cell.row < @rows
  claim result == @index_of(cell) and result < @ground.size and @is_cell(result)

  position(cell, @stride)
}

pub spec fn Land.index_of(self, cell: Cell) -> Int {
  (cell.row + 2) * @stride + margin + 1 + cell.column
}

// These count the rows around the map too.
pub fn Land.row_count(self) -> Size {
  claim result == @rows + 4

  @ground.size / @stride
}

pub fn Land.ground_of_row(self, number: Size) -> [Level] {
  claim number < @rows + 4 and result == @row(number)

  @ground.chunk(number, @stride)
}

pub spec fn Land.row(self, number: Int) -> [Level] {
  opaque

  require 0 <= number < @rows + 4
  claim result.size == @stride
  claim every level in result { level <= @highest_ground or level == ceiling }

  @ground[number * @stride..number * @stride + @stride]
}

// A cell's index gives its row and its column.
pub proof fn Land.locate(self, at: Int) {
  require 0 <= at < @ground.size
  claim at / @stride < @rows + 4 and @row(at / @stride)[at % @stride] == @ground[at]
}

// Whether a place in one of those rows is a cell of the map.
pub spec fn Land.is_on_map(self, number: Int, column: Int) -> Bool {
  2 <= number < @rows + 2 and margin < column <= margin + @columns
}

pub spec fn Land.is_cell(self, at: Int) -> Bool { @is_on_map(at / @stride, at % @stride) }

pub fn Land.has_even_friction(self) -> Bool { @friction.size == @stride }

pub fn Land.friction_at(self, at: Size) -> F32 {
  require at < @ground.size

  @friction[if @has_even_friction() { 0 } else { at }]
}

pub fn Land.friction_of_row(self, number: Size) -> [F32] {
  @friction.chunk(if @has_even_friction() { 0 } else { number }, @stride)
}

pub fn Land.is_wall(self, cell: Cell) -> Bool { @ground[@index(cell)] == ceiling }

pub fn Land.cubic_metres(self, amount: Int) -> F64 {
  units.metres(amount) * @cell_metres * @cell_metres
}

test "an open edge has an outfall beside each cell that isn't a wall" {
  land = Land(3, 2, 30.0, [:north, :east], cell => {
    if cell.column == 1 { return none }
    Patch { ground: Level(100 * cell.column + cell.row), roughness: 0.05 }
  })

  corner = land.index(Cell { column: 2, row: 0 })
  expect land.outfalls.map(at => land.ground[at]) == [0, 200, 200, 201]
  expect land.outfalls.has(corner + 1) and land.outfalls.has(corner - land.stride)
  expect land.is_wall(Cell { column: 1, row: 1 })
  expect land.ground.count(level => level < ceiling) == 8
}

test "each cell and outfall has its own friction, however late the first different one comes" {
  rough = each(0..7)
  land = Land(3, 2, 30.0, [:south], cell => Patch {
    ground: 0,
    roughness: if cell.row * 3 + cell.column == rough { 0.2 } else { 0.05 },
  })

  expect land.has_even_friction() == (rough == 6)
  for i in 0..6 {
    at = land.index(Cell { column: i % 3, row: i / 3 })
    expect land.friction_at(at) == face.friction(30.0, if i == rough { 0.2 } else { 0.05 })
    if i >= 3 {
      expect land.friction_at(at + land.stride) == land.friction_at(at)
    }
  }
}
