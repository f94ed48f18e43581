// The ground, laid out for the solver.
//
// Cells are stored row by row, from the north-west. Around the map is a ring of cells that are
// walls or, beside an open edge, outfalls. Beyond that is more wall: a row above, a row below,
// enough columns to fill each row's last block, and a margin at each end of the row. So no loop
// needs a special case for an edge.
import ./face { CellMetres, Roughness }
import ./units { Level, ceiling }

// The solver works on this many cells of a row at a time.
pub const block = 32

// This is a cache line, so that every row's blocks start on one.
pub const margin = 16

pub type Edge = north | south | east | west

// A cell of the map, counted from the north-west corner.
pub data Cell { column: Size, row: Size }

pub data Patch { ground: Level, roughness: Roughness }

pub type Land {
  pub readonly columns: Size,
  pub readonly rows: Size,
  pub readonly cell_metres: CellMetres,
  pub readonly stride: Size,
  pub readonly ground: List<Level>,
  pub readonly highest_ground: Level,  // that isn't a wall
  pub readonly friction: List<F32>,
  pub readonly outfalls: List<Size> = [],  // What runs into these cells has left the map.
} where stride >= block, friction.size == ground.size

// `patch_at` returns none for a cell that water can't enter.
pub fn Land.new(
  columns: Size,
  rows: Size,
  cell_metres: CellMetres,
  open_edges: [Edge],
  patch_at: fn(Cell) -> Patch?,
) -> Land {
  stride = margin + (columns + 2).round_up(block) + margin
  size = stride * (rows + 4)
  var ground = List<Level>.filled(size, ceiling), friction = List.filled(size, F32(0))
  var outfalls = List<Size>(), highest_ground: Level = -100_000_000
  for row in 0..rows {
    for column in 0..columns {
      patch = patch_at(Cell { column, row }) else continue
      at = position(Cell { column, row }, stride)
      (ground[at], friction[at]) = (patch.ground, face.friction(cell_metres, patch.roughness))
      highest_ground = max(highest_ground, patch.ground)

      for edge in open_edges {
        outfall = match edge {
          :north if row == 0 => at - stride
          :south if row == rows - 1 => at + stride
          :east if column == columns - 1 => at + 1
          :west if column == 0 => at - 1
          else => continue
        }

        (ground[outfall], friction[outfall]) = (ground[at], friction[at])
        outfalls.push(outfall)
      }
    }
  }

  Land { columns, rows, cell_metres, stride, ground, highest_ground, friction, outfalls }
}

fn position(cell: Cell, stride: Size) -> Size { (cell.row + 2) * stride + margin + 1 + cell.column }

// Where a cell is in `ground`, and in every list that's laid out like it.
pub fn Land.index(self, cell: Cell) -> Size {
  require cell.column < @columns, cell.row < @rows

  position(cell, @stride)
}

pub fn Land.is_wall(self, cell: Cell) -> Bool { @ground[@index(cell)] == ceiling }

pub fn Land.cubic_metres(self, amount: Int) -> F64 {
  units.metres(amount) * @cell_metres * @cell_metres
}

test "an open edge has an outfall beside each cell that isn't a wall" {
  land = Land(3, 2, 30.0, [:north, :east], cell => {
    if cell.column == 1 { return none }
    Patch { ground: Level(100 * cell.column + cell.row), roughness: 0.05 }
  })

  corner = land.index(Cell { column: 2, row: 0 })
  expect land.outfalls.map(at => land.ground[at]) == [0, 200, 200, 201]
  expect land.outfalls.has(corner + 1) and land.outfalls.has(corner - land.stride)
  expect land.is_wall(Cell { column: 1, row: 1 })
  expect land.ground.count(level => level < ceiling) == 8
}
