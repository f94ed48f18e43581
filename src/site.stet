// Puts the planner's grids and breach together as the land that the water will cross.
import ./ascii_grid { Grid }
import ./breach { Breach }
import ./face { Roughness }
import ./frame { Frame, Point }
import ./land { Cell, Edge, Land, Patch }
import ./mistake { Mistake }
import ./units { Level }

// The two ends of the gap in the embankment.
pub data Gap { from: Point, to: Point }

pub Gap is Shown, FromText {
  misfit = "must be two different points, as X1,Y1,X2,Y2"

  fn text(self) -> Text { "{@from.x},{@from.y},{@to.x},{@to.y}" }

  fn read(text: Str) -> Gap? {
    [x1, y1, x2, y2] = text.split(',').map(word => word.trim().to_float()) else return none
    gap = Gap { from: Point { x: try x1, y: try y1 }, to: Point { x: try x2, y: try y2 } }
    if gap.from == gap.to { none } else { gap }
  }
}

pub fn read_ground(text: Str) -> Grid<Level> {
  ascii_grid.parse(text, units.level_range, units.level_of)
}

pub fn read_roughness(text: Str, ground: Frame) -> Grid<Roughness> {
  grid = ascii_grid.parse(text, "from 0.005 to 1", n => Roughness.of(n))

  // A header may give a corner or a center, and round it, so the two needn't be equal.
  slack = ground.cell_metres / 100.0
  is_aligned = grid.frame.columns == ground.columns
    and grid.frame.rows == ground.rows
    and grid.frame.south_west.metres_to(ground.south_west) <= slack
    and (grid.frame.cell_metres - ground.cell_metres).abs() * F64(max(ground.columns, ground.rows))
      <= slack
  if not is_aligned {
    fail Mistake { message: "its cells have to line up with the ground's" }
  }

  grid
}

pub fn place_breach(ground: Grid<Level>, gap: Gap, sill: Level) -> Breach {
  cells = ground.frame.cells_along(gap.from, gap.to)
    else fail Mistake { message: "it's outside the map" }
  if not cells.any(cell => touches_ground(ground, cell)) {
    fail Mistake { message: "the map has no ground beside it" }
  }

  Breach { cells, width_metres: gap.from.metres_to(gap.to), sill }
}

fn touches_ground(ground: Grid<Level>, cell: Cell) -> Bool {
  [(0, 0), (-1, 0), (1, 0), (0, -1), (0, 1)].any(((east, south)) => {
    (column, row) = (cell.column + east, cell.row + south)
    0 <= column < ground.frame.columns
      and 0 <= row < ground.frame.rows
      and ground.at(Cell { column, row }) is not none
  })
}

// The breach scours its cells down to the sill, including those that have no data, since that's one
// way to draw an embankment.
pub fn lay_out(
  ground: Grid<Level>,
  breach: Breach,
  open_edges: [Edge],
  roughness_at: fn(Cell) -> Roughness,
) -> Land {
  var scoured = copy ground
  for cell in breach.cells {
    edit level = scoured.cells[cell.row * ground.frame.columns + cell.column]
    level = min(level else breach.sill, breach.sill)
  }

  Land(ground.frame.columns, ground.frame.rows, ground.frame.cell_metres, open_edges, cell => {
    Patch { ground: try scoured.at(cell), roughness: roughness_at(cell) }
  })
}
