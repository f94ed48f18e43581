// Puts the planner's grids and breach together as the land that the water will cross.
import ./ascii_grid { Grid }
import ./breach { Breach }
import ./face { Roughness }
import ./frame { Frame, Point }
import ./land { Cell, Edge, Land, Patch }
import ./mistake { Mistake }
import ./units { Level }

// The two ends of the gap in the embankment.
pub data Gap { from: Point, to: Point }

pub Gap is Shown, FromText {
  misfit = "must be two different points, as X1,Y1,X2,Y2"

  fn text(self) -> Text { "{@from.x},{@from.y},{@to.x},{@to.y}" }

  fn read(text: Str) -> Gap? {
    [x1, y1, x2, y2] = text.split(',').map(word => word.trim().to_float()) else return none
    gap = Gap { from: Point { x: try x1, y: try y1 }, to: Point { x: try x2, y: try y2 } }
    if gap.from == gap.to { none } else { gap }
  }
}

pub fn read_ground(text: Str) -> Grid<Level> {
  ascii_grid.parse(text, units.level_range, units.level_of)
}

pub fn read_roughness(text: Str, ground: Frame) -> Grid<Roughness> {
  grid = ascii_grid.parse(text, "from 0.005 to 1", n => Roughness.of(n))

  // A header may give a corner or a center, and round it, so the two needn't be equal.
  slack = ground.cell_metres / 100.0
  is_aligned = grid.frame.columns == ground.columns
    and grid.frame.rows == ground.rows
    and grid.frame.south_west.metres_to(ground.south_west) <= slack
    and (grid.frame.cell_metres - ground.cell_metres).abs() * F64(max(ground.columns, ground.rows))
      <= slack
  if not is_aligned {
    fail Mistake { message: "its cells have to line up with the ground's" }
  }

  grid
}

// The gap is cut through `thickness_metres` of embankment, half on each side of its line.
pub fn place_breach(
  ground: Grid<Level>,
  gap: Gap,
  sill: Level,
  thickness_metres: F64 = 0.0,
) -> Breach {
  frame = ground.frame
  cells = frame.cells_along(gap.from, gap.to) else fail Mistake { message: "it's outside the map" }
  shifts = shifts_across(frame, gap, thickness_metres)

  var scoured = Set<Cell>()
  for cell in cells {
    cut = shifts.filter_map(((east, south)) => frame.shifted(cell, east, south))

    // A part that led nowhere would make the breach act as a narrower one.
    if not cut.any(each => touches_ground(ground, each)) {
      fail Mistake {
        message: "part of it has no ground beside it. Move it to the land's edge, or give a larger --thickness",
      }
    }

    scoured.extend(cut)
  }

  Breach { cells, scoured, width_metres: gap.from.metres_to(gap.to), sill }
}

// The steps east and south from a cell on the gap's line to those that are straight across from it.
fn shifts_across(frame: Frame, gap: Gap, thickness_metres: F64) -> List<(Int, Int)> {
  width = gap.from.metres_to(gap.to)
  (east, south) = ((gap.to.y - gap.from.y) / width, (gap.to.x - gap.from.x) / width)

  // This goes half a cell at a time, so that it misses none.
  half_cells =
    (thickness_metres / frame.cell_metres).to_int() else panic("a thickness is at most 10 km")
  var shifts = List<(Int, Int)>()
  for i in -half_cells..=half_cells {
    shifts.push((whole(east * F64(i) / 2.0), whole(south * F64(i) / 2.0)))
  }

  shifts.dedup()
  shifts
}

fn whole(cells: F64) -> Int { cells.round().to_int() else panic("a gap has a direction") }

fn touches_ground(ground: Grid<Level>, cell: Cell) -> Bool {
  for south in -1..=1 {
    for east in -1..=1 {
      if ground.frame.shifted(cell, east, south) is some(next) and ground.at(next) is not none {
        return true
      }
    }
  }

  false
}

// The breach scours its cells down to the sill, including those that have no data, since that's one
// way to draw an embankment.
pub fn lay_out(
  ground: Grid<Level>,
  breach: Breach,
  open_edges: [Edge],
  roughness_at: fn(Cell) -> Roughness,
) -> Land {
  var row_has_breach = List.filled(ground.frame.rows, false)
  for cell in breach.scoured { row_has_breach[cell.row] = true }

  Land(ground.frame.columns, ground.frame.rows, ground.frame.cell_metres, open_edges, cell => {
    level = ground.at(cell)
    is_scoured = row_has_breach[cell.row] and breach.scoured.has(cell)
    Patch {
      ground: if is_scoured { min(level else breach.sill, breach.sill) } else { try level },
      roughness: roughness_at(cell),
    }
  })
}
