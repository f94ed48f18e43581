// Puts the planner's grids and breach together as the land that the water will cross.
import ./ascii_grid { Grid }
import ./breach { Breach }
import ./face { Roughness }
import ./frame { Frame, Point }
import ./land { Cell, Edge, Land, Patch }
import ./mistake { Mistake }
import ./units { Level }

// The two ends of the gap in the embankment.
pub data Gap { from: Point, to: Point }

pub Gap is Shown, FromText {
  misfit = "must be two different points, as X1,Y1,X2,Y2"

  fn text(self) -> Text { "{@from.x},{@from.y},{@to.x},{@to.y}" }

  fn read(text: Str) -> Gap? {
    [x1, y1, x2, y2] = text.split(',').map(word => word.trim().to_float()) else return none
    gap = Gap { from: Point { x: try x1, y: try y1 }, to: Point { x: try x2, y: try y2 } }
    if gap.from == gap.to { none } else { gap }
  }
}

pub fn read_ground(text: Str) -> Grid<Level> {
  ascii_grid.parse(text, units.level_range, units.level_of)
}

pub fn read_roughness(text: Str, ground: Frame) -> Grid<Roughness> {
  grid = ascii_grid.parse(text, "from 0.005 to 1", n => Roughness.of(n))

  // A header may give a corner or a center, and round it, so the two needn't be equal.
  slack = ground.cell_metres / 100.0
  is_aligned = grid.frame.columns == ground.columns
    and grid.frame.rows == ground.rows
    and grid.frame.south_west.metres_to(ground.south_west) <= slack
    and (grid.frame.cell_metres - ground.cell_metres).abs() * F64(max(ground.columns, ground.rows))
      <= slack
  if not is_aligned {
    fail Mistake { message: "its cells have to line up with the ground's" }
  }

  grid
}

// The gap is cut through `thickness_metres` of embankment, half on each side of its line.
pub fn place_breach(
  ground: Grid<Level>,
  gap: Gap,
  sill: Level,
  thickness_metres: F64 = 0.0,
) -> Breach {
  frame = ground.frame
  cells = frame.cells_along(gap.from, gap.to) else fail Mistake { message: "it's outside the map" }
  points = points_on(gap, frame)
  cuts = if thickness_metres > 0.0 {
    points.map(point => cut_across(frame, gap, point, thickness_metres))
  } else {
    cells.map(cell => List.filled(1, cell))
  }

  var scoured = Set.of(cells)
  for cut in cuts { scoured.extend(cut) }

  // A part that led nowhere would make the breach act as a narrower one. A part that only meets the
  // ground at a corner drains through the others, so some other has to share a side with it.
  is_beside_ground = cuts.all(cut => cut.any(cell => has_ground_near(ground, cell, 2)))
    and scoured.any(cell => has_ground_near(ground, cell, 1))
  if not is_beside_ground {
    fail Mistake {
      message: "part of it has no ground beside it. Move it to the land's edge, or give a larger --thickness",
    }
  }

  beyond = points.map(point => ground_beyond(ground, gap, point, thickness_metres, scoured))
  Breach {
    cells,
    scoured,
    width_metres: gap.from.metres_to(gap.to),
    sill,
    highest_exit: beyond.filter_map(levels => levels.min()).max(),
    has_ground_on_both_sides: beyond.all(levels => levels.size == 2),
  }
}

// Points from one end of the gap to the other. They're at most half a cell apart, so that no cell
// of the embankment fits between the cuts that go through them.
fn points_on(gap: Gap, frame: Frame) -> List<Point> {
  is_in_order = (gap.from.x, gap.from.y) < (gap.to.x, gap.to.y)
  (first, last) = if is_in_order { (gap.from, gap.to) } else { (gap.to, gap.from) }
  half_cells = 2.0 * first.metres_to(last) / frame.cell_metres
  count = 1 + (half_cells.floor().to_int() else panic("a gap is inside the map"))

  var points = List.filled_by(count, i => {
    share = F64(i) / F64(count)
    Point { x: first.x + share * (last.x - first.x), y: first.y + share * (last.y - first.y) }
  })

  points.push(last)
  points
}

// The point that's so far straight across the embankment from a point of the gap. The sign of
// `metres` chooses the side.
fn Gap.across(self, point: Point, metres: F64) -> Point {
  width = @from.metres_to(@to)
  (east, north) = ((@to.y - @from.y) / width, (@from.x - @to.x) / width)
  Point { x: point.x + metres * east, y: point.y + metres * north }
}

// The cells that are straight across the embankment from a point of the gap.
fn cut_across(frame: Frame, gap: Gap, point: Point, thickness_metres: F64) -> List<Cell> {
  // It stops a millimetre short, so as not to take a cell whose border it only touches.
  reach = max(thickness_metres / 2.0 - 0.001, 0.0)
  [-reach, reach].flat_map(metres => {
    frame.cells_toward(point, gap.across(point, metres)) else panic("a gap is inside the map")
  })
}

// The ground in the first cell beyond the cut, on each side of a point of the gap. A side is left
// out if that cell has no data, or is off the map.
fn ground_beyond(
  ground: Grid<Level>,
  gap: Gap,
  point: Point,
  thickness_metres: F64,
  scoured: Set<Cell>,
) -> List<Level> {
  // It starts a millimetre past the cut, so that a point on a cell's corner is on the right side.
  // No cell that the cut touches reaches two cells further.
  near = thickness_metres / 2.0 + 0.001
  far = near + 2.0 * ground.frame.cell_metres
  [-1.0, 1.0].filter_map(side => {
    (from, to) = (gap.across(point, side * near), gap.across(point, side * far))
    cells = try ground.frame.cells_toward(from, to)
    ground.at(try cells.first_where(cell => not scoured.has(cell)))
  })
}

// Whether a cell or one of the eight around it has data, within this many steps from side to side.
fn has_ground_near(ground: Grid<Level>, cell: Cell, steps: Int) -> Bool {
  for south in -1..=1 {
    for east in -1..=1 {
      next = ground.frame.shifted(cell, east, south) else continue
      if east.abs() + south.abs() <= steps and ground.at(next) is not none { return true }
    }
  }

  false
}

// The breach scours its cells down to the sill, including those that have no data, since that's one
// way to draw an embankment.
pub fn lay_out(
  ground: Grid<Level>,
  breach: Breach,
  open_edges: [Edge],
  roughness_at: fn(Cell) -> Roughness,
) -> Land {
  var row_has_breach = List.filled(ground.frame.rows, false)
  for cell in breach.scoured { row_has_breach[cell.row] = true }

  Land(ground.frame.columns, ground.frame.rows, ground.frame.cell_metres, open_edges, cell => {
    level = ground.at(cell)
    is_scoured = row_has_breach[cell.row] and breach.scoured.has(cell)
    Patch {
      ground: if is_scoured { min(level else breach.sill, breach.sill) } else { try level },
      roughness: roughness_at(cell),
    }
  })
}
