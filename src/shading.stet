// Turns a map's cells into a few flat colors, and those into SVG paths.
import ./frame { Frame }

// A larger map is drawn in square blocks of cells, to keep its file small.
const max_blocks_across = 600

pub fn block_size(frame: Frame) -> Size {
  Int(max(frame.columns, frame.rows)).ceil_div(max_blocks_across)
}

// Returns the outline of each of `count` shades, measured in cells. A block gets the highest shade
// among its cells, so put the worst last, and no danger is drawn over.
pub fn outlines(
  frame: Frame,
  size: Size,
  count: Size,
  shades_in: fn(Size) -> List<Size>,
) -> List<Text> {
  require size > 0

  var paths = List.filled(count, Text(""))
  for top in 0..frame.rows by size {
    bottom = min(top + size, frame.rows)
    var shades = List.filled(Int(frame.columns).ceil_div(size), Size(0))
    for row in top..bottom {
      cells = shades_in(row)
      for i, edit shade in shades {
        for cell in cells.chunk_up_to(i, size) { shade = max(shade, cell) }
      }
    }

    var left = 0
    for run in shades.chunks_by(shade => shade) {
      width = min(run.size * size, frame.columns - left)
      paths[run[0]].add("M{left} {top}h{width}v{bottom - top}h-{width}z")
      left += width
    }
  }

  paths
}

test "a run of one shade is one rectangle, and a block shows its worst cell" {
  map = Frame { columns: 5, rows: 3, south_west: frame.Point { x: 0.0, y: 0.0 }, cell_metres: 1.0 }
  paths = outlines(map, 2, 3, row => [0, 0, 0, 0, if row == 1 { 2 } else { 0 }])
  expect paths == ["M0 0h4v2h-4zM0 2h5v1h-5z", "", "M4 0h1v2h-1z"]
  expect block_size(Frame { ..map, rows: 600 }) == 1 and block_size(Frame { ..map, rows: 601 }) == 2
}
