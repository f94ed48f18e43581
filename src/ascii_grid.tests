import sim
import ./units { Level }

const header = "ncols 3\nnrows 2\nxllcorner 500000\nyllcorner 2600000.5\ncellsize 30\n"

fn heights(text: Str) -> Grid<Level> { parse(text, units.level_range, units.level_of) }

fn complaint(text: Str) -> Text {
  _ = heights(text) catch e { return e.described("grid") }
  "none"
}

test "a grid is read from the north-west, even if its lines aren't its rows" {
  grid = heights(header + each("1 2.5 -3\n4 -9999 6e-1\n", " 1\t2.5\r\n-3 4 -9999.0\r\n\r\n0.6"))
  expect grid.rows == [[100_000, 250_000, -300_000], [400_000, none, 60_000]]
  expect grid.at(Cell { column: 0, row: 1 }) == 400_000
  expect grid.frame.south_west == Point { x: 500_000.0, y: 2_600_000.5 }
}

type Side = Int where 1 <= it <= 4

// The values are in lines of one length, apart from a break that may be added or taken away.
test "a grid is read as it was written, unless its lines have the header's shape on its side" (
  columns: Side,
  rows: Side,
  per_line: Side,
  odd_break: Side?,
) {
  var text = header.replace("3\nnrows 2", "{columns}\nnrows {rows}")
  var line_sizes = List<Int>(), size = 0
  for number in 1..=columns * rows {
    text.add("{number} ")
    size += 1
    if number == columns * rows or (number % per_line == 0) != (number == odd_break) {
      text.add(sim.one_of(["\n", "\r\n", "\n\n", "\n \t\n"]))
      line_sizes.push(replace(edit size, 0))
    }
  }

  if columns != rows and line_sizes == List.filled(columns, rows) {
    expect complaint(text).starts_with("grid: ncols and nrows look swapped")
  } else {
    expect heights(text).rows == List.filled_by(rows, row => {
      List.filled_by(columns, column => units.level_of(F64(row * columns + column + 1)))
    })
  }
}

test "a header may name the middle of its corner cell, and its own mark for no data" {
  mark = each("-32768", "-3.4028234663852886e+38", "nan")
  grid = heights(
    "NCOLS 2\nNROWS 1\nXLLCENTER 5\nYLLCENTER 15\nCELLSIZE 10\nNODATA_value  {mark}\n{mark} 1\n"
  )
  expect grid.rows == [[none, 100_000]] and grid.frame.south_west == Point { x: 0.0, y: 10.0 }
}

test "a mistake is refused with its place" {
  expect complaint("") == "grid: the header has no ncols"
  expect complaint(header + "1 2 3\n4 5")
    == "grid: there are only 5 of the 6 cells that the header says"
  expect complaint(header + "1 2 3\n4 5 6 7")
    == "grid, line 7: there are more than the 6 cells that the header says"
  expect complaint(header + "1 2 3\n4 5,5 6") == "grid, line 7: \"5,5\" isn't a number"
  expect complaint(header + "1 2 -32768\n4 5 6") == "grid, line 6: -32768 isn't from -500 to 9000 m"
  expect complaint(header + "1 2 nan\n4 5 6") == "grid, line 6: nan isn't from -500 to 9000 m"
  expect complaint(header + "ncols 3\n") == "grid, line 6: ncols is given twice"
  expect complaint(header + "xllcenter 3\n") == "grid: the header has both xllcorner and xllcenter"
  expect complaint(header.replace("ncols 3", "ncols 2.5"))
    == "grid: ncols has to be a whole number of cells"
  expect complaint(header.replace("30", "0.000277")).contains("If it's in degrees")
  expect complaint(header.replace("ncols 3", "ncols 2000000000")).contains("only 0 of")
}

test "what's written reads back" (a: u16?, b: u16?) {
  frame = heights(header + "0 0 0 0 0 0").frame
  numbers: List<Size?> = [a.map(n => Size(n)), 0, 1, 1000, none, b.map(n => Size(n))]
  var bytes = List<u8>()
  write(frame, row => copy numbers.chunk(row, 3), piece => bytes.extend(piece))
  grid = heights(bytes.utf8() else panic("a grid is text"))
  expect grid.frame == frame
  expect grid.rows.flatten() == numbers.map(number => number.map(n => Level(n * 100)))
}

test "a header that doesn't say where the map is, is refused" {
  cells = "1 2 3\n4 5 6"
  expect complaint(header.replace("500000", "east") + cells)
    == "grid, line 3: xllcorner has to be a number"
  expect complaint(header.replace("500000", "nan") + cells) == "grid: xllcorner has to be a number"
}
