// Reads and writes the ESRI ASCII grid format, which every GIS can export: a few lines such as
// `ncols 300`, and then a number for each cell, row by row from the north-west.
import ./face { CellMetres }
import ./frame { Count, Frame, Point }
import ./land { Cell }
import ./mistake { Mistake }
import ./notation

// A cell is none where the file has no data. Each row is a list of its own, since the allocator can
// then hand that memory on to the solver's rows, and it can't with one large list.
pub type Grid<T> { pub readonly frame: Frame, pub readonly rows: List<List<T?>> }
  where rows.size == frame.rows
  // It has a value for every cell.
  claim every row in @rows { row.size == @frame.columns }

pub fn Grid.at<T: Plain>(self, cell: Cell) -> T? {
  require cell.column < @frame.columns, cell.row < @frame.rows
  claim never panics

  @rows[cell.row][cell.column]
}

type Key = ncols | nrows | xllcorner | yllcorner | xllcenter | yllcenter | cellsize | nodata_value

const usual_no_data = -9999
const no_data_word = "{usual_no_data}"

// `convert` returns none for a number that's out of range, and `range` then says what's allowed.
pub fn parse<T: Plain>(text: Str, range: Str, convert: fn(F64) -> T?) -> Grid<T> {
  lines = text.trim_prefix("\u{feff}").lines()
  header = header_of(lines)
  frame = frame_of(header)
  no_data = header.get(:nodata_value) else F64(usual_no_data)
  count = frame.columns * frame.rows

  var rows = List<List<T?>>(), cells = List<T?>()
  for i in header.size..lines.size {
    for word in lines[i].words() {
      if rows.size == frame.rows {
        fail Mistake.on(i + 1, "there are more than the {count} cells that the header says")
      }

      number =
        number_in(word) else fail Mistake.on(i + 1, "\"{word.first_bytes(40)}\" isn't a number")
      if number == no_data or (number.is_nan() and no_data.is_nan()) {
        cells.push(none)
      } else {
        cells.push(
          convert(number) else fail Mistake.on(i + 1, "{word.first_bytes(40)} isn't {range}")
        )
      }

      if cells.size == frame.columns {
        rows.push(copy cells)
        cells.clear()
      }
    }
  }

  if rows.size < frame.rows {
    found = rows.size * frame.columns + cells.size
    fail Mistake { message: "there are only {found} of the {count} cells that the header says" }
  }

  if looks_swapped(frame, lines[header.size..]) {
    shape = "{frame.columns.with_noun("line", "lines")} of {frame.rows.with_commas()}"
    fail Mistake { message: "ncols and nrows look swapped, since its values are in {shape}" }
  }

  Grid { frame, rows }
}

// Lines may break anywhere, so their shape is the only sign that the header has the map on its
// side. They have a value for every cell, so if each has `nrows`, there are `ncols` of them.
fn looks_swapped(frame: Frame, lines: [Str]) -> Bool {
  frame.columns != frame.rows
    and lines.all(line => line.is_blank() or line.words().count() == frame.rows)
}

// GDAL writes nan where that's a raster's mark for no data.
fn number_in(word: Str) -> F64? {
  if word.equals_no_case_ascii("nan") { F64.nan() } else { word.to_float() }
}

// The header has one entry for each of its lines.
fn header_of(lines: [Str]) -> Map<Key, F64> {
  var header = Map<Key, F64>()
  for i, line in lines {
    words = line.words().list()
    [name, value] = words else break
    key = Key.from_name(name.lower_ascii()) else break
    if header.has(key) { fail Mistake.on(i + 1, "{key.name} is given twice") }
    header[key] = number_in(value) else fail Mistake.on(i + 1, "{key.name} has to be a number")
  }

  header
}

fn frame_of(header: Map<Key, F64>) -> Frame {
  columns = count_of(header, :ncols)
  rows = count_of(header, :nrows)
  cell_metres = CellMetres.of(number_of(header, :cellsize)) else fail Mistake {
    message: "cellsize has to be from 1 to 10000 m. If it's in degrees, project the grid first",
  }

  x = corner_of(header, :xllcorner, :xllcenter, cell_metres)
  y = corner_of(header, :yllcorner, :yllcenter, cell_metres)
  Frame { columns, rows, south_west: Point { x, y }, cell_metres }
}

fn number_of(header: Map<Key, F64>, key: Key) -> F64 {
  number = header.get(key) else fail Mistake { message: "the header has no {key.name}" }
  if not number.is_finite() { fail Mistake { message: "{key.name} has to be a number" } }
  number
}

fn count_of(header: Map<Key, F64>, key: Key) -> Count {
  number = number_of(header, key)
  if number.to_int() is some(whole) and F64(whole) == number and Count.of(whole) is some(count) {
    return count
  }

  fail Mistake { message: "{key.name} has to be a whole number of cells" }
}

fn corner_of(header: Map<Key, F64>, corner: Key, center: Key, cell_metres: F64) -> F64 {
  if not header.has(center) { return number_of(header, corner) }
  if header.has(corner) {
    fail Mistake { message: "the header has both {corner.name} and {center.name}" }
  }

  number_of(header, center) - cell_metres / 2.0
}

// Passes the file to `add` a row at a time. `thousandths_in` gives a row's numbers times 1,000,
// with none for no data.
pub fn write<E>(frame: Frame, thousandths_in: fn(Size) -> List<Size?>, add: fn([u8]) fails E) {
  var text = """
    ncols {frame.columns}
    nrows {frame.rows}
    xllcorner {frame.south_west.x}
    yllcorner {frame.south_west.y}
    cellsize {frame.cell_metres}
    NODATA_value {usual_no_data}

    """
  for row in 0..frame.rows {
    for column, thousandths in thousandths_in(row) {
      match thousandths {
        none => text.add(no_data_word)
        some(0) => text.push('0')
        some(n) => notation.add_decimal(edit text, n)
      }

      text.push(if column + 1 < frame.columns { ' ' } else { '\n' })
    }

    add(text)
    text.clear()
  }
}
