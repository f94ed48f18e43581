// Reads the planner's CSV files. Columns are found by name, and spaces around a cell are ignored.
import csv
import ./mistake { Mistake }
import ./units { Level }

pub type Row { pub readonly line: Int, cells: Map<Text, Text> }

// Returns the rows below the header. A column that isn't listed is refused, since it may be a
// misspelling of an optional one.
pub fn rows(text: Str, required: [Str], optional: [Str] = []) -> List<Row> {
  {
    var reader = csv.named_reader(text, ',')
    reader.rename_columns(name => name.trim().lower_ascii())
    for name in required {
      if not reader.names.any(each => each == name) {
        fail Mistake.on(reader.line, "there's no column called {name}")
      }
    }

    for name in reader.names {
      if not required.has(name) and not optional.has(name) {
        fail Mistake.on(reader.line, "there's an unknown column, \"{name}\"")
      }
    }

    var found = List<Row>()
    while reader.next() {
      var cells = Map<Text, Text>()
      for i, name in reader.names { cells[name] = reader.row[i].trim() }
      found.push(Row { line: reader.line, cells })
    }

    found
  } catch csv.ParseError(e) {
    fail Mistake.on(e.line, "{e.kind.message()}")
  }
}

// An optional column that the file lacks reads as blank.
pub fn Row.text(self, column: Str) -> Str { @cells.get(column) else "" }

pub fn Row.mistake(self, take message: Text) -> Mistake { Mistake.on(@line, message) }

pub fn Row.number(self, column: Str) -> F64 {
  if @text(column).to_float() is some(number) and number.is_finite() { return number }
  fail @mistake("{column} has to be a number, but it's \"{@text(column)}\"")
}

pub fn Row.level(self, column: Str) -> Level {
  units.level_of(@number(column)) else fail @mistake("{column} has to be {units.level_range}")
}

test "columns may come in any order, as a spreadsheet saves them" {
  [row] = rows("\u{feff}Y, X\r\n\r\n2, 1.5\r\n", ["x", "y"], ["z"]) else panic("there's one row")
  expect row.line == 3
    and row.number("x") == 1.5
    and row.level("y") == 200_000
    and row.text("z") == ""
}

expect rows("", ["x"]) fails Mistake { line: 1, message: "there's no column called x" }

expect rows("x,zz\n", ["x"], ["z"]) fails Mistake {
  line: 1,
  message: "there's an unknown column, \"zz\"",
}

expect rows("x\n1\n1,2\n", ["x"]) fails Mistake { line: 3, .. }
expect rows("x\nNaN\n", ["x"])[0].number("x") fails Mistake { line: 2, .. }

test "a mistake in the header has its line, below any blank ones" {
  expect rows("\n\n{each("y", "x,zz", "x,X")}\n", ["x"]) fails Mistake { line: 3, .. }
}
