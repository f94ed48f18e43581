// The tests in this folder run the real main on a simulated machine. Each file has one topic. A
// case is a District, often one of districts.tests with a field or two changed.
import server/scenarios { CommandResult, read_file, run_command, write_file }

// What a planner gives the program: the text of the four files, and the breach.
pub data District {
  ground: Text,
  river: Text = "hour,level\n0,3\n2,3\n",
  places: Text,
  roads: Text = "name,from,to\nLane,Home,School\n",
  breach: Text = "50,140,50,160",
  sill: Text = "1",
}

// The names on the command line. A district's files are always written under these defaults.
pub data Names {
  ground: Text = "ground.asc",
  river: Text = "river.csv",
  places: Text = "places.csv",
  roads: Text = "roads.csv",
  out: Text = "out",
}

pub fn grid_header(columns: Int, rows: Int, cell_metres: Int = 100) -> Text {
  "ncols {columns}\nnrows {rows}\nxllcorner 0\nyllcorner 0\ncellsize {cell_metres}\n"
}

// A grid that has a row for each line of `values`.
pub fn grid(values: Str, cell_metres: Int = 100) -> Text {
  rows = values.lines()
  grid_header(rows[0].words().count(), rows.size, cell_metres) + values
}

pub fn District.write_files(self) {
  names = Names {}
  write_file(names.ground, @ground)
  write_file(names.river, @river)
  write_file(names.places, @places)
  write_file(names.roads, @roads)
}

pub fn District.arguments(self, options: Str = "", names: Names = Names {}) -> Text {
  "--ground {names.ground} --river {names.river} --places {names.places} --roads {names.roads}"
    + " --breach {@breach} --sill {@sill} --out {names.out} {options}"
}

pub fn District.run(self, options: Str = "", names: Names = Names {}) -> CommandResult {
  @write_files()
  run_command(@arguments(options, names))
}

// The values in a grid that the last run saved.
pub fn grid_rows(name: Str) -> List<Text> {
  text = read_file("out/{name}") else panic("the run wrote {name}")
  text.lines()[6..].map(line => Text(line))
}

// The words of the report's first line that begins with `name`.
pub fn line_for(name: Str, result: CommandResult) -> Text {
  line = result.stdout.lines().first_where(line => line.starts_with(name))
    else panic("{name} is in the report")
  line.words().list().join(" ")
}

pub fn expect_refusal(result: CommandResult, message: Str) {
  expect result == CommandResult { exit_code: 2, stderr: "floodmap: {message}\n" }
  expect read_file("out/depth.asc") is none
}

pub const plan_header = "\u{feff}village,people,leave_by_minute,walk_minutes,shelter,route\r\n"
