// These tests run the real main on a simulated machine.
import server/scenarios { CommandResult, main_host, read_file, run_command, write_file }

const header = "ncols 5\nnrows 3\nxllcorner 0\nyllcorner 0\ncellsize 100\n"

// The embankment is the west column. The hollow in the north-east is behind ground that's higher
// than the river.
const ground = header + """
  -9999 1   1.5 5 0
  -9999 1   1.5 5 5
  -9999 0.5 1.5 2 4
  """

const places = """
  name,kind,x,y
  Hollow,village,450,250
  Lowpara,village,150,50
  Island,village,150,250
  Bazar,village,350,150
  School,shelter,450,50
  """

const roads = """
  name,from,to,level,via
  Ridge path,Hollow,School,,
  Causeway,Lowpara,School,2.5,
  Field path,Lowpara,Bazar,,150 150
  Bazar road,Bazar,School,,450 150
  """

const basic = "--ground ground.asc --river river.csv --places places.csv --roads roads.csv"
  + " --breach 50,140,50,160 --sill 1 --out out"

pub fn with_program(scene: fn()) { scenarios.run(main, autostart: false, scene) }

fn with_tool(scene: fn()) {
  files: List<(Str, [u8])> = [
    ("ground.asc", ground),
    ("river.csv", "hour,level\n0,2\n3,3\n6,3\n"),
    ("places.csv", places),
    ("roads.csv", roads),
  ]
  scenarios.run(main, autostart: false, files: files, scene)
}

fn grid_rows(name: Str) -> List<Text> {
  text = read_file("out/{name}") else panic("the run wrote {name}")
  text.lines()[6..].map(line => Text(line))
}

fn expect_refusal(arguments: Str, message: Str) {
  expect run_command(arguments) == CommandResult { exit_code: 2, stderr: "floodmap: {message}\n" }
  expect read_file("out/depth.asc") is none
}

test "bad input is refused before anything is written" with scenarios {
  with_tool(() => {
    write_file("late.csv", "hour,level\n0,2\n0,3\n")
    expect_refusal(basic.replace("river.csv", "x"), "\"x\": no such file or folder")
    expect_refusal(
      basic.replace("river.csv", "late.csv"),
      "late.csv, line 3: hour has to be later than the one before",
    )
    expect_refusal(basic.replace("50,140", "-50,140"), "--breach: it's outside the map")
    expect_refusal(
      "{basic} --hours 6.1",
      "--hours: must be more than 0, and no later than the river's last reading",
    )
    expect_refusal("{basic} --under 0", "--under: must be from 0.001 to 9000 m (see --help)")
  })
}

const small_header = "ncols 3\nnrows 2\nxllcorner 0\nyllcorner 0\ncellsize 100\n"

// Home is on the low northern row of a map with that header, and its shelter is on the high one.
fn write_small_map(heights: Str) {
  write_file("ground.asc", heights)
  write_file("river.csv", "hour,level\n0,3\n2,3\n")
  write_file("places.csv", "name,kind,x,y\nHome,village,150,150\nSchool,shelter,150,50\n")
  write_file("roads.csv", "name,from,to\nLane,Home,School\n")
}

test "a grid whose ncols and nrows look swapped is refused" with scenarios {
  with_tool(() => {
    write_small_map(small_header.replace("3\nnrows 2", "2\nnrows 3") + "1 1 1\n9 9 9\n")
    expect_refusal(
      basic,
      "ground.asc: ncols and nrows look swapped, since its values are in 2 lines of 3",
    )

    write_small_map(small_header + "1 1 1\n9 9 9\n")
    write_file("rough.asc", small_header + "0.03 0.1\n0.03 0.1\n\n0.03 0.1\n")
    expect_refusal(
      "{basic} --roughness-map rough.asc",
      "rough.asc: ncols and nrows look swapped, since its values are in 3 lines of 2",
    )
  })
}

test "a grid whose lines are broken in another way is read" with scenarios {
  with_tool(() => {
    write_small_map(small_header + "1 1 1 9\n9 9\n")
    stdout = """
      In 2:00 hours, 0.03 km² went under, to at most 2.12 m.

      Water                    m³    units
      entered              70,238  702,379
      remains              60,000  600,000
      left by the breach   10,238  102,379
      left over the edges       0        0

      Village  Cut off  Under  Deepest  Route back  Last road
      Home        0:01   0:01   2.07 m           -  Lane (Home to School)

      Road  From  To      Impassable  Under  Deepest
      Lane  Home  School        0:01   0:01   2.07 m

      """
    expect run_command(basic) == CommandResult { stdout }
  })
}

// The text of each of the seven files in the folder `out`, with the plan's last.
pub fn saved_results() -> List<Text?> {
  Output.all.map(output => read_file("out/{output.file_name}"))
}

pub fn write_old_results() {
  for output in Output.all { write_file("out/{output.file_name}", "old\n") }
}

// The rest are the evacuation plan's cases. The land slopes up to the east, which stays dry.
const slope = """
  ncols 6
  nrows 3
  xllcorner 0
  yllcorner 0
  cellsize 500
  1.2 1.4 1.7 2.0 4 5
  1 1.1 1.3 1.6 4 5
  1.3 1.5 1.8 2.2 4 5
  """

fn flood_slope(place_rows: Str, road_rows: Str, options: Str) -> CommandResult {
  write_file("ground.asc", slope)
  write_file("river.csv", "hour,level\n0,3\n12,3\n")
  write_file("places.csv", "name,kind,x,y,people\n{place_rows}")
  write_file("roads.csv", "name,from,to,level,via\n{road_rows}")
  run_command(basic.replace("50,140,50,160", "100,700,100,800") + " {options}")
}

const home_places = """
  Home,village,1750,1250,1200
  Hilltop,village,2750,1250,400
  Bend,junction,1750,250,
  College,shelter,2750,750,
  """

const home_roads = """
  Low lane,Home,College,,1750 750
  High road,Home,Bend,2.4,
  High road,Bend,College,,2750 250
  Hill path,Hilltop,College,,
  """

// Writes a map of 100 m cells with these rows, and a river that stays at 3 m for two hours.
fn write_map(heights: [Str], place_rows: Str, road_rows: Str) {
  size = "ncols {heights[0].words().count()}\nnrows {heights.size}\n"
  write_file("ground.asc", size + "xllcorner 0\nyllcorner 0\ncellsize 100\n" + heights.join("\n"))
  write_file("river.csv", "hour,level\n0,3\n2,3\n")
  write_file("places.csv", "name,kind,x,y,people\n{place_rows}")
  write_file("roads.csv", "name,from,to,level\n{road_rows}")
}

test "a second breach is refused, and doesn't replace the one that floods a village"
    with scenarios {
  with_tool(() => {
    place_rows = "Home,village,150,150,100\nSchool,shelter,250,150,"
    write_map(["1 1 9 9 1 1"; 3], place_rows, "Lane,Home,School,")
    expect_refusal(
      "{basic} --walk 3 --breach 550,140,550,160",
      "--breach was given twice (see --help)",
    )
    expect_refusal("{basic} --sill 1", "--sill was given twice (see --help)")
  })
}

test "so is every option that's given two values, before anything is written or removed"
    with scenarios {
  with_tool(() => {
    write_old_results()
    more = "--thickness 9 --roughness 1 --roughness-map n.asc --hours 1 --under 1 --impassable 1"
    arguments = "{basic} {more} --walk 3"
    for pair in arguments.words().list().chunks(2) {
      (option, value) = (pair[0], pair[1])
      stderr = "floodmap: {option} was given twice (see --help)\n"
      for again in ["{option} {value}", "{option}={value}5"] {
        expect run_command("{arguments} {again}") == CommandResult { exit_code: 2, stderr }
      }
    }

    expect saved_results().all(text => text == "old\n")
  })
}

test "--open-edge may be repeated, and so may --together, which has no value to lose"
    with scenarios {
  with_tool(() => {
    once = "--hours 1 --walk 3 --together --open-edge south"
    result = flood_slope(home_places, home_roads, once)
    expect result.exit_code == 0
    expect flood_slope(home_places, home_roads, "{once} --together --open-edge south") == result
  })
}
