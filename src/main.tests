// These tests run the real main on a simulated machine.
import server/scenarios { CommandResult, read_file, run_command, write_file }

const header = "ncols 5\nnrows 3\nxllcorner 0\nyllcorner 0\ncellsize 100\n"

// The embankment is the west column. The hollow in the north-east is behind ground that's higher
// than the river.
const ground = header + """
  -9999 1   1.5 5 0
  -9999 1   1.5 5 5
  -9999 0.5 1.5 2 4
  """

const basic = "--ground ground.asc --river river.csv --breach 50,140,50,160 --sill 1 --out out"

fn with_tool(scene: fn()) {
  files: List<(Str, [u8])> = [("ground.asc", ground), ("river.csv", "hour,level\n0,2\n3,3\n6,3\n")]
  scenarios.run(main, autostart: false, files: files, scene)
}

fn grid_rows(name: Str) -> List<Text> {
  text = read_file("out/{name}") else panic("the run wrote {name}")
  text.lines()[6..].map(line => Text(line))
}

fn expect_refusal(arguments: Str, message: Str) {
  expect run_command(arguments) == CommandResult { exit_code: 2, stderr: "floodmap: {message}\n" }
  expect read_file("out/depth.asc") is none
}

// Filled to 3 m, the eight cells that the river can reach hold 14 m between them.
test "a small basin fills to the river's level, and is mapped" with scenarios {
  with_tool(() => {
    stdout = """
      In 6:00 hours, 0.08 km² went under, to at most 2.50 m.

      Water                     m³      units
      entered              140,516  1,405,161
      remains              140,000  1,400,000
      left by the breach       516      5,161
      left over the edges        0          0

      """
    expect run_command(basic) == CommandResult { stdout }
    expect grid_rows("depth.asc")
      == ["-9999 2.004 1.505 0 0", "2.006 2.003 1.505 0 0", "-9999 2.504 1.505 1.008 0"]
    expect grid_rows("arrival.asc") == [
      "-9999 0.091 0.300 -9999 -9999",
      "0.011 0.039 0.290 -9999 -9999",
      "-9999 0.071 0.297 0.624 -9999",
    ]
  })
}

fn arrival_hour(arguments: Str) -> F64? {
  expect run_command("{basic} {arguments}").exit_code == 0
  hour = grid_rows("arrival.asc")[0].words().list()[2].to_float()
  if hour == -9999.0 { none } else { hour }
}

test "rough ground slows the flood, whether it's given by a number or a map" with scenarios {
  with_tool(() => {
    write_file("rough.asc", header + "1 ".repeat(15))
    write_file("blank.asc", header + "-9999 ".repeat(15))
    rough = arrival_hour("--roughness 1")
    expect (arrival_hour(""), rough) is (some(sooner), some(later)) and sooner < later
    expect arrival_hour("--roughness-map rough.asc") == rough
    expect arrival_hour("--roughness-map blank.asc --roughness 1") == rough
  })
}

test "--under sets the depth that counts as arrival, and --open-edge drains the map"
    with scenarios {
  with_tool(() => {
    expect arrival_hour("--under 1.6") is none
    expect arrival_hour("--hours 1 --open-edge south --open-edge north") is none
  })
}

test "a breach that floods nothing gets a warning" with scenarios {
  with_tool(() => {
    result = run_command(basic.replace("--sill 1", "--sill 3"))
    expect result.exit_code == 0 and result.stderr.contains("no water got past the breach")
  })
}

test "bad input is refused before anything is written" with scenarios {
  with_tool(() => {
    write_file("late.csv", "hour,level\n0,2\n0,3\n")
    expect_refusal(basic.replace("river.csv", "x"), "\"x\": no such file or folder")
    expect_refusal(
      basic.replace("river.csv", "late.csv"),
      "late.csv, line 3: hour has to be later than the one before",
    )
    expect_refusal(basic.replace("50,140", "-50,140"), "--breach: it's outside the map")
    expect_refusal(
      "{basic} --hours 6.1",
      "--hours: must be more than 0, and no later than the river's last reading",
    )
    expect_refusal("{basic} --under 0", "--under: must be from 0.001 to 9000 m (see --help)")
  })
}

test "an input is never overwritten" with scenarios {
  with_tool(() => {
    write_file("depth.asc", ground)
    arguments = basic.replace("ground.asc", "depth.asc").replace("--out out", "--out .")
    expect_refusal(arguments, "--out: its depth.asc is one of the inputs")
    expect read_file("depth.asc") == ground
  })
}

test "a folder that can't be made is an error" with scenarios {
  with_tool(() => {
    expect run_command(basic.replace("--out out", "--out river.csv"))
      == CommandResult { exit_code: 3, stderr: "floodmap: \"river.csv\": it isn't a folder\n" }
  })
}
