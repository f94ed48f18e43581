// How the water spreads, and how the report, the grids, the pictures and the CSV files show it.
import server/scenarios { CommandResult, read_file, write_file }
import ../main { with_program }
import ./districts { basin, field }
import ./harness { District, grid, grid_header, grid_rows }

// Filled to 3 m, the eight cells that the river can reach hold 14 m between them. The causeway
// goes under at 2.6 m and closes at 2.8 m, which the river reaches at 1:48 and 2:24.
test "a small basin fills to the river's level, and is mapped" with scenarios {
  with_program(() => {
    stdout = """
      In 6:00 hours, 0.08 km² went under, to at most 2.51 m.

      Water                     m³      units
      entered              142,150  1,421,504
      remains              140,000  1,400,000
      left by the breach     2,150     21,504
      left over the edges        0          0

      Village  Cut off  Under  Deepest  Route back  Last road
      Island      0:00   0:05   2.00 m           -  it never had a route
      Lowpara     2:24   0:04   2.51 m           -  Causeway (Lowpara to School)
      Hollow         -      -   0.00 m           -
      Bazar          -      -   0.00 m           -

      Road        From     To      Impassable  Under  Deepest
      Field path  Lowpara  Bazar         0:05   0:02   2.51 m
      Causeway    Lowpara  School        2:24   1:48   0.51 m
      Ridge path  Hollow   School           -      -   0.00 m
      Bazar road  Bazar    School           -      -   0.00 m

      """
    expect basin.run() == CommandResult { stdout }
    expect grid_rows("depth.asc")
      == ["-9999 2.005 1.506 0 0", "2.000 2.004 1.506 0 0", "-9999 2.506 1.507 1.009 0"]
    expect grid_rows("arrival.asc") == [
      "-9999 0.091 0.300 -9999 -9999",
      "0.011 0.039 0.290 -9999 -9999",
      "-9999 0.071 0.297 0.566 -9999",
    ]
  })
}

// When the water gets to the middle of the basin's north edge.
fn arrival_hour(options: Str) -> F64? {
  expect basin.run(options).exit_code == 0
  hour = grid_rows("arrival.asc")[0].words().list()[2].to_float()
  if hour == -9999.0 { none } else { hour }
}

test "rough ground slows the flood, whether it's given by a number or a map" with scenarios {
  with_program(() => {
    write_file("rough.asc", grid_header(5, 3) + "1 ".repeat(15))
    write_file("blank.asc", grid_header(5, 3) + "-9999 ".repeat(15))
    rough = arrival_hour("--roughness 1")
    expect (arrival_hour(""), rough) is (some(sooner), some(later)) and sooner < later
    expect arrival_hour("--roughness-map rough.asc") == rough
    expect arrival_hour("--roughness-map blank.asc --roughness 1") == rough
  })
}

test "--under sets the depth that counts as arrival, and --open-edge drains the map"
    with scenarios {
  with_program(() => {
    expect arrival_hour("--under 1.6") is none
    expect arrival_hour("--hours 1 --open-edge south --open-edge north") is none
  })
}

test "the times are saved for a spreadsheet" with scenarios {
  with_program(() => {
    expect basin.run().exit_code == 0
    expect read_file("out/village-times.csv")?.replace("\r\n", "|")
      == "\u{feff}village,cut_off_hour,under_hour,deepest_m,route_back_hour,last_road"
        + "|Island,0.000,0.091,2.005,,it never had a route"
        + "|Lowpara,2.405,0.071,2.506,,Causeway (Lowpara to School)"
        + "|Hollow,,,0.000,,|Bazar,,,0.000,,|"
    expect read_file("out/road-times.csv")?.replace("\r\n", "|")
      == "\u{feff}road,from,to,impassable_hour,under_hour,deepest_m,washed_out"
        + "|Field path,Lowpara,Bazar,0.098,0.039,2.506,no|Causeway,Lowpara,School,2.405,1.805,0.509,no"
        + "|Ridge path,Hollow,School,,,0.000,no|Bazar road,Bazar,School,,,0.000,no|"
  })
}

test "the pictures shade each cell by its band, and mark who is cut off" with scenarios {
  with_program(() => {
    places = """
      name,kind,x,y
      Hollow,village,450,250
      Lowpara,village,150,50
      <Island & Co>,village,150,250
      Bazar,village,350,150
      School,shelter,450,50
      """
    expect District { ..basin, places }.run().exit_code == 0
    depth = read_file("out/depth.svg") else panic("the run wrote depth.svg")
    arrival = read_file("out/arrival.svg") else panic("the run wrote arrival.svg")

    // These are the cells that got 1 to 2 m deep, and those that went under within an hour.
    expect depth.contains("fill='#3580c0' d='M2 0h1v1h-1zM0 1h1v1h-1zM2 1h1v1h-1zM2 2h2v1h-2z'")
    expect arrival.contains("fill='#54308c' d='M1 0h2v1h-2zM0 1h3v1h-3zM1 2h3v1h-3z'")

    expect depth.contains("<circle cx='308' cy='528' r='6' fill='#d7191c'")
    expect depth.contains(">Lowpara, cut off 2:24<") and depth.contains(">Bazar<")
    expect depth.contains(">&lt;Island &amp; Co&gt;, cut off 0:00<")
    expect depth.contains("points='308,528 884,528' fill='none' stroke='#d7191c'")
    expect depth.contains("points='884,144 884,528' fill='none' stroke='#222222'")
  })
}

test "--roughness fills the holes in a roughness map, which may be placed by its center"
    with scenarios {
  with_program(() => {
    header = "ncols 6\nnrows 3\nxllcenter 50\nyllcenter 50\ncellsize 100\nNODATA_value -1\n"
    write_file("n.asc", header + "0.02 0.02 -1 -1 -1 -1\n".repeat(3))
    stdout = """
      In 2:00 hours, 0.15 km² went under, to at most 2.03 m.

      Water                     m³      units
      entered              305,922  3,059,220
      remains              299,998  2,999,983
      left by the breach     5,924     59,237
      left over the edges        0          0

      Village  Cut off  Under  Deepest  Route back  Last road
      Home        0:08   0:05   2.02 m           -  Lane (Home to School)

      Road  From  To      Impassable  Under  Deepest
      Lane  Home  School        0:08   0:05   2.03 m

      """
    expect field.run("--roughness-map n.asc --roughness 0.3") == CommandResult { stdout }
  })
}

test "--open-edge does nothing where that edge's cells have no data" with scenarios {
  with_program(() => {
    rimmed = District {
      ..field,
      ground: grid("-9999 ".repeat(6) + "\n" + "1 1 1 1 1 9\n".repeat(3)),
    }

    closed = rimmed.run()
    expect closed.exit_code == 0 and rimmed.run("--open-edge north") == closed
    expect rimmed.run("--open-edge south").stdout != closed.stdout
  })
}
