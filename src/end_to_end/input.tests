// Reading the files and the options, and refusing their mistakes.
import server/scenarios { CommandResult, run_command, write_file }
import ../main { saved_results, with_program, write_old_results }
import ./districts { basin, field, two_ways_home }
import ./harness { District, Names, expect_refusal, grid, grid_header }

test "bad input is refused before anything is written" with scenarios {
  with_program(() => {
    write_file("late.csv", "hour,level\n0,2\n0,3\n")
    expect_refusal(basin.run(names: Names { river: "x" }), "\"x\": no such file or folder")
    expect_refusal(
      basin.run(names: Names { river: "late.csv" }),
      "late.csv, line 3: hour has to be later than the one before",
    )
    expect_refusal(
      District { ..basin, breach: "-50,140,50,160" }.run(),
      "--breach: it's outside the map",
    )
    expect_refusal(
      basin.run("--hours 6.1"),
      "--hours: must be more than 0, and no later than the river's last reading",
    )
    expect_refusal(basin.run("--under 0"), "--under: must be from 0.001 to 9000 m (see --help)")
  })
}

// Home is on the low northern row, and its shelter is on the high one.
const two_rows = District {
  ground: grid("1 1 1\n9 9 9\n"),
  places: "name,kind,x,y\nHome,village,150,150\nSchool,shelter,150,50\n",
}

test "a grid whose ncols and nrows look swapped is refused" with scenarios {
  with_program(() => {
    expect_refusal(
      District { ..two_rows, ground: grid_header(2, 3) + "1 1 1\n9 9 9\n" }.run(),
      "ground.asc: ncols and nrows look swapped, since its values are in 2 lines of 3",
    )

    write_file("rough.asc", grid_header(3, 2) + "0.03 0.1\n0.03 0.1\n\n0.03 0.1\n")
    expect_refusal(
      two_rows.run("--roughness-map rough.asc"),
      "rough.asc: ncols and nrows look swapped, since its values are in 3 lines of 2",
    )
  })
}

test "a grid whose lines aren't broken at the ends of its rows is read" with scenarios {
  with_program(() => {
    district = District { ..two_rows, ground: grid_header(3, 2) + "1 1 1 9\n9 9\n" }
    stdout = """
      In 2:00 hours, 0.03 km² went under, to at most 2.12 m.

      Water                    m³    units
      entered              70,238  702,379
      remains              60,000  600,000
      left by the breach   10,238  102,379
      left over the edges       0        0

      Village  Cut off  Under  Deepest  Route back  Last road
      Home        0:01   0:01   2.07 m           -  Lane (Home to School)

      Road  From  To      Impassable  Under  Deepest
      Lane  Home  School        0:01   0:01   2.07 m

      """
    expect district.run() == CommandResult { stdout }
  })
}

test "a second breach is refused, and doesn't replace the one that floods a village"
    with scenarios {
  with_program(() => {
    district = District {
      ground: grid("1 1 9 9 1 1\n".repeat(3)),
      places: "name,kind,x,y,people\nHome,village,150,150,100\nSchool,shelter,250,150,",
    }

    expect_refusal(
      district.run("--walk 3 --breach 550,140,550,160"),
      "--breach was given twice (see --help)",
    )
    expect_refusal(district.run("--sill 1"), "--sill was given twice (see --help)")
  })
}

test "every option that's given two values is refused, before anything is written or removed"
    with scenarios {
  with_program(() => {
    basin.write_files()
    write_old_results()
    more = "--thickness 9 --roughness 1 --roughness-map n.asc --hours 1 --under 1 --impassable 1"
    arguments = basin.arguments("{more} --walk 3")
    for pair in arguments.words().list().chunks(2) {
      (option, value) = (pair[0], pair[1])
      stderr = "floodmap: {option} was given twice (see --help)\n"
      for again in ["{option} {value}", "{option}={value}5"] {
        expect run_command("{arguments} {again}") == CommandResult { exit_code: 2, stderr }
      }
    }

    expect saved_results().all(text => text == "old\n")
  })
}

test "--open-edge may be repeated, and so may --together, which has no value to lose"
    with scenarios {
  with_program(() => {
    once = "--hours 1 --walk 3 --together --open-edge south"
    result = two_ways_home.run(once)
    expect result.exit_code == 0
    expect two_ways_home.run("{once} --together --open-edge south") == result
  })
}

test "names may be in Bangla, and columns in any order and any case" with scenarios {
  with_program(() => {
    district = District {
      ground: grid("""
        1 1 1 1 -9999 9
        1 1 1 1 1     9
        1 1 1 1 1     9
        """),
      places: "Y, X, Kind, Name\n250,350,Village,চরপাড়া\n250,550,shelter,School\n",
      roads: "name,from,to,level\nBridge,চরপাড়া,School,4\n",
    }

    stdout = """
      In 2:00 hours, 0.14 km² went under, to at most 2.05 m.

      Water                     m³      units
      entered              292,165  2,921,647
      remains              280,000  2,800,004
      left by the breach    12,164    121,643
      left over the edges        0          0

      Village  Cut off  Under  Deepest  Route back  Last road
      চরপাড়া         -   0:07   2.04 m           -

      Road    From    To      Impassable  Under  Deepest
      Bridge  চরপাড়া  School           -      -   0.00 m

      """
    stderr =
      "floodmap: Bridge (চরপাড়া to School) is taken to stay dry where the ground has no data\n"
    expect district.run() == CommandResult { stdout, stderr }
  })
}

test "a name isn't found if one of its letters is typed in another way" with scenarios {
  with_program(() => {
    (one_way, other_way) = ("ন\u{9df}া", "ন\u{9af}\u{9bc}া")
    places = "name,kind,x,y\n{one_way},village,250,150\nSchool,shelter,550,150\n"
    roads = "name,from,to\nLane,{other_way},School\n"
    expect_refusal(
      District { ..field, places, roads }.run(),
      "roads.csv, line 2: there's no place called \"{other_way}\"",
    )
  })
}

test "a misspelled optional column is refused" with scenarios {
  with_program(() => {
    roads = "name,from,to,levle\nLane,Home,School,4\n"
    expect_refusal(
      District { ..field, roads }.run(),
      "roads.csv, line 1: there's an unknown column, \"levle\"",
    )
  })
}
