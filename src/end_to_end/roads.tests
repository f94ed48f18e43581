// When roads close and open again, and when that cuts a village off.
import server/scenarios { CommandResult }
import ../main { with_program }
import ./districts { basin, field }
import ./harness { District, line_for }

test "a route only counts as back if it's still open at the end" with scenarios {
  with_program(() => {
    tidal = District { ..basin, river: "hour,level\n0,2\n3,3\n6,3\n7,0\n12,0\n13,3\n18,3\n" }
    expect line_for("Lowpara", tidal.run("--hours 12"))
      == "Lowpara 2:24 0:04 2.51 m 6:04 Causeway (Lowpara to School)"
    expect line_for("Lowpara", tidal.run()).ends_with(" m - Causeway (Lowpara to School)")
  })
}

test "--impassable sets the depth that closes a road" with scenarios {
  with_program(() => {
    expect line_for("Lowpara", basin.run("--impassable 0.6")) == "Lowpara - 0:04 2.51 m -"
  })
}

// The path is on the ridge, but it passes the corner of the low cell to the west of the school.
test "a village is cut off at the same time, whichever end of its road is named first"
    with scenarios {
  with_program(() => {
    places = "name,kind,x,y\nHome,village,350,150\nSchool,shelter,450,50\n"
    roads = "name,from,to\nPath,{each("Home,School", "School,Home")}\n"
    expect line_for("Home", District { ..basin, places, roads }.run()).starts_with("Home 0:54 ")
  })
}

test "a road along the embankment is washed out by the breach" with scenarios {
  with_program(() => {
    roads = "name,from,to,level,via\nBank,Island,School,9,50 250; 50 50\n"
    result = District { ..basin, roads }.run()
    expect line_for("Bank", result) == "Bank Island School washed out - 0.00 m"
    expect line_for("Island", result) == "Island 0:00 0:05 2.00 m - Bank (Island to School)"
    expect result.stderr
      == "floodmap: Bank (Island to School) is taken to stay dry where the ground has no data\n"
  })
}

// The only road runs through the column that's next to the embankment.
const bank_road = District { ..basin, roads: "name,from,to,level\nBank,Island,Lowpara,9\n" }

test "--thickness lets the breach take a road that's beside its line" with scenarios {
  with_program(() => {
    expect line_for("Bank", bank_road.run("--hours 1")) == "Bank Island Lowpara - - 0.00 m"
    expect line_for("Bank", bank_road.run("--hours 1 --thickness 200"))
      == "Bank Island Lowpara washed out - 0.00 m"
  })
}

// The breach's line is at x = 10, so 100 m of thickness ends 40 m short of the road's cells.
test "a breach doesn't take a road that's beyond its thickness" with scenarios {
  with_program(() => {
    result = District { ..bank_road, breach: "10,140,10,160" }.run("--thickness 100")
    expect result.stdout.contains("Bank") and not result.stdout.contains("washed out")
  })
}

// The river rises over two causeways that are just alike, and then falls again.
const twin_causeways = District {
  ..field,
  river: "hour,level\n0,2\n3,3\n6,3\n9,2\n12,2\n",
  roads: """
    name,from,to,level
    Causeway,Home,School,2.5
    Twin,Home,School,2.5
    Lane,Home,School,
    """,
}

test "of two roads that close in the same step, the later in the file is the last road"
    with scenarios {
  with_program(() => {
    stdout = """
      In 12:00 hours, 0.15 km² went under, to at most 2.01 m.

      Water                     m³      units
      entered              305,436  3,054,357
      remains              150,000  1,500,001
      left by the breach   155,436  1,554,356
      left over the edges        0          0

      Village  Cut off  Under  Deepest  Route back  Last road
      Home        2:24   0:07   2.00 m        6:36  Twin (Home to School)

      Road      From  To      Impassable  Under  Deepest
      Lane      Home  School        0:19   0:07   2.01 m
      Causeway  Home  School        2:24   1:48   0.51 m
      Twin      Home  School        2:24   1:48   0.51 m

      """
    expect twin_causeways.run() == CommandResult { stdout }
  })
}

test "a road closes before it goes under, if --impassable is less than --under" with scenarios {
  with_program(() => {
    stdout = """
      In 12:00 hours, 0.15 km² went under, to at most 2.01 m.

      Water                     m³      units
      entered              305,436  3,054,357
      remains              150,000  1,500,001
      left by the breach   155,436  1,554,356
      left over the edges        0          0

      Village  Cut off  Under  Deepest  Route back  Last road
      Home        1:48   1:29   2.00 m        7:12  Twin (Home to School)

      Road      From  To      Impassable  Under  Deepest
      Lane      Home  School        0:07   1:28   2.01 m
      Causeway  Home  School        1:48      -   0.51 m
      Twin      Home  School        1:48      -   0.51 m

      """
    expect twin_causeways.run("--under 1.5 --impassable 0.1") == CommandResult { stdout }
  })
}
