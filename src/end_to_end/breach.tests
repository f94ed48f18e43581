// The gap in the embankment: what it cuts, the warnings about it, and the water in its own cells.
import server/scenarios { CommandResult }
import ../main { with_program }
import ./districts { basin, field }
import ./harness { District, grid, grid_rows }

const no_water = "floodmap: no water got past the breach. Check its place and its sill against the river's levels\n"

const on_open_edge =
  "floodmap: the breach is on an open edge, so much of its water runs straight off the map\n"

const blocked = "floodmap: part of the breach is blocked by high ground. Check --thickness\n"
const both_sides = "floodmap: the breach has ground on both sides. Mark the river as no data, and check --thickness\n"

test "a breach that floods nothing gets a warning" with scenarios {
  with_program(() => {
    result = District { ..basin, sill: "3" }.run()
    expect result.exit_code == 0 and result.stderr.contains("no water got past the breach")
  })
}

test "a breach that drains straight off the map gets a warning" with scenarios {
  with_program(() => {
    expect basin.run("--hours 1 --open-edge west").stderr.contains("the breach is on an open edge")
    expect basin.run("--hours 1 --open-edge south").stderr == ""
  })
}

test "a river that's level with the sill lets nothing in, and the report shows dry land"
    with scenarios {
  with_program(() => {
    stdout = """
      In 2:00 hours, 0.00 km² went under, to at most 0.00 m.

      Water                m³  units
      entered               0      0
      remains               0      0
      left by the breach    0      0
      left over the edges   0      0

      Village  Cut off  Under  Deepest  Route back  Last road
      Home           -      -   0.00 m           -

      Road  From  To      Impassable  Under  Deepest
      Lane  Home  School           -      -   0.00 m

      """
    expect District { ..field, sill: "3" }.run() == CommandResult { stdout, stderr: no_water }
  })
}

test "water that runs off the map beside the breach is in the account" with scenarios {
  with_program(() => {
    stdout = """
      In 2:00 hours, 0.15 km² went under, to at most 0.51 m.

      Water                     m³      units
      entered              694,415  6,944,148
      remains               64,092    640,916
      left by the breach         0          0
      left over the edges  630,323  6,303,232

      Village  Cut off  Under  Deepest  Route back  Last road
      Home        0:20   0:04   0.43 m           -  Lane (Home to School)

      Road  From  To      Impassable  Under  Deepest
      Lane  Home  School        0:20   0:04   0.43 m

      """
    expect field.run("--open-edge west") == CommandResult { stdout, stderr: on_open_edge }
  })
}

// The embankment is 200 m thick, and runs from the south-west to the north-east.
test "a narrow breach lets the river through a slanted embankment" with scenarios {
  with_program(() => {
    slanted = District {
      ground: grid("""
        -9999 -9999 9 9 9
        -9999 9     9 9 1
        9     9     9 1 1
        """),
      river: basin.river,
      places: "name,kind,x,y\nHome,village,350,50\nSchool,shelter,450,50\n",
      breach: "230,130,270,170",
    }

    expect slanted.run("--thickness 200").stderr
      == "floodmap: the shelter School goes under at 0:05\n"
    expect not grid_rows("arrival.asc")[2].ends_with("-9999")
  })
}

// The embankment is 40 m thick in the north, and 60 m thick elsewhere.
const thick_bank = District {
  ground: grid(
    values: """
      -9999 9 9 5 5 5 5 5
      -9999 9 9 9 5 5 5 5
      -9999 9 9 9 5 5 5 5
      -9999 9 9 9 5 5 5 9
      """,
    cell_metres: 20,
  ),
  river: "hour,level\n0,7\n0.5,7\n",
  places: "name,kind,x,y\nHome,village,110,10\nSchool,shelter,150,10\n",
  breach: "50,1,50,79",
  sill: "5.5",
}

test "a breach that's narrowed by too small a --thickness gets a warning" with scenarios {
  with_program(() => {
    stdout = """
      In 0:30 hours, 0.01 km² went under, to at most 1.50 m.

      Water                     m³       units
      entered              114,629  28,657,304
      remains                8,094   2,023,556
      left by the breach         0           0
      left over the edges  106,535  26,633,748

      Village  Cut off  Under  Deepest  Route back  Last road
      Home        0:01   0:00   0.86 m           -  Lane (Home to School)

      Road  From  To      Impassable  Under  Deepest
      Lane  Home  School        0:01   0:00   0.86 m

      """
    expect thick_bank.run("--open-edge east {each("--thickness 20", "")}")
      == CommandResult { stdout, stderr: blocked + both_sides }
  })
}

test "a breach that cuts the whole embankment gets no warning" with scenarios {
  with_program(() => {
    stdout = """
      In 0:30 hours, 0.01 km² went under, to at most 1.89 m.

      Water                     m³       units
      entered              370,532  92,632,960
      remains               17,454   4,363,409
      left by the breach         0           0
      left over the edges  353,078  88,269,551

      Village  Cut off  Under  Deepest  Route back  Last road
      Home        0:00   0:00   1.81 m           -  Lane (Home to School)

      Road  From  To      Impassable  Under  Deepest
      Lane  Home  School        0:00   0:00   1.81 m

      """
    expect thick_bank.run("--open-edge east --thickness 60") == CommandResult { stdout }
  })
}

test "a blocked breach's warning comes after an open edge's, and is left out if no water got past"
    with scenarios {
  with_program(() => {
    expect thick_bank.run("--open-edge east --open-edge north").stderr
      == on_open_edge + blocked + both_sides
    expect District { ..thick_bank, sill: "7" }.run("--open-edge east").stderr
      == no_water + both_sides
  })
}

test "a river that isn't marked as no data gets a warning" with scenarios {
  with_program(() => {
    district = District {
      ground: grid("0 9 4 4 4 4 9\n".repeat(4)),
      river: "hour,level\n0,6\n2,6\n",
      places: "name,kind,x,y,people\nHome,village,450,350,100\nSchool,shelter,650,350,",
      breach: "150,330,150,370",
      sill: "4",
    }

    stdout = """
      In 2:00 hours, 0.21 km² went under, to at most 1.44 m.

      Water                       m³       units
      entered              1,388,901  13,889,005
      remains                125,280   1,252,799
      left by the breach           0           0
      left over the edges  1,263,621  12,636,206

      Village  Cut off  Under  Deepest  Route back  Last road
      Home        0:08   0:04   0.49 m           -  Lane (Home to School)

      Road  From  To      Impassable  Under  Deepest
      Lane  Home  School        0:08   0:04   0.49 m

      """
    expect district.run("--open-edge south --open-edge east --open-edge south")
      == CommandResult { stdout, stderr: both_sides }
  })
}

test "a breach that only floods the river's side of a thick embankment gets a warning"
    with scenarios {
  with_program(() => {
    district = District {
      ground: grid("1 9 9 1 1 1 9\n".repeat(3)),
      places: "name,kind,x,y,people\nHome,village,450,150,100\nSchool,shelter,650,150,",
      breach: "150,140,150,160",
    }

    stdout = """
      In 2:00 hours, 0.04 km² went under, to at most 2.09 m.

      Water                    m³    units
      entered              91,702  917,017
      remains              80,000  800,000
      left by the breach   11,702  117,017
      left over the edges       0        0

      Village  Cut off  Under  Deepest  Route back  Last road
      Home           -      -   0.00 m           -

      Road  From  To      Impassable  Under  Deepest
      Lane  Home  School           -      -   0.00 m

      """
    expect district.run() == CommandResult { stdout, stderr: both_sides }
  })
}

// Ghat and all of Lane are in the breach's cell. The flood surges back into that within a step, and
// the river takes the surge away again.
const ghat = District {
  ground: grid("1 1 1 9"),
  river: "hour,level\n0,5\n2,5\n",
  places: """
    name,kind,x,y,people
    Ghat,village,50,50,10
    Steps,junction,60,50,
    School,shelter,350,50,
    """,
  roads: "name,from,to\nLane,Ghat,Steps\nPath,Steps,School",
  breach: "50,10,50,90",
}

test "a cell of the breach is as deep for a village and the map as for a road" with scenarios {
  with_program(() => {
    stdout = """
      In 2:00 hours, 0.03 km² went under, to at most 4.99 m.

      Water                     m³      units
      entered              202,646  2,026,461
      remains              120,000  1,200,000
      left by the breach    82,646    826,461
      left over the edges        0          0

      Village  Cut off  Under  Deepest  Route back  Last road
      Ghat        0:00   0:00   4.00 m           -  Lane (Ghat to Steps)

      Road  From   To      Impassable  Under  Deepest
      Lane  Ghat   Steps   washed out   0:00   4.00 m
      Path  Steps  School  washed out   0:00   4.99 m

      """
    expect ghat.run() == CommandResult { stdout }
    expect grid_rows("depth.asc")[0].starts_with("4.000 ")
  })
}

test "a cell of the breach only goes under if a road there does" with scenarios {
  with_program(() => {
    stdout = ghat.run("--under 4.2").stdout
    expect stdout.contains("Lane  Ghat   Steps   washed out      -   4.00 m")
    expect stdout.contains("Ghat        0:00      -   4.00 m")
    expect stdout.starts_with("In 2:00 hours, 0.02 km² went under")
    expect grid_rows("arrival.asc")[0].starts_with("-9999 ")
  })
}
