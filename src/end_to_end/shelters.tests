// Shelters that go under, and shelters whose room is 0.
import server/scenarios { CommandResult }
import ../main { with_program }
import ./districts { basin, low_shelter }
import ./harness { District, grid, line_for }

test "a shelter that goes under gets a warning, and still counts" with scenarios {
  with_program(() => {
    stdout = """
      In 2:00 hours, 0.02 km² went under, to at most 2.09 m.

      Water                    m³    units
      entered              45,171  451,706
      remains              40,000  400,000
      left by the breach    5,171   51,706
      left over the edges       0        0

      Village  Cut off  Under  Deepest  Route back  Last road
      Home           -      -   0.00 m           -

      Road      From  To      Impassable  Under  Deepest
      Causeway  Home  School           -      -   0.00 m

      """
    expect low_shelter.run()
      == CommandResult { stdout, stderr: "floodmap: the shelter School goes under at 0:01\n" }
    expect low_shelter.run("--under 2.5").stderr == ""
  })
}

// Bank and Gap are both on the embankment, which has no data, but the breach takes Gap's cell.
test "shelters' warnings come last, in the order of the places file" with scenarios {
  with_program(() => {
    more = "Mosque,shelter,350,50\nBank,shelter,50,250\nGap,shelter,50,150\n"
    roads = "name,from,to\nSteps,Island,Bank\n"
    expect District { ..basin, places: "{basin.places}\n{more}", roads }.run().stderr == """
      floodmap: Steps (Island to Bank) is taken to stay dry where the ground has no data
      floodmap: the shelter Mosque goes under at 0:33
      floodmap: the shelter Gap goes under at 0:00

      """
  })
}

// Home is on the mound in the north, and School is on the high ground in the east.
fn mound(place_rows: Str, road_rows: Str) -> District {
  District {
    ground: grid("""
      1 1 9 1 1 9
      1 1 1 1 1 9
      1 1 1 1 1 9
      """),
    places: "name,kind,x,y,people\n{place_rows}",
    roads: "name,from,to,level\n{road_rows}",
  }
}

const mound_water = """
  In 2:00 hours, 0.14 km² went under, to at most 2.06 m.

  Water                     m³      units
  entered              294,985  2,949,850
  remains              279,991  2,799,907
  left by the breach    14,994    149,943
  left over the edges        0          0


  """

const low_goes_under = "floodmap: the shelter Low goes under at 0:01\n"

test "a road to a shelter whose room is 0 doesn't keep a village from being cut off"
    with scenarios {
  with_program(() => {
    place_rows = "Home,village,250,250,100\nSchool,shelter,550,150,\nLow,shelter,150,150,0"
    district = mound(place_rows, "Lane,Home,School,\nDike,Home,Low,4")
    stdout = mound_water + """
      Village  Cut off  Under  Deepest  Route back  Last road
      Home        0:10      -   0.00 m           -  Lane (Home to School)

      Road  From  To      Impassable  Under  Deepest
      Lane  Home  School        0:10   0:06   2.06 m
      Dike  Home  Low              -      -   0.00 m

      Village  People  Leave by  Walk  Shelter  Route
      Home        100      0:03  0:07  School   Lane

      Shelter  Room  People  Under
      School      -     100      -
      Low         0       0   0:01

      """
    expect district.run("--walk 3") == CommandResult { stdout, stderr: low_goes_under }
  })
}

test "a shelter whose room is 0 is no way out without --walk too, but a route may pass through it"
    with scenarios {
  with_program(() => {
    place_rows = """
      Home,village,250,250,100
      Farm,village,550,50,40
      School,shelter,550,150,1
      Low,shelter,150,150,0
      Shut,shelter,550,250,0
      """
    road_rows = """
      Lane,Home,School,
      Dike,Home,Low,4
      Ridge,Farm,Shut,
      Top path,Shut,School,
      """
    district = mound(place_rows, road_rows)
    stdout = mound_water + """
      Village  Cut off  Under  Deepest  Route back  Last road
      Home        0:10      -   0.00 m           -  Lane (Home to School)
      Farm           -      -   0.00 m           -

      Road      From  To      Impassable  Under  Deepest
      Lane      Home  School        0:10   0:06   2.06 m
      Dike      Home  Low              -      -   0.00 m
      Ridge     Farm  Shut             -      -   0.00 m
      Top path  Shut  School           -      -   0.00 m

      """
    expect district.run() == CommandResult { stdout, stderr: low_goes_under }
  })
}

test "if the only shelter's room is 0, a village never has a route, and is told there's no room"
    with scenarios {
  with_program(() => {
    district = mound("Home,village,250,250,100\nSchool,shelter,550,150,0", "Lane,Home,School,")
    stdout = mound_water + """
      Village  Cut off  Under  Deepest  Route back  Last road
      Home        0:00      -   0.00 m           -  it never had a route

      Road  From  To      Impassable  Under  Deepest
      Lane  Home  School        0:10   0:06   2.06 m

      Village  People  Leave by  Walk  Shelter  Route
      Home        100         -     -  -        no room

      Shelter  Room  People  Under
      School      0       0      -

      """
    expect district.run("--walk 3") == CommandResult { stdout }
  })
}

// The dike to Shut opens again when the river falls to 2.3 m, but the lane to School doesn't.
fn ebbing_mound(room_in_shut: Int) -> District {
  place_rows = """
    Home,village,250,250,100
    School,shelter,550,150,
    Shut,shelter,550,250,{room_in_shut}
    """
  District {
    ..mound(place_rows, "Lane,Home,School,\nDike,Home,Shut,2"),
    river: "hour,level\n0,3\n2,3\n3,2\n6,2\n",
  }
}

test "a route to a shelter whose room is 0 doesn't count as one that's back" with scenarios {
  with_program(() => {
    expect line_for("Home", ebbing_mound(room_in_shut: 0).run())
      == "Home 0:10 - 0.00 m - Lane (Home to School)"

    // Room for one person is enough.
    expect line_for("Home", ebbing_mound(room_in_shut: 1).run())
      == "Home 0:31 - 0.00 m 2:42 Dike (Home to Shut)"
  })
}
