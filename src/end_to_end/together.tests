// How --together keeps each village of the plan in one shelter.
import io
import server/scenarios { CommandResult, main_host, read_file }
import ../main { saved_results, with_program, write_old_results }
import ./districts { slope, slope_water }
import ./harness { District, plan_header }

// School lets Home leave later than College does, but by default it's five short of its people.
fn near_fit(school_room: Int = 1195, college_room: Int = 2000, more_places: Str = "") -> District {
  place_rows = """
    Home,village,1750,1250,1200
    School,shelter,2750,1250,{school_room}
    College,shelter,2750,750,{college_room}
    {more_places}
    """
  slope(place_rows, "Low lane,Home,College,,1750 750\nHigh road,Home,School,2.4,")
}

const near_fit_report = slope_water + """
  Village  Cut off  Under  Deepest  Route back  Last road
  Home        2:06   1:28   1.04 m           -  High road (Home to School)

  Road       From  To       Impassable  Under  Deepest
  Low lane   Home  College        1:07   0:55   1.44 m
  High road  Home  School         2:06   1:50   0.64 m

  """

test "without --together, a shelter that's nearly big enough splits a village" with scenarios {
  with_program(() => {
    stdout = near_fit_report + """

      Village  People  Leave by  Walk  Shelter  Route
      Home          5      0:37  0:30  College  Low lane
      Home      1,195      1:28  0:20  School   High road

      Shelter   Room  People  Under
      School   1,195   1,195      -
      College  2,000       5      -

      """
    expect near_fit().run("--walk 3") == CommandResult { stdout }
  })
}

test "with --together, a village goes whole to a bigger shelter, though it has to leave earlier"
    with scenarios {
  with_program(() => {
    stdout = near_fit_report + """

      Village  People  Leave by  Walk  Shelter  Route
      Home      1,200      0:37  0:30  College  Low lane

      Shelter   Room  People  Under
      School   1,195       0      -
      College  2,000   1,200      -

      """
    expect near_fit().run("--walk 3 --together") == CommandResult { stdout }
  })
}

test "with --together, room for exactly a village's people is enough" with scenarios {
  with_program(() => {
    stdout = near_fit_report + """

      Village  People  Leave by  Walk  Shelter  Route
      Home      1,200      1:28  0:20  School   High road

      Shelter   Room  People  Under
      School   1,200   1,200      -
      College  2,000       0      -

      """
    expect near_fit(school_room: 1200).run("--walk 3 --together") == CommandResult { stdout }
  })
}

test "--together changes the plan's file, and no warning or other result" with scenarios {
  with_program(() => {
    district = near_fit(more_places: "Clinic,shelter,1750,750,100")
    apart = district.run("--walk 3")
    saved = saved_results()
    expect saved.all(text => text is not none) and apart.stderr.contains("Clinic")

    together = district.run("--walk 3 --together")
    expect together.stdout.starts_with(near_fit_report) and together.stderr == apart.stderr
    expect saved_results()[..6] == saved[..6]
    expect read_file("out/evacuation-plan.csv")
      == plan_header + "Home,1200,37,30,College,Low lane\r\n"
  })
}

test "--together without --walk is refused, before anything is written or removed" with scenarios {
  with_program(() => {
    refusal = CommandResult {
      exit_code: 2,
      stderr: "floodmap: --together needs --walk (see --help)\n",
    }

    expect near_fit().run("--together") == refusal
    expect not main_host().run_function(() => io.exists("out"))

    write_old_results()
    expect near_fit().run("--together") == refusal
    expect saved_results().all(text => text == "old\n")
  })
}

test "a shelter that's passed over can be walked through, and keeps its room for the next village"
    with scenarios {
  with_program(() => {
    place_rows = """
      Home,village,1750,1250,1200
      School,shelter,2750,1250,500
      College,shelter,2750,750,1500
      Farm,village,1750,250,400
      """
    road_rows = """
      Low lane,Home,College,,1750 750
      High road,Home,School,2.4,
      Farm dike,Farm,School,2.8,2250 250
      Farm lane,Farm,College,,
      """
    stdout = slope_water + """
      Village  Cut off  Under  Deepest  Route back  Last road
      Home        2:06   1:28   1.04 m           -  High road (Home to School)
      Farm           -   1:45   0.84 m           -

      Road       From  To       Impassable  Under  Deepest
      Low lane   Home  College        1:07   0:55   1.44 m
      Farm lane  Farm  College        1:59   1:45   0.84 m
      High road  Home  School         2:06   1:50   0.64 m
      Farm dike  Farm  School            -   2:27   0.24 m

      Village  People  Leave by  Walk  Shelter  Route
      Home      1,200      0:43  1:16  College  High road > Farm dike > Farm lane
      Farm        400      1:45  0:33  School   Farm dike

      Shelter   Room  People  Under
      School     500     400      -
      College  1,500   1,200      -

      """
    expect slope(place_rows, road_rows).run("--walk 3 --together") == CommandResult { stdout }
  })
}

test "of the shelters that are big enough, a village takes the nearer, and then the first"
    with scenarios {
  with_program(() => {
    place_rows = """
      Home,village,1750,1250,1200
      Clinic,shelter,2250,1250,1000
      College,shelter,2750,250,
      School,shelter,2750,1250,
      Mosque,shelter,2750,1250,5000
      """
    road_rows = """
      Clinic dike,Home,Clinic,3.5,
      College dike,Home,College,3.5,
      Mosque dike,Home,Mosque,3.5,
      School dike,Home,School,3.5,
      """
    stdout = slope_water + """
      Village  Cut off  Under  Deepest  Route back  Last road
      Home           -   1:28   1.04 m           -

      Road          From  To       Impassable  Under  Deepest
      Clinic dike   Home  Clinic            -      -   0.00 m
      College dike  Home  College           -      -   0.00 m
      Mosque dike   Home  Mosque            -      -   0.00 m
      School dike   Home  School            -      -   0.00 m

      Village  People  Leave by  Walk  Shelter  Route
      Home      1,200      1:28  0:20  School   School dike

      Shelter   Room  People  Under
      Clinic   1,000       0      -
      College      -       0      -
      School       -   1,200      -
      Mosque   5,000       0      -

      """
    expect slope(place_rows, road_rows).run("--walk 3 --together") == CommandResult { stdout }
  })
}

test "with --together, people are still told when there's no room or no road" with scenarios {
  with_program(() => {
    place_rows = """
      Home,village,1750,1250,1200
      School,shelter,2750,1250,1200
      College,shelter,2750,750,0
      Farm,village,1750,250,400
      Island,village,750,250,90
      """
    road_rows = """
      Low lane,Home,College,,1750 750
      High road,Home,School,2.4,
      Farm dike,Farm,School,2.8,2250 250
      """
    stdout = slope_water + """
      Village  Cut off  Under  Deepest  Route back  Last road
      Island      0:00   0:33   1.52 m           -  it never had a route
      Home        2:06   1:28   1.04 m           -  High road (Home to School)
      Farm           -   1:45   0.84 m           -

      Road       From  To       Impassable  Under  Deepest
      Low lane   Home  College        1:07   0:55   1.44 m
      High road  Home  School         2:06   1:50   0.64 m
      Farm dike  Farm  School            -   2:27   0.24 m

      Village  People  Leave by  Walk  Shelter  Route
      Farm        400         -     -  -        no room
      Island       90         -     -  -        no road
      Home      1,200      1:28  0:20  School   High road

      Shelter   Room  People  Under
      School   1,200   1,200      -
      College      0       0      -

      """
    expect slope(place_rows, road_rows).run("--walk 3 --together") == CommandResult { stdout }
  })
}

test "with --together, a shelter whose room is 0 doesn't put off a village's turn" with scenarios {
  with_program(() => {
    place_rows = """
      Farm,village,1750,250,400
      Home,village,1750,1250,400
      Closed,shelter,2250,1250,0
      School,shelter,2750,750,400
      College,shelter,2750,250,
      """
    road_rows = """
      Home dike,Home,Closed,3.5,
      Low lane,Home,School,,1750 750
      Farm lane,Farm,School,,2900 100
      Long lane,Home,College,,1250 1250; 1250 250
      Farm track,Farm,College,,1250 250
      """
    stdout = slope_water + """
      Village  Cut off  Under  Deepest  Route back  Last road
      Home        1:07   1:28   1.04 m           -  Low lane (Home to School)
      Farm        1:59   1:45   0.84 m           -  Farm lane (Farm to School)

      Road        From  To       Impassable  Under  Deepest
      Long lane   Home  College        0:34   0:24   1.73 m
      Low lane    Home  School         1:07   0:55   1.44 m
      Farm track  Farm  College        1:15   1:03   1.23 m
      Farm lane   Farm  School         1:59   1:45   0.84 m
      Home dike   Home  Closed            -      -   0.00 m

      Village  People  Leave by  Walk  Shelter  Route
      Farm        400      0:35  0:40  College  Farm track
      Home        400      0:37  0:30  School   Low lane

      Shelter  Room  People  Under
      Closed      0       0      -
      School    400     400      -
      College     -     400      -

      """
    expect slope(place_rows, road_rows).run("--walk 3 --together") == CommandResult { stdout }
  })
}

test "a village is split if the only shelter that's big enough has no road" with scenarios {
  with_program(() => {
    district = near_fit(college_room: 1000, more_places: "Fort,shelter,2750,250,")
    stdout = near_fit_report + """

      Village  People  Leave by  Walk  Shelter  Route
      Home          5      0:37  0:30  College  Low lane
      Home      1,195      1:28  0:20  School   High road

      Shelter   Room  People  Under
      School   1,195   1,195      -
      College  1,000       5      -
      Fort         -       0      -

      """
    expect district.run("--walk 3 --together") == CommandResult { stdout }
  })
}
