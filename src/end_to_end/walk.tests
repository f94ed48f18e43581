// The evacuation plan that --walk adds.
import csv
import server/scenarios { CommandResult, read_file }
import ../main { saved_results, with_program }
import ./districts { basin, slope, slope_water, two_ways_home }
import ./harness { District, expect_refusal, plan_header }

// The report for `two_ways_home`, as far as the plan.
const home_report = slope_water + """
  Village  Cut off  Under  Deepest  Route back  Last road
  Home        1:59   1:28   1.04 m           -  High road (Bend to College)
  Hilltop        -      -   0.00 m           -

  Road       From     To       Impassable  Under  Deepest
  Low lane   Home     College        1:07   0:55   1.44 m
  High road  Bend     College        1:59   1:45   0.84 m
  High road  Home     Bend           2:06   1:47   0.64 m
  Hill path  Hilltop  College           -      -   0.00 m

  """

test "--walk adds a plan, which takes a longer road if that gives more time" with scenarios {
  with_program(() => {
    stdout = home_report + """

      Village  People  Leave by  Walk  Shelter  Route
      Home      1,200      1:09  0:50  College  High road

      Shelter  Room  People  Under
      College     -   1,200      -

      """
    expect two_ways_home.run("--walk 3") == CommandResult { stdout }
  })
}

test "a village only needs its people for a plan, even one that's safe" with scenarios {
  with_program(() => {
    places = """
      name,kind,x,y,people
      Home,village,1750,1250,1200
      Hilltop,village,2750,1250,
      Bend,junction,1750,250,
      College,shelter,2750,750,
      """
    district = District { ..two_ways_home, places }
    expect district.run("--walk 3") == CommandResult {
      exit_code: 2,
      stderr: "floodmap: places.csv, line 3: --walk needs the number of people in \"Hilltop\"\n",
    }

    expect district.run() == CommandResult { stdout: home_report }
  })
}

test "people on a junction are refused, even without --walk" with scenarios {
  with_program(() => {
    places = """
      name,kind,x,y,people
      Home,village,1750,1250,1200
      Hilltop,village,2750,1250,400
      Bend,junction,1750,250,50
      College,shelter,2750,750,
      """
    district = District { ..two_ways_home, places }
    expect district.run() == CommandResult {
      exit_code: 2,
      stderr: "floodmap: places.csv, line 4: a junction can't have people\n",
    }
  })
}

test "--walk is from 0.5 to 50" with scenarios {
  with_program(() => {
    for speed in ["0.49", "50.01", "0", "-3"] {
      expect_refusal(
        basin.run("--walk {speed}"),
        "--walk: must be from 0.5 to 50 km/h (see --help)",
      )
    }

    expect basin.run("--walk NaN").exit_code == 2
    expect two_ways_home.run("--walk 0.5").stdout.contains(" -1:53  3:00  College  Low lane")
    expect two_ways_home.run("--walk 50").stdout.contains(" 1:28  0:04  College  High road")
  })
}

test "people leave before their village goes under, and pass a shelter that's under already"
    with scenarios {
  with_program(() => {
    place_rows = """
      Marsh,village,1250,750,300
      Field,village,1750,250,150
      School,shelter,1750,750,
      College,shelter,2750,750,
      """
    road_rows = """
      Causeway,Marsh,School,4,
      Field path,Field,School,4,
      Ridge road,School,College,4,
      """
    stdout = slope_water + """
      Village  Cut off  Under  Deepest  Route back  Last road
      Marsh          -   0:24   1.73 m           -
      Field          -   1:45   0.84 m           -

      Road        From    To       Impassable  Under  Deepest
      Causeway    Marsh   School            -      -   0.00 m
      Field path  Field   School            -      -   0.00 m
      Ridge road  School  College           -      -   0.00 m

      Village  People  Leave by  Walk  Shelter  Route
      Marsh       300      0:24  0:10  School   Causeway
      Field       150      1:45  0:30  College  Field path > Ridge road

      Shelter  Room  People  Under
      School      -     300   0:55
      College     -     150      -

      """
    expect slope(place_rows, road_rows).run("--walk 3")
      == CommandResult { stdout, stderr: "floodmap: the shelter School goes under at 0:55\n" }
  })
}

test "the village with the least time chooses first, and those left over are listed first"
    with scenarios {
  with_program(() => {
    place_rows = """
      Late,village,1750,250,700
      Early,village,1750,1250,900
      Empty,village,1250,750,0
      Mosque,shelter,2250,750,600
      Clinic,shelter,2250,1250,0
      College,shelter,2750,750,500
      """
    road_rows = """
      South lane,Late,Mosque,,2250 250
      North lane,Early,Clinic,,
      Clinic road,Clinic,Mosque,,
      Ridge road,Mosque,College,,
      Marsh path,Empty,Mosque,,
      """
    stdout = slope_water + """
      Village  Cut off  Under  Deepest  Route back  Last road
      Empty       0:34   0:24   1.73 m           -  Marsh path (Empty to Mosque)
      Early       1:40   1:28   1.04 m           -  North lane (Early to Clinic)
      Late        1:59   1:45   0.84 m           -  South lane (Late to Mosque)

      Road         From    To       Impassable  Under  Deepest
      Marsh path   Empty   Mosque         0:34   0:24   1.73 m
      North lane   Early   Clinic         1:40   1:28   1.04 m
      South lane   Late    Mosque         1:59   1:45   0.84 m
      Clinic road  Clinic  Mosque            -      -   0.00 m
      Ridge road   Mosque  College           -      -   0.00 m

      Village  People  Leave by  Walk  Shelter  Route
      Late        500         -     -  -        no room
      Early       600      1:28  0:20  Mosque   North lane > Clinic road
      Early       300      1:28  0:30  College  North lane > Clinic road > Ridge road
      Late        200      1:39  0:30  College  South lane > Ridge road

      Shelter  Room  People  Under
      Mosque    600     600      -
      Clinic      0       0      -
      College   500     500      -

      """
    expect slope(place_rows, road_rows).run("--walk 3") == CommandResult { stdout }
  })
}

test "a washed-out road has to be walked before the breach, and a village may have no road"
    with scenarios {
  with_program(() => {
    place_rows = """
      Ghat,village,250,1250,80
      Island,village,2750,250,25
      College,shelter,2750,750,
      """
    road_rows = """
      Bank path,Ghat,College,4,250 750
      """
    stdout = slope_water + """
      Village  Cut off  Under  Deepest  Route back  Last road
      Ghat        0:00   0:10   1.81 m           -  Bank path (Ghat to College)
      Island      0:00      -   0.00 m           -  it never had a route

      Road       From  To       Impassable  Under  Deepest
      Bank path  Ghat  College  washed out      -   0.00 m

      Village  People  Leave by  Walk  Shelter  Route
      Island       25         -     -  -        no road
      Ghat         80     -1:00  1:00  College  Bank path

      Shelter  Room  People  Under
      College     -      80      -

      """
    expect slope(place_rows, road_rows).run("--walk 3") == CommandResult { stdout }
  })
}

test "people arrive by the run's end, by the first of two equally quick routes" with scenarios {
  with_program(() => {
    place_rows = """
      Marsh,village,750,750,60
      East,junction,1450,750,
      South,junction,750,50,
      Cross,junction,1450,50,
      College,shelter,2850,50,
      """
    road_rows = """
      East cut,East,Cross,4,
      South bank,South,Marsh,4,
      East bank,Marsh,East,4,
      South cut,South,Cross,4,
      Ridge road,Cross,College,4,
      """
    stdout = """
      In 0:30 hours, 1.50 km² went under, to at most 1.06 m.

      Water                     m³    units
      entered              868,003  347,201
      remains              868,003  347,201
      left by the breach         0        0
      left over the edges        0        0

      Village  Cut off  Under  Deepest  Route back  Last road
      Marsh          -   0:08   0.74 m           -

      Road        From   To       Impassable  Under  Deepest
      East cut    East   Cross             -      -   0.00 m
      South bank  South  Marsh             -      -   0.00 m
      East bank   Marsh  East              -      -   0.00 m
      South cut   South  Cross             -      -   0.00 m
      Ridge road  Cross  College           -      -   0.00 m

      Village  People  Leave by  Walk  Shelter  Route
      Marsh        60     -0:10  0:40  College  South bank > South cut > Ridge road

      Shelter  Room  People  Under
      College     -      60      -

      """
    expect slope(place_rows, road_rows).run("--hours 0.5 --walk 4.2") == CommandResult { stdout }
  })
}

test "the plan is saved for a spreadsheet, which can't run a name as a formula" with scenarios {
  with_program(() => {
    places = """
      name,kind,x,y,people
      Home,village,1750,1250,3500
      Hilltop,village,2750,1250,400
      Bend,junction,1750,250,
      College,shelter,2750,750,1500
      =Island,village,2750,250,25
      """
    district = District { ..two_ways_home, places }
    expect district.run("--walk 0.5").exit_code == 0
    saved = read_file("out/evacuation-plan.csv") else panic("the run wrote a plan")
    expect saved.starts_with(plan_header + "Home,2000,,,,no room\r\n")

    // The writer may put quotes around every cell of a row that has a sign.
    expect csv.rows(saved, ',')[2..].map(row => row.join("|"))
      == ["'=Island|25||||no road", "Home|1500|-113|180|College|Low lane"]
  })
}

test "a plan in which nobody has to leave has only its headings" with scenarios {
  with_program(() => {
    expect two_ways_home.run("--walk 3 --hours 0.5").stdout.ends_with(
      "\n\nVillage  People  Leave by  Walk  Shelter  Route\n\n"
        + "Shelter  Room  People  Under\nCollege     -       0      -\n"
    )
    expect read_file("out/evacuation-plan.csv") == plan_header
  })
}

// College's room is 0, and no road leads to School, which goes under.
test "a run without --walk removes an old plan, and its other results are the same" with scenarios {
  with_program(() => {
    places = """
      name,kind,x,y,people
      Home,village,1750,1250,1200
      Hilltop,village,2750,1250,400
      Bend,junction,1750,250,
      College,shelter,2750,750,0
      School,shelter,1750,750,100
      """
    district = District { ..two_ways_home, places }
    with_plan = district.run("--walk 3")
    saved = saved_results()
    expect saved.all(text => text is not none)

    stdout = slope_water + """
      Village  Cut off  Under  Deepest  Route back  Last road
      Home        0:00   1:28   1.04 m           -  it never had a route
      Hilltop     0:00      -   0.00 m           -  it never had a route

      Road       From     To       Impassable  Under  Deepest
      Low lane   Home     College        1:07   0:55   1.44 m
      High road  Bend     College        1:59   1:45   0.84 m
      High road  Home     Bend           2:06   1:47   0.64 m
      Hill path  Hilltop  College           -      -   0.00 m

      """
    expect district.run() == CommandResult { stdout, stderr: with_plan.stderr }
    expect with_plan.stdout.starts_with(stdout) and with_plan.stderr.contains("School")
    expect saved_results()[..6] == saved[..6] and read_file("out/evacuation-plan.csv") is none
  })
}
