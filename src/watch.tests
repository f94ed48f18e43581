import ./access { CutOff }
import ./land { Cell }
import ./site { Gap }

const heights = "ncols 3\nnrows 2\nxllcorner 0\nyllcorner 0\ncellsize 10\n1 0 1\n1 -9999 1\n"
const places = "name,kind,x,y\nHome,village,5,15\nSchool,shelter,25,15\n"
const hollow = Cell { column: 1, row: 0 }

// Watches these roads while the water in the hollow stands at each level in turn, a second apart.
fn watched(roads: Str, levels: [Level], gap: Str = "25,1,25,9") -> Watch {
  ground = site.read_ground(heights)
  breach = site.place_breach(ground, Gap.read(gap) else panic("a test's gap is valid"), 0)
  land = site.lay_out(ground, breach, [], _ => 0.05)
  found = atlas.read_places(places, ground)
  map = Atlas {
    places: found,
    roads: atlas.read_roads("name,from,to,level,via\n{roads}", found, ground.frame),
  }

  var watch = Watch(map, land, breach, Thresholds { under: 10_000, impassable: 30_000 })
  var surface = copy land.ground
  for i, level in levels {
    surface[land.index(hollow)] = level
    watch.look(watch.all_roads(), at => surface[at], proof_only(surface), Seconds(i + 1))
  }

  watch
}

test "a road goes under and closes at exactly its thresholds, and opens again" {
  watch = watched("Lane,Home,School,,", [9999, 10_000, 29_999, 30_000, 50_000, 29_999])
  expect watch.histories
    == [History { is_washed_out: false, deepest: 50_000, under: 2, impassable: 4 }]
  expect watch.access.cut_off[0] == CutOff { time: 4, last_road: 0 }
  expect watch.access.rejoined[0] == 6
}

test "a raised road outlasts a low one" {
  watch = watched("Lane,Home,School,,\nCauseway,Home,School,0.5,", [50_000, 79_999, 80_000])
  expect watch.histories[1]
    == History { is_washed_out: false, deepest: 30_000, under: 2, impassable: 3 }
  expect watch.access.cut_off[0] == CutOff { time: 3, last_road: 1 }
}

test "a road whose level is below the ground isn't wet while the ground is dry" {
  expect watched("Lane,Home,School,-5,", [0]).histories == [History { is_washed_out: false }]
}

test "a road along the embankment stays dry, unless the breach takes it" {
  road = "Bank,Home,School,9,5 5; 25 5"
  expect watched(road, [90_000], gap: "15,11,15,19").access.cut_off[0] is none

  broken = watched(road, [0], gap: "11,5,19,5")
  expect broken.histories == [History { is_washed_out: true, impassable: 0 }]
  expect broken.access.cut_off[0] == CutOff { time: 0, last_road: 0 }
}
