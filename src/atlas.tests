import ./site

const heights = "ncols 3\nnrows 2\nxllcorner 0\nyllcorner 0\ncellsize 10\n1 1 1\n1 -9999 1\n"
const places = "name,kind,x,y\nচরপাড়া,Village,5,5\nSchool,shelter,25,5\n"

fn atlas_of(places_text: Str, roads_text: Str) -> Atlas {
  ground = site.read_ground(heights)
  found = read_places(places_text, ground)
  Atlas { places: found, roads: read_roads(roads_text, found, ground.frame) }
}

fn complaint(more_places: Str, road: Str = "") -> Text {
  _ = atlas_of(places + more_places, "name,from,to,level,via\n{road}") catch e {
    return e.described("file")
  }

  "none"
}

test "a road goes straight between its ends, or by its bends" {
  atlas = atlas_of(
    places,
    "name,from,to,level,via\nLane,চরপাড়া,School,,\nLane,School,চরপাড়া,2.5,25 15; 5 15\n",
  )
  [direct, bent] = atlas.roads else panic("there are two roads")
  expect direct.level is none and bent.level == 250_000
  expect direct.cells.map(cell => (cell.column, cell.row)) == [(0, 1), (1, 1), (2, 1)]
  expect bent.cells.map(cell => (cell.column, cell.row)) == [(2, 1), (2, 0), (1, 0), (0, 0), (0, 1)]
  expect atlas.describe(bent) == "Lane (School to চরপাড়া)"
  expect atlas.network_to_all_shelters().is_goal == [false, true]
  expect atlas.network_to_all_shelters().links == [Link { from: 0, to: 1 }, Link { from: 1, to: 0 }]
}

expect atlas_of(places, "name,from,to\nLane,School,School\n").roads[0].cells.size == 1

expect atlas_of("name,kind,x,y\nA,village,5,5\n", "") fails Mistake {
  message: "there's no shelter",
  ..,
}

expect atlas_of("name,kind,x,y,X\nA,shelter,5,5,25\n", "name,from,to") fails Mistake { line: 1, .. }

test "a mistake in a place is refused" {
  expect complaint("School,village,5,5")
    == "file, line 4: there's already a place called \"School\""
  expect complaint(",village,5,5") == "file, line 4: name can't be blank"
  expect complaint("A,town,5,5") == "file, line 4: kind has to be village, shelter or junction"
  expect complaint("A,village,,5") == "file, line 4: x has to be a number, but it's \"\""
  expect complaint("A,village,5,21") == "file, line 4: \"A\" is outside the map"
  expect complaint("A,village,15,5") == "file, line 4: the ground has no data at \"A\""
  expect complaint("A,junction,15,5") == "none"
}

test "a mistake in a road is refused" {
  expect complaint("", "Lane,School,Mosque,,") == "file, line 2: there's no place called \"Mosque\""
  expect complaint("", "Lane,School,School,high,")
    == "file, line 2: level has to be a number, but it's \"high\""
  expect complaint("", "Lane,School,School,,5 5 5")
    == "file, line 2: via has to be points, as in 10 20; 30 40"
  expect complaint("", "Lane,School,School,,5 25") == "file, line 2: the road leaves the map"
}

fn people_of(kind: Str, people: Str) -> People? {
  text = "name,kind,x,y,people\nSchool,shelter,25,5,\nA,{kind},5,5,{people}\n"
  read_places(text, site.read_ground(heights))[1].people
}

test "a village or a shelter may have a number of people" {
  kind = each("village", "shelter")
  expect people_of(kind, "0") == 0 and people_of(kind, " 10000000 ") == 10_000_000
  expect people_of(kind, "") is none
}

test "any other number of people is refused, with its line" {
  value = each("-1", "10000001", "99999999999999999999", "2.5", "1e3", "+5", "\"1,200\"", "many")
  expect people_of(each("village", "shelter"), value) fails Mistake { line: 3, .. }
}

test "a junction has no people" {
  expect people_of("junction", "") is none
  expect people_of("junction", each("0", "50")) fails Mistake {
    line: 3,
    message: "a junction can't have people",
  }
}
