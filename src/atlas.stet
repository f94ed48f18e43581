// The places and roads, as the planner's files give them.
import ./ascii_grid { Grid }
import ./frame { Frame, Point }
import ./land { Cell }
import ./mistake { Mistake }
import ./routes { Link, Network }
import ./sheet { Row }
import ./units { Level }

pub type Kind = village | shelter | junction

pub type People = Int where 0 <= it <= 10_000_000

pub data Place {
  name: Text,
  kind: Kind,
  point: Point,
  cell: Cell,
  people: People? = none,  // a village's population, or a shelter's room if it has a limit
}

pub data Road {
  name: Text,
  link: Link,     // its ends, as positions in the list of places
  level: Level?,  // of its surface, if it's raised above the ground
  course: List<Point>,
  cells: List<Cell>,
}

pub data Atlas { places: List<Place>, roads: List<Road> }

// A plan needs to know how many people each village has.
pub fn read_places(text: Str, ground: Grid<Level>, is_for_plan: Bool = false) -> List<Place> {
  var places = List<Place>(), names = Set<Text>()
  for row in sheet.rows(text, ["name", "kind", "x", "y"], ["people"]) {
    name = name_in(row)
    if names.has(name) {
      fail row.mistake("there's already a place called \"{name}\"")
    }

    names.add(name)

    kind = Kind.from_name(row.text("kind").lower_ascii())
      else fail row.mistake("kind has to be village, shelter or junction")
    point = Point { x: row.number("x"), y: row.number("y") }
    cell = ground.frame.cell_at(point) else fail row.mistake("\"{name}\" is outside the map")

    // It would be reported as dry, whatever the flood did around it.
    if kind is :village and ground.at(cell) is none {
      fail row.mistake("the ground has no data at \"{name}\"")
    }

    people = people_in(row, kind)
    if is_for_plan and kind is :village and people is none {
      fail row.mistake("--walk needs the number of people in \"{name}\"")
    }

    places.push(Place { name, kind, point, cell, people })
  }

  if not places.any(place => place.kind is :shelter) {
    fail Mistake { message: "there's no shelter" }
  }

  places
}

pub fn read_roads(text: Str, places: [Place], frame: Frame) -> List<Road> {
  var numbers = Map<Text, Size>()
  for number, place in places { numbers[place.name] = number }

  sheet.rows(text, ["name", "from", "to"], ["level", "via"]).map(row => {
    link = Link { from: end_in(row, "from", numbers), to: end_in(row, "to", numbers) }
    level = if row.text("level").is_empty() { none } else { some(row.level("level")) }

    var course: List<Point> = [places[link.from].point]
    course.append(bends_in(row))
    course.push(places[link.to].point)

    var cells = List<Cell>()
    for i in 1..course.size {
      cells.append(
        frame.cells_along(course[i - 1], course[i]) else fail row.mistake("the road leaves the map")
      )
    }

    cells.dedup()
    cells.shrink_to_fit()
    Road { name: name_in(row), link, level, course, cells }
  })
}

fn name_in(row: Row) -> Text {
  if row.text("name").is_empty() { fail row.mistake("name can't be blank") }
  row.text("name")
}

fn people_in(row: Row, kind: Kind) -> People? {
  text = row.text("people")
  if text.is_empty() { return none }
  if kind is :junction { fail row.mistake("a junction can't have people") }
  if text.parse_digits(10) is some(number) and People.of(number) is some(people) { return people }
  fail row.mistake("people has to be a whole number from 0 to 10,000,000, but it's \"{text}\"")
}

fn end_in(row: Row, column: Str, numbers: Map<Text, Size>) -> Size {
  numbers.get(row.text(column))
    else fail row.mistake("there's no place called \"{row.text(column)}\"")
}

fn bends_in(row: Row) -> List<Point> {
  if row.text("via").is_empty() { return [] }

  row.text("via").split(';').map(pair => {
    [some(x), some(y)] = pair.words().map(word => word.to_float())
      else fail row.mistake("via has to be points, as in 10 20; 30 40")
    Point { x, y }
  })
}

// For the plan, every shelter is a goal. So people whose roads only lead to one whose room is 0 are
// told `no room`, and not `no road`.
pub fn Atlas.network_to_all_shelters(self) -> Network {
  Network(@places.map(place => place.kind is :shelter), @roads.map(road => road.link))
}

// For cut-offs, a shelter whose room is 0 is no way out, so here it's just a junction.
pub fn Atlas.network_to_shelters_with_room(self) -> Network {
  is_goal = @places.map(place => place.kind is :shelter and place.people != 0)
  Network(is_goal, @roads.map(road => road.link))
}

// Several stretches may share a name, so this gives a road's ends too.
pub fn Atlas.describe(self, road: Road) -> Text {
  "{road.name} ({@places[road.link.from].name} to {@places[road.link.to].name})"
}
