// What happened to each village and road, as tables to read and as CSV.
import unicode
import ./atlas { Atlas, Place, Road }
import ./flood { Flood }
import ./notation { Spreadsheet, clock_or_dash, hour_or_blank, is_clock_or_dash, is_hour_or_blank }
import ./units { Depth, Seconds }
import ./watch { History, Watch }

pub data VillageFate {
  number: Size,  // its position in the list of places
  place: read Place,
  under: Seconds?,
  deepest: Depth,
  cut_off: Seconds?,
  last_road: Text,     // This is blank if it wasn't cut off.
  rejoined: Seconds?,  // This is none unless it has a route at the end.
}

pub data RoadFate { number: Size, road: read Road, from: Str, to: Str, history: History }

// Both lists have the most urgent first.
pub data Fates { villages: List<VillageFate>, roads: List<RoadFate> }

// Whether it has a village's own name and the time that the watch noted for it. A route is only
// said to be back if there is one.
spec fn VillageFate.is_from(self, atlas: Atlas, watch: Watch) -> Bool {
  atlas.places.get(@number) is some(place)
    and place.kind is :village
    and @place.name == place.name
    and @number < watch.access.cut_off.size
    and @cut_off == watch.access.cut_off[@number]?.time
    and (@rejoined is none or watch.access.has_route()[@number])
}

spec fn RoadFate.is_from(self, atlas: Atlas, watch: Watch) -> Bool {
  atlas.roads.get(@number)?.name == @road.name and watch.histories.get(@number) == @history
}

pub fn Fates.new(atlas: Atlas, flood: Flood, watch: Watch) -> Fates {
  // Every village is there once, with its own time.
  claim every fate in result.villages { fate.is_from(atlas, watch) }
  claim every number, place in atlas.places {
    place.kind is not :village or result.villages.count(fate => fate.number == number) == 1
  }

  // So is every road.
  claim every fate in result.roads { fate.is_from(atlas, watch) }
  claim every number in 0..atlas.roads.size {
    result.roads.count(fate => fate.number == number) == 1
  }

  var villages = List<VillageFate>()
  for number, place in atlas.places {
    invariant every fate in villages { fate.number < number and fate.is_from(atlas, watch) }

    // Each village so far is there just once.
    invariant every done in 0..number {
      atlas.places[done].kind is not :village or villages.count(fate => fate.number == done) == 1
    }

    if place.kind is not :village { continue }
    cut_off = watch.access.cut_off[number]
    last_road = if cut_off?.last_road is some(road) {
      atlas.describe(atlas.roads[road])
    } else if cut_off is not none {
      "it never had a route"
    } else {
      ""
    }

    villages.push(VillageFate {
      number,
      place,
      under: flood.arrival(place.cell),
      deepest: flood.greatest_depth(place.cell),
      cut_off: cut_off?.time,
      last_road,
      rejoined: if watch.access.has_route()[number] { watch.access.rejoined[number] } else { none },
    })
  }

  var roads = List<RoadFate>()
  for number, road in atlas.roads {
    roads.push(RoadFate {
      number,
      road,
      from: atlas.places[road.link.from].name,
      to: atlas.places[road.link.to].name,
      history: watch.histories[number],
    })
  }

  villages.sort_by(village => (never_last(village.cut_off), never_last(village.under)))
  roads.sort_by(road => (never_last(road.history.impassable), never_last(road.history.under)))
  Fates { villages, roads }
}

fn never_last(time: Seconds?) -> Int {
  if time is some(seconds) { Int(seconds) } else { Int.max_value() }
}

// The villages' table, under its heading.
fn Fates.village_rows(self) -> List<List<Text>> {
  claim result.size == @villages.size + 1 and result[0].size == 6 and result[0][1] == "Cut off"
  claim every i, fate in @villages {
    row = result[i + 1]
    row.size == 6 and row[0] == fate.place.name and is_clock_or_dash(row[1], fate.cut_off)
  }

  var rows: List<List<Text>> = [
    ["Village", "Cut off", "Under", "Deepest", "Route back", "Last road"],
  ]
  for fate in @villages {
    rows.push([
      fate.place.name,
      clock_or_dash(fate.cut_off),
      clock_or_dash(fate.under),
      notation.metres(fate.deepest),
      clock_or_dash(fate.rejoined),
      fate.last_road,
    ])
  }

  rows
}

pub fn Fates.tables(self) -> Text {
  var roads: List<List<Text>> = [["Road", "From", "To", "Impassable", "Under", "Deepest"]]
  for fate in @roads {
    impassable = if fate.history.is_washed_out {
      "washed out"
    } else {
      clock_or_dash(fate.history.impassable)
    }

    roads.push([
      fate.road.name,
      fate.from,
      fate.to,
      impassable,
      clock_or_dash(fate.history.under),
      notation.metres(fate.history.deepest),
    ])
  }

  unicode.format_table(@village_rows(), [:left, :right, :right, :right, :right])
    + "\n"
    + unicode.format_table(roads, [:left, :left, :left, :right, :right, :right])
}

// The rows of the villages' CSV file, under its heading.
fn Fates.village_records(self) -> List<List<Text>> {
  claim result.size == @villages.size + 1 and result[0].size == 6 and result[0][1] == "cut_off_hour"
  claim every i, fate in @villages {
    row = result[i + 1]
    row.size == 6 and row[0] == fate.place.name and is_hour_or_blank(row[1], fate.cut_off)
  }

  var rows: List<List<Text>> = [
    ["village", "cut_off_hour", "under_hour", "deepest_m", "route_back_hour", "last_road"],
  ]
  for fate in @villages {
    rows.push([
      fate.place.name,
      hour_or_blank(fate.cut_off),
      hour_or_blank(fate.under),
      notation.metres_to_three_places(fate.deepest),
      hour_or_blank(fate.rejoined),
      fate.last_road,
    ])
  }

  rows
}

pub fn Fates.villages_csv(self) -> Text {
  var sheet = Spreadsheet()
  for row in @village_records() { sheet.add_row(row) }
  sheet.into_text()
}

pub fn Fates.roads_csv(self) -> Text {
  var sheet = Spreadsheet()
  sheet.add_row(["road", "from", "to", "impassable_hour", "under_hour", "deepest_m", "washed_out"])
  for fate in @roads {
    History { is_washed_out, deepest, under, impassable } = fate.history
    sheet.add_row([
      fate.road.name,
      fate.from,
      fate.to,
      hour_or_blank(impassable),
      hour_or_blank(under),
      notation.metres_to_three_places(deepest),
      if is_washed_out { "yes" } else { "no" },
    ])
  }

  sheet.into_text()
}
