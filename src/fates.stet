// What happened to each village and road, as tables to read and as CSV.
import csv
import unicode
import ./ascii_grid
import ./atlas { Atlas, Place, Road }
import ./flood { Flood }
import ./report { clock }
import ./row { Seconds }
import ./units { Depth }
import ./watch { History, Watch }

pub data VillageFate {
  place: read Place,
  under: Seconds?,
  deepest: Depth,
  cut_off: Seconds?,
  last_road: Text,     // This is blank if it wasn't cut off.
  rejoined: Seconds?,  // This is none unless it has a route at the end.
}

pub data RoadFate { road: read Road, from: Str, to: Str, history: History }

// Both lists have the most urgent first.
pub data Fates { villages: List<VillageFate>, roads: List<RoadFate> }

pub fn Fates.new(atlas: Atlas, flood: Flood, take watch: Watch) -> Fates {
  var villages = List<VillageFate>()
  for number, place in atlas.places {
    if place.kind is not :village { continue }
    cut_off = watch.access.cut_off[number]
    last_road = if cut_off?.last_road is some(road) {
      atlas.describe(atlas.roads[road])
    } else if cut_off is not none {
      "it never had a route"
    } else {
      ""
    }

    villages.push(VillageFate {
      place,
      under: flood.arrival(place.cell),
      deepest: flood.greatest_depth(place.cell),
      cut_off: cut_off?.time,
      last_road,
      rejoined: if watch.access.has_route[number] { watch.access.rejoined[number] } else { none },
    })
  }

  var roads = List.filled_by(atlas.roads.size, number => {
    road = atlas.roads[number]
    RoadFate {
      road,
      from: atlas.places[road.link.from].name,
      to: atlas.places[road.link.to].name,
      history: watch.histories[number],
    }
  })

  villages.sort_by(village => (never_last(village.cut_off), never_last(village.under)))
  roads.sort_by(road => (never_last(road.history.impassable), never_last(road.history.under)))
  Fates { villages, roads }
}

fn never_last(time: Seconds?) -> Int {
  if time is some(seconds) { Int(seconds) } else { Int.max_value() }
}

pub fn Fates.tables(self) -> Text {
  var villages: List<List<Text>> = [
    ["Village", "Cut off", "Under", "Deepest", "Route back", "Last road"],
  ]
  for fate in @villages {
    villages.push([
      fate.place.name,
      clock_or_dash(fate.cut_off),
      clock_or_dash(fate.under),
      report.metres(fate.deepest),
      clock_or_dash(fate.rejoined),
      fate.last_road,
    ])
  }

  var roads: List<List<Text>> = [["Road", "From", "To", "Impassable", "Under", "Deepest"]]
  for fate in @roads {
    impassable = if fate.history.is_washed_out {
      "washed out"
    } else {
      clock_or_dash(fate.history.impassable)
    }

    roads.push([
      fate.road.name,
      fate.from,
      fate.to,
      impassable,
      clock_or_dash(fate.history.under),
      report.metres(fate.history.deepest),
    ])
  }

  unicode.format_table(villages, [:left, :right, :right, :right, :right])
    + "\n"
    + unicode.format_table(roads, [:left, :left, :left, :right, :right, :right])
}

fn clock_or_dash(time: Seconds?) -> Text {
  if time is some(seconds) { clock(seconds) } else { "-" }
}

pub fn Fates.villages_csv(self) -> Text {
  var out = csv.Writer.for_people(',')
  out.write_row([
    "village", "cut_off_hour", "under_hour", "deepest_m", "route_back_hour", "last_road",
  ])
  for fate in @villages {
    out.write_row([
      fate.place.name,
      hour_or_blank(fate.cut_off),
      hour_or_blank(fate.under),
      depth_cell(fate.deepest),
      hour_or_blank(fate.rejoined),
      fate.last_road,
    ])
  }

  "{excel_mark}{out.take_text()}"
}

pub fn Fates.roads_csv(self) -> Text {
  var out = csv.Writer.for_people(',')
  out.write_row(["road", "from", "to", "impassable_hour", "under_hour", "deepest_m", "washed_out"])
  for fate in @roads {
    History { is_washed_out, deepest, under, impassable } = fate.history
    out.write_row([
      fate.road.name,
      fate.from,
      fate.to,
      hour_or_blank(impassable),
      hour_or_blank(under),
      depth_cell(deepest),
      if is_washed_out { "yes" } else { "no" },
    ])
  }

  "{excel_mark}{out.take_text()}"
}

// Without this, Excel garbles names in Bangla.
const excel_mark = "\u{feff}"

fn hour_or_blank(time: Seconds?) -> Text {
  if time is some(seconds) { ascii_grid.decimal(report.thousandths_of_hours(seconds)) } else { "" }
}

fn depth_cell(depth: Depth) -> Text { ascii_grid.decimal(report.millimetres(depth)) }
