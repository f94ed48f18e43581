// Draws the flood as an SVG map, with its roads, villages and shelters.
import markup
import ./atlas { Atlas }
import ./fates { Fates }
import ./flood { Flood, Trace }
import ./frame { Frame, Point }
import ./notation
import ./shading
import ./site { Gap }
import ./units { Level, ceiling }

pub table Theme | title: Str {
  depth         | "Greatest depth"
  arrival       | "When the ground goes under"
}

data Band { label: Text, color: Text }

// Each list of bands goes from the least danger to the most.
const depth_bands: List<Band> = [
  Band { label: "up to 0.3 m", color: "#cfe6f5" },
  Band { label: "0.3 to 0.6 m", color: "#9ccbe8" },
  Band { label: "0.6 to 1 m", color: "#62a8d8" },
  Band { label: "1 to 2 m", color: "#3580c0" },
  Band { label: "2 to 3 m", color: "#1a559e" },
  Band { label: "over 3 m", color: "#0b2f6b" },
]

const depth_limits_metres = [0.3, 0.6, 1.0, 2.0, 3.0]

const arrival_bands: List<Band> = [
  Band { label: "after 24 h", color: "#d9f0e0" },
  Band { label: "12 to 24 h", color: "#a8ddc4" },
  Band { label: "6 to 12 h", color: "#6cc3c0" },
  Band { label: "3 to 6 h", color: "#4d9cc4" },
  Band { label: "1 to 3 h", color: "#5a6bb5" },
  Band { label: "within 1 h", color: "#54308c" },
]

const arrival_limits_hours = [24, 12, 6, 3, 1]

const wall_color = "#b9bcc0"

// From the lowest ground to the highest.
const ground_colors: List<Text> = ["#f6f1e3", "#eee6d0", "#e5d9bc", "#dacaa7", "#cdb992", "#bfa77e"]

const ink = "#222222"
const danger = "#d7191c"
const safety = "#1a7f37"
const breach_color = "#ff9500"

// The layout, in pixels.
const margin = 20.0
const map_top = 48.0
const map_size = 960.0
const legend_height = 92.0

// Passes the file to `add` in pieces.
pub fn draw<E>(
  theme: Theme,
  frame: Frame,
  gap: Gap,
  flood: Flood,
  atlas: Atlas,
  fates: Fates,
  add: fn([u8]) fails E,
) {
  bands = if theme is :depth { depth_bands } else { arrival_bands }
  scale = pixels_per_cell(frame)
  legend_top = map_top + scale * F64(frame.rows) + margin
  width = map_size + 2.0 * margin
  height = (legend_top + legend_height).ceil()

  svg: Html = """
    <svg xmlns="http://www.w3.org/2000/svg" viewBox="0 0 {width} {height}" font-family="sans-serif" font-size="13" fill="{ink}">
    <rect width="{width}" height="{height}" fill="white"/>
    <text x="{margin}" y="32" font-size="20">{theme.title}, in the {notation.clock(flood.seconds())} hours after the breach</text>
    <g transform="translate({margin} {map_top}) scale({scale})" shape-rendering="crispEdges"></g>
    {roads(frame, fates)}
    {line([pixel(frame, gap.from), pixel(frame, gap.to)], breach_color, 7)}
    {places(frame, atlas, fates)}
    {legend(bands, frame, legend_top)}
    </svg>

    """

  // The areas are most of the file, so they go into the first group without being copied.
  rest = svg.xml()
  at = rest.find_bytes("</g>") else panic("the picture has a group")
  add(rest.bytes[..at])
  add_areas(theme, bands, frame, flood, add)
  add(rest.bytes[at..])
}

fn pixels_per_cell(frame: Frame) -> F64 { map_size / F64(max(frame.columns, frame.rows)) }

fn pixel(frame: Frame, point: Point) -> Point {
  (east, south) = frame.offset(point)
  scale = pixels_per_cell(frame)
  Point { x: (margin + east * scale).round(), y: (map_top + south * scale).round() }
}

// Dry ground is shaded by its height, and ground that went under by its band.
fn add_areas<E>(theme: Theme, bands: [Band], frame: Frame, flood: Flood, add: fn([u8]) fails E) {
  var lowest: Level = ceiling
  for level in flood.land.ground { lowest = min(lowest, level) }
  relief = Int(flood.land.highest_ground) - lowest + 1

  var colors: List<Text> = [wall_color]
  colors.extend(ground_colors)
  first_band = colors.size
  colors.append(bands.map(band => band.color))

  paths = shading.outlines(frame, shading.block_size(frame), colors.size, row => {
    flood.traces(row).map(cell => {
      if cell.is_wall() { return 0 }
      if band_of(theme, cell) is some(band) { return first_band + band }
      1 + Int(cell.ground - lowest) * ground_colors.size / relief
    })
  })

  // Nothing here comes from the planner's files, so nothing needs escaping.
  for shade, path in paths {
    if path.is_empty() { continue }
    add("<path fill='{colors[shade]}' d='")
    add(path)
    add("'/>\n")
  }
}

fn band_of(theme: Theme, cell: Trace) -> Size? {
  seconds = try cell.arrival
  match theme {
    :depth => depth_limits_metres.count(limit => units.metres(cell.greatest_depth) > limit)
    :arrival => arrival_limits_hours.count(limit => seconds <= limit * 3600)
  }
}

fn roads(frame: Frame, fates: Fates) -> List<Html> {
  var shapes = List<Html>()
  for fate in reverse fates.roads {
    course = fate.road.course.map(point => pixel(frame, point))
    shapes.push(line(course, "white", 5))
    shapes.push(line(course, if fate.history.impassable is none { ink } else { danger }, 2))
  }

  shapes
}

fn places(frame: Frame, atlas: Atlas, fates: Fates) -> List<Html> {
  var shapes = List<Html>()
  for place in atlas.places {
    if place.kind is not :shelter { continue }
    at = pixel(frame, place.point)
    shapes.push(shelter_mark(at))
    shapes.push(label(at, place.name))
  }

  for fate in reverse fates.villages {
    at = pixel(frame, fate.place.point)
    shapes.push(village_mark(at, fate.cut_off is not none))
    shapes.push(
      label(
        at,
        if fate.cut_off is some(time) {
          "{fate.place.name}, cut off {notation.clock(time)}"
        } else {
          fate.place.name
        },
      )
    )
  }

  shapes
}

fn line(course: [Point], color: Str, width: Int) -> Html {
  points = course.map(point => "{point.x},{point.y}").join(" ")
  "<polyline points='{points}' fill='none' stroke='{color}' stroke-width='{width}' stroke-linecap='round' stroke-linejoin='round'/>\n"
}

fn village_mark(at: Point, is_cut_off: Bool) -> Html {
  "<circle cx='{at.x}' cy='{at.y}' r='6' fill='{if is_cut_off { danger } else { "white" }}' stroke='{ink}' stroke-width='1.5'/>\n"
}

fn shelter_mark(at: Point) -> Html {
  "<polygon points='{at.x},{at.y - 9.0} {at.x + 9.0},{at.y + 7.0} {at.x - 9.0},{at.y + 7.0}' fill='{safety}' stroke='white'/>\n"
}

// A label goes on the side of its mark that's toward the middle, so it doesn't run off the page.
fn label(mark: Point, words: Str) -> Html {
  is_left = mark.x > margin + 0.8 * map_size
  x = mark.x + if is_left { -11.0 } else { 11.0 }
  anchor = if is_left { "end" } else { "start" }
  "<text x='{x}' y='{mark.y - 6.0}' text-anchor='{anchor}' stroke='white' stroke-width='3' paint-order='stroke'>{words}</text>\n"
}

fn legend(bands: [Band], frame: Frame, top: F64) -> List<Html> {
  var keys = bands.map(band => (swatch(band.color), Text(band.label)))
  keys.push((swatch(ground_colors[1]), "not under"))
  keys.push((swatch(wall_color), "no data"))

  middle = Point { x: 10.0, y: 0.0 }
  dash = [Point { x: 0.0, y: 0.0 }, Point { x: 20.0, y: 0.0 }]
  keys.push((line(dash, breach_color, 7), "breach"))
  keys.push((line(dash, ink, 2), "stays open"))
  keys.push((line(dash, danger, 2), "impassable"))
  keys.push((village_mark(middle, false), "village"))
  keys.push((village_mark(middle, true), "cut off"))
  keys.push((shelter_mark(middle), "shelter"))

  var shapes = List<Html>()
  for i, (mark, words) in keys {
    (x, y) = (margin + 120.0 * F64(i % 8), top + 28.0 * F64(i / 8))
    shapes.push("<g transform='translate({x} {y})'>{mark}<text x='27' y='5'>{words}</text></g>\n")
  }

  shapes.push(scale_bar(frame, top + 56.0))
  shapes
}

fn swatch(color: Str) -> Html { "<rect y='-8' width='20' height='16' fill='{color}'/>" }

// The bar is the longest power of ten that fits in a third of the map.
fn scale_bar(frame: Frame, y: F64) -> Html {
  metres_per_pixel = frame.cell_metres / pixels_per_cell(frame)
  metres = F64(10).pow((metres_per_pixel * map_size / 3.0).log10().floor())
  end = (margin + metres / metres_per_pixel).round()
  words = if metres >= 1000.0 { "{metres / 1000.0} km" } else { "{metres} m" }
  "{line([Point { x: margin, y }, Point { x: end, y }], ink, 2)}<text x='{end + 8.0}' y='{y + 5.0}'>{words}</text>"
}
