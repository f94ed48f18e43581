// Puts what happened into words and files.
import unicode
import ./ascii_grid
import ./atlas { Atlas }
import ./flood { Flood, Trace }
import ./frame { Frame }
import ./notation { clock, metres, millimetres, thousandths_of_hours }
import ./units { Depth }

// Each cell's greatest depth, in metres.
pub fn write_depths<E>(frame: Frame, flood: Flood, add: fn([u8]) fails E) {
  ascii_grid.write(frame, row => flood.traces(row).map(thousandths_of_metres), add)
}

fn thousandths_of_metres(trace: Trace) -> Size? {
  if trace.is_wall() { none } else { millimetres(trace.greatest_depth) }
}

// The hour at which each cell went under.
pub fn write_arrivals<E>(frame: Frame, flood: Flood, add: fn([u8]) fails E) {
  ascii_grid.write(
    frame,
    row => flood.traces(row).map(cell => cell.arrival.map(thousandths_of_hours)),
    add,
  )
}

// How far the flood got, and where its water is.
pub fn water(flood: Flood) -> Text {
  var cells_under = 0, deepest: Depth = 0
  for row in 0..flood.land.rows {
    for trace in flood.traces(row) {
      if trace.arrival is not none { cells_under += 1 }
      deepest = max(deepest, trace.greatest_depth)
    }
  }

  square_km = F64(cells_under) * flood.land.cell_metres * flood.land.cell_metres / 1e6
  rows: List<List<Text>> = [
    ["Water", "m³", "units"],
    ledger_row(flood, "entered", flood.ledger.entered),
    ledger_row(flood, "remains", flood.remaining()),
    ledger_row(flood, "left by the breach", flood.ledger.back_to_river),
    ledger_row(flood, "left over the edges", flood.ledger.over_edges),
  ]

  """
    In {clock(flood.seconds())} hours, {square_km.to_fixed(2)} km² went under, to at most {metres(deepest)}.

    {unicode.format_table(rows, [:left, :right, :right])}
    """
}

fn ledger_row(flood: Flood, title: Str, amount: Int) -> List<Text> {
  [title, flood.land.cubic_metres(amount).to_fixed(0).with_commas(), amount.with_commas()]
}

// Signs that the flood may look safer than it is.
pub fn warnings(flood: Flood, atlas: Atlas) -> List<Text> {
  // No shelter goes under without a warning.
  claim every place in atlas.places {
    if place.kind is :shelter and flood.arrival(place.cell) is some(time) {
      result.has("the shelter {place.name} goes under at {clock(time)}")
    }
  }

  var found = List<Text>()
  has_spread = flood.has_spread()
  if not has_spread {
    found.push(
      "no water got past the breach. Check its place and its sill against the river's levels"
    )
  }

  if flood.is_breach_on_open_edge() {
    found.push("the breach is on an open edge, so much of its water runs straight off the map")
  }

  if has_spread and flood.is_breach_partly_blocked() {
    found.push("part of the breach is blocked by high ground. Check --thickness")
  }

  if flood.has_ground_on_both_sides_of_breach() {
    found.push(
      "the breach has ground on both sides. Mark the river as no data, and check --thickness"
    )
  }

  for road in atlas.roads {
    if road.cells.any(cell => flood.land.is_wall(cell)) {
      found.push("{atlas.describe(road)} is taken to stay dry where the ground has no data")
    }
  }

  for place in atlas.places {
    if place.kind is :shelter and flood.arrival(place.cell) is some(time) {
      found.push("the shelter {place.name} goes under at {clock(time)}")
    }
  }

  found
}
