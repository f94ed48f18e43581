// The time step that the program runs. It gives exactly the answers of plain.stet, but it works on
// rows with vectors, shares the rows among the cores, and skips ground that water hasn't reached.
// It also empties the outfalls, keeps each cell's highest surface and arrival time, and rings
// alarms.
import ./band { Band, Orders, Site }
import ./face { Pace }
import ./land { Land }
import ./reach { Reach }
import ./row { Alarm, Row, Seconds, Span, Tag, empty }
import ./sweep { Rule }
import ./units { Depth, Level }
import ./view { View }

// How the rows are shared among the cores.
pub data Sharing {
  cores: Int,
  least_cells: Int = 3000,  // A band with less work than this costs more time than it saves.
  steps_per_deal: Int = 64,
}

pub type Solver {
  pub readonly deepest: Depth = 0,  // No cell is deeper than this now.
  arrival_depth: Depth,
  rung: List<Tag> = [],

  // Between them, the bands have every row in order.
  bands: List<Band>,
  sharing: Sharing,
  steps_since_deal: Int = 0,
  has_grown: Bool = false,

  reach: Reach,
  views: ProofOnly<List<View>>,
}

// Starts with dry land. Water has arrived in a cell once it's `arrival_depth` deep.
pub fn Solver.new(land: Land, arrival_depth: Depth, sharing: Sharing) -> Solver {
  require arrival_depth > 0

  rows = List.filled_by(land.row_count(), number => Row(land, number))
  spec views = rows.map(row => View.of(row))
  Solver {
    arrival_depth,
    bands: [Band(land, 0, rows)],
    sharing,
    reach: Reach(land),
    views: proof_only(views),
  }
}

fn Solver.band_of(self, number: Size) -> Size {
  @bands.partition_point(band => band.first <= number) - 1
}

fn Solver.row(self, number: Size) -> read Row {
  k = @band_of(number)
  @bands[k].rows[number - @bands[k].first]
}

// This and the next have all of row `number` of the land.
pub fn Solver.surfaces(self, land: Land, number: Size) -> [Level] {
  row = @row(number)
  if row.is_open() { row.strip.surface } else { land.ground_of_row(number) }
}

pub fn Solver.highest(self, land: Land, number: Size) -> [Level] {
  row = @row(number)
  if row.is_open() { row.highest } else { land.ground_of_row(number) }
}

pub fn Solver.arrivals(self, number: Size, columns: Span) -> List<Seconds?> {
  @row(number).arrivals(columns)
}

// `at` is a cell's index in the land, here and below.
pub fn Solver.surface_at(self, land: Land, at: Size) -> Level {
  @surfaces(land, at / land.stride)[at % land.stride]
}

pub fn Solver.highest_at(self, land: Land, at: Size) -> Level {
  @highest(land, at / land.stride)[at % land.stride]
}

pub fn Solver.arrival_at(self, land: Land, at: Size) -> Seconds? {
  column = at % land.stride
  @arrivals(at / land.stride, Span { from: column, to: column + 1 })[0]
}

// Adds water to one cell, or takes some away.
pub fn Solver.set_surface(edit self, land: Land, at: Size, level: Level, now: Seconds) {
  depth: Depth = level - land.ground[at]
  if level == @surface_at(land, at) { return }

  @deepest = max(@deepest, depth)
  site: Site = (at / land.stride, at % land.stride)
  @cover(land, site)
  @bands[@band_of(site.0)].set_surface(land, site, level, @arrival_depth, now, edit @rung)
  for edit band in @bands { band.copy_surface(site, level) }
}

// Replaces the alarm that `tag` has on a cell.
pub fn Solver.set_alarm(edit self, land: Land, at: Size, tag: Tag, alarm: Alarm) {
  site: Site = (at / land.stride, at % land.stride)
  @bands[@band_of(site.0)].set_alarm(site, land.ground[at], tag, alarm)
}

// Returns the tags of the alarms that have rung since the last call, once each.
pub fn Solver.take_rung(edit self) -> List<Tag> {
  var tags = replace(edit @rung, [])
  tags.sort()
  tags.dedup()
  tags
}

// Moves the water on by one step, which ends at `now`. Returns the units that left the map.
pub fn Solver.step(edit self, land: Land, pace: Pace, now: Seconds) -> Int {
  if @reach.rows == empty { return 0 }

  @steps_since_deal += 1
  if @has_grown and @steps_since_deal >= @sharing.steps_per_deal { @deal(land) }

  rule = Rule(pace, @deepest, land)
  orders = Orders { rule, now, arrival_depth: @arrival_depth, reach: @reach, before: @views }
  @bands.parallel_each((_, edit each_band) => each_band.step(land, orders))
  for k in 1..@bands.size { band.trade(edit @bands[k - 1], edit @bands[k]) }

  var drained = 0, crossing = 0, first_wet = List<Site>()
  @deepest = 0
  for band in @bands {
    check_crossing(crossing, band.news.received)
    crossing = band.news.sent
    @deepest = max(@deepest, band.news.deepest)
    drained += band.news.drained
    first_wet.extend(band.news.first_wet)
    @rung.extend(band.news.rung)
  }

  check_crossing(crossing, 0)
  for site in first_wet { @cover(land, site) }
  drained
}

// Two neighbors each work out the flows between them. That they get the same is not proved.
fn check_crossing(sent: Int, received: Int) {
  claim sent == received

  if sent != received { panic("what one band sends is what the next receives") }
}

// Makes sure that the next step works on all that a wet cell can affect.
fn Solver.cover(edit self, land: Land, site: Site) {
  before = @reach.rows
  if @reach.cover(site.0, site.1) { @has_grown = true }
  if @reach.rows == before { return }

  for edit band in @bands {
    band.open(land, Span { from: @reach.rows.from, to: @reach.rows.to + 1 })
  }
}

// A row costs about as much time as this many more cells would.
const cells_per_row = 32

// Shares out the rows again, so that each band has the same work.
fn Solver.deal(edit self, land: Land) {
  (@steps_since_deal, @has_grown) = (0, false)
  firsts = @fair_firsts()
  if firsts == @bands.map(band => band.first) { return }

  var rows = List<Row>()
  for band in replace(edit @bands, []) { rows.append(band.into_rows()) }

  for first in reverse firsts { @bands.push(Band(land, first, rows.split_off(first))) }
  @bands.reverse()
  for k in 1..@bands.size { band.join(edit @bands[k - 1], edit @bands[k]) }
}

// The first row of each band. Every band gets at least two of the rows to work on.
fn Solver.fair_firsts(self) -> List<Size> {
  work = @reach.spans[@reach.rows.from..@reach.rows.to].map(span => span.size() + cells_per_row)
  total = work.sum()
  count = min(@sharing.cores, total / @sharing.least_cells)

  var firsts: List<Size> = [0], done = 0, start = 0
  for i, cells in work {
    is_due = (2 * done + cells) * count >= 2 * total * firsts.size
    if is_due and start + 2 <= i <= work.size - 2 {
      firsts.push(@reach.rows.from + i)
      start = i
    }

    done += cells
  }

  firsts
}
