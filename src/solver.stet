// The time step that the program runs. It gives exactly the answers of plain.stet, but it works on
// rows with vectors, shares the rows among the cores, and skips ground that water hasn't reached.
// It also empties the outfalls, keeps each cell's highest surface and arrival time, and rings
// alarms.
import ./band { Band, Orders }
import ./face { Pace }
import ./faces
import ./land { Land }
import ./reach { Reach }
import ./row { Alarm, Row, Seconds, Span, Tag, empty }
import ./sweep { Rule }
import ./units { Depth, Level }

// How the rows are shared among the cores.
pub data Sharing {
  cores: Int,
  least_cells: Int = 3000,  // A band with less work than this costs more time than it saves.
  steps_per_deal: Int = 64,
}

pub type Solver {
  pub readonly deepest: Depth = 0,  // No cell is deeper than this now.
  arrival_depth: Depth,
  rung: List<Tag> = [],

  // Between them, the bands have every row in order.
  bands: List<Band>,
  sharing: Sharing,
  steps_since_deal: Int = 0,
  has_grown: Bool = false,

  reach: Reach,
}

// Starts with dry land. Water has arrived in a cell once it's `arrival_depth` deep.
pub fn Solver.new(land: Land, arrival_depth: Depth, sharing: Sharing) -> Solver {
  require arrival_depth > 0

  count = land.row_count()
  Solver {
    arrival_depth,
    bands: [Band(land, 0, List.filled_by(count, number => Row(land, number)))],
    sharing,
    reach: Reach(land),
  }
}

fn Solver.band_of(self, number: Size) -> Size {
  @bands.partition_point(band => band.first <= number) - 1
}

fn Solver.row(self, number: Size) -> edit Row {
  k = @band_of(number)
  @bands[k].rows[number - @bands[k].first]
}

// This and the next have all of row `number` of the land.
pub fn Solver.surfaces(self, land: Land, number: Size) -> [Level] {
  row = @row(number)
  if row.is_open() { row.strip.surface } else { land.ground_of_row(number) }
}

pub fn Solver.highest(self, land: Land, number: Size) -> [Level] {
  row = @row(number)
  if row.is_open() { row.highest } else { land.ground_of_row(number) }
}

pub fn Solver.arrivals(self, number: Size, columns: Span) -> List<Seconds?> {
  @row(number).arrivals(columns)
}

// `at` is a cell's index in the land, here and below.
pub fn Solver.surface_at(self, land: Land, at: Size) -> Level {
  @surfaces(land, at / land.stride)[at % land.stride]
}

pub fn Solver.highest_at(self, land: Land, at: Size) -> Level {
  @highest(land, at / land.stride)[at % land.stride]
}

pub fn Solver.arrival_at(self, land: Land, at: Size) -> Seconds? {
  column = at % land.stride
  @arrivals(at / land.stride, Span { from: column, to: column + 1 })[0]
}

// Adds water to one cell, or takes some away.
pub fn Solver.set_surface(edit self, land: Land, at: Size, level: Level, now: Seconds) {
  depth: Depth = level - land.ground[at]
  if level == @surface_at(land, at) { return }

  @deepest = max(@deepest, depth)
  @cover(land, at)

  (number, column) = (at / land.stride, at % land.stride)
  k = @band_of(number)
  edit band = @bands[k]
  edit row = band.rows[number - band.first]
  (row.strip.surface[column], row.highest[column]) = (level, max(row.highest[column], level))
  band.note_marks(land, number, Span { from: column, to: column + 1 }, @arrival_depth, now)
  band.rows[number - band.first].ring_for_falls(edit band.news.rung)

  for edit other in @bands { other.copy_surface(number, column, level) }
  @read_news(land, k)
}

// Replaces the alarm that `tag` has on a cell.
pub fn Solver.set_alarm(edit self, land: Land, at: Size, tag: Tag, alarm: Alarm) {
  @row(at / land.stride).set_alarm(at % land.stride, land.ground[at], tag, alarm)
}

// Returns the tags of the alarms that have rung since the last call, once each.
pub fn Solver.take_rung(edit self) -> List<Tag> {
  var tags = replace(edit @rung, [])
  tags.sort()
  tags.dedup()
  tags
}

// Moves the water on by one step, which ends at `now`. Returns the units that left the map.
pub fn Solver.step(edit self, land: Land, pace: Pace, now: Seconds) -> Int {
  if @reach.rows == empty { return 0 }

  @steps_since_deal += 1
  if @has_grown and @steps_since_deal >= @sharing.steps_per_deal { @deal(land) }

  rule = Rule { pace, can_skip_limits: faces.can_skip_limits(pace, @deepest, land.highest_ground) }
  orders = Orders {
    rule,
    now,
    arrival_depth: @arrival_depth,
    rows: @reach.rows,
    spans: @reach.spans,
  }

  @bands.parallel_each((_, edit each_band) => each_band.step(land, orders))
  for k in 1..@bands.size { band.trade(edit @bands[k - 1], edit @bands[k]) }

  var drained = 0
  @deepest = 0
  for k in 0..@bands.size {
    @deepest = max(@deepest, @bands[k].news.deepest)
    drained += @bands[k].news.drained
    @read_news(land, k)
  }

  drained
}

fn Solver.read_news(edit self, land: Land, k: Size) {
  while @bands[k].news.first_wet.pop() is some(at) { @cover(land, at) }
  while @bands[k].news.rung.pop() is some(tag) { @rung.push(tag) }
}

// Makes sure that the next step works on all that a wet cell can affect.
fn Solver.cover(edit self, land: Land, at: Size) {
  before = @reach.rows
  if @reach.cover(at / land.stride, at % land.stride) { @has_grown = true }
  if @reach.rows == before { return }

  for number in @reach.rows.from..=@reach.rows.to { @row(number).open(land.ground_of_row(number)) }
}

// A row costs about as much time as this many more cells would.
const cells_per_row = 32

// Shares out the rows again, so that each band has the same work.
fn Solver.deal(edit self, land: Land) {
  (@steps_since_deal, @has_grown) = (0, false)
  firsts = @fair_firsts()
  if firsts == @bands.map(band => band.first) { return }

  var rows = List<Row>()
  for edit band in @bands { rows.append(replace(edit band.rows, [])) }

  @bands.clear()
  for first in reverse firsts { @bands.push(Band(land, first, rows.split_off(first))) }
  @bands.reverse()
  for k in 1..@bands.size { band.join(edit @bands[k - 1], edit @bands[k]) }
}

// The first row of each band. Every band gets at least two of the rows to work on.
fn Solver.fair_firsts(self) -> List<Size> {
  work = @reach.spans[@reach.rows.from..@reach.rows.to].map(span => span.size() + cells_per_row)
  total = work.sum()
  count = min(@sharing.cores, total / @sharing.least_cells)

  var firsts: List<Size> = [0], done = 0, start = 0
  for i, cells in work {
    is_due = (2 * done + cells) * count >= 2 * total * firsts.size
    if is_due and start + 2 <= i <= work.size - 2 {
      firsts.push(@reach.rows.from + i)
      start = i
    }

    done += cells
  }

  firsts
}
