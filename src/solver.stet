// The time step that the program runs. It's tested to give exactly the answers of plain.stet, but
// it works on rows with vectors, shares the rows among the cores, and skips ground that water
// hasn't reached. It also empties the outfalls, keeps each cell's highest surface and arrival time,
// and rings alarms. Its claims are in the terms of view.stet.
import ./band { Band, Orders, Position }
import ./chain
import ./face { Pace }
import ./land { Land }
import ./plain
import ./reach { Reach }
import ./row { Alarm, Row, Span, Tag, empty }
import ./sweep { Rule }
import ./units { Depth, Level, Seconds }
import ./view { View }

// How the rows are shared among the cores.
pub data Sharing {
  cores: Int,
  least_cells: Int = 3000,  // A band with less work than this costs more time than it saves.
  steps_per_deal: Int = 64,
}

pub type Solver {
  pub readonly deepest: Depth = 0,
  arrival_depth: Depth,
  pub readonly rung: List<Tag> = [],
  bands: List<Band>,
  sharing: Sharing,
  steps_since_deal: Int = 0,
  has_grown: Bool = false,
  reach: Reach,

  pub readonly land: ProofOnly<Land>,
  pub readonly views: ProofOnly<List<View>>,

  // The alarms as they were set, by their cell's index in the land and their tag.
  pub readonly alarms: ProofOnly<Alarms> = proof_only(SpecMap()),
}
  claim @reach.stride == @land.stride and @reach.spans.size == @views.size

  // No depth is negative, or more than `deepest`, and all the water is where the next step works.
  claim view.is_on(@views, @land)
  claim every each in @views { each.is_no_deeper_than(@deepest) }
  claim view.is_within(@views, @reach)

  // Between them, the bands have every row in order, and true copies of the rows beside them.
  claim chain.is_chain(@bands, @views.size)
  claim every band in @bands { band.is_ready(@views, @land) and band.is_known(@reach, []) }
  claim are_set(@alarms, @views, @land)

pub type Alarms = SpecMap<(Size, Tag), Alarm>

spec fn are_set(alarms: Alarms, views: [View], land: Land) -> Bool {
  every (at, tag), alarm in alarms {
    views.get(at / land.stride) is some(row) and row.alarms.get((at % land.stride, tag)) == alarm
  }
}

// The units of water on the land.
pub spec fn Solver.held(self) -> Int { @views.sum(each => each.held()) }

// This and the next have every cell, by its index in the land.
pub spec fn Solver.surface(self) -> [Level] { view.surface_of(@views, @land) }

pub spec fn Solver.highest_surface(self) -> [Level] { view.highest_of(@views, @land) }

// Whether each alarm that should ring has rung, on the cells whose surface isn't as it was
// `before`.
pub spec fn Solver.has_rung_since(self, before: [Level]) -> Bool {
  has_rung(@alarms, @land.ground, before, @surface(), @rung)
}

pub spec fn has_rung(
  alarms: Alarms,
  ground: [Level],
  before: [Level],
  after: [Level],
  rung: [Tag],
) -> Bool {
  every (at, tag), alarm in alarms {
    if at < min(ground.size, min(before.size, after.size))
        and after[at] != before[at]
        and alarm.rings_at(after[at] - ground[at]) {
      rung.has(tag)
    }
  }
}

proof fn step_rings(alarms: Alarms, before: [View], after: [View], land: Land, rung: [Tag]) {
  require view.is_on(before, land), view.is_on(after, land), are_set(alarms, before, land)
  require every number, each in after {
    each.has_same_setting(before[number]) and each.has_rung(before[number], rung)
  }

  claim are_set(alarms, after, land)
  claim has_rung(
    alarms,
    land.ground,
    view.surface_of(before, land),
    view.surface_of(after, land),
    rung,
  )

  prove every (at, _), _ in alarms {
    if at < land.ground.size {
      (number, column) = (at / land.stride, at % land.stride)
      after[number].depth(column) == view.surface_of(after, land)[at] - land.ground[at]
        and before[number].depth(column) == view.surface_of(before, land)[at] - land.ground[at]
    }
  }
}

// Starts with dry land. Water has arrived in a cell once it's `arrival_depth` deep.
pub fn Solver.new(land: Land, arrival_depth: Depth, sharing: Sharing) -> Solver {
  require arrival_depth > 0
  claim identical(result.land, land) and result.held() == 0
  claim result.surface() == land.ground and result.highest_surface() == land.ground

  rows = List.filled_by(land.row_count(), number => Row(land, number))
  spec views = rows.map(row => View.of(row))
  prove every at in 0..land.ground.size {
    view.surface_of(views, land)[at] == land.ground[at]
      and view.highest_of(views, land)[at] == land.ground[at]
  } by {
    land.locate(at)
  }

  Solver {
    arrival_depth,
    bands: [Band(land, 0, rows)],
    sharing,
    reach: Reach(land),
    land: proof_only(land),
    views: proof_only(views),
  }
}

fn Solver.band_of(self, number: Size) -> Size {
  proved require number < @views.size
  claim never panics
  claim result < @bands.size and @bands[result].has(number)
  claim every k, band in @bands { k == result or not band.has(number) }

  @bands.partition_point(band => band.first <= number) - 1
}

fn Solver.row(self, number: Size) -> read Row {
  proved require number < @views.size
  claim never panics
  claim identical(View.of(result), @views[number])

  band = @bands[@band_of(number)]
  band.rows[number - band.first]
}

// This and the next have all of row `number` of the land.
pub fn Solver.surfaces(self, land: Land, number: Size) -> [Level] {
  require number < land.row_count()
  proved require identical(land, @land)
  claim never panics
  claim result == @views[number].surface

  row = @row(number)
  if row.is_open() { row.strip.surface } else { land.ground_of_row(number) }
}

pub fn Solver.highest(self, land: Land, number: Size) -> [Level] {
  require number < land.row_count()
  proved require identical(land, @land)
  claim never panics
  claim result == @views[number].highest

  row = @row(number)
  if row.is_open() { row.highest } else { land.ground_of_row(number) }
}

pub fn Solver.arrivals(self, number: Size, columns: Span) -> List<Seconds?> {
  require number < @reach.spans.size

  @row(number).arrivals(columns)
}

// `at` is a cell's index in the land, here and below.
pub fn Solver.surface_at(self, land: Land, at: Size) -> Level {
  require at < land.ground.size
  proved require identical(land, @land)
  claim never panics
  claim result == @surface()[at]

  @surfaces(land, at / land.stride)[at % land.stride]
}

pub fn Solver.highest_at(self, land: Land, at: Size) -> Level {
  require at < land.ground.size
  proved require identical(land, @land)
  claim never panics
  claim result == @highest_surface()[at]

  @highest(land, at / land.stride)[at % land.stride]
}

pub fn Solver.arrival_at(self, land: Land, at: Size) -> Seconds? {
  column = at % land.stride
  @arrivals(at / land.stride, Span { from: column, to: column + 1 })[0]
}

// Adds water to one cell, or takes some away.
pub fn Solver.set_surface(edit self, land: Land, at: Size, level: Level, now: Seconds) {
  require at < land.ground.size
  proved require identical(land, @land)
  spec before = (old self).surface()
  spec highest = (old self).highest_surface()
  claim @surface() == before.with_item_at(at, level)
  claim @highest_surface() == highest.with_item_at(at, max(highest[at], level))
  claim @held() == (old self).held() + level - before[at]
  claim @has_rung_since(before) and (old @rung).is_prefix_of(@rung)

  proof land.locate(at)
  depth: Depth = level - land.ground[at]
  if level == @surface_at(land, at) { return }

  position: Position = (at / land.stride, at % land.stride)
  k = @band_of(position.0)
  if chain.cover(edit @reach, edit @bands, land, [position], @views) { @has_grown = true }

  spec was = @views
  spec views = was.with_item_at(position.0, was[position.0].with_surface(position.1, level))
  @deepest = max(@deepest, depth)
  spec covered = @bands
  @bands[k].set_surface(land, position, level, @arrival_depth, now, edit @rung)
  prove every band in @bands {
    band.shows(views) and band.is_known(@reach, []) and band.is_at_rest(land.stride)
  }

  spec bands = @bands
  for done in 0..@bands.size {
    invariant @bands.size == bands.size and every j, band in @bands {
      band.is_like(bands[j]) and band.sees(if j < done { views } else { was })
    }

    @bands[done].copy_surface(position, level)
  }

  @views = proof_only(views)
  proof view.set_one(was, land, at, level)
  prove views[position.0].has_rung(was[position.0], @rung)
  prove are_set(@alarms, @views, @land)
}

// Gives a cell a new surface, as if the last step had left it so. What the step really left there
// then counts toward neither its highest surface nor its arrival. `highest_before` is its highest
// surface before that step.
pub fn Solver.revise_surface(
  edit self,
  land: Land,
  at: Size,
  level: Level,
  highest_before: Level,
  now: Seconds,
) {
  require at < land.ground.size
  proved require identical(land, @land) and highest_before <= @highest_surface()[at]
  spec before = (old self).surface()
  claim @surface() == before.with_item_at(at, level)
  claim @highest_surface()
    == (old self).highest_surface().with_item_at(at, max(highest_before, level))
  claim @held() == (old self).held() + level - before[at]
  claim @has_rung_since(before) and (old @rung).is_prefix_of(@rung)

  @set_surface(land, at, level, now)
  @lower_highest(land, at, max(highest_before, level))
}

// Makes a cell's highest surface and its arrival what they'd be if its water had been no higher
// than `level`. Alarms that have rung stay rung.
fn Solver.lower_highest(edit self, land: Land, at: Size, level: Level) {
  require at < land.ground.size
  proved require identical(land, @land) and @surface()[at] <= level <= @highest_surface()[at]
  claim @highest_surface() == (old self).highest_surface().with_item_at(at, level)
  claim @surface() == (old self).surface() and @held() == (old self).held()

  proof land.locate(at)
  if level == @highest_at(land, at) { return }

  position: Position = (at / land.stride, at % land.stride)
  k = @band_of(position.0)
  @bands[k].lower_highest(land, position, level, @arrival_depth)
  @views =
    proof_only(@views.with_item_at(position.0, @views[position.0].with_highest(position.1, level)))
}

// Replaces the alarm that `tag` has on a cell.
pub fn Solver.set_alarm(edit self, land: Land, at: Size, tag: Tag, alarm: Alarm) {
  require at < land.ground.size
  proved require identical(land, @land)
  claim identical(@alarms, (old @alarms).with_entry((at, tag), alarm))
  claim @surface() == (old self).surface() and @highest_surface() == (old self).highest_surface()
  claim @held() == (old self).held()

  proof land.locate(at)
  position: Position = (at / land.stride, at % land.stride)
  k = @band_of(position.0)
  @bands[k].set_alarm(position, land.ground[at], tag, alarm)
  @views = proof_only(
    @views.with_item_at(position.0, @views[position.0].with_alarm(position.1, tag, alarm))
  )
  @alarms = proof_only(@alarms.with_entry((at, tag), alarm))
}

// Returns the tags of the alarms that have rung since the last call, once each.
pub fn Solver.take_rung(edit self) -> List<Tag> {
  claim every tag in old @rung { result.has(tag) }

  var tags = replace(edit @rung, [])
  tags.sort()
  tags.dedup()
  tags
}

// Moves the water on by one step, which ends at `now`. Returns the units that left the map.
pub fn Solver.step(edit self, land: Land, pace: Pace, now: Seconds) -> Int {
  proved require identical(land, @land)

  // No water appears or vanishes.
  claim @held() + result == (old self).held()

  // A cell changes by at most a quarter of the water that's above both grounds at each of its
  // faces.
  claim every number, each in @views { each.follows(old @views, number, land) }

  // So a cell only gains water if a neighbor's surface is above the ground on both sides.
  claim every at, level in @surface() {
    if plain.has_no_inflow(land, (old self).surface(), at) { level <= (old self).surface()[at] }
  }

  claim every at, level in @highest_surface() {
    if land.is_cell(at) {
      level == max((old self).highest_surface()[at], @surface()[at])
    }
  }

  // No alarm is missed.
  claim @has_rung_since((old self).surface()) and (old @rung).is_prefix_of(@rung)

  if @reach.rows == empty { return 0 }

  @steps_since_deal += 1
  if @has_grown and @steps_since_deal >= @sharing.steps_per_deal { @deal(land) }

  spec before = @views
  rule = Rule(pace, @deepest, land)
  orders = Orders { rule, now, arrival_depth: @arrival_depth, reach: @reach, before: @views }
  chain.step_bands(edit @bands, land, orders)
  (news, views) = chain.gather(@bands, land, orders)
  chain.trade_copies(edit @bands, views)

  @deepest = news.deepest
  @rung.extend(news.rung)
  if chain.cover(edit @reach, edit @bands, land, news.first_wet, views) { @has_grown = true }
  @views = views

  proof view.step_keeps_setting(before, views, land)
  proof step_rings(@alarms, before, views, land, news.rung)
  proof view.step_by_index(before, views, land)
  news.drained
}

// A row costs about as much time as this many more cells would.
const cells_per_row = 32

// Shares out the rows again, so that each band has the same work.
fn Solver.deal(edit self, land: Land) {
  proved require identical(land, @land)

  (@steps_since_deal, @has_grown) = (0, false)
  firsts = @fair_firsts()
  if firsts == @bands.map(band => band.first) { return }

  @bands = chain.bands_from(
    chain.rows_of(replace(edit @bands, []), @reach, @views),
    firsts,
    land,
    @reach,
    @views,
  )
}

// The first row of each band. Every band gets at least two of the rows to work on.
fn Solver.fair_firsts(self) -> List<Size> {
  work = @reach.spans[@reach.rows.from..@reach.rows.to].map(span => span.size() + cells_per_row)
  total = work.sum()
  count = min(@sharing.cores, total / @sharing.least_cells)

  var firsts: List<Size> = [0], done = 0, start = 0
  for i, cells in work {
    is_due = (2 * done + cells) * count >= 2 * total * firsts.size
    if is_due and start + 2 <= i <= work.size - 2 {
      firsts.push(@reach.rows.from + i)
      start = i
    }

    done += cells
  }

  firsts
}
