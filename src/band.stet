// The rows that one core takes through each time step. They stay in that core's cache, and all that
// it shares with the others is a copy of the rows at each end.
import ./face { Flow }
import ./land { Land, margin }
import ./reach { Reach }
import ./row { Alarm, Row, Span, Strip, Tag }
import ./sweep { Rule, Sweep }
import ./units { Depth, Level, Seconds }
import ./view { View }

// A cell, by the number of its row in the land and its column there.
pub type Position = (Size, Size)

// What happened in the last step.
pub data News {
  deepest: Depth = 0,
  drained: Int = 0,   // the units that left over an open edge
  received: Int = 0,  // from the band above
  sent: Int = 0,      // to the band below
  first_wet: List<Position> = [],
  rung: List<Tag> = [],
}

// What every band is told about a step.
pub data Orders {
  rule: Rule,
  now: Seconds,
  arrival_depth: Depth,
  reach: read Reach,  // Nothing changes outside it.
  before: ProofOnly<List<View>>,
}

pub spec fn Orders.suit(self, land: Land) -> Bool {
  @rule.suits(@before, land)
    and view.is_within(@before, @reach)
    and @reach.stride == land.stride
    and @reach.spans.size == @before.size
}

pub type Band {
  pub readonly first: Size,  // the number of its first row
  pub readonly rows: List<Row>,
  pub readonly news: News = News {},
  sweep: Sweep,

  // These are copies of the rows on each side, as they were before the step. The flows out of the
  // row above are found again here, rather than waited for.
  above: Row,
  into_above: List<Flow> = [],
  below: Strip = Strip {},

  // A step makes the same copies for the neighbors. They're empty where there isn't one.
  top: Strip = Strip {},
  bottom: Strip = Strip {},
  into_bottom: List<Flow> = [],
}

// Whether its rows are those of `views`.
pub spec fn Band.shows(self, views: [View]) -> Bool {
  @first + @rows.size <= views.size
    and every i, row in @rows { identical(View.of(row), views[@first + i]) }
}

pub spec fn Band.sees_above(self, views: [View]) -> Bool {
  @first == 0 or (views.get(@first - 1) is some(row) and @above.strip.surface == row.surface)
}

pub spec fn Band.sees_below(self, views: [View]) -> Bool {
  end = @first + @rows.size
  end >= views.size or @below.surface == views[end].surface
}

pub spec fn Band.sees(self, views: [View]) -> Bool { @sees_above(views) and @sees_below(views) }

pub spec fn Band.is_ready(self, views: [View], land: Land) -> Bool {
  @shows(views) and @sees(views) and @is_at_rest(land.stride)
}

pub spec fn Band.has(self, number: Int) -> Bool { @first <= number < @first + @rows.size }

// Whether two bands differ only in their copies and their news.
pub spec fn Band.is_like(self, other: Band) -> Bool {
  @first == other.first and identical(@rows, other.rows) and identical(@sweep, other.sweep)
}

// Whether the copies for its neighbors, in a land of `count` rows, are up to date.
pub spec fn Band.has_copies(self, count: Int) -> Bool {
  @has_top_copy() and @has_bottom_copy(count)
}

pub spec fn Band.has_top_copy(self) -> Bool {
  @rows.size > 0 and (@first == 0 or @top.surface == View.of(@rows[0]).surface)
}

pub spec fn Band.has_bottom_copy(self, count: Int) -> Bool {
  @rows.size > 0
    and (@first + @rows.size >= count or @bottom.surface == View.of(@rows[@rows.size - 1]).surface)
}

pub spec fn Band.is_at_rest(self, stride: Int) -> Bool { @sweep.is_at_rest(stride) }

// Whether each cell that has been wet is covered, or else is among `first_wet`.
pub spec fn Band.is_known(self, reach: Reach, first_wet: [Position]) -> Bool {
  every i, row in @rows { is_row_known(row, @first + i, reach, first_wet) }
}

pub spec fn is_row_known(row: Row, number: Int, reach: Reach, first_wet: [Position]) -> Bool {
  every column in 0..row.ground.size {
    (row.is_never_wet(column) and View.of(row).depth(column) == 0)
      or reach.covers(number, column)
      or is_among(first_wet, number, column)
  }
}

pub spec fn is_among(positions: [Position], number: Int, column: Int) -> Bool {
  any position in positions { position.0 == number and position.1 == column }
}

pub spec fn Band.held(self) -> Int { @rows.sum(row => View.of(row).held()) }

// Whether `after` is what a step may make of row `number`, and this has all that happened to it.
pub spec fn News.tells_of(self, after: View, number: Int, orders: Orders, land: Land) -> Bool {
  0 <= number < orders.before.size
    and after.follows(orders.before, number, land)
    and after.has_rung(orders.before[number], @rung)
    and after.is_no_deeper_than(@deepest)
    and every column in 0..after.ground.size {
      after.depth(column) == 0
        or orders.reach.covers(number, column)
        or is_among(@first_wet, number, column)
    }
}

pub spec fn has_stepped(row: Row, number: Int, news: News, orders: Orders, land: Land) -> Bool {
  news.tells_of(View.of(row), number, orders, land)
    and is_row_known(row, number, orders.reach, news.first_wet)
}

pub spec fn Band.is_done(self, orders: Orders, land: Land) -> Bool {
  @first + @rows.size <= orders.before.size
    and @is_at_rest(land.stride)
    and @has_copies(orders.before.size)
    and (every i, row in @rows { has_stepped(row, @first + i, @news, orders, land) })
    and @held() + @news.drained + @news.sent
      == orders.before[@first..@first + @rows.size].sum(each => each.held()) + @news.received
}

pub spec fn News.adds_to(self, earlier: News) -> Bool {
  @deepest >= earlier.deepest
    and (every tag in earlier.rung { @rung.has(tag) })
    and every position in earlier.first_wet { @first_wet.has(position) }
}

pub proof fn News.still_tells(
  self,
  later: News,
  after: View,
  number: Int,
  orders: Orders,
  land: Land,
) {
  require @tells_of(after, number, orders, land), later.adds_to(self)
  claim later.tells_of(after, number, orders, land)
}

// Takes in the news of the next band to the south.
pub fn News.add(edit self, next: News) {
  claim @adds_to(old self) and @adds_to(next)
  claim @drained == old @drained + next.drained and @sent == next.sent

  @deepest = max(@deepest, next.deepest)
  @drained += next.drained
  @sent = next.sent
  @first_wet.extend(next.first_wet)
  @rung.extend(next.rung)
}

pub fn Band.new(land: Land, first: Size, take rows: List<Row>) -> Band {
  claim result.first == first and identical(result.rows, rows) and result.is_at_rest(land.stride)

  Band { first, rows, sweep: Sweep(land.stride), above: Row(land, max(first - 1, 0)) }
}

pub fn Band.end(self) -> Size { @first + @rows.size }

pub fn Band.into_rows(take self) -> List<Row> { take @rows }

// Makes two new bands neighbors.
pub fn join(edit upper: Band, edit lower: Band) {
  require upper.rows.size >= 2, upper.rows[upper.rows.size - 1].is_open()
  require lower.rows.size >= 2, lower.rows[0].is_open()

  last = upper.rows.size - 1
  upper.bottom = upper.rows[last].strip
  upper.into_bottom = upper.rows[last - 1].strip.south
  lower.top = lower.rows[0].strip
  (lower.above.strip, lower.into_above, upper.below) = (upper.bottom, upper.into_bottom, lower.top)
}

// Gives each of two neighbors the copies that the other made in the last step.
pub fn trade(edit upper: Band, edit lower: Band) {
  swap(edit upper.bottom, edit lower.above.strip)
  swap(edit upper.into_bottom, edit lower.into_above)
  swap(edit upper.below, edit lower.top)
}

// Gets those of its rows that are in `numbers` ready for water.
pub fn Band.open(edit self, land: Land, numbers: Span) {
  proved require @first + @rows.size <= land.rows + 4
  proved require every i, row in @rows { row.ground == land.row(@first + i) }
  claim @rows.size == old @rows.size and every i, row in @rows { is_alike(row, (old @rows)[i]) }

  for number in max(numbers.from, @first)..min(numbers.to, @end()) {
    @rows[number - @first].open(land.ground_of_row(number))
  }
}

spec fn is_alike(row: Row, was: Row) -> Bool {
  identical(View.of(row), View.of(was)) and keeps_never_wet(row, was)
}

spec fn keeps_never_wet(row: Row, was: Row) -> Bool {
  every column in 0..row.ground.size { not was.is_never_wet(column) or row.is_never_wet(column) }
}

pub fn Band.set_alarm(edit self, position: Position, ground: Level, tag: Tag, alarm: Alarm) {
  proved require @rows.get(position.0 - @first) is some(row)
    and row.ground.get(position.1) == ground
  claim @rows.size == old @rows.size and every i, row in @rows {
    was = (old @rows)[i]
    keeps_never_wet(row, was)
      and identical(
        View.of(row),
        if @first + i == position.0 {
          View.of(was).with_alarm(position.1, tag, alarm)
        } else {
          View.of(was)
        },
      )
  }

  @rows[position.0 - @first].set_alarm(position.1, ground, tag, alarm)
}

// Changes one of its cells between steps.
pub fn Band.set_surface(
  edit self,
  land: Land,
  position: Position,
  level: Level,
  arrival_depth: Depth,
  now: Seconds,
  edit rung: List<Tag>,
) {
  require @first <= position.0 < @end(), @rows[position.0 - @first].is_open()
  spec was = View.of((old @rows)[position.0 - old @first])
  proved require position.0 < land.rows + 4
    and was.ground == land.row(position.0)
    and was.is_sound(land.stride)
  proved require position.1 < land.stride and level >= was.ground[position.1]
  claim @rows.size == old @rows.size and (old rung).is_prefix_of(rung)
  claim every i, row in @rows { @first + i == position.0 or identical(row, (old @rows)[i]) }
  claim identical(View.of(@rows[position.0 - @first]), was.with_surface(position.1, level))
  claim View.of(@rows[position.0 - @first]).has_rung(was, rung)
  claim every column in 0..land.stride {
    if column != position.1 and (old @rows)[position.0 - @first].is_never_wet(column) {
      @rows[position.0 - @first].is_never_wet(column)
    }
  }

  (number, column) = position
  edit row = @rows[number - @first]
  (row.strip.surface[column], row.highest[column]) = (level, max(row.highest[column], level))

  var first_wet = List<Position>()
  span = Span { from: column, to: column + 1 }
  note_marks(edit row, land, number, span, arrival_depth, now, edit rung, edit first_wet)
  row.ring_for_falls(edit rung)
}

// Makes one of its cells' record say that its water has been no higher than `level`.
pub fn Band.lower_highest(
  edit self,
  land: Land,
  position: Position,
  level: Level,
  arrival_depth: Depth,
) {
  require @first <= position.0 < @end(), @rows[position.0 - @first].is_open()
  claim @rows.size == old @rows.size and every i, row in @rows {
    was = (old @rows)[i]
    keeps_never_wet(row, was)
      and identical(
        View.of(row),
        if @first + i == position.0 {
          View.of(was).with_highest(position.1, level)
        } else {
          View.of(was)
        },
      )
  }

  (number, column) = position
  edit row = @rows[number - @first]
  row.highest[column] = level
  if level - land.ground_of_row(number)[column] < arrival_depth {
    row.forget_arrival(column, arrival_depth)
  }
}

// Keeps its copy of a row up to date, if it has one, when a cell is changed between steps.
pub fn Band.copy_surface(edit self, position: Position, level: Level) {
  (number, column) = position
  if number + 1 == @first { @above.strip.surface[column] = level }
  if number == @end() { @below.surface[column] = level }
}

pub fn Band.step(edit self, land: Land, orders: Orders) {
  // Each end of it that has a neighbor is among the rows to work on.
  require @rows.size > 0, orders.reach.rows.size() > 0
  require @first == 0 or orders.reach.rows.has(@first)
  require @end() == orders.reach.spans.size or orders.reach.rows.has(@end() - 1)

  proved require orders.suit(land) and @is_at_rest(land.stride) and @is_known(orders.reach, [])
  proved require @shows(orders.before) and @sees(orders.before)
  claim @rows.size == old @rows.size and @is_done(orders, land)

  prove @held() == orders.before[@first..@first + @rows.size].sum(each => each.held())

  (rows, spans) = (orders.reach.rows, orders.reach.spans[..])
  (has_above, has_below) = (@first > 0, @end() < spans.size)
  (@news.deepest, @news.drained, @news.received) = (0, 0, 0)
  @news.first_wet.clear()
  @news.rung.clear()

  if has_above {
    span = spans[@first - 1]
    @sweep.start_at(@into_above, @above.strip, span)
    find_flows(edit @sweep, land, @first - 1, orders, edit @above, @rows, @below)
    @news.received = @sweep.pass_over(@above.strip, span)
  }

  (start, end) = (max(rows.from, @first), min(rows.to, @end()))
  prove every i, row in @rows {
    if not rows.has(@first + i) { has_stepped(row, @first + i, @news, orders, land) }
  } by {
    idle_row_has_stepped(row, @first + i, @news, orders, land)
  }

  for number in start..end {
    invariant @rows.size == old @rows.size and @sweep.from_north.size == land.stride

    // What comes from the row above is no more than that row could send.
    invariant @sweep.may_enter(orders.before, number)
    invariant number == start or @sweep.only_enters_within(spans[number - 1])
    invariant @held() + @news.drained + @sweep.from_north.sum()
      == (old self).held() + @news.received
    invariant every i, row in @rows {
      if number <= @first + i < end {
        identical(row, (old @rows)[i])
      } else {
        has_stepped(row, @first + i, @news, orders, land)
      }
    }

    invariant every i, row in @rows {
      if start <= @first + i < number { row.is_open() } else { identical(row, (old @rows)[i]) }
    }

    i = number - @first
    spec earlier = @news
    spec were = @rows
    step_row(edit @sweep, edit @news, land, number, orders, edit @rows[i], @rows[i + 1..], @below)
    prove every j, row in were {
      if has_stepped(row, @first + j, earlier, orders, land) {
        has_stepped(row, @first + j, @news, orders, land)
      }
    }
  }

  @news.sent = @sweep.finish(spans[end - 1])
  if has_above { copy_strip(@rows[0].strip, edit @top, spans[@first]) }
  if has_below {
    last = @rows.size - 1
    copy_strip(@rows[last].strip, edit @bottom, spans[end - 1])
    Span { from, to } = spans[end - 2]
    @into_bottom[from..to].copy_from(@rows[last - 1].strip.south[from..to])
  }
}

proof fn idle_row_has_stepped(row: Row, number: Int, news: News, orders: Orders, land: Land) {
  require orders.suit(land), 0 <= number < orders.before.size, not orders.reach.rows.has(number)
  require identical(View.of(row), orders.before[number]),
    is_row_known(row, number, orders.reach, [])
  claim has_stepped(row, number, news, orders, land)
}

// `rest` has the band's rows after this one, and `below` comes after those.
spec fn comes_next(rest: [Row], below: Strip, view: View) -> Bool {
  if rest.size > 0 { identical(View.of(rest[0]), view) } else { below.surface == view.surface }
}

inline fn step_row(
  edit sweep: Sweep,
  edit news: News,
  land: Land,
  number: Size,
  orders: Orders,
  edit row: Row,
  rest: [Row],
  below: Strip,
) {
  require row.is_open()
  proved require orders.suit(land) and orders.reach.rows.has(number)
  proved require identical(View.of(row), orders.before[number])
    and is_row_known(row, number, orders.reach, [])
  proved require comes_next(rest, below, orders.before[number + 1])
  proved require sweep.from_north.size == land.stride and sweep.may_enter(orders.before, number)
  claim sweep.from_north.size == land.stride and sweep.may_enter(orders.before, number + 1)
  claim sweep.only_enters_within(orders.reach.spans[number])
  claim row.is_open() and has_stepped(row, number, news, orders, land)
  claim news.adds_to(old news) and news.received == old news.received
  claim View.of(row).held() + news.drained + sweep.from_north.sum()
    == orders.before[number].held() + old news.drained + (old sweep.from_north).sum()

  span = orders.reach.spans[number]
  proof enters_within_span(sweep, number, orders, land)
  find_flows(edit sweep, land, number, orders, edit row, rest, below)
  (depth, is_at_mark) = sweep.move_water(land, number, span, edit row, orders.before)
  news.deepest = max(news.deepest, depth)
  if is_at_mark {
    note_marks(
      edit row,
      land,
      number,
      span,
      orders.arrival_depth,
      orders.now,
      edit news.rung,
      edit news.first_wet,
    )
  }

  prove has_rung_for_rises(row, span, news.rung)
  prove is_row_known(row, number, orders.reach, news.first_wet)
  prove View.of(row).is_no_deeper_than(news.deepest)
  prove View.of(row).follows(orders.before, number, land)
  news.drained += drain_outfalls(edit row.strip.surface, land, number, span)
  row.ring_for_falls(edit news.rung)
  prove View.of(row).follows(orders.before, number, land)
  prove View.of(row).has_rung(orders.before[number], news.rung)
  prove View.of(row).is_no_deeper_than(news.deepest)
  prove is_row_known(row, number, orders.reach, news.first_wet)
}

// Water only comes from a wet cell, and the cells above and below that are worked on.
proof fn enters_within_span(sweep: Sweep, number: Int, orders: Orders, land: Land) {
  require orders.suit(land), orders.reach.rows.has(number), sweep.may_enter(orders.before, number)
  claim sweep.only_enters_within(orders.reach.spans[number])
}

inline fn find_flows(
  edit sweep: Sweep,
  land: Land,
  number: Size,
  orders: Orders,
  edit row: Row,
  rest: [Row],
  below: Strip,
) {
  require rest.size == 0 or rest[0].is_open()
  proved require orders.suit(land) and number + 1 < orders.before.size
  proved require row.strip.surface == orders.before[number].surface
  proved require comes_next(rest, below, orders.before[number + 1])
  claim sweep.may_leave(row.strip.south, orders.before, number, orders.reach.spans[number])

  next = if rest.size > 0 { rest[0].strip } else { below }
  after_next = if rest.size > 1 { rest[1].strip } else { below }
  span = orders.reach.spans[number]
  sweep.find_flows(land, number, span, orders.rule, edit row, next, after_next, orders.before)
}

// The flows are 0 outside `span`, so those aren't copied.
fn copy_strip(source: Strip, edit target: Strip, span: Span) {
  claim target.surface == source.surface

  Span { from, to } = span
  target.surface.copy_from(source.surface)
  target.east[from..to].copy_from(source.east[from..to])
  target.south[from..to].copy_from(source.south[from..to])
}

spec fn has_rung_for_rises(row: Row, span: Span, rung: [Tag]) -> Bool {
  every (column, tag), alarm in row.alarms {
    if span.has(column) and alarm.reaches is some(least) and View.of(row).depth(column) >= least {
      rung.has(tag)
    }
  }
}

// Notes each cell of `span`, in row `number`, that's as deep as its mark.
fn note_marks(
  edit row: Row,
  land: Land,
  number: Size,
  span: Span,
  arrival_depth: Depth,
  now: Seconds,
  edit rung: List<Tag>,
  edit first_wet: List<Position>,
) {
  proved require row.is_open() and View.of(row).is_sound(land.stride)
  proved require number < land.rows + 4 and row.ground == land.row(number)
  claim row.is_open() and has_rung_for_rises(row, span, rung)
  claim (old rung).is_prefix_of(rung) and (old first_wet).is_prefix_of(first_wet)
  claim has_noted(row, old row, number, span, first_wet)

  ground = land.ground_of_row(number)
  var from = span.from
  while first_at_mark(row.strip.surface, ground, row.marks, from, span.to) is some(column) {
    invariant row.is_open() and span.from <= from <= max(span.from, span.to)
    invariant has_rung_for_rises(row, Span { from: span.from, to: from }, rung)
    invariant has_noted(row, old row, number, Span { from: span.from, to: from }, first_wet)

    depth: Depth = row.strip.surface[column] - ground[column]
    if row.note(column, depth, arrival_depth, now, edit rung) { first_wet.push((number, column)) }
    from = column + 1
  }
}

// Whether each cell of `span` that's wet for the first time is among `first_wet`.
spec fn has_noted(row: Row, was: Row, number: Int, span: Span, first_wet: [Position]) -> Bool {
  every column in 0..row.ground.size {
    if was.is_never_wet(column) {
      if span.has(column) and View.of(row).depth(column) > 0 {
        is_among(first_wet, number, column)
      } else {
        row.is_never_wet(column)
      }
    }
  }
}

simd fn first_at_mark(
  surface: [Level],
  ground: [Level],
  marks: [u32],
  from: Size,
  to: Size,
) -> Size? {
  require to <= surface.size, to <= ground.size, to <= marks.size
  claim every column in from..(result else to) { surface[column] - ground[column] < marks[column] }
  claim if result is some(column) {
    from <= column < to and u32.wrap(surface[column] - ground[column]) >= marks[column]
  }

  for column in from..to {
    if u32.wrap(surface[column] - ground[column]) >= marks[column] { return column }
  }

  none
}

// Every cell in the ring around the map is an outfall or a wall, so this empties them all. Returns
// the units that they held.
inline fn drain_outfalls(edit surface: [Level], land: Land, number: Size, span: Span) -> Int {
  proved require number < land.rows + 4 and surface.size == land.stride
  claim result == (old surface).sum() - surface.sum()
  claim every column, level in surface {
    level == (old surface)[column]
      or (span.has(column)
        and not land.is_on_map(number, column)
        and level == land.row(number)[column])
  }

  ground = land.ground_of_row(number)
  if number == 1 or number == land.rows + 2 {
    (from, to) = (span.from, span.to)
    drained = surface[from..to].sum(level => Int(level)) - ground[from..to].sum(level => Int(level))
    surface[from..to].copy_from(ground[from..to])
    return drained
  }

  var drained = 0
  for column in [margin, margin + land.columns + 1] {
    if span.has(column) {
      drained += surface[column] - ground[column]
      surface[column] = ground[column]
    }
  }

  drained
}
