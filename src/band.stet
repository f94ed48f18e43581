// The rows that one core takes through each time step. They stay in that core's cache, and all that
// it shares with the others is a copy of the rows at each end.
import ./face { Flow }
import ./land { Land, margin }
import ./row { Row, Seconds, Span, Strip, Tag }
import ./sweep { Rule, Sweep }
import ./units { Depth, Level }

// What happened in a step. The solver empties the lists as it reads them.
pub data News {
  deepest: Depth = 0,
  drained: Int = 0,            // the units that left over an open edge
  first_wet: List<Size> = [],  // cells, by their index in the land
  rung: List<Tag> = [],
}

// What every band is told about a step.
pub data Orders {
  rule: Rule,
  now: Seconds,
  arrival_depth: Depth,
  rows: Span,     // Nothing changes outside these rows,
  spans: [Span],  // or outside these columns of each row.
}

pub type Band {
  pub readonly first: Size,  // the number of its first row
  pub rows: List<Row>,
  pub news: News = News {},
  sweep: Sweep,

  // These are copies of the rows on each side, as they were before the step. The flows out of the
  // row above are found again here, rather than waited for.
  above: Row,
  into_above: List<Flow> = [],
  below: Strip = Strip {},

  // A step makes the same copies for the neighbors. They're empty where there isn't one.
  top: Strip = Strip {},
  bottom: Strip = Strip {},
  into_bottom: List<Flow> = [],
}

pub fn Band.new(land: Land, first: Size, take rows: List<Row>) -> Band {
  Band { first, rows, sweep: Sweep(land.stride), above: Row(land, max(first - 1, 0)) }
}

pub fn Band.end(self) -> Size { @first + @rows.size }

// Makes two new bands neighbors.
pub fn join(edit upper: Band, edit lower: Band) {
  last = upper.rows.size - 1
  upper.bottom = upper.rows[last].strip
  upper.into_bottom = upper.rows[last - 1].strip.south
  lower.top = lower.rows[0].strip
  (lower.above.strip, lower.into_above, upper.below) = (upper.bottom, upper.into_bottom, lower.top)
}

// Gives each of two neighbors the copies that the other made in the last step.
pub fn trade(edit upper: Band, edit lower: Band) {
  swap(edit upper.bottom, edit lower.above.strip)
  swap(edit upper.into_bottom, edit lower.into_above)
  swap(edit upper.below, edit lower.top)
}

// Keeps its copy of row `number` up to date, if it has one, when a cell is changed between steps.
pub fn Band.copy_surface(edit self, number: Size, column: Size, level: Level) {
  if number + 1 == @first { @above.strip.surface[column] = level }
  if number == @end() { @below.surface[column] = level }
}

pub fn Band.step(edit self, land: Land, orders: Orders) {
  (has_above, has_below) = (@first > 0, @end() < orders.spans.size)
  @news.drained = 0

  if has_above {
    span = orders.spans[@first - 1]
    @sweep.start_at(@into_above, @above.strip, span)
    find_flows(edit @sweep, land, @first - 1, orders, edit @above, @rows, @below)
    @sweep.pass_over(@above.strip, span)
  }

  end = min(orders.rows.to, @end())
  var deepest: Depth = 0
  for number in max(orders.rows.from, @first)..end {
    (i, span) = (number - @first, orders.spans[number])
    find_flows(edit @sweep, land, number, orders, edit @rows[i], @rows[i + 1..], @below)
    (depth, is_at_mark) = @sweep.move_water(land, number, span, edit @rows[i])
    deepest = max(deepest, depth)
    if is_at_mark {
      @note_marks(land, number, span, orders.arrival_depth, orders.now)
    }

    @drain_outfalls(land, number, span)
    @rows[i].ring_for_falls(edit @news.rung)
    if i == 0 and has_above { copy_span(@rows[0].strip, edit @top, span) }
  }

  @news.deepest = deepest
  @sweep.finish(orders.spans[end - 1])
  if has_below {
    last = @rows.size - 1
    copy_span(@rows[last].strip, edit @bottom, orders.spans[end - 1])
    Span { from, to } = orders.spans[end - 2]
    @into_bottom[from..to].copy_from(@rows[last - 1].strip.south[from..to])
  }
}

// `rest` has the band's rows after this one, and `below` comes after those.
inline fn find_flows(
  edit sweep: Sweep,
  land: Land,
  number: Size,
  orders: Orders,
  edit row: Row,
  rest: [Row],
  below: Strip,
) {
  next = if rest.size > 0 { rest[0].strip } else { below }
  after_next = if rest.size > 1 { rest[1].strip } else { below }
  sweep.find_flows(land, number, orders.spans[number], orders.rule, edit row, next, after_next)
}

fn copy_span(source: Strip, edit target: Strip, span: Span) {
  Span { from, to } = span
  target.surface[from..to].copy_from(source.surface[from..to])
  target.east[from..to].copy_from(source.east[from..to])
  target.south[from..to].copy_from(source.south[from..to])
}

// Notes each cell of `span`, in row `number`, that's as deep as its mark.
pub fn Band.note_marks(
  edit self,
  land: Land,
  number: Size,
  span: Span,
  arrival_depth: Depth,
  now: Seconds,
) {
  edit row = @rows[number - @first]
  ground = land.ground_of_row(number)
  var from = span.from
  while first_at_mark(row.strip.surface, ground, row.marks, from, span.to) is some(column) {
    depth: Depth = row.strip.surface[column] - ground[column]
    if row.note(column, depth, arrival_depth, now, edit @news.rung) {
      @news.first_wet.push(number * land.stride + column)
    }

    from = column + 1
  }
}

simd fn first_at_mark(
  surface: [Level],
  ground: [Level],
  marks: [u32],
  from: Size,
  to: Size,
) -> Size? {
  require to <= surface.size, to <= ground.size, to <= marks.size

  for column in from..to {
    if u32.wrap(surface[column] - ground[column]) >= marks[column] { return column }
  }

  none
}

// Every cell in the ring around the map is an outfall or a wall, so this empties them all.
inline fn Band.drain_outfalls(edit self, land: Land, number: Size, span: Span) {
  edit surface = @rows[number - @first].strip.surface[..]
  ground = land.ground_of_row(number)
  if number == 1 or number == land.rows + 2 {
    (from, to) = (span.from, span.to)
    @news.drained += surface[from..to].sum(level => Int(level))
      - ground[from..to].sum(level => Int(level))
    surface[from..to].copy_from(ground[from..to])
    return
  }

  for column in [margin, margin + land.columns + 1] {
    if span.has(column) {
      @news.drained += surface[column] - ground[column]
      surface[column] = ground[column]
    }
  }
}
