// What the solver keeps for one row of the land.
import ./face { Flow }
import ./units { Depth, Level }

// Seconds since the breach.
pub type Seconds = i32 where it >= 0

// The numbers in `from..to`. It's empty if `from` isn't less than `to`.
pub data Span { from: Size, to: Size }

pub const empty = Span { from: 1 << 48, to: 0 }

pub fn Span.with(self, other: Span) -> Span {
  Span { from: min(@from, other.from), to: max(@to, other.to) }
}

pub fn Span.has(self, number: Int) -> Bool { @from <= number < @to }

pub fn Span.size(self) -> Size { max(@to - @from, 0) }

// `east` and `south` are what left each cell through those faces in the last step.
pub data Strip { surface: List<Level> = [], east: List<Flow> = [], south: List<Flow> = [] }

pub fn Strip.dry(ground: [Level]) -> Strip {
  still = List<Flow>.filled(ground.size, 0)
  Strip { surface: copy ground, east: still, south: still }
}

// The depth at which a cell next has something to note, so that the vector loop makes just one test
// for all of them. A cell's own mark is 1 until it gets wet, and then the depth that counts as
// arrival. After that it's a depth that no water has, and holds the time of arrival.
pub type Mark = u32

const never_wet: Mark = 1
const arrived: Mark = 1 << 31
const silent: Mark = 0xffff_ffff

// An alarm rings after any step that leaves its cell at least as deep as `reaches`, or less deep
// than `falls_below`, which is only for a cell that has been wet.
pub data Alarm { reaches: Int? = none, falls_below: Int? = none }

// Says whose alarm it is.
pub type Tag = u32

// A cell's mark is the least of its own and its alarms', so each of those keeps a copy of its own.
data Rising { column: u32, tag: Tag, mark: Mark, own: Mark }

// These are tested one by one after every step, so there should be few of them.
data Falling { column: u32, tag: Tag, level: Int }

// The lists of its cells are empty until the water comes near.
pub type Row {
  pub strip: Strip = Strip {},
  pub highest: List<Level> = [],
  pub readonly marks: List<Mark> = [],
  rising: List<Rising> = [],  // in order of column
  falling: List<Falling> = [],
}

pub fn Row.new() -> Row { Row {} }

pub fn Row.is_open(self) -> Bool { not @marks.is_empty() }

pub fn Row.open(edit self, ground: [Level]) {
  if @is_open() { return }

  @strip = Strip.dry(ground)
  @highest = copy ground
  @marks = List.filled(ground.size, never_wet)
}

// The time of arrival in each of these columns.
pub fn Row.arrivals(self, columns: Span) -> List<Seconds?> {
  if not @is_open() { return List.filled(columns.size(), none) }

  var times = @marks[columns.from..columns.to].map(arrival_in)
  for alarm in @rising {
    if columns.has(alarm.column) { times[alarm.column - columns.from] = arrival_in(alarm.own) }
  }

  times
}

fn arrival_in(own: Mark) -> Seconds? {
  if own >= arrived { Seconds(own - arrived) } else { none }
}

// Replaces the alarm that `tag` has on a cell, whose ground is at `ground`.
pub fn Row.set_alarm(edit self, column: Size, ground: Level, tag: Tag, alarm: Alarm) {
  require (alarm.reaches else 1) > 0

  @falling.retain(each => each.column != column or each.tag != tag)
  if alarm.falls_below is some(depth) {
    @falling.push(Falling { column: u32(column), tag, level: ground + depth })
  }

  var here = @rising_at(column)
  own = @own_mark(column, here)
  mark = if alarm.reaches is some(depth) { u32(depth) } else { silent }
  if @rising[here.from..here.to].find_where(each => each.tag == tag) is some(i) {
    @rising[here.from + i].mark = mark
  } else {
    @rising.insert(here.to, Rising { column: u32(column), tag, mark, own })
    here.to += 1
  }

  if @is_open() { @set_own_mark(column, here, own) }
}

// Notes a cell's depth, which has reached its mark, and adds the tags of its alarms that ring to
// `rung`. Returns whether it's wet for the first time.
pub fn Row.note(
  edit self,
  column: Size,
  depth: Depth,
  arrival_depth: Depth,
  now: Seconds,
  edit rung: List<Tag>,
) -> Bool {
  here = @rising_at(column)
  for alarm in @rising[here.from..here.to] {
    if u32(depth) >= alarm.mark { rung.push(alarm.tag) }
  }

  own = @own_mark(column, here)
  if u32(depth) >= own {
    next = if depth >= arrival_depth { arrived + u32(now) } else { u32(arrival_depth) }
    @set_own_mark(column, here, next)
  }

  own == never_wet
}

// Adds the tags of the alarms that ring because the water is too low.
pub inline fn Row.ring_for_falls(self, edit rung: List<Tag>) {
  for alarm in @falling {
    if @strip.surface[alarm.column] < alarm.level { rung.push(alarm.tag) }
  }
}

// Where a cell's alarms are in `rising`.
fn Row.rising_at(self, column: Size) -> Span {
  Span {
    from: @rising.partition_point(alarm => alarm.column < column),
    to: @rising.partition_point(alarm => alarm.column <= column),
  }
}

fn Row.own_mark(self, column: Size, here: Span) -> Mark {
  if here.size() > 0 { return @rising[here.from].own }
  if @is_open() { @marks[column] } else { never_wet }
}

fn Row.set_own_mark(edit self, column: Size, here: Span, own: Mark) {
  var least = own
  for edit alarm in @rising[here.from..here.to] {
    alarm.own = own
    least = min(least, alarm.mark)
  }

  @marks[column] = least
}
