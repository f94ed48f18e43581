// What the solver keeps for one row of the land.
import ./face { Flow }
import ./land { Land }
import ./units { Depth, Level, Seconds }

// The numbers in `from..to`. It's empty if `from` isn't less than `to`.
pub data Span { from: Size, to: Size }

pub const empty = Span { from: 1 << 48, to: 0 }

pub fn Span.with(self, other: Span) -> Span {
  Span { from: min(@from, other.from), to: max(@to, other.to) }
}

pub fn Span.has(self, number: Int) -> Bool { @from <= number < @to }

pub fn Span.size(self) -> Size { max(@to - @from, 0) }

// `east` and `south` are what left each cell through those faces in the last step.
pub data Strip { surface: List<Level> = [], east: List<Flow> = [], south: List<Flow> = [] }

pub fn Strip.dry(ground: [Level]) -> Strip {
  still = List<Flow>.filled(ground.size, 0)
  Strip { surface: copy ground, east: still, south: still }
}

// The depth at which a cell next has something to note, so that the vector loop makes just one test
// for all of them. A cell's own mark is 1 until it gets wet, and then the depth that counts as
// arrival. After that it's a depth that no water has, and holds the time of arrival.
pub type Mark = u32

const never_wet: Mark = 1
const arrived: Mark = 1 << 31
const silent: Mark = 0xffff_ffff

// An alarm rings after any step that leaves its cell at least as deep as `reaches`, or less deep
// than `falls_below`, which is only for a cell that has been wet.
pub data Alarm { reaches: Int? = none, falls_below: Int? = none }

pub spec fn Alarm.rings_at(self, depth: Int) -> Bool {
  (@reaches is some(least) and depth >= least) or (@falls_below is some(most) and depth < most)
}

// Says whose alarm it is.
pub type Tag = u32

// A cell's mark is the least of its own and its alarms', so each of those keeps a copy of its own.
data Rising { column: u32, tag: Tag, mark: Mark, own: Mark }

// These are tested one by one after every step, so there should be few of them.
data Falling { column: u32, tag: Tag, level: Int }

// The lists of its cells are empty until the water comes near.
pub type Row {
  pub strip: Strip = Strip {},
  pub highest: List<Level> = [],
  pub readonly marks: List<Mark> = [],
  rising: List<Rising> = [],  // in order of column
  falling: List<Falling> = [],

  pub readonly ground: ProofOnly<List<Level>>,

  // The alarms as they were set, by their column and tag.
  pub readonly alarms: ProofOnly<SpecMap<(Size, Tag), Alarm>> = proof_only(SpecMap()),
}
  claim @marks.size == 0 or @marks.size == @ground.size
  claim is_in_order(@rising)
  claim every alarm in @rising {
    alarm.mark > 0
      and if @marks.size == 0 {
        alarm.own == never_wet
      } else {
        @marks.get(alarm.column) is some(mark) and mark <= alarm.mark
      }
      and alarm.column < @ground.size
  }

  claim every (column, tag), alarm in @alarms {
    column < @ground.size
      and (if alarm.reaches is some(depth) { has_rising(@rising, column, tag, depth) })
      and (if alarm.falls_below is some(depth) {
        has_falling(@falling, column, tag, @ground[column] + depth)
      })
  }

spec fn is_in_order(rising: [Rising]) -> Bool {
  every j in 0..rising.size {
    every i in 0..j { rising[i].column <= rising[j].column }
  }
}

spec fn has_rising(rising: [Rising], column: Int, tag: Tag, mark: Int) -> Bool {
  any each in rising {
    each.column == column and each.tag == tag and each.mark == mark
  }
}

spec fn has_falling(falling: [Falling], column: Int, tag: Tag, level: Int) -> Bool {
  any each in falling {
    each.column == column and each.tag == tag and each.level == level
  }
}

// Whether the first water in this cell will be noted as its first.
pub spec fn Row.is_never_wet(self, column: Int) -> Bool {
  (if 0 <= column < @marks.size { @marks[column] == never_wet })
    and every alarm in @rising { alarm.column != column or alarm.own == never_wet }
}

pub fn Row.new(land: Land, number: Size) -> Row {
  require number < land.row_count()

  Row { ground: proof_only(land.row(number)) }
}

pub fn Row.is_open(self) -> Bool { not @marks.is_empty() }

pub fn Row.open(edit self, ground: [Level]) {
  proved require ground == @ground
  claim @is_open() or ground.is_empty()
  claim every column in 0..@ground.size {
    if (old self).is_never_wet(column) { @is_never_wet(column) }
  }

  if @is_open() { return }

  @strip = Strip.dry(ground)
  @highest = copy ground
  @marks = List.filled(ground.size, never_wet)
}

// The time of arrival in each of these columns.
pub fn Row.arrivals(self, columns: Span) -> List<Seconds?> {
  if not @is_open() { return List.filled(columns.size(), none) }

  var times = @marks[columns.from..columns.to].map(arrival_in)
  for alarm in @rising {
    if columns.has(alarm.column) { times[alarm.column - columns.from] = arrival_in(alarm.own) }
  }

  times
}

fn arrival_in(own: Mark) -> Seconds? {
  if own >= arrived { Seconds(own - arrived) } else { none }
}

// Replaces the alarm that `tag` has on a cell, whose ground is at `ground`.
pub fn Row.set_alarm(edit self, column: Size, ground: Level, tag: Tag, alarm: Alarm) {
  require (alarm.reaches else 1) > 0
  proved require @ground.get(column) == ground
  claim identical(@alarms, (old @alarms).with_entry((column, tag), alarm))
  claim @marks.size == old @marks.size
  claim every other in 0..@ground.size {
    if (old self).is_never_wet(other) { @is_never_wet(other) }
  }

  var here = @rising_at(column)
  own = @own_mark(column, here)

  @falling.retain(each => each.column != column or each.tag != tag)
  if alarm.falls_below is some(depth) {
    @falling.push(Falling { column: u32(column), tag, level: ground + depth })
  }

  mark = if alarm.reaches is some(depth) { u32(depth) } else { silent }
  if @rising[here.from..here.to].find_where(each => each.tag == tag) is some(i) {
    @rising[here.from + i].mark = mark
  } else {
    @rising.insert(here.to, Rising { column: u32(column), tag, mark, own })
    here.to += 1
  }

  if not @marks.is_empty() { @marks[column] = share_own_mark(edit @rising, here, own) }
  @alarms = proof_only(@alarms.with_entry((column, tag), alarm))
}

// Notes a cell's depth, which has reached its mark, and adds the tags of its alarms that ring to
// `rung`. Returns whether it's wet for the first time.
pub fn Row.note(
  edit self,
  column: Size,
  depth: Depth,
  arrival_depth: Depth,
  now: Seconds,
  edit rung: List<Tag>,
) -> Bool {
  claim (old rung).is_prefix_of(rung)
  claim every (at, tag), alarm in @alarms {
    if at == column and alarm.reaches is some(least) and depth >= least { rung.has(tag) }
  }

  claim @marks.size == old @marks.size
  claim every other in 0..@ground.size {
    if (old self).is_never_wet(other) {
      if other == column { result } else { @is_never_wet(other) }
    }
  }

  claim every other in 0..@marks.size { other == column or @marks[other] == (old @marks)[other] }

  here = @rising_at(column)
  for i in here.from..here.to {
    invariant every j in here.from..i { depth < @rising[j].mark or rung.has(@rising[j].tag) }

    alarm = @rising[i]
    if u32(depth) >= alarm.mark { rung.push(alarm.tag) }
  }

  own = @own_mark(column, here)
  if u32(depth) >= own {
    next = if depth >= arrival_depth { arrived + u32(now) } else { u32(arrival_depth) }
    @marks[column] = share_own_mark(edit @rising, here, next)
  }

  own == never_wet
}

// Takes back a cell's arrival, if it has one, so that it's noted anew at `arrival_depth`.
pub fn Row.forget_arrival(edit self, column: Size, arrival_depth: Depth) {
  require arrival_depth > 0
  claim @marks.size == old @marks.size
  claim every other in 0..@ground.size {
    if (old self).is_never_wet(other) { @is_never_wet(other) }
  }

  here = @rising_at(column)
  if @own_mark(column, here) >= arrived {
    @marks[column] = share_own_mark(edit @rising, here, u32(arrival_depth))
  }
}

// Adds the tags of the alarms that ring because the water is too low.
pub inline fn Row.ring_for_falls(self, edit rung: List<Tag>) {
  claim (old rung).is_prefix_of(rung)
  claim every (column, tag), alarm in @alarms {
    if alarm.falls_below is some(most) {
      if @strip.surface.get(column) is some(level) and level - @ground[column] < most {
        rung.has(tag)
      }
    }
  }

  for done, alarm in @falling {
    invariant every each in @falling[..done] {
      if @strip.surface.get(each.column) is some(level) and level < each.level {
        rung.has(each.tag)
      }
    }

    if @strip.surface[alarm.column] < alarm.level { rung.push(alarm.tag) }
  }
}

// Where a cell's alarms are in `rising`.
fn Row.rising_at(self, column: Size) -> Span {
  claim result.from <= result.to <= @rising.size
  claim every i, alarm in @rising {
    (i < result.from) == (alarm.column < column) and (i < result.to) == (alarm.column <= column)
  }

  Span {
    from: @rising.partition_point(alarm => alarm.column < column),
    to: @rising.partition_point(alarm => alarm.column <= column),
  }
}

fn Row.own_mark(self, column: Size, here: Span) -> Mark {
  if here.size() > 0 { return @rising[here.from].own }
  if @is_open() { @marks[column] } else { never_wet }
}

// Gives a cell's own mark to each of its alarms, and returns the least of all their marks.
fn share_own_mark(edit rising: [Rising], here: Span, own: Mark) -> Mark {
  require here.from <= here.to <= rising.size
  claim every i, alarm in rising {
    was = (old rising)[i]
    if here.has(i) { alarm == Rising { ..was, own } and result <= alarm.mark } else { alarm == was }
  }

  claim result <= own
  claim if own > 0 and (every alarm in old rising { alarm.mark > 0 }) { result > 0 }

  var least = own
  for edit alarm in rising[here.from..here.to] {
    alarm.own = own
    least = min(least, alarm.mark)
  }

  least
}
