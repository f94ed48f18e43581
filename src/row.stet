// What the solver keeps for one row of the land. Each list has an item for every column.
import ./face { Flow }
import ./units { Depth, Level }

// Seconds since the breach.
pub type Seconds = i32 where it >= 0

// The numbers in `from..to`. It's empty if `from` isn't less than `to`.
pub data Span { from: Size, to: Size }

pub const empty = Span { from: 1 << 48, to: 0 }

pub fn Span.with(self, other: Span) -> Span {
  Span { from: min(@from, other.from), to: max(@to, other.to) }
}

pub fn Span.has(self, number: Int) -> Bool { @from <= number < @to }

pub fn Span.size(self) -> Size { max(@to - @from, 0) }

// `east` and `south` are what left each cell through those faces in the last step.
pub data Strip { surface: List<Level> = [], east: List<Flow> = [], south: List<Flow> = [] }

// The depth at which a cell next has something to note, so that the vector loop makes just one test
// for all of them. It's 1 until the cell gets wet, and then the depth that counts as arrival. After
// that it's a depth that no water has, and holds the time of arrival.
pub type Mark = u32

const never_wet: Mark = 1
const arrived: Mark = 1 << 31

// Its lists are empty until the water comes near.
pub data Row { strip: Strip = Strip {}, highest: List<Level> = [], marks: List<Mark> = [] }

pub fn Row.is_open(self) -> Bool { not @marks.is_empty() }

pub fn Row.open(edit self, ground: [Level]) {
  if @is_open() { return }

  still = List<Flow>.filled(ground.size, 0)
  @strip = Strip { surface: copy ground, east: still, south: still }
  @highest = copy ground
  @marks = List.filled(ground.size, never_wet)
}

// Notes a cell's depth, which has reached its mark. Returns whether it's wet for the first time.
pub fn Row.note(edit self, column: Size, depth: Depth, arrival_depth: Depth, now: Seconds) -> Bool {
  before = @marks[column]
  @marks[column] = if depth >= arrival_depth { arrived + u32(now) } else { u32(arrival_depth) }
  before == never_wet
}

pub fn Row.arrival_at(self, column: Size) -> Seconds? {
  if @is_open() and @marks[column] >= arrived { Seconds(@marks[column] - arrived) } else { none }
}
