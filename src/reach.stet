// The part of the land that a step has to work on, which grows as the water spreads.
import ./land { Land, block, margin }
import ./row { Span, empty }

pub type Reach {
  // For each row, `wet` covers every cell that has ever been wet, and `spans` has the columns to
  // work on. `wet` never shrinks, so every flow outside `spans` is still 0.
  pub readonly wet: List<Span>,
  pub readonly spans: List<Span>,
  pub readonly rows: Span = empty,  // the rows to work on
  pub readonly stride: Size,
} where wet.size == spans.size
  claim @stride % block == 0 and @rows.to < @spans.size
  claim every span in @spans { is_whole_blocks(span, @stride) }
  claim every span in @wet { is_inside(span, @stride) }

  // A wet cell is worked on, and so are those above and below it. The last row is a wall.
  claim every number, wet in @wet {
    wet == empty
      or (number < @wet.size - 1 and every near in 0..@wet.size - 1 {
        if number - 1 <= near <= number + 1 {
          @rows.has(near) and @spans[near].from <= wet.from and wet.to <= @spans[near].to
        }
      })
  }

pub spec fn is_whole_blocks(span: Span, stride: Int) -> Bool {
  margin <= span.from <= span.to <= stride - margin and (span.to - span.from) % block == 0
}

spec fn is_inside(span: Span, stride: Int) -> Bool {
  span == empty or margin <= span.from < span.to <= stride - margin
}

const no_work = Span { from: margin, to: margin }

pub fn Reach.new(land: Land) -> Reach {
  claim result.wet.size == land.rows + 4 and result.stride == land.stride

  count = land.row_count()
  Reach { wet: List.filled(count, empty), spans: List.filled(count, no_work), stride: land.stride }
}

pub spec fn Reach.covers(self, number: Int, column: Int) -> Bool {
  @wet.get(number) is some(wet) and wet.has(column)
}

pub spec fn Reach.includes(self, earlier: Reach) -> Bool {
  @wet.size == earlier.wet.size and every number, was in earlier.wet {
    @wet[number].from <= was.from and was.to <= @wet[number].to
  }
}

// Makes sure that the next step works on all that a wet cell can affect. Returns whether that's
// new.
pub fn Reach.cover(edit self, number: Size, column: Size) -> Bool {
  require number < @wet.size - 1, margin <= column < @stride - margin
  claim @covers(number, column)
  claim @includes(old self)

  if @wet[number].has(column) { return false }

  @wet[number] = @wet[number].with(Span { from: column, to: column + 1 })

  // Water moves at most one cell in a step, and a Sweep works a row ahead.
  near = Span { from: max(number - 2, 0), to: min(number + 2, @wet.size - 1) }
  for each_row in near.from..near.to {
    @spans[each_row] = span_around(hull(@wet, each_row, @stride), @stride)
  }

  @rows = @rows.with(near)
  true
}

// Covers the wet cells from the row before `number` to two rows after it.
fn hull(wet: [Span], number: Size, stride: Size) -> Span {
  proved require every span in wet { is_inside(span, stride) }
  claim is_inside(result, stride)
  claim every near in max(number - 1, 0)..min(number + 3, wet.size) {
    wet[near] == empty or (result.from <= wet[near].from and wet[near].to <= result.to)
  }

  var all = empty
  for near in max(number - 1, 0)..min(number + 3, wet.size) { all = all.with(wet[near]) }
  all
}

// Returns whole blocks that cover `wet`, and a cell on each side of it.
fn span_around(wet: Span, stride: Size) -> Span {
  proved require margin <= wet.from < wet.to <= stride - margin and stride % block == 0
  claim is_whole_blocks(result, stride)
  claim result.from <= max(wet.from - 1, margin) and min(wet.to + 1, stride - margin) <= result.to

  from = max(wet.from - 1, margin) / margin * margin
  size = (min(wet.to + 1, stride - margin) - from).round_up(block)
  to = min(from + size, stride - margin)
  Span { from: to - size, to }
}

test "a span is the fewest blocks around the wet cells, and stays inside the margins" {
  expect span_around(Span { from: 16, to: 17 }, 128) == Span { from: 16, to: 48 }
  expect span_around(Span { from: 48, to: 64 }, 128) == Span { from: 32, to: 96 }
  expect span_around(Span { from: 111, to: 112 }, 128) == Span { from: 80, to: 112 }
}
