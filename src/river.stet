// The river's level outside the breach, over time.
import ./mistake { Mistake }
import ./sheet
import ./units { Level }

const ms_per_hour = 3_600_000

// An arrival time is kept as seconds in 32 bits, which hold a little more than this.
pub const max_hours = 500_000

// Milliseconds since the breach.
pub type Ms = Int where 0 <= it <= max_hours * ms_per_hour

pub fn ms_of(hours: F64) -> Ms? {
  try (hours * F64(ms_per_hour)).round().to_int(0, max_hours * ms_per_hour)
}

data Reading { time: Ms, level: Level }

pub type River { readings: List<Reading> } where readings.size >= 2
  // The first reading is at time 0, and each is later than the one before.
  claim @readings[0].time == 0
  claim every i in 1..@readings.size { @readings[i - 1].time < @readings[i].time }

pub fn parse(text: Str) -> River {
  var readings = List<Reading>()
  for row in sheet.rows(text, ["hour", "level"]) {
    time = ms_of(row.number("hour")) else fail row.mistake("hour has to be from 0 to {max_hours}")
    if readings.last() is some(last) {
      if time <= last.time { fail row.mistake("hour has to be later than the one before") }
    } else if time != 0 {
      fail row.mistake("the first reading has to be at hour 0, when the embankment breaks")
    }

    readings.push(Reading { time, level: row.level("level") })
  }

  if readings.size < 2 {
    fail Mistake { message: "there have to be at least two readings" }
  }

  River { readings }
}

pub fn River.end(self) -> Ms { @readings[@readings.size - 1].time }

pub fn River.highest(self) -> Level {
  @readings.map(reading => reading.level).max() else panic("a river has readings")
}

// The level goes in a straight line from each reading to the next.
pub fn River.level_at(self, time: Ms) -> Level {
  require time <= @end()
  claim never panics
  claim terminates

  next = @readings.partition_point(reading => reading.time < time)
  after = @readings[next]
  if after.time == time { return after.level }

  before = @readings[next - 1]
  rise = Int(after.level - before.level)
      .mul_div(time - before.time, after.time - before.time, :half_even)
    else panic("a part of the rise is no more than all of it")
  Level(before.level + rise)
}

test "the level is interpolated between readings" {
  river = parse("hour,level\n0,4\n2,5\n2.5,-1\n")
  expect river.end() == 9_000_000
  times: List<Ms> = [0, 1_800_000, 7_200_000, 8_100_000, 9_000_000]
  expect times.map(time => river.level_at(time)) == [400_000, 425_000, 500_000, 200_000, -100_000]
}

expect parse("hour,level\n0,-500\n500000,9000\n").level_at(900_000_000_000) == 425_000_000
expect parse("hour,level\n0,4\n") fails Mistake { line: none, .. }
expect parse("hour,level\n1,4\n2,4\n") fails Mistake { line: 2, .. }
expect parse("hour,level\n0,4\n2,4\n2,5\n") fails Mistake { line: 4, .. }
expect parse("hour,level\n0,4\n1e9,4\n") fails Mistake { line: 3, .. }
expect parse("hour,level\n0,4\n1,-9999\n") fails Mistake { line: 3, .. }
