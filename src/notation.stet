// How times, depths and rows are written, in the report, on the maps and in the saved files.
import csv
import ./units { Depth, Seconds }

// Hours and minutes, rounded down.
pub fn clock(time: Seconds) -> Text {
  claim is_clock(result, time)

  clock_of_minutes(time / 60)
}

// A plan's times are whole minutes, and are negative before the breach.
pub fn clock_of_minutes(time: Int) -> Text {
  (hours, minutes) = (time.abs() / 60, time.abs() % 60)
  "{if time < 0 { "-" } else { "" }}{hours}:{minutes / 10}{minutes % 10}"
}

pub spec fn is_clock(text: Str, time: Seconds) -> Bool {
  minutes = time % 3600 / 60
  text.bytes
    == signed_decimal(time / 3600)
      + [':']
      + signed_decimal(minutes / 10)
      + signed_decimal(minutes % 10)
}

pub spec fn is_clock_or_dash(text: Str, time: Seconds?) -> Bool {
  if time is some(seconds) { is_clock(text, seconds) } else { text == "-" }
}

pub fn clock_or_dash(time: Seconds?) -> Text {
  claim is_clock_or_dash(result, time)

  if time is some(seconds) { clock(seconds) } else { "-" }
}

pub fn metres(depth: Depth) -> Text { "{units.metres(depth).to_fixed(2)} m" }

// The grids and the CSV files have hours and metres to three places.

// Rounded up, so that any water shows.
pub fn millimetres(depth: Depth) -> Size { Int(depth).ceil_div(units.units_per_metre / 1000) }

pub fn thousandths_of_hours(time: Seconds) -> Size { Int(time) * 1000 / 3600 }

spec fn is_decimal(text: Str, thousandths: Int) -> Bool {
  digits = [thousandths / 100 % 10, thousandths / 10 % 10, thousandths % 10]
  thousandths >= 0
    and text.bytes
      == signed_decimal(thousandths / 1000)
        + ['.', u8('0' + digits[0]), u8('0' + digits[1]), u8('0' + digits[2])]
}

fn decimal(thousandths: Size) -> Text {
  claim is_decimal(result, thousandths)

  var text = ""
  add_decimal(edit text, thousandths)
  text
}

pub inline fn add_decimal(edit text: Text, thousandths: Size) {
  text.add_int(thousandths / 1000)
  text.push('.')
  for place in [100, 10, 1] { text.push('0' + u8(thousandths / place % 10)) }
}

// The hour is rounded down to three places.
pub spec fn is_hour_or_blank(text: Str, time: Seconds?) -> Bool {
  if time is some(seconds) { is_decimal(text, seconds * 1000 / 3600) } else { text == "" }
}

pub fn hour_or_blank(time: Seconds?) -> Text {
  claim is_hour_or_blank(result, time)

  if time is some(seconds) { decimal(thousandths_of_hours(seconds)) } else { "" }
}

pub fn metres_to_three_places(depth: Depth) -> Text { decimal(millimetres(depth)) }

// A CSV file, built a row at a time, so that a long one's cells are never all held at once.
pub type Spreadsheet { out: csv.Writer }

pub fn Spreadsheet.new() -> Spreadsheet { Spreadsheet { out: csv.Writer.for_people(',') } }

pub fn Spreadsheet.add_row(edit self, cells: [Text]) { @out.write_row(cells) }

pub fn Spreadsheet.into_text(take self) -> Text { "{excel_mark}{@out.take_text()}" }

// Without this, Excel garbles names in Bangla.
const excel_mark = "\u{feff}"

expect clock(59) == "0:00" and clock(3660) == "1:01" and clock(360_000) == "100:00"
expect clock_of_minutes(0) == "0:00" and clock_of_minutes(6005) == "100:05"
expect clock_of_minutes(-40) == "-0:40" and clock_of_minutes(-61) == "-1:01"
expect millimetres(0) == 0 and millimetres(1) == 1 and millimetres(100) == 1
