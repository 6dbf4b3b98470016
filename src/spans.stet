// Lengths of simulated time, as people write and read them. They're whole milliseconds, so that
// totals add up exactly and events can fall on the same instant.

pub const second = 1000
pub const minute = 60 * second
pub const hour = 60 * minute
pub const day = 24 * hour
pub const year = 365 * day

// Two spans of this length still add up to an Int.
pub const max_years = 100_000_000
pub const max_span = max_years * year

pub type Span = Int where 1 <= it <= max_span

table Unit | symbol: Str | length: Int {
  seconds  | "s"         | second
  minutes  | "min"       | minute
  hours    | "h"         | hour
  days     | "d"         | day
  weeks    | "w"         | 7 * day
  years    | "y"         | year
}

// Reads a number such as 12, 0.5 or 1e6. It refuses "inf" and "nan".
pub fn parse_number(text: Str) -> F64? {
  number = try text.to_float()
  if number.is_finite() { number } else { none }
}

// Reads a number and its unit, such as 90min or 1.5y, to the nearest millisecond.
fn parse_milliseconds(text: Str) -> Int? {
  unit = try Unit.all.first_where(each => text.ends_with(each.symbol))
  number = try parse_number(text.trim_suffix(unit.symbol))
  (number * F64(unit.length)).round().to_int()
}

pub fn parse(text: Str) -> Span? { Span.of(try parse_milliseconds(text)) }

// Whether it's written as a time, and is zero or rounds to zero.
pub fn is_zero(text: Str) -> Bool { parse_milliseconds(text) == 0 }

// Writes a number that isn't negative to three significant digits, or as a whole number if it has
// more digits than that.
pub fn three_digits(number: F64) -> Text {
  if number == 0.0 { return "0" }

  var places = 0
  while (number * 10.0.powi(places)).round() < 100.0 and places < 100 { places += 1 }
  number.to_fixed(places)
}

// Writes a time in the unit that's easiest to read.
pub fn format(milliseconds: F64) -> Text {
  if milliseconds == 0.0 { return "0" }

  unit: Unit = if milliseconds < F64(minute) {
    :seconds
  } else if milliseconds < F64(hour) {
    :minutes
  } else if milliseconds < F64(4 * day) {
    :hours
  } else if milliseconds < F64(year) {
    :days
  } else {
    :years
  }

  "{three_digits(milliseconds / F64(unit.length))} {unit.symbol}"
}
