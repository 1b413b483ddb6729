// How to read one cell of a pasted table, whether of counts or of a plan.
import unicode
import ./sheet { Certainty, Riders }
import ./trip { Departure }

pub fn names_total(cell: Str) -> Bool {
  text = cell.lower_ascii()
  name = text.strip_suffix(":") else text
  (name.strip_suffix("s") else name) is "total" | "subtotal" | "grand total"
}

// Surveyors leave a cell blank where nobody got on or off.
pub fn read_riders(cell: Str) -> Riders? {
  if cell.is_empty() { 0 } else { Riders.of(try cell.parse_digits(10)) }
}

pub fn read_certainty(cell: Str) -> Certainty? {
  match cell.lower_ascii() {
    "sure" | "high" => :sure
    "fair" | "medium" | "" => :fair
    "guess" | "low" => :guess
    else => none
  }
}

// Reads 7:40 or 19:40, and the 7:40:00 PM that a spreadsheet turns it into.
pub fn read_departure(cell: Str) -> Departure? {
  text = cell.lower_ascii()
  if text.strip_suffix("am") is some(clock) { return read_half_day(clock) }
  if text.strip_suffix("pm") is some(clock) { return (try read_half_day(clock)) + 12 * 60 }
  read_clock(text)
}

fn read_half_day(text: Str) -> Departure? {
  minutes = try read_clock(unicode.trim(text))
  if 60 <= minutes < 13 * 60 { minutes % (12 * 60) } else { none }
}

fn read_clock(text: Str) -> Departure? {
  parts = text.split(':').list()
  if not (2 <= parts.size <= 3) or parts[1..].any(part => read_sixtieths(part) is none) {
    return none
  }

  hours = try parts[0].parse_digits(10)
  if hours >= 48 { return none }
  Departure.of(hours * 60 + try read_sixtieths(parts[1]))
}

fn read_sixtieths(text: Str) -> Int? {
  number = try text.parse_digits(10)
  if text.size == 2 and number < 60 { number } else { none }
}
