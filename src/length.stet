// Reads a length such as 90m, 1.5h, 1h30m or 2d. All the rules for how one is written are here.
import ./clock { Minutes, minutes_per_day }

pub type Problem =
  | too_many_places    // Zeros count too, since 1.500h may mean fifteen hundred.
  | not_whole_minutes  // It isn't a length at all, or rounding would change it.
  | work_in_days       // Working days differ in length.

// Reads time on the wall clock, where a day is 24 hours.
pub fn parse_elapsed(text: Str) -> Minutes { parse(text).minutes }

// Reads working time.
pub fn parse_work(text: Str) -> Minutes {
  length = parse(text)
  if length.has_days { fail Problem.work_in_days }
  length.minutes
}

type Length { minutes: Minutes = 0, has_days: Bool = false }

const max_places = 2
const digits = ascii_set("0123456789")

fn parse(text: Str) -> Length {
  if text.split('.').list()[1..].any(fraction => fraction.bytes.skip(0, digits) > max_places) {
    fail Problem.too_many_places
  }

  add_up_units(text) else fail Problem.not_whole_minutes
}

// Reading one drops any zeros after its last place, so it can't tell 1.500 from 1.5.
type Amount = Decimal(2)

fn add_up_units(text: Str) -> Length? {
  if text.is_empty() { return none }
  var rest = text, length = Length {}
  for (unit, unit_minutes) in [(u8('d'), minutes_per_day), (u8('h'), 60), (u8('m'), 1)] {
    at = rest.find(unit) else continue
    if not rest[0].is_digit() { return none }
    hundredths = try (try Amount.read(rest[..at])).units.checked_mul(unit_minutes)
    if hundredths % 100 != 0 { return none }
    length.minutes = try Minutes.of(length.minutes + hundredths / 100)
    if unit == 'd' { length.has_days = true }
    rest = rest[at + 1..]
  }

  if rest.is_empty() { length } else { none }
}
