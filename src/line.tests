fn line(text: Str) -> Line { split(text)[0] }

test "comments, commas, blank lines and Windows line ends are passed over" {
  expect split("\u{feff}# plan\r\n\r\n\tafter c#, b # why\r\n")
    == [Line { number: 3, keyword: "after", words: ["c#", "b"] }]
}

test "a line has to be printable text" {
  expect split([u8('a'), 0xff]) fails Mistake { line_number: 1, message: "this line isn't UTF-8" }
  expect split("\ntask \u{1b}[2J") fails Mistake { line_number: 2, .. }
}

test "a date may have a time of day" {
  expect line("deadline 0000-01-02").time(1440) == 2880
  expect line("deadline 0000-01-02 1:30").time(1440) == 1530
  expect line("deadline 0000-01-02 noon").time(1440) fails Mistake {
    message: "expected a time such as 14:30, but found 'noon'",
    ..,
  }
}

test "an absence is a day or a range, with a reason" {
  expect line("off 0000-01-02").absence("off") == Absence { first: 1, last: 1, reason: "off" }
  expect line("off 0000-01-02..0000-01-04 ski trip").absence("off")
    == Absence { first: 1, last: 3, reason: "ski trip" }
  expect line("off 0000-01-04..0000-01-02").absence("off") fails Mistake { .. }
}

test "a second date or some hours aren't mistaken for the reason" {
  extra = each("to 2027-01-08", "..2027-01-08", "2027-02-01..2027-02-03", "13:00-17:00")
  expect line("off 2027-01-04 {extra}").absence("off") fails Mistake { .. }
}

test "nor is a second date that's mistyped, or written another way" {
  extra = each("to 2027-02-30", "2027-1-5", "-2027-01-08", "to 01/08", "13:00 - 17:00", ", 05, 06")
  expect line("off 2027-01-04 {extra}").absence("off") fails Mistake { .. }
}

type Number = Int where 0 <= it <= 9999

test "no date or time is taken as a reason, whatever its numbers and marks" (
  a: Number,
  b: Number,
  year: Number?,
) {
  mark = each("-", "/", ".", ":", "..", "–")
  when: Text = if year is some(first) { "{first}{mark}{a}{mark}{b}" } else { "{a}{mark}{b}" }
  rest: Text =
    each("{when}", "to {when}", "skiing ({when})", "-{when} ill", "- {a}", ", {a}, {b} ill")
  expect line("off 2027-01-04 {rest}").absence("off") fails Mistake { .. }
}

test "a reason may have a number in it, and be in any script" {
  reason = each("4th of July", "COVID-19", "Q1 2027 offsite", "- skiing", "春节 2027", "🎿")
  expect line("off 2027-01-04 {reason}").absence("off").reason == reason
}

test "a range of weekdays may wrap around the week" {
  works = line("works")
  expect works.weekdays("Wed") == [2]
  expect works.weekdays("sun-thu") == [6, 0, 1, 2, 3]
  expect works.weekdays(each("mon-", "monday", "mon-tue-wed")) fails Mistake { .. }
}

test "shifts may touch, but can't overlap or run past midnight" {
  works = line("works")
  expect works.hours(["0:00-1:00", "1:00-2:00"])
    == [Shift { from: 0, to: 60 }, Shift { from: 60, to: 120 }]
  expect works.hours(["9:00-13:00", "12:00-17:00"]) fails Mistake {
    message: "these hours overlap",
    ..,
  }

  expect works.hours([each("22:00-6:00", "9:00-9:00", "9:00", "8h")]) fails Mistake { .. }
}

type Hour = Int where 0 <= it <= 24

// The hours are drawn apart and in order, and then any of them may change places.
test "shifts are accepted just when they're listed in order, and are read as listed" (
  hours: [Hour; 6],
  swaps: List<(u8, u8)>,
) {
  edges = hours.sorted().map(hour => hour * 60)
  var shifts = [0, 2, 4]
    .filter(at => edges[at] < edges[at + 1])
    .map(at => Shift { from: edges[at], to: edges[at + 1] })
  if shifts.is_empty() { return }
  for (a, b) in swaps { shifts.swap(Int(a) % shifts.size, Int(b) % shifts.size) }
  words = shifts.map(shift => "{shift.from / 60}:00-{shift.to / 60}:00")
  stated = line(each("works", "on"))
  if shifts.map(shift => shift.from).is_sorted() {
    expect stated.hours(words) == shifts
  } else {
    expect stated.hours(words) fails Mistake { line_number: some(1), .. }
  }
}
