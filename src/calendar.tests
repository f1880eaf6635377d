import ./samples { at, day }

const office: Hours = [Shift { from: 9 * 60, to: 12 * 60 }, Shift { from: 13 * 60, to: 17 * 60 }]
const office_week: Week = [office, office, office, office, office, [], []]

test "work goes on after lunch, a weekend and a leave" {
  leave = Absence { first: day("2027-01-11"), last: day("2027-01-12"), reason: "" }
  calendar = Calendar.new(office_week, [leave], Map())
  friday = calendar.worked_before(at("2027-01-08", 0))
  expect calendar.time_of(friday) == at("2027-01-08", 9)
  expect calendar.time_of(friday + 3 * 60) == at("2027-01-08", 13)
  expect calendar.time_of(friday + 7 * 60) == at("2027-01-13", 9)
}

test "a calendar ends with the year 9999" {
  calendar = Calendar.new(office_week, [], Map())
  total = calendar.worked_before(end_of_time)
  expect calendar.time_of(total - 1) == at("9999-12-31", 17) - 1
  expect calendar.time_of(total) is none
}

test "only what takes working time away is a loss" {
  saturday = Absence { first: day("2027-01-09"), last: day("2027-01-09"), reason: "fair" }
  leave = Absence { first: day("2027-01-11"), last: day("2027-01-13"), reason: "skiing" }
  morning: Hours = [Shift { from: 9 * 60, to: 12 * 60 }]
  special_days =
    Map<Day, Hours>.of(["2027-01-10", "2027-01-12", "2027-01-14"], date => (day(date), morning))
  calendar = Calendar.new(office_week, [leave, saturday], special_days)
  expect calendar.losses(at("2027-01-08", 0), at("2027-01-11", 9)) == []
  expect calendar.losses(at("2027-01-12", 9), at("2027-01-12", 12)) == []
  expect calendar.losses(0, end_of_time) == [:absence(leave), :special_day(day("2027-01-14"))]
}

table Pattern | hours: Hours {
  free        | []
  lunch_break | office
  nights      | [Shift { from: 0, to: 120 }, Shift { from: 1380, to: 1440 }]
  whole_day   | [Shift { from: 0, to: 1440 }]
}

type Offset = Int where 0 <= it < 12

fn absences_from(base: Day, leaves: [(Offset, Offset)]) -> List<Absence> {
  leaves.first_items(4).map(((a, b)) => {
    Absence { first: base + min(a, b), last: base + max(a, b), reason: "" }
  })
}

fn special_days_from(base: Day, specials: [(Offset, Pattern)]) -> Map<Day, Hours> {
  Map.of(specials.first_items(3), ((offset, pattern)) => (base + offset, pattern.hours))
}

// The twelve days are at the start of time, in 2027, or at the end of time.
test "a calendar agrees with asking about each hour" (
  patterns: [Pattern; 7],
  leaves: List<(Offset, Offset)>,
  specials: List<(Offset, Pattern)>,
) {
  base = each(0, day("2027-01-06"), clock.day_count - 12)
  absences = absences_from(base, leaves)
  special_days = special_days_from(base, specials)
  calendar = Calendar.new(patterns.map(pattern => pattern.hours), absences, special_days)

  var count = calendar.worked_before(clock.start_of(base))
  for today in base..base + 12 {
    is_away = absences.any(absence => absence.first <= today <= absence.last)
    usual: Hours = if is_away { [] } else { patterns[clock.date(today).weekday() - 1].hours }
    hours = special_days.get(today) else usual
    expect calendar.hours_on(today) == hours
    for minute in 0..minutes_per_day by 60 {
      now = clock.start_of(today) + minute
      if hours.any(shift => shift.from <= minute < shift.to) {
        expect calendar.time_of(count + 7) == now + 7
        count += 60
      }

      expect calendar.worked_before(now + 60) == count
    }
  }
}

// This knows nothing of which cause goes with which day. It takes the hours away, and looks.
test "special hours are blamed only if there'd be more time without them" (
  patterns: [Pattern; 7],
  leaves: List<(Offset, Offset)>,
  specials: List<(Offset, Pattern)>,
) {
  base = day("2027-01-06")
  week: Week = patterns.map(pattern => pattern.hours)
  absences = absences_from(base, leaves)
  special_days = special_days_from(base, specials)
  calendar = Calendar.new(week, absences, special_days)
  (from, to) = (clock.start_of(base), clock.start_of(base + 12))
  for loss in calendar.losses(from, to) {
    :special_day(blamed) = loss else continue
    var others = copy special_days
    others.retain((special, _) => special != blamed)
    without = Calendar.new(week, absences, others)
    expect without.worked_between(from, to) > calendar.worked_between(from, to)
  }
}

type Start = Int where 0 <= it <= 16
type Length = Int where 1 <= it <= 8

fn one_shift(shift: (Start, Length)) -> Hours {
  [Shift { from: shift.0 * 60, to: (shift.0 + shift.1) * 60 }]
}

// This does the same work in the usual week, and looks at when it ends.
test "work that ends later than it would in the usual week has a cause named" (
  usual_shift: (Start, Length),
  special_shifts: [(Start, Length); 2],
  leaves: List<(Offset, Offset)>,
) {
  base = day("2027-01-06")
  week: Week = List.filled(7, one_shift(usual_shift))
  special_days = Map<Day, Hours>.of([0, 1], n => (base + n, one_shift(special_shifts[n])))
  calendar = Calendar.new(week, absences_from(base, leaves), special_days)
  usual = Calendar.new(week, [], Map())
  for from in clock.start_of(base)..clock.start_of(base + 2) by 180 {
    for effort in 60..=1440 by 60 {
      last = calendar.time_of(calendar.worked_before(from) + effort - 1) else panic("there's time")
      if usual.worked_between(from, last) >= effort {
        expect not calendar.losses(from, last + 1).is_empty()
      }
    }
  }
}
