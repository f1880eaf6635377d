// When one person works.
//
// A calendar numbers the person's working minutes from 0, skipping all the others. Work is booked
// by those numbers, so a booking has no way to name a night, a weekend or a day off.
import ./clock { Day, MinuteOfDay, Time, end_of_time, minutes_per_day }

pub data Shift { from: MinuteOfDay, to: MinuteOfDay } where from < to

// The shifts of one day, in order.
pub type Hours = List<Shift> where every i in 1..it.size { it[i - 1].to <= it[i].from }

// The usual hours of each weekday, from Monday.
pub type Week = List<Hours> where it.size == 7

// A holiday or a leave. It includes its last day.
pub data Absence { first: Day, last: Day, reason: Text } where first <= last

// A reason why a person has less time than in a usual week.
pub type Loss = absence(Absence) | special_day(Day)

// A run of days that follow one rule. It lasts until the next period begins.
type Period { first: Day, rule: Rule, worked_before: Int }
type Rule = usual | off(Absence) | special(Hours)

// The periods are in order, and the first begins on day 0.
pub type Calendar { week: Week, periods: List<Period> }

// A day in `special_days` has just the hours given there, even during an absence. Absences may
// overlap, and may come in any order.
pub fn Calendar.new(
  take week: Week,
  absences: [Absence],
  special_days: Map<Day, Hours>,
) -> Calendar {
  by_start = absences.sorted_by(absence => absence.first)
  var calendar = Calendar { week, periods: [] }, ended = 0
  for day in rule_changes(absences, special_days.keys()) {
    while ended < by_start.size and by_start[ended].last < day { ended += 1 }
    rule: Rule = if special_days.get(day) is some(hours) {
      :special(hours)
    } else if by_start.get(ended) is some(absence) and absence.first <= day {
      :off(absence)
    } else {
      :usual
    }

    worked_before = if day == 0 { 0 } else { calendar.worked_before(clock.start_of(day)) }
    calendar.periods.push(Period { first: day, rule, worked_before })
  }

  calendar
}

// Returns day 0 and each day whose rule may differ from that of the day before, in order.
fn rule_changes(absences: [Absence], special_days: [Day]) -> List<Day> {
  var days: List<Int> = [0]
  for absence in absences { days.extend([absence.first, absence.last + 1]) }
  for day in special_days { days.extend([day, day + 1]) }
  days.sort()
  days.dedup()
  days.filter_map(day => Day.of(day))
}

// Counts the working minutes before a time. That's also the number of the next one.
pub fn Calendar.worked_before(self, at: Time) -> Int {
  period = @periods[@period_at(at)]
  start = clock.start_of(period.first)
  period.worked_before + match period.rule {
    :usual => @usual_before(at) - @usual_before(start)
    :off(_) => 0
    :special(hours) => shift_minutes_before(hours, at - start)
  }
}

pub fn Calendar.worked_between(self, from: Time, to: Time) -> Int {
  @worked_before(to) - @worked_before(from)
}

// Returns when the working minute with this number begins, or none if the calendar ends first. The
// caller knows that it's no earlier than `from`.
pub fn Calendar.time_of(self, minute: Int, from: Time = 0) -> Time? {
  claim if result is some(at) { from <= at < end_of_time }
  claim if result is some(at) and @worked_before(from) <= minute {
    @worked_before(at) <= minute < @worked_before(at + 1)
  }

  if from == end_of_time or @worked_before(end_of_time) <= minute { return none }
  var low: Time = from, high: Time = end_of_time
  while high - low > 1 {
    middle = (low + high) / 2
    if @worked_before(middle) <= minute { low = middle } else { high = middle }
  }

  low
}

pub fn Calendar.hours_on(self, day: Day) -> Hours {
  match @periods[@period_at(clock.start_of(day))].rule {
    :usual => @week[clock.weekday(day)]
    :off(_) => []
    :special(hours) => hours
  }
}

// Returns what takes usual working time away between two times. A holiday on a free day takes none.
pub fn Calendar.losses(self, from: Time, to: Time) -> List<Loss> {
  var losses = List<Loss>()
  for position in @period_at(from)..=@period_at(to) {
    period = @periods[position]
    loss: Loss = match period.rule {
      :usual => continue
      :off(absence) => :absence(absence)
      :special(_) => :special_day(period.first)
    }

    start = max(from, clock.start_of(period.first))
    end = if @periods.get(position + 1) is some(next) {
      min(to, clock.start_of(next.first))
    } else {
      to
    }

    if @worked_between(start, end) < @usual_before(end) - @usual_before(start) {
      losses.push_unique(loss)
    }
  }

  losses
}

fn Calendar.period_at(self, at: Time) -> Int {
  @periods.partition_point(period => clock.start_of(period.first) <= at) - 1
}

// Counts the minutes that the usual week has between a fixed Monday and a time.
fn Calendar.usual_before(self, at: Time) -> Int {
  days = at / minutes_per_day + clock.first_weekday
  var total = shift_minutes_before(@week[days % 7], at % minutes_per_day)
  for weekday, hours in @week {
    times = days / 7 + if weekday < days % 7 { 1 } else { 0 }
    total += times * shift_minutes_before(hours, minutes_per_day)
  }

  total
}

fn shift_minutes_before(hours: [Shift], minute: Int) -> Int {
  hours.sum(shift => minute.clamp(shift.from, shift.to) - shift.from)
}
