// Why a calendar's arithmetic gives the same count as going through the minutes one by one.
part of calendar

pub proof fn minute_step(stated: Stated, at: Int) {
  require at >= 0
  claim stated.minutes_before(at + 1)
    == stated.minutes_before(at) + if stated.is_working(at) { 1 } else { 0 }
}

// A later time has no fewer working minutes before it, and has more if the earlier one is worked.
pub proof fn minutes_in_order(stated: Stated, early: Int, late: Int) {
  require early >= 0
  claim if early <= late { stated.minutes_before(early) <= stated.minutes_before(late) }
  claim if early < late and stated.is_working(early) {
    stated.minutes_before(early) < stated.minutes_before(late)
  }

  decreases late

  if early < late { minutes_in_order(stated, early, late - 1) }
}

// Every minute of a stated shift counts.
pub proof fn within_shift(stated: Stated, day: Day, shift: Shift, from: Int, to: Int) {
  require stated.hours_on(day).has(shift) and shift.from <= from <= to <= shift.to
  claim stated.minutes_before(day * 1440 + to)
    == stated.minutes_before(day * 1440 + from) + to - from
  decreases to

  if from < to { within_shift(stated, day, shift, from, to - 1) }
}

spec fn end_day(periods: [Period], position: Int) -> Int {
  if 0 <= position + 1 < periods.size { periods[position + 1].first } else { clock.day_count }
}

spec fn has_edges(days: [Day], first: Day, last: Day) -> Bool {
  days.has(first) and (last + 1 == clock.day_count or days.has(last + 1))
}

spec fn is_rule_of(stated: Stated, rule: Rule, day: Day) -> Bool {
  match rule {
    :usual => not stated.special_days.has(day) and not stated.is_away(day)
    :off(absence) => not stated.special_days.has(day) and stated.explains(:absence(absence), day)
    :special(hours, during) => stated.special_days.get(day) == hours
      and if during is some(absence) {
        stated.explains(:absence(absence), day)
      } else {
        not stated.is_away(day)
      }
  }
}

spec fn rule_holds(stated: Stated, rule: Rule, first: Day, end: Int) -> Bool {
  first < end <= clock.day_count
    and (if rule is :special(_, _) { end == first + 1 })
    and every day in first..end { is_rule_of(stated, rule, day) }
}

spec fn is_as_stated(stated: Stated, period: Period, end: Int) -> Bool {
  rule_holds(stated, period.rule, period.first, end)
    and period.worked_before == stated.minutes_before(period.first * 1440)
}

// A day's rule holds until an absence or a special day begins or ends.
proof fn rule_lasts(stated: Stated, rule: Rule, first: Day, end: Int) {
  require first < end <= clock.day_count and is_rule_of(stated, rule, first)
  require every absence in stated.absences {
    not (first < absence.first < end) and not (first < absence.last + 1 < end)
  }

  require every day, _ in stated.special_days {
    not (first < day < end) and not (first < day + 1 < end)
  }

  claim rule_holds(stated, rule, first, end)
}

spec fn shift_count(hours: [Shift], minute: Int) -> Int {
  opaque
  hours.sum(shift => min(max(minute, shift.from), shift.to) - shift.from)
}

proof fn shifts_are_apart(hours: [Shift], i: Int, j: Int) {
  require 0 <= i < j < hours.size and every k in 1..hours.size { hours[k - 1].to <= hours[k].from }
  claim hours[i].to <= hours[j].from
  decreases j

  if i + 1 < j { shifts_are_apart(hours, i, j - 1) }
}

proof fn shift_step(hours: [Shift], minute: Int) {
  require every k in 1..hours.size { hours[k - 1].to <= hours[k].from }
  claim shift_count(hours, 0) == 0
  claim shift_count(hours, minute + 1)
    == shift_count(hours, minute) + if is_in_shift(hours, minute) { 1 } else { 0 }
  decreases hours.size

  if hours.size > 0 {
    last = hours.size - 1
    shift_step(hours[..last], minute)
    prove every i in 0..last { hours[i].to <= hours[last].from } by {
      shifts_are_apart(hours, i, last)
    }
  }
}

// The usual minutes in this many days from a Monday.
spec fn days_count(week: Week, days: Int) -> Int {
  if days <= 0 {
    0
  } else {
    days_count(week, days - 1) + shift_count(week[(days - 1) % 7], 1440)
  }
}

proof fn whole_weeks(week: Week, days: Int) {
  require days >= 0
  claim days_count(week, days) == days / 7 * days_count(week, 7) + days_count(week, days % 7)
  decreases days

  if days > 0 { whole_weeks(week, days - 1) }
}

spec fn usual_count(week: Week, at: Time) -> Int {
  opaque
  days = at / 1440 + 5
  days_count(week, days) + shift_count(week[days % 7], at % 1440)
}

proof fn usual_step(week: Week, at: Time) {
  require at < end_of_time
  claim usual_count(week, at + 1)
    == usual_count(week, at)
      + if is_in_shift(usual_hours(week, at / 1440), at % 1440) { 1 } else { 0 }

  shift_step(week[(at / 1440 + 5) % 7], at % 1440)
  shift_step(week[(at / 1440 + 6) % 7], 0)
}

spec fn period_count(period: Period, week: Week, at: Time) -> Int {
  period.worked_before + match period.rule {
    :usual => usual_count(week, at) - usual_count(week, period.first * 1440)
    :off(_) => 0
    :special(hours, _) => shift_count(hours, at - period.first * 1440)
  }
}

proof fn period_counts(stated: Stated, period: Period, end: Int, at: Time) {
  require is_as_stated(stated, period, end) and period.first * 1440 <= at <= end * 1440
  claim period_count(period, stated.week, at) == stated.minutes_before(at)
  decreases at

  if period.rule is :special(hours, _) { shift_step(hours, at - 1 - period.first * 1440) }
  if at > period.first * 1440 {
    period_counts(stated, period, end, at - 1)
    usual_step(stated.week, at - 1)
    prove is_rule_of(stated, period.rule, (at - 1) / 1440)
  }
}

proof fn lost_minutes(stated: Stated, from: Time, to: Time) {
  require from <= to

  spec worked = stated.minutes_before(to) - stated.minutes_before(from)
  spec usual = usual_count(stated.week, to) - usual_count(stated.week, from)
  claim if worked < usual {
    any at in from..to { stated.is_lost(at) }
  }

  claim if every at in from..to { not stated.is_working(at) } {
    worked == 0 and usual >= 0 and if any at in from..to { stated.is_lost(at) } { usual > 0 }
  }

  decreases to

  if from < to {
    lost_minutes(stated, from, to - 1)
    usual_step(stated.week, to - 1)
  }
}
