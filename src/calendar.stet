// When one person works.
//
// A calendar numbers the person's working minutes from 0, skipping all the others. Work is booked
// by those numbers, so a booking has no way to name a night, a weekend or a day off.
part proofs/calendar

import ./clock { Day, MinuteOfDay, Time, end_of_time, minutes_per_day }

pub data Shift { from: MinuteOfDay, to: MinuteOfDay } where from < to

// The shifts of one day, in order.
pub type Hours = List<Shift> where every i in 1..it.size { it[i - 1].to <= it[i].from }

// The usual hours of each weekday, from Monday.
pub type Week = List<Hours> where it.size == 7

// A holiday or a leave. It includes its last day.
pub data Absence { first: Day, last: Day, reason: Text } where first <= last

// A reason why a person has less time than in a usual week.
pub type Loss = absence(Absence) | special_day(Day)

// What was stated about a person's time. The claims judge a calendar by this alone.
pub spec data Stated { week: Week, absences: List<Absence>, special_days: Map<Day, Hours> }

// Day 0 is a Saturday.
pub spec fn usual_hours(week: Week, day: Int) -> [Shift] { week[(day + 5).floor_mod(7)] }

pub spec fn Stated.is_away(self, day: Int) -> Bool {
  any absence in @absences { absence.first <= day <= absence.last }
}

pub spec fn Stated.hours_on(self, day: Day) -> [Shift] {
  if @special_days.get(day) is some(hours) { return hours }
  if @is_away(day) { [] } else { usual_hours(@week, day) }
}

pub spec fn is_in_shift(hours: [Shift], minute: Int) -> Bool {
  any shift in hours { shift.from <= minute < shift.to }
}

// Whether the person works in the minute that begins at this time.
pub spec fn Stated.is_working(self, at: Int) -> Bool {
  opaque
  0 <= at < end_of_time and is_in_shift(@hours_on(at / 1440), at % 1440)
}

// Counts the working minutes before a time, one by one.
pub spec fn Stated.minutes_before(self, at: Int) -> Int {
  opaque

  claim 0 <= result <= max(at, 0)

  if at <= 0 {
    0
  } else {
    @minutes_before(at - 1) + if @is_working(at - 1) { 1 } else { 0 }
  }
}

// A run of days that follow one rule. It lasts until the next period begins.
type Period { first: Day, rule: Rule, worked_before: Int }
type Rule = usual | off(Absence) | special(Hours, during: Absence?)

// A usual week, with the working minutes in its first 0 to 7 days. Placing a task counts minutes
// dozens of times, so they're added up just once.
type CountedWeek { hours: Week, totals: List<Int> }
  claim @totals.size == 8 and every days in 0..8 { @totals[days] == days_count(@hours, days) }

pub type Calendar {
  week: CountedWeek,
  periods: List<Period>,
  pub readonly stated: ProofOnly<Stated>,
}
  claim @week.hours == @stated.week

  // The periods are in order, the first begins on day 0, and each is as stated until the next.
  claim @periods.size > 0 and @periods[0].first == 0
  claim every j in 0..@periods.size {
    every i in 0..j { @periods[i].first < @periods[j].first }
  }
  claim every i in 0..@periods.size { is_as_stated(@stated, @periods[i], end_day(@periods, i)) }

// A day in `special_days` has just the hours given there, even during an absence. Absences may
// overlap, and may come in any order.
pub fn Calendar.new(
  take week: Week,
  absences: [Absence],
  special_days: Map<Day, Hours>,
) -> Calendar {
  claim identical(result.stated, Stated { week: old week, absences, special_days })

  spec stated = Stated { week, absences, special_days }
  counted = CountedWeek.new(week)
  by_start = absences.sorted_by(absence => absence.first)
  changes = rule_changes(absences, special_days.keys())
  var periods = List<Period>(), ended = 0
  for position, day in changes {
    invariant periods.size == position and 0 <= ended <= by_start.size
    invariant every i in 0..position { periods[i].first == changes[i] }
    invariant every i in 0..position {
      is_as_stated(stated, periods[i], changes.get(i + 1) else clock.day_count)
    }

    invariant every i in 0..ended { position > 0 and by_start[i].last < changes[position - 1] }

    while ended < by_start.size and by_start[ended].last < day {
      invariant 0 <= ended <= by_start.size and every i in 0..ended { by_start[i].last < day }

      ended += 1
    }

    away: Absence? = if by_start.get(ended) is some(absence) and absence.first <= day {
      absence
    } else {
      none
    }

    rule: Rule = if special_days.get(day) is some(hours) {
      :special(hours, away)
    } else if away is some(absence) {
      :off(absence)
    } else {
      :usual
    }

    proof rule_lasts(stated, rule, day, changes.get(position + 1) else clock.day_count)
    worked_before = if position == 0 {
      0
    } else {
      proof period_counts(stated, periods[position - 1], day, day * 1440)
      periods[position - 1].count_to(counted, clock.start_of(day))
    }

    periods.push(Period { first: day, rule, worked_before })
  }

  Calendar { week: counted, periods, stated: proof_only(stated) }
}

// Returns day 0 and each day whose rule may differ from that of the day before, in order.
fn rule_changes(absences: [Absence], special_days: [Day]) -> List<Day> {
  claim result.size > 0 and result[0] == 0
  claim every j in 0..result.size {
    every i in 0..j { result[i] < result[j] }
  }

  claim every absence in absences { has_edges(result, absence.first, absence.last) }
  claim every day in special_days { has_edges(result, day, day) }

  var days: List<Day> = [0]
  for absence in absences { add_edges(edit days, absence.first, absence.last) }
  for day in special_days { add_edges(edit days, day, day) }
  days.sort()
  days.dedup()
  days
}

fn add_edges(edit days: List<Day>, first: Day, last: Day) {
  claim has_edges(days, first, last)
  claim every day in old days { days.has(day) }

  days.push(first)
  if Day.of(last + 1) is some(after) { days.push(after) }
}

// Counts the working minutes before a time. That's also the number of the next one.
pub fn Calendar.worked_before(self, at: Time) -> Int {
  claim result == @stated.minutes_before(at)

  position = @period_at(at)
  proof period_counts(@stated, @periods[position], end_day(@periods, position), at)
  @periods[position].count_to(@week, at)
}

// The time has to be in the period, or at its end.
fn Period.count_to(self, week: CountedWeek, at: Time) -> Int {
  claim result == period_count(self, week.hours, at)

  start = clock.start_of(@first)
  @worked_before + match @rule {
    :usual => usual_before(week, at) - usual_before(week, start)
    :off(_) => 0
    :special(hours, _) => shift_minutes_before(hours, at - start)
  }
}

pub fn Calendar.worked_between(self, from: Time, to: Time) -> Int {
  @worked_before(to) - @worked_before(from)
}

// Returns when the working minute with this number begins, or none if the calendar ends first. The
// caller knows that it's no earlier than `from`.
pub fn Calendar.time_of(self, minute: Int, from: Time = 0) -> Time? {
  claim if result is some(at) { from <= at < end_of_time }
  claim if @stated.minutes_before(from) <= minute {
    match result {
      some(at) => @stated.is_working(at) and @stated.minutes_before(at) == minute
      none => @stated.minutes_before(end_of_time) <= minute
    }
  }

  if from == end_of_time or @worked_before(end_of_time) <= minute { return none }
  var low: Time = from, high: Time = end_of_time
  while high - low > 1 {
    invariant from <= low < high and minute < @stated.minutes_before(high)
    invariant low == from or @stated.minutes_before(low) <= minute

    middle = (low + high) / 2
    if @worked_before(middle) <= minute { low = middle } else { high = middle }
  }

  proof minute_step(@stated, low)
  low
}

pub fn Calendar.hours_on(self, day: Day) -> Hours {
  claim result == @stated.hours_on(day)

  match @periods[@period_at(clock.start_of(day))].rule {
    :usual => @week.hours[clock.weekday(day)]
    :off(_) => []
    :special(hours, _) => hours
  }
}

// Whether this is a usual working minute that the person doesn't work.
pub spec fn Stated.is_lost(self, at: Int) -> Bool {
  is_in_shift(usual_hours(@week, at / 1440), at % 1440) and not @is_working(at)
}

// Whether a loss was stated, and is to blame for any time that's lost on this day. During an
// absence, special hours can only add time.
pub spec fn Stated.explains(self, loss: Loss, day: Day) -> Bool {
  match loss {
    :absence(absence) => @absences.has(absence) and absence.first <= day <= absence.last
    :special_day(special) => special == day and @special_days.has(day) and not @is_away(day)
  }
}

pub spec fn Stated.takes_time(self, loss: Loss, from: Time, to: Time) -> Bool {
  any at in from..to { @is_lost(at) and @explains(loss, at / 1440) }
}

// Whether the person works for less of this time than their usual week has.
pub spec fn Stated.is_behind(self, from: Time, to: Time) -> Bool {
  @minutes_before(to) - @minutes_before(from) < usual_count(@week, to) - usual_count(@week, from)
}

// Returns what takes usual working time away between two times. A holiday on a free day takes none.
// Hours that are only moved take some if they put off the last minute.
pub fn Calendar.losses(self, from: Time, to: Time) -> List<Loss> {
  require from <= to
  claim every loss in result { @stated.takes_time(loss, from, to) }

  // A special day may make up for a lost minute with another, but any other is accounted for.
  claim every at in from..to {
    if @stated.is_lost(at) and not @stated.special_days.has(at / 1440) {
      any loss in result { @stated.explains(loss, at / 1440) }
    }
  }

  // If nothing is named, the usual hours would have been no further on when the last minute began.
  claim if result.size == 0 and from < to { not @stated.is_behind(from, to - 1) }

  var losses = List<Loss>()
  for position in @period_at(from)..@period_at(to) + 1 {
    invariant every at in from..min(to, end_day(@periods, position - 1) * 1440) {
      if @stated.is_lost(at) and not @stated.special_days.has(at / 1440) {
        any loss in losses { @stated.explains(loss, at / 1440) }
      }
    }

    invariant if losses.size == 0 and from < to {
      not @stated.is_behind(from, max(from, min(to - 1, end_day(@periods, position - 1) * 1440)))
    }

    if @loss_in(position, from, to) is some(loss) { losses.push(loss) }
  }

  // An absence's periods follow each other, so this leaves it just once.
  losses.dedup()
  losses
}

// Returns what one period takes away between two times.
fn Calendar.loss_in(self, position: Int, from: Time, to: Time) -> Loss? {
  proved require 0 <= position < @periods.size and from <= to
  proved require @periods[position].first * 1440 <= to
    and from <= end_day(@periods, position) * 1440
  claim if result is some(loss) { @stated.takes_time(loss, from, to) }
  claim every at in max(from, @periods[position].first * 1440)..min(
    to,
    end_day(@periods, position) * 1440,
  ) {
    if @stated.is_lost(at) and not @stated.special_days.has(at / 1440) {
      result is some(loss) and @stated.explains(loss, at / 1440)
    }
  }

  spec begins = max(from, @periods[position].first * 1440)
  claim if result is none and begins < to {
    not @stated.is_behind(begins, min(to - 1, end_day(@periods, position) * 1440))
  }

  period = @periods[position]
  start = max(from, clock.start_of(period.first))
  end = if @periods.get(position + 1) is some(next) {
    min(to, clock.start_of(next.first))
  } else {
    to
  }

  proof period_counts(@stated, period, end_day(@periods, position), start)
  proof period_counts(@stated, period, end_day(@periods, position), end)
  proof period_counts(@stated, period, end_day(@periods, position), max(start, end - 1))
  loss: Loss = match period.rule {
    :usual => return none
    :off(absence) | :special(_, some(absence)) => :absence(absence)
    :special(_, none) => :special_day(period.first)
  }

  // Hours that are moved later catch up by the end of their day. So on the last day, it also counts
  // if they were still behind when the last minute began.
  is_short = period.is_behind(@week, start, end)
    or (start < end and end == to and period.is_behind(@week, start, end - 1))

  prove every at in start..end { is_rule_of(@stated, period.rule, at / 1440) }
  proof lost_minutes(@stated, start, end)
  proof lost_minutes(@stated, start, max(start, end - 1))
  if is_short { loss } else { none }
}

// The times have to be in the period, or at its end.
fn Period.is_behind(self, week: CountedWeek, from: Time, to: Time) -> Bool {
  @count_to(week, to) - @count_to(week, from) < usual_before(week, to) - usual_before(week, from)
}

fn Calendar.period_at(self, at: Time) -> Int {
  claim 0 <= result < @periods.size and @periods[result].first * 1440 <= at
  claim result + 1 == @periods.size or at < @periods[result + 1].first * 1440

  @periods.partition_point(period => clock.start_of(period.first) <= at) - 1
}

fn CountedWeek.new(take hours: Week) -> CountedWeek {
  claim result.hours == old hours

  var totals: List<Int> = [0]
  for weekday, shifts in hours {
    totals.push(totals[weekday] + shift_minutes_before(shifts, minutes_per_day))
  }

  CountedWeek { hours, totals }
}

// Counts the minutes that the usual week has between a fixed Monday and a time.
fn usual_before(week: CountedWeek, at: Time) -> Int {
  claim result == usual_count(week.hours, at)

  days = at / minutes_per_day + clock.first_weekday
  today = shift_minutes_before(week.hours[days % 7], at % minutes_per_day)
  proof whole_weeks(week.hours, days)
  days / 7 * week.totals[7] + week.totals[days % 7] + today
}

fn shift_minutes_before(hours: [Shift], minute: Int) -> Int {
  claim result == shift_count(hours, minute)

  hours.sum(shift => minute.clamp(shift.from, shift.to) - shift.from)
}
