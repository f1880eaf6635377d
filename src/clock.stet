// Days and times, as the project file and the report write them, and lengths as the report does.
// Everyone is on one clock, which has no zones and no summer time, so every day has 24 hours.
import time

pub const minutes_per_day = 1440

// Dates run from 0000-01-01 to 9999-12-31.
pub const day_count = 3_652_425
pub const end_of_time = day_count * minutes_per_day
const days_before_1970 = 719_528

// A date, as a count of days from 0000-01-01.
pub type Day = Int where 0 <= it < day_count

// A moment, as a count of minutes from the start of day 0.
pub type Time = Int where 0 <= it <= end_of_time

// A length of time. Nothing longer could fit between two dates.
pub type Minutes = Int where 0 <= it <= end_of_time

pub type MinuteOfDay = Int where 0 <= it <= minutes_per_day

// Monday is 0.
pub type Weekday = Int where 0 <= it < 7

pub const weekday_names: [Str; 7] = ["Mon", "Tue", "Wed", "Thu", "Fri", "Sat", "Sun"]

// Day 0 is a Saturday.
pub const first_weekday = 5

pub fn weekday(day: Day) -> Weekday { (day + first_weekday) % 7 }

pub fn start_of(day: Day) -> Time { day * minutes_per_day }

pub fn end_of(day: Day) -> Time { (day + 1) * minutes_per_day }

// Returns the day that this time is in. The end of the calendar is in its last day.
pub fn day_of(at: Time) -> Day { min(at / minutes_per_day, day_count - 1) }

// Returns the day on which something that ends at this time ends. Midnight closes the day before.
pub fn closing_day(at: Time) -> Day {
  if at == 0 { 0 } else { (at - 1) / minutes_per_day }
}

// Reads a date such as 2027-01-04.
pub fn parse_day(text: Str) -> Day? {
  date = try time.Date.parse(text)
  date.day_number() + days_before_1970
}

// Reads a time of day from 0:00 to 24:00.
pub fn parse_minute_of_day(text: Str) -> MinuteOfDay? {
  (hour_text, some(minute_text)) = text.cut(':') else return none
  hour = try hour_text.parse_digits(10)
  minute = try minute_text.parse_digits(10)
  if hour > 24 or minute > 59 or minute_text.size != 2 { return none }
  MinuteOfDay.of(hour * 60 + minute)
}

pub fn date(day: Day) -> time.Date { time.Date.from_day_number(day - days_before_1970) }

// Formats a day as "Mon 2027-01-04".
pub fn day_text(day: Day) -> Text { "{weekday_names[weekday(day)]} {date(day)}" }

pub fn minute_of_day_text(minute: MinuteOfDay) -> Text {
  "{(minute / 60).zero_pad(2)}:{(minute % 60).zero_pad(2)}"
}

// The time has to be in the day, or at its end.
pub fn time_text(day: Day, at: Time) -> Text {
  "{day_text(day)} {minute_of_day_text(at - start_of(day))}"
}

// Formats a time at which something begins, so midnight is 00:00.
pub fn start_text(at: Time) -> Text { time_text(day_of(at), at) }

// Formats a time at which something ends, so midnight is 24:00 on the day before.
pub fn end_text(at: Time) -> Text { time_text(closing_day(at), at) }

// Formats a length of working time, as in 36h or 1h30m. Several people's time may add up to more
// than the calendar holds.
pub fn hours_text(length: Size) -> Text {
  hours = length / 60
  minutes = length % 60
  if minutes == 0 { "{hours}h" } else if hours == 0 { "{minutes}m" } else { "{hours}h{minutes}m" }
}

// Formats a length of time on the wall clock, as in 2d or 1d12h.
pub fn elapsed_text(length: Minutes) -> Text {
  days = length / minutes_per_day
  rest = length % minutes_per_day
  if days == 0 {
    hours_text(rest)
  } else if rest == 0 {
    "{days}d"
  } else {
    "{days}d{hours_text(rest)}"
  }
}
