expect parse_day("0000-01-01") == 0
expect parse_day("9999-12-31") == day_count - 1
expect parse_day("2027-02-29") is none

test "a day reads back, and has its date's weekday" (day: Day) {
  expect parse_day("{date(day)}") == day
  expect weekday(day) + 1 == date(day).weekday()
}

test "midnight belongs to the day that begins or ends there" {
  day = parse_day("2027-01-04") else panic("that's a date")
  expect start_text(start_of(day)) == "Mon 2027-01-04 00:00"
  expect end_text(end_of(day)) == "Mon 2027-01-04 24:00"
  expect end_text(0) == "Sat 0000-01-01 00:00"
  expect start_text(end_of_time) == "Fri 9999-12-31 24:00"
}

expect parse_minute_of_day("9:30") == 570
expect parse_minute_of_day("24:00") == 1440

test "a time of day has to be on the clock" {
  expect parse_minute_of_day(
    each("24:01", "9:60", "9:5", "9", ":30", "-1:00", "99999999999999999:00")
  ) is none
}
