import ./clock { elapsed_text, hours_text }

test "a length can be written in several ways" {
  expect parse_elapsed(each("90m", "1.5h", "1h30m", "0d1.50h")) == 90
}

test "a length is never rounded or guessed" {
  expect parse_elapsed(
    each(
      "",
      "8",
      "h",
      "0.01h",
      "1.5m",
      "-1h",
      "+1h",
      "1h-5m",
      "30m1h",
      "1h1h",
      "3652426d",
      "90000000000000000d",
    )
  ) fails Problem.not_whole_minutes
}

test "a length reads back" (length: Minutes) {
  expect parse_elapsed(hours_text(length)) == length
  expect parse_elapsed(elapsed_text(length)) == length
}

test "a third decimal place is refused, even if it's a zero" {
  text = each("1.500h", "1h1.000m", "0.000d")
  expect parse_elapsed(text) fails Problem.too_many_places
  expect parse_work(text) fails Problem.too_many_places
}

test "work can't be given in days, even none of them" {
  expect parse_work("1h30m") == 90
  expect parse_work(each("1d", "0d1h")) fails Problem.work_in_days
}
