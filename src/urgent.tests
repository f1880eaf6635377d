import ./samples { in_file_order }

test "only work that isn't urgent has to come after an urgent task" {
  schedule = in_file_order("milestone m;task a;who ann;effort 1h;task b;who ann;effort 1h")
  expect not is_placed_first(schedule, [false, false, true])
  expect is_placed_first(schedule, [false, true, each(false, true)])
  expect is_placed_first(schedule, [false, false, false])
}

test "begun work may come before an urgent task only if it can't be split" {
  flag = each("", "interruptible")
  schedule = in_file_order(
    "task begun;who ann;effort 2h;left 1h;{flag};task hotfix;who ann;effort 1h",
    top: "today 2027-01-05",
  )
  expect is_placed_first(schedule, [false, true]) == flag.is_empty()
}
