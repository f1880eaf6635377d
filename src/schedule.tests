import ./samples { in_file_order, times }

test "one person's tasks follow each other, and other people's run alongside" {
  schedule =
    in_file_order("task a;who ann;effort 10h;task b;who ann;effort 6h;task c;who bob;effort 1h")
  expect times(schedule) == [
    "a Mon 04 09:00 to Tue 05 11:00",
    "b Tue 05 11:00 to Tue 05 17:00",
    "c Mon 04 09:00 to Mon 04 10:00",
  ]
  expect schedule.last_task() == 1
}

test "a task starts as soon as its prerequisites, their lags and its own date allow" {
  schedule = in_file_order("""
    task a;who ann;effort 2h
    task b;who bob;effort 1h;after a
    milestone dry;after b, a +5d
    task c;who cy;effort 1h;after dry
    task d;who bob;effort 1h;after a;not-before 2027-01-06 14:00
    """)
  expect times(schedule) == [
    "a Mon 04 09:00 to Mon 04 11:00",
    "b Mon 04 11:00 to Mon 04 12:00",
    "dry Sat 09 11:00 to Sat 09 11:00",
    "c Mon 11 09:00 to Mon 11 10:00",
    "d Wed 06 14:00 to Wed 06 15:00",
  ]
}

test "only an interruptible task is split around other work" {
  meeting = "task meeting;who ann;effort 2h;not-before 2027-01-04 12:00;task a;who ann;effort 4h"
  expect times(in_file_order(meeting))[1] == "a Mon 04 14:00 to Tue 05 10:00"
  expect times(in_file_order("{meeting};interruptible"))[1] == "a Mon 04 09:00 to Mon 04 15:00"
}

test "finishing exactly at the deadline isn't late" {
  schedule = in_file_order(
    "task a;who ann;effort 1h;deadline 2027-01-04 10:00;task b;who bob;effort 61m;deadline 2027-01-04 10:00"
  )
  expect schedule.late_tasks() == [1] and schedule.lateness(1) == 1
}

test "work or a lag that runs past the end of the calendar is refused" {
  expect in_file_order("off 2027-01-05..9999-12-31;task a;who ann;effort 481m") fails OutOfTime {
    task: 0,
  }

  expect in_file_order("off 2027-01-04..9999-12-31;task a;who ann;effort 1m") fails OutOfTime {
    task: 0,
  }

  expect in_file_order("milestone a;milestone b;after a +3000000d") fails OutOfTime { task: 1 }
}
