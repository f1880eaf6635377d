import ./generated { Hour, Plan }
import ./model
import ./samples { in_file_order, short }
import ./wording

test "usual breaks in a task's work aren't delays" {
  expect delays(in_file_order("off 2027-01-09;task a;who ann;effort 60h")) == ""
}

test "a wait for a part-timer's next working day is a delay" {
  expect short(delays(in_file_order("works thu 9:00-17:00;task a;who ann;effort 1h")))
    .contains("Mon 04 00:00 to Thu 07 09:00  waits for ann's calendar: outside working hours\n")
}

test "each kind of wait names its task, calendar or person" {
  schedule = in_file_order("""
    off 2027-01-05..2027-01-06 skiing
    on 2027-01-08 9:00-10:00
    task paint;who bob;effort 8h
    task call;who ann;effort 1h;not-before 2027-01-07 12:00
    task tile;who ann;effort 6h;after paint +2h
    """)
  expect short(delays(schedule)) == """
    Delays
      call (ann)
        Mon 04 00:00 to Thu 07 12:00  waits for its not-before date
        Thu 07 12:00 to Thu 07 13:00  gets 1h of work
      tile (ann)
        Mon 04 00:00 to Mon 04 17:00  waits for paint (bob) to finish
        Mon 04 17:00 to Mon 04 19:00  waits out the 2h lag after paint
        Mon 04 19:00 to Thu 07 09:00  waits for ann's calendar: skiing 05..06
        Thu 07 09:00 to Thu 07 12:00  can't be split, and ann has only 3h before call
        Thu 07 12:00 to Thu 07 13:00  waits for ann, who is busy with call
        Thu 07 13:00 to Mon 11 10:00  gets 6h of work; stretched by ann's calendar: special hours 08

    """
}

test "a long queue is shortened, and ends with the task just ahead" {
  text = delays(in_file_order(List.filled_by(7, n => "task t{n};who ann;effort 1h").join(";")))
  expect text.contains("busy with t0, t1, t2, t3 and t4\n")
  expect text.contains("busy with t0, t1, t2, 2 others and t5\n")
}

test "the delays and every task's chain read as a plain model says" (plan: Plan) {
  schedule = plan.level()
  expected = model.level(plan)
  expect delays(schedule) == wording.delays(plan, expected)
  for task in plan.remaining() {
    expect why(schedule, task) == wording.chain(plan, expected, task).0
  }
}

type CallCount = Int where 5 <= it <= 9

// Each call is within a short day, so even a small task may last through them all.
test "an entry stays short, and reads as the model says, however many calls and short days it spans" (
  drawn: Plan,
  hours: [Hour; 9],
  count: CallCount,
  is_interruptible: Bool,
) {
  var plan = drawn.with_calls(hours[..count].map(hour => (hour, 15)))
  plan.is_in_whole_hours = false
  plan.first.work = (generated.Person.ann, (12, 0), is_interruptible)
  for date in 0..count {
    plan.special_days.push((generated.Person.ann, date, (hours[date], 0), (0, 0)))
  }

  schedule = plan.level()
  text = delays(schedule)
  for entry in text.lines().split_where(line => not line.starts_with("    ")) {
    // Two lines until it's ready, and a break before each of five gaps, five waits and its work.
    expect entry.size <= 24
    expect entry.all(line => line.count(";") <= 6)
  }

  expected = model.level(plan)
  expect text == wording.delays(plan, expected)
  for task in plan.remaining() {
    expect why(schedule, task) == wording.chain(plan, expected, task).0
  }
}
