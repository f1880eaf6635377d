import ./generated { Plan }
import ./samples { in_file_order }

fn rows(lines: Str, width: Width) -> List<Text> {
  draw(in_file_order(lines), width).lines().map(row => copy row)
}

test "a long project has several days to a column" {
  expect rows("task a;who ann;effort 400h;deadline 2027-02-01;milestone m;after a", 24)[..4] == [
    "        |2027-01-04 |2027-02-09",
    "        3 days to a column",
    "a  ann  ####################### LATE",
    "m                             *",
  ]
}

test "a task isn't held up on the evening that it becomes ready" {
  expect rows("task a;who bob;effort 8h;task b;who ann;effort 8h;after a", 2)[2..4]
    == ["a  bob  #", "b  ann   #"]
}

test "an interruption of the chain is work that fixes the finish" {
  tasks =
    "task call;who ann;effort 1h;not-before 2027-01-04 12:00;task a;who ann;effort 8h;interruptible"
  expect rows(tasks, 2)[2..4] == ["a     ann  ##", "call  ann  #"]
}

test "a project may take no time, even at either end of the calendar" {
  expect rows("milestone m", 72)[2] == "m       *"
  expect rows("milestone m;not-before 9999-12-31 24:00", 7)[2] == "m             *"
}

test "a task's bar shows work on just the days that it's booked" (plan: Plan) {
  schedule = plan.level()
  slots = plan.printed_slots(schedule)
  days = max(plan.minute(schedule.finish()).ceil_div(1440), 1)
  chart = draw(schedule, days)
  lines = chart.lines()
  left = lines[0].find('|') else panic("the first column has a date")
  for position, task in schedule.tasks_by_start() {
    row = lines[position + 2]
    for day in 0..days {
      is_drawn = row.get(left + day) is some('#' | '=')
      expect is_drawn == slots.any(slot => slot.task == task and slot.minute / 1440 == day)
    }
  }
}
