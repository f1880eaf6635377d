import ./generated { Person, Plan }
import ./model { Model }
import ./samples { in_file_order }
import ./wording

fn rows(lines: Str, width: Width) -> List<Text> {
  draw(in_file_order(lines), width).lines().map(row => copy row)
}

test "a long project has several days to a column" {
  expect rows("task a;who ann;effort 400h;deadline 2027-02-01;milestone m;after a", 24)[..4] == [
    "        |2027-01-04 |2027-02-09",
    "        3 days to a column",
    "a  ann  ####################### LATE",
    "m                             *",
  ]
}

test "a task isn't held up on the evening that it becomes ready" {
  expect rows("task a;who bob;effort 8h;task b;who ann;effort 8h;after a", 2)[2..4]
    == ["a  bob  #", "b  ann   #"]
}

test "an interruption of the chain is work that fixes the finish" {
  tasks =
    "task call;who ann;effort 1h;not-before 2027-01-04 12:00;task a;who ann;effort 8h;interruptible"
  expect rows(tasks, 2)[2..4] == ["a     ann  ##", "call  ann  #"]
}

test "a project may take no time, even at either end of the calendar" {
  expect rows("milestone m", 72)[2] == "m       *"
  expect rows("milestone m;not-before 9999-12-31 24:00", 7)[2] == "m             *"
}

test "a task's bar shows work on just the days that it's booked" (plan: Plan) {
  if plan.remaining().is_empty() { return }  // The report has no chart.
  schedule = plan.level()
  slots = plan.printed_slots(schedule)
  first_date = plan.now() / 1440
  days = model.level(plan).last_date(plan) - first_date + 1
  chart = draw(schedule, days)
  lines = chart.lines()
  left = lines[0].find('|') else panic("the first column has a date")
  for position, task in schedule.remaining_by_start() {
    row = lines[position + 2]
    for day in 0..days {
      is_drawn = row.get(left + day) is some('#' | '=')
      expect is_drawn
        == slots.any(slot => slot.task == task and slot.minute / 1440 == first_date + day)
    }
  }
}

type AnyWidth = Int where 1 <= it <= 100

test "the rows of tasks and of people agree with a plain model, at any width" (
  plan: Plan,
  width: AnyWidth,
) {
  if plan.remaining().is_empty() { return }  // The report has no chart.
  schedule = plan.level()
  expected = model.level(plan)
  chart = draw(schedule, width)
  lines = chart.lines()
  left = lines[0].find('|') else panic("the first column has a date")
  bars = lines.map(line => line[min(left, line.size)..])

  // The columns are as fine as the width allows, and a short project's are up to three wide.
  first_date = plan.now() / 1440
  days = expected.last_date(plan) - first_date + 1
  span = days.ceil_div(width) * 1440
  count = (days * 1440).ceil_div(span)
  repeat = min(width / count, 3)
  for at, byte in bars[0].bytes {
    if byte == '|' {
      expect at % repeat == 0
        and bars[0][at..].starts_with("|{plan.date(first_date + at / repeat * span / 1440)}")
    }
  }

  weekdays = List.filled_by(
    count,
    date => wording.day(plan, first_date + date)[..max(repeat - 1, 1)].pad_end(repeat),
  )
  expect bars[1]
    == if span == 1440 { weekdays.join("").trim_end() } else { "{span / 1440} days to a column" }

  edges = List.filled_by(count + 1, column => first_date * 1440 + column * span)
  on_chain = wording.chain(plan, expected, expected.last_task()).1
  for row, task in expected.by_start().filter(task => not plan.is_done(task)) {
    var bar =
      " ".repeat((expected.finish_date(plan, task) - first_date) * 1440 / span * repeat) + "*"
    if plan.work(task) is some(work) {
      symbols = List.filled_by(count, column => {
        symbol = task_cell(plan, expected, task, work.person, edges[column], edges[column + 1])
        (if symbol == "=" and on_chain.has(task) { "#" } else { symbol }).repeat(repeat)
      })

      bar = symbols.join("").trim_end()
    }

    if expected.lateness(plan, task) > 0 { bar.add(" LATE") }
    expect lines[2 + row].starts_with("t{task} ") and bars[2 + row] == bar
  }

  for person in Person.all {
    row = 3 + plan.remaining().size + Int(person)
    symbols = List.filled_by(count, column => {
      person_cell(plan, expected, person, edges[column], edges[column + 1]).repeat(repeat)
    })

    expect lines[row][..left].trim() == person.name and bars[row] == symbols.join("")
  }
}

fn task_cell(plan: Plan, expected: Model, task: Int, person: Person, from: Int, to: Int) -> Str {
  placed = expected.tasks[task]
  minutes = plan.working_minutes(person, from, to)
  if minutes.any(minute => expected.booked.get((person, minute)) == task) { return "=" }
  if minutes.any(minute => placed.ready <= minute < placed.finish) { return "." }
  if minutes.is_empty() and placed.ready < to and from < placed.finish { "-" } else { " " }
}

fn person_cell(plan: Plan, expected: Model, person: Person, from: Int, to: Int) -> Str {
  minutes = plan.working_minutes(person, from, to)
  if minutes.is_empty() { return "-" }
  booked = minutes.count(minute => expected.booked.has((person, minute)))
  if booked == 0 { "_" } else if booked < minutes.size { "o" } else { "@" }
}
