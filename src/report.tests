import time
import ./generated { Plan }
import ./model
import ./samples { project_of }
import ./wording { closing, elapsed, hours, opening }

test "the summary says when work toward deadlines went first" {
  project = project_of("""
    task a;who ann;effort 8h
    task b;who bob;effort 40h;after a
    task promised;who ann;effort 8h;deadline 2027-01-05 12:00
    """)
  expect summary(leveling.level(project)) == """
    Finishes Tue 2027-01-12 17:00.
    If people could be overbooked, it would finish Mon 2027-01-11 17:00.
    Work toward deadlines went first, which did better than least room first.

    """
}

test "the summary names what's marked urgent in the order of the file, before the order that won" {
  project = project_of("""
    milestone shipped;after b;urgent
    task a;who ann;effort 8h
    task b;who bob;effort 40h;after a
    task promised;who ann;effort 8h;deadline 2027-01-05 12:00;urgent
    """)
  expect summary(leveling.level(project)) == """
    Finishes Tue 2027-01-12 17:00.
    If people could be overbooked, it would finish Mon 2027-01-11 17:00.
    Urgent: shipped, promised.
    Work toward deadlines went first, which did better than least room first.

    """
}

test "a milestone isn't shown on the day before its not-before date" {
  leveled =
    leveling.level(project_of("milestone go;not-before 2027-01-11;milestone m;after go +1d"))
  text = full(leveled, 9)
  expect text.starts_with("Finishes Tue 2027-01-12 00:00.\n")
  expect text.contains("\n         MTWTFSSMT\ngo              *\nm                *\n")
  expect why(leveled.schedule, 0).starts_with("Why go finishes Mon 2027-01-11 00:00,")
}

type Days = Int where 1 <= it <= 3
type Date = Int where 4 <= it <= 9

// This knows nothing of how a midnight is shown. It hires a second person, and looks.
test "the overbooked finish reads as the finish would with a person for each task" (
  days: Days,
  date: Date,
) {
  hours = each("9:00-17:00", "16:00-24:00")
  lag = each("0h", "7h", "1d")
  lines = """
    works mon-sun {hours};person twin;works mon-sun {hours}
    task a;who ann;effort {8 * days}h
    milestone go;not-before 2027-01-0{date}
    milestone launch;after a +{lag}, b +{lag}, go +{lag}
    task b;effort {8 * days}h
    """
  alone = summary(leveling.level(project_of("{lines};who ann")))
  helped = summary(leveling.level(project_of("{lines};who twin")))
  expect alone == helped or alone.ends_with(helped.replace("Finishes", "it would finish"))
}

// Returns the cells of a table's row that aren't empty.
fn cells(row: Str) -> List<Text> {
  row.split_text("  ").map(cell => copy cell.trim()).filter(cell => not cell.is_empty())
}

fn finish_text(plan: Plan, date: Int, finish: Int) -> Text {
  if finish == date * 1440 { opening(plan, finish) } else { closing(plan, finish) }
}

test "the summary, the table and the chain behind the finish agree with a plain model" (
  plan: Plan,
) {
  expected = model.level(plan)
  text = full(plan.leveled(), 72)
  sections = text.split_text("\n\n").list()

  var lines: List<Text> = [
    "Finishes {finish_text(plan, expected.last_date(plan), expected.finish())}.",
  ]
  if plan.today() is some(today) {
    left: Text = if expected.booked.is_empty() { "0h" } else { hours(expected.booked.size) }
    lines.insert(0, "As of {opening(plan, today)}, with {left} of work left.")
  }

  if expected.draft_finish < expected.finish() {
    finish = finish_text(plan, model.draft(plan).last_date(plan), expected.draft_finish)
    lines.push("If people could be overbooked, it would finish {finish}.")
  }

  urgent = plan.remaining().filter(task => plan.is_marked_urgent(task)).map(task => "t{task}")
  if not urgent.is_empty() { lines.push("Urgent: {urgent.join(", ")}.") }

  better = "which did better than least room first."
  if expected.order is :first_pass {
    lines.push("Some tasks went ahead of tighter ones, {better}")
  }

  if expected.order is :soonest_due {
    lines.push("Tasks that are due soonest went first, {better}")
  }

  if expected.order is :deadlines_first { lines.push("Work toward deadlines went first, {better}") }
  late = List.filled_by(plan.size(), task => task).filter(task => expected.lateness(plan, task) > 0)
  if not late.is_empty() {
    names = late.map(task => "t{task}").join(", ")
    lines.push("Misses {late.size} deadline{if late.size > 1 { "s" } else { "" }}: {names}.")
  }

  expect sections[0] == lines.join("\n")

  rows = (sections.first_where(section => section.starts_with("Task ")) else "").lines()
  expect rows.size == plan.size() + 1
  for position, task in expected.by_start() {
    placed = expected.tasks[task]
    var row: List<Text> = ["t{task}"]
    if plan.stated_work(task) is some(work) { row.push(work.person.name) }
    if plan.work(task) is some(work) {
      suffix = if plan.left(task) is none { "" } else { " left" }
      row.extend([hours(work.effort) + suffix, opening(plan, placed.start)])
    }

    if plan.is_done(task) { row.push("done") }
    row.push(finish_text(plan, expected.finish_date(plan, task), placed.finish))
    if plan.deadline(task) is some(deadline) {
      verdict: Text = if placed.finish > deadline {
        "MISSED by {elapsed(placed.finish - deadline)}"
      } else {
        "met"
      }

      row.push("{closing(plan, deadline)} {verdict}")
    }

    expect cells(rows[position + 1]) == row
  }

  if plan.remaining().is_empty() {
    expect sections.size == 2
    return
  }

  chain = wording.chain(plan, expected, expected.last_task()).0
  expect sections.last() == "What fixes the finish date, latest first\n{chain}"
  expect text.contains(wording.delays(plan, expected))
}

test "no milestone is shown on an earlier day than something that it waits for" (plan: Plan) {
  leveled = plan.leveled()
  lines = full(leveled, 10_000).lines().map(line => copy line)
  dates = List.filled_by(plan.size(), task => {
    // The date follows "Why t0 finishes Mon" or "t0 was done Mon".
    heading = why(leveled.schedule, task).words().map(word => copy word)
    time.days_between(plan.date(0), time.Date.parse(heading[4]) else panic("that's a date"))
  })

  for task in 0..plan.size() {
    if plan.work(task) is not none { continue }
    expect dates[task] >= max((plan.not_before(task) else 0) / 1440, 0)
    for (before, lag) in plan.prerequisites(task) {
      expect dates[task] >= dates[before] + lag / 1440
    }

    if plan.is_done(task) { continue }
    chart = lines[(lines.find_where(line => line.has('|')) else panic("the chart has a date"))..]
    left = chart[0].find('|') else panic("that's the line")
    row = chart.first_where(line => line.starts_with("t{task} ")) else panic("each task has a row")
    expect row.find('*') == left + 3 * (dates[task] - plan.now() / 1440)
  }
}
