// The text that the command prints.
import unicode
import ./chart
import ./clock
import ./explanation
import ./leveling { Leveled }
import ./schedule { Schedule }

pub fn full(leveled: Leveled, chart_width: chart.Width) -> Text {
  schedule = leveled.schedule
  last = schedule.last_task()
  if schedule.is_done(last) { return "{summary(leveled)}\n{task_table(schedule)}" }
  chain = "What fixes the finish date, latest first\n{explanation.why(schedule, last)}"
  sections = [
    summary(leveled),
    chart.draw(schedule, chart_width),
    task_table(schedule),
    explanation.delays(schedule),
    chain,
  ]
  sections.filter(section => not section.is_empty()).join("\n")
}

pub fn why(schedule: Schedule, task: Size) -> Text {
  finish = clock.time_text(schedule.finish_days()[task], schedule.placement(task).finish)
  name = schedule.project.tasks[task].name
  if schedule.is_done(task) { return "{name} was done {finish}.\n" }
  "Why {name} finishes {finish}, latest first\n{explanation.why(schedule, task)}"
}

fn summary(leveled: Leveled) -> Text {
  schedule = leveled.schedule
  var text = ""
  if schedule.project.title is some(title) { text.add("{title}\n") }
  if schedule.project.today is some(today) {
    left = clock.hours_text(schedule.booked_minutes())
    text.add("As of {clock.start_text(today)}, with {left} of work left.\n")
  }

  text.add("Finishes {clock.time_text(schedule.finish_day(), schedule.finish())}.\n")
  if leveled.draft_finish < schedule.finish() {
    finish = clock.time_text(leveled.draft_finish_day, leveled.draft_finish)
    text.add("If people could be overbooked, it would finish {finish}.\n")
  }

  urgent = schedule.remaining_marked_urgent()
  if not urgent.is_empty() { text.add("Urgent: {names(schedule, urgent)}.\n") }
  if rule_note(leveled.rule) is some(note) { text.add("{note}\n") }
  late = schedule.late_tasks()
  if not late.is_empty() {
    text.add("Misses {late.size.with_noun("deadline", "deadlines")}: {names(schedule, late)}.\n")
  }

  text
}

fn names(schedule: Schedule, tasks: [Size]) -> Text {
  tasks.map(task => schedule.project.tasks[task].name[..]).join(", ")
}

table rule_note(rule: leveling.Rule) -> Str? {
  :least_room      => none
  :first_pass      => "Some tasks went ahead of tighter ones, which did better than least room first."
  :soonest_due     => "Tasks that are due soonest went first, which did better than least room first."
  :deadlines_first => "Work toward deadlines went first, which did better than least room first."
}

fn task_table(schedule: Schedule) -> Text {
  finish_days = schedule.finish_days()
  var rows: List<List<Text>> = [["Task", "Who", "Effort", "Start", "Finish", "Deadline"]]
  for task in schedule.tasks_by_start() {
    stated = schedule.project.tasks[task]
    var row: List<Text> = [
      stated.name,
      "",
      "",
      "",
      clock.time_text(finish_days[task], schedule.placement(task).finish),
    ]
    if stated.person() is some(person) { row[1] = schedule.project.people[person].name }
    if stated.work is some(work) {
      row[2] = clock.hours_text(work.effort)
      if work.has_begun { row[2].add(" left") }
      row[3] = clock.start_text(schedule.placement(task).start)
    }

    if schedule.is_done(task) { row[2] = "done" }
    if stated.deadline is some(deadline) {
      verdict: Text = if schedule.lateness(task) is some(late) {
        "MISSED by {clock.elapsed_text(late)}"
      } else {
        "met"
      }

      row.push("{clock.end_text(deadline)} {verdict}")
    }

    rows.push(row)
  }

  unicode.format_table(rows, [:left, :left, :right])
}
