// The text that the command prints.
import unicode
import ./chart
import ./clock
import ./explanation
import ./finish { Finish }
import ./leveling { Leveled }
import ./ranking { Order }
import ./schedule { Schedule }

pub fn full(leveled: Leveled, chart_width: chart.Width) -> Text {
  schedule = leveled.schedule
  last = schedule.last_task()
  if schedule.is_done(last) { return "{summary(leveled)}\n{task_table(schedule)}" }
  chain = "What fixes the finish date, latest first\n{explanation.why(schedule, last)}"
  sections = [
    summary(leveled),
    chart.draw(schedule, chart_width),
    task_table(schedule),
    explanation.delays(schedule),
    chain,
  ]
  sections.filter(section => not section.is_empty()).join("\n")
}

pub fn why(schedule: Schedule, task: Size) -> Text {
  finish = schedule.finishes()[task].text()
  name = schedule.project.tasks[task].name
  if schedule.is_done(task) { return "{name} was done {finish}.\n" }
  "Why {name} finishes {finish}, latest first\n{explanation.why(schedule, task)}"
}

fn summary(leveled: Leveled) -> Text {
  schedule = leveled.schedule
  var text = ""
  if schedule.project.title is some(title) { text.add("{title}\n") }
  if schedule.project.today is some(today) {
    left = clock.hours_text(schedule.booked_minutes())
    text.add("As of {clock.start_text(today)}, with {left} of work left.\n")
  }

  finish = schedule.finish()
  text.add("Finishes {finish.text()}.\n")
  if leveled.draft_finish.at < finish.at {
    text.add("If people could be overbooked, it would finish {leveled.draft_finish.text()}.\n")
  }

  urgent = schedule.remaining_marked_urgent()
  if not urgent.is_empty() { text.add("Urgent: {names(schedule, urgent)}.\n") }
  if order_note(leveled.order) is some(note) { text.add("{note}\n") }
  late = schedule.late_tasks()
  if not late.is_empty() {
    text.add("Misses {late.size.with_noun("deadline", "deadlines")}: {names(schedule, late)}.\n")
  }

  text
}

fn names(schedule: Schedule, tasks: [Size]) -> Text {
  tasks.map(task => schedule.project.tasks[task].name[..]).join(", ")
}

table order_note(order: Order) -> Str? {
  :least_room      => none
  :first_pass      => "Some tasks went ahead of tighter ones, which did better than least room first."
  :soonest_due     => "Tasks that are due soonest went first, which did better than least room first."
  :deadlines_first => "Work toward deadlines went first, which did better than least room first."
}

fn task_table(schedule: Schedule) -> Text {
  finishes = schedule.finishes()
  var rows: List<List<Text>> = [["Task", "Who", "Effort", "Start", "Finish", "Deadline"]]
  for task in schedule.tasks_by_start() { rows.push(task_row(schedule, task, finishes[task])) }
  unicode.format_table(rows, [:left, :left, :right])
}

fn task_row(schedule: Schedule, task: Size, finish: Finish) -> List<Text> {
  stated = schedule.project.tasks[task]
  who = if stated.person() is some(person) { schedule.project.people[person].name[..] } else { "" }
  (effort, start) = effort_and_start(schedule, task)
  [stated.name, who, effort, start, finish.text(), deadline_cell(schedule, task)]
}

fn effort_and_start(schedule: Schedule, task: Size) -> (Text, Text) {
  if schedule.is_done(task) { return ("done", "") }
  work = schedule.project.tasks[task].work else return ("", "")  // It's a milestone.
  hours = clock.hours_text(work.effort)
  start = clock.start_text(schedule.placement(task).start)
  if work.has_begun { ("{hours} left", start) } else { (hours, start) }
}

fn deadline_cell(schedule: Schedule, task: Size) -> Text {
  deadline = schedule.project.tasks[task].deadline else return ""
  late = schedule.lateness(task) else return "{clock.end_text(deadline)} met"
  "{clock.end_text(deadline)} MISSED by {clock.elapsed_text(late)}"
}
