// Puts the waits in a schedule into words.
import ./calendar { Loss }
import ./chain
import ./clock { Time }
import ./joining { JoinedWaits }
import ./project { Person, Work }
import ./schedule { Schedule }
import ./stretch { Stretch }

// With one person's hundreds of tasks or days off, naming all that hold up each task would bury the
// report.
const names_per_delay = 5

// Lists each task that waits for something, with its waits. It's empty if no task does.
pub fn delays(schedule: Schedule) -> Text {
  var text = ""
  for task in schedule.remaining_by_start() {
    lines = entry_lines(schedule, task) else continue
    text.add("  {schedule.project.label(task)}\n{lines}")
  }

  if text.is_empty() { text } else { "Delays\n{text}" }
}

// Returns none if nothing delays the task.
fn entry_lines(schedule: Schedule, task: Size) -> Text? {
  match joining.entry_of(schedule, task) {
    :plain(stretches) if not stretches.any(stretch => is_delay(schedule, task, stretch)) => none
    :plain(stretches) => delay_lines(schedule, task, stretches)
    :joined(before, waits, after) => delay_lines(schedule, task, before)
      + joined_line(schedule, task, waits)
      + delay_lines(schedule, task, after)
  }
}

fn delay_lines(schedule: Schedule, task: Size, stretches: [Stretch]) -> Text {
  var text = ""
  for stretch in stretches {
    if is_short_break(schedule, task, stretch) { continue }
    text.add(stretch_line(schedule, task, stretch, names_per_delay))
  }

  text
}

// Lists the chain that fixes the finish of a task that isn't done, latest first.
pub fn why(schedule: Schedule, task: Size) -> Text {
  var text = ""
  for link in chain.trace(schedule, task) {
    text.add("  {schedule.project.label(link.task)}\n")
    for stretch in reverse link.stretches {
      text.add(stretch_line(schedule, link.task, stretch, Int.max_value()))
    }

    origin: Text = match link.waited_for {
      some(:prerequisite(before)) => "waited for its prerequisite {name(schedule, before)}"
      some(:person(before)) =>
        "waited for {person_of(schedule, before).name} to finish {name(schedule, before)}"
      none if schedule.project.today is not none => "goes back to today"
      none => "goes back to the start of the project"
    }

    text.add("    {origin}\n")
  }

  text
}

fn is_delay(schedule: Schedule, task: Size, stretch: Stretch) -> Bool {
  not is_short_break(schedule, task, stretch) and not is_plain_work(schedule, task, stretch)
}

// A usual night or lunch break isn't worth a line in the list of delays.
fn is_short_break(schedule: Schedule, task: Size, stretch: Stretch) -> Bool {
  stretch.activity is :off_hours
    and stretch.to - stretch.from < clock.minutes_per_day
    and losses(schedule, task, stretch.from, stretch.to).is_empty()
}

fn is_plain_work(schedule: Schedule, task: Size, stretch: Stretch) -> Bool {
  stretch.activity is :working(_) and losses(schedule, task, stretch.from, stretch.to).is_empty()
}

fn work_of(schedule: Schedule, task: Size) -> Work {
  schedule.project.tasks[task].work else panic("a milestone waits for no person")
}

fn person_of(schedule: Schedule, task: Size) -> read Person {
  schedule.project.people[work_of(schedule, task).person]
}

fn name(schedule: Schedule, task: Size) -> Str { schedule.project.tasks[task].name }

fn line(from: Time, to: Time, cause: Str) -> Text {
  "    {clock.start_text(from)} to {clock.end_text(to)}  {cause}\n"
}

fn stretch_line(schedule: Schedule, task: Size, stretch: Stretch, max_names: Int) -> Text {
  var cause = activity_text(schedule, task, stretch, max_names)
  lost = losses(schedule, task, stretch.from, stretch.to)
  if stretch.activity is not :off_hours {
    cause.add(stretched_text(schedule, task, lost, max_names))
  } else if lost.is_empty() {
    cause.add(": outside working hours")
  } else {
    cause.add(": {losses_text(lost, max_names)}")
  }

  line(stretch.from, stretch.to, cause)
}

fn joined_line(schedule: Schedule, task: Size, waits: JoinedWaits) -> Text {
  busy = busy_text(schedule, task, waits.ahead, names_per_delay)
  between: Text = if work_of(schedule, task).is_interruptible {
    "gets {clock.hours_text(waits.worked)} of work in between"
  } else {
    "can't be split, and no gap is long enough"
  }

  lost = losses(schedule, task, waits.from, waits.to)
  stretched = stretched_text(schedule, task, lost, names_per_delay)
  line(waits.from, waits.to, "{busy}; {between}{stretched}")
}

fn activity_text(schedule: Schedule, task: Size, stretch: Stretch, max_names: Int) -> Text {
  match stretch.activity {
    :prerequisite(before) => "waits for {schedule.project.label(before)} to finish"
    :lag(before) =>
      "waits out the {clock.elapsed_text(before.lag)} lag after {name(schedule, before.task)}"
    :not_before => "waits for its not-before date"
    :off_hours => "waits for {person_of(schedule, task).name}'s calendar"
    :busy(tasks) => busy_text(schedule, task, tasks, max_names)
    :too_short(gap, next) => {
      who = person_of(schedule, task).name
      "can't be split, and {who} has only {clock.hours_text(gap)} before {name(schedule, next)}"
    }
    :working(minutes) => "gets {clock.hours_text(minutes)} of work"
  }
}

fn busy_text(schedule: Schedule, task: Size, ahead: [Size], max_names: Int) -> Text {
  var names = shortened(ahead, max_names, other => name(schedule, other))
  last = names.pop() else panic("a wait for a person names a task")
  listed: Text = if names.is_empty() { last } else { "{names.join(", ")} and {last}" }
  "waits for {person_of(schedule, task).name}, who is busy with {listed}"
}

// Counts the middle of a long list in place of naming it. The last is always named, since it's the
// one that ends a wait.
fn shortened<T>(items: [T], max_names: Int, text: fn(T) -> Text) -> List<Text> {
  if items.size <= max_names { return items.map(text) }
  shown = max_names - 2
  items[..shown].map(text) + ["{items.size - shown - 1} others", text(items[items.size - 1])]
}

// The person's days off count only once the task is ready for them.
fn losses(schedule: Schedule, task: Size, from: Time, to: Time) -> List<Loss> {
  if from < schedule.placement(task).ready.at { return [] }
  person_of(schedule, task).calendar.losses(from, to)
}

fn stretched_text(schedule: Schedule, task: Size, lost: [Loss], max_names: Int) -> Text {
  if lost.is_empty() { return "" }
  "; stretched by {person_of(schedule, task).name}'s calendar: {losses_text(lost, max_names)}"
}

fn losses_text(lost: [Loss], max_names: Int) -> Text {
  shortened(lost, max_names, loss => loss_text(loss)).join("; ")
}

fn loss_text(loss: Loss) -> Text {
  match loss {
    :absence(away) if away.first == away.last => "{away.reason} {clock.date(away.first)}"
    :absence(away) => "{away.reason} {clock.date(away.first)}..{clock.date(away.last)}"
    :special_day(day) => "special hours {clock.date(day)}"
  }
}
