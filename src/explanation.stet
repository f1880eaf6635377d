// Puts the waits in a schedule into words.
import ./calendar { Loss }
import ./chain
import ./clock
import ./project { Person, Work }
import ./schedule { Schedule }
import ./timeline { Stretch }

// With one person's hundreds of tasks or days off, naming all that hold up each task would bury the
// report.
const names_per_delay = 5

// So would listing each wait of a task that has to get past hundreds of appointments.
const waits_per_task = 5

// Lists each task that waits for something, with its waits. It's empty if no task does.
pub fn delays(schedule: Schedule) -> Text {
  var text = ""
  for task in schedule.remaining_by_start() {
    stretches = timeline.of_task(schedule, task, waits_per_task)
      .filter(stretch => not is_short_break(schedule, task, stretch))
    if stretches.all(stretch => is_plain_work(schedule, task, stretch)) { continue }
    text.add("  {schedule.project.label(task)}\n")
    for stretch in stretches { text.add(line(schedule, task, stretch, names_per_delay)) }
  }

  if text.is_empty() { text } else { "Delays\n{text}" }
}

// Lists the chain that fixes the finish of a task that isn't done, latest first.
pub fn why(schedule: Schedule, task: Size) -> Text {
  var text = ""
  for link in chain.trace(schedule, task) {
    text.add("  {schedule.project.label(link.task)}\n")
    for stretch in reverse link.stretches {
      text.add(line(schedule, link.task, stretch, Int.max_value()))
    }

    origin: Text = match link.waited_for {
      some(:prerequisite(before)) => "waited for its prerequisite {name(schedule, before)}"
      some(:person(before)) =>
        "waited for {person_of(schedule, before).name} to finish {name(schedule, before)}"
      none if schedule.project.today is not none => "goes back to today"
      none => "goes back to the start of the project"
    }

    text.add("    {origin}\n")
  }

  text
}

// A usual night or lunch break isn't worth a line in the list of delays.
fn is_short_break(schedule: Schedule, task: Size, stretch: Stretch) -> Bool {
  stretch.activity is :off_hours
    and stretch.to - stretch.from < clock.minutes_per_day
    and losses(schedule, task, stretch).is_empty()
}

fn is_plain_work(schedule: Schedule, task: Size, stretch: Stretch) -> Bool {
  stretch.activity is :working(_) and losses(schedule, task, stretch).is_empty()
}

fn work_of(schedule: Schedule, task: Size) -> Work {
  schedule.project.tasks[task].work else panic("a milestone waits for no person")
}

fn person_of(schedule: Schedule, task: Size) -> read Person {
  schedule.project.people[work_of(schedule, task).person]
}

fn name(schedule: Schedule, task: Size) -> Str { schedule.project.tasks[task].name }

fn line(schedule: Schedule, task: Size, stretch: Stretch, max_names: Int) -> Text {
  var text = "    {clock.start_text(stretch.from)} to {clock.end_text(stretch.to)}  "
  text.add(activity_text(schedule, task, stretch, max_names))
  lost = shortened(losses(schedule, task, stretch), max_names, loss => loss_text(loss)).join("; ")
  if stretch.activity is :off_hours {
    text.add(if lost.is_empty() { ": outside working hours" } else { ": {lost}" })
  } else if not lost.is_empty() {
    text.add("; stretched by {person_of(schedule, task).name}'s calendar: {lost}")
  }

  "{text}\n"
}

fn activity_text(schedule: Schedule, task: Size, stretch: Stretch, max_names: Int) -> Text {
  match stretch.activity {
    :prerequisite(before) => "waits for {schedule.project.label(before)} to finish"
    :lag(before) =>
      "waits out the {clock.elapsed_text(before.lag)} lag after {name(schedule, before.task)}"
    :not_before => "waits for its not-before date"
    :off_hours => "waits for {person_of(schedule, task).name}'s calendar"
    :busy(tasks) => busy_text(schedule, task, tasks, max_names)
    :busy_off_and_on(tasks, worked) => {
      between: Text = if work_of(schedule, task).is_interruptible {
        "gets {clock.hours_text(worked)} of work in between"
      } else {
        "can't be split, and no gap is long enough"
      }

      "{busy_text(schedule, task, tasks, max_names)}; {between}"
    }
    :too_short(gap, next) => {
      who = person_of(schedule, task).name
      "can't be split, and {who} has only {clock.hours_text(gap)} before {name(schedule, next)}"
    }
    :working(minutes) => "gets {clock.hours_text(minutes)} of work"
  }
}

fn busy_text(schedule: Schedule, task: Size, ahead: [Size], max_names: Int) -> Text {
  var names = shortened(ahead, max_names, other => name(schedule, other))
  last = names.pop() else panic("a wait for a person names a task")
  listed: Text = if names.is_empty() { last } else { "{names.join(", ")} and {last}" }
  "waits for {person_of(schedule, task).name}, who is busy with {listed}"
}

// Counts the middle of a long list in place of naming it. The last is always named, since it's the
// one that ends a wait.
fn shortened<T>(items: [T], max_names: Int, text: fn(T) -> Text) -> List<Text> {
  if items.size <= max_names { return items.map(text) }
  shown = max_names - 2
  items[..shown].map(text) + ["{items.size - shown - 1} others", text(items[items.size - 1])]
}

// The person's days off count only once the task is ready for them.
fn losses(schedule: Schedule, task: Size, stretch: Stretch) -> List<Loss> {
  if stretch.from < schedule.placement(task).ready.at { return [] }
  person_of(schedule, task).calendar.losses(stretch.from, stretch.to)
}

fn loss_text(loss: Loss) -> Text {
  match loss {
    :absence(away) if away.first == away.last => "{away.reason} {clock.date(away.first)}"
    :absence(away) => "{away.reason} {clock.date(away.first)}..{clock.date(away.last)}"
    :special_day(day) => "special hours {clock.date(day)}"
  }
}
