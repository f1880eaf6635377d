// What the list of delays and the chain should say of a generated project. It's worked out a minute
// at a time from the plan and the model's bookings, as README.md and NOTES.md describe.
import ./generated { Person, Plan, time_of_day }
import ./model { Model }

// What a working minute went to, as the waiting task saw it at its turn.
type Use = own | taken | free

type Cause =
  | prerequisite(Int)
  | lag(before: Int, minutes: Int)
  | not_before
  | calendar
  | queue(List<Int>)
  | gap(minutes: Int, next: Int)
  | work(Int)
  | joined(ahead: List<Int>, worked: Int)

type Line { from: Int, to: Int, cause: Cause, losses: List<Text> = [] }

pub fn delays(plan: Plan, model: Model) -> Text {
  var text = ""
  for task in model.by_start() {
    if plan.is_done(task) { continue }
    shown = joined_lines(plan, model, task).filter(line => {
      line.cause is not :calendar or line.to - line.from >= 1440 or not line.losses.is_empty()
    })

    if shown.all(line => line.cause is :work(_) and line.losses.is_empty()) { continue }
    text.add("  {label(plan, task)}\n")
    for line in shown { text.add(line.text(plan, task, shortens: true)) }
  }

  if text.is_empty() { "" } else { "Delays\n{text}" }
}

// Returns the chain's text, and the tasks whose work is in it.
pub fn chain(plan: Plan, model: Model, task: Int) -> (Text, List<Int>) {
  var text = "  {label(plan, task)}\n", tasks: List<Int> = [task]
  for line in reverse lines(plan, model, task) {
    (origin, before) = match line.cause {
      :prerequisite(before) => ("its prerequisite", before)
      :queue(ahead) if line.to <= model.tasks[task].start =>
        ("{who(plan, task)} to finish", ahead[ahead.size - 1])
      else => {
        if line.cause is :queue(interruptions) { tasks.extend(interruptions) }
        text.add(line.text(plan, task, shortens: false))
        continue
      }
    }

    (earlier_text, earlier_tasks) = chain(plan, model, before)
    return ("{text}    waited for {origin} t{before}\n{earlier_text}", tasks + earlier_tasks)
  }

  end = if plan.today() is none { "the start of the project" } else { "today" }
  ("{text}    goes back to {end}\n", tasks)
}

fn lines(plan: Plan, model: Model, task: Int) -> List<Line> {
  ready = model.tasks[task].ready
  var all: List<Line> = [Line { from: plan.start(), to: ready, cause: :not_before }]
  if plan.prerequisites(task)
        .first_where(((other, lag)) => model.tasks[other].finish + lag == ready)
      is some((before, lag)) {
    all = [
      Line { from: plan.start(), to: ready - lag, cause: :prerequisite(before) },
      Line { from: ready - lag, to: ready, cause: :lag(before, lag) },
    ]
  }

  if plan.work(task) is some(work) { all.append(person_lines(plan, model, task, work.person)) }
  for edit line in all { line.from = max(line.from, plan.now()) }
  all.filter(line => line.from < line.to)
}

fn joined_lines(plan: Plan, model: Model, task: Int) -> List<Line> {
  all = lines(plan, model, task)
  queues = all.filter(line => line.cause is :queue(_))
  if queues.size <= 5 { return all }
  gap = all.first_where(line => line.cause is :gap(_, _) and line.to <= queues[0].from)
  (from, to) = (gap?.from else queues[0].from, queues[queues.size - 1].to)
  var ahead = Set<Int>(), worked = 0
  for line in all {
    if line.cause is :queue(tasks) { ahead.extend(tasks) }
    if line.cause is :work(minutes) and from <= line.from < to { worked += minutes }
  }

  person = plan.work(task)?.person else panic("only work waits for a person")
  cause: Cause = :joined(ahead.keys().sorted_by(other => model.tasks[other].finish), worked)
  all.filter(line => line.to <= from)
    + [Line { from, to, cause, losses: losses(plan, person, from, to) }]
    + all.filter(line => line.from >= to)
}

fn use_of(model: Model, task: Int, person: Person, minute: Int) -> Use {
  other = model.booked.get((person, minute)) else return :free
  if other == task { return :own }

  // A task with a later turn only filled a gap.
  if model.tasks[other].turn < model.tasks[task].turn { :taken } else { :free }
}

fn person_lines(plan: Plan, model: Model, task: Int, person: Person) -> List<Line> {
  var all = List<Line>(), now = model.tasks[task].ready, done = 0
  minutes = plan.working_minutes(person, now, model.tasks[task].finish)
  for run in minutes.chunks_by(minute => use_of(model, task, person, minute)) {
    (from, to) = (run[0], run[run.size - 1] + 1)
    done += run.size
    cause: Cause = match use_of(model, task, person, from) {
      :own => :work(run.size)
      :free => :gap(run.size, model.booked[(person, minutes[done])])
      :taken => {
        ahead = Set.of(run.map(minute => model.booked[(person, minute)])).keys()
        :queue(ahead.sorted_by(other => model.tasks[other].finish))
      }
    }

    all.push(Line {
      from: now,
      to: from,
      cause: :calendar,
      losses: losses(plan, person, now, from),
    })

    all.push(Line { from, to, cause, losses: losses(plan, person, from, to) })
    now = to
  }

  all
}

// Names what's to blame for each day on which the person works less of this time than usual, and
// for the day of its last working minute, if the usual hours would have given as many sooner.
fn losses(plan: Plan, person: Person, from: Int, to: Int) -> List<Text> {
  last = plan.working_minutes(person, from, to).last()
  var names = List<Text>()
  for date in from / 1440..=to / 1440 {
    (begins, ends) = (from - date * 1440, to - date * 1440)
    worked = overlap(plan.shifts(person, date), begins, ends)
    usual = plan.usual_shifts(person, date)
    is_put_off = last is some(minute)
      and minute / 1440 == date
      and overlap(usual, begins, minute % 1440) >= worked
    if worked >= overlap(usual, begins, ends) and not is_put_off { continue }

    covering = plan.absences(person).filter(away => away.first <= date <= away.last)
    away = covering.min_by(away => away.first) else {
      names.push("special hours {plan.date(date)}")
      continue
    }

    until = if away.first == away.last { "" } else { "..{plan.date(away.last)}" }
    names.push_unique("{away.reason} {plan.date(away.first)}{until}")
  }

  names
}

fn overlap(shifts: [(Int, Int)], from: Int, to: Int) -> Int {
  shifts.sum(((begins, ends)) => max(min(ends, to) - max(begins, from), 0))
}

fn Line.text(self, plan: Plan, task: Int, shortens: Bool) -> Text {
  person = who(plan, task)
  lost = at_most_five(@losses, shortens).join("; ")
  cause: Text = match @cause {
    :prerequisite(before) => "waits for {label(plan, before)} to finish"
    :lag(before, minutes) => "waits out the {elapsed(minutes)} lag after t{before}"
    :not_before => "waits for its not-before date"
    :calendar if lost.is_empty() => "waits for {person}'s calendar: outside working hours"
    :calendar => "waits for {person}'s calendar: {lost}"
    :queue(ahead) => "waits for {person}, who is busy with {listed(ahead, shortens)}"
    :gap(minutes, next) => "can't be split, and {person} has only {hours(minutes)} before t{next}"
    :work(minutes) => "gets {hours(minutes)} of work"
    :joined(ahead, worked) => {
      between: Text = if plan.work(task)?.is_interruptible == true {
        "gets {hours(worked)} of work in between"
      } else {
        "can't be split, and no gap is long enough"
      }

      "waits for {person}, who is busy with {listed(ahead, shortens)}; {between}"
    }
  }

  stretched = if @cause is :calendar or lost.is_empty() {
    ""
  } else {
    "; stretched by {person}'s calendar: {lost}"
  }

  "    {opening(plan, @from)} to {closing(plan, @to)}  {cause}{stretched}\n"
}

fn at_most_five(names: [Text], shortens: Bool) -> List<Text> {
  if not shortens or names.size <= 5 { return names }
  [names[0], names[1], names[2], "{names.size - 4} others", names[names.size - 1]]
}

fn listed(tasks: [Int], shortens: Bool) -> Text {
  var names = at_most_five(tasks.map(task => "t{task}"), shortens)
  last = names.pop() else panic("a queue isn't empty")
  if names.is_empty() { last } else { "{names.join(", ")} and {last}" }
}

fn who(plan: Plan, task: Int) -> Str { plan.work(task)?.person.name else "milestone" }

fn label(plan: Plan, task: Int) -> Text { "t{task} ({who(plan, task)})" }

fn units(amounts: [(Int, Str)]) -> Text {
  amounts.filter(((count, _)) => count > 0).map(((count, unit)) => "{count}{unit}").join("")
}

pub fn hours(minutes: Int) -> Text { units([(minutes / 60, "h"), (minutes % 60, "m")]) }

pub fn elapsed(minutes: Int) -> Text { units([(minutes / 1440, "d")]) + hours(minutes % 1440) }

const weekdays: [Str; 7] = ["Mon", "Tue", "Wed", "Thu", "Fri", "Sat", "Sun"]

pub fn day(plan: Plan, date: Int) -> Text {
  "{weekdays[plan.date(date).weekday() - 1]} {plan.date(date)}"
}

// Midnight is 00:00 when something begins, and 24:00 when it ends.
pub fn opening(plan: Plan, minute: Int) -> Text {
  "{day(plan, minute / 1440)} {time_of_day(minute % 1440)}"
}

pub fn closing(plan: Plan, minute: Int) -> Text {
  date = (minute - 1).floor_div(1440)
  "{day(plan, date)} {time_of_day(minute - date * 1440)}"
}
