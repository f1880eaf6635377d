// Small generated projects, and plain answers about them that use none of the program's own
// arithmetic. Dates are counted from the project's first day, and minutes from the start of that
// day.
import time
import ./clock
import ./daily
import ./leveling
import ./project_file
import ./schedule { Schedule }

pub type Date = Int where -1 <= it < 10
pub type FirstDay = Int where 0 <= it <= 430  // From 2027-01-04 to past 2028-02-29.
pub type Hour = Int where 0 <= it < 24
pub type Minute = Int where 0 <= it < 60
pub type EffortHours = Int where 0 <= it <= 12
pub type LagHours = Int where 0 <= it <= 30

// A date, which may have a time of day.
pub type When = (Date, (Hour, Minute)?)

pub type Person = ann | bob | cy

pub table Week | line: Str {
  lunch_break  | "works mon-fri 9:00-12:00 13:00-17:00"
  part_time    | "works tue-thu 8:00-14:00"
  nights       | "works sat-mon 0:00-3:00 22:00-24:00"
  odd_minutes  | "works sun-wed 6:07-9:59 9:59-10:00 13:20-17:31"
  unstated     | ""
}

// Monday is 0.
pub fn Week.shifts(self, weekday: Int) -> List<(Int, Int)> {
  match self {
    :lunch_break if weekday < 5 => [(540, 720), (780, 1020)]
    :part_time if 1 <= weekday <= 3 => [(480, 840)]
    :nights if weekday is 5 | 6 | 0 => [(0, 180), (1320, 1440)]
    :odd_minutes if weekday is 6 | 0 | 1 | 2 => [(367, 599), (599, 600), (800, 1051)]
    :unstated if weekday < 5 => [(540, 1020)]
    else => []
  }
}

// A task is done this long after it was allowed to start, or else today.
pub type Progress = done(LagHours, Minute) | left(EffortHours, Minute)

pub data Draft {
  // Who does it, for how long, and whether it's interruptible.
  work: (Person, (EffortHours, Minute), Bool)?,
  after: [(u8, (LagHours, Minute))?; 2],
  not_before: When?,
  deadline: When?,
  progress: Progress?,  // It counts only if the task was allowed to start by today.
}

// Whose it is and when, and the start and the length of its one shift.
pub type SpecialDay = (Person, Date, (Hour, Minute), (EffortHours, Minute))

pub data Plan {
  first: Draft,
  others: List<Draft>,
  is_in_whole_hours: Bool,   // Which makes ties and exact fits likely.
  is_listed_backward: Bool,  // Whether prerequisites come later in the file.
  first_day: FirstDay,
  start_time: (Hour, Minute),
  replanned: When?,
  weeks: [Week; 3],
  holiday: Date,
  leaves: [(Person, Date, Date); 2],
  special_days: List<SpecialDay>,  // Only the first counts for each person and date.
  urgent: [u8?; 3]?,               // Picks the tasks that have an `urgent` line.
}

pub data Work { person: Person, effort: Int, is_interruptible: Bool }

pub data Away { first: Int, last: Int, reason: Text }

fn Plan.minutes(self, hours: Int, minutes: Int) -> Int {
  hours * 60 + if @is_in_whole_hours { 0 } else { minutes }
}

fn Plan.minute_of(self, when: When, default: Int) -> Int {
  when.0 * 1440 + (when.1.map(((hour, minute)) => @minutes(hour, minute)) else default)
}

pub fn Plan.start(self) -> Int { @minutes(@start_time.0, @start_time.1) }

// One that's drawn before the start is at the start.
pub fn Plan.today(self) -> Int? { max(@minute_of(try @replanned, 0), @start()) }

pub fn Plan.now(self) -> Int { @today() else @start() }

// Gives ann every task and special day, and a call at a fixed time on each day from the start.
// Few plans have that many waits or days off by chance.
pub fn Plan.with_calls(take self, calls: [(Hour, Minute)]) -> Plan {
  drafts = List.filled_by(calls.size, date => {
    Draft {
      work: (Person.ann, (0, 20), false),
      after: [none, none],
      not_before: (date, some(calls[date])),
      deadline: (date, some(calls[date])),
      progress: none,
    }
  })

  @others = drafts + @others
  if edit @first.work is some(work) { work.0 = :ann }
  for edit draft in @others {
    if edit draft.work is some(work) { work.0 = :ann }
  }

  for edit special in @special_days { special.0 = :ann }
  self
}

pub fn Plan.size(self) -> Int { min(@others.size, 11) + 1 }

fn Plan.draft(self, task: Int) -> read Draft {
  if task == 0 { @first } else { @others[task - 1] }
}

pub fn Plan.stated_work(self, task: Int) -> Work? {
  (person, (hours, minutes), is_interruptible) = try @draft(task).work
  Work { person, effort: @effort(hours, minutes), is_interruptible }
}

fn Plan.effort(self, hours: Int, minutes: Int) -> Int {
  effort = @minutes(hours, minutes)
  if effort == 0 { 60 } else { effort }
}

// Returns the work that's still to be booked.
pub fn Plan.work(self, task: Int) -> Work? {
  if @is_done(task) { return none }
  work = try @stated_work(task)
  Work { ..work, effort: @left(task) else work.effort }
}

// Each is another task, with a lag.
pub fn Plan.prerequisites(self, task: Int) -> List<(Int, Int)> {
  (first, count) = if @is_listed_backward { (task + 1, @size() - task - 1) } else { (0, task) }
  if count == 0 { return [] }
  @draft(task).after.filter_map(link => {
    link.map(((pick, (hours, minutes))) => (first + Int(pick) % count, @minutes(hours, minutes)))
  })
}

pub fn Plan.not_before(self, task: Int) -> Int? { @minute_of(try @draft(task).not_before, 0) }

pub fn Plan.deadline(self, task: Int) -> Int? { @minute_of(try @draft(task).deadline, 1440) }

// Returns when a task was allowed to start, if its prerequisites are done and that time has come.
fn Plan.allowed_at(self, task: Int) -> Int? {
  today = try @today()
  var allowed = max(@start(), @not_before(task) else 0)
  for (before, lag) in @prerequisites(task) { allowed = max(allowed, (try @done_at(before)) + lag) }
  if allowed <= today { allowed } else { none }
}

pub fn Plan.done_at(self, task: Int) -> Int? {
  if @draft(task).work is none { return @allowed_at(task) }
  some(:done(hours, minutes)) = @draft(task).progress else return none
  min((try @allowed_at(task)) + @minutes(hours, minutes), @now())
}

pub fn Plan.is_done(self, task: Int) -> Bool { @done_at(task) is not none }

// Of a person's tasks that can't be split, only the first may have begun.
pub fn Plan.left(self, task: Int) -> Int? {
  some(:left(hours, minutes)) = @draft(task).progress else return none
  work = try @stated_work(task)
  _ = try @allowed_at(task)
  if not work.is_interruptible {
    for other in 0..task {
      if @stated_work(other)?.person == work.person and @carries_on(other) { return none }
    }
  }

  @effort(hours, minutes)
}

pub fn Plan.carries_on(self, task: Int) -> Bool {
  @stated_work(task)?.is_interruptible == false and @left(task) is not none
}

pub fn Plan.is_marked_urgent(self, task: Int) -> Bool {
  picks = @urgent else return false
  picks.any(pick => pick is some(drawn) and Int(drawn) % @size() == task)
}

pub fn Plan.is_urgent(self, task: Int) -> Bool {
  if @is_done(task) { return false }
  @is_marked_urgent(task) or List.filled_by(@size(), later => later).any(later => {
    @prerequisites(later).any(((before, _)) => before == task) and @is_urgent(later)
  })
}

// Returns the tasks and milestones that aren't done.
pub fn Plan.remaining(self) -> List<Int> {
  List.filled_by(@size(), task => task).filter(task => not @is_done(task))
}

// Returns the holiday and then the person's leaves, which may overlap.
pub fn Plan.absences(self, person: Person) -> List<Away> {
  var all: List<Away> = [Away { first: @holiday, last: @holiday, reason: "holiday" }]
  for number, (who, a, b) in @leaves {
    if who == person {
      all.push(Away { first: min(a, b), last: max(a, b), reason: "trip {number}" })
    }
  }

  all
}

pub fn Plan.special_shift(self, person: Person, date: Int) -> (Int, Int)? {
  (_, _, (hour, minute), (hours, minutes)) =
    try @special_days.first_where(special => special.0 == person and special.1 == date)
  from = @minutes(hour, minute)
  (from, min(from + 60 + @minutes(hours, minutes), 1440))
}

pub fn Plan.usual_shifts(self, person: Person, date: Int) -> List<(Int, Int)> {
  @weeks[Int(person)].shifts((@first_day + date).floor_mod(7))
}

pub fn Plan.shifts(self, person: Person, date: Int) -> List<(Int, Int)> {
  if @special_shift(person, date) is some(shift) { return [shift] }
  if @absences(person).any(away => away.first <= date <= away.last) { return [] }
  @usual_shifts(person, date)
}

// Lists each minute from `from` up to `to` that the person works.
pub fn Plan.working_minutes(self, person: Person, from: Int, to: Int) -> List<Int> {
  var minutes = List<Int>()
  for date in from.floor_div(1440)..=to.floor_div(1440) {
    for (begins, ends) in @shifts(person, date) {
      for minute in max(date * 1440 + begins, from)..min(date * 1440 + ends, to) {
        minutes.push(minute)
      }
    }
  }

  minutes
}

pub fn Plan.date(self, date: Int) -> time.Date {
  time.Date.parse("2027-01-04")?.plus_days(@first_day + date) else panic("that's a date")
}

pub fn time_of_day(minute: Int) -> Text {
  "{(minute / 60).zero_pad(2)}:{(minute % 60).zero_pad(2)}"
}

fn Plan.when_text(self, when: When) -> Text {
  (hour, minute) = when.1 else return "{@date(when.0)}"
  "{@date(when.0)} {time_of_day(@minutes(hour, minute))}"
}

pub fn Plan.time_text(self, minute: Int) -> Text {
  "{@date(minute.floor_div(1440))} {time_of_day(minute.floor_mod(1440))}"
}

pub fn Plan.text(self) -> Text {
  var text = "start {@date(0)} {time_of_day(@start())}\nholiday {@date(@holiday)}\n"
  if @today() is some(today) { text.add("today {@time_text(today)}\n") }
  for person in Person.all {
    text.add("person {person.name}\n{@weeks[Int(person)].line}\n")
    for date in -1..10 {
      (from, to) = @special_shift(person, date) else continue
      text.add("on {@date(date)} {time_of_day(from)}-{time_of_day(to)}\n")
    }

    for away in @absences(person)[1..] {
      text.add("off {@date(away.first)}..{@date(away.last)} {away.reason}\n")
    }
  }

  for task in 0..@size() {
    if @stated_work(task) is some(work) {
      text.add(
        "task t{task}\nwho {work.person.name}\neffort {work.effort / 60}h{work.effort % 60}m\n"
      )
      if work.is_interruptible { text.add("interruptible\n") }
      if @left(task) is some(left) { text.add("left {left}m\n") }
      if @done_at(task) is some(at) { text.add("done {@time_text(at)}\n") }
    } else {
      text.add("milestone t{task}\n")
    }

    if @is_marked_urgent(task) { text.add("urgent\n") }
    for (before, lag) in @prerequisites(task) { text.add("after t{before} +{lag}m\n") }
    if @draft(task).not_before is some(when) { text.add("not-before {@when_text(when)}\n") }
    if @draft(task).deadline is some(when) { text.add("deadline {@when_text(when)}\n") }
  }

  text
}

pub fn Plan.leveled(self) -> leveling.Leveled { leveling.level(project_file.parse(@text())) }

pub fn Plan.level(self) -> Schedule { @leveled().schedule }

// Converts one of the program's times.
pub fn Plan.minute(self, at: clock.Time) -> Int { at - (@date(0).day_number() + 719_528) * 1440 }

// A minute that a person spends on a task.
pub data Slot { person: Person, minute: Int, task: Int }

// Reads the booked minutes back from the daily list that the user sees.
pub fn Plan.printed_slots(self, schedule: Schedule) -> List<Slot> {
  var slots = List<Slot>(), person = Person.ann
  for line in daily.bookings(schedule).lines() {
    if Person.from_name(line) is some(named) {
      person = named
      continue
    }

    columns = line.trim().split_text("  ").list()
    date = time.Date.parse(columns[0][4..]) else panic("a line begins with a date")
    midnight = time.days_between(@date(0), date) * 1440
    for entry in columns[2].split_text(", ") {  // Such as 09:00-12:00 t3.
      task = number(entry[13..])
      for minute in read_time(entry[..5])..read_time(entry[6..11]) {
        slots.push(Slot { person, minute: midnight + minute, task })
      }
    }
  }

  slots
}

fn number(digits: Str) -> Int { digits.to_int() else panic("that's a number") }

fn read_time(text: Str) -> Int { number(text[..2]) * 60 + number(text[3..]) }

// Returns when a task starts and finishes, from what's stated, its slots or its prerequisites.
pub fn Plan.extent(self, slots: [Slot], task: Int) -> (Int, Int) {
  if @done_at(task) is some(at) { return (at, at) }
  minutes = slots.filter(slot => slot.task == task).map(slot => slot.minute)
  if (minutes.min(), minutes.max()) is (some(first), some(last)) { return (first, last + 1) }
  ready = @ready(slots, task)
  (ready, ready)
}

pub fn Plan.ready(self, slots: [Slot], task: Int) -> Int {
  var ready = max(if @work(task) is none { @start() } else { @now() }, @not_before(task) else 0)
  for (before, lag) in @prerequisites(task) { ready = max(ready, @extent(slots, before).1 + lag) }
  ready
}
