// Small generated projects, and a model of them that works an hour at a time. Hours are counted
// from the project's start, at midnight on Monday 2027-01-04.
import time
import ./daily
import ./leveling
import ./project_file
import ./schedule { Schedule }

pub type Date = Int where 0 <= it < 10
pub type Length = Int where 1 <= it <= 12
pub type Lag = Int where 0 <= it <= 30

pub table Person | lines: Str {
  ann            | "works mon-fri 9:00-12:00 13:00-17:00"
  bob            | "works tue-thu 8:00-14:00"
  cy             | "works sat-mon 0:00-3:00 22:00-24:00"
}

pub data Draft {
  // Who does it, for how many hours, and whether it's interruptible.
  work: (Person, Length, Bool)?,
  after: [(u8, Lag)?; 2],
  not_before: Date?,
  deadline: Date?,
}

pub data Plan {
  first: Draft,
  others: List<Draft>,
  holiday: Date,
  leaves: [(Person, Date, Date); 2],
  short_day: (Person, Date),
}

pub fn Plan.tasks(self) -> List<Draft> { [@first] + @others.first_items(11) }

// Each is an earlier task, with a lag in hours.
pub fn Plan.prerequisites(self, task: Int) -> List<(Int, Int)> {
  if task == 0 { return [] }
  @tasks()[task].after.filter_map(link => link.map(((pick, lag)) => (Int(pick) % task, Int(lag))))
}

fn date_text(date: Date) -> Text { "2027-01-{(4 + date).zero_pad(2)}" }

pub fn Plan.text(self) -> Text {
  var text = "start 2027-01-04\nholiday {date_text(@holiday)}\n"
  for person in Person.all {
    text.add("person {person.name}\n{person.lines}\n")
    if @short_day.0 == person { text.add("on {date_text(@short_day.1)} 11:00-13:00\n") }
    for (who, a, b) in @leaves {
      if who == person {
        text.add("off {date_text(min(a, b))}..{date_text(max(a, b))}\n")
      }
    }
  }

  for task, draft in @tasks() {
    if draft.work is some((person, hours, is_interruptible)) {
      text.add("task t{task}\nwho {person.name}\neffort {hours}h\n")
      if is_interruptible { text.add("interruptible\n") }
    } else {
      text.add("milestone t{task}\n")
    }

    for (before, lag) in @prerequisites(task) { text.add("after t{before} +{lag}h\n") }
    if draft.not_before is some(date) { text.add("not-before {date_text(date)}\n") }
    if draft.deadline is some(date) { text.add("deadline {date_text(date)}\n") }
  }

  text
}

pub fn Plan.is_working(self, person: Person, hour: Int) -> Bool {
  (date, of_day, weekday) = (hour / 24, hour % 24, hour / 24 % 7)
  if @short_day.0 == person and @short_day.1 == date { return 11 <= of_day < 13 }
  is_on_leave = @leaves.any(((who, a, b)) => who == person and min(a, b) <= date <= max(a, b))
  if is_on_leave or date == @holiday { return false }
  match person {
    :ann => weekday < 5 and 9 <= of_day < 17 and of_day != 12
    :bob => 1 <= weekday <= 3 and 8 <= of_day < 14
    :cy => weekday is 5 | 6 | 0 and (of_day < 3 or of_day >= 22)
  }
}

pub fn Plan.level(self) -> Schedule { leveling.level(project_file.parse(@text())).schedule }

// An hour that a person spends on a task.
pub data Slot { person: Person, hour: Int, task: Int }

// Reads the booked hours back from the daily list that the user sees.
pub fn printed_slots(schedule: Schedule) -> List<Slot> {
  var slots = List<Slot>(), person = Person.ann
  for line in daily.bookings(schedule).lines() {
    if Person.from_name(line) is some(named) {
      person = named
      continue
    }

    columns = line.trim().split_text("  ").list()
    (some(start), some(date)) = (
      time.Date.parse("2027-01-04"),
      time.Date.parse(columns[0][4..]),
    ) else {
      panic("a line begins with a date")
    }

    midnight = time.days_between(start, date) * 24
    for entry in columns[2].split_text(", ") {  // Such as 09:00-12:00 t3.
      if entry[2..6] != ":00-" or entry[8..13] != ":00 t" { panic("bookings are in whole hours") }
      for hour in number(entry[..2])..number(entry[6..8]) {
        slots.push(Slot { person, hour: midnight + hour, task: number(entry[13..]) })
      }
    }
  }

  slots
}

fn number(digits: Str) -> Int { digits.to_int() else panic("that's a number") }

// Returns the hours at which a task starts and finishes, from its slots or else its prerequisites.
pub fn Plan.extent(self, slots: [Slot], task: Int) -> (Int, Int) {
  hours = slots.filter(slot => slot.task == task).map(slot => slot.hour)
  if (hours.min(), hours.max()) is (some(first), some(last)) { return (first, last + 1) }
  ready = @ready(slots, task)
  (ready, ready)
}

pub fn Plan.ready(self, slots: [Slot], task: Int) -> Int {
  var ready = (@tasks()[task].not_before else 0) * 24
  for (before, lag) in @prerequisites(task) { ready = max(ready, @extent(slots, before).1 + lag) }
  ready
}
