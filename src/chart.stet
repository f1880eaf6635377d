// Draws a schedule as a bar chart, with a row for each task that isn't done and then one for each
// person.
import unicode
import ./agenda { Span }
import ./calendar { Calendar }
import ./chain
import ./clock { Day, Time }
import ./schedule { Placement, Schedule }

// The most characters that the bars may take.
pub type Width = Int where it >= 1

const legend = """
  Tasks   # work that fixes the finish  = other work  . held up  - day off  * milestone
  People  @ fully booked  o partly booked  _ free  - day off

  """

// A short project gets up to three characters for a day, and a long one several days to a
// character.
type Scale { first_day: Day, column_count: Int, days_per_column: Int, column_width: Int }

fn Scale.new(schedule: Schedule, width: Width) -> Scale {
  first_day = clock.day_of(schedule.project.now())
  days = schedule.finish().day - first_day + 1
  days_per_column = days.ceil_div(width)
  column_count = days.ceil_div(days_per_column)
  Scale { first_day, column_count, days_per_column, column_width: min(width / column_count, 3) }
}

fn Scale.day(self, column: Int) -> Int { @first_day + column * @days_per_column }

// The last column may run past the end of the calendar, and is cut off there.
fn Scale.edge(self, column: Int) -> Time {
  min(@day(column) * clock.minutes_per_day, clock.end_of_time)
}

// `symbol` is given the times at which a column begins and ends.
fn Scale.bar(self, symbol: fn(Time, Time) -> Str) -> Text {
  var bar = ""
  for column in 0..@column_count {
    bar.add(symbol(@edge(column), @edge(column + 1)).repeat(@column_width))
  }

  bar.trim_end()
}

// Labels the first column, and then the Mondays or whichever columns there's room for.
fn Scale.dates(self) -> Text {
  var text = ""
  for column in 0..@column_count {
    is_tick = column == 0 or @days_per_column > 1 or clock.weekday(@day(column)) == 0
    if is_tick and (column == 0 or text.size < column * @column_width) {
      text.add(" ".repeat(column * @column_width - text.size))
      text.add("|{clock.date(@day(column))}")
    }
  }

  text
}

fn Scale.heading(self) -> Text {
  if @days_per_column > 1 { return "{@days_per_column} days to a column" }
  letters = max(@column_width - 1, 1)
  var text = ""
  for column in 0..@column_count {
    text.add(clock.weekday_names[clock.weekday(@day(column))][..letters].pad_end(@column_width))
  }

  text.trim_end()
}

fn Scale.milestone(self, day: Day) -> Text {
  column = (day - @first_day) / @days_per_column
  "*".pad_start(column * @column_width + 1)
}

pub fn draw(schedule: Schedule, width: Width) -> Text {
  scale = Scale.new(schedule, width)
  on_chain = chain.tasks_in(chain.trace(schedule, schedule.last_task()))
  finishes = schedule.finishes()
  var rows: List<List<Text>> = [["", "", scale.dates()], ["", "", scale.heading()]]
  for task in schedule.remaining_by_start() {
    placement = schedule.placement(task)
    var row: List<Text> = [schedule.project.tasks[task].name]
    if schedule.project.tasks[task].work is some(work) {
      person = schedule.project.people[work.person]
      symbol = if on_chain.has(task) { "#" } else { "=" }
      row.extend([
        person.name,
        scale.bar((from, to) => task_symbol(placement, person.calendar, from, to, symbol)),
      ])
    } else {
      row.extend(["", scale.milestone(finishes[task].day)])
    }

    if schedule.lateness(task) is not none { row[2].add(" LATE") }
    rows.push(row)
  }

  rows.push([])
  for position, person in schedule.project.people {
    booked = schedule.agendas[position].bookings.map(booking => booking.span)
    rows.push([
      "",
      person.name,
      scale.bar((from, to) => load_symbol(booked, person.calendar, from, to)),
    ])
  }

  "{unicode.format_table(rows, [])}\n{legend}"
}

fn task_symbol(placement: Placement, calendar: Calendar, from: Time, to: Time, work: Str) -> Str {
  if to <= placement.ready.at or from >= placement.finish { return " " }
  if calendar.worked_between(from, to) == 0 { return "-" }
  if minutes_within(placement.pieces, calendar, from, to) > 0 { return work }

  // A task that's ready only when its person's day is over isn't held up on that day.
  if calendar.worked_between(placement.ready.at, to) > 0 { "." } else { " " }
}

fn load_symbol(spans: [Span], calendar: Calendar, from: Time, to: Time) -> Str {
  available = calendar.worked_between(from, to)
  booked = minutes_within(spans, calendar, from, to)
  if available == 0 {
    "-"
  } else if booked == available {
    "@"
  } else if booked > 0 {
    "o"
  } else {
    "_"
  }
}

fn minutes_within(spans: [Span], calendar: Calendar, from: Time, to: Time) -> Int {
  (first, end) = (calendar.worked_before(from), calendar.worked_before(to))
  spans.sum(span => max(min(span.to, end) - max(span.from, first), 0))
}
