// Helpers that the tests of several modules share.
import ./clock { Day, Time }
import ./project { Project }
import ./project_file
import ./schedule { Schedule }

// Makes a file of lines that have a ; between them. The other helpers take their lines that way
// too.
pub fn file_of(lines: Str) -> Text { lines.replace(";", "\n") }

// The project starts on Monday 2027-01-04, and ann, bob and cy work office hours. Lines that come
// before the first task add to ann's calendar, and `top` is for such lines as `today`.
pub fn project_of(lines: Str, top: Str = "") -> Project {
  project_file.parse(file_of("start 2027-01-04;{top};person cy;person bob;person ann;{lines}"))
}

// Places the tasks in the order of the file.
pub fn in_file_order(lines: Str, top: Str = "") -> Schedule {
  var schedule = Schedule.new(project_of(lines, top))
  for task in 0..schedule.project.tasks.size { schedule = schedule.with_placed(task) }
  schedule
}

// Reads a whole file, and returns its mistake with the number of its line, or else "no mistake".
pub fn mistake_in(lines: Str) -> Text {
  _ = project_file.parse(file_of(lines)) catch mistake {
    return "{mistake.line_number else 0}: {mistake.message}"
  }

  "no mistake"
}

pub fn day(date: Str) -> Day { clock.parse_day(date) else panic("that's a date") }

pub fn at(date: Str, hour: Int) -> Time { clock.start_of(day(date)) + hour * 60 }

// Shortens times in January 2027, as in "Mon 04 09:00".
pub fn short(text: Str) -> Text { text.replace("2027-01-", "") }

// Returns a line for each task, such as "a Mon 04 09:00 to Mon 04 17:00".
pub fn times(schedule: Schedule) -> List<Text> {
  List.filled_by(schedule.project.tasks.size, task => {
    placement = schedule.placement(task)
    name = schedule.project.tasks[task].name
    short("{name} {clock.start_text(placement.start)} to {clock.end_text(placement.finish)}")
  })
}
