// Helpers that the tests of several modules share.
import ./clock
import ./project { Project }
import ./project_file
import ./schedule { Schedule }

// Reads lines that have a ; between them. The project starts on Monday 2027-01-04, and ann, bob and
// cy work office hours. Lines that come before the first task add to ann's calendar.
pub fn project_of(lines: Str) -> Project {
  project_file.parse("start 2027-01-04;person cy;person bob;person ann;{lines}".replace(";", "\n"))
}

// Places the tasks in the order of the file.
pub fn in_file_order(lines: Str) -> Schedule {
  var schedule = Schedule.new(project_of(lines))
  for task in 0..schedule.project.tasks.size { schedule = schedule.with_placed(task) }
  schedule
}

// Shortens times in January 2027, as in "Mon 04 09:00".
pub fn short(text: Str) -> Text { text.replace("2027-01-", "") }

// Returns a line for each task, such as "a Mon 04 09:00 to Mon 04 17:00".
pub fn times(schedule: Schedule) -> List<Text> {
  List.filled_by(schedule.project.tasks.size, task => {
    placement = schedule.placement(task)
    name = schedule.project.tasks[task].name
    short("{name} {clock.start_text(placement.start)} to {clock.end_text(placement.finish)}")
  })
}
