// When a task or a project finishes, as the report shows it.
import ./clock { Day, Time }
import ./project { Project }

// The day is the one that it's shown on. A finish at midnight may close one day or open the next.
pub data Finish { at: Time, day: Day }

pub fn Finish.text(self) -> Text { clock.time_text(@day, @at) }

// Returns each task's finish, given its time. Midnight closes the day before, unless that would put
// a milestone on an earlier day than something that it waits for.
pub fn of_tasks(project: Project, times: [Time]) -> List<Finish> {
  claim result.size == times.size and every task in 0..times.size { result[task].at == times[task] }

  var finishes = times.map(at => Finish { at, day: clock.closing_day(at) })
  for task in project.dependency_order() {
    var earliest = max(project.start, project.tasks[task].not_before else 0)
    for before in project.tasks[task].prerequisites {
      earliest = max(earliest, clock.start_of(finishes[before.task].day) + before.lag)
    }

    finishes[task].day = max(finishes[task].day, clock.day_of(earliest))
  }

  finishes
}

pub fn latest(finishes: [Finish]) -> Finish {
  finishes.max_by(finish => (finish.at, finish.day)) else panic("a project has at least one task")
}
