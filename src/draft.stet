// The first draft of a project, in which people can do any number of things at once. No schedule
// finishes sooner, so if the draft runs out of time, the project is impossible.
part proofs/draft

import ./agenda { Span }
import ./calendar { minutes_in_order }
import ./clock { Time }
import ./finish { Finish }
import ./project { OutOfTime, Project }
import ./schedule { Schedule }

// Whether a schedule has a place for all of a project's tasks. They may have come in any order.
spec fn is_schedule_of(schedule: Schedule, project: Project) -> Bool {
  identical(schedule.project, project)
    and every placement in schedule.placements { placement is not none }
}

pub spec fn is_impossible(project: Project) -> Bool {
  every schedule: Schedule { not is_schedule_of(schedule, project) }
}

pub fn finish_of(project: Project) -> Finish {
  claim if fails { is_impossible(project) }

  finish.latest(finish.of_tasks(project, finish_times(project)))
}

fn finish_times(project: Project) -> List<Time> {
  claim if fails { is_impossible(project) }

  var finishes = List<Time>.filled(project.tasks.size, project.start)
  for task in project.dependency_order() {
    invariant every schedule: Schedule {
      if is_schedule_of(schedule, project) { is_no_sooner(schedule, finishes) }
    }

    ready =
      project.ready(task, project.tasks[task].prerequisites.map(before => finishes[before.task]))

    finishes[task] = project.tasks[task].done?.at else ready.at
    work = project.tasks[task].work else continue
    calendar = project.people[work.person].calendar
    last_minute = calendar.worked_before(ready.at) + work.effort - 1
    prove every schedule: Schedule {
      if is_schedule_of(schedule, project) {
        schedule.placements[task] is some(placed) and every at: Time {
          if placed.finish <= at { last_minute < calendar.stated.minutes_before(at) }
        }
      }
    } by {
      needs_its_effort(schedule, task, ready.at)
    }

    finishes[task] = (calendar.time_of(last_minute) else fail OutOfTime { task }) + 1
  }

  finishes
}
