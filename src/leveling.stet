// Chooses the order in which tasks get their pick of people's time. Those that come later are the
// ones that are delayed or split.
import ./clock { Time }
import ./project { OutOfTime, Project }
import ./schedule { Schedule }

pub data Leveled {
  schedule: Schedule,
  draft_finish: Time,  // The finish if people could do any number of things at once.
}

pub fn level(project: Project) -> Leveled {
  order = project.dependency_order()
  draft_finish = draft_finish_of(project, order)
  due = due_times(project, order, draft_finish)
  Leveled { schedule: place_all(project, due), draft_finish }
}

fn draft_finish_of(project: Project, order: [Size]) -> Time {
  var finishes = List<Time>.filled(project.tasks.size, project.start)
  for task in order {
    ready =
      project.ready(task, project.tasks[task].prerequisites.map(before => finishes[before.task]))
    finishes[task] = ready.at
    work = project.tasks[task].work else continue
    calendar = project.people[work.person].calendar
    last_minute = calendar.worked_before(ready.at) + work.effort - 1
    finishes[task] = (calendar.time_of(last_minute) else fail OutOfTime { task }) + 1
  }

  finishes.max() else project.start
}

// Returns the latest that each task could finish, if nobody were busy, for every deadline to be met
// and for the project to finish by `horizon`. Where even day 0 would be too late, it's day 0.
fn due_times(project: Project, order: [Size], horizon: Time) -> List<Time> {
  var due: List<Time> = project.tasks.map(task => min(task.deadline else horizon, horizon))
  for task in reverse order {
    start = latest_start(project, task, due[task])
    for before in project.tasks[task].prerequisites {
      due[before.task] = min(due[before.task], max(start - before.lag, 0))
    }
  }

  due
}

fn latest_start(project: Project, task: Size, due: Time) -> Time {
  work = project.tasks[task].work else return due
  calendar = project.people[work.person].calendar
  first_minute = calendar.worked_before(due) - work.effort
  if first_minute < 0 { return 0 }
  calendar.time_of(first_minute) else panic("that minute comes before the due time")
}

// Of the tasks whose prerequisites are placed, the one with the lowest priority is placed next. Its
// last part is the task, so the order of the file settles a tie.
type Priority = (Int, Int, Size)

fn priority(schedule: Schedule, task: Size, due: Time) -> Priority {
  // A milestone takes nobody's time, and placing it at once lets the tasks behind it compete.
  work = schedule.project.tasks[task].work else return (Int.min_value(), 0, task)
  calendar = schedule.project.people[work.person].calendar
  room = calendar.worked_between(schedule.ready(task).at, due) - work.effort
  (room, due, task)
}

fn place_all(project: Project, due: [Time]) -> Schedule {
  followers = project.dependency_graph().reversed()
  var schedule = Schedule.new(project), candidates = Heap<Priority>()
  var unplaced_before: List<Int> = project.tasks.map(task => task.prerequisites.size)
  for task, count in unplaced_before {
    if count == 0 {
      candidates.push(priority(schedule, task, due[task]), (a, b) => a < b)
    }
  }

  while candidates.pop((a, b) => a < b) is some((_, _, task)) {
    schedule.place(task)
    for follower in followers.successors(task) {
      unplaced_before[follower] -= 1
      if unplaced_before[follower] == 0 {
        candidates.push(priority(schedule, follower, due[follower]), (a, b) => a < b)
      }
    }
  }

  schedule
}
