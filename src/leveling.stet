// Chooses the order in which tasks get their pick of people's time. Those that come later are the
// ones that are delayed or split.
import ./clock { Time }
import ./project { OutOfTime, Project }
import ./schedule { Schedule }

// Which task goes first. Least room is the usual rule, but it can put a short task behind a long
// one that uses up all its room, and it values the finish date as highly as a deadline. The other
// two rules make up for that.
pub type Rule = least_room | soonest_due | deadlines_first

pub data Leveled {
  schedule: Schedule,
  rule: Rule,
  draft_finish: Time,  // The finish if people could do any number of things at once.
}

// Tries each rule, and keeps the first schedule that no other one beats.
pub fn level(project: Project) -> Leveled {
  // A schedule's rules are about its own project, so that has to be the one that was stated.
  claim if succeeds { identical(result.schedule.project, project) }

  order = project.dependency_order()
  draft_finish = draft_finish_of(project, order)
  var best: Leveled? = none, first_failure: OutOfTime? = none
  for rule in Rule.all {
    horizon = if rule is :deadlines_first { clock.end_of_time } else { draft_finish }
    schedule = place_all(project, rule, due_times(project, order, horizon)) catch failure {
      // Someone who leaves for good may still get through their tasks in another order.
      first_failure = first_failure else failure
      continue
    }

    if best is some(so_far) and harm(so_far.schedule) <= harm(schedule) { continue }
    best = Leveled { schedule, rule, draft_finish }
  }

  best else fail (first_failure else panic("each rule gives a schedule or a failure"))
}

// Returns what's bad about a schedule, worst first: missed deadlines, their lateness, and the
// finish.
fn harm(schedule: Schedule) -> (Int, Int, Int) {
  lateness = schedule.late_tasks().filter_map(task => schedule.lateness(task))
  (lateness.size, lateness.sum(minutes => Int(minutes)), schedule.finish())
}

fn draft_finish_of(project: Project, order: [Size]) -> Time {
  var finishes = List<Time>.filled(project.tasks.size, project.start)
  for task in order {
    ready =
      project.ready(task, project.tasks[task].prerequisites.map(before => finishes[before.task]))
    finishes[task] = ready.at
    work = project.tasks[task].work else continue
    calendar = project.people[work.person].calendar
    last_minute = calendar.worked_before(ready.at) + work.effort - 1
    finishes[task] = (calendar.time_of(last_minute) else fail OutOfTime { task }) + 1
  }

  finishes.max() else project.start
}

// Returns the latest that each task could finish, if nobody were busy, for every deadline to be met
// and for the project to finish by `horizon`. Where even day 0 would be too late, it's day 0.
fn due_times(project: Project, order: [Size], horizon: Time) -> List<Time> {
  var due: List<Time> = project.tasks.map(task => min(task.deadline else horizon, horizon))
  for task in reverse order {
    start = latest_start(project, task, due[task])
    for before in project.tasks[task].prerequisites {
      due[before.task] = min(due[before.task], max(start - before.lag, 0))
    }
  }

  due
}

fn latest_start(project: Project, task: Size, due: Time) -> Time {
  work = project.tasks[task].work else return due
  calendar = project.people[work.person].calendar
  first_minute = calendar.worked_before(due) - work.effort
  if first_minute < 0 { return 0 }
  calendar.time_of(first_minute) else panic("that minute comes before the due time")
}

// Of the tasks whose prerequisites are placed, the one with the lowest priority is placed next. Its
// last part is the task, so the order of the file settles a tie.
type Priority = (Int, Int, Size)

fn priority(schedule: Schedule, rule: Rule, task: Size, due: Time) -> Priority {
  // A milestone takes nobody's time, and placing it at once lets the tasks behind it compete.
  work = schedule.project.tasks[task].work else return (Int.min_value(), 0, task)
  calendar = schedule.project.people[work.person].calendar
  room = calendar.worked_between(schedule.ready(task).at, due) - work.effort
  match rule {
    :least_room => (room, due, task)
    :soonest_due | :deadlines_first => (due, room, task)
  }
}

fn place_all(project: Project, rule: Rule, due: [Time]) -> Schedule {
  claim if succeeds { identical(result.project, project) }

  followers = project.dependency_graph().reversed()
  var schedule = Schedule.new(project), candidates = Heap<Priority>()
  var unplaced_before: List<Int> = project.tasks.map(task => task.prerequisites.size)
  for task, count in unplaced_before {
    if count == 0 {
      candidates.push(priority(schedule, rule, task, due[task]), (a, b) => a < b)
    }
  }

  while candidates.pop((a, b) => a < b) is some((_, _, task)) {
    schedule = schedule.with_placed(task)
    for follower in followers.successors(task) {
      unplaced_before[follower] -= 1
      if unplaced_before[follower] == 0 {
        candidates.push(priority(schedule, rule, follower, due[follower]), (a, b) => a < b)
      }
    }
  }

  schedule
}
