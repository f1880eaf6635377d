// Says which of two tasks should have its pick of their person's time first.
import ./clock { Time }
import ./project { Project }
import ./schedule { Schedule }

// Least room is the usual order, but it can put a short task behind a long one that uses up all its
// room, and it values the finish date as highly as a deadline. The others make up for that.
// `first_pass` is least room before any task has given way.
pub type Order = least_room | first_pass | soonest_due | deadlines_first

// In every order, a task may go ahead only of those in its own tier or a later one.
type Tier =
  | no_work     // It takes nobody's time, and placing it at once lets the tasks behind it compete.
  | carries_on  // It has begun and can't be split, so all that it waits for is done.
  | urgent      // All that it waits for is urgent too.
  | ordinary

// An order, and what it has to know about each of a project's tasks.
pub type Ranking { pub readonly order: Order, tiers: List<Tier>, due: List<Time> }

// Returns a ranking for each order. `draft_finish` is when the project would finish if people could
// be overbooked.
pub fn for_each_order(project: Project, draft_finish: Time) -> List<Ranking> {
  tiers = tiers_of(project)
  prerequisites_first = project.dependency_order()
  for_finish = due_times(project, prerequisites_first, draft_finish)
  for_deadlines = due_times(project, prerequisites_first, clock.end_of_time)
  Order.all.map(order => {
    Ranking {
      order,
      tiers,
      due: if order is :deadlines_first { for_deadlines } else { for_finish },
    }
  })
}

pub fn Ranking.may_go_ahead(self, task: Size, other: Size) -> Bool {
  Int(@tiers[task]) <= Int(@tiers[other])
}

// The lowest goes first. Its first part is the position of the task's tier, and its last is the
// task, so the file settles a tie.
pub type Priority = (Int, Int, Int, Size)

// The task's prerequisites have to be placed.
pub fn Ranking.priority(self, schedule: Schedule, task: Size) -> Priority {
  tier = @tiers[task]
  if tier is :no_work | :carries_on { return (Int(tier), 0, 0, task) }
  match @order {
    :least_room | :first_pass => (Int(tier), @room(schedule, task), @due[task], task)
    :soonest_due | :deadlines_first => (Int(tier), @due[task], @room(schedule, task), task)
  }
}

// The task's prerequisites have to be placed. One with no work has no room, since it's never moved.
pub fn Ranking.room(self, schedule: Schedule, task: Size) -> Int {
  work = schedule.project.tasks[task].work else return 0
  calendar = schedule.project.people[work.person].calendar
  calendar.worked_between(schedule.ready(task).at, @due[task]) - work.effort
}

fn tiers_of(project: Project) -> List<Tier> {
  is_urgent = project.urgency()
  List<Tier>.filled_by(project.tasks.size, task => {
    work = project.tasks[task].work else return :no_work
    if work.must_carry_on() { :carries_on } else if is_urgent[task] { :urgent } else { :ordinary }
  })
}

// Returns the latest that each task could finish, if nobody were busy, for every deadline to be met
// and for the project to finish by `horizon`. Where even day 0 would be too late, it's day 0.
fn due_times(project: Project, prerequisites_first: [Size], horizon: Time) -> List<Time> {
  var due: List<Time> = project.tasks.map(task => min(task.deadline else horizon, horizon))
  for task in reverse prerequisites_first {
    start = latest_start(project, task, due[task])
    for before in project.tasks[task].prerequisites {
      due[before.task] = min(due[before.task], max(start - before.lag, 0))
    }
  }

  due
}

fn latest_start(project: Project, task: Size, due: Time) -> Time {
  work = project.tasks[task].work else return due
  calendar = project.people[work.person].calendar
  first_minute = calendar.worked_before(due) - work.effort
  if first_minute < 0 { return 0 }
  calendar.time_of(first_minute) else panic("that minute comes before the due time")
}
