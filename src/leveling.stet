// Chooses the order in which tasks get their pick of people's time. Those that come later are the
// ones that are delayed or split.
import graph
import ./clock { Time }
import ./draft
import ./finish { Finish }
import ./precedence { Precedence }
import ./project { OutOfTime, Project }
import ./schedule { Schedule }
import ./urgent

// Which task goes first. Least room is the usual rule, but it can put a short task behind a long
// one that uses up all its room, and it values the finish date as highly as a deadline. The others
// make up for that. `first_pass` is least room before any task has given way.
pub type Rule = least_room | first_pass | soonest_due | deadlines_first

// Giving way changes the room of later tasks, so it needn't ever settle. Most projects take one to
// three passes.
const max_passes = 12

pub data Leveled {
  schedule: Schedule,
  rule: Rule,
  draft_finish: Finish,  // The finish if people could do any number of things at once.
} where every placement in schedule.placements { placement is not none }

// Every rule ran out of time, the first of them at this task. Another order might not.
pub data NoneFound { task: Size }

// Tries each rule, and keeps the first schedule that no other one beats.
pub fn level(project: Project) -> Leveled {
  // A schedule's rules are about its own project, so that has to be the one that was stated.
  claim if succeeds { identical(result.schedule.project, project) }

  claim if succeeds { urgent.goes_first(result.schedule, project.urgency()) }

  // Only the draft can show that there's no schedule at all.
  claim if fails OutOfTime(_) { draft.is_impossible(project) }

  order = project.dependency_order()
  draft_finish = draft.finish_of(project)
  is_urgent = project.urgency()
  var best: Leveled? = none, first_failure: NoneFound? = none
  for rule in Rule.all {
    horizon = if rule is :deadlines_first { clock.end_of_time } else { draft_finish.at }
    due = due_times(project, order, horizon)
    schedule = follow(project, rule, due, is_urgent) catch OutOfTime { task } {
      // Someone who leaves for good may still get through their tasks in another order.
      first_failure = first_failure else NoneFound { task }
      continue
    }

    if best is some(so_far) and harm(so_far.schedule) <= harm(schedule) { continue }

    // allow(slow-guard): one look at each task is little beside placing them all.
    best = Leveled { schedule, rule, draft_finish }
  }

  leveled = best else fail (first_failure else panic("each rule gives a schedule or a failure"))
  if not urgent.is_placed_first(leveled.schedule, is_urgent) {
    panic("every rule places urgent tasks first")
  }

  leveled
}

// Returns what's bad about a schedule, worst first: missed deadlines, their lateness, and the
// finish.
fn harm(schedule: Schedule) -> (Int, Int, Int) {
  lateness = schedule.late_tasks().filter_map(task => schedule.lateness(task))
  last = schedule.placement(schedule.last_task())
  (lateness.size, lateness.sum(minutes => Int(minutes)), last.finish)
}

// Returns the latest that each task could finish, if nobody were busy, for every deadline to be met
// and for the project to finish by `horizon`. Where even day 0 would be too late, it's day 0.
fn due_times(project: Project, order: [Size], horizon: Time) -> List<Time> {
  var due: List<Time> = project.tasks.map(task => min(task.deadline else horizon, horizon))
  for task in reverse order {
    start = latest_start(project, task, due[task])
    for before in project.tasks[task].prerequisites {
      due[before.task] = min(due[before.task], max(start - before.lag, 0))
    }
  }

  due
}

fn latest_start(project: Project, task: Size, due: Time) -> Time {
  work = project.tasks[task].work else return due
  calendar = project.people[work.person].calendar
  first_minute = calendar.worked_before(due) - work.effort
  if first_minute < 0 { return 0 }
  calendar.time_of(first_minute) else panic("that minute comes before the due time")
}

// For each task, the tighter tasks of its person that it lets go first.
type GivesWay = List<List<Size>>

// A task competes only once its prerequisites are placed, so one with more room may have taken its
// time by then. Under least room, that one gives way and everything is placed again.
fn follow(project: Project, rule: Rule, due: [Time], is_urgent: [Bool]) -> Schedule {
  claim if succeeds { identical(result.project, project) }

  var gives_way = GivesWay.filled(project.tasks.size, [])
  var schedule = place_all(project, rule, due, is_urgent, gives_way)
  if rule is not :least_room { return schedule }
  for _ in 1..max_passes {
    if not give_way(edit gives_way, schedule, due, is_urgent) { break }
    schedule = place_all(project, rule, due, is_urgent, gives_way)
  }

  schedule
}

// Makes each task that held up a tighter one give way to the last such task that it can, unless it
// has to carry on, or is urgent and the tighter one isn't. Returns whether any did.
fn give_way(edit gives_way: GivesWay, schedule: Schedule, due: [Time], is_urgent: [Bool]) -> Bool {
  rooms = List.filled_by(due.size, task => room(schedule, task, due[task]))
  for task, edit tighter in gives_way { tighter.retain(other => rooms[other] < rooms[task]) }

  carries_on = schedule.project.tasks.map(task => task.work is some(work) and work.must_carry_on())
  var gave_way = List.filled(due.size, false), batch = List<HeldUp>()
  for task in reverse schedule.tasks_by_turn() {
    roomier = in_the_way(schedule, task, other => {
      rooms[other] > rooms[task]
        and not gave_way[other]
        and not carries_on[other]
        and (is_urgent[task] or not is_urgent[other])
    })

    if roomier.is_empty() { continue }
    batch.push(HeldUp { task, roomier })
    if batch.size == precedence.batch_size {
      let_ahead(schedule.project, batch, edit gives_way, edit gave_way)
      batch.clear()
    }
  }

  let_ahead(schedule.project, batch, edit gives_way, edit gave_way)
  gave_way.has(true)
}

// A task, and those with more room that were in its way.
type HeldUp { task: Size, roomier: List<Size> }

// A roomier task gives way unless it just did, or has to be placed before the one that it held up.
fn let_ahead(project: Project, batch: [HeldUp], edit gives_way: GivesWay, edit gave_way: [Bool]) {
  var order = Precedence.new(wait_graph(project, gives_way), batch.map(held => Int(held.task)))
  for member, held in batch {
    for other in held.roomier {
      if not gave_way[other] and order.put_behind(other, member) {
        gives_way[other].push(held.task)
        gave_way[other] = true
      }
    }
  }
}

// Of the tasks that were placed before this one and took time that it waited for, returns those
// that match. One that's split may be there several times.
fn in_the_way(schedule: Schedule, task: Size, matches: fn(Size) -> Bool) -> List<Size> {
  work = schedule.project.tasks[task].work else return []
  placement = schedule.placement(task)
  calendar = schedule.project.people[work.person].calendar
  agenda = schedule.agendas[work.person]
  first = agenda.first_after(calendar.worked_before(placement.ready.at))
  end = agenda.first_after(calendar.worked_before(placement.finish))
  agenda.bookings[first..end].filter_map(booking => {
    other = booking.task
    if matches(other) and schedule.placement(other).turn < placement.turn { other } else { none }
  })
}

// Returns a graph with an edge from each task to each that has to be placed before it.
fn wait_graph(project: Project, gives_way: GivesWay) -> graph.Graph {
  graph.Graph.filled_by(project.tasks.size, (edges, task) => {
    for before in project.tasks[task].prerequisites { edges.add(before.task) }
    for tighter in gives_way[task] { edges.add(tighter) }
  })
}

// The task's prerequisites have to be placed. One with no work has no room, since it's never moved.
fn room(schedule: Schedule, task: Size, due: Time) -> Int {
  work = schedule.project.tasks[task].work else return 0
  calendar = schedule.project.people[work.person].calendar
  calendar.worked_between(schedule.ready(task).at, due) - work.effort
}

// Of the tasks that wait for no other to be placed, the one with the lowest priority goes next. Its
// first part is the position of its tier, and its last is the task, so the order of the file
// settles a tie.
type Priority = (Int, Int, Int, Size)

// Every rule keeps these in this order.
type Tier = no_work | carries_on | urgent | ordinary

fn priority(schedule: Schedule, rule: Rule, task: Size, due: Time, is_urgent: Bool) -> Priority {
  // A milestone or a done task takes nobody's time, and placing it at once lets the tasks behind it
  // compete.
  work = schedule.project.tasks[task].work else return (Int(Tier.no_work), 0, 0, task)

  // All that a begun task waits for is done, so this puts it ahead of any other work.
  if work.must_carry_on() { return (Int(Tier.carries_on), 0, 0, task) }

  // An urgent task waits only for urgent ones, so they're all placed before any ordinary work.
  tier = Int(if is_urgent { Tier.urgent } else { Tier.ordinary })
  match rule {
    :least_room | :first_pass => (tier, room(schedule, task, due), due, task)
    :soonest_due | :deadlines_first => (tier, due, room(schedule, task, due), task)
  }
}

fn place_all(
  project: Project,
  rule: Rule,
  due: [Time],
  is_urgent: [Bool],
  gives_way: GivesWay,
) -> Schedule {
  claim if succeeds { identical(result.project, project) }

  waits_for = wait_graph(project, gives_way)
  followers = waits_for.reversed()
  var schedule = Schedule.new(project), candidates = Heap<Priority>()
  var unplaced_before: List<Int> =
    List.filled_by(project.tasks.size, task => waits_for.successors(task).size)
  for task, count in unplaced_before {
    if count == 0 {
      candidates.push(priority(schedule, rule, task, due[task], is_urgent[task]), (a, b) => a < b)
    }
  }

  while candidates.pop((a, b) => a < b) is some((_, _, _, task)) {
    schedule = schedule.with_placed(task)
    for follower in followers.successors(task) {
      unplaced_before[follower] -= 1
      if unplaced_before[follower] == 0 {
        candidates.push(
          priority(schedule, rule, follower, due[follower], is_urgent[follower]),
          (a, b) => a < b,
        )
      }
    }
  }

  schedule
}
