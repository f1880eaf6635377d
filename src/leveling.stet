// Chooses the order in which tasks get their pick of people's time. Those that come later are the
// ones that are delayed or split.
import graph
import ./draft
import ./finish { Finish }
import ./precedence { Precedence }
import ./project { OutOfTime, Project }
import ./ranking { Order, Priority, Ranking }
import ./schedule { Schedule }
import ./urgent

// Giving way changes the room of later tasks, so it needn't ever settle. Most projects take one to
// three passes.
const max_passes = 12

pub data Leveled {
  schedule: Schedule,
  order: Order,
  draft_finish: Finish,  // The finish if people could do any number of things at once.
} where every placement in schedule.placements { placement is not none }

// Every order ran out of time, the first of them at this task. Some other might not.
pub data NoneFound { task: Size }

pub fn level(project: Project) -> Leveled {
  // A schedule's rules are about its own project, so that has to be the one that was stated.
  claim if succeeds { identical(result.schedule.project, project) }

  claim if succeeds { urgent.goes_first(result.schedule, project.urgency()) }

  // Only the draft can show that there's no schedule at all.
  claim if fails OutOfTime(_) { draft.is_impossible(project) }

  leveled = in_best_order(project, draft.finish_of(project))
  if not urgent.is_placed_first(leveled.schedule, project.urgency()) {
    panic("every order places urgent tasks first")
  }

  leveled
}

// Tries each order, and keeps the first schedule that no other one beats.
fn in_best_order(project: Project, draft_finish: Finish) -> Leveled {
  claim if succeeds { identical(result.schedule.project, project) }

  var best: Leveled? = none, first_failure: NoneFound? = none
  for order in Order.all {
    ranking = Ranking.new(project, order, draft_finish.at)
    schedule = follow(project, ranking) catch OutOfTime { task } {
      // Someone who leaves for good may still get through their tasks in another order.
      first_failure = first_failure else NoneFound { task }
      continue
    }

    if best is some(so_far) and harm(so_far.schedule) <= harm(schedule) { continue }

    // allow(slow-guard): one look at each task is little beside placing them all.
    best = Leveled { schedule, order, draft_finish }
  }

  best else fail (first_failure else panic("each order gives a schedule or a failure"))
}

// Returns what's bad about a schedule, worst first: missed deadlines, their lateness, and the
// finish.
fn harm(schedule: Schedule) -> (Int, Int, Int) {
  lateness = schedule.late_tasks().filter_map(task => schedule.lateness(task))
  last = schedule.placement(schedule.last_task())
  (lateness.size, lateness.sum(minutes => Int(minutes)), last.finish)
}

// For each task, the tighter tasks of its person that it lets go first.
type GivesWay = List<List<Size>>

// A task competes only once its prerequisites are placed, so one with more room may have taken its
// time by then. Under least room, that one gives way and everything is placed again.
fn follow(project: Project, ranking: Ranking) -> Schedule {
  claim if succeeds { identical(result.project, project) }

  var gives_way = GivesWay.filled(project.tasks.size, [])
  var schedule = place_all(project, ranking, gives_way)
  if ranking.order is not :least_room { return schedule }
  for _ in 1..max_passes {
    if not give_way(edit gives_way, schedule, ranking) { break }
    schedule = place_all(project, ranking, gives_way)
  }

  schedule
}

// Makes each task that held up a tighter one give way to the last such task that may go ahead of
// it. Returns whether any did.
fn give_way(edit gives_way: GivesWay, schedule: Schedule, ranking: Ranking) -> Bool {
  rooms = List.filled_by(gives_way.size, task => ranking.room(schedule, task))
  for task, edit tighter in gives_way { tighter.retain(other => rooms[other] < rooms[task]) }

  var gave_way = List.filled(gives_way.size, false), batch = List<HeldUp>()
  for task in reverse schedule.tasks_by_turn() {
    roomier = in_the_way(schedule, task, other => {
      rooms[other] > rooms[task] and not gave_way[other] and ranking.may_go_ahead(task, other)
    })

    if roomier.is_empty() { continue }
    batch.push(HeldUp { task, roomier })
    if batch.size == precedence.batch_size {
      let_ahead(schedule.project, batch, edit gives_way, edit gave_way)
      batch.clear()
    }
  }

  let_ahead(schedule.project, batch, edit gives_way, edit gave_way)
  gave_way.has(true)
}

// A task, and those with more room that were in its way.
type HeldUp { task: Size, roomier: List<Size> }

// A roomier task gives way unless it just did, or has to be placed before the one that it held up.
fn let_ahead(project: Project, batch: [HeldUp], edit gives_way: GivesWay, edit gave_way: [Bool]) {
  var precedence = Precedence.new(wait_graph(project, gives_way), batch.map(held => Int(held.task)))
  for member, held in batch {
    for other in held.roomier {
      if not gave_way[other] and precedence.put_behind(other, member) {
        gives_way[other].push(held.task)
        gave_way[other] = true
      }
    }
  }
}

// Of the tasks that were placed before this one and took time that it waited for, returns those
// that match. One that's split may be there several times.
fn in_the_way(schedule: Schedule, task: Size, matches: fn(Size) -> Bool) -> List<Size> {
  work = schedule.project.tasks[task].work else return []
  placement = schedule.placement(task)
  calendar = schedule.project.people[work.person].calendar
  agenda = schedule.agendas[work.person]
  first = agenda.first_after(calendar.worked_before(placement.ready.at))
  end = agenda.first_after(calendar.worked_before(placement.finish))
  agenda.bookings[first..end].filter_map(booking => {
    other = booking.task
    if matches(other) and schedule.placement(other).turn < placement.turn { other } else { none }
  })
}

// Returns a graph with an edge from each task to each that has to be placed before it.
fn wait_graph(project: Project, gives_way: GivesWay) -> graph.Graph {
  graph.Graph.filled_by(project.tasks.size, (edges, task) => {
    for before in project.tasks[task].prerequisites { edges.add(before.task) }
    for tighter in gives_way[task] { edges.add(tighter) }
  })
}

// Of the tasks that wait for no other to be placed, the one with the lowest priority goes next.
fn place_all(project: Project, ranking: Ranking, gives_way: GivesWay) -> Schedule {
  claim if succeeds { identical(result.project, project) }

  waits_for = wait_graph(project, gives_way)
  followers = waits_for.reversed()
  var schedule = Schedule.new(project), candidates = Heap<Priority>()
  var unplaced_before: List<Int> =
    List.filled_by(project.tasks.size, task => waits_for.successors(task).size)
  for task, count in unplaced_before {
    if count == 0 {
      candidates.push(ranking.priority(schedule, task), (a, b) => a < b)
    }
  }

  while candidates.pop((a, b) => a < b) is some((_, _, _, task)) {
    schedule = schedule.with_placed(task)
    for follower in followers.successors(task) {
      unplaced_before[follower] -= 1
      if unplaced_before[follower] == 0 {
        candidates.push(ranking.priority(schedule, follower), (a, b) => a < b)
      }
    }
  }

  schedule
}
