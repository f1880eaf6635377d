// Chooses the order in which tasks get their pick of people's time. Those that come later are the
// ones that are delayed or split.
import ./draft
import ./finish { Finish }
import ./giving_way { GivesWay, give_way, wait_graph }
import ./project { OutOfTime, Project }
import ./ranking { Order, Priority, Ranking }
import ./schedule { Schedule }
import ./urgent

// Giving way changes the room of later tasks, so it needn't ever settle. Most projects take one to
// three passes.
const max_passes = 12

pub data Leveled {
  schedule: Schedule,
  order: Order,
  draft_finish: Finish,  // The finish if people could do any number of things at once.
} where every placement in schedule.placements { placement is not none }

// Every order ran out of time, the first of them at this task. Some other might not.
pub data NoneFound { task: Size }

pub fn level(project: Project) -> Leveled {
  // A schedule's rules are about its own project, so that has to be the one that was stated.
  claim if succeeds { identical(result.schedule.project, project) }

  claim if succeeds { urgent.goes_first(result.schedule, project.urgency()) }

  // Only the draft can show that there's no schedule at all.
  claim if fails OutOfTime(_) { draft.is_impossible(project) }

  leveled = in_best_order(project, draft.finish_of(project))
  if not urgent.is_placed_first(leveled.schedule, project.urgency()) {
    panic("every order places urgent tasks first")
  }

  leveled
}

// Tries each order, and keeps the first schedule that no other one beats.
fn in_best_order(project: Project, draft_finish: Finish) -> Leveled {
  claim if succeeds { identical(result.schedule.project, project) }

  var best: Leveled? = none, first_failure: NoneFound? = none
  for ranking in ranking.for_each_order(project, draft_finish.at) {
    schedule = follow(project, ranking) catch OutOfTime { task } {
      // Someone who leaves for good may still get through their tasks in another order.
      first_failure = first_failure else NoneFound { task }
      continue
    }

    if best is some(so_far) and harm(so_far.schedule) <= harm(schedule) { continue }

    // allow(slow-guard): one look at each task is little beside placing them all.
    best = Leveled { schedule, order: ranking.order, draft_finish }
  }

  best else fail (first_failure else panic("each order gives a schedule or a failure"))
}

// Returns what's bad about a schedule, worst first: missed deadlines, their lateness, and the
// finish.
fn harm(schedule: Schedule) -> (Int, Int, Int) {
  lateness = schedule.late_tasks().filter_map(task => schedule.lateness(task))
  last = schedule.placement(schedule.last_task())
  (lateness.size, lateness.sum(minutes => Int(minutes)), last.finish)
}

// Under least room, places everything again for as long as some task gives way.
fn follow(project: Project, ranking: Ranking) -> Schedule {
  claim if succeeds { identical(result.project, project) }

  var gives_way = GivesWay.filled(project.tasks.size, [])
  var schedule = place_all(project, ranking, gives_way)
  if ranking.order is not :least_room { return schedule }
  for _ in 1..max_passes {
    if not give_way(edit gives_way, schedule, ranking) { break }
    schedule = place_all(project, ranking, gives_way)
  }

  schedule
}

// Of the tasks that wait for no other to be placed, the one with the lowest priority goes next.
fn place_all(project: Project, ranking: Ranking, gives_way: GivesWay) -> Schedule {
  claim if succeeds { identical(result.project, project) }

  waits_for = wait_graph(project, gives_way)
  followers = waits_for.reversed()
  var schedule = Schedule.new(project), candidates = Heap<Priority>()
  var unplaced_before: List<Int> =
    List.filled_by(project.tasks.size, task => waits_for.successors(task).size)
  for task, count in unplaced_before {
    if count == 0 {
      candidates.push(ranking.priority(schedule, task), (a, b) => a < b)
    }
  }

  while candidates.pop((a, b) => a < b) is some((_, _, _, task)) {
    schedule = schedule.with_placed(task)
    for follower in followers.successors(task) {
      unplaced_before[follower] -= 1
      if unplaced_before[follower] == 0 {
        candidates.push(ranking.priority(schedule, follower), (a, b) => a < b)
      }
    }
  }

  schedule
}
