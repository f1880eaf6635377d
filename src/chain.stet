// Traces a task's finish back to today, or else to the start of the project.
import ./schedule { Schedule, went_before }
import ./stretch { Stretch, has_no_holes, is_ahead, is_true, lets_go_last }
import ./timeline

// A task, and the part of its timeline that comes after the task that it last waited for.
pub data Link { task: Size, stretches: List<Stretch>, waited_for: Handover? }

// The task whose finish let this one go ahead, either as its prerequisite or by freeing its person.
pub type Handover = prerequisite(Size) | person(Size)

// A link leads, with no holes and with true causes, from the finish of the task that it waited for
// to its own finish. That's the last task that it waited for before its start. If there's none, it
// leads from today, or else from the start of the project.
pub spec fn is_whole(schedule: Schedule, link: Link) -> Bool {
  opaque
  some(some(placed)) = schedule.placements.get(link.task) else return false
  (every stretch in link.stretches {
    is_true(schedule, link.task, stretch) and not is_handover(stretch, placed.start)
  })
    and match link.waited_for {
      none => has_no_holes(link.stretches, schedule.project.now(), placed.finish)
      some(:prerequisite(before)) => lets_go_last(schedule, link.task, before)
        and schedule.placements[before] is some(earlier)
        and has_no_holes(link.stretches, earlier.finish, placed.finish)
      some(:person(before)) => schedule.project.tasks[link.task].work is some(work)
        and is_ahead(schedule, work, placed, before)
        and schedule.placements[before] is some(earlier)
        and placed.ready.at < earlier.finish <= placed.start
        and has_no_holes(link.stretches, earlier.finish, placed.finish)
    }
}

spec fn is_handover(stretch: Stretch, start: Int) -> Bool {
  stretch.to <= start and stretch.activity is :prerequisite(_) | :busy(_)
}

spec fn Link.follows(self, task: Size) -> Bool {
  @waited_for is some(:prerequisite(before) | :person(before)) and before == task
}

// Returns the links, latest first.
pub fn trace(schedule: Schedule, last: Size) -> List<Link> {
  require not schedule.is_done(last)
  claim terminates
  claim result.size > 0 and result[0].task == last and result[result.size - 1].waited_for is none
  claim every i in 1..result.size { result[i - 1].follows(result[i].task) }
  claim every link in result { is_whole(schedule, link) and not schedule.is_done(link.task) }

  var links = List<Link>(), task = last
  loop {
    invariant if links.size == 0 {
      task == last
    } else {
      links[0].task == last and links[links.size - 1].follows(task)
    }

    decreases if schedule.placements.get(task) is some(some(placed)) { placed.turn } else { 0 }

    link = link_of(schedule, task)
    waited_for = link.waited_for
    links.push(link)
    some(:prerequisite(before) | :person(before)) = waited_for else return links
    task = before
  }
}

// Returns the tasks whose work is part of a chain: its links, and the tasks that interrupt them.
pub fn tasks_in(links: [Link]) -> Set<Size> {
  var tasks = Set<Size>()
  for link in links {
    tasks.add(link.task)
    for stretch in link.stretches {
      if stretch.activity is :busy(interruptions) { tasks.extend(interruptions) }
    }
  }

  tasks
}

// Only a wait before the task's start leads to another link. Once a task has started, its person is
// never idle until it's done, so it's the length of an interruption that moves its finish, and not
// whatever set the time of that interruption.
fn link_of(schedule: Schedule, task: Size) -> Link {
  claim result.task == task and is_whole(schedule, result)

  stretches = timeline.since_last_wait(schedule, task)
  start = schedule.placement(task).start
  for position, stretch in reverse stretches {
    invariant every later in stretches[position..] { not is_handover(later, start) }

    if stretch.to <= start and handover(stretch) is some(waited_for) {
      return Link { task, stretches: copy stretches[position + 1..], waited_for }
    }
  }

  Link { task, stretches, waited_for: none }
}

fn handover(stretch: Stretch) -> Handover? {
  match stretch.activity {
    :prerequisite(before) => :prerequisite(before)
    :busy(tasks) => :person(tasks[tasks.size - 1])
    :lag(_) | :not_before | :off_hours | :too_short(_, _) | :working(_) => none
  }
}
