// Traces a task's finish back to the start of the project.
import ./schedule { Schedule }
import ./timeline { Stretch }

// A task, and the part of its timeline that comes after the task that it last waited for.
pub data Link { task: Size, stretches: List<Stretch>, waited_for: Handover? }

// The task whose finish let this one go ahead, either as its prerequisite or by freeing its person.
pub type Handover = prerequisite(Size) | person(Size)

// Returns the links, latest first.
pub fn trace(schedule: Schedule, last: Size) -> List<Link> {
  var links = List<Link>(), task = last
  loop {
    link = link_of(schedule, task)
    waited_for = link.waited_for
    links.push(link)
    some(:prerequisite(before) | :person(before)) = waited_for else return links
    task = before
  }
}

// Returns the tasks whose work is part of a chain: its links, and the tasks that interrupt them.
pub fn tasks_in(links: [Link]) -> Set<Size> {
  var tasks = Set<Size>()
  for link in links {
    tasks.add(link.task)
    for stretch in link.stretches {
      if stretch.activity is :busy(interruptions) { tasks.extend(interruptions) }
    }
  }

  tasks
}

// Only a wait before the task's start leads to another link. Once a task has started, its person is
// never idle until it's done, so it's the length of an interruption that moves its finish, and not
// whatever set the time of that interruption.
fn link_of(schedule: Schedule, task: Size) -> Link {
  stretches = timeline.of_task(schedule, task)
  start = schedule.placement(task).start
  for position, stretch in reverse stretches {
    if stretch.to <= start and handover(stretch) is some(waited_for) {
      return Link { task, stretches: copy stretches[position + 1..], waited_for }
    }
  }

  Link { task, stretches, waited_for: none }
}

fn handover(stretch: Stretch) -> Handover? {
  match stretch.activity {
    :prerequisite(before) => :prerequisite(before)
    :busy(tasks) => :person(tasks[tasks.size - 1])
    :lag(_) | :not_before | :off_hours | :too_short(_, _) | :working(_) => none
  }
}
