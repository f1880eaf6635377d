// A schedule that's filled in one task at a time. This module keeps the rules, whatever order the
// tasks come in. Choosing a good order is left to leveling.stet.
import ./agenda { Agenda, Booking, Span }
import ./clock { Minutes, Time }
import ./project { OutOfTime, Project, Ready, Task }

pub data Placement {
  turn: Size,  // How many tasks were placed before this one.
  ready: Ready,
  start: Time,
  finish: Time,
  pieces: List<Span>,  // The person's working minutes that it takes. A milestone has none.
}

pub type Schedule {
  pub readonly project: Project,
  pub readonly agendas: List<Agenda>,  // One for each person.
  placements: List<Placement?>,        // One for each task.
  placed_count: Size = 0,
}
  claim @placements.size == @project.tasks.size and @agendas.size == @project.people.size
  claim every task in 0..@placements.size {
    if @placements[task] is some(placement) { gets_its_effort(@project.tasks[task], placement) }
  }
  claim every task in 0..@placements.size {
    if @placements[task] is some(placement) {
      starts_when_allowed(@project.start, @project.tasks[task], placement, @placements)
    }
  }
  claim every task in 0..@placements.size {
    if @placements[task] is some(placement) and @project.tasks[task].work is some(work) {
      work.person < @agendas.size and is_booked(@agendas[work.person], task, placement.pieces)
    }
  }

// The pieces add up to exactly the stated effort, and only an interruptible task has several.
spec fn gets_its_effort(task: Task, placement: Placement) -> Bool {
  work = task.work else return placement.pieces.size == 0
  placement.pieces.sum(piece => piece.to - piece.from) == work.effort
    and (work.is_interruptible or placement.pieces.size == 1)
}

spec fn starts_when_allowed(
  project_start: Int,
  task: Task,
  placement: Placement,
  all: [Placement?],
) -> Bool {
  project_start <= placement.start <= placement.finish
    and (if task.not_before is some(earliest) { earliest <= placement.start })
    and every before in task.prerequisites {
      before.task < all.size
        and all[before.task] is some(earlier)
        and earlier.finish + before.lag <= placement.start
    }
}

spec fn is_booked(agenda: Agenda, task: Size, pieces: [Span]) -> Bool {
  every piece in pieces { agenda.bookings.has(Booking { task, span: piece }) }
}

// Two tasks of the same person never share a working minute.
pub proof fn nobody_does_two_things_at_once(schedule: Schedule, a: Size, b: Size) {
  require a != b and a < schedule.placements.size and b < schedule.placements.size
  claim if schedule.project.tasks[a].work is some(work_a)
      and schedule.project.tasks[b].work is some(work_b)
      and work_a.person == work_b.person
      and schedule.placements[a] is some(first)
      and schedule.placements[b] is some(second) {
    every x in first.pieces {
      every y in second.pieces { x.to <= y.from or y.to <= x.from }
    }
  }
}

pub fn Schedule.new(take project: Project) -> Schedule {
  agendas = List.filled(project.people.size, Agenda.new())
  placements = List<Placement?>.filled(project.tasks.size, none)
  Schedule { project, agendas, placements }
}

pub fn Schedule.placement(self, task: Size) -> read Placement {
  @placements[task] else panic("a task is placed before anything asks about it")
}

// The task's prerequisites have to be placed already.
pub fn Schedule.ready(self, task: Size) -> Ready {
  prerequisites = @project.tasks[task].prerequisites
  @project.ready(task, prerequisites.map(prerequisite => @placement(prerequisite.task).finish))
}

// Gives a task the earliest time that its prerequisites and its person's other tasks leave.
pub fn Schedule.place(edit self, task: Size) {
  require @placements[task] is none

  // Nothing that was placed earlier is moved.
  claim identical(@project, old @project)
  claim every other in 0..@placements.size {
    other == task or @placements[other] == (old @placements)[other]
  }

  // The start and the finish enclose all the work, so the rules about them are rules about it.
  claim if succeeds and @project.tasks[task].work is some(work) {
    calendar = @project.people[work.person].calendar
    @placements[task] is some(placed) and every piece in placed.pieces {
      calendar.worked_before(placed.start) <= piece.from
        and piece.to <= calendar.worked_before(placed.finish)
    }
  }

  ready = @ready(task)
  var placement = Placement {
    turn: @placed_count,
    ready,
    start: ready.at,
    finish: ready.at,
    pieces: [],
  }

  if @project.tasks[task].work is some(work) {
    calendar = @project.people[work.person].calendar
    earliest = calendar.worked_before(ready.at)
    pieces = @agendas[work.person].book(task, earliest, work.effort, work.is_interruptible)
    placement.start = calendar.time_of(pieces[0].from, from: ready.at) else fail OutOfTime { task }
    last_minute = calendar.time_of(pieces[pieces.size - 1].to - 1, from: placement.start)
      else fail OutOfTime { task }

    placement.finish = last_minute + 1
    placement.pieces = pieces
  }

  @placements[task] = placement
  @placed_count += 1
}

fn Schedule.tasks(self) -> List<Size> { List<Size>.filled_by(@placements.size, task => task) }

pub fn Schedule.tasks_by_start(self) -> List<Size> {
  @tasks().sorted_by(task => (@placement(task).start, @placement(task).finish))
}

// Returns the task that finishes last. In a tie it's the one that was placed last, which can't be a
// prerequisite of the others.
pub fn Schedule.last_task(self) -> Size {
  @tasks().max_by(task => (@placement(task).finish, @placement(task).turn))
    else panic("a project has at least one task")
}

pub fn Schedule.finish(self) -> Time { @placement(@last_task()).finish }

// Returns how long after its deadline a task finishes, or none if it isn't late.
pub fn Schedule.lateness(self, task: Size) -> Minutes? {
  deadline = try @project.tasks[task].deadline
  finish = @placement(task).finish
  if finish > deadline { finish - deadline } else { none }
}

pub fn Schedule.late_tasks(self) -> List<Size> {
  @tasks().filter(task => @lateness(task) is not none)
}
