// A schedule that's filled in one task at a time. This module keeps the rules, whatever order the
// tasks come in. Choosing a good order is left to leveling.stet.
import ./agenda { Agenda, Span }
import ./clock { Minutes, Time }
import ./project { OutOfTime, Project, Ready }

pub data Placement {
  turn: Size,  // How many tasks were placed before this one.
  ready: Ready,
  start: Time,
  finish: Time,
  pieces: List<Span>,  // The person's working minutes that it takes. A milestone has none.
}

pub type Schedule {
  pub readonly project: Project,
  pub readonly agendas: List<Agenda>,  // One for each person.
  placements: List<Placement?>,        // One for each task.
  placed_count: Size = 0,
}

pub fn Schedule.new(take project: Project) -> Schedule {
  agendas = List.filled(project.people.size, Agenda.new())
  placements = List<Placement?>.filled(project.tasks.size, none)
  Schedule { project, agendas, placements }
}

pub fn Schedule.placement(self, task: Size) -> read Placement {
  @placements[task] else panic("a task is placed before anything asks about it")
}

// The task's prerequisites have to be placed already.
pub fn Schedule.ready(self, task: Size) -> Ready {
  prerequisites = @project.tasks[task].prerequisites
  @project.ready(task, prerequisites.map(prerequisite => @placement(prerequisite.task).finish))
}

// Gives a task the earliest time that its prerequisites and its person's other tasks leave.
pub fn Schedule.place(edit self, task: Size) {
  require @placements[task] is none

  ready = @ready(task)
  var placement = Placement {
    turn: @placed_count,
    ready,
    start: ready.at,
    finish: ready.at,
    pieces: [],
  }

  if @project.tasks[task].work is some(work) {
    calendar = @project.people[work.person].calendar
    earliest = calendar.worked_before(ready.at)
    pieces = @agendas[work.person].book(task, earliest, work.effort, work.is_interruptible)
    placement.start = calendar.time_of(pieces[0].from, from: ready.at) else fail OutOfTime { task }
    last_minute = calendar.time_of(pieces[pieces.size - 1].to - 1, from: placement.start)
      else fail OutOfTime { task }

    placement.finish = last_minute + 1
    placement.pieces = pieces
  }

  @placements[task] = placement
  @placed_count += 1
}

fn Schedule.tasks(self) -> List<Size> { List<Size>.filled_by(@placements.size, task => task) }

pub fn Schedule.tasks_by_start(self) -> List<Size> {
  @tasks().sorted_by(task => (@placement(task).start, @placement(task).finish))
}

// Returns the task that finishes last. In a tie it's the one that was placed last, which can't be a
// prerequisite of the others.
pub fn Schedule.last_task(self) -> Size {
  @tasks().max_by(task => (@placement(task).finish, @placement(task).turn))
    else panic("a project has at least one task")
}

pub fn Schedule.finish(self) -> Time { @placement(@last_task()).finish }

// Returns how long after its deadline a task finishes, or none if it isn't late.
pub fn Schedule.lateness(self, task: Size) -> Minutes? {
  deadline = try @project.tasks[task].deadline
  finish = @placement(task).finish
  if finish > deadline { finish - deadline } else { none }
}

pub fn Schedule.late_tasks(self) -> List<Size> {
  @tasks().filter(task => @lateness(task) is not none)
}
