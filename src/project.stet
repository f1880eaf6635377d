// A project as its author stated it. Tasks and people are known by their positions in its lists.
import graph
import ./calendar { Calendar }
import ./clock { Minutes, Time }

pub data Project {
  title: Text?,
  start: Time,
  today: Time?,  // Only a replan has one.
  people: List<Person>,
  tasks: List<Task>,
} where start <= (today else start)

pub data Person { name: Text, calendar: Calendar }

// A task has work still to be booked, or is done. With neither, it's a milestone.
pub data Task {
  name: Text,
  work: Work? = none,
  done: Done? = none,
  prerequisites: List<Prerequisite> = [],
  not_before: Time? = none,
  deadline: Time? = none,
  is_marked_urgent: Bool = false,
} where work is none or done is none

pub type Effort = Minutes where it > 0

// If it has begun, the effort is what's left.
pub data Work { person: Size, effort: Effort, is_interruptible: Bool, has_begun: Bool = false }

// Whether its person has to carry on with it before doing anything else.
pub fn Work.must_carry_on(self) -> Bool { @has_begun and not @is_interruptible }

pub data Done { person: Size, at: Time }

pub fn Task.person(self) -> Size? { @work?.person else @done?.person }

// The lag is time on the wall clock that has to pass after the task finishes, as while paint dries.
pub data Prerequisite { task: Size, lag: Minutes }

// Returns the time from which work is booked and waits are explained.
pub fn Project.now(self) -> Time {
  // The claims about timelines and chains rest on this time, so it has a claim of its own.
  claim if @today is none { result == @start } else { @today == result }

  @today else @start
}

// Returns a task's name with its person's, as in "icons (bob)" or "live (milestone)".
pub fn Project.label(self, task: Size) -> Text {
  person = @tasks[task].person() else return "{@tasks[task].name} (milestone)"
  "{@tasks[task].name} ({@people[person].name})"
}

// Returns a graph with an edge from each task to each of its prerequisites.
pub fn Project.dependency_graph(self) -> graph.Graph {
  graph.Graph.of(@tasks, (edges, task) => {
    for prerequisite in task.prerequisites { edges.add(prerequisite.task) }
  })
}

// Returns the tasks, with each one after its prerequisites.
pub fn Project.dependency_order(self) -> List<Size> {
  order = @dependency_graph().reverse_toposort() catch _ { panic("a file with a cycle is refused") }
  order.map(task => Size(task))
}

// Returns whether each task is urgent: it's marked so, or one that is depends on it, directly or
// not. A mark on what's done reaches no work, since all that it depends on is done too.
pub fn Project.urgency(self) -> List<Bool> {
  @dependency_graph().descendants(@tasks.map(task => task.is_marked_urgent))
}

// The task couldn't be finished before the calendar ends, with the year 9999.
pub data OutOfTime { task: Size }

// The earliest that a task may start, whoever is free, and what sets that time.
pub data Ready { at: Time, hold: Hold }
pub type Hold = project_start | today | not_before | prerequisite(Prerequisite)

// `finishes` has the finish of each of the task's prerequisites, in the same order. In a tie, the
// hold is the first prerequisite, since the chain behind the finish date can go on from there.
pub fn Project.ready(self, task: Size, finishes: [Time]) -> Ready {
  claim if succeeds { @start <= result.at }
  claim if succeeds and @tasks[task].work is not none { @now() <= result.at }
  claim if succeeds and @tasks[task].not_before is some(earliest) { earliest <= result.at }
  claim if succeeds {
    every position, before in @tasks[task].prerequisites {
      finishes[position] + before.lag <= result.at
    }
  }

  // The hold that's named is real, and it lasts right up to that time.
  claim if succeeds {
    match result.hold {
      :project_start => result.at == @start
      :today => @tasks[task].work is not none and @today == result.at
      :not_before => @tasks[task].not_before == result.at
      :prerequisite(named) => any position, before in @tasks[task].prerequisites {
        before == named and finishes[position] + before.lag == result.at
      }
    }
  }

  var ready = Ready { at: @start, hold: :project_start }

  // Only work has to wait for today. A milestone may fall in the past.
  if @tasks[task].work is not none and @today is some(at) { ready = Ready { at, hold: :today } }
  if @tasks[task].not_before is some(at) and at > ready.at {
    ready = Ready { at, hold: :not_before }
  }

  for position, prerequisite in @tasks[task].prerequisites {
    at = Time.of(finishes[position] + prerequisite.lag) else fail OutOfTime { task }
    if at > ready.at or (at == ready.at and ready.hold is not :prerequisite(_)) {
      ready = Ready { at, hold: :prerequisite(prerequisite) }
    }
  }

  ready
}
