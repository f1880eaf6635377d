// A project as its author stated it. Tasks and people are known by their positions in its lists.
import graph
import ./calendar { Calendar }
import ./clock { Minutes, Time }

pub data Project { title: Text?, start: Time, people: List<Person>, tasks: List<Task> }

pub data Person { name: Text, calendar: Calendar }

// A task with no work is a milestone.
pub data Task {
  name: Text,
  work: Work? = none,
  prerequisites: List<Prerequisite> = [],
  not_before: Time? = none,
  deadline: Time? = none,
}

pub type Effort = Minutes where it > 0

pub data Work { person: Size, effort: Effort, is_interruptible: Bool }

// The lag is time on the wall clock that has to pass after the task finishes, as while paint dries.
pub data Prerequisite { task: Size, lag: Minutes }

// Returns a graph with an edge from each task to each of its prerequisites.
pub fn dependency_graph(tasks: [Task]) -> graph.Graph {
  graph.Graph.of(tasks, (edges, task) => {
    for prerequisite in task.prerequisites { edges.add(prerequisite.task) }
  })
}
