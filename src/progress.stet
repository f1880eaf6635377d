// Checks that the progress which a project states could have been made by today.
import ./clock { Time }
import ./project { Hold, Project }

pub data Conflict { task: Size, message: Text }

// When each task or milestone was done, or none if it isn't.
type Finishes = List<Time?>

// The project mustn't have a cycle.
pub fn check(project: Project) {
  today = project.today else return
  check_starts(project, today)
  check_people(project)
}

fn check_people(project: Project) {
  var carries_on = List<Size?>.filled(project.people.size, none)
  for task, stated in project.tasks {
    work = stated.work else continue
    if not work.must_carry_on() { continue }
    if carries_on[work.person] is some(other) {
      who = project.people[work.person].name
      both = "'{project.tasks[other].name}' and '{stated.name}'"
      fail Conflict { task, message: "{who} has begun both {both}, but neither is interruptible" }
    }

    carries_on[work.person] = task
  }
}

fn check_starts(project: Project, today: Time) {
  var finishes = Finishes.filled(project.tasks.size, none)
  for task in project.dependency_order() {
    stated = project.tasks[task]
    if stated.done is some(done) {
      _ = allowed_by(project, finishes, task, done.at) catch Blocked { reason } {
        fail Conflict { task, message: "'{stated.name}' can't have been done by then: {reason}" }
      }

      finishes[task] = done.at
    } else if stated.work is some(work) {
      if not work.has_begun { continue }
      _ = allowed_by(project, finishes, task, today) catch Blocked { reason } {
        fail Conflict { task, message: "'{stated.name}' can't have begun: {reason}" }
      }
    } else {
      finishes[task] = allowed_by(project, finishes, task, today) catch Blocked(_) { continue }
    }
  }
}

type Blocked { reason: Text }

// Returns when a task was allowed to start, or fails if that wasn't by `limit`.
fn allowed_by(project: Project, finishes: Finishes, task: Size, limit: Time) -> Time {
  prerequisites = project.tasks[task].prerequisites
  done_times = prerequisites.map(before => {
    finishes[before.task] else fail Blocked {
      reason: "its prerequisite '{project.tasks[before.task].name}' isn't done",
    }
  })

  ready = project.ready(task, done_times) catch _ {
    endless = prerequisites.first_where(before => {
      finishes[before.task] is some(finish) and finish + before.lag > clock.end_of_time
    }) else panic("only a lag can run past the end of the calendar")

    fail blocked(project, :prerequisite(endless), "after the year 9999")
  }

  if ready.at > limit {
    fail blocked(project, ready.hold, clock.start_text(ready.at))
  }

  ready.at
}

fn blocked(project: Project, hold: Hold, until: Str) -> Blocked {
  cause: Text = match hold {
    :project_start => "the project's start"
    :today => panic("today holds only work, and only until today")
    :not_before => "its not-before date"
    :prerequisite(before) if before.lag == 0 =>
      "its prerequisite '{project.tasks[before.task].name}'"
    :prerequisite(before) =>
      "the {clock.elapsed_text(before.lag)} lag after '{project.tasks[before.task].name}'"
  }

  Blocked { reason: "{cause} holds it until {until}" }
}
