import ./generated { Plan }
import ./project_file
import ./samples { mistake_in }

// Reads lines that have a ; between them, from line 5 on. Today is Monday 2027-01-11.
fn mistake_in_replan(lines: Str) -> Text {
  mistake_in("start 2027-01-04;today 2027-01-11;person ann;person bob;{lines}")
}

const paint = "task paint;who ann;effort 4h"
const build = "task build;who ann;effort 8h"

test "a task is done just once, and no later than today" {
  expect mistake_in_replan("{paint};done 2027-01-10") == "no mistake"
  expect mistake_in_replan("{paint};done 2027-01-11")
    == "8: 'paint' is done Mon 2027-01-11 24:00, which is later than today, Mon 2027-01-11 00:00"
  expect mistake_in_replan("{paint};done 2027-01-05;done 2027-01-06")
    == "9: 'done' was already given on line 8"
}

test "a task can't be done while a prerequisite isn't" {
  expect mistake_in_replan("{build};{paint};after build;done 2027-01-07")
    == "12: 'paint' can't have been done by then: its prerequisite 'build' isn't done"

  held = each("not-before 2027-01-11 0:01", "after build;{build}", "after m +3000000d;milestone m")
  expect mistake_in_replan("{paint};done 2027-01-07;after go;milestone go;{held}")
    == "8: 'paint' can't have been done by then: its prerequisite 'go' isn't done"
}

test "a task can't be done before it was allowed to start" {
  refusal = "8: 'paint' can't have been done by then:"
  expect mistake_in_replan("{paint};done 2027-01-03 23:59")
    == "{refusal} the project's start holds it until Mon 2027-01-04 00:00"

  painted = "{paint};done 2027-01-06 12:00"
  expect mistake_in_replan("{painted};not-before 2027-01-06 12:01")
    == "{refusal} its not-before date holds it until Wed 2027-01-06 12:01"
  expect mistake_in_replan("{painted};after build;{build};done 2027-01-06 12:01")
    == "{refusal} its prerequisite 'build' holds it until Wed 2027-01-06 12:01"
  expect mistake_in_replan("{painted};after go +2d;milestone go;not-before 2027-01-05")
    == "{refusal} the 2d lag after 'go' holds it until Thu 2027-01-07 00:00"
  expect mistake_in_replan("{painted};after m, go +3000000d;milestone go;milestone m")
    == "{refusal} the 3000000d lag after 'go' holds it until after the year 9999"
}

test "what's left is written like effort, just once, and not for a done task" {
  expect mistake_in_replan("{paint};left 7.5h") == "no mistake"
  expect mistake_in_replan("{paint};left 1d")
    == "8: give effort in hours, since working days differ in length"
  expect mistake_in_replan("{paint};left 0h")
    == "8: a begun task needs some work left, or else say when it was done"
  expect mistake_in_replan("{paint};left 1h;left 2h") == "9: 'left' was already given on line 8"

  both = each("left 1h;done 2027-01-05", "done 2027-01-05;left 1h")
  expect mistake_in_replan("{paint};{both}") == "9: 'paint' can't have both 'done' and 'left'"
}

test "a task can't have begun unless it was allowed to start by today" {
  refusal = "8: 'paint' can't have begun:"
  begun = "{paint};left 2h"
  expect mistake_in_replan("{begun};after build;{build};left 1h;interruptible")
    == "{refusal} its prerequisite 'build' isn't done"
  expect mistake_in_replan("{begun};not-before 2027-01-11") == "no mistake"
  expect mistake_in_replan("{begun};not-before 2027-01-11 0:01")
    == "{refusal} its not-before date holds it until Mon 2027-01-11 00:01"
}

test "a person may have begun several tasks, if at most one can't be split" {
  two = "{paint};left 1h;{build};left 1h"
  expect mistake_in_replan(two)
    == "12: ann has begun both 'paint' and 'build', but neither is interruptible"
  expect mistake_in_replan("{two};interruptible;task tile;who bob;effort 1h;left 1h")
    == "no mistake"
}

test "past work isn't checked against efforts or calendars" {
  night = "done 2027-01-04 3:00"
  expect mistake_in_replan("{build};{night};{paint};after build;{night}") == "no mistake"
}

// A new task follows one of the plan's, and is done within a minute of when it could have started.
test "a finish is accepted just when it could have happened" (plan: Plan) {
  today = plan.today() else return
  for before in 0..plan.size() {
    for (lag, offset) in [(0, -1), (0, 0), (0, 1), (60, -1), (60, 0)] {
      at = (plan.done_at(before) else today) + lag + offset
      added = "task new\nwho ann\neffort 1h\nafter t{before} +{lag}m\ndone {plan.time_text(at)}"
      expect is_accepted(plan.text() + added)
        == (plan.is_done(before) and offset >= 0 and at <= today)
    }
  }
}

test "a begun task is accepted just when its lag is over" (plan: Plan) {
  today = plan.today() else return
  for before in 0..plan.size() {
    for overrun in [0, 1] {
      lag = today - (plan.done_at(before) else today) + overrun
      added = "task new\nwho ann\neffort 1h\ninterruptible\nafter t{before} +{lag}m\nleft 1h"
      expect is_accepted(plan.text() + added) == (plan.is_done(before) and overrun == 0)
    }
  }
}

fn is_accepted(text: Str) -> Bool {
  _ = project_file.parse(text) catch _ { return false }
  true
}
