import ./samples { at, file_of, mistake_in }

const sample = """
  project Garden shed
  start 2027-01-04
  holiday 2027-01-06 Epiphany

  milestone done
    after paint +2d, build
    deadline 2027-01-15
  task build
    who bob
    effort 7.5h
    not-before 2027-01-05 13:00
  task paint
    who ann
    effort 90m
    interruptible
    after build

  person ann
  person bob
    works mon-thu 8:00-12:00 13:00-17:00
    works sat 10:00-12:00
    off 2027-01-04..2027-01-05 skiing
    on 2027-01-05 9:00-10:00
  """

test "tasks are read, and may name what comes later in the file" {
  shed = parse(sample)
  expect shed.title == "Garden shed" and shed.start == at("2027-01-04", 0)
  expect shed.tasks == [
    Task {
      name: "done",
      prerequisites: [Prerequisite { task: 2, lag: 2880 }, Prerequisite { task: 1, lag: 0 }],
      deadline: at("2027-01-15", 24),
    },
    Task {
      name: "build",
      work: Work { person: 1, effort: 450, is_interruptible: false },
      not_before: at("2027-01-05", 13),
    },
    Task {
      name: "paint",
      work: Work { person: 0, effort: 90, is_interruptible: true },
      prerequisites: [Prerequisite { task: 1, lag: 0 }],
    },
  ]
}

test "each person has their own hours, and everyone has the holidays" {
  hours = parse(sample).people.map(person => List.filled_by(7, day => {
    person.calendar.worked_between(at("2027-01-04", day * 24), at("2027-01-05", day * 24)) / 60
  }))

  expect hours == [[8, 8, 0, 8, 8, 0, 0], [0, 1, 0, 8, 0, 2, 0]]
}

// Adds lines from line 6 on, with a ; between them, to a valid file that ends inside task a.
fn mistake_after_task(lines: Str) -> Text {
  mistake_in("start 2027-01-04;person ann;task a;who ann;effort 1h;{lines}")
}

test "a mistake is reported with its line" {
  expect mistake_after_task("") == "no mistake"
  expect mistake_after_task("effort 2h") == "6: 'effort' was already given on line 5"
  expect mistake_after_task("milestone a") == "6: 'a' is already defined on line 3"
  expect mistake_after_task("person ann") == "6: 'ann' is already defined on line 2"
  expect mistake_after_task("task write docs") == "6: 'task' takes one word: a name"
  expect mistake_after_task("milestone +1") == "6: a task's name can't begin with +"
  expect mistake_after_task("task b") == "6: 'b' needs a 'who' line"
  expect mistake_after_task("task b;who ann") == "6: 'b' needs an 'effort' line"
  expect mistake_after_task("task b;who bob") == "7: there's no person named 'bob'"
  expect mistake_after_task("task b;who ann;effort 2d")
    == "8: give effort in hours, since working days differ in length"
  expect mistake_after_task("task b;who ann;effort 0h")
    == "8: a task needs some effort, or else make it a milestone"
  expect mistake_after_task("interruptible no") == "6: 'interruptible' takes nothing after it"
  expect mistake_after_task("after b") == "6: there's no task named 'b'"
  expect mistake_after_task("after") == "6: 'after' needs the name of a task"
  expect mistake_after_task("milestone m;after a +1d +2d")
    == "7: +2d has to follow the name of a task"
  expect mistake_after_task("milestone m;who ann")
    == "7: 'who' means nothing for a milestone, where the choices are: not-before, deadline, urgent, after"
  expect mistake_after_task("person bob;works mon-fri 9:00-17:00;works fri 9:00-12:00")
    == "8: bob already has hours for Fri"
  expect mistake_after_task("person bob;on 2027-01-09 9:00-17:00;on 2027-01-09 9:00-12:00")
    == "8: bob already has hours for 2027-01-09"
}

test "a date, hours or a length that can't be read is refused, and never skipped" {
  expect mistake_after_task("person bob;off 2027-02-30")
    == "7: expected a date such as 2027-01-04, but found '2027-02-30'"
  expect mistake_after_task("person bob;on 2027-01-09") == "7: 'on' needs hours such as 9:00-17:00"
  expect mistake_after_task("not-before") == "6: 'not-before' needs a date"
  expect mistake_after_task("milestone m;after a +2")
    == "7: expected a length in whole minutes, such as 7.5h or 1h30m, but found '2'"
}

type Count = Int where 1 <= it <= 9999
type Places = Int where 1 <= it <= 6

// Each length comes to whole minutes, so there's nothing else to refuse it for.
test "a length is accepted just when it has at most two decimal places, wherever it's given" (
  whole: Count,
  places: Places,
  is_half: Bool,
) {
  zeros = "0".repeat(places)
  fraction: Text = if is_half { "5{zeros[1..]}" } else { zeros }
  length: Text = each(
    "{whole}.{fraction}h",
    "{whole}.{zeros}m",
    "{whole}.{fraction}h1.0m",
    "1.5h{whole}.{zeros}m",
  )
  lines: Text = each(
    "effort {length}",
    "left {length};effort 1h",
    "after m +{length};effort 1h",
    "after m +{whole}.{fraction}d;effort 1h",
  )

  top = "start 2027-01-04;today 2027-01-05;person ann;milestone m;task a;who ann"
  text = file_of("{top};{lines}")
  if places <= 2 {
    _ = parse(text)
  } else {
    expect parse(text) fails Mistake { line_number: some(7), .. }
  }
}

test "today comes once, at the top, and isn't before the start" {
  top = "start 2027-01-04 9:00\ntoday 2027-01-04"
  expect parse("{top} 9:00\nmilestone m").today == at("2027-01-04", 9)
  expect parse("{top}\nmilestone m") fails Mistake {
    line_number: some(2),
    message: "'today' is before the project's start, Mon 2027-01-04 09:00",
  }

  expect parse("{top} 9:00\ntoday 2027-01-05\nmilestone m") fails Mistake {
    line_number: some(3),
    ..,
  }

  expect mistake_after_task("today 2027-01-05").starts_with("6: 'today' means nothing for a task")
}

test "progress needs a today, and a milestone takes none" {
  expect mistake_after_task("done 2027-01-05") == "6: 'done' needs a 'today' line at the top"
  expect mistake_after_task("left 1h") == "6: 'left' needs a 'today' line at the top"
  expect mistake_after_task("milestone m;left 1h")
    .starts_with("7: 'left' means nothing for a milestone")
  expect mistake_after_task("milestone m;done 2027-01-05")
    .starts_with("7: 'done' means nothing for a milestone")
}

test "urgent comes once, by itself, under a task or a milestone" {
  expect mistake_after_task("urgent;milestone m;urgent") == "no mistake"
  expect mistake_after_task("urgent 1") == "6: 'urgent' takes nothing after it"
  expect mistake_after_task("milestone m;urgent a") == "7: 'urgent' takes nothing after it"
  expect mistake_after_task("urgent;urgent") == "7: 'urgent' was already given on line 6"
  expect mistake_after_task("person bob;urgent")
    .starts_with("7: 'urgent' means nothing for a person")
  expect parse("start 2027-01-04\nurgent\nmilestone m") fails Mistake { line_number: some(2), .. }
}

test "a cycle is spelled out" {
  expect mistake_after_task("after a") == "3: these tasks wait for each other: a after a"
  expect mistake_after_task("after b;milestone b;after c;milestone c;after b")
    == "7: these tasks wait for each other: b after c after b"
}

expect parse("") fails Mistake { line_number: none, .. }
expect parse("start 2027-01-04") fails Mistake { message: "the file needs at least one task", .. }
