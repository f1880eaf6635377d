// Reads a project file. README.md describes the format.
import graph
import ./calendar { Absence, Calendar, Hours, Shift, Week }
import ./clock { Day, Time }
import ./line { Line, Mistake }
import ./progress { Conflict }
import ./project { Done, Effort, Person, Prerequisite, Project, Task, Work }

// A `person`, `task` or `milestone` line, and the lines below it.
type Section { head: Line, name: Text, body: List<Line> = [] }

// The position of each person or task, by name.
type Names = Map<Text, Size>

const office_day: Hours = [Shift { from: 9 * 60, to: 17 * 60 }]
const office_week: Week = [office_day, office_day, office_day, office_day, office_day, [], []]

pub fn parse(contents: [u8]) -> Project {
  var header = List<Line>(), sections = List<Section>()
  for line in line.split(contents) {
    if line.keyword[..] is "person" | "task" | "milestone" {
      sections.push(Section { head: line, name: line.only_word("a name") })
    } else if sections.is_empty() {
      header.push(line)
    } else {
      sections[sections.size - 1].body.push(line)
    }
  }

  check_keywords(header, "at the top", once: ["project", "start", "today"], repeated: ["holiday"])
  title = find(header, "project")?.words.join(" ")
  start_line =
    find(header, "start") else fail missing("a line such as 'start 2027-01-04' at the top")
  start = start_line.time(0)
  today = parse_today(header, start)
  holidays = header.filter(line => line.keyword == "holiday").map(line => line.absence("holiday"))

  person_sections = sections.filter(section => section.head.keyword == "person")
  task_sections = sections.filter(section => section.head.keyword != "person")
  person_names = index_names(person_sections)
  task_names = index_names(task_sections)
  people = person_sections.map(section => parse_person(section, holidays))
  tasks = task_sections.map(section => parse_task(section, person_names, task_names, today))
  if tasks.is_empty() { fail missing("at least one task") }
  project = Project { title, start, today, people, tasks }
  check_for_cycle(project, task_sections)
  check_progress(project, task_sections)
  project
}

fn missing(what: Str) -> Mistake {
  Mistake { line_number: none, message: "the file needs {what}" }
}

fn find(lines: [Line], keyword: Str) -> read Line? {
  lines.first_where(line => line.keyword == keyword)
}

fn check_keywords(lines: [Line], place: Str, once: [Str], repeated: [Str]) {
  for line in lines {
    if repeated.has(line.keyword) { continue }
    if not once.has(line.keyword) {
      choices = (once + repeated).join(", ")
      fail line.mistake("'{line.keyword}' means nothing {place}, where the choices are: {choices}")
    }

    if find(lines, line.keyword) is some(first) and first.number != line.number {
      fail line.mistake("'{line.keyword}' was already given on line {first.number}")
    }
  }
}

fn index_names(sections: [Section]) -> Names {
  var names = Names()
  for position, section in sections {
    if names.get(section.name) is some(first) {
      fail section.head.mistake(
        "'{section.name}' is already defined on line {sections[first].head.number}"
      )
    }

    names[section.name] = position
  }

  names
}

fn parse_today(header: [Line], start: Time) -> Time? {
  line = try find(header, "today")
  today = line.time(0)
  if today < start {
    fail line.mistake("'today' is before the project's start, {clock.start_text(start)}")
  }

  today
}

fn parse_person(section: Section, holidays: [Absence]) -> Person {
  check_keywords(section.body, "for a person", once: [], repeated: ["works", "off", "on"])
  var week: Week = if find(section.body, "works") is none {
    office_week
  } else {
    List.filled(7, [])
  }

  var absences = copy holidays, special_days = Map<Day, Hours>()
  for line in section.body {
    if line.keyword == "works" {
      (days, shifts) = line.first_word("weekdays and hours, such as mon-fri 9:00-17:00")
      for weekday in line.weekdays(days) {
        if not week[weekday].is_empty() {
          fail line.mistake("{section.name} already has hours for {clock.weekday_names[weekday]}")
        }

        week[weekday] = line.hours(shifts)
      }
    } else if line.keyword == "off" {
      absences.push(line.absence("off"))
    } else {
      (date, shifts) = line.first_word("a date and hours, such as 2027-01-09 9:00-13:00")
      day = line.day(date)
      if special_days.has(day) {
        fail line.mistake("{section.name} already has hours for {date}")
      }

      special_days[day] = line.hours(shifts)
    }
  }

  Person { name: section.name, calendar: Calendar.new(week, absences, special_days) }
}

fn parse_task(section: Section, people: Names, tasks: Names, today: Time?) -> Task {
  if section.name.starts_with("+") {
    fail section.head.mistake("a task's name can't begin with +")
  }

  is_milestone = section.head.keyword == "milestone"
  var once: List<Str> = ["not-before", "deadline", "urgent"]
  if not is_milestone {
    once = ["who", "effort", "interruptible", "done", "left"] + once
  }

  check_keywords(section.body, "for a {section.head.keyword}", once, repeated: ["after"])

  var task = Task { name: section.name, is_marked_urgent: parse_flag(section, "urgent") }
  if not is_milestone {
    work = parse_work(section, people)
    match parse_progress(section, today) {
      none => task.work = work
      some(:left(effort)) => task.work = Work { ..work, effort, has_begun: true }
      some(:done(at)) => task.done = Done { person: work.person, at }
    }
  }

  for line in section.body {
    if line.keyword == "after" { task.prerequisites.append(parse_prerequisites(line, tasks)) }
    if line.keyword == "not-before" { task.not_before = line.time(0) }
    if line.keyword == "deadline" { task.deadline = line.time(clock.minutes_per_day) }
  }

  task
}

fn parse_work(section: Section, people: Names) -> Work {
  who = find(section.body, "who")
    else fail section.head.mistake("'{section.name}' needs a 'who' line")
  name = who.only_word("the name of one person")
  person = people.get(name) else fail who.mistake("there's no person named '{name}'")

  effort = find(section.body, "effort")
    else fail section.head.mistake("'{section.name}' needs an 'effort' line")

  is_interruptible = parse_flag(section, "interruptible")
  Work { person, effort: parse_effort(effort), is_interruptible }
}

fn parse_flag(section: Section, keyword: Str) -> Bool {
  line = find(section.body, keyword) else return false
  if not line.words.is_empty() { fail line.mistake("'{keyword}' takes nothing after it") }
  true
}

fn parse_effort(line: Line) -> Effort {
  Effort.of(line.working_time())
    else fail line.mistake("a task needs some effort, or else make it a milestone")
}

fn parse_left(line: Line) -> Effort {
  Effort.of(line.working_time())
    else fail line.mistake("a begun task needs some work left, or else say when it was done")
}

type Progress = done(Time) | left(Effort)

fn progress_line(section: Section) -> read Line? {
  section.body.last_where(line => line.keyword[..] is "done" | "left")
}

fn parse_progress(section: Section, today: Time?) -> Progress? {
  line = try progress_line(section)
  now = today else fail line.mistake("'{line.keyword}' needs a 'today' line at the top")
  if find(section.body, "done") is not none and find(section.body, "left") is not none {
    fail line.mistake("'{section.name}' can't have both 'done' and 'left'")
  }

  if line.keyword == "left" { return :left(parse_left(line)) }
  at = line.time(clock.minutes_per_day)
  if at > now {
    fail line.mistake(
      "'{section.name}' is done {clock.end_text(at)}, which is later than today, {clock.start_text(now)}"
    )
  }

  :done(at)
}

// Reads names of tasks, each of which may have a lag after it, as in `after design, paint +2d`.
fn parse_prerequisites(line: Line, tasks: Names) -> List<Prerequisite> {
  if line.words.is_empty() { fail line.mistake("'after' needs the name of a task") }
  var prerequisites = List<Prerequisite>(), can_have_lag = false
  for word in line.words {
    if word.strip_prefix("+") is some(lag) {
      if not can_have_lag { fail line.mistake("{word} has to follow the name of a task") }
      prerequisites[prerequisites.size - 1].lag = line.lag(lag)
      can_have_lag = false
    } else {
      task = tasks.get(word) else fail line.mistake("there's no task named '{word}'")
      prerequisites.push(Prerequisite { task, lag: 0 })
      can_have_lag = true
    }
  }

  prerequisites
}

fn check_for_cycle(project: Project, sections: [Section]) {
  _ = project.dependency_graph().reverse_toposort() catch graph.Cycle(cycle) {
    first = cycle.nodes[0]
    names = (cycle.nodes + [first]).map(node => project.tasks[node].name).join(" after ")
    fail sections[first].head.mistake("these tasks wait for each other: {names}")
  }
}

fn check_progress(project: Project, sections: [Section]) {
  progress.check(project) catch Conflict { task, message } {
    line = progress_line(sections[task]) else panic("only stated progress can be in conflict")
    fail line.mistake(message)
  }
}
