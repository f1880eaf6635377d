import graph
import ./generated { Person, Plan }
import ./model
import ./project_file
import ./samples { project_of, short, times }
import ./timeline

fn leveled_times(lines: Str) -> List<Text> { times(level(project_of(lines)).schedule) }

test "the task with the most room to spare is the one that's delayed" {
  expect leveled_times("""
    task spare;who ann;effort 8h
    task tight;who ann;effort 8h
    task next;who bob;effort 16h;after tight
    """)
    == [
      "spare Tue 05 09:00 to Tue 05 17:00",
      "tight Mon 04 09:00 to Mon 04 17:00",
      "next Tue 05 09:00 to Wed 06 17:00",
    ]
}

test "a deadline takes room from a task and from its prerequisites" {
  expect leveled_times("""
    task spare;who ann;effort 8h
    task draft;who ann;effort 4h
    milestone sent;after draft +1d;deadline 2027-01-05 13:00
    task long;who bob;effort 40h
    """)[..2]
    == ["spare Mon 04 13:00 to Tue 05 13:00", "draft Mon 04 09:00 to Mon 04 13:00"]
}

test "a task with room makes way for a tight one that isn't ready yet" {
  tasks = """
    task code;who bob;effort 4h
    task review;who ann;effort 2h;after code
    task fix;who bob;effort 24h;after review
    task docs;who ann;effort 8h
    """
  expect leveled_times(tasks)[3] == "docs Mon 04 15:00 to Tue 05 15:00"
  expect leveled_times("{tasks};interruptible")[3] == "docs Mon 04 09:00 to Tue 05 11:00"
}

test "a prerequisite with plenty of room doesn't cost a tight task its place" {
  // tight has 4h of room and loose has 14h. key is done long before tight could start.
  tasks = """
    task long;who bob;effort 16h
    task other;who bob;effort 24h;after long
    task key;who cy;effort 1h
    task loose;who ann;effort 18h;interruptible;deadline 2027-01-07
    task tight;who ann;effort 4h;deadline 2027-01-06;after long
    """
  expect leveled_times("{tasks};after key")[3..]
    == ["loose Mon 04 09:00 to Wed 06 15:00", "tight Wed 06 09:00 to Wed 06 13:00"]
  expect leveled_times("{tasks};after key") == leveled_times(tasks)
}

test "giving way is undone if it puts off the finish" {
  // The delay to b leaves d with less room than e, but bob would sit idle until d is ready.
  leveled = level(project_of("""
    task a;who ann;effort 24h
    task b;who ann;effort 8h
    task c;who ann;effort 16h;after a
    task d;who bob;effort 24h;after b
    task e;who bob;effort 40h;after a
    """))
  expect leveled.order == :first_pass
  expect times(leveled.schedule)[3..]
    == ["d Thu 14 09:00 to Mon 18 17:00", "e Thu 07 09:00 to Wed 13 17:00"]
}

test "the order of the file settles a tie, and the draft has everything at once" {
  leveled = level(project_of("task b;who ann;effort 8h;task a;who ann;effort 8h"))
  expect times(leveled.schedule)
    == ["b Mon 04 09:00 to Mon 04 17:00", "a Tue 05 09:00 to Tue 05 17:00"]
  expect short(leveled.draft_finish.text()) == "Mon 04 17:00"
}

test "a deadline may be long past" {
  expect leveled_times("milestone m;task a;who ann;effort 8h;after m +1d;deadline 0000-01-01")[1]
    == "a Tue 05 09:00 to Tue 05 17:00"
}

test "least room first is kept when another order would only do as well" {
  leveled = level(project_of("""
    task quick;who ann;effort 1h;deadline 2027-01-06
    task long;who ann;effort 20h;deadline 2027-01-07
    task other;who bob;effort 40h
    """))
  expect leveled.order == :least_room
  expect times(leveled.schedule)[0] == "quick Wed 06 13:00 to Wed 06 14:00"
}

test "a short task isn't put behind a long one that would use up its room" {
  leveled = level(project_of("""
    task long;who ann;effort 40h
    task brief;who ann;effort 1h
    task follow-up;who bob;effort 32h;after brief
    """))
  expect leveled.order == :soonest_due
  expect times(leveled.schedule)[0] == "long Mon 04 10:00 to Mon 11 10:00"
}

test "a deadline counts for more than the finish date" {
  leveled = level(project_of("""
    task a;who ann;effort 8h
    task b;who bob;effort 40h;after a
    task promised;who ann;effort 8h;deadline 2027-01-05 12:00
    """))
  expect leveled.order == :deadlines_first and leveled.schedule.late_tasks() == []
}

test "fewer missed deadlines count for more than less lateness" {
  // Least room first would miss both deadlines, by four hours in all.
  leveled = level(project_of("""
    task a;who ann;effort 4h
    task b;who bob;effort 4h;after a;deadline 2027-01-04 16:00
    task quick;who ann;effort 1h;deadline 2027-01-04 11:00
    """))
  expect leveled.schedule.late_tasks() == [1] and leveled.schedule.lateness(1) == 18 * 60
}

test "a project is refused only if no order can finish it" {
  tasks = """
    off 2027-01-06..9999-12-31
    task fixed;who ann;effort 4h;not-before 2027-01-04 15:00
    task wait;who bob;effort 24h;after fixed
    task whole;who ann;effort 8h;deadline 2027-01-05 10:00
    """
  expect level(project_of(tasks)).order == :soonest_due
  expect level(project_of("{tasks};task more;who ann;effort 5h")) fails NoneFound { .. }
}

test "an urgent task gives way to a tighter one only if that one is urgent too" {
  tasks = """
    task docs;who ann;effort 8h;urgent
    task code;who bob;effort 4h
    task review;who ann;effort 2h;after code
    task fix;who bob;effort 24h;after review
    """
  expect leveled_times(tasks)[0] == "docs Mon 04 09:00 to Mon 04 17:00"
  expect leveled_times("{tasks};urgent")[0] == "docs Mon 04 15:00 to Tue 05 15:00"
}

test "an urgent task keeps its place even if no order then fits" {
  tasks = """
    off 2027-01-06..9999-12-31
    task whole;who ann;effort 12h
    task call;who ann;effort 1h;not-before 2027-01-05
    """
  expect leveled_times(tasks)[1] == "call Tue 05 13:00 to Tue 05 14:00"
  expect level(project_of("{tasks};urgent")) fails NoneFound { task: 0 }
}

type DaysToSpare = Int where -1 <= it <= 2

// Someone leaves for good, at about the time when the draft has them do their last work.
test "a project is impossible just when overbooking wouldn't finish it" (
  plan: Plan,
  leaver: Person,
  to_spare: DaysToSpare,
) {
  finishes = model.draft(plan).tasks.filter_map((task, placed) => {
    if plan.work(task)?.person == leaver { placed.finish } else { none }
  })

  last_date = ((finishes.max() else return) - 1) / 1440
  var gone = last_date + 1 + to_spare
  for (who, date, _, _) in plan.special_days {
    if who == leaver { gone = max(gone, date + 1) }
  }

  head = "person {leaver.name}\n"
  project =
    project_file.parse(plan.text().replace(head, "{head}off {plan.date(gone)}..9999-12-31\n"))
  if gone <= last_date {
    expect level(project) fails OutOfTime { .. }
  } else {
    _ = level(project) catch NoneFound { task } { expect plan.work(task)?.person == leaver }
  }
}

test "the printed bookings keep to hours, efforts and prerequisites" (plan: Plan) {
  schedule = plan.level()
  slots = plan.printed_slots(schedule)
  expect slots.all(slot => slot.minute >= plan.now() and not plan.is_done(slot.task))
  for person in Person.all {
    hours = Set.of(plan.working_minutes(person, 0, plan.minute(schedule.finish().at)))
    booked = slots.filter(slot => slot.person == person).map(slot => slot.minute)
    expect booked.all(minute => hours.has(minute)) and Set.of(booked).size == booked.size
  }

  for task in 0..plan.size() {
    (start, finish) = plan.extent(slots, task)
    placement = schedule.placement(task)
    expect (plan.minute(placement.start), plan.minute(placement.finish)) == (start, finish)
    expect start >= plan.ready(slots, task)

    work = plan.work(task) else continue
    own = slots.filter(slot => slot.task == task)
    expect own.size == work.effort and own.all(slot => slot.person == work.person)
    is_split = slots.any(
      slot => slot.person == work.person and slot.task != task and start <= slot.minute < finish
    )
    expect work.is_interruptible or not is_split
  }
}

test "begun work that can't be split takes its person's first minutes from today" (plan: Plan) {
  slots = plan.printed_slots(plan.level())
  for task in 0..plan.size() {
    (some(work), some(left)) = (plan.stated_work(task), plan.left(task)) else continue
    own = slots.filter(slot => slot.task == task).map(slot => slot.minute)
    expect own.size == left
    expect work.is_interruptible
      or own == plan.working_minutes(work.person, plan.now(), own[left - 1] + 1)
  }
}

test "no urgent task could have used time that went to one that isn't urgent" (plan: Plan) {
  slots = plan.printed_slots(plan.level())
  may_go_first = List.filled_by(plan.size(), task => plan.is_urgent(task) or plan.carries_on(task))
  for task in plan.remaining().filter(task => plan.is_urgent(task)) {
    work = plan.work(task) else continue
    taken = Set.of(
      slots
        .filter(
          slot => slot.person == work.person and slot.task != task and may_go_first[slot.task]
        )
        .map(slot => slot.minute)
    )

    // Without its last minute, the time that such tasks left it is too little.
    last_minute = plan.extent(slots, task).1 - 1
    minutes = plan.working_minutes(work.person, plan.ready(slots, task), last_minute)
    gaps = minutes.split_where(minute => taken.has(minute)).map(gap => gap.size)
    expect gaps.all(gap => gap < work.effort)
    expect gaps.sum() < work.effort or not work.is_interruptible
  }
}

test "if everything is urgent, the bookings are as if nothing were" (plan: Plan) {
  unmarked = Plan { ..plan, urgent: none }
  all_marked = project_file.parse(unmarked.text().replace("\nwho ", "\nurgent\nwho "))
  expect plan.printed_slots(level(all_marked).schedule) == plan.printed_slots(unmarked.level())
}

test "room, ties and the choice among the orders agree with a plain model" (plan: Plan) {
  leveled = plan.leveled()
  expected = model.level(plan)
  expect leveled.order.name == expected.order.name
  expect plan.minute(leveled.draft_finish.at) == expected.draft_finish
  for task, placed in expected.tasks {
    expect leveled.schedule.placement(task).turn == placed.turn
    expect plan.minute(leveled.schedule.placement(task).finish) == placed.finish
  }

  expect plan.printed_slots(leveled.schedule) == expected.slots()
}

// Returns the tasks that have to go before this one, by way of any others: its prerequisites, and
// those of its person that are as urgent and have less room.
fn rightly_ahead(plan: Plan, rooms: [Int], task: Int) -> Set<Int> {
  graph.reachable([task], later => List.filled_by(plan.size(), other => other).filter(other => {
    plan.prerequisites(later).any(((before, _)) => before == other)
      or (plan.work(later) is some(work)
        and plan.work(other)?.person == work.person
        and plan.is_urgent(other) == plan.is_urgent(later)
        and rooms[other] < rooms[later])
  }))
}

test "a task waits for one with more room only if that one has to go first" (plan: Plan) {
  leveled = plan.leveled()
  if leveled.order is not :least_room { return }  // The summary says so.
  schedule = leveled.schedule
  ready = List.filled_by(plan.size(), task => plan.minute(schedule.placement(task).ready.at))
  rooms = model.rooms(plan, ready)
  for task in plan.remaining() {
    for stretch in timeline.of_task(schedule, task) {
      :busy(ahead) = stretch.activity else continue
      for other in ahead {
        expect rooms[other] <= rooms[task]
          or plan.carries_on(other)
          or (plan.is_urgent(other) and not plan.is_urgent(task))
          or rightly_ahead(plan, rooms, task).has(other)
      }
    }
  }
}
