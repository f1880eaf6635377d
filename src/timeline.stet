// Accounts for every minute from today, or else the start of the project, to one task's finish.
part proofs/timeline

import ./agenda { Booking, Span, covers }
import ./calendar { Calendar, Stated, minute_step, minutes_in_order }
import ./clock { Minutes, Time }
import ./project { Prerequisite, Work }
import ./schedule { Placement, Schedule, was_taken, went_before }

// It includes `from` and stops short of `to`.
pub data Stretch { from: Time, to: Time, activity: Activity } where from < to

pub type Activity =
  | prerequisite(Size)  // This task isn't finished, and it's the one that lets go last.
  | lag(Prerequisite)  // This prerequisite is finished, but the lag after it isn't over.
  | not_before  // The task's own earliest date hasn't come.
  | off_hours  // The person's calendar has no working time.
  | busy(List<Size>)  // The person works on these tasks, and finishes them in this order.
  | too_short(gap: Minutes, next: Size)  // The task doesn't fit before `next`, and can't be split.
  | working(Minutes)

// Whether the stretches lead from one time to another, each beginning where the one before it ends.
pub spec fn has_no_holes(stretches: [Stretch], from: Int, to: Int) -> Bool {
  if stretches.size == 0 { return from == to }
  stretches[0].from == from
    and stretches[stretches.size - 1].to == to
    and every i in 1..stretches.size { stretches[i - 1].to == stretches[i].from }
}

// Whether what a stretch says of a task is so.
pub spec fn is_true(schedule: Schedule, task: Size, stretch: Stretch) -> Bool {
  some(some(placed)) = schedule.placements.get(task) else return false
  match stretch.activity {
    :prerequisite(before) =>
      lets_go_last(schedule, task, before) and finishes_at(schedule, before, stretch.to)
    :lag(before) => lets_go_last(schedule, task, before.task)
      and finishes_at(schedule, before.task, stretch.to - before.lag)
      and stretch.from == max(stretch.to - before.lag, schedule.project.now())
      and stretch.to == placed.ready.at
    :not_before =>
      schedule.project.tasks[task].not_before == stretch.to and stretch.to == placed.ready.at
    :off_hours | :busy(_) | :too_short(_, _) | :working(_) => {
      work = schedule.project.tasks[task].work else return false
      stated = schedule.project.people[work.person].calendar.stated
      from = stated.minutes_before(stretch.from)
      to = stated.minutes_before(stretch.to)
      placed.ready.at <= stretch.from
        and is_true_of_minutes(schedule, work, placed, from, to, stretch.activity)
        and if stretch.activity is :busy(tasks) {
          tasks.last() is some(last) and finishes_at(schedule, last, stretch.to)
        }
    }
  }
}

pub spec fn finishes_at(schedule: Schedule, task: Size, at: Int) -> Bool {
  schedule.placements.get(task) is some(some(placed)) and placed.finish == at
}

// Whether `before` is a stated prerequisite, whose lag ends just as the task is ready.
pub spec fn lets_go_last(schedule: Schedule, task: Size, before: Size) -> Bool {
  schedule.placements.get(task) is some(some(placed))
    and went_before(schedule.placements, before, placed.turn)
    and any stated in schedule.project.tasks[task].prerequisites {
      stated.task == before and finishes_at(schedule, before, placed.ready.at - stated.lag)
    }
}

// Whether an activity is true of the person's working minutes from `from` up to `to`.
pub spec fn is_true_of_minutes(
  schedule: Schedule,
  work: Work,
  placed: Placement,
  from: Int,
  to: Int,
  activity: Activity,
) -> Bool {
  opaque
  agenda = schedule.agendas.get(work.person) else return false
  match activity {
    :prerequisite(_) | :lag(_) | :not_before => false
    :off_hours => from == to
    :working(minutes) => minutes == to - from
      and any piece in placed.pieces { piece.from == from and piece.to == to }

    // Every minute went to a task that's named, and each of those took some of them.
    :busy(tasks) => (every minute in from..to {
      any booking in agenda.bookings {
        tasks.has(booking.task) and booking.span.from <= minute < booking.span.to
      }
    })
      and (every other in tasks {
        is_ahead(schedule, work, placed, other) and from < end_of(schedule, other) <= to
      })
      and tasks.last() is some(last)
      and end_of(schedule, last) == to

    :too_short(gap, next) => not work.is_interruptible
      and gap == to - from
      and gap < work.effort
      and not was_taken(agenda, schedule.placements, placed.turn, from, to)
      and (every piece in placed.pieces { to < piece.from })
      and is_ahead(schedule, work, placed, next)
      and any booking in agenda.bookings { booking.task == next and booking.span.from == to }
  }
}

// Whether the other task is the same person's, and had its pick of their time first. One that only
// filled a gap afterward isn't.
pub spec fn is_ahead(schedule: Schedule, work: Work, placed: Placement, other: Size) -> Bool {
  went_before(schedule.placements, other, placed.turn)
    and schedule.project.tasks[other].work?.person == work.person
}

// The working minute after a task's last.
pub spec fn end_minute(placement: Placement) -> Int { placement.pieces.last()?.to else 0 }

pub spec fn end_of(schedule: Schedule, task: Size) -> Int {
  if schedule.placements.get(task) is some(some(placed)) { end_minute(placed) } else { 0 }
}

pub fn of_task(schedule: Schedule, task: Size) -> List<Stretch> {
  require task < schedule.project.tasks.size and not schedule.is_done(task)
  claim schedule.placements[task] is some(placed)
    and has_no_holes(result, schedule.project.now(), placed.finish)
  claim every stretch in result { is_true(schedule, task, stretch) }

  var stretches = until_ready(schedule, task)
  if schedule.project.tasks[task].work is some(work) {
    ready = schedule.placement(task).ready.at
    stretches.append(until_finish(schedule, task, work, ready))
  }

  stretches
}

// If a task waited for its person before its start, returns its timeline from the last minute of
// that wait, and otherwise all of it. Each link of a chain may have waited for all those before it,
// so going through every wait would take long.
pub fn since_last_wait(schedule: Schedule, task: Size) -> List<Stretch> {
  require task < schedule.project.tasks.size and not schedule.is_done(task)
  claim schedule.placements[task] is some(placed)
    and (has_no_holes(result, schedule.project.now(), placed.finish)
      or (result.size > 0
        and result[0].activity is :busy(_)
        and result[0].to <= placed.start
        and has_no_holes(result, result[0].from, placed.finish)))
  claim every stretch in result { is_true(schedule, task, stretch) }

  work = schedule.project.tasks[task].work else return of_task(schedule, task)
  calendar = schedule.project.people[work.person].calendar
  placement = schedule.placement(task)
  minute = placement.pieces[0].from - 1
  if minute < calendar.worked_before(placement.ready.at) { return of_task(schedule, task) }
  since =
    calendar.time_of(minute, placement.ready.at) else panic("a placed task is within its calendar")
  stretches = until_finish(schedule, task, work, since)
  proof waits_before_start(schedule, task, work, placement, stretches[0])
  stretches
}

fn add_unless_empty(edit stretches: List<Stretch>, from: Time, to: Time, take activity: Activity) {
  if from != to { stretches.push(Stretch { from, to, activity }) }
}

pub fn until_ready(schedule: Schedule, task: Size) -> List<Stretch> {
  proved require not schedule.is_done(task)
  claim schedule.placements[task] is some(placed)
    and has_no_holes(result, schedule.project.now(), placed.ready.at)
  claim every stretch in result { is_true(schedule, task, stretch) }

  now = schedule.project.now()
  ready = schedule.placement(task).ready
  var stretches = List<Stretch>()
  match ready.hold {
    :project_start | :today => {}
    :not_before => add_unless_empty(edit stretches, now, ready.at, :not_before)
    :prerequisite(before) => {
      // If the prerequisite is done, all that's left to wait for is the rest of its lag.
      lag_from = max(schedule.placement(before.task).finish, now)
      add_unless_empty(edit stretches, now, lag_from, :prerequisite(before.task))
      add_unless_empty(edit stretches, lag_from, ready.at, :lag(before))
    }
  }

  stretches
}

// `since` may be any time from when the task is ready to when it starts.
fn until_finish(schedule: Schedule, task: Size, work: Work, since: Time) -> List<Stretch> {
  proved require task < schedule.project.tasks.size and schedule.project.tasks[task].work == work
  proved require schedule.placements[task] is some(placed)
    and placed.ready.at <= since <= placed.start
  claim schedule.placements[task] is some(placed) and has_no_holes(result, since, placed.finish)
  claim every stretch in result { is_true(schedule, task, stretch) }

  calendar = schedule.project.people[work.person].calendar
  found = runs(schedule, task, work, calendar.worked_before(since))
  of_runs(schedule, task, work, found, since, schedule.placement(task).finish)
}

// Puts runs on the clock, with the person's time off around them. They have to take up all the
// working minutes from `from` up to `to`.
pub fn of_runs(
  schedule: Schedule,
  task: Size,
  work: Work,
  found: [Run],
  from: Time,
  to: Time,
) -> List<Stretch> {
  proved require task < schedule.project.tasks.size and schedule.project.tasks[task].work == work
  proved require schedule.placements[task] is some(placed)
    and placed.ready.at <= from <= to
    and are_true(schedule, work, placed, found)

  spec stated = schedule.project.people[work.person].calendar.stated

  proved require runs_lead(found, stated.minutes_before(from), stated.minutes_before(to))
  claim has_no_holes(result, from, to)
  claim every stretch in result { is_true(schedule, task, stretch) }

  calendar = schedule.project.people[work.person].calendar
  spec placement = schedule.placement(task)
  var stretches = List<Stretch>(), now = from
  for position, Run { span, activity } in found {
    invariant has_no_holes(stretches, from, now)
    invariant placement.ready.at <= now
      and every stretch in stretches { is_true(schedule, task, stretch) }

    invariant if position == 0 {
      now == from
    } else {
      stated.is_working(now - 1) and stated.minutes_before(now) == found[position - 1].span.to
    }

    prove stated.minutes_before(now) == span.from
    (begins, ends) = on_the_clock(calendar, span)
    add_unless_empty(edit stretches, now, begins, :off_hours)
    now = ends
    prove is_true_of_minutes(schedule, work, placement, span.from, span.to, activity)
    prove if activity is :busy(tasks) {
      tasks.last() is some(ahead) and finishes_at(schedule, ahead, now)
    } by {
      if activity is :busy(tasks)
          and tasks.last() is some(ahead)
          and schedule.placements[ahead] is some(other) {
        same_end(stated, now, other.finish)
      }
    }

    stretches.push(Stretch { from: begins, to: ends, activity })
  }

  add_unless_empty(edit stretches, now, to, :off_hours)
  stretches
}

// Returns when the first of these working minutes begins, and when the last one ends.
pub fn on_the_clock(calendar: Calendar, span: Span) -> (Time, Time) {
  proved require span.from >= 0
  claim calendar.stated.is_working(result.0)
    and calendar.stated.minutes_before(result.0) == span.from
  claim calendar.stated.is_working(result.1 - 1)
    and calendar.stated.minutes_before(result.1) == span.to

  (some(first), some(last)) = (calendar.time_of(span.from), calendar.time_of(span.to - 1)) else {
    panic("a placed task is within its calendar")
  }

  proof minute_step(calendar.stated, last)
  (first, last + 1)
}

// A stretch, in the person's working minutes.
pub data Run { span: Span, activity: Activity }

pub spec fn are_true(schedule: Schedule, work: Work, placed: Placement, found: [Run]) -> Bool {
  every run in found {
    is_true_of_minutes(schedule, work, placed, run.span.from, run.span.to, run.activity)
  }
}

// Says what the person's working time went to, from this minute until the task finished.
pub fn runs(schedule: Schedule, task: Size, work: Work, earliest: Int) -> List<Run> {
  proved require task < schedule.project.tasks.size and schedule.project.tasks[task].work == work
  proved require schedule.placements[task] is some(placed)
    and first_minute(schedule, work, placed) <= earliest <= placed.pieces[0].from
  claim schedule.placements[task] is some(placed)
    and result.size > 0
    and runs_lead(result, earliest, end_minute(placed))
  claim schedule.placements[task] is some(placed) and are_true(schedule, work, placed, result)

  placement = schedule.placement(task)
  agenda = schedule.agendas[work.person]
  end = placement.pieces[placement.pieces.size - 1].to
  var found = List<Run>(), minute = earliest
  spec bookings = agenda.bookings
  first = agenda.first_after(minute)
  last = agenda.first_after(end)
  for position in first..last {
    invariant runs_lead(found, earliest, minute)
    invariant minute == earliest or (position > first and minute <= bookings[position - 1].span.to)
    invariant if position == last {
      minute == end and found.size > 0 and found[found.size - 1].activity is :working(_)
    }

    // Every booking so far that isn't a later task's is accounted for, so a gap really was free.
    invariant every i in 0..position {
      bookings[i].span.to <= minute
        or not went_before(schedule.placements, bookings[i].task, placement.turn + 1)
    }

    invariant every run in found { is_sound(schedule, work, placement, run) }
    invariant has_whole_queues(found)

    booking = agenda.bookings[position]

    // A task that was placed later only took time that this one couldn't use, so it's not to blame.
    other = schedule.placement(booking.task)
    if other.turn > placement.turn { continue }

    if minute < booking.span.from {
      gap = Span { from: minute, to: booking.span.from }
      length: Minutes = gap.to - gap.from
      proof gap_is_too_short(schedule, task, work, placement, position, minute, length)
      found.push(Run { span: gap, activity: :too_short(length, booking.task) })
    }

    span = Span { from: max(minute, booking.span.from), to: booking.span.to }
    if booking.task == task {
      found.push(Run { span, activity: :working(span.to - span.from) })
    } else {
      spec before = found
      add_busy(edit found, span, booking.task, other)
      spec queue = found[found.size - 1]
      proof queue_grows(
        schedule,
        work,
        placement,
        queue.span.from,
        span.from,
        last_queue(before),
        position,
        last_queue(found),
      )
    }

    minute = span.to
  }

  prove every i in 0..found.size {
    is_true_of_minutes(
      schedule,
      work,
      placement,
      found[i].span.from,
      found[i].span.to,
      found[i].activity,
    )
  } by {
    if found[i].activity is :busy(tasks) {
      queue_ends(schedule, task, work, placement, found[i], tasks, found[i + 1])
    }
  }

  found
}

// Bookings that follow each other make one run. A split task has no free time between its
// pieces, so its last piece is in the same run, and it's named just once, there.
fn add_busy(edit found: List<Run>, span: Span, task: Size, placement: Placement) {
  proved require placement.pieces.size > 0
  spec before = old found
  spec is_extending = before.size > 0 and before[before.size - 1].activity is :busy(_)
  claim found.size == before.size + if is_extending { 0 } else { 1 }
  claim every i in 0..found.size - 1 { found[i] == before[i] }
  claim found[found.size - 1].activity is :busy(_) and found[found.size - 1].span.to == span.to
  claim found[found.size - 1].span.from
    == if is_extending { before[before.size - 1].span.from } else { span.from }
  claim last_queue(found)
    == last_queue(before) + if span.to == end_minute(placement) { [task] } else { [] }

  if found.last()?.activity is not some(:busy(_)) { found.push(Run { span, activity: :busy([]) }) }
  edit run = found[found.size - 1]
  run.span.to = span.to
  is_last_piece = span.to == placement.pieces[placement.pieces.size - 1].to
  if is_last_piece and edit run.activity is :busy(tasks) { tasks.push(task) }
}
