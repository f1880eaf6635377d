// Terms and lemmas for the proofs in runs.stet.
part of runs

// A run that's being built. Until its end is known, a busy one may have a piece of a task that it
// doesn't name yet.
spec fn is_sound(schedule: Schedule, work: Work, placed: Placement, run: Run) -> Bool {
  if run.activity is :busy(tasks) {
    is_queue(schedule, work, placed, run.span.from, run.span.to, tasks)
  } else {
    run.activity is :too_short(_, _) | :working(_)
      and is_true_of_minutes(schedule, work, placed, run.span.from, run.span.to, run.activity)
  }
}

// Every minute went to a task that's ahead, and the ones that finish here are named.
spec fn is_queue(
  schedule: Schedule,
  work: Work,
  placed: Placement,
  from: Int,
  to: Int,
  tasks: [Size],
) -> Bool {
  opaque
  agenda = schedule.agendas.get(work.person) else return false
  (every minute in from..to {
    was_taken(agenda, schedule.placements, placed.turn, minute, minute + 1)
  })
    and (every other in tasks {
      is_ahead(schedule, work, placed, other) and from < end_of(schedule, other) <= to
    })
    and every booking in agenda.bookings {
      if from < booking.span.to <= to and booking.span.to == end_of(schedule, booking.task) {
        tasks.has(booking.task) and if booking.span.to == to { tasks.last() == booking.task }
      }
    }
}

// A queue of tasks is never cut into two runs.
spec fn has_whole_queues(runs: [Run]) -> Bool {
  every i in 1..runs.size {
    runs[i - 1].activity is not :busy(_) or runs[i].activity is not :busy(_)
  }
}

spec fn last_queue(runs: [Run]) -> [Size] {
  if runs.size > 0 and runs[runs.size - 1].activity is :busy(tasks) { tasks } else { [] }
}

proof fn gap_is_too_short(
  schedule: Schedule,
  task: Size,
  work: Work,
  placed: Placement,
  position: Int,
  minute: Int,
  gap: Minutes,
) {
  require task < schedule.placements.size
    and schedule.placements[task] == placed
    and schedule.project.tasks[task].work == work

  spec bookings = schedule.agendas[work.person].bookings

  require 0 <= position < bookings.size

  spec next = bookings[position]

  require first_minute(schedule, work, placed) <= minute < next.span.from
    and next.span.to <= end_minute(placed)
  require went_before(schedule.placements, next.task, placed.turn + 1)
  require every i in 0..position {
    bookings[i].span.to <= minute
      or not went_before(schedule.placements, bookings[i].task, placed.turn + 1)
  }

  require gap == next.span.from - minute

  claim is_true_of_minutes(
    schedule,
    work,
    placed,
    minute,
    next.span.from,
    :too_short(gap, next.task),
  )

  agenda = schedule.agendas[work.person]

  // The task skipped a free minute, which it does only if it can't be split and doesn't fit there.
  prove not was_taken(agenda, schedule.placements, placed.turn, minute, minute + 1)
  prove not covers(placed.pieces, minute)
  prove minute < placed.pieces[0].from
  prove was_taken(agenda, schedule.placements, placed.turn, minute, minute + work.effort)
}

proof fn queue_grows(
  schedule: Schedule,
  work: Work,
  placed: Placement,
  from: Int,
  at: Int,
  named: [Size],
  position: Int,
  now_named: [Size],
) {
  require work.person < schedule.agendas.size

  spec bookings = schedule.agendas[work.person].bookings

  require 0 <= position < bookings.size

  spec next = bookings[position]

  require from <= at
    and next.span.from <= at < next.span.to
    and went_before(schedule.placements, next.task, placed.turn)
  require (from == at and named.size == 0) or is_queue(schedule, work, placed, from, at, named)
  require now_named
    == named + if next.span.to == end_of(schedule, next.task) { [next.task] } else { [] }

  claim is_queue(schedule, work, placed, from, next.span.to, now_named)
}

// A queue that's followed by something else names every task in it, as a split task's pieces have
// only tasks that are further ahead between them.
proof fn queue_ends(
  schedule: Schedule,
  task: Size,
  work: Work,
  placed: Placement,
  run: Run,
  tasks: [Size],
  next: Run,
) {
  require task < schedule.placements.size
    and schedule.placements[task] == placed
    and schedule.project.tasks[task].work == work

  spec span = run.span

  require run.activity is :busy(named) and named == tasks
  require is_queue(schedule, work, placed, span.from, span.to, tasks)
  require next.span.from == span.to
    and next.activity is not :busy(_)
    and is_sound(schedule, work, placed, next)

  claim is_true_of_minutes(schedule, work, placed, span.from, span.to, run.activity)

  agenda = schedule.agendas[work.person]

  // The minute after the queue is in a gap or is the task's own, so no task ahead runs through it.
  prove not was_taken(agenda, schedule.placements, placed.turn, span.to, span.to + 1)
  prove every booking in agenda.bookings {
    if went_before(schedule.placements, booking.task, placed.turn)
        and booking.span.from < span.to
        and span.from < booking.span.to {
      tasks.has(booking.task)
        and if booking.span.to >= span.to {
          tasks.last() == booking.task and end_of(schedule, booking.task) == span.to
        }
    }
  } by {
    ends_by_free_minute(schedule, work.person, booking, placed.turn, span.to)
  }
}

// A task that began before a minute which was still free after its turn is over by that minute.
proof fn ends_by_free_minute(
  schedule: Schedule,
  person: Size,
  booking: Booking,
  turn: Int,
  free: Int,
) {
  require person < schedule.agendas.size

  spec agenda = schedule.agendas[person]

  require agenda.bookings.has(booking) and went_before(schedule.placements, booking.task, turn)
  require booking.span.from < free
    and not was_taken(agenda, schedule.placements, turn, free, free + 1)

  spec end = end_of(schedule, booking.task)
  claim booking.span.to <= end <= free
  claim any last in agenda.bookings { last.task == booking.task and last.span.to == end }

  if schedule.placements[booking.task] is some(other) { prove not covers(other.pieces, free) }
}

// A minute that a task got wasn't taken by one that went before it.
pub proof fn own_minute(
  schedule: Schedule,
  task: Size,
  work: Work,
  placed: Placement,
  minute: Int,
) {
  require task < schedule.placements.size
    and schedule.placements[task] == placed
    and schedule.project.tasks[task].work == work
  claim if covers(placed.pieces, minute) {
    every booking in schedule.agendas[work.person].bookings {
      if booking.span.from <= minute < booking.span.to { booking.task == task }
    }
  }
}
