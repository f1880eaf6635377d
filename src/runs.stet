// Finds what a person's working time went to while one of their tasks was ready but not finished.
part proofs/runs

import ./agenda { Booking, Span, covers }
import ./clock { Minutes }
import ./project { Work }
import ./schedule { Placement, Schedule, was_taken, went_before }
import ./stretch { Activity, end_minute, end_of, is_ahead, is_true_of_minutes }

// A stretch, in the person's working minutes.
pub data Run { span: Span, activity: Activity }

// The first working minute in which a task is ready.
pub spec fn first_minute(schedule: Schedule, work: Work, placement: Placement) -> Int {
  if work.person >= schedule.project.people.size { return 0 }
  schedule.project.people[work.person].calendar.stated.minutes_before(placement.ready.at)
}

pub spec fn runs_lead(runs: [Run], from: Int, to: Int) -> Bool {
  if runs.size == 0 { return from == to }
  runs[0].span.from == from
    and runs[runs.size - 1].span.to == to
    and every i in 1..runs.size { runs[i - 1].span.to == runs[i].span.from }
}

pub spec fn are_true(schedule: Schedule, work: Work, placed: Placement, found: [Run]) -> Bool {
  every run in found {
    is_true_of_minutes(schedule, work, placed, run.span.from, run.span.to, run.activity)
  }
}

// Says what the person's working time went to, from this minute until the task finished.
pub fn since(schedule: Schedule, task: Size, work: Work, earliest: Int) -> List<Run> {
  proved require task < schedule.project.tasks.size and schedule.project.tasks[task].work == work
  proved require schedule.placements[task] is some(placed)
    and first_minute(schedule, work, placed) <= earliest <= placed.pieces[0].from
  claim schedule.placements[task] is some(placed)
    and result.size > 0
    and runs_lead(result, earliest, end_minute(placed))
  claim schedule.placements[task] is some(placed) and are_true(schedule, work, placed, result)

  placement = schedule.placement(task)
  agenda = schedule.agendas[work.person]
  end = placement.pieces[placement.pieces.size - 1].to
  var found = List<Run>(), minute = earliest
  spec bookings = agenda.bookings
  first = agenda.first_after(minute)
  last = agenda.first_after(end)
  for position in first..last {
    invariant runs_lead(found, earliest, minute)
    invariant minute == earliest or (position > first and minute <= bookings[position - 1].span.to)
    invariant if position == last {
      minute == end and found.size > 0 and found[found.size - 1].activity is :working(_)
    }

    // Every booking so far that isn't a later task's is accounted for, so a gap really was free.
    invariant every i in 0..position {
      bookings[i].span.to <= minute
        or not went_before(schedule.placements, bookings[i].task, placement.turn + 1)
    }

    invariant every run in found { is_sound(schedule, work, placement, run) }
    invariant has_whole_queues(found)

    booking = agenda.bookings[position]

    // A task that was placed later only took time that this one couldn't use, so it's not to blame.
    other = schedule.placement(booking.task)
    if other.turn > placement.turn { continue }

    if minute < booking.span.from {
      gap = Span { from: minute, to: booking.span.from }
      length: Minutes = gap.to - gap.from
      proof gap_is_too_short(schedule, task, work, placement, position, minute, length)
      found.push(Run { span: gap, activity: :too_short(length, booking.task) })
    }

    span = Span { from: max(minute, booking.span.from), to: booking.span.to }
    if booking.task == task {
      found.push(Run { span, activity: :working(span.to - span.from) })
    } else {
      spec before = found
      add_busy(edit found, span, booking.task, other)
      spec queue = found[found.size - 1]
      proof queue_grows(
        schedule,
        work,
        placement,
        queue.span.from,
        span.from,
        last_queue(before),
        position,
        last_queue(found),
      )
    }

    minute = span.to
  }

  prove every i in 0..found.size {
    is_true_of_minutes(
      schedule,
      work,
      placement,
      found[i].span.from,
      found[i].span.to,
      found[i].activity,
    )
  } by {
    if found[i].activity is :busy(tasks) {
      queue_ends(schedule, task, work, placement, found[i], tasks, found[i + 1])
    }
  }

  found
}

// Bookings that follow each other make one run. A split task has no free time between its
// pieces, so its last piece is in the same run, and it's named just once, there.
fn add_busy(edit found: List<Run>, span: Span, task: Size, placement: Placement) {
  proved require placement.pieces.size > 0
  spec before = old found
  spec is_extending = before.size > 0 and before[before.size - 1].activity is :busy(_)
  claim found.size == before.size + if is_extending { 0 } else { 1 }
  claim every i in 0..found.size - 1 { found[i] == before[i] }
  claim found[found.size - 1].activity is :busy(_) and found[found.size - 1].span.to == span.to
  claim found[found.size - 1].span.from
    == if is_extending { before[before.size - 1].span.from } else { span.from }
  claim last_queue(found)
    == last_queue(before) + if span.to == end_minute(placement) { [task] } else { [] }

  if found.last()?.activity is not some(:busy(_)) { found.push(Run { span, activity: :busy([]) }) }
  edit run = found[found.size - 1]
  run.span.to = span.to
  is_last_piece = span.to == placement.pieces[placement.pieces.size - 1].to
  if is_last_piece and edit run.activity is :busy(tasks) { tasks.push(task) }
}
