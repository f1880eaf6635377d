// Accounts for every minute from the start of the project to the finish of one task.
part proofs/timeline

import ./agenda { Span }
import ./calendar { Stated, minute_step, minutes_in_order }
import ./clock { Minutes, Time }
import ./project { Work }
import ./schedule { Placement, Schedule }

// It includes `from` and stops short of `to`.
pub data Stretch { from: Time, to: Time, activity: Activity } where from < to

pub type Activity =
  | prerequisite(Size)  // This task isn't finished, and it's the one that lets go last.
  | lag(Size)  // This prerequisite is finished, but the lag after it isn't over.
  | not_before  // The task's own earliest date hasn't come.
  | off_hours  // The person's calendar has no working time.
  | busy(List<Size>)  // The person works on these tasks, and finishes them in this order.
  | too_short(gap: Minutes, next: Size)  // The task doesn't fit before `next`, and can't be split.
  | working(Minutes)

// Whether the stretches lead from one time to another, each beginning where the one before it ends.
pub spec fn has_no_holes(stretches: [Stretch], from: Int, to: Int) -> Bool {
  if stretches.size == 0 { return from == to }
  stretches[0].from == from
    and stretches[stretches.size - 1].to == to
    and every i in 1..stretches.size { stretches[i - 1].to == stretches[i].from }
}

pub fn of_task(schedule: Schedule, task: Size) -> List<Stretch> {
  claim schedule.placements[task] is some(placed)
    and has_no_holes(result, schedule.project.start, placed.finish)

  var stretches = until_ready(schedule, task)
  if schedule.project.tasks[task].work is some(work) {
    stretches.append(once_ready(schedule, task, work))
  }

  stretches
}

fn add_unless_empty(edit stretches: List<Stretch>, from: Time, to: Time, take activity: Activity) {
  if from != to { stretches.push(Stretch { from, to, activity }) }
}

fn until_ready(schedule: Schedule, task: Size) -> List<Stretch> {
  claim schedule.placements[task] is some(placed)
    and has_no_holes(result, schedule.project.start, placed.ready.at)

  start = schedule.project.start
  ready = schedule.placement(task).ready
  var stretches = List<Stretch>()
  match ready.hold {
    :project_start => {}
    :not_before => add_unless_empty(edit stretches, start, ready.at, :not_before)
    :prerequisite(before) => {
      finish = schedule.placement(before.task).finish
      add_unless_empty(edit stretches, start, finish, :prerequisite(before.task))
      add_unless_empty(edit stretches, finish, ready.at, :lag(before.task))
    }
  }

  stretches
}

fn once_ready(schedule: Schedule, task: Size, work: Work) -> List<Stretch> {
  proved require task < schedule.project.tasks.size and schedule.project.tasks[task].work == work
  claim schedule.placements[task] is some(placed)
    and has_no_holes(result, placed.ready.at, placed.finish)

  calendar = schedule.project.people[work.person].calendar
  placement = schedule.placement(task)
  all_runs = runs(schedule, task, work)
  var stretches = List<Stretch>(), now: Time = placement.ready.at
  for position, Run { span, activity } in all_runs {
    invariant has_no_holes(stretches, placement.ready.at, now)
    invariant if position == 0 {
      now == placement.ready.at
    } else {
      calendar.stated.is_working(now - 1)
        and calendar.stated.minutes_before(now) == all_runs[position - 1].span.to
    }

    prove calendar.stated.minutes_before(now) == span.from
    (some(from), some(last)) = (calendar.time_of(span.from), calendar.time_of(span.to - 1)) else {
      panic("a placed task is within its calendar")
    }

    proof minute_step(calendar.stated, last)
    add_unless_empty(edit stretches, now, from, :off_hours)
    now = last + 1
    stretches.push(Stretch { from, to: now, activity })
  }

  proof same_end(calendar.stated, now, placement.finish)
  stretches
}

// A stretch, in the person's working minutes.
type Run { span: Span, activity: Activity }

// Says what the person's working time went to, from when the task was ready until it finished.
fn runs(schedule: Schedule, task: Size, work: Work) -> List<Run> {
  proved require task < schedule.project.tasks.size and schedule.project.tasks[task].work == work
  claim schedule.placements[task] is some(placed)
    and result.size > 0
    and runs_lead(result, first_minute(schedule, work, placed), end_minute(placed))

  placement = schedule.placement(task)
  agenda = schedule.agendas[work.person]
  end = placement.pieces[placement.pieces.size - 1].to
  var found = List<Run>()
  var minute = schedule.project.people[work.person].calendar.worked_before(placement.ready.at)
  spec earliest = minute
  spec bookings = agenda.bookings
  first = agenda.first_after(minute)
  last = agenda.first_after(end)
  prove first < last and bookings[last - 1].task == task and bookings[last - 1].span.to == end
  for position in first..last {
    invariant runs_lead(found, earliest, minute)
    invariant minute == earliest or (position > first and minute <= bookings[position - 1].span.to)
    invariant if position == last { minute == end }

    booking = agenda.bookings[position]

    // A task that was placed later only took time that this one couldn't use, so it's not to blame.
    other = schedule.placement(booking.task)
    if other.turn > placement.turn { continue }

    if minute < booking.span.from {
      gap = Span { from: minute, to: booking.span.from }
      found.push(Run { span: gap, activity: :too_short(gap.to - gap.from, booking.task) })
    }

    span = Span { from: max(minute, booking.span.from), to: booking.span.to }
    if booking.task == task {
      found.push(Run { span, activity: :working(span.to - span.from) })
    } else {
      add_busy(edit found, span, booking.task, other)
    }

    minute = span.to
  }

  found
}

// Joins bookings that follow each other into one run. A split task has no free time between its
// pieces, so its last piece is in the same run, and it's named just once, there.
fn add_busy(edit found: List<Run>, span: Span, task: Size, placement: Placement) {
  if found.last()?.activity is not some(:busy(_)) { found.push(Run { span, activity: :busy([]) }) }
  edit run = found[found.size - 1]
  run.span.to = span.to
  is_last_piece = span.to == placement.pieces[placement.pieces.size - 1].to
  if is_last_piece and edit run.activity is :busy(tasks) { tasks.push(task) }
}
