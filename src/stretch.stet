// A stretch of time with one cause, and what it takes for that cause to be true. The claims about
// timelines and chains are stated in these terms.
import ./clock { Minutes, Time }
import ./project { Prerequisite, Work }
import ./schedule { Placement, Schedule, was_taken, went_before }

// It includes `from` and stops short of `to`.
pub data Stretch { from: Time, to: Time, activity: Activity } where from < to

pub type Activity =
  | prerequisite(Size)  // This task isn't finished, and it's the one that lets go last.
  | lag(Prerequisite)  // This prerequisite is finished, but the lag after it isn't over.
  | not_before  // The task's own earliest date hasn't come.
  | off_hours  // The person's calendar has no working time.
  | busy(List<Size>)  // The person works on these tasks, and finishes them in this order.
  | too_short(gap: Minutes, next: Size)  // The task doesn't fit before `next`, and can't be split.
  | working(Minutes)

// Whether the stretches lead from one time to another, each beginning where the one before it ends.
pub spec fn has_no_holes(stretches: [Stretch], from: Int, to: Int) -> Bool {
  if stretches.size == 0 { return from == to }
  stretches[0].from == from
    and stretches[stretches.size - 1].to == to
    and every i in 1..stretches.size { stretches[i - 1].to == stretches[i].from }
}

// Whether what a stretch says of a task is so.
pub spec fn is_true(schedule: Schedule, task: Size, stretch: Stretch) -> Bool {
  some(some(placed)) = schedule.placements.get(task) else return false
  match stretch.activity {
    :prerequisite(before) =>
      lets_go_last(schedule, task, before) and finishes_at(schedule, before, stretch.to)
    :lag(before) => lets_go_last(schedule, task, before.task)
      and finishes_at(schedule, before.task, stretch.to - before.lag)
      and stretch.from == max(stretch.to - before.lag, schedule.project.now())
      and stretch.to == placed.ready.at
    :not_before =>
      schedule.project.tasks[task].not_before == stretch.to and stretch.to == placed.ready.at
    :off_hours | :busy(_) | :too_short(_, _) | :working(_) => {
      work = schedule.project.tasks[task].work else return false
      stated = schedule.project.people[work.person].calendar.stated
      from = stated.minutes_before(stretch.from)
      to = stated.minutes_before(stretch.to)
      placed.ready.at <= stretch.from
        and is_true_of_minutes(schedule, work, placed, from, to, stretch.activity)
        and if stretch.activity is :busy(tasks) {
          tasks.last() is some(last) and finishes_at(schedule, last, stretch.to)
        }
    }
  }
}

pub spec fn finishes_at(schedule: Schedule, task: Size, at: Int) -> Bool {
  schedule.placements.get(task) is some(some(placed)) and placed.finish == at
}

// Whether `before` is a stated prerequisite, whose lag ends just as the task is ready.
pub spec fn lets_go_last(schedule: Schedule, task: Size, before: Size) -> Bool {
  schedule.placements.get(task) is some(some(placed))
    and went_before(schedule.placements, before, placed.turn)
    and any stated in schedule.project.tasks[task].prerequisites {
      stated.task == before and finishes_at(schedule, before, placed.ready.at - stated.lag)
    }
}

// Whether an activity is true of the person's working minutes from `from` up to `to`.
pub spec fn is_true_of_minutes(
  schedule: Schedule,
  work: Work,
  placed: Placement,
  from: Int,
  to: Int,
  activity: Activity,
) -> Bool {
  opaque
  agenda = schedule.agendas.get(work.person) else return false
  match activity {
    :prerequisite(_) | :lag(_) | :not_before => false
    :off_hours => from == to
    :working(minutes) => minutes == to - from
      and any piece in placed.pieces { piece.from == from and piece.to == to }

    // Every minute went to a task that's named, and each of those took some of them.
    :busy(tasks) => (every minute in from..to {
      any booking in agenda.bookings {
        tasks.has(booking.task) and booking.span.from <= minute < booking.span.to
      }
    })
      and (every other in tasks {
        is_ahead(schedule, work, placed, other) and from < end_of(schedule, other) <= to
      })
      and tasks.last() is some(last)
      and end_of(schedule, last) == to

    :too_short(gap, next) => not work.is_interruptible
      and gap == to - from
      and gap < work.effort
      and not was_taken(agenda, schedule.placements, placed.turn, from, to)
      and (every piece in placed.pieces { to < piece.from })
      and is_ahead(schedule, work, placed, next)
      and any booking in agenda.bookings { booking.task == next and booking.span.from == to }
  }
}

// Whether the other task is the same person's, and had its pick of their time first. One that only
// filled a gap afterward isn't.
pub spec fn is_ahead(schedule: Schedule, work: Work, placed: Placement, other: Size) -> Bool {
  went_before(schedule.placements, other, placed.turn)
    and schedule.project.tasks[other].work?.person == work.person
}

// The working minute after a task's last.
pub spec fn end_minute(placement: Placement) -> Int { placement.pieces.last()?.to else 0 }

pub spec fn end_of(schedule: Schedule, task: Size) -> Int {
  if schedule.placements.get(task) is some(some(placed)) { end_minute(placed) } else { 0 }
}
