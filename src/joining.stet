// Keeps a task's entry in the list of delays short, by joining its waits for its person when there
// are many. The chain is never shortened, so it uses the plain timeline.
part proofs/joining

import ./agenda { Span, covers }
import ./calendar { minutes_in_order }
import ./clock { Minutes, Time }
import ./project { Work }
import ./runs { Run, are_true, first_minute, own_minute, runs_lead }
import ./schedule { Placement, Schedule, was_taken }
import ./stretch {
  Stretch, end_minute, end_of, finishes_at, has_no_holes, is_ahead, is_true, is_true_of_minutes,
}
import ./timeline { same_end }

// Listing each wait of a task that has to get past hundreds of appointments would bury the report.
const max_waits = 5

// All of a task's waits for its person, from the first, or the gap before it, to the last. It
// includes `from` and stops short of `to`.
pub data JoinedWaits {
  from: Time,
  to: Time,
  ahead: List<Size>,  // The tasks that the person works on, in the order that they finish.
  worked: Minutes,    // The work that the waiting task gets in between.
} where from < to

// A task's timeline, as the list of delays gives it.
pub type Entry =
  | plain(List<Stretch>)
  | joined(before: List<Stretch>, waits: JoinedWaits, after: List<Stretch>)

// Whether an entry accounts for every minute until the task's finish, and all that it says is so.
spec fn is_true_entry(schedule: Schedule, task: Size, entry: Entry) -> Bool {
  some(some(placed)) = schedule.placements.get(task) else return false
  now = schedule.project.now()
  match entry {
    :plain(stretches) => accounts_for(schedule, task, stretches, now, placed.finish)
    :joined(before, waits, after) => accounts_for(schedule, task, before, now, waits.from)
      and are_true_waits(schedule, task, waits)
      and accounts_for(schedule, task, after, waits.to, placed.finish)
  }
}

spec fn accounts_for(
  schedule: Schedule,
  task: Size,
  stretches: [Stretch],
  from: Int,
  to: Int,
) -> Bool {
  has_no_holes(stretches, from, to)
    and every stretch in stretches { is_true(schedule, task, stretch) }
}

// Whether what joined waits say of a task is so.
pub spec fn are_true_waits(schedule: Schedule, task: Size, waits: JoinedWaits) -> Bool {
  some(some(placed)) = schedule.placements.get(task) else return false
  work = schedule.project.tasks[task].work else return false
  stated = schedule.project.people[work.person].calendar.stated
  from = stated.minutes_before(waits.from)
  to = stated.minutes_before(waits.to)
  placed.ready.at <= waits.from
    and sums_up(schedule, work, placed, from, to, waits.ahead, waits.worked)
    and has_no_room(schedule, work, placed, from, to)
    and waits.ahead.last() is some(last)
    and end_of(schedule, last) == to
    and finishes_at(schedule, last, waits.to)
}

// Whether just these tasks took any of the minutes before the task had its pick, and it got this
// many of them itself.
pub spec fn sums_up(
  schedule: Schedule,
  work: Work,
  placed: Placement,
  from: Int,
  to: Int,
  tasks: [Size],
  worked: Int,
) -> Bool {
  opaque
  agenda = schedule.agendas.get(work.person) else return false
  (every minute in from..to {
    if was_taken(agenda, schedule.placements, placed.turn, minute, minute + 1) {
      any booking in agenda.bookings {
        tasks.has(booking.task) and booking.span.from <= minute < booking.span.to
      }
    }
  })
    and (every other in tasks {
      is_ahead(schedule, work, placed, other) and from < end_of(schedule, other) <= to
    })
    and worked == range_list(from, to).count(minute => covers(placed.pieces, minute))
}

// Whether a task that can be split got each of the minutes that was free at its turn, and one that
// can't would have fit at none of them.
pub spec fn has_no_room(
  schedule: Schedule,
  work: Work,
  placed: Placement,
  from: Int,
  to: Int,
) -> Bool {
  opaque
  agenda = schedule.agendas.get(work.person) else return false
  every minute in from..to {
    if work.is_interruptible {
      covers(placed.pieces, minute)
        or was_taken(agenda, schedule.placements, placed.turn, minute, minute + 1)
    } else {
      was_taken(agenda, schedule.placements, placed.turn, minute, minute + work.effort)
    }
  }
}

// Runs are joined before they're put on the clock, since doing that for each one would take long.
pub fn entry_of(schedule: Schedule, task: Size) -> Entry {
  require task < schedule.project.tasks.size and not schedule.is_done(task)
  claim is_true_entry(schedule, task, result)

  var stretches = timeline.until_ready(schedule, task)
  work = schedule.project.tasks[task].work else return :plain(stretches)
  placement = schedule.placement(task)
  (ready, finish) = (placement.ready.at, placement.finish)
  calendar = schedule.project.people[work.person].calendar
  found = runs.since(schedule, task, work, calendar.worked_before(ready))
  (first, last) = runs_to_join(found) else {
    stretches.append(timeline.of_runs(schedule, task, work, found, ready, finish))
    return :plain(stretches)
  }

  proof runs_in_order(found, 0, first)
  proof runs_in_order(found, last, found.size - 1)
  waits = join(schedule, task, work, found[first..last + 1])
  stretches.append(timeline.of_runs(schedule, task, work, found[..first], ready, waits.from))
  after = timeline.of_runs(schedule, task, work, found[last + 1..], waits.to, finish)
  :joined(stretches, waits, after)
}

// Returns the positions of the first and the last run to join, or none if there are few waits.
fn runs_to_join(found: [Run]) -> (Int, Int)? {
  claim if result is some((first, last)) {
    0 <= first <= last < found.size and found[last].activity is :busy(_)
  }

  if found.count(run => run.activity is :busy(_)) <= max_waits { return none }
  (some(first), some(last)) = (
    found.find_where(run => run.activity is not :working(_)),
    found.find_last_where(run => run.activity is :busy(_)),
  ) else panic("there are waits to join")

  (first, last)
}

fn join(schedule: Schedule, task: Size, work: Work, found: [Run]) -> JoinedWaits {
  proved require task < schedule.project.tasks.size and schedule.project.tasks[task].work == work
  proved require found.size > 0 and found[found.size - 1].activity is :busy(_)

  spec from = found[0].span.from
  spec to = found[found.size - 1].span.to

  proved require runs_lead(found, from, to)
  proved require schedule.placements[task] is some(placed)
    and are_true(schedule, work, placed, found)
    and first_minute(schedule, work, placed) <= from
    and to <= end_minute(placed)

  spec stated = schedule.project.people[work.person].calendar.stated

  claim are_true_waits(schedule, task, result)
  claim stated.minutes_before(result.from) == from and stated.minutes_before(result.to) == to
  claim stated.is_working(result.to - 1)

  spec placement = schedule.placement(task)
  var ahead = List<Size>(), worked: Minutes = 0
  for position, run in found {
    invariant sums_up(
      schedule,
      work,
      placement,
      from,
      if position == 0 { from } else { found[position - 1].span.to },
      ahead,
      worked,
    )
    invariant if position > 0 {
      from < found[position - 1].span.to
        and if found[position - 1].activity is :busy(tasks) { ahead.last() == tasks.last() }
    }

    spec (named, before) = (ahead, worked)
    if run.activity is :busy(tasks) { ahead.extend(tasks) }
    if run.activity is :working(minutes) { worked += minutes }
    proof sum_grows(schedule, task, work, placement, from, run, named, before, ahead, worked)
  }

  span = Span { from: found[0].span.from, to: found[found.size - 1].span.to }
  (begins, ends) = timeline.on_the_clock(schedule.project.people[work.person].calendar, span)
  proof minutes_in_order(stated, begins, placement.ready.at)
  proof no_room_before(schedule, task, work, placement, from, found[found.size - 1])
  prove ahead.last() is some(last) and finishes_at(schedule, last, ends) by {
    if ahead.last() is some(last) and schedule.placements[last] is some(other) {
      same_end(stated, ends, other.finish)
    }
  }

  JoinedWaits { from: begins, to: ends, ahead, worked }
}
