// Accounts for every minute from today, or else the start of the project, to one task's finish.
part proofs/timeline

import ./agenda { Span, covers }
import ./calendar { Calendar, Stated, minute_step, minutes_in_order }
import ./clock { Time }
import ./project { Work }
import ./runs { Run, are_true, own_minute, runs_lead }
import ./schedule { Placement, Schedule, was_taken }
import ./stretch { Activity, Stretch, finishes_at, has_no_holes, is_true, is_true_of_minutes }

pub fn of_task(schedule: Schedule, task: Size) -> List<Stretch> {
  require task < schedule.project.tasks.size and not schedule.is_done(task)
  claim schedule.placements[task] is some(placed)
    and has_no_holes(result, schedule.project.now(), placed.finish)
  claim every stretch in result { is_true(schedule, task, stretch) }

  var stretches = until_ready(schedule, task)
  if schedule.project.tasks[task].work is some(work) {
    ready = schedule.placement(task).ready.at
    stretches.append(until_finish(schedule, task, work, ready))
  }

  stretches
}

// If a task waited for its person before its start, returns its timeline from the last minute of
// that wait, and otherwise all of it. Each link of a chain may have waited for all those before it,
// so going through every wait would take long.
pub fn since_last_wait(schedule: Schedule, task: Size) -> List<Stretch> {
  require task < schedule.project.tasks.size and not schedule.is_done(task)
  claim schedule.placements[task] is some(placed)
    and (has_no_holes(result, schedule.project.now(), placed.finish)
      or (result.size > 0
        and result[0].activity is :busy(_)
        and result[0].to <= placed.start
        and has_no_holes(result, result[0].from, placed.finish)))
  claim every stretch in result { is_true(schedule, task, stretch) }

  work = schedule.project.tasks[task].work else return of_task(schedule, task)
  calendar = schedule.project.people[work.person].calendar
  placement = schedule.placement(task)
  minute = placement.pieces[0].from - 1
  if minute < calendar.worked_before(placement.ready.at) { return of_task(schedule, task) }
  since =
    calendar.time_of(minute, placement.ready.at) else panic("a placed task is within its calendar")
  stretches = until_finish(schedule, task, work, since)
  proof waits_before_start(schedule, task, work, placement, stretches[0])
  stretches
}

fn add_unless_empty(edit stretches: List<Stretch>, from: Time, to: Time, take activity: Activity) {
  if from != to { stretches.push(Stretch { from, to, activity }) }
}

pub fn until_ready(schedule: Schedule, task: Size) -> List<Stretch> {
  proved require not schedule.is_done(task)
  claim schedule.placements[task] is some(placed)
    and has_no_holes(result, schedule.project.now(), placed.ready.at)
  claim every stretch in result { is_true(schedule, task, stretch) }

  now = schedule.project.now()
  ready = schedule.placement(task).ready
  var stretches = List<Stretch>()
  match ready.hold {
    :project_start | :today => {}
    :not_before => add_unless_empty(edit stretches, now, ready.at, :not_before)
    :prerequisite(before) => {
      // If the prerequisite is done, all that's left to wait for is the rest of its lag.
      lag_from = max(schedule.placement(before.task).finish, now)
      add_unless_empty(edit stretches, now, lag_from, :prerequisite(before.task))
      add_unless_empty(edit stretches, lag_from, ready.at, :lag(before))
    }
  }

  stretches
}

// `since` may be any time from when the task is ready to when it starts.
fn until_finish(schedule: Schedule, task: Size, work: Work, since: Time) -> List<Stretch> {
  proved require task < schedule.project.tasks.size and schedule.project.tasks[task].work == work
  proved require schedule.placements[task] is some(placed)
    and placed.ready.at <= since <= placed.start
  claim schedule.placements[task] is some(placed) and has_no_holes(result, since, placed.finish)
  claim every stretch in result { is_true(schedule, task, stretch) }

  calendar = schedule.project.people[work.person].calendar
  found = runs.since(schedule, task, work, calendar.worked_before(since))
  of_runs(schedule, task, work, found, since, schedule.placement(task).finish)
}

// Puts runs on the clock, with the person's time off around them. They have to take up all the
// working minutes from `from` up to `to`.
pub fn of_runs(
  schedule: Schedule,
  task: Size,
  work: Work,
  found: [Run],
  from: Time,
  to: Time,
) -> List<Stretch> {
  proved require task < schedule.project.tasks.size and schedule.project.tasks[task].work == work
  proved require schedule.placements[task] is some(placed)
    and placed.ready.at <= from <= to
    and are_true(schedule, work, placed, found)

  spec stated = schedule.project.people[work.person].calendar.stated

  proved require runs_lead(found, stated.minutes_before(from), stated.minutes_before(to))
  claim has_no_holes(result, from, to)
  claim every stretch in result { is_true(schedule, task, stretch) }

  calendar = schedule.project.people[work.person].calendar
  spec placement = schedule.placement(task)
  var stretches = List<Stretch>(), now = from
  for position, Run { span, activity } in found {
    invariant has_no_holes(stretches, from, now)
    invariant placement.ready.at <= now
      and every stretch in stretches { is_true(schedule, task, stretch) }

    invariant if position == 0 {
      now == from
    } else {
      stated.is_working(now - 1) and stated.minutes_before(now) == found[position - 1].span.to
    }

    prove stated.minutes_before(now) == span.from
    (begins, ends) = on_the_clock(calendar, span)
    add_unless_empty(edit stretches, now, begins, :off_hours)
    now = ends
    prove is_true_of_minutes(schedule, work, placement, span.from, span.to, activity)
    prove if activity is :busy(tasks) {
      tasks.last() is some(ahead) and finishes_at(schedule, ahead, now)
    } by {
      if activity is :busy(tasks)
          and tasks.last() is some(ahead)
          and schedule.placements[ahead] is some(other) {
        same_end(stated, now, other.finish)
      }
    }

    stretches.push(Stretch { from: begins, to: ends, activity })
  }

  add_unless_empty(edit stretches, now, to, :off_hours)
  stretches
}

// Returns when the first of these working minutes begins, and when the last one ends.
pub fn on_the_clock(calendar: Calendar, span: Span) -> (Time, Time) {
  proved require span.from >= 0
  claim calendar.stated.is_working(result.0)
    and calendar.stated.minutes_before(result.0) == span.from
  claim calendar.stated.is_working(result.1 - 1)
    and calendar.stated.minutes_before(result.1) == span.to

  (some(first), some(last)) = (calendar.time_of(span.from), calendar.time_of(span.to - 1)) else {
    panic("a placed task is within its calendar")
  }

  (first, last + 1)
}
