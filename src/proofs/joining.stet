// Lemmas for the claims in joining.stet.
part of joining

proof fn runs_in_order(runs: [Run], early: Int, late: Int) {
  require 0 <= early <= late < runs.size
  require every i in 1..runs.size { runs[i - 1].span.to == runs[i].span.from }
  claim runs[early].span.from <= runs[late].span.from and runs[early].span.to <= runs[late].span.to
  decreases late

  if early < late { runs_in_order(runs, early, late - 1) }
}

// Minutes that are all the task's own add to its count, and those that are none of them don't.
proof fn count_grows(pieces: [Span], from: Int, at: Int, to: Int, is_own: Bool) {
  require from <= at <= to and every minute in at..to { covers(pieces, minute) == is_own }
  claim range_list(from, to).count(minute => covers(pieces, minute))
    == range_list(from, at).count(minute => covers(pieces, minute))
      + if is_own { to - at } else { 0 }
  decreases to - at

  if at < to { count_grows(pieces, from, at, to - 1, is_own) }
}

proof fn sum_grows(
  schedule: Schedule,
  task: Size,
  work: Work,
  placed: Placement,
  from: Int,
  run: Run,
  named: [Size],
  worked: Int,
  now_named: [Size],
  now_worked: Int,
) {
  require task < schedule.placements.size
    and schedule.placements[task] == placed
    and schedule.project.tasks[task].work == work

  spec span = run.span

  require from <= span.from and sums_up(schedule, work, placed, from, span.from, named, worked)
  require is_true_of_minutes(schedule, work, placed, span.from, span.to, run.activity)
  require now_named == if run.activity is :busy(tasks) { named + tasks } else { named }
  require now_worked == worked + if run.activity is :working(minutes) { minutes } else { 0 }

  claim sums_up(schedule, work, placed, from, span.to, now_named, now_worked)

  // A run's minutes are all the task's own or none of them, and only a wait's were taken first.
  is_own = run.activity is :working(_)
  count_grows(placed.pieces, from, span.from, span.to, is_own)
  prove every minute in span.from..span.to {
    if run.activity is not :busy(_) {
      not was_taken(
        schedule.agendas[work.person],
        schedule.placements,
        placed.turn,
        minute,
        minute + 1,
      )
    }
  } by {
    own_minute(schedule, task, work, placed, minute)
  }
}

// A task skipped no room up to the end of a wait, since one that can't be split begins after it.
proof fn no_room_before(
  schedule: Schedule,
  task: Size,
  work: Work,
  placed: Placement,
  from: Int,
  wait: Run,
) {
  require task < schedule.placements.size
    and schedule.placements[task] == placed
    and schedule.project.tasks[task].work == work
  require first_minute(schedule, work, placed) <= from and wait.span.to <= end_minute(placed)
  require wait.activity is :busy(_)
    and is_true_of_minutes(schedule, work, placed, wait.span.from, wait.span.to, wait.activity)
  claim has_no_room(schedule, work, placed, from, wait.span.to)

  own_minute(schedule, task, work, placed, wait.span.to - 1)
  prove not covers(placed.pieces, wait.span.to - 1)
}
