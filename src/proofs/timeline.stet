// Lemmas for the proofs in timeline.stet.
part of timeline

// A working minute ends at just one time.
pub proof fn same_end(stated: Stated, a: Int, b: Int) {
  require stated.is_working(a - 1) and stated.is_working(b - 1)
  require stated.minutes_before(a) == stated.minutes_before(b)
  claim a == b

  minutes_in_order(stated, a, b - 1)
  minutes_in_order(stated, b, a - 1)
}

// No gap ends at a task's start, so the working minute before it went to a task that's ahead.
proof fn waits_before_start(
  schedule: Schedule,
  task: Size,
  work: Work,
  placed: Placement,
  stretch: Stretch,
) {
  require task < schedule.placements.size
    and schedule.placements[task] == placed
    and schedule.project.tasks[task].work == work

  spec stated = schedule.project.people[work.person].calendar.stated

  require placed.ready.at <= stretch.from
    and stated.is_working(stretch.from)
    and stated.minutes_before(stretch.from) == placed.pieces[0].from - 1
  require is_true(schedule, task, stretch)

  claim stretch.activity is :busy(_) and stretch.to <= placed.start

  minutes_in_order(stated, stretch.from, stretch.to)
  prove stretch.activity is :busy(_)
  own_minute(schedule, task, work, placed, placed.pieces[0].from)
  prove covers(placed.pieces, placed.pieces[0].from)
  prove not was_taken(
    schedule.agendas[work.person],
    schedule.placements,
    placed.turn,
    placed.pieces[0].from,
    placed.pieces[0].from + 1,
  )
  prove stated.minutes_before(stretch.to) <= placed.pieces[0].from
  minutes_in_order(stated, placed.start, stretch.to)
}
