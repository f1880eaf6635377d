// Terms and lemmas for the proofs in timeline.stet.
part of timeline

// The first working minute in which a task is ready, and the one after its last.
spec fn first_minute(schedule: Schedule, work: Work, placement: Placement) -> Int {
  if work.person >= schedule.project.people.size { return 0 }
  schedule.project.people[work.person].calendar.stated.minutes_before(placement.ready.at)
}

spec fn end_minute(placement: Placement) -> Int { placement.pieces.last()?.to else 0 }

spec fn runs_lead(runs: [Run], from: Int, to: Int) -> Bool {
  if runs.size == 0 { return from == to }
  runs[0].span.from == from
    and runs[runs.size - 1].span.to == to
    and every i in 1..runs.size { runs[i - 1].span.to == runs[i].span.from }
}

// A working minute ends at just one time.
proof fn same_end(stated: Stated, a: Int, b: Int) {
  require stated.is_working(a - 1) and stated.is_working(b - 1)
  require stated.minutes_before(a) == stated.minutes_before(b)
  claim a == b

  minutes_in_order(stated, a, b - 1)
  minutes_in_order(stated, b, a - 1)
  minute_step(stated, a - 1)
  minute_step(stated, b - 1)
}
