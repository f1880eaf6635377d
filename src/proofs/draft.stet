// Why no schedule finishes a task sooner than the draft does, in which nobody is ever busy.
part of draft

spec fn is_no_sooner(schedule: Schedule, finishes: [Time]) -> Bool {
  finishes.size == schedule.placements.size and every task in 0..finishes.size {
    schedule.placements[task] is some(placed) and finishes[task] <= placed.finish
  }
}

// A task isn't finished until its person has worked for its whole effort since it was ready.
proof fn needs_its_effort(schedule: Schedule, task: Size, ready: Time) {
  require task < schedule.placements.size
  claim if schedule.project.tasks[task].work is some(work)
      and schedule.placements[task] is some(placed)
      and ready <= placed.ready.at {
    stated = schedule.project.people[work.person].calendar.stated
    every at: Time {
      if placed.finish <= at {
        stated.minutes_before(ready) + work.effort <= stated.minutes_before(at)
      }
    }
  }

  if schedule.project.tasks[task].work is some(work) and schedule.placements[task] is some(placed) {
    pieces_fit(placed.pieces)
  }
}

proof fn pieces_fit(pieces: [Span]) {
  require pieces.size > 0 and every j in 0..pieces.size {
    every i in 0..j { pieces[i].to <= pieces[j].from }
  }

  claim pieces.sum(piece => piece.to - piece.from) <= pieces[pieces.size - 1].to - pieces[0].from
  decreases pieces.size

  if pieces.size > 1 { pieces_fit(pieces[..pieces.size - 1]) }
}
