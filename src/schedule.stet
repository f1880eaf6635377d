// A schedule that's filled in one task at a time. This module keeps the rules, whatever order the
// tasks come in. Choosing a good order is left to leveling.stet.
part proofs/schedule

import ./agenda { Agenda, Booking, Span, covers, is_taken }
import ./calendar { Stated, minute_step, minutes_in_order }
import ./clock { Minutes, Time }
import ./finish { Finish }
import ./project { OutOfTime, Project, Ready, Task, Work }

pub data Placement {
  turn: Size,  // How many tasks were placed before this one.
  ready: Ready,
  start: Time,
  finish: Time,
  pieces: List<Span>,  // The person's working minutes that it takes, if it has work left.
}

pub type Schedule {
  pub readonly project: Project,
  pub readonly agendas: List<Agenda>,         // One for each person.
  pub readonly placements: List<Placement?>,  // One for each task.
  placed_count: Size = 0,
}
  claim @placements.size == @project.tasks.size and @agendas.size == @project.people.size
  claim every task in 0..@placements.size {
    if @placements[task] is some(placement) { gets_its_effort(@project.tasks[task], placement) }
  }
  claim every task in 0..@placements.size {
    if @placements[task] is some(placement) {
      starts_when_allowed(@project.start, @project.tasks[task], placement, @placements)
    }
  }
  claim every task in 0..@placements.size {
    if @placements[task] is some(placement) and @project.tasks[task].work is some(work) {
      work.person < @agendas.size and is_booked(@agendas[work.person], task, placement.pieces)
    }
  }
  claim every person in 0..@agendas.size {
    every booking in @agendas[person].bookings { belongs(@project, @placements, person, booking) }
  }
  claim every task in 0..@placements.size {
    if @placements[task] is some(placement) and @project.tasks[task].work is some(work) {
      is_on_the_clock(@project.people[work.person].calendar.stated, placement)
    }
  }
  claim every task in 0..@placements.size {
    if @placements[task] is some(placement) {
      keeps_progress(@project, @project.tasks[task], placement)
    }
  }

  // Each task has its own turn, and has the earliest time that those before it left.
  claim every task in 0..@placements.size {
    if @placements[task] is some(placement) {
      placement.turn < @placed_count and every other in 0..task {
        if @placements[other] is some(rival) { rival.turn != placement.turn }
      }
    }
  }
  claim every task in 0..@placements.size {
    if @placements[task] is some(placement) {
      is_ready_as_stated(
        @project.start,
        @project.today,
        @project.tasks[task],
        placement,
        @placements,
      )
    }
  }
  claim every task in 0..@placements.size {
    if @placements[task] is some(placement) and @project.tasks[task].work is some(work) {
      earliest = @project.people[work.person].calendar.stated.minutes_before(placement.ready.at)
      is_earliest(@agendas[work.person], @placements, work, earliest, placement)
    }
  }

// The pieces add up to exactly the effort that's left, and only an interruptible task has several.
spec fn gets_its_effort(task: Task, placement: Placement) -> Bool {
  work = task.work else return placement.pieces.size == 0
  placement.pieces.sum(piece => piece.to - piece.from) == work.effort
    and (work.is_interruptible or placement.pieces.size == 1)
}

spec fn starts_when_allowed(
  project_start: Int,
  task: Task,
  placement: Placement,
  all: [Placement?],
) -> Bool {
  project_start <= placement.start <= placement.finish
    and (if task.not_before is some(earliest) { earliest <= placement.start })
    and every before in task.prerequisites {
      before.task < all.size
        and all[before.task] is some(earlier)
        and earlier.finish + before.lag <= placement.start
    }
}

// A done task has its stated finish, and a begun one that can't be split skips no working minute.
spec fn keeps_progress(project: Project, task: Task, placement: Placement) -> Bool {
  (if task.done is some(done) { placement.finish == done.at and done.at <= project.now() })
    and if task.work is some(work) and work.has_begun and not work.is_interruptible {
      project.people.get(work.person) is some(person)
        and person.calendar.stated.minutes_before(placement.start)
          == person.calendar.stated.minutes_before(project.now())
    }
}

spec fn is_booked(agenda: Agenda, task: Size, pieces: [Span]) -> Bool {
  every piece in pieces { agenda.bookings.has(Booking { task, span: piece }) }
}

// An agenda has nothing but the pieces of its own person's tasks.
spec fn belongs(project: Project, all: [Placement?], person: Int, booking: Booking) -> Bool {
  booking.task < all.size
    and all.size == project.tasks.size
    and project.tasks[booking.task].work is some(work)
    and work.person == person
    and all[booking.task] is some(placement)
    and placement.pieces.has(booking.span)
}

// The pieces are in order. The first begins at the start, and the last ends at the finish.
pub spec fn is_on_the_clock(stated: Stated, placement: Placement) -> Bool {
  pieces = placement.pieces
  pieces.size > 0
    and (every j in 0..pieces.size {
      every i in 0..j { pieces[i].to <= pieces[j].from }
    })
    and stated.is_working(placement.start)
    and stated.minutes_before(placement.start) == pieces[0].from
    and stated.is_working(placement.finish - 1)
    and stated.minutes_before(placement.finish) == pieces[pieces.size - 1].to
}

// Whether a task was placed before this turn.
pub spec fn went_before(all: [Placement?], task: Size, turn: Int) -> Bool {
  task < all.size and all[task] is some(placement) and placement.turn < turn
}

// Nothing that was stated holds the task past its ready time, and its hold lasts right up to then.
spec fn is_ready_as_stated(
  project_start: Int,
  today: Time?,
  task: Task,
  placement: Placement,
  all: [Placement?],
) -> Bool {
  ready = placement.ready
  project_start <= ready.at <= placement.start
    and (if task.work is none and task.done is none { placement.finish == ready.at })
    and (if task.work is not none and today is some(now) { now <= ready.at })
    and (if task.not_before is some(earliest) { earliest <= ready.at })
    and (every before in task.prerequisites {
      went_before(all, before.task, placement.turn)
        and all[before.task] is some(earlier)
        and earlier.finish + before.lag <= ready.at
    })
    and match ready.hold {
      :project_start => ready.at == project_start
      :today => task.work is not none and today == ready.at
      :not_before => task.not_before == ready.at
      :prerequisite(before) => task.prerequisites.has(before)
        and all[before.task] is some(earlier)
        and earlier.finish + before.lag == ready.at
    }
}

// Whether any of the minutes from `from` up to `to` was booked before this turn.
pub spec fn was_taken(agenda: Agenda, all: [Placement?], turn: Int, from: Int, to: Int) -> Bool {
  any booking in agenda.bookings {
    booking.span.from < to and from < booking.span.to and went_before(all, booking.task, turn)
  }
}

// From the minute that it was ready, a task that can be split skipped no minute that was free at
// its turn, and one that can't skipped no gap that would hold it.
spec fn is_earliest(
  agenda: Agenda,
  all: [Placement?],
  work: Work,
  earliest: Int,
  placement: Placement,
) -> Bool {
  opaque
  pieces = placement.pieces
  pieces.size > 0
    and earliest <= pieces[0].from
    and if work.is_interruptible {
      every minute in earliest..pieces[pieces.size - 1].to {
        covers(pieces, minute) or was_taken(agenda, all, placement.turn, minute, minute + 1)
      }
    } else {
      every start in earliest..pieces[0].from {
        was_taken(agenda, all, placement.turn, start, start + work.effort)
      }
    }
}

// Whether a task is worked on in the minute that begins at this time.
pub spec fn is_worked_at(stated: Stated, pieces: [Span], at: Int) -> Bool {
  stated.is_working(at) and covers(pieces, stated.minutes_before(at))
}

// On the clock, a task is worked on for exactly its effort. All of that is within its person's
// stated hours, and between its start and its finish.
pub proof fn effort_is_within_stated_hours(schedule: Schedule, task: Size) {
  require task < schedule.placements.size
  claim if schedule.project.tasks[task].work is some(work)
      and schedule.placements[task] is some(placed) {
    stated = schedule.project.people[work.person].calendar.stated
    range_list(0, placed.finish).count(at => is_worked_at(stated, placed.pieces, at)) == work.effort
      and every at: Time {
        if is_worked_at(stated, placed.pieces, at) { placed.start <= at < placed.finish }
      }
  }

  if schedule.project.tasks[task].work is some(work) and schedule.placements[task] is some(placed) {
    stated = schedule.project.people[work.person].calendar.stated
    pieces_on_the_clock(stated, placed.pieces, placed.finish)
    prove every at: Time {
      if is_worked_at(stated, placed.pieces, at) { placed.start <= at < placed.finish }
    } by {
      minutes_in_order(stated, at, placed.start)
    }
  }
}

// Two tasks of the same person never share a working minute.
pub proof fn nobody_does_two_things_at_once(schedule: Schedule, a: Size, b: Size) {
  require a != b and a < schedule.placements.size and b < schedule.placements.size
  claim if schedule.project.tasks[a].work is some(work_a)
      and schedule.project.tasks[b].work is some(work_b)
      and work_a.person == work_b.person
      and schedule.placements[a] is some(first)
      and schedule.placements[b] is some(second) {
    every x in first.pieces {
      every y in second.pieces { x.to <= y.from or y.to <= x.from }
    }
  }
}

// Nobody is booked before today or for a done task, and such a task keeps its stated finish.
pub proof fn the_past_is_never_rewritten(schedule: Schedule, today: Time) {
  require schedule.project.today == today
  claim every person, agenda in schedule.agendas {
    every booking in agenda.bookings {
      schedule.project.people[person].calendar.stated.minutes_before(today) <= booking.span.from
        and schedule.project.tasks[booking.task].done is none
    }
  }

  claim every task, stated in schedule.project.tasks {
    if stated.done is some(done) and schedule.placements[task] is some(placed) {
      placed.finish == done.at
    }
  }
}

// Unless a begun task is interruptible, its person does nothing else until it's finished.
pub proof fn begun_work_is_not_put_aside(schedule: Schedule, task: Size) {
  require task < schedule.placements.size
  claim if schedule.project.tasks[task].work is some(work)
      and work.has_begun
      and not work.is_interruptible
      and schedule.placements[task] is some(placed) {
    end = schedule.project.people[work.person].calendar.stated.minutes_before(placed.finish)
    every booking in schedule.agendas[work.person].bookings {
      booking.task == task or end <= booking.span.from
    }
  }

  // No booking comes before the first minute from today, and the task's one piece begins there.
  if schedule.project.tasks[task].work is some(work) and schedule.placements[task] is not none {
    stated = schedule.project.people[work.person].calendar.stated
    prove every booking in schedule.agendas[work.person].bookings {
      stated.minutes_before(schedule.project.now()) <= booking.span.from
    } by {
      if schedule.placements[booking.task] is some(other) {
        minutes_in_order(stated, schedule.project.now(), other.start)
      }
    }
  }
}

pub fn Schedule.new(take project: Project) -> Schedule {
  agendas = List.filled(project.people.size, Agenda.new())
  placements = List<Placement?>.filled(project.tasks.size, none)
  Schedule { project, agendas, placements }
}

pub fn Schedule.placement(self, task: Size) -> read Placement {
  @placements[task] else panic("a task is placed before anything asks about it")
}

// The task's prerequisites have to be placed already.
pub fn Schedule.ready(self, task: Size) -> Ready {
  prerequisites = @project.tasks[task].prerequisites
  @project.ready(task, prerequisites.map(prerequisite => @placement(prerequisite.task).finish))
}

// Gives a task the earliest time that its prerequisites and its person's other tasks leave. It
// takes the schedule, because a task that runs out of time has been booked by then, and a schedule
// with that booking mustn't be used. A done task just takes its stated finish.
pub fn Schedule.with_placed(take self, task: Size) -> Schedule {
  require @placements[task] is none

  // Nothing that was placed earlier is moved.
  claim if succeeds { identical(result.project, old @project) }
  claim if succeeds {
    every other in 0..result.placements.size {
      other == task or result.placements[other] == (old @placements)[other]
    }
  }

  // The start and the finish enclose all the work, so the rules about them are rules about it.
  claim if succeeds and result.project.tasks[task].work is some(work) {
    stated = result.project.people[work.person].calendar.stated
    result.placements[task] is some(placed) and every piece in placed.pieces {
      stated.minutes_before(placed.start) <= piece.from
        and piece.to <= stated.minutes_before(placed.finish)
    }
  }

  spec agendas_before = @agendas
  spec all_before = @placements
  ready = @ready(task)
  var placement = Placement {
    turn: @placed_count,
    ready,
    start: ready.at,
    finish: ready.at,
    pieces: [],
  }

  if @project.tasks[task].done is some(done) {
    if not (ready.at <= done.at <= @project.now()) { panic("a file with such a finish is refused") }
    placement.start = done.at
    placement.finish = done.at
  } else if @project.tasks[task].work is some(work) {
    calendar = @project.people[work.person].calendar
    earliest = calendar.worked_before(ready.at)
    pieces = @agendas[work.person].book(task, earliest, work.effort, work.is_interruptible)
    if work.must_carry_on() and pieces[0].from != calendar.worked_before(@project.now()) {
      panic("work that has to carry on is ready today, and is placed first")
    }

    placement.start = calendar.time_of(pieces[0].from, from: ready.at) else fail OutOfTime { task }
    last_minute = calendar.time_of(pieces[pieces.size - 1].to - 1, from: placement.start)
      else fail OutOfTime { task }

    proof minute_step(calendar.stated, last_minute)
    placement.finish = last_minute + 1
    placement.pieces = pieces
    proof becomes_earliest(agendas_before[work.person], all_before, work, earliest, placement)
  }

  @placements[task] = placement
  @placed_count += 1
  prove every other in 0..@placements.size {
    if @placements[other] is some(placed) and @project.tasks[other].work is some(work) {
      earliest = @project.people[work.person].calendar.stated.minutes_before(placed.ready.at)
      is_earliest(@agendas[work.person], @placements, work, earliest, placed)
    }
  } by {
    if @placements[other] is some(placed) and @project.tasks[other].work is some(work) {
      earliest = @project.people[work.person].calendar.stated.minutes_before(placed.ready.at)
      stays_earliest(
        agendas_before[work.person],
        all_before,
        @agendas[work.person],
        @placements,
        work,
        earliest,
        placed,
      )
    }
  }

  self
}

fn Schedule.tasks(self) -> List<Size> { List<Size>.filled_by(@placements.size, task => task) }

pub fn Schedule.tasks_by_start(self) -> List<Size> {
  @tasks().sorted_by(task => (@placement(task).start, @placement(task).finish))
}

// Whether a task or a milestone is over by today. Without a `today`, nothing is.
pub fn Schedule.is_done(self, task: Size) -> Bool {
  @project.today is some(today) and @placement(task).finish <= today
}

pub fn Schedule.remaining_by_start(self) -> List<Size> {
  @tasks_by_start().filter(task => not @is_done(task))
}

pub fn Schedule.remaining_marked_urgent(self) -> List<Size> {
  @tasks().filter(task => @project.tasks[task].is_marked_urgent and not @is_done(task))
}

pub fn Schedule.booked_minutes(self) -> Size {
  @agendas.sum(agenda => agenda.bookings.sum(booking => booking.span.to - booking.span.from))
}

pub fn Schedule.tasks_by_turn(self) -> List<Size> {
  @tasks().sorted_by(task => @placement(task).turn)
}

// Returns the task that finishes last. In a tie it's the one that was placed last, which can't be a
// prerequisite of the others.
pub fn Schedule.last_task(self) -> Size {
  claim @placements[result] is some(last) and every placement in @placements {
    placement is some(placed) and placed.finish <= last.finish
  }

  @tasks().max_by(task => (@placement(task).finish, @placement(task).turn))
    else panic("a project has at least one task")
}

// Returns each task's finish.
pub fn Schedule.finishes(self) -> List<Finish> {
  finish.of_tasks(@project, @tasks().map(task => @placement(task).finish))
}

pub fn Schedule.finish(self) -> Finish {
  claim every placement in @placements { placement is some(placed) and placed.finish <= result.at }
  claim any placement in @placements { placement is some(placed) and placed.finish == result.at }

  finish.latest(@finishes())
}

// Returns how long after its deadline a task finishes, or none if it isn't late.
pub fn Schedule.lateness(self, task: Size) -> Minutes? {
  deadline = try @project.tasks[task].deadline
  finish = @placement(task).finish
  if finish > deadline { finish - deadline } else { none }
}

pub fn Schedule.late_tasks(self) -> List<Size> {
  @tasks().filter(task => @lateness(task) is not none)
}
