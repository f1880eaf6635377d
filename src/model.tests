// A slow, plain leveling of a generated project, a minute at a time. It's written from SPEC.md,
// README.md and NOTES.md, and shares no code with the program.
import graph
import time
import ./generated { Person, Plan, Slot }

pub type Order = least_room | first_pass | soonest_due | deadlines_first

pub data Placed { turn: Int, ready: Int, start: Int, finish: Int }

pub data Model {
  order: Order,
  tasks: Map<Int, Placed>,
  booked: Map<(Person, Int), Int>,  // The task that a person does in a minute.
  draft_finish: Int,
  gives_way: List<(Int, Int)> = [],  // A task, and a tighter one that it lets go first.
}

// Of the four orders, it takes the first that no other beats.
pub fn level(plan: Plan) -> Model {
  var best = in_order(plan, :least_room)
  for order in [Order.first_pass, :soonest_due, :deadlines_first] {
    other = in_order(plan, order)
    if other.harm(plan) < best.harm(plan) { best = other }
  }

  best
}

pub fn Model.finish(self) -> Int {
  @tasks.map((_, placed) => placed.finish).max() else panic("there's a task")
}

pub fn Model.last_task(self) -> Int {
  @tasks.keys().max_by(task => (@tasks[task].finish, @tasks[task].turn))
    else panic("there's a task")
}

// Whether a date, and no work, has put a milestone or a done task at the very start of a day.
fn Model.opens_day(self, plan: Plan, task: Int) -> Bool {
  finish = @tasks[task].finish
  plan.work(task) is none
    and finish % 1440 == 0
    and (finish == plan.start()
      or plan.not_before(task) == finish
      or plan.prerequisites(task).any(((before, lag)) => {
        @tasks[before].finish + lag == finish and @opens_day(plan, before)
      }))
}

pub fn Model.finish_date(self, plan: Plan, task: Int) -> Int {
  (@tasks[task].finish - if @opens_day(plan, task) { 0 } else { 1 }) / 1440
}

pub fn Model.last_date(self, plan: Plan) -> Int {
  @tasks.map((task, _) => @finish_date(plan, task)).max() else panic("there's a task")
}

pub fn Model.lateness(self, plan: Plan, task: Int) -> Int {
  max(@tasks[task].finish - (plan.deadline(task) else return 0), 0)
}

fn Model.harm(self, plan: Plan) -> (Int, Int, Int) {
  late = List.filled_by(plan.size(), task => @lateness(plan, task))
  (late.count(minutes => minutes > 0), late.sum(), @finish())
}

pub fn Model.by_start(self) -> List<Int> {
  @tasks.keys().sorted_by(task => (@tasks[task].start, @tasks[task].finish, task))
}

// Returns the bookings by person and then by time.
pub fn Model.slots(self) -> List<Slot> {
  @booked
    .map((key, task) => Slot { person: key.0, minute: key.1, task })
    .sorted_by(slot => (Int(slot.person), slot.minute))
}

// Returns each task's room, given when each is ready. A milestone has none.
pub fn rooms(plan: Plan, ready: [Int]) -> List<Int> {
  due = due_times(plan, draft(plan).finish())
  List.filled_by(plan.size(), task => {
    work = plan.work(task) else return 0
    minutes_between(plan, work.person, ready[task], due[task]) - work.effort
  })
}

fn in_order(plan: Plan, order: Order) -> Model {
  var model = one_pass(plan, order, [])
  if order is not :least_room { return model }
  for _ in 2..=12 {
    room = rooms(plan, List.filled_by(plan.size(), task => model.tasks[task].ready))
    model.gives_way.retain(((task, tighter)) => room[tighter] < room[task])
    kept = model.gives_way.size
    for task in reverse model.tasks.keys() {
      for other in model.held_up_by(plan, task) {
        if plan.carries_on(other) { continue }
        if plan.is_urgent(other) and not plan.is_urgent(task) { continue }
        is_needed = graph.reachable([task], later => model.waits_for(plan, later)).has(other)
        is_done = model.gives_way[kept..].any(((moved, _)) => moved == other)
        if room[other] > room[task] and not is_needed and not is_done {
          model.gives_way.push((other, task))
        }
      }
    }

    if model.gives_way.size == kept { break }
    model = one_pass(plan, order, model.gives_way)
  }

  model
}

fn Model.held_up_by(self, plan: Plan, task: Int) -> List<Int> {
  work = plan.work(task) else return []
  placed = @tasks[task]
  minutes = plan.working_minutes(work.person, placed.ready, placed.finish)
  others = Set.of(minutes.filter_map(minute => @booked.get((work.person, minute)))).keys()
  others.filter(other => @tasks[other].turn < placed.turn)
}

fn Model.waits_for(self, plan: Plan, task: Int) -> List<Int> {
  plan.prerequisites(task).map(((before, _)) => before)
    + @gives_way.filter(((loose, _)) => loose == task).map(((_, tighter)) => tighter)
}

fn one_pass(plan: Plan, order: Order, gives_way: [(Int, Int)]) -> Model {
  draft_finish = draft(plan).finish()
  last_date = time.Date.parse("9999-12-31") else panic("that's a date")
  far_off = (time.days_between(plan.date(0), last_date) + 1) * 1440
  due = due_times(plan, if order is :deadlines_first { far_off } else { draft_finish })
  var model = Model { order, tasks: Map(), booked: Map(), draft_finish, gives_way }
  while model.candidates(plan).min_by(task => model.rank(plan, task, due[task])) is some(task) {
    model.place(plan, task)
  }

  model
}

// The schedule if people could be overbooked.
pub fn draft(plan: Plan) -> Model {
  var model = Model { order: :least_room, tasks: Map(), booked: Map(), draft_finish: 0 }
  while model.candidates(plan).first() is some(task) {
    model.place(plan, task)
    model.booked = Map()
  }

  model
}

fn Model.candidates(self, plan: Plan) -> List<Int> {
  List.filled_by(plan.size(), task => task).filter(task => {
    not @tasks.has(task) and @waits_for(plan, task).all(before => @tasks.has(before))
  })
}

fn Model.ready(self, plan: Plan, task: Int) -> Int {
  var ready = max(plan.start(), plan.not_before(task) else 0)
  for (before, lag) in plan.prerequisites(task) { ready = max(ready, @tasks[before].finish + lag) }
  if plan.work(task) is none { ready } else { max(ready, plan.now()) }
}

// The lowest goes next. What takes no time comes first, then begun work that can't be split, and
// then urgent work.
fn Model.rank(self, plan: Plan, task: Int, due: Int) -> (Int, Int, Int, Int) {
  work = plan.work(task) else return (0, 0, 0, task)
  if plan.carries_on(task) { return (1, 0, 0, task) }
  room = minutes_between(plan, work.person, @ready(plan, task), due) - work.effort
  tier = if plan.is_urgent(task) { 2 } else { 3 }
  if @order is :least_room | :first_pass { return (tier, room, due, task) }
  (tier, due, room, task)
}

fn Model.place(edit self, plan: Plan, task: Int) {
  ready = @ready(plan, task)
  at = plan.done_at(task) else ready
  var placed = Placed { turn: @tasks.size, ready, start: at, finish: at }
  if plan.work(task) is some(work) {
    var minutes = List<Int>(), from = ready
    while minutes.size < work.effort {
      for minute in plan.working_minutes(work.person, from, from + 1440) {
        if minutes.size == work.effort { break }
        if not @booked.has((work.person, minute)) {
          minutes.push(minute)
        } else if not work.is_interruptible {
          minutes.clear()
        }
      }

      from += 1440
    }

    for minute in minutes { @booked[(work.person, minute)] = task }
    placed.start = minutes[0]
    placed.finish = minutes[minutes.size - 1] + 1
  }

  @tasks[task] = placed
}

// Moves each due time back until every task that follows has time for its lag and its effort.
fn due_times(plan: Plan, horizon: Int) -> List<Int> {
  var due = List.filled_by(plan.size(), task => min(plan.deadline(task) else horizon, horizon))
  var is_settled = false
  while not is_settled {
    is_settled = true
    for task in 0..plan.size() {
      for (before, lag) in plan.prerequisites(task) {
        needed_by = latest_start(plan, task, due[task]) - lag
        if needed_by < due[before] {
          due[before] = needed_by
          is_settled = false
        }
      }
    }
  }

  due
}

fn latest_start(plan: Plan, task: Int, due: Int) -> Int {
  work = plan.work(task) else return due
  var minutes = List<Int>(), to = due
  while minutes.size < work.effort {
    minutes = plan.working_minutes(work.person, to - 1440, to) + minutes
    to -= 1440
  }

  minutes[minutes.size - work.effort]
}

// It's negative if `to` comes first. Past the dates that a plan can name, all weeks are alike.
fn minutes_between(plan: Plan, person: Person, from: Int, to: Int) -> Int {
  if to < from { return -minutes_between(plan, person, to, from) }
  (week, usual_from) = (7 * 1440, max(from, 10 * 1440))
  weeks = max(to - usual_from, 0) / week
  weeks * plan.working_minutes(person, usual_from, usual_from + week).size
    + plan.working_minutes(person, from, to - weeks * week).size
}
