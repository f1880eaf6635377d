import ./generated { Plan, Slot }
import ./project { Prerequisite }
import ./samples { in_file_order }

fn activities(lines: Str, task: Size) -> List<Activity> {
  of_task(in_file_order(lines), task).map(stretch => stretch.activity)
}

test "the prerequisite that's named is the one that lets go last" {
  tasks = "task a;who ann;effort 1h;task b;who bob;effort 4h;milestone m"
  expect activities("{tasks};after a, b", 2) == [:prerequisite(1)]
  expect activities("{tasks};after a +5h, b", 2)
    == [:prerequisite(0), :lag(Prerequisite { task: 0, lag: 300 })]
  expect activities("{tasks};after a, b;not-before 2027-01-05", 2) == [:not_before]
}

test "a task that only filled a gap afterward isn't blamed" {
  tasks = """
    task meeting;who ann;effort 2h;not-before 2027-01-04 12:00
    task a;who ann;effort 4h
    task filler;who ann;effort 3h
    """
  expect activities(tasks, 1) == [:off_hours, :too_short(180, 0), :busy([0]), :working(240)]
}

test "a split task names what interrupts it, and is itself named once" {
  tasks = """
    task meeting;who ann;effort 2h;not-before 2027-01-04 12:00
    task a;who ann;effort 4h;interruptible
    task b;who ann;effort 1h
    """
  expect activities(tasks, 1) == [:off_hours, :working(180), :busy([0]), :working(60)]
  expect activities(tasks, 2) == [:off_hours, :busy([0, 1]), :working(60)]
}

test "every minute before a task's finish has a cause, and that cause is true" (plan: Plan) {
  schedule = plan.level()
  slots = plan.printed_slots(schedule)
  for task in plan.remaining() {
    var now = plan.now()
    for stretch in of_task(schedule, task) {
      expect plan.minute(stretch.from) == now
      end = plan.minute(stretch.to)
      expect agrees(plan, slots, task, now, end, stretch.activity)
      now = end
    }

    expect now == plan.extent(slots, task).1
  }
}

// Judges what's said of the minutes from `from` to `to`, by the plan and the printed bookings
// alone.
fn agrees(plan: Plan, slots: [Slot], task: Int, from: Int, to: Int, activity: Activity) -> Bool {
  ready = plan.ready(slots, task)
  lets_go_last = plan.prerequisites(task)
    .filter(((before, lag)) => plan.extent(slots, before).1 + lag == ready)
    .map(((before, _)) => before)

  match activity {
    :prerequisite(before) => return lets_go_last.has(before) and to == plan.extent(slots, before).1
    :lag(before) => {
      finish = plan.extent(slots, before.task).1
      return lets_go_last.has(before.task)
        and from == max(finish, plan.now())
        and to == ready
        and before.lag == ready - finish
    }
    :not_before => return to == ready and plan.not_before(task) == to
    else => if from < ready { return false }
  }

  work = plan.work(task) else return false
  count = plan.working_minutes(work.person, from, to).size
  booked = slots
    .filter(slot => slot.person == work.person and from <= slot.minute < to)
    .map(slot => slot.task)
  match activity {
    :off_hours => count == 0
    :working(minutes) => minutes == count and booked == List.filled(count, task)
    :busy(tasks) => booked.size == count
      and not tasks.has(task)
      and Set.of(booked) == Set.of(tasks.map(other => Int(other)))
      and booked.last() == Int(tasks[tasks.size - 1])
    :too_short(gap, next) => {
      next_start = plan.extent(slots, next).0
      gap == count
        and count < work.effort
        and not work.is_interruptible
        and plan.working_minutes(work.person, to, next_start + 1) == [next_start]
    }
    else => false
  }
}
