// Checks that a schedule has its urgent tasks first, and shows what that means for their waits.
import ./joining { JoinedWaits }
import ./schedule { Schedule, went_before }
import ./stretch { Stretch, is_true }

// Whether a task has work that isn't urgent, and that its person needn't carry on with.
pub spec fn can_wait(schedule: Schedule, is_urgent: [Bool], task: Size) -> Bool {
  is_urgent.get(task) == false
    and schedule.project.tasks.get(task) is some(stated)
    and stated.work is some(work)
    and (work.is_interruptible or not work.has_begun)
}

// Whether no work that can wait was placed before an urgent task.
pub spec fn goes_first(schedule: Schedule, is_urgent: [Bool]) -> Bool {
  is_urgent.size == schedule.placements.size and every task in 0..is_urgent.size {
    if is_urgent[task] and schedule.placements[task] is some(placed) {
      every other in 0..is_urgent.size {
        not (can_wait(schedule, is_urgent, other)
          and went_before(schedule.placements, other, placed.turn))
      }
    }
  }
}

// Every task has to be placed.
pub fn is_placed_first(schedule: Schedule, is_urgent: [Bool]) -> Bool {
  require is_urgent.size == schedule.placements.size
  claim if result { goes_first(schedule, is_urgent) }

  var last_urgent = 0, first_ordinary = Int.max_value()
  for task, stated in schedule.project.tasks {
    invariant every seen in 0..task {
      schedule.placements[seen] is some(placed)
        and (if is_urgent[seen] { placed.turn <= last_urgent })
        and (if can_wait(schedule, is_urgent, seen) { first_ordinary <= placed.turn })
    }

    turn = schedule.placement(task).turn
    if is_urgent[task] {
      last_urgent = max(last_urgent, turn)
    } else if stated.work is some(work) and not work.must_carry_on() {
      first_ordinary = min(first_ordinary, turn)
    }
  }

  last_urgent <= first_ordinary
}

// An urgent task never waits while its person does work that can wait, nor because such work cuts
// a gap too short for it.
pub proof fn never_waits_for_ordinary_work(
  schedule: Schedule,
  is_urgent: [Bool],
  task: Size,
  stretch: Stretch,
) {
  require goes_first(schedule, is_urgent) and is_urgent.get(task) == true
  require is_true(schedule, task, stretch)
  claim if stretch.activity is :busy(ahead) {
    every other in ahead { not can_wait(schedule, is_urgent, other) }
  }

  claim if stretch.activity is :too_short(_, next) { not can_wait(schedule, is_urgent, next) }
}

// Nor is such work named when an urgent task's waits are joined.
pub proof fn joined_waits_name_no_ordinary_work(
  schedule: Schedule,
  is_urgent: [Bool],
  task: Size,
  waits: JoinedWaits,
) {
  require goes_first(schedule, is_urgent) and is_urgent.get(task) == true
  require joining.are_true_waits(schedule, task, waits)
  claim every other in waits.ahead { not can_wait(schedule, is_urgent, other) }
}
