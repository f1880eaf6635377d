import ./generated { Plan }
import ./samples { in_file_order }

fn handovers(lines: Str) -> List<Handover?> {
  schedule = in_file_order(lines)
  trace(schedule, schedule.last_task()).map(link => link.waited_for)
}

test "the chain follows the person when they let go after the prerequisite" {
  tasks = "task a;who bob;effort 2h;task b;who ann;effort"
  expect handovers("{tasks} 3h;task c;who ann;effort 1h;after a") == [:person(1), none]
  expect handovers("{tasks} 1h;task c;who ann;effort 1h;after a") == [:prerequisite(0), none]
}

test "the chain doesn't follow an interruption, whose timing makes no difference" {
  expect handovers("""
    task a;who bob;effort 2h
    task review;who ann;effort 1h;after a
    task docs;who ann;effort 8h;interruptible
    """)
    == [none]
}

test "a chain has no holes, and each link waited for the next" (plan: Plan) {
  schedule = plan.level()
  for last in plan.remaining() {
    links = trace(schedule, last)
    var now = schedule.project.today else schedule.project.start
    for position, link in reverse links {
      for stretch in link.stretches {
        expect stretch.from == now
        now = stretch.to
      }

      expect now == schedule.placement(link.task).finish
      expect match link.waited_for {
        none => position == links.size - 1
        some(:prerequisite(before)) => before == links[position + 1].task
          and plan.prerequisites(link.task).any(((stated, _)) => stated == before)
        some(:person(before)) => before == links[position + 1].task
          and plan.work(before)?.person == plan.work(link.task)?.person
      }
    }

    expect links[0].task == last and now <= schedule.finish().at
  }
}
