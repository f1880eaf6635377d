fn span(from: Int, to: Int) -> Span { Span { from, to } }

test "a gap that's too short is used only by a task that can be split" {
  var agenda = Agenda.new()
  expect agenda.book(0, 3, 4, false) == [span(3, 7)]
  expect agenda.book(1, 0, 4, false) == [span(7, 11)]
  expect agenda.book(2, 1, 4, true) == [span(1, 3), span(11, 13)]
  expect agenda.book(3, 0, 1, false) == [span(0, 1)]
}

type Earliest = Int where 0 <= it <= 30
type Effort = Int where 1 <= it <= 6

test "a task gets the first free minutes that suit it" (requests: List<(Earliest, Effort, Bool)>) {
  var agenda = Agenda.new(), taken = Set<Int>()
  for task, (earliest, effort, can_split) in requests {
    var expected = List<Int>(), minute: Int = earliest
    while expected.size < effort {
      if not taken.has(minute) { expected.push(minute) } else if not can_split { expected.clear() }
      minute += 1
    }

    var booked = List<Int>()
    for piece in agenda.book(task, earliest, effort, can_split) {
      for each_minute in piece.from..piece.to { booked.push(each_minute) }
    }

    expect booked == expected
    taken.extend(expected)
  }
}
