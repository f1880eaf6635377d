import ./samples { project_of, short, times }

fn leveled_times(lines: Str) -> List<Text> { times(level(project_of(lines)).schedule) }

test "the task with the most room to spare is the one that's delayed" {
  expect leveled_times("""
    task spare;who ann;effort 8h
    task tight;who ann;effort 8h
    task next;who bob;effort 16h;after tight
    """)
    == [
      "spare Tue 05 09:00 to Tue 05 17:00",
      "tight Mon 04 09:00 to Mon 04 17:00",
      "next Tue 05 09:00 to Wed 06 17:00",
    ]
}

test "a deadline takes room from a task and from its prerequisites" {
  expect leveled_times("""
    task spare;who ann;effort 8h
    task draft;who ann;effort 4h
    milestone sent;after draft +1d;deadline 2027-01-05 13:00
    task long;who bob;effort 40h
    """)[..2]
    == ["spare Mon 04 13:00 to Tue 05 13:00", "draft Mon 04 09:00 to Mon 04 13:00"]
}

test "a task with room makes way for a tight one that isn't ready yet" {
  tasks = """
    task code;who bob;effort 4h
    task review;who ann;effort 2h;after code
    task fix;who bob;effort 24h;after review
    task docs;who ann;effort 8h
    """
  expect leveled_times(tasks)[3] == "docs Mon 04 15:00 to Tue 05 15:00"
  expect leveled_times("{tasks};interruptible")[3] == "docs Mon 04 09:00 to Tue 05 11:00"
}

test "the order of the file settles a tie, and the draft has everything at once" {
  leveled = level(project_of("task b;who ann;effort 8h;task a;who ann;effort 8h"))
  expect times(leveled.schedule)
    == ["b Mon 04 09:00 to Mon 04 17:00", "a Tue 05 09:00 to Tue 05 17:00"]
  expect short(clock.end_text(leveled.draft_finish)) == "Mon 04 17:00"
}

test "a deadline may be long past" {
  expect leveled_times("milestone m;task a;who ann;effort 8h;after m +1d;deadline 0000-01-01")[1]
    == "a Tue 05 09:00 to Tue 05 17:00"
}
