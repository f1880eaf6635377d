import ./generated { Person, Plan }
import ./model
import ./samples { in_file_order }
import ./wording { day, hours }

test "bookings are listed by person, day and shift" {
  schedule = in_file_order("""
    works mon-tue 9:00-12:00 22:00-24:00
    task call;who ann;effort 30m;not-before 2027-01-04 10:00
    task a;who ann;effort 6h;interruptible
    """)
  expect bookings(schedule) == """
    cy
    bob
    ann
      Mon 2027-01-04  5h of 5h  09:00-10:00 a, 10:00-10:30 call, 10:30-12:00 a, 22:00-24:00 a
      Tue 2027-01-05  1h30m of 5h  09:00-10:30 a

    """
}

test "each day's total and its hours agree with a plain model" (plan: Plan) {
  slots = model.level(plan).slots()
  var expected = List<Text>()
  for person in Person.all {
    expected.push(person.name)
    for of_day in slots
        .filter(slot => slot.person == person)
        .chunks_by(slot => slot.minute / 1440) {
      date = of_day[0].minute / 1440
      available = plan.working_minutes(person, date * 1440, (date + 1) * 1440).size
      expect of_day.size <= available
      expected.push("  {day(plan, date)}  {hours(of_day.size)} of {hours(available)}")
    }
  }

  // The times that follow are read back in leveling.tests.
  text = bookings(plan.level())
  expect text.lines().map(line => line.split_text("  ").list().first_items(3).join("  "))
    == expected
}
