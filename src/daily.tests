import ./samples { in_file_order }

test "bookings are listed by person, day and shift" {
  schedule = in_file_order("""
    works mon-tue 9:00-12:00 22:00-24:00
    task call;who ann;effort 30m;not-before 2027-01-04 10:00
    task a;who ann;effort 6h;interruptible
    """)
  expect bookings(schedule) == """
    cy
    bob
    ann
      Mon 2027-01-04  5h of 5h  09:00-10:00 a, 10:00-10:30 call, 10:30-12:00 a, 22:00-24:00 a
      Tue 2027-01-05  1h30m of 5h  09:00-10:30 a

    """
}
