// Lists what each person does on each day, with the times on the clock.
import ./agenda { Booking }
import ./calendar { Calendar, Shift, Stated, minutes_in_order, within_shift }
import ./clock { Day }
import ./schedule { Schedule }

// The part of a booking that falls in one shift.
type Sitting { day: Day, shift: Shift, task: Size }

pub fn bookings(schedule: Schedule) -> Text {
  var text = ""
  for position, person in schedule.project.people {
    text.add("{person.name}\n")
    all = schedule.agendas[position].bookings.flat_map(
      booking => sittings(person.calendar, booking)
    )
    for of_day in all.chunks_by(sitting => sitting.day) {
      text.add("  {day_line(schedule, person.calendar, of_day)}\n")
    }
  }

  text
}

fn day_line(schedule: Schedule, calendar: Calendar, of_day: [Sitting]) -> Text {
  day = of_day[0].day
  booked = clock.hours_text(of_day.sum(sitting => sitting.shift.to - sitting.shift.from))
  available = clock.hours_text(calendar.worked_between(clock.start_of(day), clock.end_of(day)))
  entries = of_day.map(sitting => {
    from = clock.minute_of_day_text(sitting.shift.from)
    to = clock.minute_of_day_text(sitting.shift.to)
    "{from}-{to} {schedule.project.tasks[sitting.task].name}"
  })

  "{clock.day_text(day)}  {booked} of {available}  {entries.join(", ")}"
}

// A sitting is within one of its day's stated shifts, and takes only minutes of its booking.
spec fn is_part_of(stated: Stated, booking: Booking, sitting: Sitting) -> Bool {
  sitting.task == booking.task
    and (any shift in stated.hours_on(sitting.day) {
      shift.from <= sitting.shift.from and sitting.shift.to <= shift.to
    })
    and booking.span.from <= stated.minutes_before(sitting.begins())
    and stated.minutes_before(sitting.ends()) <= booking.span.to
}

spec fn Sitting.begins(self) -> Int { @day * 1440 + @shift.from }
spec fn Sitting.ends(self) -> Int { @day * 1440 + @shift.to }

fn sittings(calendar: Calendar, booking: Booking) -> List<Sitting> {
  require booking.span.from >= 0
  claim every sitting in result { is_part_of(calendar.stated, booking, sitting) }

  // They follow each other, and add up to the whole booking.
  claim every i in 1..result.size { result[i - 1].ends() <= result[i].begins() }
  claim result.sum(sitting => sitting.shift.to - sitting.shift.from)
    == booking.span.to - booking.span.from

  var found = List<Sitting>(), minute = booking.span.from
  while minute < booking.span.to {
    // These are the claims, for the part of the booking that's done.
    invariant booking.span.from <= minute <= booking.span.to
    invariant every sitting in found { is_part_of(calendar.stated, booking, sitting) }
    invariant every i in 1..found.size { found[i - 1].ends() <= found[i].begins() }
    invariant found.sum(sitting => sitting.shift.to - sitting.shift.from)
      == minute - booking.span.from
    invariant if found.last() is some(last) {
      calendar.stated.minutes_before(last.ends()) == minute
    }

    start = calendar.time_of(minute) else panic("a booking is within its calendar")
    day = clock.day_of(start)
    from = start - clock.start_of(day)
    shift = calendar.hours_on(day).first_where(shift => shift.from <= from < shift.to)
      else panic("a working minute is in a shift")

    length = min(shift.to - from, booking.span.to - minute)
    proof within_shift(calendar.stated, day, shift, from, from + length)

    // An earlier start would have a lower number than the minute that the last sitting stopped at.
    prove if found.last() is some(last) { last.ends() <= start } by {
      minutes_in_order(calendar.stated, start, found[found.size - 1].ends())
    }

    found.push(Sitting { day, shift: Shift { from, to: from + length }, task: booking.task })
    minute += length
  }

  found
}
