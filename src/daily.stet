// Lists what each person does on each day, with the times on the clock.
import ./agenda { Booking }
import ./calendar { Calendar, Shift }
import ./clock { Day }
import ./schedule { Schedule }

// The part of a booking that falls in one shift.
type Sitting { day: Day, shift: Shift, task: Size }

pub fn bookings(schedule: Schedule) -> Text {
  var text = ""
  for position, person in schedule.project.people {
    text.add("{person.name}\n")
    all = schedule.agendas[position].bookings.flat_map(
      booking => sittings(person.calendar, booking)
    )
    for of_day in all.chunks_by(sitting => sitting.day) {
      text.add("  {day_line(schedule, person.calendar, of_day)}\n")
    }
  }

  text
}

fn day_line(schedule: Schedule, calendar: Calendar, of_day: [Sitting]) -> Text {
  day = of_day[0].day
  booked = clock.hours_text(of_day.sum(sitting => sitting.shift.to - sitting.shift.from))
  available = clock.hours_text(calendar.worked_between(clock.start_of(day), clock.end_of(day)))
  entries = of_day.map(sitting => {
    from = clock.minute_of_day_text(sitting.shift.from)
    to = clock.minute_of_day_text(sitting.shift.to)
    "{from}-{to} {schedule.project.tasks[sitting.task].name}"
  })

  "{clock.day_text(day)}  {booked} of {available}  {entries.join(", ")}"
}

fn sittings(calendar: Calendar, booking: Booking) -> List<Sitting> {
  var found = List<Sitting>(), minute = booking.span.from
  while minute < booking.span.to {
    start = calendar.time_of(minute) else panic("a booking is within its calendar")
    day = clock.day_of(start)
    from = start - clock.start_of(day)
    shift = calendar.hours_on(day).first_where(shift => shift.from <= from < shift.to)
      else panic("a working minute is in a shift")

    length = min(shift.to - from, booking.span.to - minute)
    found.push(Sitting { day, shift: Shift { from, to: from + length }, task: booking.task })
    minute += length
  }

  found
}
