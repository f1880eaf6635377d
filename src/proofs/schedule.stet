// Lemmas for the claims in schedule.stet.
part of schedule

spec fn covered_before(pieces: [Span], minute: Int) -> Int {
  pieces.sum(piece => min(max(minute, piece.from), piece.to) - piece.from)
}

proof fn piece_step(pieces: [Span], minute: Int) {
  require every j in 0..pieces.size {
    every i in 0..j { pieces[i].to <= pieces[j].from }
  }

  claim covered_before(pieces, minute + 1)
    == covered_before(pieces, minute) + if covers(pieces, minute) { 1 } else { 0 }
  decreases pieces.size

  if pieces.size > 0 { piece_step(pieces[..pieces.size - 1], minute) }
}

proof fn pieces_on_the_clock(stated: Stated, pieces: [Span], end: Int) {
  require end >= 0 and every piece in pieces { piece.from >= 0 }
  require every j in 0..pieces.size {
    every i in 0..j { pieces[i].to <= pieces[j].from }
  }

  claim range_list(0, end).count(at => is_worked_at(stated, pieces, at))
    == covered_before(pieces, stated.minutes_before(end))
  decreases end

  if end > 0 {
    pieces_on_the_clock(stated, pieces, end - 1)
    piece_step(pieces, stated.minutes_before(end - 1))
  }
}

// What Agenda.book claims, for an agenda whose tasks all went before this one.
proof fn becomes_earliest(
  agenda: Agenda,
  all: [Placement?],
  work: Work,
  earliest: Int,
  placement: Placement,
) {
  spec pieces = placement.pieces

  require every booking in agenda.bookings { went_before(all, booking.task, placement.turn) }
  require pieces.size > 0 and earliest <= pieces[0].from
  require if work.is_interruptible {
    every minute in earliest..pieces[pieces.size - 1].to {
      covers(pieces, minute) or is_taken(agenda.bookings, minute, minute + 1)
    }
  } else {
    every start in earliest..pieces[0].from {
      is_taken(agenda.bookings, start, start + work.effort)
    }
  }

  claim is_earliest(agenda, all, work, earliest, placement)
}

// Placing more tasks frees no time.
proof fn stays_earliest(
  agenda: Agenda,
  all: [Placement?],
  later_agenda: Agenda,
  later_all: [Placement?],
  work: Work,
  earliest: Int,
  placement: Placement,
) {
  require is_earliest(agenda, all, work, earliest, placement)
  require every booking in agenda.bookings { later_agenda.bookings.has(booking) }
  require all.size == later_all.size
    and every task in 0..all.size { all[task] is none or later_all[task] == all[task] }
  claim is_earliest(later_agenda, later_all, work, earliest, placement)
}
