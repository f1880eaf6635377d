// One person's bookings. All positions here are numbers of working minutes in that person's
// calendar.

// It includes `from` and stops short of `to`.
pub data Span { from: Int, to: Int } where from < to

pub data Booking { task: Size, span: Span }

pub type Agenda { pub readonly bookings: List<Booking> = [] }
  // The bookings are in order, and no minute is booked twice.
  claim every j in 0..@bookings.size {
    every i in 0..j { @bookings[i].span.to <= @bookings[j].span.from }
  }

pub fn Agenda.new() -> Agenda { Agenda {} }

// Whether any of the minutes from `from` up to `to` is booked.
pub spec fn is_taken(bookings: [Booking], from: Int, to: Int) -> Bool {
  any booking in bookings { booking.span.from < to and from < booking.span.to }
}

pub spec fn covers(pieces: [Span], minute: Int) -> Bool {
  any piece in pieces { piece.from <= minute < piece.to }
}

// Books a task as early as it fits, without moving anything else, and returns its pieces in order.
pub fn Agenda.book(
  edit self,
  task: Size,
  earliest: Int,
  effort: Int,
  can_split: Bool,
) -> List<Span> {
  require effort > 0
  claim result.sum(piece => piece.to - piece.from) == effort
  claim result.size >= 1 and (can_split or result.size == 1)
  claim every piece in result {
    earliest <= piece.from and @bookings.has(Booking { task, span: piece })
  }

  claim every j in 0..result.size {
    every i in 0..j { result[i].to <= result[j].from }
  }

  // Nothing is dropped, and nothing else is added.
  spec before = old @bookings
  claim every booking in before { @bookings.has(booking) }
  claim every booking in @bookings {
    before.has(booking) or (booking.task == task and result.has(booking.span))
  }

  // It couldn't have gone earlier. A task that can be split skips no free minute, and one that
  // can't skips no gap that would hold it.
  claim if can_split {
    every minute in earliest..result[result.size - 1].to {
      covers(result, minute) or is_taken(before, minute, minute + 1)
    }
  } else {
    every start in earliest..result[0].from { is_taken(before, start, start + effort) }
  }

  var pieces = List<Span>(), left = effort, from = earliest
  var next = @first_after(earliest)
  while left > 0 {
    invariant left >= 0 and pieces.sum(piece => piece.to - piece.from) + left == effort
    invariant can_split or (pieces.size == 0 and left == effort) or (pieces.size == 1 and left == 0)
    invariant earliest <= from
      and every piece in pieces { earliest <= piece.from and piece.to <= from }

    invariant every i in next..@bookings.size { from < @bookings[i].span.to }
    invariant every i in next..@bookings.size { before.has(@bookings[i]) }
    invariant if can_split {
      every minute in earliest..from {
        covers(pieces, minute) or is_taken(before, minute, minute + 1)
      }
    } else {
      every start in earliest..(if left > 0 { from } else { pieces[0].from }) {
        is_taken(before, start, start + effort)
      }
    }

    gap = if next < @bookings.size { @bookings[next].span.from - from } else { left }
    if gap >= left or (can_split and gap > 0) {
      piece = Span { from, to: from + min(gap, left) }
      @bookings.insert(next, Booking { task, span: piece })
      pieces.push(piece)
      left -= piece.to - piece.from
    }

    from = @bookings[next].span.to
    next += 1
  }

  pieces
}

// Returns the position of the first booking that isn't over by this minute.
pub fn Agenda.first_after(self, minute: Int) -> Int {
  claim 0 <= result <= @bookings.size
  claim every i in 0..@bookings.size { (i < result) == (@bookings[i].span.to <= minute) }

  @bookings.partition_point(booking => booking.span.to <= minute)
}
