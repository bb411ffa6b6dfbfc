// Which of a day's classes share a booking.
import ./booking { Booking, Meeting }
import ./campus { Campus }
import ./money { Money }
import ./pricing { price }
import ./quote { Quote }
import ./search
import ./tariff { full_price, full_price_apart }

// Every class of the booking has its service and its kind of day, and there's time to walk between
// any two of them.
pub spec fn is_walkable(booking: Booking, campus: Campus) -> Bool {
  classes = booking.meetings
  (every meeting in classes {
    meeting.service == booking.service and meeting.is_weekend == booking.is_weekend
  })
    and every later in 0..classes.size {
      every earlier in 0..later {
        classes[later].start - classes[earlier].end
          >= campus.walk_minutes(classes[earlier].place, classes[later].place)
      }
    }
}

// The agency's terms let these classes be ordered together.
pub spec fn is_allowed(booking: Booking, quote: Quote) -> Bool {
  classes = booking.meetings
  not classes.is_empty() and every next in 1..classes.size {
    quote.allows_joining and classes[next].start - classes[next - 1].end <= quote.longest_wait
  }
}

spec fn is_alone(booking: Booking) -> Bool {
  booking.meetings.size == 1
    and booking.meetings[0].service == booking.service
    and booking.meetings[0].is_weekend == booking.is_weekend
}

// If classes share the booking, that's cheaper than a booking for each.
pub spec fn is_thrifty(booking: Booking, quote: Quote) -> Bool {
  is_alone(booking) or full_price(booking, quote) < full_price_apart(booking.meetings, quote)
}

// The second booking's classes could follow on from the first's, and that would be cheaper.
spec fn could_join_for_less(first: Booking, second: Booking, quote: Quote, campus: Campus) -> Bool {
  opaque
  any both: Booking {
    both.service == first.service
      and both.meetings == first.meetings + second.meetings
      and is_walkable(both, campus)
      and is_allowed(both, quote)
      and full_price(both, quote) < full_price(first, quote) + full_price(second, quote)
  }
}

// Classes are joined when that's allowed and cheaper, and only then.
pub spec fn is_well_joined(bookings: [Booking], quote: Quote, campus: Campus) -> Bool {
  (every booking in bookings {
    is_walkable(booking, campus) and is_allowed(booking, quote) and is_thrifty(booking, quote)
  })
    and every first in bookings {
      every second in bookings { not could_join_for_less(first, second, quote, campus) }
    }
}

// No class has left any of the bookings.
pub spec fn are_as_made(bookings: [Booking]) -> Bool {
  every booking in bookings { booking.canceled.is_empty() }
}

pub spec fn times_booked(meeting: Meeting, bookings: [Booking]) -> Int {
  bookings.sum(booking => booking.meetings.count(booked => booked == meeting))
}

pub fn has_time_to_walk(from: Meeting, to: Meeting, campus: Campus) -> Bool {
  from.end + campus.walk_minutes(from.place, to.place) <= to.start
}

pub fn can_join(first: Booking, second: Booking, quote: Quote, campus: Campus) -> Bool {
  // Two good bookings are refused only if they'd make a bad one.
  spec are_good = is_walkable(first, campus)
    and is_allowed(first, quote)
    and is_walkable(second, campus)
    and is_allowed(second, quote)
  claim every both: Booking {
    if are_good
        and both.service == first.service
        and both.is_weekend == first.is_weekend
        and both.meetings == first.meetings + second.meetings {
      result == (is_walkable(both, campus) and is_allowed(both, quote))
    }
  }

  last = first.meetings.last() else return false
  next = second.meetings.first() else return false
  quote.allows_joining
    and first.service == second.service
    and first.is_weekend == second.is_weekend
    and next.start - last.end <= quote.longest_wait
    and first.meetings.all(from => second.meetings.all(to => has_time_to_walk(from, to, campus)))
}

pub fn joined(first: Booking, second: Booking) -> Booking {
  Booking {
    service: first.service,
    is_weekend: first.is_weekend,
    meetings: first.meetings + second.meetings,
  }
}

// Puts a day's classes into bookings.
pub fn arrange(meetings: [Meeting], quote: Quote, campus: Campus) -> List<Booking> {
  claim every meeting: Meeting {
    times_booked(meeting, result) == meetings.count(wanted => wanted == meeting)
  }

  claim is_well_joined(result, quote, campus) and are_as_made(result)
  claim result.sum(booking => full_price(booking, quote)) <= full_price_apart(meetings, quote)

  in_order = meetings.sorted_by(meeting => (Int(meeting.service), meeting.start, meeting.end))
  proposed = follow(search.propose(in_order, quote, campus), in_order, quote, campus)

  // These last steps find nothing to mend unless the day was too crowded to search in full.
  var bookings = split_wasteful(proposed, quote)
  while pair_worth_joining(bookings, quote, campus) is some((first, second)) {
    invariant every meeting: Meeting {
      times_booked(meeting, bookings) == meetings.count(wanted => wanted == meeting)
    }

    invariant every booking in bookings {
      is_walkable(booking, campus) and is_allowed(booking, quote) and is_thrifty(booking, quote)
    }

    // A booking can't follow itself, so no class is lost here.
    prove first != second
    proof joining_stays_thrifty(bookings[first], bookings[second], quote)
    bookings[first] = joined(bookings[first], bookings[second])
    _ = bookings.remove(second)
  }

  proof savings_add_up(bookings, meetings, quote)
  bookings
}

proof fn joining_stays_thrifty(first: Booking, second: Booking, quote: Quote) {
  require is_thrifty(first, quote) and is_thrifty(second, quote)
  claim every both: Booking {
    if both.meetings == first.meetings + second.meetings
        and full_price(both, quote) < full_price(first, quote) + full_price(second, quote) {
      is_thrifty(both, quote)
    }
  }

  prove full_price(first, quote) <= full_price_apart(first.meetings, quote)
  prove full_price(second, quote) <= full_price_apart(second.meetings, quote)
}

proof fn savings_add_up(bookings: [Booking], meetings: [Meeting], quote: Quote) {
  require every booking in bookings { is_thrifty(booking, quote) }
  require every meeting: Meeting {
    times_booked(meeting, bookings) == meetings.count(wanted => wanted == meeting)
  }

  claim bookings.sum(booking => full_price(booking, quote)) <= full_price_apart(meetings, quote)

  booked = bookings.flat_map(booking => booking.meetings)
  prove every meeting: Meeting {
    booked.count(it => it == meeting) == times_booked(meeting, bookings)
  } by {
    classes_add_up(meeting, bookings)
  }

  prove is_permutation(booked, meetings)
  prices_add_up(bookings, quote)
  prove every it in bookings {
    full_price(it, quote) <= full_price_apart(it.meetings, quote)
  }
}

proof fn classes_add_up(meeting: Meeting, bookings: [Booking]) {
  claim bookings.flat_map(booking => booking.meetings).count(it => it == meeting)
    == times_booked(meeting, bookings)

  if bookings.size > 0 { classes_add_up(meeting, bookings[..bookings.size - 1]) }
}

proof fn prices_add_up(bookings: [Booking], quote: Quote) {
  claim full_price_apart(bookings.flat_map(booking => booking.meetings), quote)
    == bookings.sum(it => full_price_apart(it.meetings, quote))

  if bookings.size > 0 { prices_add_up(bookings[..bookings.size - 1], quote) }
}

// Puts each meeting in the booking that has its number, if it may join that one.
fn follow(numbers: [Size], meetings: [Meeting], quote: Quote, campus: Campus) -> List<Booking> {
  claim every meeting: Meeting {
    times_booked(meeting, result) == meetings.count(wanted => wanted == meeting)
  }

  claim every booking in result { is_walkable(booking, campus) and is_allowed(booking, quote) }
  claim are_as_made(result)

  var bookings = List<Booking>()
  for position, meeting in meetings {
    (number, alone) = (numbers[position], Booking.of(meeting))
    if number < bookings.size and can_join(bookings[number], alone, quote, campus) {
      bookings[number] = joined(bookings[number], alone)
    } else {
      bookings.push(alone)
    }
  }

  bookings
}

fn split_wasteful(bookings: [Booking], quote: Quote) -> List<Booking> {
  claim every meeting: Meeting {
    times_booked(meeting, result) == times_booked(meeting, bookings)
  }

  claim every booking in result {
    is_thrifty(booking, quote) and (bookings.has(booking) or is_alone(booking))
  }

  claim if are_as_made(bookings) { are_as_made(result) }

  var kept = List<Booking>()
  for booking in bookings {
    if price(booking, quote) < price_apart(booking, quote) {
      kept.push(booking)
    } else {
      for meeting in booking.meetings { kept.push(Booking.of(meeting)) }
    }
  }

  kept
}

// What the classes would cost with a booking for each.
pub fn price_apart(booking: Booking, quote: Quote) -> Money {
  claim result.units == full_price_apart(booking.meetings, quote)

  booking.meetings.sum(meeting => price(Booking.of(meeting), quote))
}

fn is_worth_joining(first: Booking, second: Booking, quote: Quote, campus: Campus) -> Bool {
  spec are_good = is_walkable(first, campus)
    and is_allowed(first, quote)
    and is_walkable(second, campus)
    and is_allowed(second, quote)
  claim if are_good and not result { not could_join_for_less(first, second, quote, campus) }

  prove every both: Booking {
    full_price(both, quote) == full_price(Booking { ..both, canceled: [] }, quote)
  }

  can_join(first, second, quote, campus)
    and price(joined(first, second), quote) < price(first, quote) + price(second, quote)
}

fn pair_worth_joining(bookings: [Booking], quote: Quote, campus: Campus) -> (Size, Size)? {
  claim match result {
    some((i, j)) => i < bookings.size
      and j < bookings.size
      and is_worth_joining(bookings[i], bookings[j], quote, campus)
    none => if bookings.all(it => is_walkable(it, campus) and is_allowed(it, quote)) {
      every first in bookings {
        every second in bookings { not could_join_for_less(first, second, quote, campus) }
      }
    }
  }

  for i, first in bookings {
    for j, second in bookings {
      if is_worth_joining(first, second, quote, campus) { return (i, j) }
    }
  }

  none
}
