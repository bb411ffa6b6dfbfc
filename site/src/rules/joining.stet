// Which of a day's classes share a booking.
import ./booking { Booking, Meeting }
import ./campus { Campus }
import ./money { Money }
import ./pricing { price }
import ./quote { Quote }
import ./search
import ./tariff { full_price }

// Every class of the booking has its service, and there's time to walk between any two of them.
pub spec fn is_walkable(booking: Booking, campus: Campus) -> Bool {
  classes = booking.meetings
  (every meeting in classes { meeting.service == booking.service })
    and every later in 0..classes.size {
      every earlier in 0..later {
        classes[later].start - classes[earlier].end
          >= campus.walk_minutes(classes[earlier].place, classes[later].place)
      }
    }
}

// The agency's terms let these classes be ordered together.
pub spec fn is_allowed(booking: Booking, quote: Quote) -> Bool {
  classes = booking.meetings
  not classes.is_empty() and every next in 1..classes.size {
    quote.allows_joining and classes[next].start - classes[next - 1].end <= quote.longest_wait
  }
}

spec fn is_alone(booking: Booking) -> Bool {
  booking.meetings.size == 1 and booking.meetings[0].service == booking.service
}

// If classes share the booking, that's cheaper than a booking for each.
pub spec fn is_thrifty(booking: Booking, quote: Quote) -> Bool {
  apart = booking.meetings.sum(meeting => full_price(Booking.of(meeting), quote))
  is_alone(booking) or full_price(booking, quote) < apart
}

pub spec fn times_booked(meeting: Meeting, bookings: [Booking]) -> Int {
  bookings.sum(booking => booking.meetings.count(booked => booked == meeting))
}

pub fn has_time_to_walk(from: Meeting, to: Meeting, campus: Campus) -> Bool {
  from.end + campus.walk_minutes(from.place, to.place) <= to.start
}

pub fn can_join(first: Booking, second: Booking, quote: Quote, campus: Campus) -> Bool {
  // Two good bookings are refused only if they'd make a bad one.
  spec are_good = is_walkable(first, campus)
    and is_allowed(first, quote)
    and is_walkable(second, campus)
    and is_allowed(second, quote)
  claim if are_good and joined(first, second) returns both {
    result == (is_walkable(both, campus) and is_allowed(both, quote))
  }

  last = first.meetings.last() else return false
  next = second.meetings.first() else return false
  quote.allows_joining
    and first.service == second.service
    and next.start - last.end <= quote.longest_wait
    and first.meetings.all(from => second.meetings.all(to => has_time_to_walk(from, to, campus)))
}

pub fn joined(first: Booking, second: Booking) -> Booking {
  Booking { service: first.service, meetings: first.meetings + second.meetings }
}

// Puts a day's classes into bookings.
pub fn arrange(meetings: [Meeting], quote: Quote, campus: Campus) -> List<Booking> {
  claim every meeting: Meeting {
    times_booked(meeting, result) == meetings.count(wanted => wanted == meeting)
  }

  claim every booking in result {
    is_walkable(booking, campus) and is_allowed(booking, quote) and is_thrifty(booking, quote)
  }

  // No two bookings are left apart that could be joined for less.
  claim every first in result {
    every second in result { not is_worth_joining(first, second, quote, campus) }
  }

  in_order = meetings.sorted_by(meeting => (Int(meeting.service), meeting.start, meeting.end))
  proposed = follow(search.propose(in_order, quote, campus), in_order, quote, campus)

  // These last steps find nothing to mend unless the day was too crowded to search in full.
  var bookings = split_wasteful(proposed, quote)
  while pair_worth_joining(bookings, quote, campus) is some((first, second)) {
    invariant every meeting: Meeting {
      times_booked(meeting, bookings) == meetings.count(wanted => wanted == meeting)
    }

    // A booking can't follow itself, so no class is lost here.
    prove first != second
    bookings[first] = joined(bookings[first], bookings[second])
    _ = bookings.remove(second)
  }

  bookings
}

// Puts each meeting in the booking that has its number, if it may join that one.
fn follow(numbers: [Size], meetings: [Meeting], quote: Quote, campus: Campus) -> List<Booking> {
  claim every meeting: Meeting {
    times_booked(meeting, result) == meetings.count(wanted => wanted == meeting)
  }

  claim every booking in result { is_walkable(booking, campus) and is_allowed(booking, quote) }

  var bookings = List<Booking>()
  for position, meeting in meetings {
    (number, alone) = (numbers[position], Booking.of(meeting))
    if number < bookings.size and can_join(bookings[number], alone, quote, campus) {
      bookings[number] = joined(bookings[number], alone)
    } else {
      bookings.push(alone)
    }
  }

  bookings
}

fn split_wasteful(bookings: [Booking], quote: Quote) -> List<Booking> {
  claim every meeting: Meeting {
    times_booked(meeting, result) == times_booked(meeting, bookings)
  }

  claim every booking in result {
    is_thrifty(booking, quote) and (bookings.has(booking) or is_alone(booking))
  }

  var kept = List<Booking>()
  for booking in bookings {
    if price(booking, quote) < price_apart(booking, quote) {
      kept.push(booking)
    } else {
      for meeting in booking.meetings { kept.push(Booking.of(meeting)) }
    }
  }

  kept
}

// What the classes would cost with a booking for each.
pub fn price_apart(booking: Booking, quote: Quote) -> Money {
  claim result.units == booking.meetings.sum(meeting => full_price(Booking.of(meeting), quote))

  booking.meetings.sum(meeting => price(Booking.of(meeting), quote))
}

fn is_worth_joining(first: Booking, second: Booking, quote: Quote, campus: Campus) -> Bool {
  can_join(first, second, quote, campus)
    and price(joined(first, second), quote) < price(first, quote) + price(second, quote)
}

fn pair_worth_joining(bookings: [Booking], quote: Quote, campus: Campus) -> (Size, Size)? {
  for i, first in bookings {
    for j, second in bookings {
      if is_worth_joining(first, second, quote, campus) { return (i, j) }
    }
  }

  none
}
