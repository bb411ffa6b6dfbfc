// Which of a day's classes share a booking.
import ./booking { Booking, Meeting }
import ./campus { Campus }
import ./pricing { price }
import ./quote { Quote }
import ./tariff { full_price }

// Every class of the booking has its service, and there's time to walk between any two of them.
pub spec fn is_walkable(booking: Booking, campus: Campus) -> Bool {
  classes = booking.meetings
  (every meeting in classes { meeting.service == booking.service })
    and every later in 0..classes.size {
      every earlier in 0..later {
        classes[later].start - classes[earlier].end
          >= campus.walk_minutes(classes[earlier].place, classes[later].place)
      }
    }
}

// The agency's terms let these classes be ordered together.
pub spec fn is_allowed(booking: Booking, quote: Quote) -> Bool {
  classes = booking.meetings
  not classes.is_empty() and every next in 1..classes.size {
    quote.allows_joining and classes[next].start - classes[next - 1].end <= quote.longest_wait
  }
}

pub spec fn times_booked(meeting: Meeting, bookings: [Booking]) -> Int {
  bookings.sum(booking => booking.meetings.count(booked => booked == meeting))
}

pub fn has_time_to_walk(from: Meeting, to: Meeting, campus: Campus) -> Bool {
  from.end + campus.walk_minutes(from.place, to.place) <= to.start
}

pub fn can_join(first: Booking, second: Booking, quote: Quote, campus: Campus) -> Bool {
  last = first.meetings.last() else return false
  next = second.meetings.first() else return false
  quote.allows_joining
    and first.service == second.service
    and next.start - last.end <= quote.longest_wait
    and first.meetings.all(from => second.meetings.all(to => has_time_to_walk(from, to, campus)))
}

pub fn joined(first: Booking, second: Booking) -> Booking {
  Booking { service: first.service, meetings: first.meetings + second.meetings }
}

fn is_worth_joining(first: Booking, second: Booking, quote: Quote, campus: Campus) -> Bool {
  can_join(first, second, quote, campus)
    and price(joined(first, second), quote) < price(first, quote) + price(second, quote)
}

// Puts a day's classes into bookings.
pub fn arrange(meetings: [Meeting], quote: Quote, campus: Campus) -> List<Booking> {
  claim every meeting: Meeting {
    times_booked(meeting, result) == meetings.count(wanted => wanted == meeting)
  }

  claim every booking in result { is_walkable(booking, campus) and is_allowed(booking, quote) }

  // Joining never adds to the bill, and no join that would lower it is left undone.
  claim result.sum(booking => full_price(booking, quote))
    <= meetings.sum(meeting => full_price(Booking.of(meeting), quote))
  claim every first in result {
    every second in result { not is_worth_joining(first, second, quote, campus) }
  }

  var bookings = meetings.map(meeting => Booking.of(meeting))
  while pair_worth_joining(bookings, quote, campus) is some((first, second)) {
    bookings[first] = joined(bookings[first], bookings[second])
    _ = bookings.remove(second)
  }

  bookings
}

fn pair_worth_joining(bookings: [Booking], quote: Quote, campus: Campus) -> (Size, Size)? {
  for i, first in bookings {
    for j, second in bookings {
      if is_worth_joining(first, second, quote, campus) { return (i, j) }
    }
  }

  none
}
