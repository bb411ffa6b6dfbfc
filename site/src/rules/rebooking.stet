// A day's bookings, after its cancellations.
import ./bill { Bill }
import ./booking { Booking, Meeting }
import ./campus { Campus }
import ./joining { arrange, is_walkable, times_booked }
import ./money { Money }
import ./notice { Verdicts }
import ./quote { Quote }
import ./tariff { full_price, owed }
import ./tariff_lemmas

// A class that's canceled late stays in its booking, since there was no time to change that. After
// one that's canceled in time, the day is booked afresh. But that can cost more, as when the class
// linked two others, and then the bookings that were already made stand, without it.
pub fn book_day(
  meetings: [Meeting],
  verdicts: Verdicts,
  quote: Quote,
  campus: Campus,
) -> List<Booking> {
  claim every meeting: Meeting {
    times_booked(meeting, result)
      == if is_needed(meeting, verdicts) { meetings.count(wanted => wanted == meeting) } else { 0 }
  }

  claim every booking in result { is_walkable(booking, campus) }

  // Canceling never costs more than going ahead.
  spec total = result.sum(booking => owed(booking, verdicts, quote))
  claim if arrange(meetings, quote, campus) returns planned {
    total <= planned.sum(booking => full_price(booking, quote))
  }

  // Nor do the classes that were canceled in time cost more than if they'd never been planned.
  claim if arrange(still_needed(meetings, verdicts), quote, campus) returns fresh {
    total <= fresh.sum(booking => owed(booking, verdicts, quote))
  }

  afresh = arrange(still_needed(meetings, verdicts), quote, campus)
  standing = trim(arrange(meetings, quote, campus), verdicts)
  if cost(standing, verdicts, quote) < cost(afresh, verdicts, quote) { standing } else { afresh }
}

pub fn is_needed(meeting: Meeting, verdicts: Verdicts) -> Bool {
  verdicts.get(meeting.course_id) != :in_time
}

fn still_needed(meetings: [Meeting], verdicts: Verdicts) -> List<Meeting> {
  meetings.filter(meeting => is_needed(meeting, verdicts))
}

fn trim(bookings: [Booking], verdicts: Verdicts) -> List<Booking> {
  claim every meeting: Meeting {
    times_booked(meeting, result)
      == if is_needed(meeting, verdicts) { times_booked(meeting, bookings) } else { 0 }
  }

  claim every campus: Campus {
    if bookings.all(booking => is_walkable(booking, campus)) {
      result.all(booking => is_walkable(booking, campus))
    }
  }

  claim every quote: Quote {
    result.sum(booking => owed(booking, verdicts, quote))
      <= bookings.sum(booking => full_price(booking, quote))
  }

  var kept = List<Booking>()
  for booking in bookings {
    rest = Booking { service: booking.service, meetings: still_needed(booking.meetings, verdicts) }
    prove every quote: Quote {
      0 <= owed(rest, verdicts, quote) <= full_price(booking, quote)
    } by {
      tariff_lemmas.canceling_never_adds(booking, rest, verdicts, quote)
    }

    if not rest.meetings.is_empty() { kept.push(rest) }
  }

  kept
}

fn cost(bookings: [Booking], verdicts: Verdicts, quote: Quote) -> Money {
  claim result.units == bookings.sum(booking => owed(booking, verdicts, quote))

  bookings.sum(booking => Bill.of(booking, verdicts, quote).total)
}
