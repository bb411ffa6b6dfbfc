// A day's bookings, after its cancellations.
import ./bill { Bill }
import ./booking { Booking, Meeting }
import ./campus { Campus }
import ./joining { arrange, is_walkable, times_booked }
import ./money { Money }
import ./notice { Verdicts }
import ./quote { Quote }
import ./tariff { full_price, owed }
import ./tariff_lemmas

pub fn is_needed(meeting: Meeting, verdicts: Verdicts) -> Bool {
  verdicts.get(meeting.course_id) != :in_time
}

spec fn total_owed(bookings: [Booking], verdicts: Verdicts, quote: Quote) -> Int {
  bookings.sum(booking => owed(booking, verdicts, quote))
}

// A class that's canceled late stays in its booking, since there was no time to change that. After
// each one that's canceled in time, the day is booked afresh. But that can cost more, as when the
// class linked two others, and then the bookings that were already made stand, without it.
pub fn book_day(
  meetings: [Meeting],
  verdicts: Verdicts,
  quote: Quote,
  campus: Campus,
) -> List<Booking> {
  claim every meeting: Meeting {
    times_booked(meeting, result)
      == if is_needed(meeting, verdicts) { meetings.count(wanted => wanted == meeting) } else { 0 }
  }

  claim every booking in result { is_walkable(booking, campus) }

  // Canceling never costs more than going ahead.
  claim if arrange(meetings, quote, campus) returns planned {
    total_owed(result, verdicts, quote) <= planned.sum(booking => full_price(booking, quote))
  }

  // Nor do the classes that were canceled in time cost more than if they'd never been planned.
  claim if arrange(still_needed(meetings, verdicts), quote, campus) returns fresh {
    total_owed(result, verdicts, quote) <= total_owed(fresh, verdicts, quote)
  }

  var left: List<Meeting> = copy meetings
  var afresh = arrange(meetings, quote, campus)
  var bookings = copy afresh

  spec as_planned = afresh.sum(booking => full_price(booking, quote))
  prove every booking in afresh {
    owed(booking, verdicts, quote) <= full_price(booking, quote)
  } by {
    tariff_lemmas.canceling_late_never_adds(booking, verdicts, quote)
  }

  ids = verdicts.keys().filter(id => verdicts.get(id) == :in_time)
  for done, id in ids {
    invariant left == meetings.filter(meeting => not ids[..done].has(meeting.course_id))
    invariant afresh == arrange(left, quote, campus)
    invariant every meeting: Meeting {
      times_booked(meeting, bookings)
        == if ids[..done].has(meeting.course_id) { 0 } else { meetings.count(it => it == meeting) }
    }

    invariant total_owed(bookings, verdicts, quote)
      <= min(as_planned, total_owed(afresh, verdicts, quote))

    left = meetings.filter(meeting => not ids[..done + 1].has(meeting.course_id))
    afresh = arrange(left, quote, campus)
    bookings = without_class(id, bookings)
    if cost(afresh, verdicts, quote) <= cost(bookings, verdicts, quote) { bookings = copy afresh }
  }

  proof filter_same(
    meetings,
    meeting => not ids.has(meeting.course_id),
    meeting => is_needed(meeting, verdicts),
  )
  prove left == meetings.filter(meeting => is_needed(meeting, verdicts))
  bookings
}

fn still_needed(meetings: [Meeting], verdicts: Verdicts) -> List<Meeting> {
  meetings.filter(meeting => is_needed(meeting, verdicts))
}

fn without_class(id: Int, bookings: [Booking]) -> List<Booking> {
  claim every meeting: Meeting {
    times_booked(meeting, result)
      == if meeting.course_id == id { 0 } else { times_booked(meeting, bookings) }
  }

  claim every campus: Campus {
    if bookings.all(booking => is_walkable(booking, campus)) {
      result.all(booking => is_walkable(booking, campus))
    }
  }

  claim every verdicts: Verdicts {
    every quote: Quote {
      total_owed(result, verdicts, quote) <= total_owed(bookings, verdicts, quote)
    }
  }

  var kept = List<Booking>()
  for booking in bookings {
    rest = Booking {
      ..booking,
      meetings: booking.meetings.filter(meeting => meeting.course_id != id),
    }

    prove every verdicts: Verdicts {
      every quote: Quote {
        0 <= owed(rest, verdicts, quote) <= owed(booking, verdicts, quote)
      }
    } by {
      tariff_lemmas.leaving_never_adds(id, booking, rest, verdicts, quote)
    }

    if not rest.meetings.is_empty() { kept.push(rest) }
  }

  kept
}

fn cost(bookings: [Booking], verdicts: Verdicts, quote: Quote) -> Money {
  claim result.units == total_owed(bookings, verdicts, quote)

  bookings.sum(booking => Bill.of(booking, verdicts, quote).total)
}
