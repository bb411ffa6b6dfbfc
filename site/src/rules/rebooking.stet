// A day's bookings, after its cancellations.
import ./bill { Bill }
import ./booking { Booking, Meeting }
import ./campus { Campus }
import ./joining { arrange, is_walkable, times_booked }
import ./money { Money }
import ./notice { Verdicts }
import ./quote { Quote }
import ./tariff { full_price, owed }
import ./tariff_lemmas

pub fn is_needed(meeting: Meeting, verdicts: Verdicts) -> Bool {
  verdicts.get(meeting.course_id) != :in_time
}

spec fn total_owed(bookings: [Booking], verdicts: Verdicts, quote: Quote) -> Int {
  bookings.sum(booking => owed(booking, verdicts, quote))
}

// The classes that were canceled in time, in the order that they were recorded.
pub fn timely_ids(verdicts: Verdicts) -> List<Int> {
  verdicts.keys().filter(id => verdicts.get(id) == :in_time)
}

// A class that's canceled late stays in its booking, since there was no time to change that. After
// each one that's canceled in time, the day is booked afresh. But that can cost more, as when the
// class linked two others. So the cheapest of the ways that the day has been booked is the one that
// stands, without the classes that have left it. At a tie, that's the latest.
pub fn book_day(
  meetings: [Meeting],
  verdicts: Verdicts,
  quote: Quote,
  campus: Campus,
) -> List<Booking> {
  claim every meeting: Meeting {
    times_booked(meeting, result)
      == if is_needed(meeting, verdicts) { meetings.count(wanted => wanted == meeting) } else { 0 }
  }

  claim every booking in result { is_walkable(booking, campus) }

  // Canceling never costs more than going ahead.
  claim if arrange(meetings, quote, campus) returns planned {
    total_owed(result, verdicts, quote) <= planned.sum(booking => full_price(booking, quote))
  }

  // Nor do the classes that were canceled in time cost more than if they'd never been planned.
  claim if arrange(still_needed(meetings, verdicts), quote, campus) returns fresh {
    total_owed(result, verdicts, quote) <= total_owed(fresh, verdicts, quote)
  }

  ids = timely_ids(verdicts)
  planned = arrange(meetings, quote, campus)
  var bookings = without_canceled(planned, verdicts)

  prove every booking in planned {
    owed(booking, verdicts, quote) <= full_price(booking, quote)
  } by {
    tariff_lemmas.canceling_late_never_adds(booking, verdicts, quote)
  }

  proof filter_all(meetings, meeting => not ids[..0].has(meeting.course_id))
  for done in 0..ids.size {
    invariant every meeting: Meeting {
      times_booked(meeting, bookings)
        == if is_needed(meeting, verdicts) { meetings.count(it => it == meeting) } else { 0 }
    }

    invariant total_owed(bookings, verdicts, quote) <= total_owed(planned, verdicts, quote)
    invariant total_owed(bookings, verdicts, quote)
      <= total_owed(arrange(without(ids[..done], meetings), quote, campus), verdicts, quote)

    afresh = without_canceled(arrange(without(ids[..done + 1], meetings), quote, campus), verdicts)
    if cost(afresh, verdicts, quote) <= cost(bookings, verdicts, quote) { bookings = afresh }
  }

  proof filter_same(
    meetings,
    meeting => not ids.has(meeting.course_id),
    meeting => is_needed(meeting, verdicts),
  )
  bookings
}

fn without(ids: [Int], meetings: [Meeting]) -> List<Meeting> {
  meetings.filter(meeting => not ids.has(meeting.course_id))
}

fn still_needed(meetings: [Meeting], verdicts: Verdicts) -> List<Meeting> {
  meetings.filter(meeting => is_needed(meeting, verdicts))
}

fn without_canceled(bookings: [Booking], verdicts: Verdicts) -> List<Booking> {
  claim every meeting: Meeting {
    times_booked(meeting, result)
      == if is_needed(meeting, verdicts) { times_booked(meeting, bookings) } else { 0 }
  }

  claim every campus: Campus {
    if bookings.all(booking => is_walkable(booking, campus)) {
      result.all(booking => is_walkable(booking, campus))
    }
  }

  claim every quote: Quote {
    total_owed(result, verdicts, quote) <= total_owed(bookings, verdicts, quote)
  }

  var kept = List<Booking>()
  for booking in bookings {
    rest = Booking { ..booking, meetings: still_needed(booking.meetings, verdicts) }

    prove every quote: Quote {
      0 <= owed(rest, verdicts, quote) <= owed(booking, verdicts, quote)
    } by {
      tariff_lemmas.leaving_never_adds(booking, rest, verdicts, quote)
    }

    if not rest.meetings.is_empty() { kept.push(rest) }
  }

  kept
}

fn cost(bookings: [Booking], verdicts: Verdicts, quote: Quote) -> Money {
  claim result.units == total_owed(bookings, verdicts, quote)

  bookings.sum(booking => Bill.of(booking, verdicts, quote).total)
}
