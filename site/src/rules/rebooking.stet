// A day's bookings, after its cancellations.
import ./bill { Bill }
import ./booking { Booking, Meeting }
import ./campus { Campus }
import ./joining { arrange, is_allowed, is_walkable, is_well_joined, times_booked }
import ./money { Money }
import ./notice { Verdicts }
import ./quote { Quote }
import ./tariff { full_price, full_price_apart, owed, owed_for_rest, cancels_more }
import ./tariff_lemmas

pub fn is_needed(meeting: Meeting, verdicts: Verdicts) -> Bool {
  verdicts.get(meeting.course_id) != :in_time
}

pub spec fn total_owed(bookings: [Booking], verdicts: Verdicts, quote: Quote) -> Int {
  bookings.sum(booking => owed(booking, verdicts, quote))
}

// The agency's terms allowed this booking when it was made. Only classes that were canceled in time
// have left it since, and some are left.
pub spec fn was_allowed(
  booking: Booking,
  meetings: [Meeting],
  verdicts: Verdicts,
  quote: Quote,
) -> Bool {
  opaque
  not booking.meetings.is_empty() and any made: Booking {
    is_allowed(made, quote)
      and made.meetings.all(meeting => meetings.has(meeting))
      and booking.meetings == made.meetings.filter(meeting => is_needed(meeting, verdicts))
  }
}

// The classes that were canceled in time, in the order that they were recorded.
pub fn timely_ids(verdicts: Verdicts) -> List<Int> {
  claim result == verdicts.entry_list().filter(it => it.value == :in_time).map(it => it.key)
  claim every id: Int { result.has(id) == (verdicts.get(id) == :in_time) }

  var ids = List<Int>()
  for id, verdict in verdicts {
    if verdict == :in_time { ids.push(id) }
  }

  ids
}

// What would be owed now for the bookings that were made without the classes that have these ids.
spec fn owed_if_kept(
  ids: [Int],
  meetings: [Meeting],
  verdicts: Verdicts,
  quote: Quote,
  campus: Campus,
) -> Int {
  arrange(without(ids, meetings), quote, campus).sum(made => owed_for_rest(made, verdicts, quote))
}

// Of the ways that the day has been booked, the cheapest costs `total`.
pub spec fn is_cheapest_way(
  total: Int,
  meetings: [Meeting],
  verdicts: Verdicts,
  quote: Quote,
  campus: Campus,
) -> Bool {
  opaque
  ids = timely_ids(verdicts)
  (any count in 0..=ids.size {
    total == owed_if_kept(ids[..count], meetings, verdicts, quote, campus)
  })
    and every count in 0..=ids.size {
      total <= owed_if_kept(ids[..count], meetings, verdicts, quote, campus)
    }
}

// Further cancellations leave each earlier way of booking the day open, and none of those dearer.
pub proof fn canceling_more_never_adds(
  total_after: Int,
  after: Verdicts,
  total_before: Int,
  before: Verdicts,
  meetings: [Meeting],
  quote: Quote,
  campus: Campus,
) {
  require is_cheapest_way(total_before, meetings, before, quote, campus)
  require is_cheapest_way(total_after, meetings, after, quote, campus)
  require cancels_more(after, before)
  require timely_ids(before).size <= timely_ids(after).size
    and timely_ids(after)[..timely_ids(before).size] == timely_ids(before)
  claim total_after <= total_before

  prove every made: Booking {
    owed_for_rest(made, after, quote) <= owed_for_rest(made, before, quote)
  } by {
    tariff_lemmas.canceling_more_never_adds(made, after, before, quote)
  }

  prove every count in 0..=timely_ids(before).size {
    total_after <= owed_if_kept(timely_ids(before)[..count], meetings, before, quote, campus)
  } by {
    prove timely_ids(after)[..count] == timely_ids(before)[..count]
    prove total_after <= owed_if_kept(timely_ids(after)[..count], meetings, after, quote, campus)
  }
}

// A timely cancellation costs nothing, whatever else is canceled that day. `total` is what the day
// costs, and `total_without` is what it would if the classes in `gone` had never been planned.
pub proof fn timely_cancellations_are_free(
  total: Int,
  verdicts: Verdicts,
  total_without: Int,
  others: Verdicts,
  gone: [Int],
  meetings: [Meeting],
  quote: Quote,
  campus: Campus,
) {
  require timely_ids(verdicts).size <= 5
  require every id in gone { verdicts.get(id) == :in_time }
  require cancels_more(verdicts, others)
  require is_cheapest_way(total, meetings, verdicts, quote, campus)
  require is_cheapest_way(total_without, without(gone, meetings), others, quote, campus)
  claim total <= total_without
}

// A class that's canceled late stays in its booking, since there was no time to change that. After
// each one that's canceled in time, the day is booked afresh. But that can cost more, as when the
// class linked two others. So the cheapest of the ways that the day has been booked is the one that
// stands, without the classes that have left it. At a tie, that's the latest.
pub fn book_day(
  meetings: [Meeting],
  verdicts: Verdicts,
  quote: Quote,
  campus: Campus,
) -> List<Booking> {
  claim every meeting: Meeting {
    times_booked(meeting, result)
      == if is_needed(meeting, verdicts) { meetings.count(wanted => wanted == meeting) } else { 0 }
  }

  claim every booking in result {
    is_walkable(booking, campus) and was_allowed(booking, meetings, verdicts, quote)
  }

  claim if every _, verdict in verdicts { verdict != :in_time } {
    is_well_joined(result, quote, campus)
  }

  claim is_cheapest_way(total_owed(result, verdicts, quote), meetings, verdicts, quote, campus)

  // Canceling never costs more than going ahead.
  claim if arrange(meetings, quote, campus) returns planned {
    total_owed(result, verdicts, quote) <= planned.sum(booking => full_price(booking, quote))
  }

  // Nor do the classes that were canceled in time cost more than if they'd never been planned.
  claim if arrange(still_needed(meetings, verdicts), quote, campus) returns fresh {
    total_owed(result, verdicts, quote) <= total_owed(fresh, verdicts, quote)
  }

  // And whatever was joined, the day costs no more than a booking for each class that's left.
  claim total_owed(result, verdicts, quote)
    <= full_price_apart(still_needed(meetings, verdicts), quote)

  ids = timely_ids(verdicts)
  proof filter_all(meetings, meeting => not ids[..0].has(meeting.course_id))
  proof filter_same(
    meetings,
    meeting => not ids.has(meeting.course_id),
    meeting => is_needed(meeting, verdicts),
  )

  var bookings = booked_without(ids[..0], meetings, verdicts, quote, campus)
  for done in 0..ids.size {
    invariant any count in 0..=done {
      identical(bookings, booked_without(ids[..count], meetings, verdicts, quote, campus))
    }

    invariant every count in 0..=done {
      total_owed(bookings, verdicts, quote) <= total_owed(
        booked_without(ids[..count], meetings, verdicts, quote, campus),
        verdicts,
        quote,
      )
    }

    afresh = booked_without(ids[..done + 1], meetings, verdicts, quote, campus)
    if cost(afresh, verdicts, quote) <= cost(bookings, verdicts, quote) { bookings = afresh }
  }

  prove without(ids[..0], meetings) == meetings
  prove total_owed(bookings, verdicts, quote)
    <= total_owed(booked_without(ids[..0], meetings, verdicts, quote, campus), verdicts, quote)
  prove ids[..ids.size] == ids
  prove without(ids[..ids.size], meetings) == still_needed(meetings, verdicts)
  prove total_owed(bookings, verdicts, quote) <= total_owed(
    booked_without(ids[..ids.size], meetings, verdicts, quote, campus),
    verdicts,
    quote,
  )
  bookings
}

// What's left of the bookings that were made once the classes with these ids had been canceled.
fn booked_without(
  ids: [Int],
  meetings: [Meeting],
  verdicts: Verdicts,
  quote: Quote,
  campus: Campus,
) -> List<Booking> {
  proved require every id in ids { verdicts.get(id) == :in_time }
  claim every meeting: Meeting {
    times_booked(meeting, result)
      == if is_needed(meeting, verdicts) { meetings.count(wanted => wanted == meeting) } else { 0 }
  }

  claim every booking in result {
    is_walkable(booking, campus) and was_allowed(booking, meetings, verdicts, quote)
  }

  claim total_owed(result, verdicts, quote)
    <= total_owed(arrange(without(ids, meetings), quote, campus), verdicts, quote)
  claim total_owed(result, verdicts, quote)
    <= arrange(without(ids, meetings), quote, campus).sum(booking => full_price(booking, quote))
  claim total_owed(result, verdicts, quote) <= full_price_apart(without(ids, meetings), quote)
  claim total_owed(result, verdicts, quote) == owed_if_kept(ids, meetings, verdicts, quote, campus)
  claim if every _, verdict in verdicts { verdict != :in_time } {
    is_well_joined(result, quote, campus)
  }

  made = arrange(without(ids, meetings), quote, campus)
  prove every booking in made {
    every meeting in booking.meetings { times_booked(meeting, made) > 0 }
  }

  prove every booking in made { booking.meetings.all(meeting => meetings.has(meeting)) }
  prove every booking in made { owed(booking, verdicts, quote) <= full_price(booking, quote) } by {
    tariff_lemmas.canceling_late_never_adds(booking, verdicts, quote)
  }

  without_canceled(made, verdicts)
}

fn without(ids: [Int], meetings: [Meeting]) -> List<Meeting> {
  meetings.filter(meeting => not ids.has(meeting.course_id))
}

pub fn still_needed(meetings: [Meeting], verdicts: Verdicts) -> List<Meeting> {
  meetings.filter(meeting => is_needed(meeting, verdicts))
}

fn without_canceled(bookings: [Booking], verdicts: Verdicts) -> List<Booking> {
  claim every meeting: Meeting {
    times_booked(meeting, result)
      == if is_needed(meeting, verdicts) { times_booked(meeting, bookings) } else { 0 }
  }

  claim every campus: Campus {
    if bookings.all(booking => is_walkable(booking, campus)) {
      result.all(booking => is_walkable(booking, campus))
    }
  }

  claim every quote: Quote {
    total_owed(result, verdicts, quote) == bookings.sum(it => owed_for_rest(it, verdicts, quote))
  }

  claim every quote: Quote {
    total_owed(result, verdicts, quote) <= total_owed(bookings, verdicts, quote)
  }

  claim every rest in result {
    not rest.meetings.is_empty() and any made in bookings {
      rest.meetings == made.meetings.filter(it => is_needed(it, verdicts))
    }
  }

  claim if (every _, verdict in verdicts { verdict != :in_time })
      and bookings.all(it => not it.meetings.is_empty()) {
    result == bookings
  }

  var kept = List<Booking>()
  for booking in bookings {
    rest = Booking { ..booking, meetings: still_needed(booking.meetings, verdicts) }

    prove every quote: Quote {
      0 <= owed(rest, verdicts, quote) <= owed(booking, verdicts, quote)
        and owed(rest, verdicts, quote) == owed_for_rest(booking, verdicts, quote)
    } by {
      tariff_lemmas.leaving_never_adds(booking, rest, verdicts, quote)
    }

    prove every quote: Quote {
      if rest.meetings.is_empty() { owed(rest, verdicts, quote) == 0 }
    }

    if not rest.meetings.is_empty() { kept.push(rest) }
  }

  kept
}

fn cost(bookings: [Booking], verdicts: Verdicts, quote: Quote) -> Money {
  claim result.units == total_owed(bookings, verdicts, quote)

  bookings.sum(booking => Bill.of(booking, verdicts, quote).total)
}
