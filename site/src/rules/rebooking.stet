// A day's bookings, after its cancellations. The words that the claims use are defined at the end.
import ./bill { Bill }
import ./booking { Booking, Meeting }
import ./campus { Campus }
import ./joining { are_as_made, arrange, is_allowed, is_walkable, is_well_joined, times_booked }
import ./money { Money }
import ./notice { Verdicts }
import ./quote { Quote }
import ./tariff { full_price, full_price_apart, owed, owed_for_rest }
import ./tariff_lemmas

// How many of a day's timely cancellations are tried in every combination. Each one doubles the
// work, and five is a full day for one student. The claims spell out 5 because that's what
// README.md promises. If they used this name, lowering it would weaken them too, and no proof would
// fail.
const most_combined = 5

// A class that's canceled late stays in its booking, since there was no time to change that. One
// that's canceled in time lets the day be booked afresh. But that can cost more, as when the class
// linked two others, and it can suit one canceled class and not another. So each choice of them is
// tried, and the cheapest way stands. At a tie, the day is booked without them all.
pub fn book_day(
  meetings: [Meeting],
  verdicts: Verdicts,
  quote: Quote,
  campus: Campus,
) -> List<Booking> {
  claim every meeting: Meeting {
    times_booked(meeting, result)
      == if is_needed(meeting, verdicts) { meetings.count(wanted => wanted == meeting) } else { 0 }
  }

  claim every booking in result {
    is_walkable(booking, campus) and was_allowed(booking, meetings, verdicts, quote)
  }

  claim if every _, verdict in verdicts { verdict != :in_time } {
    is_well_joined(result, quote, campus)
  }

  claim is_cheapest_way(total_owed(result, verdicts, quote), meetings, verdicts, quote, campus)

  // Canceling never costs more than going ahead.
  claim if arrange(meetings, quote, campus) returns planned {
    total_owed(result, verdicts, quote) <= planned.sum(booking => full_price(booking, quote))
  }

  // Nor do the classes that were canceled in time cost more than if they'd never been planned.
  claim if arrange(still_needed(meetings, verdicts), quote, campus) returns fresh {
    total_owed(result, verdicts, quote) <= total_owed(fresh, verdicts, quote)
  }

  // And whatever was joined, the day costs no more than a booking for each class that's left.
  claim total_owed(result, verdicts, quote)
    <= full_price_apart(still_needed(meetings, verdicts), quote)

  ids = timely_ids(verdicts)
  choices = choices_to_leave_out(ids)
  var bookings = booked_without(choices[0], meetings, verdicts, quote, campus)
  for next in 1..choices.size {
    invariant any tried in 0..next {
      identical(bookings, booked_without(choices[tried], meetings, verdicts, quote, campus))
    }

    invariant every tried in 0..next {
      total_owed(bookings, verdicts, quote)
        <= owed_if_kept(choices[tried], meetings, verdicts, quote, campus)
    }

    afresh = booked_without(choices[next], meetings, verdicts, quote, campus)
    if cost(afresh, verdicts, quote) <= cost(bookings, verdicts, quote) { bookings = afresh }
  }

  prove every left_out: List<Int> {
    if may_leave_out(left_out, ids) {
      total_owed(bookings, verdicts, quote)
        <= owed_if_kept(left_out, meetings, verdicts, quote, campus)
    }
  } by {
    prove every choice in choices {
      if every id: Int { choice.has(id) == left_out.has(id) } {
        identical(without(choice, meetings), without(left_out, meetings))
      }
    } by {
      filter_same(
        meetings,
        it => not choice.has(it.course_id),
        it => not left_out.has(it.course_id),
      )
    }
  }

  // The first choice is the day as it was planned, and the last has none of the canceled classes.
  proof filter_all(meetings, meeting => not choices[0].has(meeting.course_id))
  proof filter_same(
    meetings,
    meeting => not ids.has(meeting.course_id),
    meeting => is_needed(meeting, verdicts),
  )

  prove without(choices[0], meetings) == meetings
  prove total_owed(bookings, verdicts, quote)
    <= total_owed(booked_without(choices[0], meetings, verdicts, quote, campus), verdicts, quote)
  spec last = choices[choices.size - 1]
  prove without(last, meetings) == still_needed(meetings, verdicts)
  prove total_owed(bookings, verdicts, quote)
    <= total_owed(booked_without(last, meetings, verdicts, quote, campus), verdicts, quote)
  bookings
}

// The classes that were canceled in time, in the order that they were recorded.
pub fn timely_ids(verdicts: Verdicts) -> List<Int> {
  claim result == verdicts.entry_list().filter(it => it.value == :in_time).map(it => it.key)
  claim every id: Int { result.has(id) == (verdicts.get(id) == :in_time) }

  var ids = List<Int>()
  for id, verdict in verdicts {
    if verdict == :in_time { ids.push(id) }
  }

  ids
}

// The choices run from none of the ids to all of them.
fn choices_to_leave_out(ids: [Int]) -> List<List<Int>> {
  claim result.size > 0 and result[0].is_empty() and result[result.size - 1] == ids
  claim every choice in result { may_leave_out(choice, ids) }
  claim every left_out: List<Int> {
    if may_leave_out(left_out, ids) {
      any choice in result {
        every id: Int { choice.has(id) == left_out.has(id) }
      }
    }
  }

  var choices: List<List<Int>> = [[]]
  for done, id in ids {
    invariant done > 5 or every choice in choices { choice.all(it => ids[..done].has(it)) }
    invariant every count in 0..=done { choices.has(ids[..count]) }
    invariant every left_out: List<Int> {
      choices.has(ids[..min(done, 5)].filter(it => left_out.has(it)))
    }

    if done < most_combined {
      choices.append(choices.map(choice => choice + [id]))
    } else {
      choices.push(ids[..=done])
    }
  }

  choices
}

// What's left of the bookings that were made once the classes with these ids had been canceled.
fn booked_without(
  ids: [Int],
  meetings: [Meeting],
  verdicts: Verdicts,
  quote: Quote,
  campus: Campus,
) -> List<Booking> {
  proved require every id in ids { verdicts.get(id) == :in_time }
  claim every meeting: Meeting {
    times_booked(meeting, result)
      == if is_needed(meeting, verdicts) { meetings.count(wanted => wanted == meeting) } else { 0 }
  }

  claim every booking in result {
    is_walkable(booking, campus) and was_allowed(booking, meetings, verdicts, quote)
  }

  claim total_owed(result, verdicts, quote)
    <= total_owed(arrange(without(ids, meetings), quote, campus), verdicts, quote)
  claim total_owed(result, verdicts, quote)
    <= arrange(without(ids, meetings), quote, campus).sum(booking => full_price(booking, quote))
  claim total_owed(result, verdicts, quote) <= full_price_apart(without(ids, meetings), quote)
  claim total_owed(result, verdicts, quote) == owed_if_kept(ids, meetings, verdicts, quote, campus)
  claim if every _, verdict in verdicts { verdict != :in_time } {
    is_well_joined(result, quote, campus)
  }

  made = arrange(without(ids, meetings), quote, campus)
  prove every booking in made {
    every meeting in booking.meetings { times_booked(meeting, made) > 0 }
  }

  prove every booking in made { booking.meetings.all(meeting => meetings.has(meeting)) }
  prove every booking in made { owed(booking, verdicts, quote) <= full_price(booking, quote) } by {
    tariff_lemmas.canceling_late_never_adds(booking, verdicts, quote)
  }

  without_canceled(made, verdicts)
}

pub fn without(ids: [Int], meetings: [Meeting]) -> List<Meeting> {
  meetings.filter(meeting => not ids.has(meeting.course_id))
}

pub fn is_needed(meeting: Meeting, verdicts: Verdicts) -> Bool {
  verdicts.get(meeting.course_id) != :in_time
}

pub fn still_needed(meetings: [Meeting], verdicts: Verdicts) -> List<Meeting> {
  meetings.filter(meeting => is_needed(meeting, verdicts))
}

fn without_canceled(bookings: [Booking], verdicts: Verdicts) -> List<Booking> {
  proved require are_as_made(bookings)
  claim every meeting: Meeting {
    times_booked(meeting, result)
      == if is_needed(meeting, verdicts) { times_booked(meeting, bookings) } else { 0 }
  }

  claim every campus: Campus {
    if bookings.all(booking => is_walkable(booking, campus)) {
      result.all(booking => is_walkable(booking, campus))
    }
  }

  claim every quote: Quote {
    total_owed(result, verdicts, quote) == bookings.sum(it => owed_for_rest(it, verdicts, quote))
  }

  claim every quote: Quote {
    total_owed(result, verdicts, quote) <= total_owed(bookings, verdicts, quote)
  }

  claim every rest in result {
    not rest.meetings.is_empty() and any made in bookings {
      rest.meetings == made.meetings.filter(it => is_needed(it, verdicts))
        and rest.canceled == made.meetings.filter(it => not is_needed(it, verdicts))
    }
  }

  claim if (every _, verdict in verdicts { verdict != :in_time })
      and bookings.all(it => not it.meetings.is_empty()) {
    result == bookings
  }

  var kept = List<Booking>()
  for booking in bookings {
    rest = Booking {
      ..booking,
      meetings: still_needed(booking.meetings, verdicts),
      canceled: booking.meetings.filter(meeting => not is_needed(meeting, verdicts)),
    }

    prove every quote: Quote {
      0 <= owed(rest, verdicts, quote) <= owed(booking, verdicts, quote)
        and owed(rest, verdicts, quote) == owed_for_rest(booking, verdicts, quote)
    } by {
      tariff_lemmas.leaving_never_adds(booking, rest, verdicts, quote)
    }

    prove every quote: Quote {
      if rest.meetings.is_empty() { owed(rest, verdicts, quote) == 0 }
    }

    if not rest.meetings.is_empty() { kept.push(rest) }
  }

  kept
}

fn cost(bookings: [Booking], verdicts: Verdicts, quote: Quote) -> Money {
  claim result.units == total_owed(bookings, verdicts, quote)

  bookings.sum(booking => Bill.of(booking, verdicts, quote).total)
}

pub spec fn total_owed(bookings: [Booking], verdicts: Verdicts, quote: Quote) -> Int {
  bookings.sum(booking => owed(booking, verdicts, quote))
}

// The agency's terms allow this booking, or would with some classes that were canceled in time back
// in it, which are the ones that it lists. It isn't empty.
pub spec fn was_allowed(
  booking: Booking,
  meetings: [Meeting],
  verdicts: Verdicts,
  quote: Quote,
) -> Bool {
  opaque
  not booking.meetings.is_empty() and any made: Booking {
    is_allowed(made, quote)
      and made.meetings.all(meeting => meetings.has(meeting))
      and booking.meetings == made.meetings.filter(meeting => is_needed(meeting, verdicts))
      and booking.canceled == made.meetings.filter(meeting => not is_needed(meeting, verdicts))
  }
}

// What would be owed now for the bookings that were made without the classes that have these ids.
pub spec fn owed_if_kept(
  ids: [Int],
  meetings: [Meeting],
  verdicts: Verdicts,
  quote: Quote,
  campus: Campus,
) -> Int {
  arrange(without(ids, meetings), quote, campus).sum(made => owed_for_rest(made, verdicts, quote))
}

// A day may be booked without any of the first five classes that were canceled in time. After
// those, it's booked without all that had been canceled by then. See `most_combined` for the 5.
pub spec fn may_leave_out(left_out: [Int], ids: [Int]) -> Bool {
  left_out.all(id => ids[..min(ids.size, 5)].has(id))
    or (left_out.size <= ids.size and left_out == ids[..left_out.size])
}

// Of the ways that the day may be booked, the cheapest costs `total`.
pub spec fn is_cheapest_way(
  total: Int,
  meetings: [Meeting],
  verdicts: Verdicts,
  quote: Quote,
  campus: Campus,
) -> Bool {
  opaque
  ids = timely_ids(verdicts)
  (any left_out: List<Int> {
    may_leave_out(left_out, ids)
      and total == owed_if_kept(left_out, meetings, verdicts, quote, campus)
  })
    and every left_out: List<Int> {
      if may_leave_out(left_out, ids) {
        total <= owed_if_kept(left_out, meetings, verdicts, quote, campus)
      }
    }
}
