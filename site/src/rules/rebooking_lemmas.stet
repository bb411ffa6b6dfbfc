// How the cheapest way to book a day follows its verdicts.
import ./booking { Booking, Meeting }
import ./campus { Campus }
import ./cancellation_promises { timely_cancellations_are_free }
import ./notice { Verdicts }
import ./quote { Quote }
import ./rebooking { is_cheapest_way, may_leave_out, owed_if_kept, timely_ids, without }
import ./tariff { cancels_more, owed_for_rest }
import ./tariff_lemmas

// Further cancellations leave each earlier way of booking the day open, and none of those dearer.
pub proof fn canceling_more_never_adds_to_a_day(
  total_after: Int,
  after: Verdicts,
  total_before: Int,
  before: Verdicts,
  meetings: [Meeting],
  quote: Quote,
  campus: Campus,
) {
  require is_cheapest_way(total_before, meetings, before, quote, campus)
  require is_cheapest_way(total_after, meetings, after, quote, campus)
  require cancels_more(after, before)
  require timely_ids(before).size <= timely_ids(after).size
    and timely_ids(after)[..timely_ids(before).size] == timely_ids(before)
  claim total_after <= total_before

  prove every made: Booking {
    owed_for_rest(made, after, quote) <= owed_for_rest(made, before, quote)
  } by {
    tariff_lemmas.canceling_more_never_adds_to_a_booking(made, after, before, quote)
  }

  prove every left_out: List<Int> {
    if may_leave_out(left_out, timely_ids(before)) {
      total_after <= owed_if_kept(left_out, meetings, before, quote, campus)
    }
  } by {
    prove may_leave_out(left_out, timely_ids(after))
  }
}

// The two sets of verdicts differ only in their order.
pub proof fn reordering_verdicts_changes_nothing(
  total: Int,
  verdicts: Verdicts,
  other_total: Int,
  reordered: Verdicts,
  meetings: [Meeting],
  quote: Quote,
  campus: Campus,
) {
  require timely_ids(verdicts).size <= 5 and timely_ids(reordered).size <= 5
  require every id: Int { verdicts.get(id) == reordered.get(id) }
  require is_cheapest_way(total, meetings, verdicts, quote, campus)
  require is_cheapest_way(other_total, meetings, reordered, quote, campus)
  claim total == other_total

  // With no class gone, each total is at most the other.
  gone = timely_ids(verdicts)[..0]
  filter_all(meetings, meeting => not gone.has(meeting.course_id))
  timely_cancellations_are_free(
    total, verdicts, other_total, reordered, gone, meetings, quote, campus,
  )
  timely_cancellations_are_free(
    other_total, reordered, total, verdicts, gone, meetings, quote, campus,
  )
}

pub proof fn leaving_out_twice(first: [Int], second: [Int], both: [Int], meetings: [Meeting]) {
  require every id: Int { both.has(id) == (first.has(id) or second.has(id)) }
  claim identical(without(second, without(first, meetings)), without(both, meetings))

  if meetings.size > 0 {
    leaving_out_twice(first, second, both, meetings[..meetings.size - 1])
  }
}
