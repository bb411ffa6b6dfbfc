// What README.md promises of cancellations, by comparing one day with another. Nothing here runs.
// rebooking.stet says why these spell out 5.
import time
import ./booking { Booking, Meeting }
import ./campus { Campus }
import ./notice { Verdicts }
import ./plan { Cancellation, Plan }
import ./promises { cancels_one_in_time, is_booked_rightly }
import ./quote { Quote }
import ./rebooking { is_cheapest_way, may_leave_out, owed_if_kept, timely_ids, without }
import ./rebooking_lemmas { leaving_out_twice, reordering_verdicts_changes_nothing }
import ./schedule { BookedDay, book_date }
import ./tariff { cancels_more, owed_for_rest }
import ./tariff_lemmas
import ./what_if_lemmas {
  day_costs_no_more, order_is_kept, others_keep_their_verdicts, own_verdict_is_no_worse,
  same_verdicts,
}

// A timely cancellation costs nothing, whatever else is canceled that day. `total` is what the day
// costs, and `total_without` is what it would if the classes in `gone` had never been planned.
pub proof fn timely_cancellations_are_free(
  total: Int,
  verdicts: Verdicts,
  total_without: Int,
  others: Verdicts,
  gone: [Int],
  meetings: [Meeting],
  quote: Quote,
  campus: Campus,
) {
  require timely_ids(verdicts).size <= 5
  require every id in gone { verdicts.get(id) == :in_time }
  require cancels_more(verdicts, others)
  require is_cheapest_way(total, meetings, verdicts, quote, campus)
  require is_cheapest_way(total_without, without(gone, meetings), others, quote, campus)
  claim total <= total_without

  prove every made: Booking {
    owed_for_rest(made, verdicts, quote) <= owed_for_rest(made, others, quote)
  } by {
    tariff_lemmas.canceling_more_never_adds_to_a_booking(made, verdicts, others, quote)
  }

  // Each way to book the day without those classes is also a way to book it with them canceled.
  prove every left_out: List<Int> {
    if may_leave_out(left_out, timely_ids(others)) {
      total <= owed_if_kept(left_out, without(gone, meetings), others, quote, campus)
    }
  } by {
    both = timely_ids(verdicts).filter(id => gone.has(id) or left_out.has(id))
    prove every id in left_out { timely_ids(others).has(id) }
    prove every id: Int { both.has(id) == (gone.has(id) or left_out.has(id)) }
    leaving_out_twice(gone, left_out, both, meetings)
    prove may_leave_out(both, timely_ids(verdicts))
    prove total <= owed_if_kept(both, meetings, verdicts, quote, campus)
  }
}

// Canceling a meeting never raises its day's cost, even if it was already canceled.
pub proof fn canceling_never_adds(cancellation: Cancellation, before: Plan, after: Plan) {
  require after.has_recorded(cancellation, before)

  spec quote = before.quote()
  claim if book_date(before, quote, cancellation.date) returns was
      and book_date(after, quote, cancellation.date) returns now {
    now.cents() <= was.cents()
  }

  prove every was: BookedDay {
    every now: BookedDay {
      if is_booked_rightly(was, before, quote)
          and is_booked_rightly(now, after, quote)
          and now.meetings == was.meetings
          and now.date == was.date
          and was.date == cancellation.date {
        now.cents() <= was.cents()
      }
    }
  } by {
    others_keep_their_verdicts(cancellation, was, before, now, after, quote)
    own_verdict_is_no_worse(cancellation, was, before, now, after, quote)
    order_is_kept(cancellation, was, before, now, after, quote)
    day_costs_no_more(now, after, was, before, quote)
  }
}

// The same cancellations cost the same in whatever order they were recorded, if at most five of the
// day's are in time.
pub proof fn recording_order_never_matters(plan: Plan, other: Plan, quote: Quote, date: time.Date) {
  require other.differs_only_in_order(plan)
  claim if book_date(plan, quote, date) returns one
      and book_date(other, quote, date) returns another {
    if timely_ids(one.verdicts).size <= 5 { one.cents() == another.cents() }
  }

  prove every one: BookedDay {
    every another: BookedDay {
      if is_booked_rightly(one, plan, quote)
          and is_booked_rightly(another, other, quote)
          and another.meetings == one.meetings
          and another.date == one.date
          and timely_ids(one.verdicts).size <= 5 {
        one.cents() == another.cents()
      }
    }
  } by {
    same_verdicts(one, plan, another, other, quote)
    same_verdicts(another, other, one, plan, quote)
    permutation_filter(
      plan.cancellations,
      other.cancellations,
      it => cancels_one_in_time(it, one.meetings, one.date, quote),
    )
    prove timely_ids(another.verdicts).size == timely_ids(one.verdicts).size
    reordering_verdicts_changes_nothing(
      one.cents(),
      one.verdicts,
      another.cents(),
      another.verdicts,
      one.meetings,
      quote,
      plan.campus,
    )
  }
}
