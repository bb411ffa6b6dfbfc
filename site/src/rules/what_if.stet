// What a date would cost without its cancellations, or with one more.
import time
import ./booking { Meeting }
import ./course { Minute, minute_of }
import ./plan { Cancellation, Plan }
import ./promises {
  cancels_one_in_time, is_booked_rightly, is_in_order_recorded, is_judged, is_timetable,
}
import ./quote { Quote }
import ./rebooking { is_cheapest_way, timely_ids }
import ./schedule { BookedDay, book_date, timetable }
import ./tariff { cancels_more }

part what_if_lemmas

// The date as it would be if none of its classes had been canceled.
pub fn as_planned(plan: Plan, quote: Quote, date: time.Date) -> BookedDay {
  claim result.date == date and result.verdicts.is_empty()
  claim if book_date(plan, quote, date) returns day {
    day.meetings == result.meetings and day.cents() <= result.cents()
  }

  untouched = plan.without_cancellations()
  planned = book_date(untouched, quote, date)
  proof same_timetable(plan, untouched, quote, date)
  prove planned.verdicts.is_empty()
  prove every day: BookedDay {
    if is_booked_rightly(day, plan, quote)
        and day.date == date
        and day.meetings == planned.meetings {
      day.cents() <= planned.cents()
    }
  } by {
    day_costs_no_more(day, plan, planned, untouched, quote)
  }

  planned
}

// Canceling a meeting never raises its day's cost, even if it was already canceled.
pub proof fn canceling_never_adds(cancellation: Cancellation, before: Plan, after: Plan) {
  require after.has_recorded(cancellation, before)

  spec quote = before.quote()
  claim if book_date(before, quote, cancellation.date) returns was
      and book_date(after, quote, cancellation.date) returns now {
    now.cents() <= was.cents()
  }

  same_timetable(before, after, quote, cancellation.date)
  prove every was: BookedDay {
    every now: BookedDay {
      if is_booked_rightly(was, before, quote)
          and is_booked_rightly(now, after, quote)
          and now.meetings == was.meetings
          and now.date == was.date
          and was.date == cancellation.date {
        now.cents() <= was.cents()
      }
    }
  } by {
    others_keep_their_verdicts(cancellation, was, before, now, after, quote)
    own_verdict_is_no_worse(cancellation, was, before, now, after, quote)
    order_is_kept(cancellation, was, before, now, after, quote)
    day_costs_no_more(now, after, was, before, quote)
  }
}

// The same cancellations cost the same in whatever order they were recorded, if at most five of the
// day's are in time.
pub proof fn recording_order_never_matters(plan: Plan, other: Plan, quote: Quote, date: time.Date) {
  require other.differs_only_in_order(plan)
  claim if book_date(plan, quote, date) returns one
      and book_date(other, quote, date) returns another {
    if timely_ids(one.verdicts).size <= 5 { one.cents() == another.cents() }
  }

  same_timetable(plan, other, quote, date)
  prove every one: BookedDay {
    every another: BookedDay {
      if is_booked_rightly(one, plan, quote)
          and is_booked_rightly(another, other, quote)
          and another.meetings == one.meetings
          and another.date == one.date
          and timely_ids(one.verdicts).size <= 5 {
        one.cents() == another.cents()
      }
    }
  } by {
    same_verdicts(one, plan, another, other, quote)
    same_verdicts(another, other, one, plan, quote)
    permutation_filter(
      plan.cancellations,
      other.cancellations,
      it => cancels_one_in_time(it, one.meetings, one.date, quote),
    )
    prove timely_ids(another.verdicts).size == timely_ids(one.verdicts).size
    rebooking.reordering_verdicts_changes_nothing(
      one.cents(),
      one.verdicts,
      another.cents(),
      another.verdicts,
      one.meetings,
      quote,
      plan.campus,
    )
  }
}
