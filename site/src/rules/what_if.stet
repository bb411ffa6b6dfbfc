// What a date would cost without its cancellations.
import time
import ./plan { Plan }
import ./promises { is_booked_rightly }
import ./quote { Quote }
import ./schedule { BookedDay, book_date }
import ./what_if_lemmas { day_costs_no_more }

// The date as it would be if none of its classes had been canceled.
pub fn as_planned(plan: Plan, quote: Quote, date: time.Date) -> BookedDay {
  claim result.date == date and result.verdicts.is_empty()
  claim if book_date(plan, quote, date) returns day {
    day.meetings == result.meetings and day.cents() <= result.cents()
  }

  untouched = plan.without_cancellations()
  planned = book_date(untouched, quote, date)
  prove planned.verdicts.is_empty()
  prove every day: BookedDay {
    if is_booked_rightly(day, plan, quote)
        and day.date == date
        and day.meetings == planned.meetings {
      day.cents() <= planned.cents()
    }
  } by {
    day_costs_no_more(day, plan, planned, untouched, quote)
  }

  planned
}
