// What README.md promises of evenings and weekends. Nothing here runs.
import time
import ./booking { Booking, Meeting }
import ./course { minute_of, weekday_of }
import ./notice { Verdicts }
import ./plan { Plan }
import ./promises { joins_by_the_terms, keeps_rules }
import ./quote { BusinessHours, Quote, Rates }
import ./schedule { book_date }
import ./stay_terms { StayTerms }
import ./tariff { SpecStay }

part extra_lemmas

// A bill is priced as a weekend's just if its date is a Saturday or a Sunday.
pub proof fn bills_follow_the_calendar(plan: Plan, quote: Quote, date: time.Date) {
  claim if book_date(plan, quote, date) returns day {
    every bill in day.bills {
      bill.booking.is_weekend == (weekday_of(date) is :saturday | :sunday)
    }
  }

  if book_date(plan, quote, date) returns day {
    prove keeps_rules(day.bills, day.meetings, day.verdicts, quote, plan.campus)
    prove joins_by_the_terms(day.bills, day.meetings, day.verdicts, quote, plan.campus)
    prove every bill in day.bills { not bill.booking.meetings.is_empty() }
    prove every bill in day.bills { day.meetings.has(bill.booking.meetings[0]) }
  }
}

// On a weekday whose classes are all within business hours, each bill is what it would be without
// these rates.
pub proof fn a_business_day_pays_no_extra(
  plan: Plan,
  quote: Quote,
  ordinary: Quote,
  date: time.Date,
) {
  require is_without_extra(ordinary, quote) and weekday_of(date) is not :saturday | :sunday
  claim if book_date(plan, quote, date) returns day
      and is_within_hours(day.meetings, quote.business_hours) {
    every bill in day.bills {
      bill.total.units == tariff.owed(bill.booking, day.verdicts, ordinary)
    }
  }

  bills_follow_the_calendar(plan, quote, date)
  if book_date(plan, quote, date) returns day
      and is_within_hours(day.meetings, quote.business_hours) {
    prove keeps_rules(day.bills, day.meetings, day.verdicts, quote, plan.campus)
    prove joins_by_the_terms(day.bills, day.meetings, day.verdicts, quote, plan.campus)
    prove every bill in day.bills { bill.booking.canceled.all(it => day.meetings.has(it)) }
    prove every bill in day.bills {
      tariff.owed(bill.booking, day.verdicts, quote)
        == tariff.owed(bill.booking, day.verdicts, ordinary)
    } by {
      business_hours_cost_no_more(bill.booking, day.verdicts, quote, ordinary)
    }
  }
}

// So does every other booking that could have been made of such classes.
pub proof fn business_hours_cost_no_more(
  booking: Booking,
  verdicts: Verdicts,
  quote: Quote,
  ordinary: Quote,
) {
  require is_without_extra(ordinary, quote)
  require not booking.is_weekend and is_within_hours(booking.meetings, quote.business_hours)
  require is_within_hours(booking.canceled, quote.business_hours)
  claim tariff.full_price(booking, quote) == tariff.full_price(booking, ordinary)
  claim tariff.owed(booking, verdicts, quote) == tariff.owed(booking, verdicts, ordinary)

  (terms, plain) = (tariff.terms_of(booking, quote), tariff.terms_of(booking, ordinary))
  same_for_one_person(tariff.first_stay(booking), verdicts, terms, plain)
  same_for_one_person(tariff.second_stay(booking), verdicts, terms, plain)
}

spec fn is_within_hours(classes: [Meeting], hours: BusinessHours) -> Bool {
  every it in classes {
    minute_of(hours.start) <= it.start and it.end <= minute_of(hours.end)
  }
}

spec fn without_extra(rates: Rates) -> Rates { Rates { ..rates, evening: none, weekend: none } }

// `ordinary` is the quote with neither an evening nor a weekend rate.
spec fn is_without_extra(ordinary: Quote, quote: Quote) -> Bool {
  ordinary == Quote {
    ..quote,
    interpreting: without_extra(quote.interpreting),
    captioning: without_extra(quote.captioning),
  }
}
