// The agency's terms as formulas, in cents. Nothing here runs. The claims in the other files say
// that the code agrees with it.
import ./booking { Booking, Meeting }
import ./notice { Verdicts }
import ./quote { Quote, Rates, Step }

// The minutes from the start of the earliest class to the end of the latest.
pub spec fn span(classes: [Meeting]) -> Int {
  claim result >= 0
  claim every first in classes {
    every last in classes { last.end - first.start <= result }
  }

  claim classes.is_empty() or any first in classes {
    any last in classes { last.end - first.start == result }
  }

  earliest = classes.min_by(meeting => meeting.start) else return 0
  latest = classes.max_by(meeting => meeting.end) else return 0
  latest.end - earliest.start
}

pub spec fn cents_for(minutes: Int, rates: Rates) -> Int {
  (rates.hourly.units * minutes + 30) / 60
}

// The minimum is compared once with the whole span, and never with a single class.
pub spec fn billable(minutes: Int, rates: Rates, step: Step) -> Int {
  if minutes <= rates.minimum { rates.minimum } else { minutes.ceil_div(step) * step }
}

// One person's time and preparation.
pub spec fn labor(classes: [Meeting], rates: Rates, step: Step) -> Int {
  if classes.is_empty() { return 0 }
  cents_for(billable(span(classes), rates, step), rates)
    + cents_for(rates.preparation * classes.count(meeting => meeting.needs_preparation), rates)
}

pub spec fn trip(classes: [Meeting], rates: Rates) -> Int {
  if classes.is_empty() { 0 } else { cents_for(rates.travel_time, rates) + rates.travel_fee.units }
}

pub spec fn one_person(classes: [Meeting], rates: Rates, step: Step) -> Int {
  labor(classes, rates, step) + trip(classes, rates)
}

// One person is paid for all of a booking's classes, and another for those that need two.
pub spec fn full_price(booking: Booking, quote: Quote) -> Int {
  opaque
  rates = quote.rates(booking.service)
  one_person(booking.meetings, rates, quote.step)
    + one_person(booking.meetings.filter(meeting => meeting.people == 2), rates, quote.step)
}

// What the classes would cost with a booking for each.
pub spec fn full_price_apart(classes: [Meeting], quote: Quote) -> Int {
  classes.sum(meeting => full_price(Booking.of(meeting), quote))
}

pub spec fn not_late(classes: [Meeting], verdicts: Verdicts) -> [Meeting] {
  classes.filter(meeting => verdicts.get(meeting.course_id) != :late)
}

// A late cancellation is charged a share of the labor that it frees. Nobody travels to it.
pub spec fn one_person_owed(
  classes: [Meeting],
  verdicts: Verdicts,
  rates: Rates,
  quote: Quote,
) -> Int {
  worked = not_late(classes, verdicts)
  freed = labor(classes, rates, quote.step) - labor(worked, rates, quote.step)
  one_person(worked, rates, quote.step) + (freed * quote.late_percent + 50) / 100
}

pub spec fn owed(booking: Booking, verdicts: Verdicts, quote: Quote) -> Int {
  opaque
  rates = quote.rates(booking.service)
  paired = booking.meetings.filter(meeting => meeting.people == 2)
  one_person_owed(booking.meetings, verdicts, rates, quote)
    + one_person_owed(paired, verdicts, rates, quote)
}

pub spec fn not_freed(classes: [Meeting], verdicts: Verdicts) -> [Meeting] {
  classes.filter(meeting => verdicts.get(meeting.course_id) != :in_time)
}

// What's owed for a booking once the classes that were canceled in time have left it.
pub spec fn owed_for_rest(booking: Booking, verdicts: Verdicts, quote: Quote) -> Int {
  opaque
  rates = quote.rates(booking.service)
  paired = booking.meetings.filter(meeting => meeting.people == 2)
  one_person_owed(not_freed(booking.meetings, verdicts), verdicts, rates, quote)
    + one_person_owed(not_freed(paired, verdicts), verdicts, rates, quote)
}

// Each class that's canceled `before` is canceled `after` too, with a verdict that's no worse.
pub spec fn cancels_more(after: Verdicts, before: Verdicts) -> Bool {
  every id, verdict in before {
    verdict == :no_show or after.get(id) == :in_time or after.get(id) == verdict
  }
}
