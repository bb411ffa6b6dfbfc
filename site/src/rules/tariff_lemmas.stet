// Why taking classes out of a booking can't raise its price.
import ./booking { Booking, Meeting }
import ./notice { Verdicts }
import ./quote { Quote, Rates, Step }
import ./tariff {
  billable, cents_for, full_price, labor, one_person, one_person_owed, owed, span, trip,
}

// `rest` is what's left of the booking after the cancellations that came in time.
pub proof fn canceling_never_adds(
  booking: Booking,
  rest: Booking,
  verdicts: Verdicts,
  quote: Quote,
) {
  require rest.service == booking.service
  require rest.meetings
    == booking.meetings.filter(meeting => verdicts.get(meeting.course_id) != :in_time)
  claim 0 <= owed(rest, verdicts, quote) <= full_price(booking, quote)

  rates = quote.rates(booking.service)
  owes_no_more(rest.meetings, booking.meetings, verdicts, rates, quote)
  owes_no_more(
    rest.meetings.filter(meeting => meeting.people == 2),
    booking.meetings.filter(meeting => meeting.people == 2),
    verdicts,
    rates,
    quote,
  )
}

spec fn is_part_of(part: [Meeting], whole: [Meeting]) -> Bool {
  part.all(meeting => whole.has(meeting))
    and part.count(meeting => meeting.needs_preparation)
      <= whole.count(meeting => meeting.needs_preparation)
}

proof fn owes_no_more(
  part: [Meeting],
  whole: [Meeting],
  verdicts: Verdicts,
  rates: Rates,
  quote: Quote,
) {
  require is_part_of(part, whole)
  claim 0 <= one_person_owed(part, verdicts, rates, quote) <= one_person(whole, rates, quote.step)

  worked = part.filter(meeting => verdicts.get(meeting.course_id) != :late)
  costs_no_more(worked, part, rates, quote.step)
  costs_no_more(part, whole, rates, quote.step)
  freed = labor(part, rates, quote.step) - labor(worked, rates, quote.step)
  prove 0 <= (freed * quote.late_percent + 50) / 100 <= freed
}

proof fn costs_no_more(part: [Meeting], whole: [Meeting], rates: Rates, step: Step) {
  require is_part_of(part, whole)
  claim 0 <= labor(part, rates, step) <= labor(whole, rates, step)
  claim 0 <= trip(part, rates) <= trip(whole, rates)

  prove if not part.is_empty() { whole.has(part[0]) }
  prove span(part) <= span(whole)

  billable_grows(span(part), span(whole), rates, step)
  cents_grow(billable(span(part), rates, step), billable(span(whole), rates, step), rates)
  cents_grow(
    rates.preparation * part.count(meeting => meeting.needs_preparation),
    rates.preparation * whole.count(meeting => meeting.needs_preparation),
    rates,
  )
}

proof fn billable_grows(fewer: Int, more: Int, rates: Rates, step: Step) {
  require 0 <= fewer <= more
  claim 0 <= billable(fewer, rates, step) <= billable(more, rates, step)
}

proof fn cents_grow(fewer: Int, more: Int, rates: Rates) {
  require 0 <= fewer <= more
  claim 0 <= cents_for(fewer, rates) <= cents_for(more, rates)
}
