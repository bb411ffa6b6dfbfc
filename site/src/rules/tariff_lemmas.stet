// Why taking classes out of a booking can't raise its price.
import ./booking { Booking, Meeting }
import ./notice { Verdicts }
import ./quote { Quote, Rates, Step }
import ./tariff {
  billable, cents_for, full_price, labor, not_late, one_person, one_person_owed, owed, span, trip,
}

pub proof fn canceling_late_never_adds(booking: Booking, verdicts: Verdicts, quote: Quote) {
  claim owed(booking, verdicts, quote) <= full_price(booking, quote)

  rates = quote.rates(booking.service)
  fee_is_a_share(booking.meetings, verdicts, rates, quote)
  fee_is_a_share(booking.meetings.filter(meeting => meeting.people == 2), verdicts, rates, quote)
}

pub proof fn leaving_never_adds(
  id: Int,
  booking: Booking,
  rest: Booking,
  verdicts: Verdicts,
  quote: Quote,
) {
  require rest.service == booking.service
  require rest.meetings == booking.meetings.filter(meeting => meeting.course_id != id)
  claim 0 <= owed(rest, verdicts, quote) <= owed(booking, verdicts, quote)

  rates = quote.rates(booking.service)
  paired = booking.meetings.filter(meeting => meeting.people == 2)
  filters_commute(id, booking.meetings)
  owes_no_more(id, booking.meetings, verdicts, rates, quote)
  owes_no_more(id, paired, verdicts, rates, quote)
}

proof fn filters_commute(id: Int, classes: [Meeting]) {
  claim classes.filter(it => it.course_id != id).filter(it => it.people == 2)
    == classes.filter(it => it.people == 2).filter(it => it.course_id != id)

  if classes.size > 0 { filters_commute(id, classes[..classes.size - 1]) }
}

spec fn is_part_of(part: [Meeting], whole: [Meeting]) -> Bool {
  part.all(meeting => whole.has(meeting))
    and part.count(meeting => meeting.needs_preparation)
      <= whole.count(meeting => meeting.needs_preparation)
}

proof fn fee_is_a_share(classes: [Meeting], verdicts: Verdicts, rates: Rates, quote: Quote) {
  claim 0
    <= one_person_owed(classes, verdicts, rates, quote)
    <= one_person(classes, rates, quote.step)

  costs_no_more(not_late(classes, verdicts), classes, rates, quote.step)
  freed = labor(classes, rates, quote.step) - labor(not_late(classes, verdicts), rates, quote.step)
  prove 0 <= (freed * quote.late_percent + 50) / 100 <= freed
}

proof fn owes_no_more(id: Int, whole: [Meeting], verdicts: Verdicts, rates: Rates, quote: Quote) {
  spec part = whole.filter(meeting => meeting.course_id != id)
  claim 0
    <= one_person_owed(part, verdicts, rates, quote)
    <= one_person_owed(whole, verdicts, rates, quote)

  (step, part_worked, whole_worked) =
    (quote.step, not_late(part, verdicts), not_late(whole, verdicts))
  fee_is_a_share(part, verdicts, rates, quote)
  costs_no_more(part, whole, rates, step)
  costs_no_more(part_worked, whole_worked, rates, step)
  costs_no_more(part_worked, part, rates, step)
  costs_no_more(whole_worked, whole, rates, step)
  blend_grows(
    (labor(part_worked, rates, step), labor(part, rates, step)),
    (labor(whole_worked, rates, step), labor(whole, rates, step)),
    quote.late_percent,
  )
}

// A point that's part of the way between two amounts grows when they do.
proof fn blend_grows(less: (Int, Int), more: (Int, Int), percent: Int) {
  require less.0 <= more.0 and less.1 <= more.1 and less.0 <= less.1 and more.0 <= more.1
  require 0 <= percent <= 100
  claim less.0 + ((less.1 - less.0) * percent + 50) / 100
    <= more.0 + ((more.1 - more.0) * percent + 50) / 100

  prove less.0 * (100 - percent) <= more.0 * (100 - percent)
    and less.1 * percent <= more.1 * percent
}

proof fn costs_no_more(part: [Meeting], whole: [Meeting], rates: Rates, step: Step) {
  require is_part_of(part, whole)
  claim 0 <= labor(part, rates, step) <= labor(whole, rates, step)
  claim 0 <= trip(part, rates) <= trip(whole, rates)

  prove if not part.is_empty() { whole.has(part[0]) }
  prove span(part) <= span(whole)

  billable_grows(span(part), span(whole), rates, step)
  cents_grow(billable(span(part), rates, step), billable(span(whole), rates, step), rates)
  cents_grow(
    rates.preparation * part.count(meeting => meeting.needs_preparation),
    rates.preparation * whole.count(meeting => meeting.needs_preparation),
    rates,
  )
}

proof fn billable_grows(fewer: Int, more: Int, rates: Rates, step: Step) {
  require 0 <= fewer <= more
  claim 0 <= billable(fewer, rates, step) <= billable(more, rates, step)
}

proof fn cents_grow(fewer: Int, more: Int, rates: Rates) {
  require 0 <= fewer <= more
  claim 0 <= cents_for(fewer, rates) <= cents_for(more, rates)
}
