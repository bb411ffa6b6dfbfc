// Why taking classes out of a booking can't raise its price.
import ./booking { Booking, Meeting }
import ./money { Price }
import ./notice { Verdicts }
import ./quote { Quote, Rates, Step }
import ./tariff {
  billable, cents_above, cents_for, evening_minutes, extra, minutes_outside, full_price, labor,
  cancels_more, not_freed, owed_for_rest, not_late, one_person, one_person_owed, owed, span, trip,
}

pub proof fn canceling_late_never_adds(booking: Booking, verdicts: Verdicts, quote: Quote) {
  claim owed(booking, verdicts, quote) <= full_price(booking, quote)

  rates = quote.rates(booking.service)
  fee_is_a_share(booking.meetings, verdicts, rates, quote, booking.is_weekend)

  // The same goes for the second person.
  fee_is_a_share(
    booking.meetings.filter(meeting => meeting.people == 2),
    verdicts,
    rates,
    quote,
    booking.is_weekend,
  )
}

pub proof fn leaving_never_adds(booking: Booking, rest: Booking, verdicts: Verdicts, quote: Quote) {
  require rest.service == booking.service and rest.is_weekend == booking.is_weekend
  require rest.meetings == booking.meetings.filter(it => verdicts.get(it.course_id) != :in_time)
  claim 0 <= owed(rest, verdicts, quote) <= owed(booking, verdicts, quote)
  claim owed(rest, verdicts, quote) == owed_for_rest(booking, verdicts, quote)

  rates = quote.rates(booking.service)
  paired = booking.meetings.filter(meeting => meeting.people == 2)
  filters_commute(booking.meetings, verdicts)
  owes_no_more(booking.meetings, verdicts, rates, quote, booking.is_weekend)
  owes_no_more(paired, verdicts, rates, quote, booking.is_weekend)
}

pub proof fn canceling_more_never_adds(
  booking: Booking,
  after: Verdicts,
  before: Verdicts,
  quote: Quote,
) {
  require cancels_more(after, before)
  claim owed_for_rest(booking, after, quote) <= owed_for_rest(booking, before, quote)

  rates = quote.rates(booking.service)
  owes_less_after(booking.meetings, after, before, rates, quote, booking.is_weekend)

  // The same goes for the second person.
  owes_less_after(
    booking.meetings.filter(it => it.people == 2),
    after,
    before,
    rates,
    quote,
    booking.is_weekend,
  )
}

proof fn owes_less_after(
  classes: [Meeting],
  after: Verdicts,
  before: Verdicts,
  rates: Rates,
  quote: Quote,
  is_weekend: Bool,
) {
  require cancels_more(after, before)
  claim one_person_owed(not_freed(classes, after), after, rates, quote, is_weekend)
    <= one_person_owed(not_freed(classes, before), before, rates, quote, is_weekend)

  (part, whole) = (not_freed(classes, after), not_freed(classes, before))
  fewer_are_left(classes, after, before)
  costs_no_more(part, whole, rates, quote, is_weekend)
  costs_no_more(not_late(part, after), not_late(whole, before), rates, quote, is_weekend)
}

proof fn fewer_are_left(classes: [Meeting], after: Verdicts, before: Verdicts) {
  require cancels_more(after, before)
  claim is_part_of(not_freed(classes, after), not_freed(classes, before))
  claim is_part_of(
    not_late(not_freed(classes, after), after),
    not_late(not_freed(classes, before), before),
  )

  if classes.size > 0 { fewer_are_left(classes[..classes.size - 1], after, before) }
}

proof fn filters_commute(classes: [Meeting], verdicts: Verdicts) {
  claim classes.filter(it => verdicts.get(it.course_id) != :in_time).filter(it => it.people == 2)
    == classes.filter(it => it.people == 2).filter(it => verdicts.get(it.course_id) != :in_time)

  if classes.size > 0 { filters_commute(classes[..classes.size - 1], verdicts) }
}

spec fn is_part_of(part: [Meeting], whole: [Meeting]) -> Bool {
  part.all(meeting => whole.has(meeting))
    and part.count(meeting => meeting.needs_preparation)
      <= whole.count(meeting => meeting.needs_preparation)
}

proof fn fee_is_a_share(
  classes: [Meeting],
  verdicts: Verdicts,
  rates: Rates,
  quote: Quote,
  is_weekend: Bool,
) {
  claim 0
    <= one_person_owed(classes, verdicts, rates, quote, is_weekend)
    <= one_person(classes, rates, quote, is_weekend)

  costs_no_more(not_late(classes, verdicts), classes, rates, quote, is_weekend)
}

// What's owed lies between the pay for the classes that were worked and the pay for them all.
// Neither of those grows when a class leaves.
proof fn owes_no_more(
  whole: [Meeting],
  verdicts: Verdicts,
  rates: Rates,
  quote: Quote,
  is_weekend: Bool,
) {
  spec part = whole.filter(meeting => verdicts.get(meeting.course_id) != :in_time)
  claim 0
    <= one_person_owed(part, verdicts, rates, quote, is_weekend)
    <= one_person_owed(whole, verdicts, rates, quote, is_weekend)

  (part_worked, whole_worked) = (not_late(part, verdicts), not_late(whole, verdicts))
  costs_no_more(part, whole, rates, quote, is_weekend)
  costs_no_more(part_worked, whole_worked, rates, quote, is_weekend)
}

proof fn costs_no_more(
  part: [Meeting],
  whole: [Meeting],
  rates: Rates,
  quote: Quote,
  is_weekend: Bool,
) {
  require is_part_of(part, whole)
  claim 0 <= labor(part, rates, quote, is_weekend) <= labor(whole, rates, quote, is_weekend)
  claim 0 <= trip(part, rates) <= trip(whole, rates)

  step = quote.step
  billable_grows(span(part), span(whole), rates, step)
  extra_grows(part, whole, rates, quote, is_weekend)

  // Nor can the time cost more.
  cents_grow(billable(span(part), rates, step), billable(span(whole), rates, step), rates)

  // Nor can the preparation.
  cents_grow(
    rates.preparation * part.count(meeting => meeting.needs_preparation),
    rates.preparation * whole.count(meeting => meeting.needs_preparation),
    rates,
  )
}

// A shorter stay has no more minutes outside business hours, and no class there that's new.
proof fn extra_grows(
  part: [Meeting],
  whole: [Meeting],
  rates: Rates,
  quote: Quote,
  is_weekend: Bool,
) {
  require part.all(meeting => whole.has(meeting))
  claim 0 <= extra(part, rates, quote, is_weekend) <= extra(whole, rates, quote, is_weekend)

  step = quote.step
  billable_grows(span(part), span(whole), rates, step)
  evening_grows(part, whole, rates, quote)
  if rates.weekend is some(weekend) {
    cents_above_grow(
      billable(span(part), rates, step),
      billable(span(whole), rates, step),
      weekend,
      rates,
    )
  }

  if rates.evening is some(evening) {
    cents_above_grow(
      evening_minutes(part, rates, quote),
      evening_minutes(whole, rates, quote),
      evening,
      rates,
    )
  }
}

proof fn evening_grows(part: [Meeting], whole: [Meeting], rates: Rates, quote: Quote) {
  require part.all(meeting => whole.has(meeting))
  claim 0 <= evening_minutes(part, rates, quote) <= evening_minutes(whole, rates, quote)

  hours = quote.business_hours

  // The part's stay lies within the whole's.
  prove 0 <= minutes_outside(part, hours) <= minutes_outside(whole, hours)
  billable_grows(span(part), span(whole), rates, quote.step)
  rounding_grows(minutes_outside(part, hours), minutes_outside(whole, hours), quote.step)
}

proof fn rounding_grows(fewer: Int, more: Int, step: Step) {
  require 0 <= fewer <= more
  claim 0 <= fewer.ceil_div(step) * step <= more.ceil_div(step) * step
}

proof fn cents_above_grow(fewer: Int, more: Int, higher: Price, rates: Rates) {
  require 0 <= fewer <= more and higher >= rates.hourly
  claim 0 <= cents_above(fewer, higher, rates) <= cents_above(more, higher, rates)
}

proof fn billable_grows(fewer: Int, more: Int, rates: Rates, step: Step) {
  require 0 <= fewer <= more
  claim 0 <= billable(fewer, rates, step) <= billable(more, rates, step)
}

proof fn cents_grow(fewer: Int, more: Int, rates: Rates) {
  require 0 <= fewer <= more
  claim 0 <= cents_for(fewer, rates) <= cents_for(more, rates)
}
