// Why taking classes out of a booking can't raise its price.
import ./booking { Booking, Meeting }
import ./money { Price }
import ./notice { Verdicts }
import ./quote { Percent, Quote, Rates, Step }
import ./stay_terms { StayTerms }
import ./tariff {
  SpecStay, billable, cancels_more, cents_above, cents_for, cents_for_stay, earliest,
  evening_minutes, extra, first_stay, full_price, held_labor, in_pairs, in_time, labor, labor_with,
  latest, minutes_outside, not_in_time, not_late, one_person, one_person_owed, owed, owed_for_rest,
  preparation, rest_of, second_stay, span, terms_of, trip, with_class, worked,
}

pub proof fn canceling_late_never_adds(booking: Booking, verdicts: Verdicts, quote: Quote) {
  claim owed(booking, verdicts, quote) <= full_price(booking, quote)

  terms = terms_of(booking, quote)
  fee_is_a_share(first_stay(booking), verdicts, terms)

  // The same goes for the second person.
  fee_is_a_share(second_stay(booking), verdicts, terms)
}

pub proof fn leaving_never_adds(booking: Booking, rest: Booking, verdicts: Verdicts, quote: Quote) {
  require rest.service == booking.service and rest.is_weekend == booking.is_weekend
  require rest.meetings == booking.meetings.filter(it => verdicts.get(it.course_id) != :in_time)
  require rest.canceled == in_time(booking.meetings, verdicts) and booking.canceled.is_empty()
  claim 0 <= owed(rest, verdicts, quote) <= owed(booking, verdicts, quote)
  claim owed(rest, verdicts, quote) == owed_for_rest(booking, verdicts, quote)

  terms = terms_of(booking, quote)
  filters_commute(booking.meetings, verdicts)
  owes_no_more(first_stay(booking), verdicts, terms)
  owes_no_more(second_stay(booking), verdicts, terms)
}

pub proof fn canceling_more_never_adds_to_a_booking(
  booking: Booking,
  after: Verdicts,
  before: Verdicts,
  quote: Quote,
) {
  require cancels_more(after, before)
  claim owed_for_rest(booking, after, quote) <= owed_for_rest(booking, before, quote)

  terms = terms_of(booking, quote)
  owes_less_after(booking.meetings, after, before, terms)

  // The same goes for the second person.
  owes_less_after(in_pairs(booking.meetings), after, before, terms)
}

proof fn owes_less_after(classes: [Meeting], after: Verdicts, before: Verdicts, terms: StayTerms) {
  require cancels_more(after, before)
  claim one_person_owed(rest_of(classes, after), after, terms)
    <= one_person_owed(rest_of(classes, before), before, terms)

  fewer_are_left(classes, after, before)
  shorter_owes_no_more(rest_of(classes, after), after, rest_of(classes, before), before, terms)
}

proof fn fewer_are_left(classes: [Meeting], after: Verdicts, before: Verdicts) {
  require cancels_more(after, before)
  claim is_part_of(not_in_time(classes, after), not_in_time(classes, before))
  claim is_part_of(
    not_late(not_in_time(classes, after), after),
    not_late(not_in_time(classes, before), before),
  )

  if classes.size > 0 { fewer_are_left(classes[..classes.size - 1], after, before) }
}

proof fn filters_commute(classes: [Meeting], verdicts: Verdicts) {
  claim in_pairs(not_in_time(classes, verdicts)) == not_in_time(in_pairs(classes), verdicts)
  claim in_pairs(in_time(classes, verdicts)) == in_time(in_pairs(classes), verdicts)

  if classes.size > 0 { filters_commute(classes[..classes.size - 1], verdicts) }
}

spec fn is_part_of(part: [Meeting], whole: [Meeting]) -> Bool {
  every meeting: Meeting { part.count_of(meeting) <= whole.count_of(meeting) }
}

proof fn part_needs_no_more(part: [Meeting], whole: [Meeting]) {
  require is_part_of(part, whole)
  claim part.all(meeting => whole.has(meeting))
  claim part.count(it => it.needs_preparation) <= whole.count(it => it.needs_preparation)

  if part.last() is some(last) and whole.find(last) is some(at) {
    part_needs_no_more(part[..part.size - 1], whole.without(at))
  }
}

proof fn fee_is_a_share(stay: SpecStay, verdicts: Verdicts, terms: StayTerms) {
  claim 0 <= one_person_owed(stay, verdicts, terms) <= one_person(stay.meetings, terms)

  late_frees_labor(stay, verdicts, terms)
}

pub proof fn no_classes_cost_nothing(stay: SpecStay, verdicts: Verdicts, terms: StayTerms) {
  claim if stay.meetings.is_empty() { one_person_owed(stay, verdicts, terms) == 0 }

  fee_is_a_share(stay, verdicts, terms)
}

// So a late fee is never negative.
pub proof fn late_frees_labor(stay: SpecStay, verdicts: Verdicts, terms: StayTerms) {
  claim 0 <= held_labor(worked(stay, verdicts), terms) <= held_labor(stay, terms)

  shorter_is_held_no_higher(worked(stay, verdicts), stay, terms)
}

proof fn owes_no_more(stay: SpecStay, verdicts: Verdicts, terms: StayTerms) {
  require stay.canceled.is_empty()
  claim 0
    <= one_person_owed(rest_of(stay.meetings, verdicts), verdicts, terms)
    <= one_person_owed(stay, verdicts, terms)

  shorter_owes_no_more(rest_of(stay.meetings, verdicts), verdicts, stay, verdicts, terms)
}

// What's owed lies between the pay for the classes that were worked and the pay for them all.
// Neither of those grows when a class leaves.
proof fn shorter_owes_no_more(
  part: SpecStay,
  after: Verdicts,
  whole: SpecStay,
  before: Verdicts,
  terms: StayTerms,
) {
  require is_cut_from(part, whole)
  require is_part_of(worked(part, after).meetings, worked(whole, before).meetings)
  claim 0 <= one_person_owed(part, after, terms) <= one_person_owed(whole, before, terms)

  (part_worked, whole_worked) = (worked(part, after), worked(whole, before))
  late_frees_labor(part, after, terms)
  late_frees_labor(whole, before, terms)
  shorter_is_held_no_higher(part, whole, terms)
  part_needs_no_more(part_worked.meetings, whole_worked.meetings)
  late_loses_no_class(part, after)
  late_loses_no_class(whole, before)
  shorter_is_held_no_higher(part_worked, whole_worked, terms)
  prove 0 <= trip(part_worked.meetings, terms.rates) <= trip(whole_worked.meetings, terms.rates)
  shares_grow(
    held_labor(part_worked, terms),
    held_labor(part, terms),
    held_labor(whole_worked, terms),
    held_labor(whole, terms),
    terms.late_percent,
  )
}

proof fn late_loses_no_class(stay: SpecStay, verdicts: Verdicts) {
  spec left = worked(stay, verdicts)
  claim every it: Meeting {
    (left.meetings.has(it) or left.canceled.has(it))
      == (stay.meetings.has(it) or stay.canceled.has(it))
  }
}

pub proof fn shares_grow(left: Int, all: Int, more_left: Int, more: Int, percent: Percent) {
  require left <= all <= more and left <= more_left <= more
  claim left
    <= left + ((all - left) * percent + 50) / 100
    <= more_left + ((more - more_left) * percent + 50) / 100
}

// Each of the `wanted` classes is in the stay, or was until it was canceled.
spec fn is_among(wanted: [Meeting], stay: SpecStay) -> Bool {
  every it in wanted { stay.meetings.has(it) or stay.canceled.has(it) }
}

// Canceling some of the classes of `whole` could leave `part`.
spec fn is_cut_from(part: SpecStay, whole: SpecStay) -> Bool {
  is_part_of(part.meetings, whole.meetings)
    and is_among(whole.meetings, part)
    and is_among(whole.canceled, part)
}

// Whichever classes give the longer stay its held amount, the shorter could have them back too.
proof fn shorter_is_held_no_higher(part: SpecStay, whole: SpecStay, terms: StayTerms) {
  require is_cut_from(part, whole)
  claim 0 <= held_labor(part, terms) <= held_labor(whole, terms)

  deduction_is_fair(part, terms)
  prove every first in whole.canceled {
    every last in whole.canceled {
      held_labor(part, terms) <= labor_with(whole.meetings, first, last, terms)
    }
  } by {
    held_is_least(part, with_class(with_class(whole.meetings, first), last), terms)
  }
}

// A held stay costs no more than it would with any of its canceled classes back, as in `restored`.
pub proof fn held_is_least(stay: SpecStay, restored: [Meeting], terms: StayTerms) {
  require is_part_of(stay.meetings, restored) and is_among(restored, stay)
  claim held_labor(stay, terms) <= labor(restored, terms)

  if earliest(restored) is some(first) and latest(restored) is some(last) {
    // Those two alone make the stay just as long, so it has the same rate.
    ends = with_class(with_class(stay.meetings, first), last)
    part_needs_no_more(ends, restored)
    prove span(ends) == span(restored)
    labor_grows(ends, restored, terms)
    ends_are_tried(stay, first, last, terms)
  }
}

proof fn ends_are_tried(stay: SpecStay, first: Meeting, last: Meeting, terms: StayTerms) {
  require stay.meetings.has(first) or stay.canceled.has(first)
  require stay.meetings.has(last) or stay.canceled.has(last)
  claim held_labor(stay, terms) <= labor(with_class(with_class(stay.meetings, first), last), terms)

  if stay.meetings.has(first) and stay.meetings.has(last) { return }
  one = if stay.meetings.has(first) { last } else { first }
  other = if stay.meetings.has(last) { first } else { last }
  prove with_class(with_class(stay.meetings, one), other)
    == with_class(with_class(stay.meetings, first), last)
  prove held_labor(stay, terms) <= labor_with(stay.meetings, one, other, terms)
}

// Holding a stay takes nothing off its extra or its preparation, and nothing at all unless the
// service has a long-stay rate.
pub proof fn deduction_is_fair(stay: SpecStay, terms: StayTerms) {
  spec held = held_labor(stay, terms)
  claim 0 <= besides_time(stay.meetings, terms) <= held
  claim if terms.rates.long_stay is none { held == labor(stay.meetings, terms) }

  prove every first in stay.canceled {
    every last in stay.canceled {
      besides_time(stay.meetings, terms) <= labor_with(stay.meetings, first, last, terms)
        and if terms.rates.long_stay is none {
          labor(stay.meetings, terms) <= labor_with(stay.meetings, first, last, terms)
        }
    }
  } by {
    labor_grows(stay.meetings, with_class(with_class(stay.meetings, first), last), terms)
  }
}

spec fn besides_time(classes: [Meeting], terms: StayTerms) -> Int {
  extra(classes, terms) + preparation(classes, terms.rates)
}

// More classes can cost less only by making the stay long enough for the lower rate.
proof fn labor_grows(part: [Meeting], whole: [Meeting], terms: StayTerms) {
  require is_part_of(part, whole)
  claim 0 <= besides_time(part, terms) <= labor(whole, terms)
  claim if terms.rates.long_stay is none or span(part) == span(whole) {
    labor(part, terms) <= labor(whole, terms)
  }

  part_needs_no_more(part, whole)
  extra_grows(part, whole, terms)

  // Nor can the time cost more at the ordinary rate.
  cents_grow(billable(span(part), terms), billable(span(whole), terms), terms.rates)

  // Nor can the preparation.
  cents_grow(
    terms.rates.preparation * part.count(meeting => meeting.needs_preparation),
    terms.rates.preparation * whole.count(meeting => meeting.needs_preparation),
    terms.rates,
  )
}

pub proof fn lower_rate_costs_no_more(billed: Int, rates: Rates) {
  require billed >= 0
  claim 0 <= cents_for_stay(billed, rates) <= cents_for(billed, rates)
}

// A shorter stay has no more minutes outside business hours, and no class there that's new.
proof fn extra_grows(part: [Meeting], whole: [Meeting], terms: StayTerms) {
  require part.all(meeting => whole.has(meeting))
  claim 0 <= extra(part, terms) <= extra(whole, terms)

  billable_grows(span(part), span(whole), terms)
  evening_grows(part, whole, terms)
  if terms.rates.weekend is some(weekend) {
    cents_above_grow(
      billable(span(part), terms),
      billable(span(whole), terms),
      weekend,
      terms.rates,
    )
  }

  if terms.rates.evening is some(evening) {
    cents_above_grow(
      evening_minutes(part, terms),
      evening_minutes(whole, terms),
      evening,
      terms.rates,
    )
  }
}

proof fn evening_grows(part: [Meeting], whole: [Meeting], terms: StayTerms) {
  require part.all(meeting => whole.has(meeting))
  claim 0 <= evening_minutes(part, terms) <= evening_minutes(whole, terms)

  hours = terms.business_hours

  // The part's stay lies within the whole's.
  prove 0 <= minutes_outside(part, hours) <= minutes_outside(whole, hours)
  billable_grows(span(part), span(whole), terms)
  rounding_grows(minutes_outside(part, hours), minutes_outside(whole, hours), terms.step)
}

proof fn rounding_grows(fewer: Int, more: Int, step: Step) {
  require 0 <= fewer <= more
  claim 0 <= fewer.ceil_div(step) * step <= more.ceil_div(step) * step
}

proof fn cents_above_grow(fewer: Int, more: Int, higher: Price, rates: Rates) {
  require 0 <= fewer <= more and higher >= rates.hourly
  claim 0 <= cents_above(fewer, higher, rates) <= cents_above(more, higher, rates)
}

proof fn billable_grows(fewer: Int, more: Int, terms: StayTerms) {
  require 0 <= fewer <= more
  claim 0 <= billable(fewer, terms) <= billable(more, terms)
}

proof fn cents_grow(fewer: Int, more: Int, rates: Rates) {
  require 0 <= fewer <= more
  claim 0 <= cents_for(fewer, rates) <= cents_for(more, rates)
}
