// Why adding a long-stay rate to a quote can't make a booking dearer.
import ./booking { Booking, Meeting }
import ./notice { Verdicts }
import ./quote { Quote, Rates }
import ./stay_terms { StayTerms }
import ./tariff {
  SpecStay, billable, first_stay, full_price, held_labor, in_pairs, labor, labor_with,
  one_person_owed, owed, second_stay, span, terms_of, with_class, worked,
}
import ./tariff_lemmas

spec fn may_lack_long_stay(before: Rates, after: Rates) -> Bool {
  before == after or before == Rates { ..after, long_stay: none, long_stay_from: none }
}

// `after` is the same quote, with a long-stay rate added to either service or to both.
spec fn adds_long_stay(after: Quote, before: Quote) -> Bool {
  after == Quote { ..before, interpreting: after.interpreting, captioning: after.captioning }
    and may_lack_long_stay(before.interpreting, after.interpreting)
    and may_lack_long_stay(before.captioning, after.captioning)
}

// That holds of any booking, whichever of its classes are canceled, late or in time.
pub proof fn a_long_stay_rate_never_adds(
  booking: Booking,
  verdicts: Verdicts,
  after: Quote,
  before: Quote,
) {
  require adds_long_stay(after, before)
  claim full_price(booking, after) <= full_price(booking, before)
  claim owed(booking, verdicts, after) <= owed(booking, verdicts, before)

  (lower, plain) = (terms_of(booking, after), terms_of(booking, before))
  labor_is_no_more(booking.meetings, lower, plain)
  labor_is_no_more(in_pairs(booking.meetings), lower, plain)
  owed_is_no_more(first_stay(booking), verdicts, lower, plain)
  owed_is_no_more(second_stay(booking), verdicts, lower, plain)
}

spec fn differ_by_long_stay(lower: StayTerms, plain: StayTerms) -> Bool {
  plain == StayTerms { ..lower, rates: plain.rates }
    and may_lack_long_stay(plain.rates, lower.rates)
}

proof fn owed_is_no_more(stay: SpecStay, verdicts: Verdicts, lower: StayTerms, plain: StayTerms) {
  require differ_by_long_stay(lower, plain)
  claim one_person_owed(stay, verdicts, lower) <= one_person_owed(stay, verdicts, plain)

  held_is_no_more(stay, lower, plain)
  held_is_no_more(worked(stay, verdicts), lower, plain)
  tariff_lemmas.late_frees_labor(stay, verdicts, lower)
  tariff_lemmas.late_frees_labor(stay, verdicts, plain)
  tariff_lemmas.shares_grow(
    held_labor(worked(stay, verdicts), lower),
    held_labor(stay, lower),
    held_labor(worked(stay, verdicts), plain),
    held_labor(stay, plain),
    lower.late_percent,
  )
}

proof fn held_is_no_more(stay: SpecStay, lower: StayTerms, plain: StayTerms) {
  require differ_by_long_stay(lower, plain)
  claim held_labor(stay, lower) <= held_labor(stay, plain)

  labor_is_no_more(stay.meetings, lower, plain)
  prove every first in stay.canceled {
    every last in stay.canceled {
      labor_with(stay.meetings, first, last, lower) <= labor_with(stay.meetings, first, last, plain)
    }
  } by {
    labor_is_no_more(with_class(with_class(stay.meetings, first), last), lower, plain)
  }
}

proof fn labor_is_no_more(classes: [Meeting], lower: StayTerms, plain: StayTerms) {
  require differ_by_long_stay(lower, plain)
  claim labor(classes, lower) <= labor(classes, plain)

  // The extra doesn't depend on the long-stay rate.
  prove tariff.extra(classes, lower) == tariff.extra(classes, plain)

  tariff_lemmas.lower_rate_costs_no_more(billable(span(classes), lower), lower.rates)
}
