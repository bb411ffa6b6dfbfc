// Why adding a long-stay rate to a quote can't make a booking dearer.
import ./booking { Booking, Meeting }
import ./notice { Verdicts }
import ./quote { Quote, Rates }
import ./stay_terms { StayTerms }
import ./tariff {
  billable, full_price, held_labor, in_pairs, labor, labor_with, late, not_late, one_person_owed,
  owed, span, terms_of, with_class,
}
import ./tariff_lemmas

spec fn may_lack_long_stay(before: Rates, after: Rates) -> Bool {
  before == after or before == Rates { ..after, long_stay: none, long_stay_from: none }
}

// `after` is the same quote, with a long-stay rate added to either service or to both.
spec fn adds_long_stay(after: Quote, before: Quote) -> Bool {
  after == Quote { ..before, interpreting: after.interpreting, captioning: after.captioning }
    and may_lack_long_stay(before.interpreting, after.interpreting)
    and may_lack_long_stay(before.captioning, after.captioning)
}

// That holds of any booking, whichever of its classes are canceled, late or in time.
pub proof fn a_long_stay_rate_never_adds(
  booking: Booking,
  verdicts: Verdicts,
  after: Quote,
  before: Quote,
) {
  require adds_long_stay(after, before)
  claim full_price(booking, after) <= full_price(booking, before)
  claim owed(booking, verdicts, after) <= owed(booking, verdicts, before)

  (lower, plain) = (terms_of(booking, after), terms_of(booking, before))
  (paired, paired_canceled) = (in_pairs(booking.meetings), in_pairs(booking.canceled))
  labor_is_no_more(booking.meetings, lower, plain)
  labor_is_no_more(paired, lower, plain)
  owed_is_no_more(booking.meetings, booking.canceled, verdicts, lower, plain)
  owed_is_no_more(paired, paired_canceled, verdicts, lower, plain)
}

spec fn differ_by_long_stay(lower: StayTerms, plain: StayTerms) -> Bool {
  plain == StayTerms { ..lower, rates: plain.rates }
    and may_lack_long_stay(plain.rates, lower.rates)
}

proof fn owed_is_no_more(
  classes: [Meeting],
  canceled: [Meeting],
  verdicts: Verdicts,
  lower: StayTerms,
  plain: StayTerms,
) {
  require differ_by_long_stay(lower, plain)
  claim one_person_owed(classes, canceled, verdicts, lower)
    <= one_person_owed(classes, canceled, verdicts, plain)

  (worked, gone) = (not_late(classes, verdicts), canceled + late(classes, verdicts))
  held_is_no_more(classes, canceled, lower, plain)
  held_is_no_more(worked, gone, lower, plain)
  tariff_lemmas.late_frees_labor(classes, canceled, verdicts, lower)
  tariff_lemmas.late_frees_labor(classes, canceled, verdicts, plain)
  tariff_lemmas.shares_grow(
    held_labor(worked, gone, lower),
    held_labor(classes, canceled, lower),
    held_labor(worked, gone, plain),
    held_labor(classes, canceled, plain),
    lower.late_percent,
  )
}

proof fn held_is_no_more(
  classes: [Meeting],
  canceled: [Meeting],
  lower: StayTerms,
  plain: StayTerms,
) {
  require differ_by_long_stay(lower, plain)
  claim held_labor(classes, canceled, lower) <= held_labor(classes, canceled, plain)

  labor_is_no_more(classes, lower, plain)
  prove every first in canceled {
    every last in canceled {
      labor_with(classes, first, last, lower) <= labor_with(classes, first, last, plain)
    }
  } by {
    labor_is_no_more(with_class(with_class(classes, first), last), lower, plain)
  }
}

proof fn labor_is_no_more(classes: [Meeting], lower: StayTerms, plain: StayTerms) {
  require differ_by_long_stay(lower, plain)
  claim labor(classes, lower) <= labor(classes, plain)

  // The extra doesn't depend on the long-stay rate.
  prove tariff.extra(classes, lower) == tariff.extra(classes, plain)

  tariff_lemmas.lower_rate_costs_no_more(billable(span(classes), lower), lower.rates)
}
