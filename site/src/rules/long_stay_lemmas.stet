// Why adding a long-stay rate to a quote can't make a booking dearer.
import ./booking { Booking, Meeting }
import ./notice { Verdicts }
import ./quote { Quote, Rates }
import ./tariff {
  billable, full_price, held_labor, in_pairs, labor, labor_with, late, not_late, one_person_owed,
  owed, span, with_class,
}
import ./tariff_lemmas

spec fn may_lack_long_stay(before: Rates, after: Rates) -> Bool {
  before == after or before == Rates { ..after, long_stay: none, long_stay_from: none }
}

// `after` is the same quote, with a long-stay rate added to either service or to both.
spec fn adds_long_stay(after: Quote, before: Quote) -> Bool {
  after == Quote { ..before, interpreting: after.interpreting, captioning: after.captioning }
    and may_lack_long_stay(before.interpreting, after.interpreting)
    and may_lack_long_stay(before.captioning, after.captioning)
}

// That holds of any booking, whichever of its classes are canceled, late or in time.
pub proof fn a_long_stay_rate_never_adds(
  booking: Booking,
  verdicts: Verdicts,
  after: Quote,
  before: Quote,
) {
  require adds_long_stay(after, before)
  claim full_price(booking, after) <= full_price(booking, before)
  claim owed(booking, verdicts, after) <= owed(booking, verdicts, before)

  (lower, plain) = (after.rates(booking.service), before.rates(booking.service))
  (paired, paired_canceled) = (in_pairs(booking.meetings), in_pairs(booking.canceled))
  labor_is_no_more(booking.meetings, lower, after, plain, before, booking.is_weekend)
  labor_is_no_more(paired, lower, after, plain, before, booking.is_weekend)
  owed_is_no_more(
    booking.meetings, booking.canceled, verdicts, lower, after, plain, before, booking.is_weekend,
  )
  owed_is_no_more(
    paired, paired_canceled, verdicts, lower, after, plain, before, booking.is_weekend,
  )
}

proof fn owed_is_no_more(
  classes: [Meeting],
  canceled: [Meeting],
  verdicts: Verdicts,
  lower: Rates,
  after: Quote,
  plain: Rates,
  before: Quote,
  is_weekend: Bool,
) {
  require adds_long_stay(after, before) and may_lack_long_stay(plain, lower)
  claim one_person_owed(classes, canceled, verdicts, lower, after, is_weekend)
    <= one_person_owed(classes, canceled, verdicts, plain, before, is_weekend)

  (worked, gone) = (not_late(classes, verdicts), canceled + late(classes, verdicts))
  held_is_no_more(classes, canceled, lower, after, plain, before, is_weekend)
  held_is_no_more(worked, gone, lower, after, plain, before, is_weekend)
  tariff_lemmas.late_frees_labor(classes, canceled, verdicts, lower, after, is_weekend)
  tariff_lemmas.late_frees_labor(classes, canceled, verdicts, plain, before, is_weekend)
  tariff_lemmas.shares_grow(
    held_labor(worked, gone, lower, after, is_weekend),
    held_labor(classes, canceled, lower, after, is_weekend),
    held_labor(worked, gone, plain, before, is_weekend),
    held_labor(classes, canceled, plain, before, is_weekend),
    after.late_percent,
  )
}

proof fn held_is_no_more(
  classes: [Meeting],
  canceled: [Meeting],
  lower: Rates,
  after: Quote,
  plain: Rates,
  before: Quote,
  is_weekend: Bool,
) {
  require adds_long_stay(after, before) and may_lack_long_stay(plain, lower)
  claim held_labor(classes, canceled, lower, after, is_weekend)
    <= held_labor(classes, canceled, plain, before, is_weekend)

  labor_is_no_more(classes, lower, after, plain, before, is_weekend)
  prove every first in canceled {
    every last in canceled {
      labor_with(classes, first, last, lower, after, is_weekend)
        <= labor_with(classes, first, last, plain, before, is_weekend)
    }
  } by {
    labor_is_no_more(
      with_class(with_class(classes, first), last),
      lower,
      after,
      plain,
      before,
      is_weekend,
    )
  }
}

proof fn labor_is_no_more(
  classes: [Meeting],
  lower: Rates,
  after: Quote,
  plain: Rates,
  before: Quote,
  is_weekend: Bool,
) {
  require adds_long_stay(after, before) and may_lack_long_stay(plain, lower)
  claim labor(classes, lower, after, is_weekend) <= labor(classes, plain, before, is_weekend)

  // The extra doesn't depend on the long-stay rate.
  prove tariff.extra(classes, lower, after, is_weekend)
    == tariff.extra(classes, plain, before, is_weekend)

  tariff_lemmas.lower_rate_costs_no_more(billable(span(classes), lower, after.step), lower)
}
