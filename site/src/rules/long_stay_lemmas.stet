// Why adding a long-stay rate to a quote can't make one person's stay dearer.
part of long_stay_promises

spec fn differ_by_long_stay(lower: StayTerms, plain: StayTerms) -> Bool {
  plain == StayTerms { ..lower, rates: plain.rates }
    and may_lack_long_stay(plain.rates, lower.rates)
}

proof fn owed_is_no_more(stay: SpecStay, verdicts: Verdicts, lower: StayTerms, plain: StayTerms) {
  require differ_by_long_stay(lower, plain)
  claim one_person_owed(stay, verdicts, lower) <= one_person_owed(stay, verdicts, plain)

  held_is_no_more(stay, lower, plain)
  tariff_lemmas.late_frees_labor(stay, verdicts, lower)
  tariff_lemmas.shares_grow(
    held_labor(worked(stay, verdicts), lower),
    held_labor(stay, lower),
    held_labor(worked(stay, verdicts), plain),
    held_labor(stay, plain),
    lower.late_percent,
  )
}

proof fn held_is_no_more(stay: SpecStay, lower: StayTerms, plain: StayTerms) {
  require differ_by_long_stay(lower, plain)
  claim held_labor(stay, lower) <= held_labor(stay, plain)

  labor_is_no_more(stay.meetings, lower, plain)
  prove every first in stay.canceled {
    every last in stay.canceled {
      labor_with(stay.meetings, first, last, lower) <= labor_with(stay.meetings, first, last, plain)
    }
  }
}

proof fn labor_is_no_more(classes: [Meeting], lower: StayTerms, plain: StayTerms) {
  require differ_by_long_stay(lower, plain)
  claim labor(classes, lower) <= labor(classes, plain)

  // The extra doesn't depend on the long-stay rate.
  prove tariff.extra(classes, lower) == tariff.extra(classes, plain)

  tariff_lemmas.lower_rate_costs_no_more(billable(span(classes), lower), lower.rates)
}
