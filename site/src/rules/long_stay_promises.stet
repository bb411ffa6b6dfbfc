// What README.md promises of adding a long-stay rate to a quote. Nothing here runs.
import ./booking { Booking, Meeting }
import ./notice { Verdicts }
import ./quote { Quote, Rates }
import ./stay_terms { StayTerms }
import ./tariff {
  SpecStay, billable, first_stay, full_price, held_labor, labor, labor_with, one_person_owed, owed,
  second_stay, span, terms_of, worked,
}
import ./tariff_lemmas

part long_stay_lemmas

// No booking gets dearer, whichever of its classes are canceled, late or in time.
pub proof fn a_long_stay_rate_never_adds(
  booking: Booking,
  verdicts: Verdicts,
  after: Quote,
  before: Quote,
) {
  require adds_long_stay(after, before)
  claim full_price(booking, after) <= full_price(booking, before)
  claim owed(booking, verdicts, after) <= owed(booking, verdicts, before)

  (lower, plain) = (terms_of(booking, after), terms_of(booking, before))
  labor_is_no_more(booking.meetings, lower, plain)
  owed_is_no_more(first_stay(booking), verdicts, lower, plain)

  // The same goes for the second person.
  owed_is_no_more(second_stay(booking), verdicts, lower, plain)
}

// `after` is the same quote, with a long-stay rate added to either service or to both.
spec fn adds_long_stay(after: Quote, before: Quote) -> Bool {
  after == Quote { ..before, interpreting: after.interpreting, captioning: after.captioning }
    and may_lack_long_stay(before.interpreting, after.interpreting)
    and may_lack_long_stay(before.captioning, after.captioning)
}

spec fn may_lack_long_stay(before: Rates, after: Rates) -> Bool {
  before == after or before == Rates { ..after, long_stay: none, long_stay_from: none }
}
