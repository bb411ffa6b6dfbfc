// Why a weekday's stay within business hours pays no extra.
part of extra_promises

proof fn same_for_one_person(
  stay: SpecStay,
  verdicts: Verdicts,
  terms: StayTerms,
  plain: StayTerms,
) {
  require not terms.is_weekend and plain == StayTerms { ..terms, rates: without_extra(terms.rates) }
  require is_within_hours(stay.meetings, terms.business_hours)
    and is_within_hours(stay.canceled, terms.business_hours)
  claim tariff.one_person(stay.meetings, terms) == tariff.one_person(stay.meetings, plain)
  claim tariff.one_person_owed(stay, verdicts, terms)
    == tariff.one_person_owed(stay, verdicts, plain)

  no_extra_within_hours(stay.meetings, terms)
  held_the_same(stay, terms, plain)
  held_the_same(tariff.worked(stay, verdicts), terms, plain)
}

proof fn held_the_same(stay: SpecStay, terms: StayTerms, plain: StayTerms) {
  require not terms.is_weekend and plain == StayTerms { ..terms, rates: without_extra(terms.rates) }
  require is_within_hours(stay.meetings, terms.business_hours)
    and is_within_hours(stay.canceled, terms.business_hours)
  claim tariff.held_labor(stay, terms) == tariff.held_labor(stay, plain)

  prove tariff.labor(stay.meetings, terms) == tariff.labor(stay.meetings, plain)
  prove every first in stay.canceled {
    every last in stay.canceled {
      tariff.labor_with(stay.meetings, first, last, terms)
        == tariff.labor_with(stay.meetings, first, last, plain)
    }
  } by {
    no_extra_within_hours(tariff.with_class(tariff.with_class(stay.meetings, first), last), terms)
  }
}

proof fn no_extra_within_hours(classes: [Meeting], terms: StayTerms) {
  require not terms.is_weekend and is_within_hours(classes, terms.business_hours)
  claim tariff.extra(classes, terms) == 0
}
