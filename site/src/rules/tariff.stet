// The agency's terms as formulas, in cents. Nothing here runs. The claims in the other files say
// that the code agrees with it.
import ./booking { Booking, Meeting, Stay }
import ./course { minute_of }
import ./money { Price }
import ./notice { Verdicts }
import ./quote { BusinessHours, Quote, Rates }
import ./stay_terms { StayTerms }

// A Stay, as the formulas see it. Its lists have no limit, so that a formula can lengthen them.
pub spec data SpecStay { meetings: List<Meeting>, canceled: List<Meeting> }

pub spec fn SpecStay.of(stay: Stay) -> SpecStay {
  SpecStay { meetings: stay.meetings, canceled: stay.canceled }
}

pub spec fn first_stay(booking: Booking) -> SpecStay {
  SpecStay { meetings: booking.meetings, canceled: booking.canceled }
}

// This has no classes if the booking needs just one person.
pub spec fn second_stay(booking: Booking) -> SpecStay {
  SpecStay { meetings: in_pairs(booking.meetings), canceled: in_pairs(booking.canceled) }
}

pub spec fn in_pairs(classes: [Meeting]) -> [Meeting] {
  classes.filter(meeting => meeting.people == 2)
}

pub spec fn terms_of(booking: Booking, quote: Quote) -> StayTerms {
  StayTerms {
    rates: if booking.service == :captioning { quote.captioning } else { quote.interpreting },
    step: quote.step,
    business_hours: quote.business_hours,
    crossing: quote.crossing,
    late_percent: quote.late_percent,
    is_weekend: booking.is_weekend,
  }
}

// These two recur, since `min_by` and `max_by` don't take a list that a formula has lengthened.
pub spec fn earliest(classes: [Meeting]) -> Meeting? {
  claim match result {
    some(first) => classes.has(first) and every it in classes { first.start <= it.start }
    none => classes.is_empty()
  }

  one = try classes.last()
  other = earliest(classes[..classes.size - 1]) else return one
  if one.start < other.start { one } else { other }
}

pub spec fn latest(classes: [Meeting]) -> Meeting? {
  claim match result {
    some(last) => classes.has(last) and every it in classes { it.end <= last.end }
    none => classes.is_empty()
  }

  one = try classes.last()
  other = latest(classes[..classes.size - 1]) else return one
  if one.end > other.end { one } else { other }
}

// The minutes from the start of the earliest class to the end of the latest.
pub spec fn span(classes: [Meeting]) -> Int {
  claim result >= 0
  claim every first in classes {
    every last in classes { last.end - first.start <= result }
  }

  claim classes.is_empty() or any first in classes {
    any last in classes { last.end - first.start == result }
  }

  opener = earliest(classes) else return 0
  closer = latest(classes) else return 0
  closer.end - opener.start
}

pub spec fn cents_for(minutes: Int, rates: Rates) -> Int {
  (rates.hourly.units * minutes + 30) / 60
}

// The minimum is compared once with the whole span, and never with a single class.
pub spec fn billable(minutes: Int, terms: StayTerms) -> Int {
  (minimum, step) = (terms.rates.minimum, terms.step)
  if minutes <= minimum { minimum } else { minutes.ceil_div(step) * step }
}

pub spec fn is_long_stay(billed: Int, rates: Rates) -> Bool {
  rates.long_stay_from is some(length) and billed >= length
}

// A long stay pays the lower rate for all of its billed minutes, and not just for the later ones.
pub spec fn cents_for_stay(billed: Int, rates: Rates) -> Int {
  if is_long_stay(billed, rates) and rates.long_stay is some(lower) {
    return (lower.units * billed + 30) / 60
  }

  cents_for(billed, rates)
}

// The part of the span that isn't in business hours.
pub spec fn minutes_outside(classes: [Meeting], hours: BusinessHours) -> Int {
  opener = earliest(classes) else return 0
  closer = latest(classes) else return 0
  span(classes) - max(0, overlap(opener.start, closer.end, hours))
}

// This is negative if there's a gap between the two.
pub spec fn overlap(start: Int, end: Int, hours: BusinessHours) -> Int {
  min(end, minute_of(hours.end)) - max(start, minute_of(hours.start))
}

// How many of the billed minutes pay the evening extra.
pub spec fn evening_minutes(classes: [Meeting], terms: StayTerms) -> Int {
  billed = billable(span(classes), terms)
  outside = minutes_outside(classes, terms.business_hours)
  if terms.crossing == :whole {
    return if outside > 0 { billed } else { 0 }
  }

  has_class_outside = classes.any(it => overlap(it.start, it.end, terms.business_hours) <= 0)
  least = if has_class_outside { terms.rates.minimum } else { 0 }
  min(billed, max(least, outside.ceil_div(terms.step) * terms.step))
}

pub spec fn cents_above(minutes: Int, higher: Price, rates: Rates) -> Int {
  ((higher.units - rates.hourly.units) * minutes + 30) / 60
}

// What one person is paid above the ordinary rate.
pub spec fn extra(classes: [Meeting], terms: StayTerms) -> Int {
  opaque
  if classes.is_empty() { return 0 }
  if terms.is_weekend and terms.rates.weekend is some(weekend) {
    return cents_above(billable(span(classes), terms), weekend, terms.rates)
  }

  evening = terms.rates.evening else return 0
  cents_above(evening_minutes(classes, terms), evening, terms.rates)
}

pub spec fn preparation(classes: [Meeting], rates: Rates) -> Int {
  cents_for(rates.preparation * classes.count(meeting => meeting.needs_preparation), rates)
}

// One person's time, extra and preparation.
pub spec fn labor(classes: [Meeting], terms: StayTerms) -> Int {
  if classes.is_empty() { return 0 }
  cents_for_stay(billable(span(classes), terms), terms.rates)
    + extra(classes, terms)
    + preparation(classes, terms.rates)
}

pub spec fn trip(classes: [Meeting], rates: Rates) -> Int {
  if classes.is_empty() { 0 } else { cents_for(rates.travel_time, rates) + rates.travel_fee.units }
}

pub spec fn one_person(classes: [Meeting], terms: StayTerms) -> Int {
  labor(classes, terms) + trip(classes, terms.rates)
}

// One person is paid for all of a booking's classes, and another for those that need two.
pub spec fn full_price(booking: Booking, quote: Quote) -> Int {
  opaque
  terms = terms_of(booking, quote)
  paired = booking.meetings.filter(meeting => meeting.people == 2)
  one_person(booking.meetings, terms) + one_person(paired, terms)
}

// What the classes would cost with a booking for each.
pub spec fn full_price_apart(classes: [Meeting], quote: Quote) -> Int {
  classes.sum(meeting => full_price(Booking.of(meeting), quote))
}

pub spec fn not_late(classes: [Meeting], verdicts: Verdicts) -> [Meeting] {
  classes.filter(meeting => verdicts.get(meeting.course_id) != :late)
}

pub spec fn late(classes: [Meeting], verdicts: Verdicts) -> [Meeting] {
  classes.filter(meeting => verdicts.get(meeting.course_id) == :late)
}

pub spec fn with_class(classes: [Meeting], meeting: Meeting) -> [Meeting] {
  if classes.has(meeting) { classes } else { classes + [meeting] }
}

pub spec fn labor_with(classes: [Meeting], first: Meeting, last: Meeting, terms: StayTerms) -> Int {
  opaque
  labor(with_class(with_class(classes, first), last), terms)
}

// The least that the labor comes to, as it is or with one or two of the canceled classes back.
// `tariff_lemmas.held_is_least` shows that putting more of them back would be no cheaper.
pub spec fn held_labor(stay: SpecStay, terms: StayTerms) -> Int {
  opaque

  claim result <= labor(stay.meetings, terms)
  claim every first in stay.canceled {
    every last in stay.canceled { result <= labor_with(stay.meetings, first, last, terms) }
  }

  claim result == labor(stay.meetings, terms) or any first in stay.canceled {
    any last in stay.canceled { result == labor_with(stay.meetings, first, last, terms) }
  }

  others = stay.canceled.map(first => {
    amounts = stay.canceled.map(last => labor_with(stay.meetings, first, last, terms))
    lowest(labor(stay.meetings, terms), amounts)
  })

  lowest(labor(stay.meetings, terms), others)
}

spec fn lowest(one: Int, others: [Int]) -> Int {
  claim result <= one and every it in others { result <= it }
  claim result == one or others.has(result)

  last = others.last() else return one
  min(last, lowest(one, others[..others.size - 1]))
}

// What's left of the stay after its late cancellations.
pub spec fn worked(stay: SpecStay, verdicts: Verdicts) -> SpecStay {
  SpecStay {
    meetings: not_late(stay.meetings, verdicts),
    canceled: stay.canceled + late(stay.meetings, verdicts),
  }
}

// A late cancellation is charged a share of the labor that it frees. Nobody travels to it. The
// stay's `canceled` classes have already left, in time.
pub spec fn one_person_owed(stay: SpecStay, verdicts: Verdicts, terms: StayTerms) -> Int {
  opaque
  left = held_labor(worked(stay, verdicts), terms)
  freed = held_labor(stay, terms) - left
  left
    + trip(worked(stay, verdicts).meetings, terms.rates)
    + (freed * terms.late_percent + 50) / 100
}

pub spec fn owed(booking: Booking, verdicts: Verdicts, quote: Quote) -> Int {
  opaque
  terms = terms_of(booking, quote)
  one_person_owed(first_stay(booking), verdicts, terms)
    + one_person_owed(second_stay(booking), verdicts, terms)
}

pub spec fn not_in_time(classes: [Meeting], verdicts: Verdicts) -> [Meeting] {
  classes.filter(meeting => verdicts.get(meeting.course_id) != :in_time)
}

pub spec fn in_time(classes: [Meeting], verdicts: Verdicts) -> [Meeting] {
  classes.filter(meeting => verdicts.get(meeting.course_id) == :in_time)
}

// The stay that's left of these classes after their timely cancellations.
pub spec fn rest_of(classes: [Meeting], verdicts: Verdicts) -> SpecStay {
  SpecStay { meetings: not_in_time(classes, verdicts), canceled: in_time(classes, verdicts) }
}

// What's owed for a booking once the classes that were canceled in time have left it.
pub spec fn owed_for_rest(booking: Booking, verdicts: Verdicts, quote: Quote) -> Int {
  opaque
  terms = terms_of(booking, quote)
  one_person_owed(rest_of(booking.meetings, verdicts), verdicts, terms)
    + one_person_owed(rest_of(in_pairs(booking.meetings), verdicts), verdicts, terms)
}

// Each class that's canceled `before` is canceled `after` too, with a verdict that's no worse.
pub spec fn cancels_more(after: Verdicts, before: Verdicts) -> Bool {
  every id, verdict in before {
    verdict == :no_show or after.get(id) == :in_time or after.get(id) == verdict
  }
}
