// The agency's terms as formulas, in cents. Nothing here runs. The claims in the other files say
// that the code agrees with it.
import ./booking { Booking, Meeting }
import ./course { minute_of }
import ./money { Price }
import ./notice { Verdicts }
import ./quote { BusinessHours, Quote, Rates, Step }

// These two recur, since `min_by` and `max_by` don't take a list that a formula has lengthened.
pub spec fn earliest(classes: [Meeting]) -> Meeting? {
  claim match result {
    some(first) => classes.has(first) and every it in classes { first.start <= it.start }
    none => classes.is_empty()
  }

  one = try classes.last()
  other = earliest(classes[..classes.size - 1]) else return one
  if one.start < other.start { one } else { other }
}

pub spec fn latest(classes: [Meeting]) -> Meeting? {
  claim match result {
    some(last) => classes.has(last) and every it in classes { it.end <= last.end }
    none => classes.is_empty()
  }

  one = try classes.last()
  other = latest(classes[..classes.size - 1]) else return one
  if one.end > other.end { one } else { other }
}

// The minutes from the start of the earliest class to the end of the latest.
pub spec fn span(classes: [Meeting]) -> Int {
  claim result >= 0
  claim every first in classes {
    every last in classes { last.end - first.start <= result }
  }

  claim classes.is_empty() or any first in classes {
    any last in classes { last.end - first.start == result }
  }

  opener = earliest(classes) else return 0
  closer = latest(classes) else return 0
  closer.end - opener.start
}

pub spec fn cents_for(minutes: Int, rates: Rates) -> Int {
  (rates.hourly.units * minutes + 30) / 60
}

// The minimum is compared once with the whole span, and never with a single class.
pub spec fn billable(minutes: Int, rates: Rates, step: Step) -> Int {
  if minutes <= rates.minimum { rates.minimum } else { minutes.ceil_div(step) * step }
}

pub spec fn is_long_stay(billed: Int, rates: Rates) -> Bool {
  rates.long_stay_from is some(length) and billed >= length
}

// A long stay pays the lower rate for all of its billed minutes, and not just for the later ones.
pub spec fn cents_for_stay(billed: Int, rates: Rates) -> Int {
  if is_long_stay(billed, rates) and rates.long_stay is some(lower) {
    return (lower.units * billed + 30) / 60
  }

  cents_for(billed, rates)
}

// The part of the span that isn't in business hours.
pub spec fn minutes_outside(classes: [Meeting], hours: BusinessHours) -> Int {
  opener = earliest(classes) else return 0
  closer = latest(classes) else return 0
  span(classes) - max(0, overlap(opener.start, closer.end, hours))
}

// This is negative if there's a gap between the two.
pub spec fn overlap(start: Int, end: Int, hours: BusinessHours) -> Int {
  min(end, minute_of(hours.end)) - max(start, minute_of(hours.start))
}

// How many of the billed minutes pay the evening extra.
pub spec fn evening_minutes(classes: [Meeting], rates: Rates, quote: Quote) -> Int {
  billed = billable(span(classes), rates, quote.step)
  outside = minutes_outside(classes, quote.business_hours)
  if quote.crossing == :whole {
    return if outside > 0 { billed } else { 0 }
  }

  has_class_outside = classes.any(it => overlap(it.start, it.end, quote.business_hours) <= 0)
  least = if has_class_outside { rates.minimum } else { 0 }
  min(billed, max(least, outside.ceil_div(quote.step) * quote.step))
}

pub spec fn cents_above(minutes: Int, higher: Price, rates: Rates) -> Int {
  ((higher.units - rates.hourly.units) * minutes + 30) / 60
}

// What one person is paid above the ordinary rate.
pub spec fn extra(classes: [Meeting], rates: Rates, quote: Quote, is_weekend: Bool) -> Int {
  opaque
  if classes.is_empty() { return 0 }
  if is_weekend and rates.weekend is some(weekend) {
    return cents_above(billable(span(classes), rates, quote.step), weekend, rates)
  }

  evening = rates.evening else return 0
  cents_above(evening_minutes(classes, rates, quote), evening, rates)
}

// One person's time, extra and preparation.
pub spec fn labor(classes: [Meeting], rates: Rates, quote: Quote, is_weekend: Bool) -> Int {
  if classes.is_empty() { return 0 }
  cents_for_stay(billable(span(classes), rates, quote.step), rates)
    + extra(classes, rates, quote, is_weekend)
    + cents_for(rates.preparation * classes.count(meeting => meeting.needs_preparation), rates)
}

pub spec fn trip(classes: [Meeting], rates: Rates) -> Int {
  if classes.is_empty() { 0 } else { cents_for(rates.travel_time, rates) + rates.travel_fee.units }
}

pub spec fn one_person(classes: [Meeting], rates: Rates, quote: Quote, is_weekend: Bool) -> Int {
  labor(classes, rates, quote, is_weekend) + trip(classes, rates)
}

// One person is paid for all of a booking's classes, and another for those that need two.
pub spec fn full_price(booking: Booking, quote: Quote) -> Int {
  opaque
  rates = quote.rates(booking.service)
  paired = booking.meetings.filter(meeting => meeting.people == 2)
  one_person(booking.meetings, rates, quote, booking.is_weekend)
    + one_person(paired, rates, quote, booking.is_weekend)
}

// What the classes would cost with a booking for each.
pub spec fn full_price_apart(classes: [Meeting], quote: Quote) -> Int {
  classes.sum(meeting => full_price(Booking.of(meeting), quote))
}

pub spec fn not_late(classes: [Meeting], verdicts: Verdicts) -> [Meeting] {
  classes.filter(meeting => verdicts.get(meeting.course_id) != :late)
}

pub spec fn late(classes: [Meeting], verdicts: Verdicts) -> [Meeting] {
  classes.filter(meeting => verdicts.get(meeting.course_id) == :late)
}

pub spec fn with_class(classes: [Meeting], meeting: Meeting) -> [Meeting] {
  if classes.has(meeting) { classes } else { classes + [meeting] }
}

pub spec fn labor_with(
  classes: [Meeting],
  first: Meeting,
  last: Meeting,
  rates: Rates,
  quote: Quote,
  is_weekend: Bool,
) -> Int {
  opaque
  labor(with_class(with_class(classes, first), last), rates, quote, is_weekend)
}

// The least that the labor comes to, as it is or with one or two of the canceled classes back.
// `tariff_lemmas.held_is_least` shows that putting more of them back would be no cheaper.
pub spec fn held_labor(
  classes: [Meeting],
  canceled: [Meeting],
  rates: Rates,
  quote: Quote,
  is_weekend: Bool,
) -> Int {
  opaque

  claim result <= labor(classes, rates, quote, is_weekend)
  claim every first in canceled {
    every last in canceled {
      result <= labor_with(classes, first, last, rates, quote, is_weekend)
    }
  }

  claim result == labor(classes, rates, quote, is_weekend) or any first in canceled {
    any last in canceled {
      result == labor_with(classes, first, last, rates, quote, is_weekend)
    }
  }

  others = canceled.map(first => {
    amounts = canceled.map(last => labor_with(classes, first, last, rates, quote, is_weekend))
    lowest(labor(classes, rates, quote, is_weekend), amounts)
  })

  lowest(labor(classes, rates, quote, is_weekend), others)
}

spec fn lowest(one: Int, others: [Int]) -> Int {
  claim result <= one and every it in others { result <= it }
  claim result == one or others.has(result)

  last = others.last() else return one
  min(last, lowest(one, others[..others.size - 1]))
}

// A late cancellation is charged a share of the labor that it frees. Nobody travels to it. The
// `canceled` classes have already left, in time.
pub spec fn one_person_owed(
  classes: [Meeting],
  canceled: [Meeting],
  verdicts: Verdicts,
  rates: Rates,
  quote: Quote,
  is_weekend: Bool,
) -> Int {
  opaque
  worked = not_late(classes, verdicts)
  left = held_labor(worked, canceled + late(classes, verdicts), rates, quote, is_weekend)
  freed = held_labor(classes, canceled, rates, quote, is_weekend) - left
  left + trip(worked, rates) + (freed * quote.late_percent + 50) / 100
}

pub spec fn in_pairs(classes: [Meeting]) -> [Meeting] {
  classes.filter(meeting => meeting.people == 2)
}

pub spec fn owed(booking: Booking, verdicts: Verdicts, quote: Quote) -> Int {
  opaque
  rates = quote.rates(booking.service)
  (paired, paired_canceled) = (in_pairs(booking.meetings), in_pairs(booking.canceled))
  one_person_owed(booking.meetings, booking.canceled, verdicts, rates, quote, booking.is_weekend)
    + one_person_owed(paired, paired_canceled, verdicts, rates, quote, booking.is_weekend)
}

pub spec fn not_in_time(classes: [Meeting], verdicts: Verdicts) -> [Meeting] {
  classes.filter(meeting => verdicts.get(meeting.course_id) != :in_time)
}

pub spec fn in_time(classes: [Meeting], verdicts: Verdicts) -> [Meeting] {
  classes.filter(meeting => verdicts.get(meeting.course_id) == :in_time)
}

pub spec fn one_person_owed_for_rest(
  classes: [Meeting],
  verdicts: Verdicts,
  rates: Rates,
  quote: Quote,
  is_weekend: Bool,
) -> Int {
  (rest, canceled) = (not_in_time(classes, verdicts), in_time(classes, verdicts))
  one_person_owed(rest, canceled, verdicts, rates, quote, is_weekend)
}

// What's owed for a booking once the classes that were canceled in time have left it.
pub spec fn owed_for_rest(booking: Booking, verdicts: Verdicts, quote: Quote) -> Int {
  opaque
  rates = quote.rates(booking.service)
  one_person_owed_for_rest(booking.meetings, verdicts, rates, quote, booking.is_weekend)
    + one_person_owed_for_rest(
      in_pairs(booking.meetings),
      verdicts,
      rates,
      quote,
      booking.is_weekend,
    )
}

// Each class that's canceled `before` is canceled `after` too, with a verdict that's no worse.
pub spec fn cancels_more(after: Verdicts, before: Verdicts) -> Bool {
  every id, verdict in before {
    verdict == :no_show or after.get(id) == :in_time or after.get(id) == verdict
  }
}
