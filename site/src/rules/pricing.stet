// What the agency charges for a booking.
import ./booking { Booking, Stay }
import ./extra { Extra }
import ./money { Money, Price, cost_of }
import ./quote { Minutes, Quote, Rates, Step }
import ./stay_terms { StayTerms }
import ./tariff { SpecStay }
import ./tariff_lemmas

// What one person's stay costs.
pub data Charge {
  billed_minutes: Int = 0,
  // The rate for those minutes, which is the ordinary one or the long-stay one.
  hourly: Price = 0,
  time: Money = 0,
  // This has already been taken off `time`, so that a cancellation doesn't raise the cost.
  deduction: Money = 0,
  extra: Extra = Extra {},
  preparation_minutes: Int = 0,
  preparation: Money = 0,
  travel: Money = 0,
}

// This is the part that a late cancellation can be charged a share of.
pub fn Charge.labor(self) -> Money { @time + @extra.amount + @preparation }

pub fn Charge.total(self) -> Money { @labor() + @travel }

// All of the billed minutes have the long-stay rate if they reach its length, and otherwise the
// ordinary one. They're rounded to the cent once, and a deduction never makes their pay negative.
pub spec fn Charge.has_its_rate(self, rates: Rates) -> Bool {
  opaque
  is_long = rates.long_stay_from is some(length) and @billed_minutes >= length
  (@billed_minutes == 0
      or if is_long { rates.long_stay == @hourly } else { rates.hourly == @hourly })
    and -30 < (@time.units + @deduction.units) * 60 - @hourly.units * @billed_minutes <= 30
    and @time >= 0
    and @deduction >= 0
}

pub fn billed_minutes(booked: Minutes, minimum: Minutes, step: Step) -> Int {
  claim result >= booked and result >= minimum
  claim result == minimum or (result % step == 0 and result < booked + step)
  claim if booked <= minimum { result == minimum }

  if booked <= minimum { minimum } else { booked.ceil_div(step) * step }
}

pub fn charge(stay: Stay, terms: StayTerms) -> Charge {
  // However many classes the stay has, the minimum and the trip are each paid once.
  claim result.time.units + result.extra.amount.units + result.preparation.units
    == tariff.labor(stay.meetings, terms)
  claim result.extra.amount.units == tariff.extra(stay.meetings, terms)
  claim result.travel.units == tariff.trip(stay.meetings, terms.rates)
  claim result.billed_minutes
    <= max(terms.rates.minimum, tariff.span(stay.meetings) + terms.step - 1)
  claim result.extra.is_paid_once(result.billed_minutes, terms.rates)
  claim result.deduction == 0 and result.has_its_rate(terms.rates)

  if stay.meetings.is_empty() { return Charge {} }
  rates = terms.rates
  minutes = billed_minutes(stay.minutes(), rates.minimum, terms.step)
  hourly = rates.long_stay_rate(minutes) else rates.hourly
  preparation_minutes =
    rates.preparation * stay.meetings.count(meeting => meeting.needs_preparation)
  Charge {
    billed_minutes: minutes,
    hourly,
    time: cost_of(minutes, hourly),
    extra: Extra.of(stay, minutes, terms),
    preparation_minutes,
    preparation: cost_of(preparation_minutes, rates.hourly),
    travel: cost_of(rates.travel_time, rates.hourly) + rates.travel_fee,
  }
}

// A cancellation can take a stay below the long-stay length, where less time costs more. So a stay
// is held to the least that it would cost with any of its canceled classes back in it. Only the
// first and the last of those can lengthen it, so it's enough to try them in twos.
pub fn held_charge(stay: Stay, terms: StayTerms) -> Charge {
  claim result.time.units + result.extra.amount.units + result.preparation.units
    == tariff.held_labor(SpecStay.of(stay), terms)
  claim result.travel.units == tariff.trip(stay.meetings, terms.rates)
  claim result.extra.is_paid_once(result.billed_minutes, terms.rates)
    and result.has_its_rate(terms.rates)
  claim if stay.canceled.is_empty() or terms.rates.long_stay is none { result.deduction == 0 }

  proof tariff_lemmas.deduction_is_fair(SpecStay.of(stay), terms)
  usual = charge(stay, terms)
  if terms.rates.long_stay is none { return usual }

  var least = usual.labor()
  spec held = tariff.held_labor(SpecStay.of(stay), terms)
  for done, first in stay.canceled {
    invariant held <= least.units <= usual.labor().units
    invariant every one in stay.canceled[..done] {
      every other in stay.canceled {
        least.units <= tariff.labor_with(stay.meetings, one, other, terms)
      }
    }

    spec before = least
    for tried, last in stay.canceled {
      invariant held <= least.units <= before.units
      invariant every other in stay.canceled[..tried] {
        least.units <= tariff.labor_with(stay.meetings, first, other, terms)
      }

      longer = stay.including(first).including(last)
      least = min(least, charge(longer, terms).labor())
    }
  }

  deduction = usual.labor() - least
  Charge { ..usual, time: usual.time - deduction, deduction }
}

// What a booking costs if all of its classes go ahead.
pub fn price(booking: Booking, quote: Quote) -> Money {
  claim result.units == tariff.full_price(booking, quote)

  terms = StayTerms.of(booking, quote)
  booking.stays().sum(stay => charge(stay, terms).total())
}
