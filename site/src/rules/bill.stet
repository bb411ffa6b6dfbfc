// What's owed for a booking, once its late cancellations are known.
import ./booking { Booking, Meeting, Stay }
import ./money { Money }
import ./notice { Verdicts }
import ./pricing { Charge, held_charge }
import ./quote { Quote }
import ./stay_terms { StayTerms }
import ./tariff { SpecStay }
import ./tariff_lemmas

// One person's part of a bill. `worked` is what's left of `booked` after late cancellations, and
// `freed` is the pay for time, extra and preparation that those took away.
pub data Pay { booked: Stay, worked: Stay, charge: Charge, freed: Money, late_fee: Money }

pub type Bill {
  pub readonly booking: Booking,
  pub readonly people: List<Pay>,
  pub readonly total: Money,
}
  claim @total.units == @people.sum(pay => pay.cents())

pub spec fn Pay.cents(self) -> Int {
  @charge.time.units
    + @charge.extra.amount.units
    + @charge.preparation.units
    + @charge.travel.units
    + @late_fee.units
}

pub fn Pay.total(self) -> Money { @charge.total() + @late_fee }

pub fn Bill.of(booking: Booking, verdicts: Verdicts, quote: Quote) -> Bill {
  claim result.booking == booking
  claim result.total.units == tariff.owed(booking, verdicts, quote)
  claim every pay in result.people {
    pay.charge.extra.is_paid_once(pay.charge.billed_minutes, quote.rates(booking.service))
  }

  claim every pay in result.people {
    pay.charge.has_its_rate(quote.rates(booking.service)) and pay.late_fee >= 0
  }

  claim every meeting: Meeting {
    result.people.count(pay => pay.booked.meetings.has(meeting))
      == if booking.meetings.has(meeting) { meeting.people } else { 0 }
  }

  terms = StayTerms.of(booking, quote)
  people = booking.stays().map(stay => Pay.of(stay, verdicts, terms))
  prove people.size == if tariff.in_pairs(booking.meetings).is_empty() { 1 } else { 2 }
  proof tariff_lemmas.no_classes_cost_nothing(tariff.second_stay(booking), verdicts, terms)

  Bill { booking, total: people.sum(pay => pay.total()), people }
}

fn Pay.of(booked: Stay, verdicts: Verdicts, terms: StayTerms) -> Pay {
  claim result.booked == booked
  claim result.charge.extra.is_paid_once(result.charge.billed_minutes, terms.rates)
  claim result.charge.has_its_rate(terms.rates) and result.late_fee >= 0
  claim result.total().units == tariff.one_person_owed(SpecStay.of(booked), verdicts, terms)

  worked = Stay {
    meetings: booked.meetings.filter(meeting => verdicts.get(meeting.course_id) != :late),
    canceled: booked.canceled + booked.meetings.filter(it => verdicts.get(it.course_id) == :late),
  }

  proof tariff_lemmas.late_frees_labor(SpecStay.of(booked), verdicts, terms)
  prove worked.meetings == tariff.not_late(booked.meetings, verdicts)
  prove worked.canceled == booked.canceled + tariff.late(booked.meetings, verdicts)
  left = held_charge(worked, terms)
  freed = held_charge(booked, terms).labor() - left.labor()
  prove freed >= 0
  late_fee = Money.units((freed.units * terms.late_percent + 50) / 100)
  Pay { booked, worked, charge: left, freed, late_fee }
}
