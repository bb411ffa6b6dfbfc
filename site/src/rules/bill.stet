// What's owed for a booking, once its late cancellations are known.
import ./booking { Booking, Meeting, Shift }
import ./money { Money }
import ./notice { Verdicts }
import ./pricing { Charge, held_charge }
import ./quote { Quote, Rates }
import ./tariff

// One person's part of a bill. `worked` is what's left of `booked` after late cancellations, and
// `freed` is the pay for time, extra and preparation that those took away.
pub data Pay { booked: Shift, worked: Shift, charge: Charge, freed: Money, late_fee: Money }

pub type Bill {
  pub readonly booking: Booking,
  pub readonly people: List<Pay>,
  pub readonly total: Money,
}
  claim @total.units == @people.sum(pay => pay.cents())

pub spec fn Pay.cents(self) -> Int {
  @charge.time.units
    + @charge.extra.amount.units
    + @charge.preparation.units
    + @charge.travel.units
    + @late_fee.units
}

pub fn Pay.total(self) -> Money { @charge.total() + @late_fee }

pub fn Bill.of(booking: Booking, verdicts: Verdicts, quote: Quote) -> Bill {
  claim result.booking == booking
  claim result.total.units == tariff.owed(booking, verdicts, quote)
  claim every pay in result.people {
    pay.charge.extra.is_paid_once(pay.charge.billed_minutes, quote.rates(booking.service))
  }

  claim every meeting: Meeting {
    result.people.count(pay => pay.booked.meetings.has(meeting))
      == if booking.meetings.has(meeting) { meeting.people } else { 0 }
  }

  rates = quote.rates(booking.service)
  people = booking.shifts().map(shift => Pay.of(shift, verdicts, rates, quote, booking.is_weekend))
  Bill { booking, total: people.sum(pay => pay.total()), people }
}

fn Pay.of(booked: Shift, verdicts: Verdicts, rates: Rates, quote: Quote, is_weekend: Bool) -> Pay {
  claim result.booked == booked
  claim result.charge.extra.is_paid_once(result.charge.billed_minutes, rates)
  claim result.total().units
    == tariff.one_person_owed(booked.meetings, verdicts, rates, quote, is_weekend)

  worked = Shift {
    meetings: booked.meetings.filter(meeting => verdicts.get(meeting.course_id) != :late),
    canceled: booked.canceled + booked.meetings.filter(it => verdicts.get(it.course_id) == :late),
  }

  left = held_charge(worked, rates, quote, is_weekend)
  freed = held_charge(booked, rates, quote, is_weekend).labor() - left.labor()
  late_fee = Money.units((freed.units * quote.late_percent + 50) / 100)
  Pay { booked, worked, charge: left, freed, late_fee }
}
