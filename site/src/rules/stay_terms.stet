// All that a stay's price depends on, apart from its classes.
import ./booking { Booking }
import ./quote { BusinessHours, Crossing, Percent, Quote, Rates, Step }
import ./tariff

// These come from the quote, for one service on one kind of day.
pub data StayTerms {
  rates: Rates,
  step: Step,
  business_hours: BusinessHours,
  crossing: Crossing,
  late_percent: Percent,
  is_weekend: Bool,
}

// Each person in the booking has the same terms.
pub fn StayTerms.of(booking: Booking, quote: Quote) -> StayTerms {
  claim result == tariff.terms_of(booking, quote)

  StayTerms {
    rates: quote.rates(booking.service),
    step: quote.step,
    business_hours: quote.business_hours,
    crossing: quote.crossing,
    late_percent: quote.late_percent,
    is_weekend: booking.is_weekend,
  }
}
