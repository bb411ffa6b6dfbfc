// A quote's terms in plain sentences, to check against the agency's own paper.
import ../rules/course { Service }
import ../rules/quote { Quote, Rates }
import ./words { dollars, length }

pub const rebooking_note = "After a cancellation, the estimate supposes that the agency rebooks the day in the cheapest way, so it can be lower than the invoice."

pub view QuoteTerms(quote: Quote) {
  <dl class="terms">
    for service in Service.all {
      <dt>{service.label}</dt>
      <dd>{rate_terms(quote.rates(service), service)}</dd>
    }
    <dt>"Bookings"</dt>
    <dd>{booking_terms(quote)}</dd>
    <dt>"Cancellations"</dt>
    <dd>{cancellation_terms(quote)}</dd>
  </dl>
}

fn rate_terms(rates: Rates, service: Service) -> Text {
  minimum = if rates.minimum > 0 { "a minimum of {length(rates.minimum)}" } else { "no minimum" }
  var text = "{dollars(rates.hourly)} an hour, with {minimum}."
  if rates.pair_over is some(limit) {
    text += " Two {service.person}s for a class over {length(limit)}."
  }

  if rates.preparation > 0 {
    text += " Preparation is {length(rates.preparation)} a class."
  }

  if travel_terms(rates) is some(travel) { text += " Travel is {travel}." }
  text
}

pub fn travel_terms(rates: Rates) -> Text? {
  var parts = List<Text>()
  if rates.travel_time > 0 { parts.push(length(rates.travel_time)) }
  if rates.travel_fee > 0 { parts.push(dollars(rates.travel_fee)) }
  if parts.is_empty() { none } else { "{parts.join(" plus ")} a trip" }
}

fn booking_terms(quote: Quote) -> Text {
  joining = if quote.allows_joining {
    "Classes up to {length(quote.longest_wait)} apart may share a booking."
  } else {
    "Each class is booked separately."
  }

  "{joining} A booking that passes the minimum is rounded up to the next {length(quote.step)}."
}

pub fn cancellation_terms(quote: Quote) -> Text {
  weekends = if quote.notice_skips_weekends { ", not counting weekends" } else { "" }
  "Free with {quote.notice_hours.with_noun("hour", "hours")} of notice{weekends}. After that, {quote.late_percent}% of the time and preparation is charged, but no travel."
}
