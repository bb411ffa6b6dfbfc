// A quote's terms in plain sentences, to check against the agency's own paper.
import ../rules/course { Service, minute_of }
import ../rules/quote { Quote, Rates }
import ./words { dollars, length, times }

pub const rebooking_note = "After a cancellation, the estimate supposes that the agency rebooks the day in the cheapest way, so it can be lower than the invoice."

const long_stay_note = "Each person's stay is judged by itself. Preparation, travel and any extra are still worked out from the ordinary rate. If a cancellation loses the lower rate, the estimate supposes that the stay costs no more than it would have."

pub view QuoteTerms(quote: Quote) {
  <dl class="terms">
    for service in Service.all {
      <dt>{service.label}</dt>
      <dd>{rate_terms(quote.rates(service), service)}</dd>
    }
    if quote.has_extra() {
      <dt>"Business hours"</dt>
      <dd>{extra_terms(quote)}</dd>
    }
    if Service.all.any(service => quote.rates(service).long_stay is not none) {
      <dt>"Long stays"</dt>
      <dd>{long_stay_note}</dd>
    }
    <dt>"Bookings"</dt>
    <dd>{booking_terms(quote)}</dd>
    <dt>"Cancellations"</dt>
    <dd>{cancellation_terms(quote)}</dd>
  </dl>
}

fn rate_terms(rates: Rates, service: Service) -> Text {
  minimum = if rates.minimum > 0 { "a minimum of {length(rates.minimum)}" } else { "no minimum" }
  var text = "{dollars(rates.hourly)} an hour, with {minimum}."
  if rates.evening is some(evening) { text += " Evenings are {dollars(evening)} an hour." }
  if rates.weekend is some(weekend) {
    text += " Weekends are {dollars(weekend)} an hour, all day."
  } else if rates.evening is not none {
    text += " Weekends are priced as weekdays are."
  }

  if rates.long_stay is some(lower) and rates.long_stay_from is some(least) {
    text += " A stay that's billed {length(least)} or more is {dollars(lower)} an hour for all of that time."
  }

  if rates.pair_over is some(limit) {
    text += " Two {service.person}s for a class over {length(limit)}."
  }

  if rates.preparation > 0 {
    text += " Preparation is {length(rates.preparation)} a class."
  }

  if travel_terms(rates) is some(travel) { text += " Travel is {travel}." }
  text
}

pub fn travel_terms(rates: Rates) -> Text? {
  var parts = List<Text>()
  if rates.travel_time > 0 { parts.push(length(rates.travel_time)) }
  if rates.travel_fee > 0 { parts.push(dollars(rates.travel_fee)) }
  if parts.is_empty() { none } else { "{parts.join(" plus ")} a trip" }
}

fn extra_terms(quote: Quote) -> Text {
  hours = times(minute_of(quote.business_hours.start), minute_of(quote.business_hours.end))
  crossing = match quote.crossing {
    :split => "split: its time outside them pays any evening rate, rounded up to the next {length(quote.step)}, and for at least the minimum if a class is wholly outside them"
    :whole => "whole: if any of it is outside them, all of its billed time pays any evening rate"
  }

  "{hours}. Earlier and later both count as evening. A stay is billed {crossing}. Preparation and travel stay at the ordinary rate."
}

fn booking_terms(quote: Quote) -> Text {
  joining = if quote.allows_joining {
    "Classes up to {length(quote.longest_wait)} apart may share a booking."
  } else {
    "Each class is booked separately."
  }

  "{joining} A booking that passes the minimum is rounded up to the next {length(quote.step)}."
}

pub fn cancellation_terms(quote: Quote) -> Text {
  weekends = if quote.notice_skips_weekends { ", not counting weekends" } else { "" }
  charged = if quote.has_extra() {
    "the time, evening or weekend extra, and preparation"
  } else {
    "the time and preparation"
  }

  "Free with {quote.notice_hours.with_noun("hour", "hours")} of notice{weekends}. After that, {quote.late_percent}% of {charged} is charged, but no travel."
}
