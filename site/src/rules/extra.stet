// What one person's stay pays on top of the ordinary rate, for an evening or a weekend.
import ./booking { Meeting, Stay }
import ./course { minute_of }
import ./money { Money, Price, cost_of }
import ./quote { BusinessHours, Rates }
import ./stay_terms { StayTerms }
import ./tariff

// Why just that many minutes pay it. `outside` is the stay's minutes outside business hours.
pub type Cause =
  | nothing
  | weekend
  | whole(outside: Int)
  | rounded(outside: Int)
  | raised_to_minimum(outside: Int)
  | capped_at_billed(outside: Int)

// `hourly` is the evening or the weekend rate, less the ordinary one.
pub data Extra { minutes: Int = 0, hourly: Price = 0, amount: Money = 0, cause: Cause = :nothing }

pub fn Extra.of(stay: Stay, billed: Int, terms: StayTerms) -> Extra {
  proved require not stay.meetings.is_empty()
  proved require billed == tariff.billable(tariff.span(stay.meetings), terms)
  claim result.amount.units == tariff.extra(stay.meetings, terms)
  claim result.is_paid_once(billed, terms.rates)

  if terms.is_weekend and terms.rates.weekend is some(weekend) {
    return Extra.at(weekend - terms.rates.hourly, billed, :weekend)
  }

  evening = terms.rates.evening else return Extra {}
  (minutes, cause) = evening_minutes(stay, billed, terms)
  if minutes == 0 { Extra {} } else { Extra.at(evening - terms.rates.hourly, minutes, cause) }
}

fn Extra.at(hourly: Price, minutes: Int, cause: Cause) -> Extra {
  Extra { minutes, hourly, amount: cost_of(minutes, hourly), cause }
}

// No billed minute pays more than one extra, no other minute pays any, and it's never negative.
pub spec fn Extra.is_paid_once(self, billed: Int, rates: Rates) -> Bool {
  opaque
  rate = rates.hourly.units + @hourly.units
  0 <= @minutes <= billed
    and (@minutes == 0 or rates.evening?.units == rate or rates.weekend?.units == rate)
    and @amount.units >= 0
    and -30 < @amount.units * 60 - @hourly.units * @minutes <= 30
}

fn evening_minutes(stay: Stay, billed: Int, terms: StayTerms) -> (Int, Cause) {
  proved require not stay.meetings.is_empty()
  proved require billed == tariff.billable(tariff.span(stay.meetings), terms)
  claim result.0 == tariff.evening_minutes(stay.meetings, terms)
  claim 0 <= result.0 <= billed

  outside = minutes_outside(stay, terms.business_hours)
  if outside == 0 { return (0, :nothing) }
  if terms.crossing == :whole { return (billed, :whole(outside)) }

  rounded = outside.ceil_div(terms.step) * terms.step
  if rounded > billed { return (billed, :capped_at_billed(outside)) }
  if rounded < terms.rates.minimum
      and stay.meetings.any(it => is_outside(it, terms.business_hours)) {
    return (terms.rates.minimum, :raised_to_minimum(outside))
  }

  (rounded, :rounded(outside))
}

fn minutes_outside(stay: Stay, hours: BusinessHours) -> Int {
  claim result == tariff.minutes_outside(stay.meetings, hours)

  (start, end) = (stay.start(), stay.end())
  before = min(end, minute_of(hours.start)) - start
  after = end - max(start, minute_of(hours.end))
  max(before, 0) + max(after, 0)
}

fn is_outside(meeting: Meeting, hours: BusinessHours) -> Bool {
  meeting.end <= minute_of(hours.start) or meeting.start >= minute_of(hours.end)
}
