// An agency's terms.
import json { Json }
import time
import ./course { Service, minute_of }
import ./money { Price }
import ./term { Name }

pub type Minutes = Int where 0 <= it <= 24 * 60, "Enter whole minutes, from 0 to 1,440."
pub type Step = Int where 1 <= it <= 60, "Enter whole minutes, from 1 to 60."
pub type NoticeHours = Int where 0 <= it <= 720, "Enter whole hours, from 0 to 720."
pub type Percent = Int where 0 <= it <= 100, "Enter a whole number from 0 to 100."

// What one service costs. Each figure is for one person.
pub data Rates is Json {
  hourly: Price,
  // With no weekend rate, Saturday and Sunday are priced as weekdays are.
  evening: Price? = none,
  weekend: Price? = none,
  // A stay that's billed at least `long_stay_from` minutes pays this in place of the hourly rate.
  long_stay: Price? = none,
  long_stay_from: Minutes? = none,
  minimum: Minutes = 0,
  // A class that's longer than this needs two people. With none, length never calls for two.
  pair_over: Minutes? = none,
  // This is paid for each class meeting, on top of the minimum.
  preparation: Minutes = 0,
  // These two are paid once for each booking.
  travel_time: Minutes = 0,
  travel_fee: Price = 0,
}
  where (evening else hourly) >= hourly, "The evening rate can't be below the hourly rate.",
    (weekend else hourly) >= hourly, "The weekend rate can't be below the hourly rate.",
    (long_stay else hourly) <= hourly, "The long-stay rate can't be above the hourly rate.",
    long_stay is not none or long_stay_from is none,
    "Enter the long-stay rate too, or clear its length.",
    long_stay_from is not none or long_stay is none,
    "Enter the length of a long stay too, or clear its rate.",
    long_stay_from is not some(length) or length > minimum,
    "A long stay has to be longer than the minimum booking."

// How a stay that's partly outside business hours is billed: the evening rate is paid for just that
// part, or for all of it.
pub type Crossing = split | whole

// The evening rate is for the time before these hours, as well as after them.
pub data BusinessHours is Json {
  start: time.TimeOfDay = time.TimeOfDay { hour: 8, minute: 0, second: 0, ms: 0 },
  end: time.TimeOfDay = time.TimeOfDay { hour: 17, minute: 0, second: 0, ms: 0 },
} where minute_of(start) < minute_of(end), "Business hours have to end after they begin."

pub data Quote is Json {
  key id: Int,
  agency: Name,
  interpreting: Rates,
  captioning: Rates,
  // Booked time is rounded up to a multiple of this.
  step: Step = 15,
  allows_joining: Bool = true,
  // The longest break between two classes of one booking.
  longest_wait: Minutes = 60,
  notice_hours: NoticeHours = 48,
  notice_skips_weekends: Bool = true,
  late_percent: Percent = 100,
  business_hours: BusinessHours = BusinessHours {},
  crossing: Crossing = :split,
}

pub fn Rates.has_extra(self) -> Bool { @evening is not none or @weekend is not none }

// What each of a stay's billed minutes is paid, if there are enough for the long-stay rate.
pub fn Rates.long_stay_rate(self, billed: Int) -> Price? {
  if billed >= try @long_stay_from { @long_stay } else { none }
}

pub fn Quote.has_extra(self) -> Bool { @interpreting.has_extra() or @captioning.has_extra() }

pub fn Quote.rates(self, service: Service) -> Rates {
  claim result == if service == :captioning { @captioning } else { @interpreting }

  match service {
    :interpreting => @interpreting
    :captioning => @captioning
  }
}
