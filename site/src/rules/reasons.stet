// Explains why two bookings weren't joined.
import ./bill { Bill }
import ./booking { Booking }
import ./campus { Campus }
import ./joining { has_time_to_walk, joined }
import ./money { Money }
import ./pricing { price }
import ./quote { Quote }

pub type Reason =
  | overlap
  | too_far(walk: Int, gap: Int)
  | forbidden
  | long_wait(gap: Int)
  | no_cheaper(added_cost: Money)
  | already_made

// `first` should be the one that begins sooner.
pub fn why_apart(first: Booking, second: Booking, quote: Quote, campus: Campus) -> Reason {
  gap = second.meetings[0].start - first.meetings[first.meetings.size - 1].end
  if gap < 0 { return :overlap }
  for from in first.meetings {
    to = second.meetings.first_where(it => not has_time_to_walk(from, it, campus)) else continue
    return :too_far(campus.walk_minutes(from.place, to.place), to.start - from.end)
  }

  if not quote.allows_joining { return :forbidden }
  if gap > quote.longest_wait { return :long_wait(gap) }

  // A join can only be cheaper on a day whose bookings were left standing after a cancellation.
  added_cost =
    price(joined(first, second), quote) - standing(first, quote) - standing(second, quote)
  if added_cost >= 0 { :no_cheaper(added_cost) } else { :already_made }
}

// What the booking costs if the classes that are still in it go ahead.
fn standing(booking: Booking, quote: Quote) -> Money { Bill.of(booking, Map(), quote).total }
