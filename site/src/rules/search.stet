// Looks for the cheapest way to group a day's classes. It only makes a proposal, and joining.stet
// keeps the rules whatever that is, so nothing here needs a proof.
import ./booking { Booking, Meeting }
import ./campus { Campus, spelling_of }
import ./joining { can_join, joined }
import ./money { Money }
import ./pricing { price }
import ./quote { Quote }

// Five classes can be grouped in 52 ways, so with six or fewer the search leaves nothing untried.
// On a more crowded day, it follows the most promising attempts.
const most_attempts = 52

// A booking that a later class might still join. `student` is its last class's, by `spelling_of`.
type Open { number: Size, booking: Booking, price: Money, student: Text }

// One way to book the classes so far. `numbers` has the booking of each, and `handovers` counts the
// times that a booking passes from one student to another.
type Attempt {
  numbers: List<Size> = [],
  booking_count: Size = 0,
  open: List<Open> = [],
  cost: Money = 0,
  handovers: Size = 0,
}

// Returns the number of a booking for each meeting, counting from 0 in the order that they begin.
// The meetings should be in order of service, and then of time. Their order settles any tie
// that `rank` leaves.
pub fn propose(meetings: [Meeting], quote: Quote, campus: Campus) -> List<Size> {
  var attempts: List<Attempt> = [Attempt {}]
  for meeting in meetings {
    for edit attempt in attempts {
      attempt.open.retain(open => open.can_wait_for(meeting, quote))
    }

    student = spelling_of(meeting.student)
    attempts =
      most_promising(attempts).flat_map(it => it.ways_to_add(meeting, student, quote, campus))
  }

  attempts.min_by(attempt => attempt.rank())?.numbers else panic("a class can always go alone")
}

// Of two attempts that cost the same, the better has fewer joins, and then fewer handovers.
fn Attempt.rank(self) -> (Int, Int, Int) { (@cost.units, -Int(@booking_count), @handovers) }

fn Open.can_wait_for(self, next: Meeting, quote: Quote) -> Bool {
  last = @booking.meetings.last() else return false
  last.service == next.service and next.start - last.end <= quote.longest_wait
}

// Attempts with the same open bookings have the same future, so only the best of them is kept.
fn most_promising(take attempts: List<Attempt>) -> List<Attempt> {
  attempts.sort_by(attempt => attempt.rank())
  var kept = List<Attempt>(), futures = Set<List<List<Int>>>()
  for attempt in take attempts {
    if kept.size == most_attempts { break }
    future = attempt.open.map(open => open.booking.meetings.map(meeting => meeting.course_id))
    if futures.add(future) { kept.push(attempt) }
  }

  kept
}

fn Attempt.ways_to_add(
  self,
  meeting: Meeting,
  student: Str,
  quote: Quote,
  campus: Campus,
) -> List<Attempt> {
  alone = Booking.of(meeting)
  var ways: List<Attempt> = [@with_new(alone, student, quote)]
  for position, open in @open {
    if can_join(open.booking, alone, quote, campus) {
      ways.push(@with_longer(position, joined(open.booking, alone), student, quote))
    }
  }

  ways
}

fn Attempt.with_new(take self, booking: Booking, student: Str, quote: Quote) -> Attempt {
  added = Open { number: @booking_count, booking, price: price(booking, quote), student }
  @numbers.push(added.number)
  @booking_count += 1
  @cost += added.price
  @open.push(added)
  self
}

fn Attempt.with_longer(
  take self,
  position: Size,
  booking: Booking,
  student: Str,
  quote: Quote,
) -> Attempt {
  longer = Open { number: @open[position].number, booking, price: price(booking, quote), student }
  @numbers.push(longer.number)
  @cost += longer.price - @open[position].price
  if @open[position].student != student { @handovers += 1 }
  @open[position] = longer
  self
}
