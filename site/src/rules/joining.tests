import ./campus { Place }
import ./helpers { meeting, plain_quote }
import ./sketch_helpers { ExtraSketch, LongStaySketch, Upto15, Upto3, with_extra, with_long_stay }

fn groups(meetings: [Meeting], quote: Quote = plain_quote(), campus: Campus = Campus {}) -> Text {
  bookings = arrange(meetings, quote, campus)
  bookings.map(it => it.meetings.map(booked => "{booked.course_id}").join("+")).sorted().join(" ")
}

test "neighbors are joined, in whatever order they were entered" {
  expect groups([meeting(2, "10:00", "10:50"), meeting(1, "09:00", "09:50")]) == "1+2"
  expect groups([]) == ""
}

test "the break has to be at least as long as the walk" {
  first = meeting(1, "09:00", "09:50")
  expect groups([first, meeting(2, "10:00", "10:50", building: "Gym")]) == "1+2"
  expect groups([first, meeting(2, "09:59", "10:50", building: "Gym")]) == "1 2"
}

test "classes that overlap or need different services are never joined" {
  first = meeting(1, "09:00", "09:50")
  expect groups([first, meeting(2, "09:00", "09:50"), meeting(3, "09:49", "10:30")]) == "1 2 3"
  expect groups([first, Meeting { ..meeting(2, "10:00", "10:20"), service: :captioning }]) == "1 2"
}

test "the agency can forbid joining, or limit the wait" {
  classes = [meeting(1, "09:00", "09:30"), meeting(2, "10:00", "10:30")]
  expect groups(classes, quote: Quote { ..plain_quote(), allows_joining: false }) == "1 2"
  expect groups(classes, quote: Quote { ..plain_quote(), longest_wait: 29 }) == "1 2"
  expect groups(classes, quote: Quote { ..plain_quote(), longest_wait: 30 }) == "1+2"
}

test "classes stay apart unless joining is cheaper, even at a tie" {
  patient = Quote { ..plain_quote(), longest_wait: 600, step: 1 }
  first = meeting(1, "09:00", "10:00")

  // Apart they cost 280, which pays for one trip and 260 minutes.
  expect groups([first, meeting(2, "12:30", "13:19")], quote: patient) == "1+2"
  expect groups([first, meeting(2, "12:30", "13:20")], quote: patient) == "1 2"
}

test "there has to be time to walk between any two classes, in case the middle one is canceled" {
  var campus = Campus {}
  campus.set_walk(Place("Hall"), Place("Farm"), 90)
  classes = [
    meeting(1, "09:00", "09:30"),
    meeting(2, "09:40", "10:10", building: "Gym"),
    meeting(3, "10:50", "11:50", building: "Farm"),
  ]
  expect groups(classes) == "1+2+3"
  expect groups(classes, campus: campus) == "1+2 3"
}

test "the best single join is passed over when two others save more" {
  quote = Quote { ..plain_quote(), step: 1, longest_wait: 90 }
  classes = [
    meeting(1, "09:00", "10:00"),
    meeting(2, "09:00", "10:00", building: "Gym"),
    meeting(3, "10:10", "11:00", building: "Farm"),
    meeting(4, "10:05", "11:05"),
  ]

  // Only the first class's interpreter can reach the fourth in time.
  expect groups(classes, quote: quote) == "1+4 2+3"
}

// A class in a few small numbers, so that generated ones are often neighbors.
type MeetingSketch { slot: Upto15, length: Upto3, building: Upto3, student: Upto3 }

fn sketched(id: Int, sketch: MeetingSketch) -> Meeting {
  start = 8 * 60 + sketch.slot * 20
  Meeting {
    ..meeting(id, "09:00", "10:00", building: "Building {sketch.building}"),
    student: ["Maya", " maya", "Theo", ""][sketch.student],
    start,
    end: start + 30 + sketch.length * 15,
    people: if sketch.length == 3 { 2 } else { 1 },
  }
}

// The cost, the joins, and how often a booking passes to another student. Less is better.
fn rank(bookings: [Booking], quote: Quote) -> (Money, Int, Int) {
  var joins = 0, handovers = 0
  for booking in bookings {
    students = booking.meetings.map(it => it.student.trim().lower_ascii())
    for next in 1..students.size {
      joins += 1
      if students[next] != students[next - 1] { handovers += 1 }
    }
  }

  (bookings.sum(booking => price(booking, quote)), joins, handovers)
}

// Tries every way to add the waiting classes, which are in order of time.
fn best_rank(
  made: [Booking],
  waiting: [Meeting],
  quote: Quote,
  campus: Campus,
) -> (Money, Int, Int) {
  next = waiting.first() else return rank(made, quote)
  var best = best_rank(made + [Booking.of(next)], waiting[1..], quote, campus)
  for position, booking in made {
    is_too_far =
      booking.meetings.any(it => next.start - it.end < campus.walk_minutes(it.place, next.place))
    is_too_late = booking.meetings.all(it => next.start - it.end > quote.longest_wait)
    if is_too_far or is_too_late { continue }
    var longer: List<Booking> = copy made
    longer[position].meetings.push(next)
    best = min(best, best_rank(longer, waiting[1..], quote, campus))
  }

  best
}

test "six classes get the cheapest grouping, with the fewest joins and then changes of student" (
  sketches: [MeetingSketch; 6],
  wait: Upto3,
  extra: ExtraSketch,
  long: LongStaySketch,
  is_weekend: Bool,
) {
  ordinary = Quote { ..plain_quote(), longest_wait: wait * 45 }
  var campus = Campus {}
  campus.set_walk(Place("Building 0"), Place("Building 1"), 70)
  classes = List.filled_by(6, id => Meeting { ..sketched(id, sketches[id]), is_weekend })

  lower = with_long_stay(ordinary, long)
  for quote in [ordinary, with_extra(ordinary, extra), lower, with_extra(lower, extra)] {
    found = rank(arrange(classes, quote, campus), quote)
    expect found == best_rank([], classes.sorted_by(it => it.start), quote, campus)
  }
}
