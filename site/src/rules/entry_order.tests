// The order in which classes were entered never changes a price.
import random
import ./course { Course, minute_of }
import ./example { example_plan }
import ./helpers { booked_monday, canceled, clock, day, monday_class, one_week }
import ./money { Money }
import ./notice { Verdict }
import ./quote { Percent, Quote }
import ./schedule { BookedDay, timetable }

// A class, and whether its meeting on January 25 is canceled late.
data Entry { course: Course, is_late: Bool }

fn entry(student: Str, hour: Int, is_late: Bool = false) -> Entry {
  course = Course {
    ..monday_class(0, "09:00", "09:50"),
    name: "Class",
    student,
    start: clock(hour * 60),
    end: clock(hour * 60 + 50),
  }

  Entry { course, is_late }
}

// The ids follow the order of entry, so they can't settle a tie either.
fn booked_as_entered(entries: [Entry], quote: Quote = example_plan().quote()) -> BookedDay {
  var plan = one_week([], quote: quote)
  for id, it in entries {
    plan.add_or_update_course(Course { ..it.course, id })
    if it.is_late { plan.cancel(helpers.late(id)) }
  }

  booked_monday(plan)
}

fn every_order(entries: [Entry]) -> List<List<Entry>> {
  first = entries.first() else return [[]]
  every_order(entries[1..]).flat_map(rest => {
    List.filled_by(rest.size + 1, place => rest[..place] + [first] + rest[place..])
  })
}

fn bookings(booked: BookedDay) -> List<(Text, Money)> {
  booked.bills
    .map(bill => (bill.booking.meetings.map(it => it.student).join("+"), bill.total))
    .sorted()
}

test "two students' classes stay with their own students, in all 24 orders of entry" {
  orders = every_order([
    entry("Maya", 9, is_late: true),
    entry("Maya", 10, is_late: true),
    entry("Theo", 9),
    entry("Theo", 10),
  ])

  expect Set.of(orders).size == 24
  for order in orders {
    expect bookings(booked_as_entered(order)) == [("Maya+Maya", 180), ("Theo+Theo", 200)]
    expect booked_as_entered(order, quote: Quote { ..example_plan().quote(), late_percent: 50 })
        .total()
      == 290
  }
}

test "one student's classes share a booking, and different students' still can" {
  (maya, zoe) = (entry("Maya", 9), entry("Zoe", 10))
  theo = [entry("Theo", 9, is_late: true), entry("Theo", 10, is_late: true)]
  for order in every_order(theo + [maya, zoe]) {
    expect bookings(booked_as_entered(order)) == [("Maya+Zoe", 200), ("Theo+Theo", 180)]
  }

  expect bookings(booked_as_entered([maya, entry("Theo", 10)])) == [("Maya+Theo", 200)]
}

test "students' names match as buildings' do, and blank ones are one student" {
  (first, second) = each(("Mary Jo", " mary  JO"), ("", " "))
  late = [entry(first, 9, is_late: true), entry(second, 10, is_late: true)]
  for (early, later) in [("Abe", "Zoe"), ("Zoe", "Abe")] {
    for order in every_order(late + [entry(early, 9), entry(later, 10)]) {
      expect booked_as_entered(order).total() == 380
    }
  }
}

// Each class is an earlier one with a single detail changed, so that any detail may be all that
// tells two apart. They all meet on January 25, and no two are identical.
fn drawn_classes(count: Int, seed: u32) -> List<Course> {
  var rng = random.new(seed), classes: List<Course> = [entry("Maya", 9).course]
  while classes.size < count {
    like = classes[rng.below(classes.size)]
    other = entry(["Maya", "maya", "Theo", ""][rng.below(4)], 9 + rng.below(3)).course
    course = match rng.below(16) {
      0 => Course { ..like, name: "{like.name} II" }
      1 => Course { ..like, student: other.student }
      2 => Course { ..like, service: :captioning }
      3 => Course { ..like, building: ["HALL", "Barn"][rng.below(2)] }
      4 => Course { ..like, days: [:monday, :friday] }
      5 => Course { ..like, start: clock(minute_of(like.end) - 45) }
      6 => Course { ..like, end: clock(minute_of(like.start) + 45) }
      7 => Course { ..like, rhythm: :alternate_weeks }
      8 => Course { ..like, first: day("2027-01-25") }
      9 => Course { ..like, last: day("2027-01-25") }
      10 => Course { ..like, is_always_paired: true }
      11 => Course { ..like, needs_preparation: false }
      else => Course { ..like, start: other.start, end: other.end }
    }

    if not classes.has(course) { classes.push(course) }
  }

  classes
}

// Each booking's classes and its price, with the classes given by their places in `classes`.
// `order` has those places in the order of entry.
fn booked_in_order(
  order: [Int],
  classes: [Course],
  verdicts: [Verdict?],
  quote: Quote,
) -> List<(List<Int>, Money)> {
  var plan = one_week([], quote: quote)
  for id, place in order { plan.add_or_update_course(Course { ..classes[place], id }) }

  // The cancellation form records a day's classes in the order of its timetable.
  for meeting in timetable(plan, quote, day("2027-01-25")) {
    (told_on, told_at) = match verdicts[order[meeting.course_id]] {
      none => continue
      some(:in_time) => ("2027-01-04", "07:00")
      some(:late) => ("2027-01-25", "07:00")
      some(:no_show) => ("2027-01-25", "23:00")
    }

    plan.cancel(canceled(meeting.course_id, "2027-01-25", told_on, told_at))
  }

  bills = booked_monday(plan).bills
  bills.map(bill => (bill.booking.meetings.map(it => order[it.course_id]), bill.total)).sorted()
}

test "different classes get the same bookings and prices in any order, even on a crowded day" (
  seed: u32,
  verdicts: [Verdict?; 12],
  late_percent: Percent,
) {
  set_time_limit(2m)
  quote = Quote { ..example_plan().quote(), late_percent }
  classes = drawn_classes(each(5, 12), seed)
  var order = List.filled_by(classes.size, place => place), rng = random.new(seed)
  booked = booked_in_order(order, classes, verdicts, quote)
  expect booked_in_order(order.reversed(), classes, verdicts, quote) == booked
  rng.shuffle(edit order)
  expect booked_in_order(order, classes, verdicts, quote) == booked
}
