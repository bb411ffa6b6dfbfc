// The order in which classes were entered never changes a price.
import ./course { Course }
import ./example { example_plan }
import ./helpers { canceled, clock, day, monday_class, one_week }
import ./money { Money }
import ./plan { Plan }
import ./quote { Quote }
import ./schedule { BookedDay, book_date }

// A class, and whether its meeting on January 25 is canceled late.
data Entry { course: Course, is_late: Bool }

fn entry(student: Str, hour: Int, is_late: Bool = false) -> Entry {
  course = Course {
    ..monday_class(0, "09:00", "09:50"),
    name: "Class",
    student,
    start: clock(hour * 60),
    end: clock(hour * 60 + 50),
  }

  Entry { course, is_late }
}

// The ids follow the order of entry, so they can't settle a tie either.
fn monday_of(entries: [Entry], quote: Quote = example_plan().quote()) -> BookedDay {
  var plan = one_week([], quote: quote)
  for id, it in entries {
    plan.save_course(Course { ..it.course, id })
    if it.is_late {
      plan.cancel(canceled(id, "2027-01-25", "2027-01-25", "07:00"))
    }
  }

  book_date(plan, quote, day("2027-01-25"))
}

fn every_order(entries: [Entry]) -> List<List<Entry>> {
  first = entries.first() else return [[]]
  every_order(entries[1..]).flat_map(rest => {
    List.filled_by(rest.size + 1, place => rest[..place] + [first] + rest[place..])
  })
}

fn bookings(booked: BookedDay) -> List<(Text, Money)> {
  booked.bills
    .map(bill => (bill.booking.meetings.map(it => it.student).join("+"), bill.total))
    .sorted()
}

test "two students' classes stay with their own students, in all 24 orders of entry" {
  orders = every_order([
    entry("Maya", 9, is_late: true),
    entry("Maya", 10, is_late: true),
    entry("Theo", 9),
    entry("Theo", 10),
  ])

  expect Set.of(orders).size == 24
  for order in orders {
    expect bookings(monday_of(order)) == [("Maya+Maya", 180), ("Theo+Theo", 200)]
    expect monday_of(order, quote: Quote { ..example_plan().quote(), late_percent: 50 }).total()
      == 290
  }
}

test "one student's classes share a booking, and different students' still can" {
  (maya, zoe) = (entry("Maya", 9), entry("Zoe", 10))
  theo = [entry("Theo", 9, is_late: true), entry("Theo", 10, is_late: true)]
  for order in every_order(theo + [maya, zoe]) {
    expect bookings(monday_of(order)) == [("Maya+Zoe", 200), ("Theo+Theo", 180)]
  }

  expect bookings(monday_of([maya, entry("Theo", 10)])) == [("Maya+Theo", 200)]
}

test "students' names match as buildings' do, and blank ones are one student" {
  (first, second) = each(("Mary Jo", " mary  JO"), ("", " "))
  late = [entry(first, 9, is_late: true), entry(second, 10, is_late: true)]
  for (early, later) in [("Abe", "Zoe"), ("Zoe", "Abe")] {
    for order in every_order(late + [entry(early, 9), entry(later, 10)]) {
      expect monday_of(order).total() == 380
    }
  }
}
