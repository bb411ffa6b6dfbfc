import ./course { Course, Weekday }
import ./example { example_plan }
import ./helpers {
  booked_monday, canceled, classes_at, day, in_time, late, monday_class, one_week, plain_quote,
  recording, short_term, small_plan,
}
import ./plan { Cancellation }
import ./quote { Percent }
import ./sketch_helpers { ExtraSketch, Upto11, Upto4, with_extra }

fn daily_totals(plan: Plan) -> List<Text> {
  days = book_term(plan, plain_quote()).filter(day => not day.meetings.is_empty())
  days.map(day => "{day.date.day}: {day.total().units / 100}")
}

test "every class day of the term is billed" {
  expect daily_totals(small_plan())
    == ["21: 280", "25: 140", "28: 280", "1: 140", "4: 280", "8: 140", "11: 280"]
}

test "a cancellation changes its own date and no other" {
  var plan = small_plan()
  plan.cancel(canceled(3, "2027-01-21", "2027-01-19", "13:00"))
  plan.cancel(canceled(3, "2027-02-04", "2027-02-02", "13:01"))
  expect daily_totals(plan)
    == ["21: 0", "25: 140", "28: 280", "1: 140", "4: 240", "8: 140", "11: 280"]
  expect book_term(plan, plain_quote())
    == plan.term.dates().map(date => book_date(plan, plain_quote(), date))
}

test "a weekend's bookings are told from a weekday's, though they have the same classes" {
  var plan = one_week([("Algebra", "09:00", "09:50"), ("Civics", "10:00", "10:50")])
  for course in copy plan.courses {
    plan.add_or_update_course(Course { ..course, days: Weekday.all })
  }

  bookings = book_term(plan, plan.quote()).flat_map(day => day.bills.map(bill => bill.booking))
  expect bookings.map(it => it.is_weekend) == [false, false, false, false, false, true, true]
}

test "a late cancellation costs nothing if the class turns out not to meet that day" {
  var plan = small_plan()
  plan.cancel(canceled(1, "2027-01-18", "2027-01-18", "08:00"))
  expect daily_totals(plan) == daily_totals(small_plan())
}

// A Monday with a class at each of these times. Their ids count from 0.
fn plan_with_classes(times: [(Text, Text)], quote: Quote) -> Plan {
  var plan = Plan(short_term(), quote)
  for id, (start, end) in times { plan.add_or_update_course(monday_class(id, start, end)) }
  plan
}

fn monday_cost(plan: Plan) -> Money { booked_monday(plan).total() }

test "correcting when a timely cancellation was made doesn't change the day's bookings" {
  var plan = plan_with_classes(
    [("13:00", "13:29"), ("13:30", "13:59"), ("14:00", "14:29"), ("14:00", "14:29")],
    Quote { ..plain_quote(), longest_wait: 30 },
  )

  id = each(2, 3)
  for it in [id, 1] { plan.cancel(in_time(it)) }
  expect monday_cost(plan) == 140
  plan.cancel(Cancellation { ..in_time(id), told_on: day(each("2027-01-01", "2027-01-08")) })
  expect monday_cost(plan) == 140 and plan.cancellations.size == 2
}

test "correcting a late cancellation to a timely one doesn't raise the cost" {
  var plan = plan_with_classes(
    [
      ("12:00", "12:29"),
      ("10:30", "10:59"),
      ("11:00", "12:00"),
      ("13:00", "13:29"),
      ("11:30", "11:59"),
    ],
    Quote { ..plain_quote(), late_percent: 50 },
  )

  for it in [in_time(3), late(1), late(2)] { plan.cancel(it) }
  expect monday_cost(plan) == 200
  plan.cancel(in_time(1))
  expect monday_cost(plan) == 200
}

test "a late cancellation after two timely ones doesn't raise the cost" {
  var plan = plan_with_classes(
    [
      ("13:00", "14:00"),
      ("13:30", "13:59"),
      ("10:00", "11:00"),
      ("11:30", "11:59"),
      ("12:30", "12:59"),
    ],
    Quote { ..plain_quote(), late_percent: 50 },
  )

  for it in [in_time(4), in_time(2)] { plan.cancel(it) }
  expect monday_cost(plan) == 310
  plan.cancel(late(0))
  expect monday_cost(plan) <= 310
}

test "past five timely cancellations, the order that they were recorded in can change the price" {
  starts = ["09:00", "10:00", "10:30", "11:00", "13:00", "14:00", "15:00", "16:00"]
  var plan = classes_at(starts, quote: example_plan().quote())
  for course in copy plan.courses[4..] {
    plan.add_or_update_course(Course { ..course, service: :captioning })
    plan.cancel(in_time(course.id))
  }

  expect monday_cost(recording(plan, [in_time(2), in_time(3)])) == 364
  expect monday_cost(recording(plan, [in_time(3), in_time(2)])) == 272
}

// Two are in time and two are late. The last is late or a no-show, by when the class begins.
const tellings: List<(Text, Text)> = [
  ("2027-01-04", "09:00"),
  ("2027-01-05", "08:00"),
  ("2027-01-22", "17:00"),
  ("2027-01-25", "08:00"),
  ("2027-01-25", "13:00"),
]

fn told(id: Int, telling: Upto4) -> Cancellation {
  canceled(id, "2027-01-25", tellings[telling].0, tellings[telling].1)
}

test "recording a cancellation never raises the cost, and the earliest telling stands" (
  slots: [(Upto11, Bool); 5],
  steps: List<(Upto4, Upto4)>,
  late_percent: Percent,
  is_patient: Bool,
  extra: ExtraSketch,
) {
  times = slots.map(((slot, is_long)) => {
    (hour, minute) = (10 + slot / 2, slot % 2 * 3)
    ("{hour}:{minute}0", if is_long { "{hour + 1}:{minute}0" } else { "{hour}:{minute + 2}9" })
  })

  longest_wait = if is_patient { 60 } else { 30 }
  ordinary = Quote { ..plain_quote(), longest_wait, late_percent }
  var plan = plan_with_classes(times, each(ordinary, with_extra(ordinary, extra)))
  var earliest = Map<Int, Int>()
  for (id, telling) in steps {
    before = monday_cost(plan)
    plan.cancel(told(id, telling))
    expect monday_cost(plan) <= before

    earliest[id] = min(telling, earliest.get(id) else telling)
    expect plan.cancellations.size == earliest.size
    expect earliest.all((class, first) => plan.cancellations.has(told(class, first)))
  }
}
