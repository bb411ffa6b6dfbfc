import csv
import ./course { Course }
import ./estimate { Estimate, Purpose }
import ./example { example_plan }
import ./helpers {
  at, booked_monday, classes_at, evening_quote, full_morning, in_time, late, long_stay_quote,
  one_week, recording, totals,
}
import ./ledger
import ./money { Money }
import ./plan { Plan }
import ./quote { Quote, Rates }
import ./reasons { why_apart }
import ./spreadsheet { to_csv }

// Each of Monday's bookings, with each person's billed minutes, their rate and their pay.
fn rates_and_pay(plan: Plan) -> List<Text> {
  booked_monday(plan).bills.map(bill => {
    bill.people
      .map(it => "{it.charge.billed_minutes} at {it.charge.hourly}: {it.total()}")
      .join(", ")
  })
}

test "a stay pays the lower rate for all its billed minutes, once they reach the length" {
  expect rates_and_pay(full_morning(quote: example_plan().quote())) == ["240 at 72.00: 380.00"]
  expect rates_and_pay(full_morning()) == ["240 at 60.00: 332.00"]
  expect rates_and_pay(classes_at(["09:00", "10:00", "11:00", "12:00", "13:00"]))
    == ["300 at 60.00: 410.00"]
  expect rates_and_pay(classes_at(["09:00"])) == ["120 at 72.00: 182.00"]
  expect rates_and_pay(classes_at(["09:00", "10:00", "11:00"])) == ["180 at 72.00: 290.00"]
}

test "a stay that's just short of the length pays the ordinary rate, though that's dearer" {
  expect rates_and_pay(classes_at(["09:00", "10:00", "11:00", "11:55"])) == ["225 at 72.00: 362.00"]
  expect rates_and_pay(classes_at(["09:00", "10:00", "11:00", "11:56"])) == ["240 at 60.00: 332.00"]
}

test "a long stay is rounded to the cent once, and its travel time is at the ordinary rate" {
  // 255 minutes come to 255.085, and ten of travel to 12.
  var quote = long_stay_quote()
  quote.interpreting = Rates { ..quote.interpreting, long_stay: 60.02, travel_time: 10 }
  expect rates_and_pay(classes_at(["09:00", "10:00", "11:00", "12:20"], quote: quote))
    == ["255 at 60.02: 359.09"]
}

test "the CSV and the purposes use the lower rate" {
  plan = full_morning()
  estimate = Estimate.of(plan, plan.quote())
  rows = csv.rows(to_csv(ledger.lines(estimate.days(), plan)), ',')
  expect rows.size == 2 and rows[1][7..].join(" ") == "4.00 240.00 0.00 72.00 20.00 0.00 332.00"
  expect Purpose.all.map(it => estimate.totals.spent_on(it)) == [200, 0, 10, 30, 0, 72, 20, 0]
}

test "each person's stay is judged by itself" {
  expect rates_and_pay(one_week([("Studio", "09:00", "13:00")], quote: long_stay_quote()))
    == ["240 at 60.00: 278.00, 240 at 60.00: 278.00"]

  classes = [
    ("Lab", "09:00", "10:15"),
    ("Algebra", "10:30", "11:20"),
    ("Botany", "11:30", "12:20"),
    ("Civics", "12:30", "13:20"),
  ]

  plan = one_week(classes, quote: long_stay_quote())
  expect rates_and_pay(plan) == ["270 at 60.00: 362.00, 120 at 72.00: 182.00"]
  expect totals(plan).cost == 544 and totals(plan).spent_on(:second_person) == 90
}

test "the cheapest grouping counts the lower rate" {
  starts = ["09:00", "10:00", "11:50", "12:50"]
  expect rates_and_pay(classes_at(starts, quote: example_plan().quote()))
    == ["120 at 72.00: 200.00", "120 at 72.00: 200.00"]
  expect rates_and_pay(classes_at(starts)) == ["285 at 60.00: 377.00"]
}

fn cost_and_extra(plan: Plan) -> List<Money> { [totals(plan).cost, totals(plan).spent_on(:extra)] }

test "the extra is still the higher rate less the ordinary one, and captioning has its own rates" {
  quote = long_stay_quote(quote: evening_quote())
  expect cost_and_extra(classes_at(["14:00", "15:00", "16:00", "17:00"], quote: quote)) == [368, 36]

  var saturday = full_morning(quote: quote), captioned = full_morning(quote: quote)
  for course in full_morning().courses {
    saturday.add_or_update_course(Course { ..course, days: [:saturday] })
    captioned.add_or_update_course(Course { ..course, service: :captioning })
  }

  expect cost_and_extra(saturday) == [476, 144]
  expect cost_and_extra(captioned) == [570, 0]
}

fn half_late_fee() -> Quote { Quote { ..long_stay_quote(), late_percent: 50 } }

fn cost_and_fee(plan: Plan) -> List<Money> {
  [totals(plan).cost, totals(plan).spent_on(:late_fees)]
}

test "a stay that a cancellation shortens is judged by what's left of it" {
  morning = full_morning(quote: half_late_fee())
  expect rates_and_pay(recording(morning, [in_time(4)])) == ["180 at 72.00: 290.00"]
  expect rates_and_pay(recording(morning, [in_time(2)])) == ["240 at 60.00: 314.00"]
  expect cost_and_fee(recording(morning, [late(4)])) == [311, 21]
  expect cost_and_fee(recording(full_morning(), [late(4)])) == [332, 42]
}

// Three classes that end at `end`, and a fourth that makes them a long stay, which costs 332.
fn nearly_long(end: Str, quote: Quote = half_late_fee()) -> Plan {
  classes = [
    ("Algebra", "09:00", "10:00"),
    ("Botany", "10:30", "11:30"),
    ("Civics", "11:45", end),
    ("Drama", "12:45", "13:00"),
  ]

  one_week(classes, quote: quote)
}

test "a cancellation that loses the lower rate doesn't raise the cost, or make a fee negative" {
  // By itself, what's left would cost 270 + 54 + 20.
  plan = nearly_long("12:45")
  expect rates_and_pay(plan) == ["240 at 60.00: 332.00"]
  for after in [recording(plan, [in_time(4)]), recording(plan, [late(4)])] {
    expect rates_and_pay(after) == ["225 at 72.00: 332.00"]
    expect Purpose.all.map(it => totals(after).spent_on(it)) == [216, 0, 0, 42, 0, 54, 20, 0]
  }
}

test "a stay isn't held if the preparation that's freed makes up for the higher rate" {
  plan = nearly_long("12:30")
  expect rates_and_pay(recording(plan, [in_time(4)])) == ["210 at 72.00: 326.00"]
  expect cost_and_fee(recording(plan, [late(4)])) == [329, 3]
}

test "a second cancellation doesn't raise the cost that the first one left" {
  var plan = nearly_long("12:45")
  plan.add_or_update_course(Course {
    ..plan.courses[0],
    id: 5,
    start: at("13:10"),
    end: at("14:00"),
  })

  expect totals(plan).cost == 410 and totals(recording(plan, [in_time(5)])).cost == 332
  expect totals(recording(plan, [in_time(5), in_time(4)])).cost == 332
  expect totals(recording(plan, [in_time(4), in_time(5)])).cost == 332
  expect cost_and_fee(recording(plan, [in_time(4), late(5)])) == [362, 30]
  expect cost_and_fee(recording(plan, [late(4), late(5)])) == [371, 39]
}

test "a stay that needed both its canceled ends to be long is held too" {
  var quote = long_stay_quote()
  quote.interpreting.preparation = 0
  classes = [
    ("Algebra", "09:00", "09:15"),
    ("Botany", "09:15", "10:15"),
    ("Civics", "10:30", "11:30"),
    ("Drama", "11:45", "12:45"),
    ("French", "12:45", "13:00"),
  ]

  expect rates_and_pay(recording(one_week(classes, quote: quote), [late(1), in_time(5)]))
    == ["210 at 72.00: 260.00"]
}

test "the second person is held by their own canceled classes, and not by the first's" {
  var plan = nearly_long("12:45")
  for course in copy plan.courses[..3] {
    plan.add_or_update_course(Course { ..course, is_always_paired: true })
  }

  expect rates_and_pay(recording(plan, [in_time(4)]))
    == ["225 at 72.00: 332.00, 225 at 72.00: 344.00"]
  plan.add_or_update_course(Course { ..plan.courses[3], is_always_paired: true })
  expect rates_and_pay(recording(plan, [in_time(4)]))
    == ["225 at 72.00: 332.00, 225 at 72.00: 332.00"]
}

test "what a join would add is counted from the amount that a stay is held to" {
  // Apart they cost 332 and 182, and as one booking 435 + 72 + 20.
  var plan = nearly_long("12:45", quote: Quote { ..half_late_fee(), longest_wait: 180 })
  plan.cancel(in_time(4))
  plan.add_or_update_course(Course {
    ..plan.courses[0],
    id: 5,
    start: at("15:25"),
    end: at("16:15"),
  })

  bills = booked_monday(plan).bills
  expect bills.map(bill => bill.total) == [332, 182]
  expect why_apart(bills[0].booking, bills[1].booking, plan.quote(), plan.campus) == :no_cheaper(13)
}

test "adding a long-stay rate can make a day dearer after late cancellations" {
  (quote, cost) = each((example_plan().quote(), 380), (long_stay_quote(), 392))
  plan = classes_at(["09:00", "10:00", "11:50", "13:00"], quote: quote)
  expect totals(recording(plan, [late(3), late(4)])).cost.units == cost * 100
}
