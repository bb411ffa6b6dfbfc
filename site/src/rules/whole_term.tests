// Generated terms, for the figures that no claim covers, and for the panics that no proof rules
// out.
import csv
import ./course { Course }
import ./estimate { Estimate, Purpose }
import ./helpers { canceled, day, monday_class, plain_quote }
import ./ledger
import ./money { Money }
import ./plan { Plan }
import ./quote { BusinessHours, Percent, Quote }
import ./reasons { why_apart }
import ./sketch_helpers {
  ExtraSketch, LongStaySketch, TermSketch, after, sketched_plan, with_extra, with_long_stay,
}
import ./spreadsheet { to_csv }
import ./term { Term }

// Half of the runs get everyday terms, since generated ones seldom join classes. Those are tried
// with and without evening and weekend rates, and with a long-stay rate too.
fn either(generated: Quote, is_plain: Bool, extra: ExtraSketch, long: LongStaySketch) -> Quote {
  if is_plain {
    ordinary = Quote { ..plain_quote(), late_percent: generated.late_percent }
    each(ordinary, with_extra(ordinary, extra), with_long_stay(with_extra(ordinary, extra), long))
  } else {
    generated
  }
}

test "the summary counts the meetings that go ahead or are no-shows, and no purpose is negative" (
  sketch: TermSketch,
  generated: Quote,
  is_plain: Bool,
  extra: ExtraSketch,
  long: LongStaySketch,
) {
  plan = sketched_plan(sketch, either(generated, is_plain, extra, long))
  estimate = Estimate.of(plan, plan.quote())
  var meetings = 0, minutes = 0
  for course in plan.courses {
    for date in course.dates(plan.term) {
      booked = estimate.day(date) else panic("the term has that date")
      if booked.verdicts.get(course.id) is some(:in_time | :late) { continue }
      meetings += 1
      minutes += (course.end.ms_since_midnight() - course.start.ms_since_midnight()) / 60_000
    }
  }

  totals = estimate.totals
  expect (totals.meetings, totals.class_minutes) == (meetings, minutes)
  expect totals.bookings == ledger.lines(estimate.days(), plan).count(it => it.billed_minutes > 0)
  expect totals.bookings + totals.shared_bookings <= meetings
  expect (totals.shared_bookings == 0) == (totals.bookings == meetings)
  expect estimate.months.sum(month => month.totals.bookings) == totals.bookings
  expect Purpose.all.all(purpose => totals.spent_on(purpose) >= 0)
  expect estimate.day(after(plan.term.first, -1)) is none
  expect estimate.day(after(plan.term.last, 1)) is none
}

test "every meeting is named on one line of its date, and the CSV adds up to the term's total" (
  sketch: TermSketch,
  generated: Quote,
  is_plain: Bool,
  extra: ExtraSketch,
  long: LongStaySketch,
) {
  plan = sketched_plan(sketch, either(generated, is_plain, extra, long))
  estimate = Estimate.of(plan, plan.quote())
  lines = ledger.lines(estimate.days(), plan)
  for course in plan.courses {
    named = lines.filter(line => line.title.contains(course.name))
    expect named.map(line => line.date) == course.dates(plan.term)
  }

  // A table takes two lines with one id for a single row.
  expect Set.of(lines.map(line => line.id)).size == lines.size

  rows = csv.rows(to_csv(lines), ',')
  amounts = rows[1..].map(cells => cells[8..].map(it => Money.read(it) else panic("not an amount")))
  expect amounts.size == lines.size
  expect amounts.all(row => row[..5].sum() == row[5])
  expect amounts.sum(row => row[5]) == estimate.totals.cost
}

test "a day's bookings are said to stand as they were made only after a timely cancellation" (
  sketch: TermSketch,
  generated: Quote,
  is_plain: Bool,
  extra: ExtraSketch,
  long: LongStaySketch,
) {
  plan = sketched_plan(sketch, either(generated, is_plain, extra, long))
  for booked in Estimate.of(plan, plan.quote()).days() {
    for position, bill in booked.bills {
      for next in booked.bills[position + 1..] {
        if next.booking.service != bill.booking.service { continue }
        reason = why_apart(bill.booking, next.booking, plan.quote(), plan.campus)
        expect reason != :already_made or booked.verdicts.values().has(:in_time)
      }
    }
  }
}

test "a weekday within business hours is booked and billed as it would be without these rates" (
  sketch: TermSketch,
  extra: ExtraSketch,
  late_percent: Percent,
) {
  ordinary = Quote { ..plain_quote(), late_percent }
  plan = sketched_plan(sketch, ordinary)

  // These hours only just hold the classes.
  start = plan.courses.map(it => it.start).min() else panic("there are four classes")
  end = plan.courses.map(it => it.end).max() else panic("there are four classes")
  quote = Quote { ..with_extra(ordinary, extra), business_hours: BusinessHours { start, end } }
  expect Estimate.of(plan, quote).days().filter(it => it.date.weekday() <= 5)
    == Estimate.of(plan, ordinary).days().filter(it => it.date.weekday() <= 5)
}

test "a term of a whole year keeps its two Februaries apart, and has its leap day" {
  term = Term { name: "Year", first: day("2027-02-28"), last: day("2028-02-29") }
  var plan = Plan(term, plain_quote())
  plan.add_or_update_course(Course {
    ..monday_class(1, "09:00", "09:50"),
    days: [:sunday, :tuesday],
  })

  estimate = Estimate.of(plan, plain_quote())

  // February 2027 has just a Sunday, and February 2028 has four Sundays and five Tuesdays.
  expect estimate.months.size == 13
  expect estimate.months[0].totals.cost == 140 and estimate.months[12].totals.cost == 1260
  expect estimate.totals.cost == 14_840
}

test "the earliest and latest dates that can be entered are priced" {
  (date, told_on, cost) = each(("2000-01-01", "2099-12-31", 140), ("2099-12-31", "2000-01-01", 0))
  var plan = Plan(Term { name: "Day", first: day(date), last: day(date) }, plain_quote())
  plan.add_or_update_course(Course {
    ..monday_class(1, "23:00", "23:59"),
    days: [:thursday, :saturday],
  })

  expect Estimate.of(plan, plain_quote()).totals.cost == 140
  plan.cancel(canceled(1, date, told_on, "00:00"))
  expect Estimate.of(plan, plain_quote()).totals.cost.units == cost * 100
}
