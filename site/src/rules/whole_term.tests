// Generated terms, for the figures that no claim covers, and for the panics that no proof rules
// out.
import csv
import time
import ./booking { Meeting }
import ./course { Course, Weekday, Weekdays }
import ./estimate { Estimate, Purpose }
import ./helpers {
  ExtraSketch, LongStaySketch, canceled, clock, day, monday_class, plain_quote, with_extra,
  with_long_stay,
}
import ./ledger
import ./money { Money }
import ./plan { Cancellation, Plan }
import ./quote { BusinessHours, Percent, Quote, Rates, Step }
import ./reasons { why_apart }
import ./spreadsheet { to_csv }
import ./term { Day, Holiday, Term }

type Upto3 = Int where 0 <= it <= 3
type Upto7 = Int where 0 <= it <= 7
type Upto23 = Int where 0 <= it <= 23

// These use a few small numbers, so that classes are often neighbors and cancellations often hit.
type ClassSketch {
  slot: Upto7,
  length: Upto3,
  building: Upto3,
  weekday: Upto3,
  is_captioned: Bool,
  alternates: Bool,
}

type CancelSketch { class: Upto3, meeting: Upto3, days_before: Upto3, hour: Upto23 }

type TermSketch {
  start: Upto23,
  holiday: Upto23,
  classes: [ClassSketch; 4],
  cancels: [CancelSketch; 5],
}

fn after(date: time.Date, days: Int) -> Day { date.plus_days(days) else panic("that's too far") }

fn sketched_class(id: Int, sketch: ClassSketch) -> Course {
  start = 9 * 60 + sketch.slot * 35
  days: Weekdays = [:monday, Weekday.all[sketch.weekday * 2]]
  Course {
    id,
    name: "Class {id}",
    building: "Building {sketch.building}",
    days,
    start: clock(start),
    end: clock(start + 25 + sketch.length * 20),
    service: if sketch.is_captioned { :captioning } else { :interpreting },
    rhythm: if sketch.alternates { :alternate_weeks } else { :weekly },
  }
}

// Twenty-five days, which run over New Year.
fn sketched_plan(sketch: TermSketch, quote: Quote) -> Plan {
  first = after(day("2026-12-08"), sketch.start)
  holiday = Holiday { name: "Holiday", first: after(first, sketch.holiday) }
  var plan = Plan(Term { name: "Term", first, last: after(first, 24), holidays: [holiday] }, quote)
  for id, class in sketch.classes { plan.save_course(sketched_class(id, class)) }
  for cancel in sketch.cancels {
    date = plan.courses[cancel.class].dates(plan.term).get(cancel.meeting) else continue
    plan.cancel(Cancellation {
      course_id: cancel.class,
      date,
      told_on: after(date, -2 * cancel.days_before),
      told_at: clock(cancel.hour * 60),
    })
  }

  plan
}

// Half of the runs get everyday terms, since generated ones seldom join classes. Those are tried
// with and without evening and weekend rates, and with a long-stay rate too.
fn either(generated: Quote, is_plain: Bool, extra: ExtraSketch, long: LongStaySketch) -> Quote {
  if is_plain {
    ordinary = Quote { ..plain_quote(), late_percent: generated.late_percent }
    each(ordinary, with_extra(ordinary, extra), with_long_stay(with_extra(ordinary, extra), long))
  } else {
    generated
  }
}

test "the summary counts the meetings that are paid for as held, and no purpose is negative" (
  sketch: TermSketch,
  generated: Quote,
  is_plain: Bool,
  extra: ExtraSketch,
  long: LongStaySketch,
) {
  plan = sketched_plan(sketch, either(generated, is_plain, extra, long))
  estimate = Estimate.of(plan, plan.quote())
  var meetings = 0, minutes = 0
  for course in plan.courses {
    for date in course.dates(plan.term) {
      booked = estimate.day(date) else panic("the term has that date")
      if booked.verdicts.get(course.id) is some(:in_time | :late) { continue }
      meetings += 1
      minutes += (course.end.ms_since_midnight() - course.start.ms_since_midnight()) / 60_000
    }
  }

  totals = estimate.totals
  expect (totals.meetings, totals.class_minutes) == (meetings, minutes)
  expect totals.bookings == ledger.lines(estimate.days(), plan).count(it => it.billed_minutes > 0)
  expect totals.bookings + totals.shared_bookings <= meetings
  expect (totals.shared_bookings == 0) == (totals.bookings == meetings)
  expect estimate.months.sum(month => month.totals.bookings) == totals.bookings
  expect Purpose.all.all(purpose => totals.spent_on(purpose) >= 0)
  expect estimate.day(after(plan.term.first, -1)) is none
  expect estimate.day(after(plan.term.last, 1)) is none
}

test "every meeting is named on one line of its date, and the CSV adds up to the term's total" (
  sketch: TermSketch,
  generated: Quote,
  is_plain: Bool,
  extra: ExtraSketch,
  long: LongStaySketch,
) {
  plan = sketched_plan(sketch, either(generated, is_plain, extra, long))
  estimate = Estimate.of(plan, plan.quote())
  lines = ledger.lines(estimate.days(), plan)
  for course in plan.courses {
    named = lines.filter(line => line.title.contains(course.name))
    expect named.map(line => line.date) == course.dates(plan.term)
  }

  // A table takes two lines with one id for a single row.
  expect Set.of(lines.map(line => line.id)).size == lines.size

  rows = csv.rows(to_csv(lines), ',')
  amounts = rows[1..].map(cells => cells[8..].map(it => Money.read(it) else panic("not an amount")))
  expect amounts.size == lines.size
  expect amounts.all(row => row[..5].sum() == row[5])
  expect amounts.sum(row => row[5]) == estimate.totals.cost
}

test "a day's bookings are said to stand as they were made only after a timely cancellation" (
  sketch: TermSketch,
  generated: Quote,
  is_plain: Bool,
  extra: ExtraSketch,
  long: LongStaySketch,
) {
  plan = sketched_plan(sketch, either(generated, is_plain, extra, long))
  for booked in Estimate.of(plan, plan.quote()).days() {
    for position, bill in booked.bills {
      for next in booked.bills[position + 1..] {
        if next.booking.service != bill.booking.service { continue }
        reason = why_apart(bill.booking, next.booking, plan.quote(), plan.campus)
        expect reason != :already_made or booked.verdicts.values().has(:in_time)
      }
    }
  }
}

// A slow model of a stay's price, in cents, from README.md's "Evenings and weekends" and "Long
// stays".
fn is_business(minute: Int, quote: Quote) -> Bool {
  quote.business_hours.start <= clock(minute) < quote.business_hours.end
}

fn rounded_up(minutes: Int, quote: Quote) -> Int {
  var rounded = 0
  while rounded < minutes { rounded += quote.step }
  rounded
}

fn cents(minutes: Int, hourly: Money) -> Int { (2 * minutes * hourly.units + 60) / 120 }

// One person's pay for time and preparation, and then their extra.
fn model_stay(classes: [Meeting], date: time.Date, quote: Quote) -> (Int, Int) {
  start = classes.map(it => Int(it.start)).min() else return (0, 0)
  end = classes.map(it => Int(it.end)).max() else return (0, 0)
  rates = quote.rates(classes[0].service)
  billed = if end - start > rates.minimum { rounded_up(end - start, quote) } else { rates.minimum }
  preparation = rates.preparation * classes.count(it => it.needs_preparation)
  var hourly = rates.hourly
  if rates.long_stay is some(lower) and rates.long_stay_from is some(length) and length <= billed {
    hourly = lower
  }

  ordinary = cents(billed, hourly) + cents(preparation, rates.hourly)
  if date.weekday() is 6 | 7 and rates.weekend is some(weekend) {
    return (ordinary, cents(billed, weekend - rates.hourly))
  }

  var count = minutes_of(start, end).count(minute => not is_business(minute, quote))
  if quote.crossing == :whole {
    if count > 0 { count = billed }
  } else {
    count = rounded_up(count, quote)
    for class in classes {
      if minutes_of(class.start, class.end).any(minute => is_business(minute, quote)) { continue }
      count = max(count, rates.minimum)
    }
  }

  (ordinary, cents(min(count, billed), (rates.evening else rates.hourly) - rates.hourly))
}

// The least that the stay would cost, of every way to put some of its canceled classes back.
fn model_least(classes: [Meeting], gone: [Meeting], date: time.Date, quote: Quote) -> Int {
  (pay, extra) = model_stay(classes, date, quote)
  next = gone.first() else return pay + extra
  min(
    model_least(classes, gone[1..], date, quote),
    model_least(classes + [next], gone[1..], date, quote),
  )
}

fn minutes_of(start: Int, end: Int) -> List<Int> { List.filled_by(end - start, it => start + it) }

fn expect_as_modeled(plan: Plan) {
  quote = plan.quote()
  for booked in Estimate.of(plan, quote).days() {
    for bill in booked.bills {
      for position, pay in bill.people {
        gone = bill.booking.canceled.filter(it => it.people > position)
        late = pay.booked.meetings.filter(it => booked.verdicts.get(it.course_id) == :late)
        worked = pay.booked.meetings.filter(it => not late.has(it))
        left = model_least(worked, gone + late, booked.date, quote)
        freed = model_least(pay.booked.meetings, gone, booked.date, quote) - left
        (usual, extra) = model_stay(worked, booked.date, quote)
        expect (pay.charge.time + pay.charge.preparation).units == left - extra
        expect pay.charge.deduction.units == usual + extra - left
        expect pay.charge.extra.amount.units == extra
        expect freed >= 0 and pay.late_fee.units == (2 * freed * quote.late_percent + 100) / 200
      }
    }
  }
}

test "each person's pay and late fee agree with a model that counts minute by minute" (
  sketch: TermSketch,
  extra: ExtraSketch,
  long: LongStaySketch,
  step: Step,
  minimum: Upto23,
  late_percent: Percent,
) {
  var ordinary = Quote { ..plain_quote(), step, late_percent }
  ordinary.interpreting = Rates { ..ordinary.interpreting, minimum: minimum * 7, preparation: 10 }
  quote = with_extra(ordinary, extra)
  expect_as_modeled(sketched_plan(sketch, each(quote, with_long_stay(quote, long))))
}

// One student's classes in a row, so that canceling the first or the last often loses a long stay.
type RowSketch { length: Upto3, is_paired: Bool, told_days_before: Upto3? }

fn row_of_classes(sketches: [RowSketch], quote: Quote) -> Plan {
  monday = day("2027-01-25")
  var plan = Plan(Term { name: "Day", first: monday, last: monday }, quote), start = 9 * 60
  for id, sketch in sketches {
    end = start + 15 + sketch.length * 15
    plan.save_course(Course {
      ..monday_class(id, "09:00", "10:00"),
      start: clock(start),
      end: clock(end),
      is_always_paired: sketch.is_paired,
    })

    start = end + 10
    days = sketch.told_days_before else continue
    plan.cancel(Cancellation {
      course_id: id,
      date: monday,
      told_on: after(monday, -3 * days),
      told_at: clock(10 * 60),
    })
  }

  plan
}

test "a row of classes is held as the model says, and no cancellation in it raises its cost" (
  sketches: [RowSketch; 5],
  extra: ExtraSketch?,
  long: LongStaySketch,
  late_percent: Percent,
) {
  var ordinary = Quote { ..plain_quote(), late_percent }
  ordinary.interpreting = Rates { ..ordinary.interpreting, minimum: 45, preparation: 10 }
  if extra is some(terms) { ordinary = with_extra(ordinary, terms) }
  quote = with_long_stay(ordinary, long)
  plan = row_of_classes(sketches, quote)
  expect_as_modeled(plan)

  totals = Estimate.of(plan, quote).totals
  expect Purpose.all.all(purpose => totals.spent_on(purpose) >= 0)
  for it in plan.cancellations {
    var before = copy plan
    before.reinstate(it.course_id, it.date)
    expect totals.cost <= Estimate.of(before, quote).totals.cost
  }

  planned = plan.without_cancellations()
  expect Estimate.of(planned, quote).totals.cost <= Estimate.of(planned, ordinary).totals.cost
}

test "a weekday within business hours is booked and billed as it would be without these rates" (
  sketch: TermSketch,
  extra: ExtraSketch,
  late_percent: Percent,
) {
  ordinary = Quote { ..plain_quote(), late_percent }
  plan = sketched_plan(sketch, ordinary)

  // These hours only just hold the classes.
  start = plan.courses.map(it => it.start).min() else panic("there are four classes")
  end = plan.courses.map(it => it.end).max() else panic("there are four classes")
  quote = Quote { ..with_extra(ordinary, extra), business_hours: BusinessHours { start, end } }
  expect Estimate.of(plan, quote).days().filter(it => it.date.weekday() <= 5)
    == Estimate.of(plan, ordinary).days().filter(it => it.date.weekday() <= 5)
}

test "a term of a whole year keeps its two Februaries apart, and has its leap day" {
  term = Term { name: "Year", first: day("2027-02-28"), last: day("2028-02-29") }
  var plan = Plan(term, plain_quote())
  plan.save_course(Course { ..monday_class(1, "09:00", "09:50"), days: [:sunday, :tuesday] })
  estimate = Estimate.of(plan, plain_quote())

  // February 2027 has just a Sunday, and February 2028 has four Sundays and five Tuesdays.
  expect estimate.months.size == 13
  expect estimate.months[0].totals.cost == 140 and estimate.months[12].totals.cost == 1260
  expect estimate.totals.cost == 14_840
}

test "the earliest and latest dates that can be entered are priced" {
  (date, told_on, cost) = each(("2000-01-01", "2099-12-31", 140), ("2099-12-31", "2000-01-01", 0))
  var plan = Plan(Term { name: "Day", first: day(date), last: day(date) }, plain_quote())
  plan.save_course(Course { ..monday_class(1, "23:00", "23:59"), days: [:thursday, :saturday] })
  expect Estimate.of(plan, plain_quote()).totals.cost == 140
  plan.cancel(canceled(1, date, told_on, "00:00"))
  expect Estimate.of(plan, plain_quote()).totals.cost.units == cost * 100
}
