// A slow model of a stay's price, in cents, which counts minute by minute. It's written from
// README.md's rules, and calls none of the pricing code.
import time
import ./booking { Meeting }
import ./course { Course }
import ./estimate { Estimate, Purpose }
import ./helpers { clock, day, monday_class, plain_quote }
import ./money { Money }
import ./plan { Cancellation, Plan }
import ./quote { Percent, Quote, Rates, Step }
import ./sketch_helpers {
  ExtraSketch, LongStaySketch, TermSketch, Upto23, Upto3, after, sketched_plan, with_extra,
  with_long_stay,
}
import ./term { Term }

fn is_business(minute: Int, quote: Quote) -> Bool {
  quote.business_hours.start <= clock(minute) < quote.business_hours.end
}

fn rounded_up(minutes: Int, quote: Quote) -> Int {
  var rounded = 0
  while rounded < minutes { rounded += quote.step }
  rounded
}

fn cents(minutes: Int, hourly: Money) -> Int { (2 * minutes * hourly.units + 60) / 120 }

// One person's pay for time and preparation, and then their extra.
fn model_stay(classes: [Meeting], date: time.Date, quote: Quote) -> (Int, Int) {
  start = classes.map(it => Int(it.start)).min() else return (0, 0)
  end = classes.map(it => Int(it.end)).max() else return (0, 0)
  rates = quote.rates(classes[0].service)
  billed = if end - start > rates.minimum { rounded_up(end - start, quote) } else { rates.minimum }
  preparation = rates.preparation * classes.count(it => it.needs_preparation)
  var hourly = rates.hourly
  if rates.long_stay is some(lower) and rates.long_stay_from is some(length) and length <= billed {
    hourly = lower
  }

  ordinary = cents(billed, hourly) + cents(preparation, rates.hourly)
  if date.weekday() is 6 | 7 and rates.weekend is some(weekend) {
    return (ordinary, cents(billed, weekend - rates.hourly))
  }

  var count = minutes_of(start, end).count(minute => not is_business(minute, quote))
  if quote.crossing == :whole {
    if count > 0 { count = billed }
  } else {
    count = rounded_up(count, quote)
    for class in classes {
      if minutes_of(class.start, class.end).any(minute => is_business(minute, quote)) { continue }
      count = max(count, rates.minimum)
    }
  }

  (ordinary, cents(min(count, billed), (rates.evening else rates.hourly) - rates.hourly))
}

// The least that the stay would cost, of every way to put some of its canceled classes back.
fn model_least(classes: [Meeting], gone: [Meeting], date: time.Date, quote: Quote) -> Int {
  (pay, extra) = model_stay(classes, date, quote)
  next = gone.first() else return pay + extra
  min(
    model_least(classes, gone[1..], date, quote),
    model_least(classes + [next], gone[1..], date, quote),
  )
}

fn minutes_of(start: Int, end: Int) -> List<Int> { List.filled_by(end - start, it => start + it) }

fn expect_as_modeled(plan: Plan) {
  quote = plan.quote()
  for booked in Estimate.of(plan, quote).days() {
    for bill in booked.bills {
      for position, pay in bill.people {
        gone = bill.booking.canceled.filter(it => it.people > position)
        late = pay.booked.meetings.filter(it => booked.verdicts.get(it.course_id) == :late)
        worked = pay.booked.meetings.filter(it => not late.has(it))
        left = model_least(worked, gone + late, booked.date, quote)
        freed = model_least(pay.booked.meetings, gone, booked.date, quote) - left
        (usual, extra) = model_stay(worked, booked.date, quote)
        expect (pay.charge.time + pay.charge.preparation).units == left - extra
        expect pay.charge.deduction.units == usual + extra - left
        expect pay.charge.extra.amount.units == extra
        expect freed >= 0 and pay.late_fee.units == (2 * freed * quote.late_percent + 100) / 200
      }
    }
  }
}

test "each person's pay and late fee agree with a model that counts minute by minute" (
  sketch: TermSketch,
  extra: ExtraSketch,
  long: LongStaySketch,
  step: Step,
  minimum: Upto23,
  late_percent: Percent,
) {
  var ordinary = Quote { ..plain_quote(), step, late_percent }
  ordinary.interpreting = Rates { ..ordinary.interpreting, minimum: minimum * 7, preparation: 10 }
  quote = with_extra(ordinary, extra)
  expect_as_modeled(sketched_plan(sketch, each(quote, with_long_stay(quote, long))))
}

// One student's classes in a row, so that canceling the first or the last often loses a long stay.
type RowSketch { length: Upto3, is_paired: Bool, told_days_before: Upto3? }

fn row_of_classes(sketches: [RowSketch], quote: Quote) -> Plan {
  monday = day("2027-01-25")
  var plan = Plan(Term { name: "Day", first: monday, last: monday }, quote), start = 9 * 60
  for id, sketch in sketches {
    end = start + 15 + sketch.length * 15
    plan.add_or_update_course(Course {
      ..monday_class(id, "09:00", "10:00"),
      start: clock(start),
      end: clock(end),
      is_always_paired: sketch.is_paired,
    })

    start = end + 10
    days = sketch.told_days_before else continue
    plan.cancel(Cancellation {
      course_id: id,
      date: monday,
      told_on: after(monday, -3 * days),
      told_at: clock(10 * 60),
    })
  }

  plan
}

test "a row of classes is held as the model says, and no cancellation in it raises its cost" (
  sketches: [RowSketch; 5],
  extra: ExtraSketch?,
  long: LongStaySketch,
  late_percent: Percent,
) {
  var ordinary = Quote { ..plain_quote(), late_percent }
  ordinary.interpreting = Rates { ..ordinary.interpreting, minimum: 45, preparation: 10 }
  if extra is some(terms) { ordinary = with_extra(ordinary, terms) }
  quote = with_long_stay(ordinary, long)
  plan = row_of_classes(sketches, quote)
  expect_as_modeled(plan)

  totals = Estimate.of(plan, quote).totals
  expect Purpose.all.all(purpose => totals.spent_on(purpose) >= 0)
  for it in plan.cancellations {
    var before = copy plan
    before.reinstate(it.course_id, it.date)
    expect totals.cost <= Estimate.of(before, quote).totals.cost
  }

  planned = plan.without_cancellations()
  expect Estimate.of(planned, quote).totals.cost <= Estimate.of(planned, ordinary).totals.cost
}
