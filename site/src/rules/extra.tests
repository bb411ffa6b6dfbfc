import ./course { Course }
import ./estimate { Estimate }
import ./helpers { at, booked_monday, canceled, evening_quote, in_time, one_week, totals }
import ./plan { Plan }
import ./quote { Crossing, Quote }

// Each of Monday's bookings: what it costs, and how many minutes of each person's pay the extra.
fn bookings_and_extra(plan: Plan) -> List<Text> {
  booked_monday(plan).bills.map(bill => {
    "{bill.total}: {bill.people.map(pay => "{pay.charge.extra.minutes}").join(", ")}"
  })
}

fn billed(crossing: Crossing) -> Quote { Quote { ..evening_quote(), crossing } }

fn alone(start: Str, end: Str, quote: Quote) -> Text {
  bookings_and_extra(one_week([("Algebra", start, end)], quote: quote)).join("")
}

test alone {
  "18:00", "18:50", billed(:split) => "218.00: 120"
  "16:10", "17:00", billed(:split) => "182.00: 0"
  "16:20", "17:10", billed(:split) => "186.50: 15"
  "07:30", "08:20", billed(:split) => "191.00: 30"
  "08:00", "08:50", billed(:split) => "182.00: 0"
  "07:10", "08:00", billed(:split) => "218.00: 120"
  "18:00", "20:50", billed(:split) => "616.00: 180, 180"
  "18:00", "18:50", billed(:whole) => "218.00: 120"
  "16:10", "17:00", billed(:whole) => "182.00: 0"
  "16:20", "17:10", billed(:whole) => "218.00: 120"
  "07:30", "08:20", billed(:whole) => "218.00: 120"
  "08:00", "08:50", billed(:whole) => "182.00: 0"
}

fn open_for(start: Str, end: Str) -> Quote {
  Quote { ..evening_quote(), business_hours: BusinessHours { start: at(start), end: at(end) } }
}

test "business hours are the quote's, and the minutes on both sides are rounded up together" {
  expect alone("18:00", "18:50", open_for("08:00", "19:00")) == "182.00: 0"
  expect alone("08:55", "09:35", open_for("09:00", "09:30")) == "186.50: 15"
}

test "rounding up never takes the extra past the minutes that are billed" {
  var quote = Quote { ..evening_quote(), step: 60 }
  quote.interpreting.minimum = 50
  expect alone("18:00", "18:45", quote) == "113.00: 50"
}

test "the extra is rounded to the cent by itself, once for each stay" {
  // For each of the two, a quarter of an hour's extra is half a cent.
  var quote = evening_quote()
  quote.interpreting.evening = 72.02
  expect alone("16:00", "17:10", quote) == "364.02: 15, 15"
}

test "the second person pays for their own stay, and not the booking's" {
  classes = [("Lab", "15:00", "16:15"), ("Civics", "16:30", "17:20")]
  expect bookings_and_extra(one_week(classes)) == ["427.00: 30, 0"]
  expect bookings_and_extra(one_week(classes, quote: billed(:whole))) == ["463.00: 150, 0"]
}

test "a cancellation frees the extra, and a late one's share of that is a late fee" {
  (course_id, told_on, told_at, cost, late_fee, extra) = each(
    (1, "2027-01-04", "08:00", 218, 0, 36),
    (2, "2027-01-04", "08:00", 182, 0, 0),
    (1, "2027-01-25", "07:00", 227, 9, 36),
    (2, "2027-01-25", "07:00", 209, 27, 0),
    (2, "2027-01-25", "17:30", 236, 0, 36),
  )

  classes = [("Algebra", "16:00", "16:50"), ("Civics", "17:00", "17:50")]
  var plan = one_week(classes, quote: Quote { ..evening_quote(), late_percent: 50 })
  expect bookings_and_extra(plan) == ["236.00: 120"]
  plan.cancel(canceled(course_id, "2027-01-25", told_on, told_at))
  after = totals(plan)
  expect [after.cost, after.spent_on(:late_fees), after.spent_on(:extra)].map(it => it.units)
    == [cost * 100, late_fee * 100, extra * 100]
}

test "the cheapest grouping counts the extra, and so does rebooking" {
  var quote = evening_quote()
  quote.interpreting.evening = 144
  classes = [
    ("Algebra", "14:00", "14:50"), ("Civics", "15:00", "15:50"), ("Drama", "16:20", "17:10"),
  ]
  expect bookings_and_extra(one_week(classes, quote: quote)) == ["326.00: 15"]
  quote.crossing = :whole
  var plan = one_week(classes, quote: quote)
  expect bookings_and_extra(plan) == ["200.00: 0", "326.00: 120"]

  // Without Algebra, the other two are cheaper together.
  plan.cancel(in_time(1))
  expect bookings_and_extra(plan) == ["380.00: 135"]
}

// What the class costs on Friday, Saturday and Sunday.
fn long_weekend(start: Str, end: Str, quote: Quote, is_captioned: Bool = false) -> List<Money> {
  var plan = one_week([("Algebra", start, end)], quote: quote)
  plan.add_or_update_course(Course {
    ..plan.courses[0],
    days: [:friday, :saturday, :sunday],
    service: if is_captioned { :captioning } else { :interpreting },
  })

  Estimate.of(plan, quote).days()[4..].map(day => day.total())
}

test "a weekend pays the weekend extra alone, or is priced as a weekday if there's no such rate" {
  var quote = evening_quote()
  expect long_weekend("09:00", "09:50", quote) == [182, 254, 254]
  expect long_weekend("18:00", "18:50", quote) == [218, 254, 254]
  expect long_weekend("18:00", "18:50", quote, is_captioned: true) == [212.50, 212.50, 212.50]

  quote.interpreting.weekend = none
  expect long_weekend("18:00", "18:50", quote) == [218, 218, 218]
  expect long_weekend("09:00", "09:50", quote) == [182, 182, 182]

  // The weekend rate holds even where the evening's is higher, or there is none.
  quote.interpreting.weekend = 72
  expect long_weekend("18:00", "18:50", quote) == [218, 182, 182]
  quote.interpreting = Rates { ..quote.interpreting, evening: none, weekend: 108 }
  expect long_weekend("18:00", "18:50", quote) == [182, 254, 254]
}
