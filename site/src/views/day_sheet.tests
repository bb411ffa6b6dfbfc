import test_tabs { css }
import ../rules/course { Course, Weekday }
import ../rules/example { example_plan }
import ../rules/helpers {
  canceled, classes_at, evening_quote, full_morning, late, long_stay_quote, monday_class, one_week,
  plain_quote, recording, small_plan,
}
import ../rules/plan { Plan }
import ../rules/quote { Quote }
import ./page_helpers { open_month, open_with, shown }

with test_tabs

const january_25 = "Monday, January 25, 2027"
const january_30 = "Saturday, January 30, 2027"
const february_1 = "Monday, February 1, 2027"

// Opens the first date that's listed in a month, and reads part of its sheet. The `title` says
// which date that should be, and so which month to open.
fn first_date(plan: Plan, selector: Str, title: Str = january_25) -> List<Text> {
  [_, month, _, year] = title.words().list() else panic("that isn't a date's title")
  tab = open_with(plan)
  open_month(tab, "{month} {year}")
  tab.click(css("tbody tr:first-child button"))
  expect tab.is_visible(title)
  shown(tab, "dialog :is({selector})")
}

test "a date opens into each person's arithmetic" {
  var plan = small_plan(), quote = Quote { ..plain_quote(), late_percent: 50 }
  quote.interpreting.preparation = 10
  plan.save_quote(quote)
  plan.add_or_update_course(Course { ..monday_class(4, "11:00", "12:10"), name: "Drama" })
  plan.cancel(canceled(1, "2027-02-01", "2027-02-01", "08:00"))
  expect first_date(plan, "hgroup p, h3, h4, dl div, .remark", title: february_1) == [
    "$360.00 for the day",
    "Algebra (canceled late) + Botany + Drama $360.00",
    "First interpreter, 9:00 AM – 12:10 PM",
    "2 h 10 min, rounded up to 2 h 15 min at $60.00 $135.00",
    "Preparation, 20 min $20.00",
    "Travel, $20.00 a trip $20.00",
    "Late cancellation, 50% of $70.00 $35.00",
    "Second interpreter, 11:00 AM – 12:10 PM",
    "1 h 10 min, raised to the minimum of 2 h at $60.00 $120.00",
    "Preparation, 10 min $10.00",
    "Travel, $20.00 a trip $20.00",
    "Sharing one booking saves $155.00.",
  ]
}

fn reason_for(start: Str, end: Str, quote: Quote) -> Text {
  var plan = small_plan()
  plan.save_quote(quote)
  plan.add_or_update_course(Course {
    ..monday_class(2, start, end),
    name: "Botany",
    building: "Barn",
  })

  first_date(plan, ".remark", title: february_1).join("").replace("Not joined with Botany: ", "")
}

test "the day says why neighbors weren't joined" {
  (usual, patient) = (plain_quote(), Quote { ..plain_quote(), longest_wait: 600, step: 1 })
  expect reason_for("09:49", "10:30", usual) == "their times overlap."
  expect reason_for("09:55", "10:30", usual)
    == "the walk takes 10 min, and the break is only 5 min."
  expect reason_for("10:51", "11:30", usual)
    == "the break of 1 h 1 min is longer than the agency allows."
  expect reason_for("10:00", "10:30", Quote { ..usual, allows_joining: false })
    == "this agency books each class separately."
  expect reason_for("13:00", "13:20", patient) == "that would save nothing."
  expect reason_for("13:00", "13:50", patient) == "that would cost $30.00 more."
}

fn extra_of(weekday: Weekday, start: Str, end: Str, quote: Quote = evening_quote()) -> Text {
  var plan = one_week([("Algebra", start, end)], quote: quote)
  plan.add_or_update_course(Course { ..plan.courses[0], days: [weekday] })
  title: Str = if weekday == :saturday { january_30 } else { january_25 }
  first_date(plan, "dl div", title: title).filter(line => line.contains("extra")).join("; ")
}

test "the arithmetic gives an extra's minutes, its rate and why" {
  rate = "at $18.00 ($90.00 less $72.00)"
  expect extra_of(:monday, "16:10", "17:00") == ""
  expect extra_of(:monday, "18:00", "18:50")
    == "Evening extra, 2 h {rate}: 50 min outside business hours, raised to the minimum since a class is wholly outside them $36.00"
  expect extra_of(:monday, "16:20", "17:10")
    == "Evening extra, 15 min {rate}: 10 min outside business hours, rounded up $4.50"
  expect extra_of(:monday, "07:30", "08:20")
    == "Evening extra, 30 min {rate}: the time outside business hours $9.00"
  expect extra_of(:monday, "16:20", "17:10", quote: Quote { ..evening_quote(), crossing: :whole })
    == "Evening extra, 2 h {rate}: 10 min outside business hours, so the stay is billed whole $36.00"
  expect extra_of(:saturday, "18:00", "18:50")
    == "Weekend extra, 2 h at $36.00 ($108.00 less $72.00): on a weekend, all billed time pays it $72.00"

  var coarse = Quote { ..evening_quote(), step: 60 }
  coarse.interpreting.minimum = 50
  expect extra_of(:monday, "18:00", "18:45", quote: coarse)
    == "Evening extra, 50 min {rate}: 45 min outside business hours, but rounded no higher than the time billed $15.00"
}

test "each person has their own extra" {
  plan = one_week([("Lab", "15:00", "16:15"), ("Civics", "16:30", "17:20")])
  expect first_date(plan, "h4, dd") == [
    "First interpreter, 3:00 PM – 5:20 PM", "$180.00", "$9.00", "$36.00", "$20.00",
    "Second interpreter, 3:00 PM – 4:15 PM", "$144.00", "$18.00", "$20.00",
  ]
}

test "the reasons for joining or not count the extra of that day" {
  var quote = Quote { ..evening_quote(), crossing: :whole }
  quote.interpreting.evening = 144
  classes = [
    ("Algebra", "14:00", "14:50"), ("Civics", "15:00", "15:50"), ("Drama", "16:20", "17:10"),
  ]
  var plan = one_week(classes, quote: quote)
  expect first_date(plan, ".remark")
    == ["Sharing one booking saves $164.00.", "Not joined with Drama: that would cost $16.00 more."]

  // On a Saturday, three bookings of 254 become one of 351 + 54 + 20.
  for course in copy plan.courses {
    plan.add_or_update_course(Course { ..course, days: [:saturday] })
  }

  expect first_date(plan, ".remark", title: january_30) == ["Sharing one booking saves $337.00."]
}

test "the arithmetic gives the long-stay rate and why, even if that rate is nothing" {
  expect first_date(full_morning(), "hgroup p, dl div") == [
    "$332.00 for the day",
    "3 h 50 min, rounded up to 4 h at $60.00: the long-stay rate, since at least 4 h is billed $240.00",
    "Preparation, 1 h $72.00",
    "Travel, $20.00 a trip $20.00",
  ]

  var free = long_stay_quote()
  free.interpreting.long_stay = 0
  expect first_date(full_morning(quote: free), "dl div")[0]
    == "3 h 50 min, rounded up to 4 h at $0.00: the long-stay rate, since at least 4 h is billed $0.00"
}

test "each person's rate has its own reason" {
  classes = [
    ("Lab", "09:00", "10:15"),
    ("Algebra", "10:30", "11:20"),
    ("Botany", "11:30", "12:20"),
    ("Civics", "12:30", "13:20"),
  ]

  expect first_date(one_week(classes, quote: long_stay_quote()), "dl div:first-child") == [
    "4 h 20 min, rounded up to 4 h 30 min at $60.00: the long-stay rate, since at least 4 h is billed $270.00",
    "1 h 15 min, raised to the minimum of 2 h at $72.00: the ordinary rate, since under 4 h is billed $144.00",
  ]
}

test "a stay that's held after a cancellation shows what's deducted" {
  classes = [
    ("Algebra", "09:00", "10:00"),
    ("Botany", "10:30", "11:30"),
    ("Civics", "11:45", "12:45"),
    ("Drama", "12:45", "13:00"),
  ]

  var plan = one_week(classes, quote: long_stay_quote())
  plan.cancel(canceled(4, "2027-01-25", each("2027-01-04", "2027-01-25"), "07:00"))
  expect first_date(plan, "hgroup p, dl div") == [
    "$332.00 for the day",
    "3 h 45 min at $72.00: the ordinary rate, since under 4 h is billed $270.00",
    "Deducted, so that losing the long-stay rate to a cancellation doesn't raise the cost -$12.00",
    "Preparation, 45 min $54.00",
    "Travel, $20.00 a trip $20.00",
  ]
}

test "the reason for not joining two bookings supposes that every class goes ahead" {
  quote = Quote { ..example_plan().quote(), late_percent: 50 }
  plan = classes_at(["09:00", "10:00", "11:50", "12:50"], quote: quote)
  expect first_date(recording(plan, [late(1), late(4)]), "h3, .remark.muted") == [
    "Class 1 (canceled late) + Class 2 $191.00",
    "Not joined with Class 3: that would cost $34.00 more.",
    "Class 3 + Class 4 (canceled late) $191.00",
  ]
}
