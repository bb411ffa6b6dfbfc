import test_tabs { css }
import ../rules/course { Course }
import ../rules/helpers { canceled, monday_class, plain_quote, small_plan }
import ../rules/plan { Plan }
import ../rules/quote { Quote }
import ./opening { open_month, open_with, shown }

with test_tabs

fn february_first(plan: Plan, selector: Str) -> List<Text> {
  tab = open_with(plan)
  open_month(tab, "February 2027")
  tab.click(css("tbody tr:first-child button"))
  expect tab.is_visible("Monday, February 1, 2027")
  shown(tab, "dialog :is({selector})")
}

test "a date opens into each person's arithmetic" {
  var plan = small_plan(), quote = Quote { ..plain_quote(), late_percent: 50 }
  quote.interpreting.preparation = 10
  plan.save_quote(quote)
  plan.save_course(Course { ..monday_class(4, "11:00", "12:10"), name: "Drama" })
  plan.cancel(canceled(1, "2027-02-01", "2027-02-01", "08:00"))
  expect february_first(plan, "hgroup p, h3, h4, dl div, .remark") == [
    "$360.00 for the day",
    "Algebra (canceled late) + Botany + Drama $360.00",
    "First interpreter, 9:00 AM – 12:10 PM",
    "2 h 10 min, rounded up to 2 h 15 min at $60.00 $135.00",
    "Preparation, 20 min $20.00",
    "Travel, $20.00 a trip $20.00",
    "Late cancellation, 50% of $70.00 $35.00",
    "Second interpreter, 11:00 AM – 12:10 PM",
    "1 h 10 min, raised to the minimum of 2 h at $60.00 $120.00",
    "Preparation, 10 min $10.00",
    "Travel, $20.00 a trip $20.00",
    "Sharing one booking saves $155.00.",
  ]
}

fn reason_for(start: Str, end: Str, quote: Quote) -> Text {
  var plan = small_plan()
  plan.save_quote(quote)
  plan.save_course(Course { ..monday_class(2, start, end), name: "Botany", building: "Barn" })
  february_first(plan, ".remark").join("").replace("Not joined with Botany: ", "")
}

test "the day says why neighbors weren't joined" {
  (usual, patient) = (plain_quote(), Quote { ..plain_quote(), longest_wait: 600, step: 1 })
  expect reason_for("09:49", "10:30", usual) == "their times overlap."
  expect reason_for("09:55", "10:30", usual)
    == "the walk takes 10 min, and the break is only 5 min."
  expect reason_for("10:51", "11:30", usual)
    == "the break of 1 h 1 min is longer than the agency allows."
  expect reason_for("10:00", "10:30", Quote { ..usual, allows_joining: false })
    == "this agency books each class separately."
  expect reason_for("13:00", "13:20", patient) == "that would save nothing."
  expect reason_for("13:00", "13:50", patient) == "that would cost $30.00 more."
}
