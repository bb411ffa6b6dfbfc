import ./helpers { canceled, day, monday_class, plain_quote, short_term, small_plan }
import ./plan { Cancellation }

fn daily_totals(plan: Plan) -> List<Text> {
  days = book_term(plan, plain_quote()).filter(day => not day.meetings.is_empty())
  days.map(day => "{day.date.day}: {day.total().units / 100}")
}

test "every class day of the term is billed" {
  expect daily_totals(small_plan())
    == ["21: 280", "25: 140", "28: 280", "1: 140", "4: 280", "8: 140", "11: 280"]
}

test "a cancellation changes its own date and no other" {
  var plan = small_plan()
  plan.cancel(canceled(3, "2027-01-21", "2027-01-19", "13:00"))
  plan.cancel(canceled(3, "2027-02-04", "2027-02-02", "13:01"))
  expect daily_totals(plan)
    == ["21: 0", "25: 140", "28: 280", "1: 140", "4: 240", "8: 140", "11: 280"]
  expect book_term(plan, plain_quote())
    == plan.term.dates().map(date => book_date(plan, plain_quote(), date))
}

test "a late cancellation costs nothing if the class turns out not to meet that day" {
  var plan = small_plan()
  plan.cancel(canceled(1, "2027-01-18", "2027-01-18", "08:00"))
  expect daily_totals(plan) == daily_totals(small_plan())
}

// A Monday with a class at each of these times. Their ids count from 0.
fn monday_of(times: [(Str, Str)], quote: Quote) -> Plan {
  var plan = Plan(short_term(), quote)
  for id, (start, end) in times { plan.save_course(monday_class(id, start, end)) }
  plan
}

fn monday_cost(plan: Plan) -> Money { book_date(plan, plan.quote(), day("2027-01-25")).total() }

fn in_time(id: Int) -> Cancellation { canceled(id, "2027-01-25", "2027-01-04", "08:00") }

test "correcting when a timely cancellation was made doesn't change the day's bookings" {
  var plan = monday_of(
    [("13:00", "13:29"), ("13:30", "13:59"), ("14:00", "14:29"), ("14:00", "14:29")],
    Quote { ..plain_quote(), longest_wait: 30 },
  )

  id = each(2, 3)
  for it in [id, 1] { plan.cancel(in_time(it)) }
  expect monday_cost(plan) == 140
  plan.cancel(Cancellation { ..in_time(id), told_on: day(each("2027-01-01", "2027-01-08")) })
  expect monday_cost(plan) == 140 and plan.cancellations.size == 2
}

type Upto4 = Int where 0 <= it <= 4
type Upto11 = Int where 0 <= it <= 11

test "recording a cancellation in time never raises the cost, whatever came before it" (
  slots: [Upto11; 5],
  steps: List<(Upto4, Bool)>,
) {
  quote = Quote { ..plain_quote(), longest_wait: 30, late_percent: 50 }
  var plan = Plan(short_term(), quote)
  for id, slot in slots {
    (hour, minute) = (10 + slot / 2, slot % 2 * 3)
    plan.save_course(monday_class(id, "{hour}:{minute}0", "{hour}:{minute + 2}9"))
  }

  for (id, is_in_time) in steps {
    if plan.cancellation(id, day("2027-01-25")) is not none { continue }
    before = book_date(plan, quote, day("2027-01-25")).total()
    plan.cancel(
      canceled(id, "2027-01-25", if is_in_time { "2027-01-04" } else { "2027-01-25" }, "08:00")
    )
    expect not is_in_time or book_date(plan, quote, day("2027-01-25")).total() <= before
  }
}
