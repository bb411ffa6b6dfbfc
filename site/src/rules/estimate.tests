import ./example { example_plan }
import ./helpers { canceled, plain_quote, small_plan }

test "the term is added up by month and by purpose" {
  estimate = Estimate.of(small_plan(), plain_quote())
  expect estimate.months.map(month => month.totals.cost) == [700, 840]

  totals = estimate.totals
  expect Purpose.all.map(purpose => totals.spent_on(purpose)) == [600, 300, 390, 30, 0, 0, 220, 0]
  expect (totals.bookings, totals.shared_bookings, totals.meetings) == (7, 3, 10)
  expect (totals.class_minutes, totals.billed_minutes) == (600, 1320)
  expect totals.cost == 1540 and totals.saved_by_joining == 420
}

test "a late cancellation adds its fee, and no hours" {
  var plan = small_plan()
  plan.cancel(canceled(3, "2027-02-04", "2027-02-04", "08:00"))
  totals = Estimate.of(plan, plain_quote()).totals
  expect totals.cost == 1500 and totals.spent_on(:late_fees) == 240
  expect (totals.bookings, totals.meetings, totals.billed_minutes) == (6, 9, 1080)
}

test "under any terms, the months and the purposes each add up to the total" (quote: Quote) {
  estimate = Estimate.of(example_plan(), quote)
  totals = estimate.totals
  expect estimate.months.sum(month => month.days.sum(day => day.total())) == totals.cost
  expect estimate.months.sum(month => month.totals.cost) == totals.cost
  expect Purpose.all.sum(purpose => totals.spent_on(purpose)) == totals.cost
  expect Purpose.all.all(purpose => totals.spent_on(purpose) >= 0)

  apart = Estimate.of(example_plan(), Quote { ..quote, allows_joining: false }).totals
  expect apart.cost - totals.cost == totals.saved_by_joining
}
