// Adds up a term's bills, by month and by what the money pays for.
import time
import ./bill { Bill, Pay }
import ./booking { Booking }
import ./money { Money, cost_of }
import ./notice { Verdicts }
import ./plan { Plan }
import ./quote { Quote, Rates }
import ./schedule { BookedDay, book_term }

pub table Purpose | label: Str {
  classes         | "Time in class"
  second_person   | "Second person in class"
  minimums        | "Minimums and rounding"
  waiting         | "Between classes"
  preparation     | "Preparation"
  travel          | "Travel"
  late_fees       | "Late cancellations"
}

// The counts and minutes leave out classes that were canceled, whether late or in time.
pub data Totals {
  cost: Money = 0,
  by_purpose: Map<Purpose, Money> = Map(),
  bookings: Int = 0,
  shared_bookings: Int = 0,
  meetings: Int = 0,
  class_minutes: Int = 0,
  billed_minutes: Int = 0,
  saved_by_joining: Money = 0,
}

pub data Month { key month: time.YearMonth, days: List<BookedDay>, totals: Totals }

pub data Estimate { months: List<Month>, totals: Totals }

pub fn Estimate.of(plan: Plan, quote: Quote) -> Estimate {
  days = book_term(plan, quote)
  months = plan.term.first.year_month().through(plan.term.last.year_month()).map(month => {
    in_month = days.filter(day => day.date.year_month() == month)
    Month { month, totals: Totals.of(in_month, quote), days: in_month }
  })

  Estimate { months, totals: Totals.of(days, quote) }
}

pub fn Estimate.days(self) -> List<BookedDay> { @months.flat_map(month => month.days) }

// Returns none for a date that's outside the term.
pub fn Estimate.day(self, date: time.Date) -> BookedDay? {
  month = try @months.first_where(it => it.month == date.year_month())
  month.days.first_where(day => day.date == date)
}

pub fn Totals.of(days: [BookedDay], quote: Quote) -> Totals {
  var totals = Totals {}
  for day in days {
    for bill in day.bills { totals.add_bill(bill, day.verdicts, quote) }
  }

  totals
}

pub fn Totals.spent_on(self, purpose: Purpose) -> Money { @by_purpose.get(purpose) else 0 }

// How much more the bill's classes would cost with a booking for each.
pub fn saved_by_joining(bill: Bill, verdicts: Verdicts, quote: Quote) -> Money {
  bill.booking.meetings.sum(meeting => Bill.of(Booking.of(meeting), verdicts, quote).total)
    - bill.total
}

fn Totals.add_bill(edit self, bill: Bill, verdicts: Verdicts, quote: Quote) {
  held = bill.people[0].worked
  @cost += bill.total
  @meetings += held.meetings.size
  @class_minutes += held.class_minutes()
  if held.meetings.size >= 1 { @bookings += 1 }
  if held.meetings.size >= 2 { @shared_bookings += 1 }
  @saved_by_joining += saved_by_joining(bill, verdicts, quote)
  for position, pay in bill.people {
    @add_pay(
      pay,
      if position == 0 { :classes } else { :second_person },
      quote.rates(bill.booking.service),
    )
  }
}

// Each part of the time is a difference of rounded amounts, so that the parts add up exactly.
fn Totals.add_pay(edit self, pay: Pay, in_class: Purpose, rates: Rates) {
  for_classes = cost_of(pay.worked.class_minutes(), rates.hourly)
  for_stay = cost_of(pay.worked.minutes(), rates.hourly)
  @billed_minutes += pay.charge.billed_minutes
  @spend(in_class, for_classes)
  @spend(:waiting, for_stay - for_classes)
  @spend(:minimums, pay.charge.time - for_stay)
  @spend(:preparation, pay.charge.preparation)
  @spend(:travel, pay.charge.travel)
  @spend(:late_fees, pay.late_fee)
}

fn Totals.spend(edit self, purpose: Purpose, amount: Money) {
  @by_purpose.get_or_insert(purpose, 0) += amount
}
