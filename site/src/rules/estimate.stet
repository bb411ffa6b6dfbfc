// Adds up a term's bills, by month and by what the money pays for.
import time
import ./bill { Bill, Pay }
import ./booking { Booking }
import ./estimate_lemmas
import ./money { Money, cost_of }
import ./notice { Verdicts }
import ./plan { Plan }
import ./quote { Quote }
import ./schedule { BookedDay, book_term, total_billed, total_of }

pub table Purpose | label: Str {
  classes         | "Time in class"
  second_person   | "Second person in class"
  minimums        | "Minimums and rounding"
  waiting         | "Between classes"
  extra           | "Evenings and weekends"
  preparation     | "Preparation"
  travel          | "Travel"
  late_fees       | "Late cancellations"
}

// The counts and minutes leave out classes that were canceled, whether late or in time.
pub data Totals {
  cost: Money = 0,
  by_purpose: Map<Purpose, Money> = Map(),
  bookings: Int = 0,
  shared_bookings: Int = 0,
  meetings: Int = 0,
  class_minutes: Int = 0,
  billed_minutes: Int = 0,
  saved_by_joining: Money = 0,
}

pub data Month { key month: time.YearMonth, days: List<BookedDay>, totals: Totals }

pub data Estimate { months: List<Month>, totals: Totals }

pub fn Estimate.of(plan: Plan, quote: Quote) -> Estimate {
  // The months have the term's days, each once and in order, and each is in its own month.
  claim identical(result.months.flat_map(month => month.days), book_term(plan, quote))
  claim every month in result.months {
    every day in month.days { day.date.year_month() == month.month }
  }

  claim result.months.map(month => month.month) == plan.term.months()

  // A month's figures and the term's come from the same bills, so they agree.
  claim every month in result.months { month.totals.adds_up(month.days) }
  claim result.totals.adds_up(book_term(plan, quote))
  claim result.totals.cost.units == result.months.sum(month => month.totals.cost.units)

  days = book_term(plan, quote)
  months = plan.term.months().map(month => {
    in_month = days.filter(day => day.date.year_month() == month)
    Month { month, totals: Totals.of(in_month, quote), days: in_month }
  })

  proof estimate_lemmas.months_share_out(days, months, plan.term)
  prove every month in months { month.totals.cost.units == total_billed(month.days) }
  Estimate { months, totals: Totals.of(days, quote) }
}

pub fn Estimate.days(self) -> List<BookedDay> {
  claim identical(result, @months.flat_map(month => month.days))

  @months.flat_map(month => month.days)
}

// Returns none for a date that's outside the term.
pub fn Estimate.day(self, date: time.Date) -> BookedDay? {
  claim if result is some(day) {
    day.date == date and @months.any(month => month.days.has(day))
  }

  month = try @months.first_where(it => it.month == date.year_month())
  month.days.first_where(day => day.date == date)
}

// The cost is that of every bill, counted once, and the purposes share out just that much.
pub spec fn Totals.adds_up(self, days: [BookedDay]) -> Bool {
  opaque
  @cost.units == total_billed(days)
    and @spent_on_all() == @cost.units
    and @spent_on(:extra).units == total_of(days, pay => pay.charge.extra.amount.units)
    and @spent_on(:preparation).units == total_of(days, pay => pay.charge.preparation.units)
    and @spent_on(:travel).units == total_of(days, pay => pay.charge.travel.units)
    and @spent_on(:late_fees).units == total_of(days, pay => pay.late_fee.units)
    and @billed_minutes == total_of(days, pay => pay.charge.billed_minutes)
}

pub fn Totals.of(days: [BookedDay], quote: Quote) -> Totals {
  claim result.adds_up(days)

  var totals = Totals {}
  for day in days {
    for bill in day.bills { totals.add_bill(bill, day.verdicts, quote) }
  }

  totals
}

pub fn Totals.spent_on(self, purpose: Purpose) -> Money { @by_purpose.get(purpose) else 0 }

spec fn Totals.spent_on_all(self) -> Int {
  opaque
  Purpose.all.sum(purpose => @spent_on(purpose).units)
}

// The purposes and the hours are as they were `before`, plus these people's pay.
spec fn Totals.has_added(self, people: [Pay], before: Totals) -> Bool {
  @spent_on_all() - before.spent_on_all() == people.sum(pay => pay.cents())
    and @spent_on(:extra).units - before.spent_on(:extra).units
      == people.sum(pay => pay.charge.extra.amount.units)
    and @spent_on(:preparation).units - before.spent_on(:preparation).units
      == people.sum(pay => pay.charge.preparation.units)
    and @spent_on(:travel).units - before.spent_on(:travel).units
      == people.sum(pay => pay.charge.travel.units)
    and @spent_on(:late_fees).units - before.spent_on(:late_fees).units
      == people.sum(pay => pay.late_fee.units)
    and @billed_minutes - before.billed_minutes == people.sum(pay => pay.charge.billed_minutes)
}

// How much more the bill's classes would cost with a booking for each.
pub fn saved_by_joining(bill: Bill, verdicts: Verdicts, quote: Quote) -> Money {
  bill.booking.meetings.sum(meeting => Bill.of(Booking.of(meeting), verdicts, quote).total)
    - bill.total
}

fn Totals.add_bill(edit self, bill: Bill, verdicts: Verdicts, quote: Quote) {
  claim @cost.units == old @cost.units + bill.total.units
  claim @has_added(bill.people, old self)

  worked = bill.people[0].worked
  @cost += bill.total
  @meetings += worked.meetings.size
  @class_minutes += worked.class_minutes()
  if worked.meetings.size >= 1 { @bookings += 1 }
  if worked.meetings.size >= 2 { @shared_bookings += 1 }
  @saved_by_joining += saved_by_joining(bill, verdicts, quote)
  for position, pay in bill.people {
    invariant @has_added(bill.people[..position], old self)

    @add_pay(pay, if position == 0 { :classes } else { :second_person })
  }
}

// Each part of the time is a difference of rounded amounts, so that the parts add up exactly. A
// deduction comes off the rounding first, then off the breaks, and then off the classes.
fn Totals.add_pay(edit self, pay: Pay, in_class: Purpose) {
  proved require in_class is :classes | :second_person
  claim @cost == old @cost and @has_added([pay], old self)

  for_classes = min(cost_of(pay.worked.class_minutes(), pay.charge.hourly), pay.charge.time)
  for_stay = min(cost_of(pay.worked.minutes(), pay.charge.hourly), pay.charge.time)
  @billed_minutes += pay.charge.billed_minutes
  @spend(in_class, for_classes)
  @spend(:waiting, for_stay - for_classes)
  @spend(:minimums, pay.charge.time - for_stay)
  @spend(:extra, pay.charge.extra.amount)
  @spend(:preparation, pay.charge.preparation)
  @spend(:travel, pay.charge.travel)
  @spend(:late_fees, pay.late_fee)
}

fn Totals.spend(edit self, purpose: Purpose, amount: Money) {
  claim every it: Purpose {
    @spent_on(it).units
      == (old self).spent_on(it).units + if it == purpose { amount.units } else { 0 }
  }

  claim @spent_on_all() == (old self).spent_on_all() + amount.units
  claim identical(self, Totals { ..old self, by_purpose: @by_purpose })

  @by_purpose.get_or_insert(purpose, 0) += amount
}
