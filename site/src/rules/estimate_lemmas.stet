// Why sorting a term's days into months neither loses a day nor repeats one.
import ./estimate { Month }
import ./schedule { BookedDay, total_billed }
import ./term { Term }

// Which of the term's months the day is in, counting from 0.
spec fn month_of(day: BookedDay, term: Term) -> Int {
  (day.date.year - term.first.year) * 12 + day.date.month - term.first.month
}

spec fn are_in_order(days: [BookedDay], term: Term) -> Bool {
  every later in 0..days.size {
    every earlier in 0..later { month_of(days[earlier], term) <= month_of(days[later], term) }
  }
}

pub proof fn months_share_out(days: [BookedDay], months: [Month], term: Term) {
  require days.map(day => day.date) == term.dates()
  require months.map(month => month.month) == term.months()
  require every month in months {
    identical(month.days, days.filter(day => day.date.year_month() == month.month))
  }

  claim identical(months.flat_map(month => month.days), days)
  claim months.sum(month => total_billed(month.days)) == total_billed(days)

  // Every day is in one of the months.
  prove every day in days { 0 <= month_of(day, term) < months.size }

  first_months(days, months, term)
}

// The first months have just the days that come before the next.
proof fn first_months(days: [BookedDay], months: [Month], term: Term) {
  require are_in_order(days, term) and every day in days { 0 <= month_of(day, term) }
  require every i in 0..months.size {
    identical(months[i].days, days.filter(day => month_of(day, term) == i))
  }

  spec so_far = days.filter(day => month_of(day, term) < months.size)
  claim identical(months.flat_map(month => month.days), so_far)
  claim months.sum(month => total_billed(month.days)) == total_billed(so_far)

  if months.size > 0 {
    first_months(days, months[..months.size - 1], term)
    next_month_follows(days, months.size - 1, months.size, term)
  }
}

proof fn next_month_follows(days: [BookedDay], month: Int, next: Int, term: Term) {
  require are_in_order(days, term) and next == month + 1
  claim identical(
    days.filter(day => month_of(day, term) < month)
      + days.filter(day => month_of(day, term) == month),
    days.filter(day => month_of(day, term) < next),
  )

  if days.size > 0 { next_month_follows(days[..days.size - 1], month, next, term) }
}
