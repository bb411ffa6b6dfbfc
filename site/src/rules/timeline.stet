// Where bookings fall on a line of hours, for drawing a week.
import time
import ./bill { Bill }
import ./booking { Stay }
import ./course { Service }
import ./money { Money }
import ./pricing { billed_minutes }
import ./quote { Quote }
import ./schedule { BookedDay, total_billed }

pub data Week { key monday: time.Date, days: List<BookedDay> }

// From one minute of a day to another. A minimum can take the end past midnight.
pub data Stretch { start: Int, end: Int }

pub fn weeks(days: [BookedDay]) -> List<Week> {
  claim result.sum(week => total_billed(week.days)) == total_billed(days)
  claim every week in result {
    every day in week.days { day.date.monday() == week.monday }
  }

  var by_monday = Map<time.Date, List<BookedDay>>()
  for day in days { by_monday.get_or_insert(day.date.monday(), []).push(day) }
  by_monday.map((monday, in_week) => Week { monday, days: in_week })
}

pub fn Week.total(self) -> Money {
  claim result.units == total_billed(@days)

  @days.sum(day => day.total())
}

// The time that a person is booked to be paid for.
pub fn paid_time(stay: Stay, service: Service, quote: Quote) -> Stretch {
  minutes = billed_minutes(stay.minutes(), quote.rates(service).minimum, quote.step)
  Stretch { start: stay.start(), end: stay.start() + minutes }
}

// The second person can start later, so their minimum can end later too.
pub fn extent(bill: Bill, quote: Quote) -> Stretch {
  around(bill.people.map(pay => paid_time(pay.booked, bill.booking.service, quote)))
}

// The whole hours that have room for every class and booking of these days.
pub fn hours_to_show(days: [BookedDay], quote: Quote) -> Stretch {
  classes = days.flat_map(day => day.meetings.map(it => Stretch { start: it.start, end: it.end }))
  busy = around(classes + days.flat_map(day => day.bills.map(bill => extent(bill, quote))))
  Stretch { start: busy.start / 60 * 60, end: busy.end.ceil_div(60) * 60 }
}

// With nothing to go around, this is a working day.
fn around(stretches: [Stretch]) -> Stretch {
  Stretch {
    start: stretches.min_by(it => it.start)?.start else (9 * 60),
    end: stretches.max_by(it => it.end)?.end else (17 * 60),
  }
}

// Puts bills, which are in order of time, into rows. Two that touched would look like one booking.
pub fn rows(bills: [Bill], quote: Quote) -> List<List<Bill>> {
  var all = List<List<Bill>>()
  for bill in bills {
    start = extent(bill, quote).start
    match all.find_where(row => row.all(other => extent(other, quote).end < start)) {
      some(free) => all[free].push(bill)
      none => all.push([bill])
    }
  }

  all
}

pub fn Stretch.percent(self, minutes: Int) -> F64 { 100.0 * F64(minutes) / F64(@end - @start) }
