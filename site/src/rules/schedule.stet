// Expands a plan into a bill for every booking on every day of the term.
import time
import ./bill { Bill, Pay }
import ./booking { Meeting }
import ./campus { Campus }
import ./joining { times_booked }
import ./money { Money }
import ./notice { Verdict, Verdicts }
import ./plan { Plan }
import ./promises {
  cancels_one_in_time, is_in_order_recorded, has_no_repeats, is_billed_rightly, joins_by_the_terms,
  never_overpays, is_booked_rightly, is_judged, is_timetable, keeps_rules, people_booked,
}
import ./quote { Quote }
import ./rebooking { book_day, is_needed, total_owed }
import ./schedule_lemmas

// `meetings` is the timetable, with any classes that were canceled.
pub data BookedDay {
  key date: time.Date,
  meetings: List<Meeting>,
  verdicts: Verdicts,
  bills: List<Bill>,
}

pub fn BookedDay.total(self) -> Money {
  claim result.units == @cents()

  @bills.sum(bill => bill.total)
}

// How much of the total is the extra for evenings and weekends. A late fee is no part of that.
pub fn BookedDay.extra(self) -> Money {
  claim result.units == total_of([self], pay => pay.charge.extra.amount.units)

  @bills.sum(bill => bill.people.sum(pay => pay.charge.extra.amount))
}

pub spec fn BookedDay.cents(self) -> Int { @bills.sum(bill => bill.total.units) }

// Every bill of these days, counted once, in cents.
pub spec fn total_billed(days: [BookedDay]) -> Int { days.sum(day => day.cents()) }

// The same for one part of each person's pay.
pub spec fn total_of(days: [BookedDay], part: fn(Pay) -> Int) -> Int {
  days.sum(day => day.bills.sum(bill => bill.people.sum(part)))
}

pub fn book_term(plan: Plan, quote: Quote) -> List<BookedDay> {
  claim result.map(day => day.date) == plan.term.dates()
  claim every day in result { is_booked_rightly(day, plan, quote) }

  // So a date has the same bills wherever the page shows it.
  claim every day in result { is_as_booked_alone(day, plan, quote) }

  // Most weeks are alike, so a timetable with no cancellations is booked only once.
  var usual = List<BookedDay>(), days = List<BookedDay>()
  for done, date in plan.term.dates() {
    invariant every day in usual {
      identical(day.verdicts, Map<Int, Verdict>())
        and has_no_repeats(day.meetings)
        and day.bills == bill_day(day.meetings, day.verdicts, quote, plan.campus)
        and is_billed_rightly(day.bills, day.meetings, day.verdicts, quote, plan.campus)
    }

    invariant every day in days { is_booked_rightly(day, plan, quote) }
    invariant every day in days { is_as_booked_alone(day, plan, quote) }
    invariant days.map(day => day.date) == plan.term.dates()[..done]

    meetings = timetable(plan, quote, date)
    verdicts = judge_day(meetings, date, plan, quote)
    if verdicts.is_empty() and usual.first_where(day => day.meetings == meetings) is some(alike) {
      prove identical(alike.verdicts, verdicts)
      prove identical(alike.meetings, meetings)
      prove alike.bills == bill_day(meetings, verdicts, quote, plan.campus)
      days.push(BookedDay { ..alike, date })
    } else {
      day = BookedDay {
        date,
        meetings,
        verdicts,
        bills: bill_day(meetings, verdicts, quote, plan.campus),
      }

      if verdicts.is_empty() { usual.push(day) }
      days.push(day)
    }
  }

  days
}

pub fn book_date(plan: Plan, quote: Quote, date: time.Date) -> BookedDay {
  claim result.date == date and is_booked_rightly(result, plan, quote)
  claim timetable(plan, quote, date) returns _ and result.meetings == timetable(plan, quote, date)

  meetings = timetable(plan, quote, date)
  verdicts = judge_day(meetings, date, plan, quote)
  BookedDay { date, bills: bill_day(meetings, verdicts, quote, plan.campus), meetings, verdicts }
}

pub spec fn is_as_booked_alone(day: BookedDay, plan: Plan, quote: Quote) -> Bool {
  opaque
  if book_date(plan, quote, day.date) returns alone { day == alone }
}

pub fn timetable(plan: Plan, quote: Quote, date: time.Date) -> List<Meeting> {
  claim has_no_repeats(result)
  claim is_timetable(result, date, plan, quote)

  classes = plan.classes_on(date)
  meetings = classes.map(course => Meeting.of(course, date, quote))

  // No two classes have one id, so no two of their meetings do.
  prove every i in 0..classes.size {
    every j in 0..i { classes[i].id != classes[j].id }
  }

  prove every i in 0..meetings.size {
    every j in 0..i { meetings[i].course_id != meetings[j].course_id }
  }

  prove has_no_repeats(meetings)
  meetings
}

fn judge_day(meetings: [Meeting], date: time.Date, plan: Plan, quote: Quote) -> Verdicts {
  proved require has_no_repeats(meetings)
  claim is_judged(result, meetings, date, plan, quote)
  claim is_in_order_recorded(result, meetings, date, plan, quote)
  claim if result.is_empty() { identical(result, Map<Int, Verdict>()) }

  prove every a in meetings {
    every b in meetings { a.course_id != b.course_id or a == b }
  }

  var verdicts = Map<Int, Verdict>()
  for done, canceled in plan.cancellations {
    invariant every id, _ in verdicts {
      meetings.any(meeting => meeting.course_id == id)
        and plan.cancellations[..done].any(it => it.course_id == id and it.date == date)
    }

    invariant every meeting in meetings {
      every it in plan.cancellations[..done] {
        if it.course_id == meeting.course_id and it.date == date {
          verdicts.get(meeting.course_id) == it.verdict_due(meeting.start, quote)
        }
      }
    }

    invariant verdicts.entry_list().filter(it => it.value == :in_time).map(it => it.key)
      == plan.cancellations[..done]
        .filter(it => cancels_one_in_time(it, meetings, date, quote))
        .map(it => it.course_id)

    if canceled.date != date { continue }
    meeting = meetings.first_where(it => it.course_id == canceled.course_id) else continue
    prove not verdicts.has(meeting.course_id)
    prove cancels_one_in_time(canceled, meetings, date, quote)
      == (canceled.verdict_due(meeting.start, quote) == :in_time)
    verdicts[meeting.course_id] = canceled.verdict(meeting.start, quote)
  }

  verdicts
}

fn bill_day(meetings: [Meeting], verdicts: Verdicts, quote: Quote, campus: Campus) -> List<Bill> {
  proved require has_no_repeats(meetings)
  claim is_billed_rightly(result, meetings, verdicts, quote, campus)

  bookings = book_day(meetings, verdicts, quote, campus)
  spec owed = total_owed(bookings, verdicts, quote)
  in_order = bookings.sorted_by(booking => booking.meetings.first()?.start else 0)
  bills = in_order.map(booking => Bill.of(booking, verdicts, quote))

  prove every meeting in meetings { meetings.count(other => other == meeting) == 1 }
  prove every meeting in meetings {
    people_booked(meeting, bills) == if is_needed(meeting, verdicts) { meeting.people } else { 0 }
  } by {
    schedule_lemmas.one_booking_brings_one_team(meeting, in_order, bills)
  }

  // So no booking has a class that isn't needed.
  prove every booking in in_order {
    every meeting in booking.meetings { times_booked(meeting, in_order) > 0 }
  }

  prove every booking in in_order {
    every meeting in booking.meetings { meetings.has(meeting) and is_needed(meeting, verdicts) }
  }

  prove keeps_rules(bills, meetings, verdicts, quote, campus)
  prove bills.map(bill => bill.booking) == in_order
  prove every booking in in_order { quote.allows_joining or booking.meetings.size == 1 }
  prove joins_by_the_terms(bills, meetings, verdicts, quote, campus)
  prove bills.sum(bill => bill.total.units) == total_owed(in_order, verdicts, quote)
  prove total_owed(in_order, verdicts, quote) == owed
  prove never_overpays(bills, meetings, verdicts, quote, campus)
  bills
}
