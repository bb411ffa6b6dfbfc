// What schedule.stet promises of every day in the term. Nothing here runs.
import time
import ./bill { Bill }
import ./booking { Booking, Meeting }
import ./campus { Campus }
import ./joining { is_walkable, times_booked }
import ./notice { Verdicts }
import ./plan { Plan }
import ./quote { Quote }
import ./schedule { BookedDay }
import ./tariff

pub spec fn is_booked_rightly(day: BookedDay, plan: Plan, quote: Quote) -> Bool {
  is_timetable(day.meetings, day.date, plan, quote)
    and is_judged(day.verdicts, day.meetings, day.date, plan, quote)
    and keeps_rules(day.bills, day.meetings, day.verdicts, quote, plan.campus)
}

pub spec fn people_booked(meeting: Meeting, bills: [Bill]) -> Int {
  bills.sum(bill => bill.people.count(pay => pay.booked.meetings.has(meeting)))
}

pub spec fn has_no_repeats(meetings: [Meeting]) -> Bool {
  every meeting in meetings {
    meetings.count(other => other.course_id == meeting.course_id) == 1
  }
}

// These are the classes that meet on the date, each once, and no others.
pub spec fn is_timetable(meetings: [Meeting], date: time.Date, plan: Plan, quote: Quote) -> Bool {
  opaque
  has_no_repeats(meetings)
    and (every course in plan.courses {
      meetings.any(meeting => meeting.course_id == course.id) == course.meets_on(date, plan.term)
    })
    and every meeting in meetings {
      any course in plan.courses { meeting == Meeting.of(course, quote) }
    }
}

// Each class that was canceled has the verdict that its notice earns, and no other has one.
pub spec fn is_judged(
  verdicts: Verdicts,
  meetings: [Meeting],
  date: time.Date,
  plan: Plan,
  quote: Quote,
) -> Bool {
  opaque
  (every id, _ in verdicts {
    meetings.any(meeting => meeting.course_id == id)
      and plan.cancellations.any(it => it.course_id == id and it.date == date)
  })
    and every meeting in meetings {
      every it in plan.cancellations {
        if it.course_id == meeting.course_id and it.date == date {
          verdicts.get(meeting.course_id) == it.verdict_due(meeting.start, quote)
        }
      }
    }
}

// The rules of the brief. Each class has its people, unless it was canceled in time. Each booking
// leaves time to walk, and is billed by the tariff, which has one minimum for each person.
pub spec fn keeps_rules(
  bills: [Bill],
  meetings: [Meeting],
  verdicts: Verdicts,
  quote: Quote,
  campus: Campus,
) -> Bool {
  opaque
  is_staffed = every meeting in meetings {
    people_booked(meeting, bills)
      == if verdicts.get(meeting.course_id) != :in_time { meeting.people } else { 0 }
  }

  is_staffed and every bill in bills {
    is_walkable(bill.booking, campus)
      and bill.booking.meetings.all(
        it => meetings.has(it) and verdicts.get(it.course_id) != :in_time
      )
      and bill.total.units == tariff.owed(bill.booking, verdicts, quote)
  }
}

pub proof fn one_booking_brings_one_team(meeting: Meeting, bookings: [Booking], bills: [Bill]) {
  require times_booked(meeting, bookings) <= 1 and bills.size == bookings.size
  require every i in 0..bills.size {
    bills[i].people.count(pay => pay.booked.meetings.has(meeting))
      == if bookings[i].meetings.has(meeting) { meeting.people } else { 0 }
  }

  claim people_booked(meeting, bills)
    == if times_booked(meeting, bookings) == 1 { meeting.people } else { 0 }

  if bills.size > 0 {
    one_booking_brings_one_team(meeting, bookings[1..], bills[1..])
  }
}
