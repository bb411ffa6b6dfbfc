// What schedule.stet promises of every day in the term. Nothing here runs. The promises that
// compare two days or two quotes are in the other files whose names end in _promises.
import time
import ./bill { Bill }
import ./booking { Meeting }
import ./campus { Campus }
import ./course { minute_of, weekday_of }
import ./joining { arrange, is_walkable, is_well_joined }
import ./notice { Verdicts }
import ./plan { Cancellation, Plan }
import ./quote { Quote }
import ./rebooking { is_cheapest_way, still_needed, total_owed, was_allowed }
import ./schedule { BookedDay }
import ./tariff

pub spec fn is_booked_rightly(day: BookedDay, plan: Plan, quote: Quote) -> Bool {
  is_timetable(day.meetings, day.date, plan, quote)
    and is_judged(day.verdicts, day.meetings, day.date, plan, quote)
    and is_in_order_recorded(day.verdicts, day.meetings, day.date, plan, quote)
    and is_billed_rightly(day.bills, day.meetings, day.verdicts, quote, plan.campus)
}

pub spec fn is_billed_rightly(
  bills: [Bill],
  meetings: [Meeting],
  verdicts: Verdicts,
  quote: Quote,
  campus: Campus,
) -> Bool {
  opaque
  keeps_rules(bills, meetings, verdicts, quote, campus)
    and joins_by_the_terms(bills, meetings, verdicts, quote, campus)
    and never_overpays(bills, meetings, verdicts, quote, campus)
}

pub spec fn people_booked(meeting: Meeting, bills: [Bill]) -> Int {
  bills.sum(bill => bill.people.count(pay => pay.booked.meetings.has(meeting)))
}

pub spec fn has_no_repeats(meetings: [Meeting]) -> Bool {
  every meeting in meetings {
    meetings.count(other => other.course_id == meeting.course_id) == 1
  }
}

// These are the classes that meet on the date, each once, and no others.
pub spec fn is_timetable(meetings: [Meeting], date: time.Date, plan: Plan, quote: Quote) -> Bool {
  opaque
  has_no_repeats(meetings)
    and (every course in plan.courses {
      meetings.any(meeting => meeting.course_id == course.id) == course.meets_on(date, plan.term)
    })
    and (every meeting in meetings {
      meeting.is_weekend == (weekday_of(date) is :saturday | :sunday)
    })
    and every meeting in meetings {
      any course in plan.courses {
        meeting.course_id == course.id
          and meeting.start == minute_of(course.start)
          and meeting == Meeting.of(course, date, quote)
      }
    }
}

// Each class that was canceled has the verdict that its notice earns, and no other has one.
pub spec fn is_judged(
  verdicts: Verdicts,
  meetings: [Meeting],
  date: time.Date,
  plan: Plan,
  quote: Quote,
) -> Bool {
  opaque
  (every id, _ in verdicts {
    meetings.any(meeting => meeting.course_id == id)
      and plan.cancellations.any(it => it.course_id == id and it.date == date)
  })
    and every meeting in meetings {
      every it in plan.cancellations {
        if it.course_id == meeting.course_id and it.date == date {
          verdicts.get(meeting.course_id) == it.verdict_due(meeting.start, quote)
        }
      }
    }
}

// The cancellation takes one of these meetings off the date's bills.
pub spec fn cancels_one_in_time(
  cancellation: Cancellation,
  meetings: [Meeting],
  date: time.Date,
  quote: Quote,
) -> Bool {
  opaque
  cancellation.date == date and any meeting in meetings {
    meeting.course_id == cancellation.course_id
      and cancellation.verdict_due(meeting.start, quote) == :in_time
  }
}

// The day is rebooked after its timely cancellations in the order that the plan has them.
pub spec fn is_in_order_recorded(
  verdicts: Verdicts,
  meetings: [Meeting],
  date: time.Date,
  plan: Plan,
  quote: Quote,
) -> Bool {
  opaque
  verdicts.entry_list().filter(it => it.value == :in_time).map(it => it.key)
    == plan.cancellations
      .filter(it => cancels_one_in_time(it, meetings, date, quote))
      .map(it => it.course_id)
}

// The rules of the brief. Each class has its people, unless it was canceled in time. Each booking
// leaves time to walk, and is billed by the tariff, which has one minimum for each person.
pub spec fn keeps_rules(
  bills: [Bill],
  meetings: [Meeting],
  verdicts: Verdicts,
  quote: Quote,
  campus: Campus,
) -> Bool {
  opaque
  is_staffed = every meeting in meetings {
    people_booked(meeting, bills)
      == if verdicts.get(meeting.course_id) != :in_time { meeting.people } else { 0 }
  }

  is_staffed and every bill in bills {
    is_walkable(bill.booking, campus)
      and bill.booking.meetings.all(
        it => meetings.has(it) and verdicts.get(it.course_id) != :in_time
      )
      and bill.total.units == tariff.owed(bill.booking, verdicts, quote)
  }
}

// No classes are joined if the agency forbids it, and each booking was allowed before classes left
// it. Until a class is canceled in time, they're joined just when that's allowed and cheaper.
pub spec fn joins_by_the_terms(
  bills: [Bill],
  meetings: [Meeting],
  verdicts: Verdicts,
  quote: Quote,
  campus: Campus,
) -> Bool {
  opaque
  is_as_planned = every _, verdict in verdicts { verdict != :in_time }
  (every bill in bills {
    (quote.allows_joining or bill.booking.meetings.size == 1)
      and was_allowed(bill.booking, meetings, verdicts, quote)
  })
    and if is_as_planned {
      is_well_joined(bills.map(bill => bill.booking), quote, campus)
    }
}

// A day is billed the cheapest way that it may be booked. It costs no more than if all its
// classes went ahead, or if those that were canceled in time had never been planned, or if each of
// the rest had a booking to itself.
pub spec fn never_overpays(
  bills: [Bill],
  meetings: [Meeting],
  verdicts: Verdicts,
  quote: Quote,
  campus: Campus,
) -> Bool {
  opaque
  total = bills.sum(bill => bill.total.units)
  is_cheapest_way(total, meetings, verdicts, quote, campus)
    and (if arrange(meetings, quote, campus) returns planned {
      total <= planned.sum(booking => tariff.full_price(booking, quote))
    })
    and (if arrange(still_needed(meetings, verdicts), quote, campus) returns fresh {
      total <= total_owed(fresh, verdicts, quote)
    })
    and total <= tariff.full_price_apart(still_needed(meetings, verdicts), quote)
}
