// The lines to check against an invoice. Besides the bookings, there's a line for each thing that
// an agency might bill by mistake: a holiday, and a class that was canceled in time.
import fields
import time
import ./bill { Bill }
import ./booking { Meeting }
import ./course { Minute, Service }
import ./estimate { Estimate }
import ./money { Money }
import ./notice { Verdicts }
import ./plan { Plan }
import ./quote { Quote }
import ./rebooking { is_needed }
import ./schedule { BookedDay, total_billed, total_of }

pub type Kind = booking | canceled | holiday

pub data Line {
  id: Text,
  kind: Kind,
  date: time.Date,
  title: Text,
  students: Text = "",
  service: Service? = none,
  start: Minute = 0,
  end: Minute = 0,
  people: Int = 0,
  billed_minutes: Int = 0,
  time: Money = 0,
  extra: Money = 0,
  preparation: Money = 0,
  travel: Money = 0,
  late_fee: Money = 0,
  total: Money = 0,
}

pub Line is fields.Fields

// The line's amounts add up to its total, and only a booking's line asks for money.
spec fn Line.adds_up(self) -> Bool {
  @total.units == @time.units + @extra.units + @preparation.units + @travel.units + @late_fee.units
    and (@kind == :booking or @total == 0)
}

// Each bill has one line, with its date and its amount, and no other line is a booking's.
spec fn lists_each_bill(all: [Line], days: [BookedDay]) -> Bool {
  every date: time.Date {
    every amount: Money {
      all.count(line => line.kind == :booking and line.date == date and line.total == amount)
        == days.sum(day => day.bills.count(bill => day.date == date and bill.total == amount))
    }
  }
}

// The columns add up to the same sums as the estimate's do.
spec fn columns_add_up(all: [Line], days: [BookedDay]) -> Bool {
  all.sum(line => line.total.units) == total_billed(days)
    and all.sum(line => line.extra.units) == total_of(days, pay => pay.charge.extra.amount.units)
    and all.sum(line => line.preparation.units)
      == total_of(days, pay => pay.charge.preparation.units)
    and all.sum(line => line.travel.units) == total_of(days, pay => pay.charge.travel.units)
    and all.sum(line => line.late_fee.units) == total_of(days, pay => pay.late_fee.units)
    and all.sum(line => line.billed_minutes) == total_of(days, pay => pay.charge.billed_minutes)
}

pub fn lines(days: [BookedDay], plan: Plan) -> List<Line> {
  claim lists_each_bill(result, days) and columns_add_up(result, days)
  claim every line in result { line.adds_up() }

  var all = List<Line>()
  for done, day in days {
    invariant lists_each_bill(all, days[..done])
    invariant columns_add_up(all, days[..done])

    all.append(booking_lines(day))
    all.append(unbilled_lines(day, plan))
  }

  all.sorted_by(line => (line.date, line.start))
}

// What's checked against an invoice, in a month's table or in the CSV, comes to what was signed
// for.
pub proof fn lines_agree_with_the_estimate(plan: Plan, quote: Quote) {
  claim if Estimate.of(plan, quote) returns estimate {
    (every month in estimate.months {
      if lines(month.days, plan) returns all {
        all.sum(line => line.total.units) == month.totals.cost.units
      }
    })
      and if lines(estimate.days(), plan) returns all {
        all.sum(line => line.total.units) == estimate.totals.cost.units
      }
  }
}

fn booking_lines(day: BookedDay) -> List<Line> {
  claim lists_each_bill(result, [day]) and columns_add_up(result, [day])
  claim every line in result { line.adds_up() }

  day.bills.map(bill => booking_line(bill, day))
}

fn unbilled_lines(day: BookedDay, plan: Plan) -> List<Line> {
  claim lists_each_bill(result, []) and columns_add_up(result, [])
  claim every line in result { line.adds_up() }

  canceled = day.meetings.filter(meeting => not is_needed(meeting, day.verdicts))
  var all = canceled.map(meeting => canceled_line(meeting, day))
  if plan.term.holiday_on(day.date) is some(holiday) and plan.usual_meetings_on(day.date) > 0 {
    all.push(Line {
      id: "{day.date}",
      kind: :holiday,
      date: day.date,
      title: "{holiday.name} (no classes)",
    })
  }

  all
}

fn booking_line(bill: Bill, day: BookedDay) -> Line {
  claim result.kind == :booking and result.date == day.date and result.total == bill.total
  claim result.adds_up()
  claim result.extra.units == bill.people.sum(pay => pay.charge.extra.amount.units)
  claim result.preparation.units == bill.people.sum(pay => pay.charge.preparation.units)
  claim result.travel.units == bill.people.sum(pay => pay.charge.travel.units)
  claim result.late_fee.units == bill.people.sum(pay => pay.late_fee.units)
  claim result.billed_minutes == bill.people.sum(pay => pay.charge.billed_minutes)

  whole = bill.people[0].booked
  Line {
    id: "{day.date} {whole.meetings[0].course_id}",
    kind: :booking,
    date: day.date,
    title: title(whole.meetings, day.verdicts),
    students: students(whole.meetings),
    service: bill.booking.service,
    start: whole.start(),
    end: whole.end(),
    people: bill.people.size,
    billed_minutes: bill.people.sum(pay => pay.charge.billed_minutes),
    time: bill.people.sum(pay => pay.charge.time),
    extra: bill.people.sum(pay => pay.charge.extra.amount),
    preparation: bill.people.sum(pay => pay.charge.preparation),
    travel: bill.people.sum(pay => pay.charge.travel),
    late_fee: bill.people.sum(pay => pay.late_fee),
    total: bill.total,
  }
}

fn canceled_line(meeting: Meeting, day: BookedDay) -> Line {
  claim result.kind == :canceled and result.adds_up() and result.billed_minutes == 0
  claim result.extra == 0
    and result.preparation == 0
    and result.travel == 0
    and result.late_fee == 0

  Line {
    id: "{day.date} {meeting.course_id}",
    kind: :canceled,
    date: day.date,
    title: title([meeting], day.verdicts),
    students: students([meeting]),
    service: meeting.service,
    start: meeting.start,
    end: meeting.end,
  }
}

pub fn title(meetings: [Meeting], verdicts: Verdicts) -> Text {
  names = meetings.map(meeting => match verdicts.get(meeting.course_id) {
    some(verdict) => "{meeting.name} ({verdict.label.lower_ascii()})"
    none => meeting.name
  })

  names.join(" + ")
}

fn students(meetings: [Meeting]) -> Text {
  var names = List<Text>()
  for meeting in meetings {
    name = meeting.student.trim()
    if not name.is_empty() and not names.has(name) { names.push(name) }
  }

  names.join(", ")
}
