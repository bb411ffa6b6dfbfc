// The lines to check against an invoice. Besides the bookings, there's a line for each thing that
// an agency might bill by mistake: a holiday, and a class that was canceled in time.
import fields
import time
import ./bill { Bill }
import ./booking { Meeting }
import ./course { Minute, Service }
import ./money { Money }
import ./notice { Verdicts }
import ./plan { Plan }
import ./rebooking { is_needed }
import ./schedule { BookedDay }

pub type Kind = booking | canceled | holiday

pub data Line {
  id: Text,
  kind: Kind,
  date: time.Date,
  title: Text,
  students: Text = "",
  service: Service? = none,
  start: Minute = 0,
  end: Minute = 0,
  people: Int = 0,
  billed_minutes: Int = 0,
  time: Money = 0,
  preparation: Money = 0,
  travel: Money = 0,
  late_fee: Money = 0,
  total: Money = 0,
}

pub Line is fields.Fields

pub fn lines(days: [BookedDay], plan: Plan) -> List<Line> {
  var all = List<Line>()
  for day in days {
    for bill in day.bills { all.push(booking_line(bill, day)) }
    for meeting in day.meetings {
      if not is_needed(meeting, day.verdicts) { all.push(canceled_line(meeting, day)) }
    }

    if plan.term.holiday_on(day.date) is some(holiday) and plan.usual_meetings_on(day.date) > 0 {
      all.push(Line {
        id: "{day.date}",
        kind: :holiday,
        date: day.date,
        title: "{holiday.name} (no classes)",
      })
    }
  }

  all.sorted_by(line => (line.date, line.start))
}

fn booking_line(bill: Bill, day: BookedDay) -> Line {
  whole = bill.people[0].booked
  Line {
    id: "{day.date} {whole.meetings[0].course_id}",
    kind: :booking,
    date: day.date,
    title: title(whole.meetings, day.verdicts),
    students: students(whole.meetings),
    service: bill.booking.service,
    start: whole.start(),
    end: whole.end(),
    people: bill.people.size,
    billed_minutes: bill.people.sum(pay => pay.charge.billed_minutes),
    time: bill.people.sum(pay => pay.charge.time),
    preparation: bill.people.sum(pay => pay.charge.preparation),
    travel: bill.people.sum(pay => pay.charge.travel),
    late_fee: bill.people.sum(pay => pay.late_fee),
    total: bill.total,
  }
}

fn canceled_line(meeting: Meeting, day: BookedDay) -> Line {
  Line {
    id: "{day.date} {meeting.course_id}",
    kind: :canceled,
    date: day.date,
    title: title([meeting], day.verdicts),
    students: students([meeting]),
    service: meeting.service,
    start: meeting.start,
    end: meeting.end,
  }
}

pub fn title(meetings: [Meeting], verdicts: Verdicts) -> Text {
  names = meetings.map(meeting => match verdicts.get(meeting.course_id) {
    some(verdict) => "{meeting.name} ({verdict.label.lower_ascii()})"
    none => meeting.name
  })

  names.join(" + ")
}

fn students(meetings: [Meeting]) -> Text {
  var names = List<Text>()
  for meeting in meetings {
    name = meeting.student.trim()
    if not name.is_empty() and not names.has(name) { names.push(name) }
  }

  names.join(", ")
}
