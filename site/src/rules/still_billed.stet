// A meeting that's canceled late or is a no-show under any of the plan's quotes stays on the
// timetable, since that agency would still bill for it. refusals.stet says which changes ask.
import ./course { Course, minute_of }
import ./plan { Cancellation, Loss, Plan, Refusal }
import ./quote { Quote }

// The record's class meets on its date.
spec fn is_on_timetable(record: Cancellation, plan: Plan) -> Bool {
  any course in plan.courses {
    course.id == record.course_id and course.meets_on(record.date, plan.term)
  }
}

// Under this quote, the record is a late cancellation or a no-show.
spec fn is_billed_by(quote: Quote, record: Cancellation, plan: Plan) -> Bool {
  plan.course(record.course_id) is some(course)
    and record.verdict_due(minute_of(course.start), quote) != :in_time
}

// Some quote would bill for the record's meeting. Which of them is in use makes no difference.
pub spec fn is_billed(record: Cancellation, plan: Plan) -> Bool {
  is_on_timetable(record, plan) and any quote in plan.quotes { is_billed_by(quote, record, plan) }
}

spec fn is_lost(record: Cancellation, before: Plan, after: Plan) -> Bool {
  is_billed(record, before) and not is_on_timetable(record, after)
}

pub spec fn keeps_billed_meetings(before: Plan, after: Plan) -> Bool {
  every record in before.cancellations {
    after.cancellations.has(record) and not is_lost(record, before, after)
  }
}

// Fails if going from one timetable to the other would take away a meeting that's still billed.
pub fn refuse_any_loss(before: Plan, after: Plan) {
  spec lost = before.cancellations.filter(record => is_lost(record, before, after))
  claim succeeds == lost.is_empty()
  claim succeeds or fails :still_billed(_)
  claim if fails :still_billed(loss) {
    loss.more == lost.size - 1
      and (every record in lost { loss.date <= record.date })
      and any record in lost {
        record.date == loss.date
          and before.course(record.course_id)?.name == loss.name
          and loss.agency
            == if before.is_due_in_time(record) {
              before.quotes.first_where(quote => is_billed_by(quote, record, before))?.agency
            } else {
              none
            }
      }
  }

  records = before.cancellations.filter(record => would_lose(record, before, after))
  earliest = records.min_by(it => (it.date, minute_of(course_of(it, before).start))) else return
  fail Refusal.still_billed(Loss {
    name: course_of(earliest, before).name,
    date: earliest.date,
    more: records.size - 1,
    agency: if before.is_in_time(earliest) {
      first_to_bill(earliest, before)?.agency
    } else {
      none
    },
  })
}

fn would_lose(record: Cancellation, before: Plan, after: Plan) -> Bool {
  claim result == is_lost(record, before, after)

  meets(record, before) and first_to_bill(record, before) is not none and not meets(record, after)
}

fn first_to_bill(record: Cancellation, plan: Plan) -> Quote? {
  claim result == plan.quotes.first_where(quote => is_billed_by(quote, record, plan))

  course = try plan.course(record.course_id)
  plan.quotes.first_where(quote => record.verdict(minute_of(course.start), quote) != :in_time)
}

fn meets(record: Cancellation, plan: Plan) -> Bool {
  claim result == is_on_timetable(record, plan)

  plan.course(record.course_id) is some(course) and course.meets_on(record.date, plan.term)
}

fn course_of(record: Cancellation, plan: Plan) -> Course {
  plan.course(record.course_id) else panic("a meeting on the timetable has a class")
}
