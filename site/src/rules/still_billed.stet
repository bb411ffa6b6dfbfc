// A meeting that's canceled late or is a no-show stays on the timetable, since the agency still
// bills for it.
import ./plan { Cancellation, Plan }

// The record's class meets on its date.
spec fn is_on_timetable(record: Cancellation, plan: Plan) -> Bool {
  any course in plan.courses {
    course.id == record.course_id and course.meets_on(record.date, plan.term)
  }
}

// The change takes away the record's meeting, which is late or a no-show under the quote in use.
spec fn is_lost(record: Cancellation, before: Plan, after: Plan) -> Bool {
  is_on_timetable(record, before)
    and not before.is_due_in_time(record)
    and not is_on_timetable(record, after)
}

pub spec fn keeps_billed_meetings(before: Plan, after: Plan) -> Bool {
  every record in before.cancellations {
    after.cancellations.has(record) and not is_lost(record, before, after)
  }
}
