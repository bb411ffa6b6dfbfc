// What README.md promises of the order in which classes were entered. Nothing here runs.
import time
import ./course { Course, Weekday }
import ./plan { Plan }
import ./quote { Quote }
import ./schedule { book_date }

part entry_order_lemmas

// A date has the same timetable and bills, however the plan's classes are ordered.
pub proof fn entry_order_never_matters(plan: Plan, other: Plan, quote: Quote, date: time.Date) {
  require is_permutation(plan.courses, other.courses) and are_all_different(plan.courses)
  require identical(plan.term, other.term)
    and identical(plan.campus, other.campus)
    and identical(plan.cancellations, other.cancellations)
  claim if book_date(plan, quote, date) returns one
      and book_date(other, quote, date) returns another {
    one == another
  }

  classes_have_one_order(plan, other, date)
}

spec fn are_all_different(courses: [Course]) -> Bool {
  every a in courses {
    every b in courses { a == b or not are_identical(a, b) }
  }
}

// Nothing that was entered tells the two classes apart.
spec fn are_identical(a: Course, b: Course) -> Bool {
  a == Course { ..b, id: a.id, days: a.days }
    and every day in Weekday.all { a.days.has(day) == b.days.has(day) }
}
