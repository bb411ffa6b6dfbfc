// The order in which classes were entered never changes a price. Nothing here runs.
import time
import ./course { Course, Weekday }
import ./plan { Plan }
import ./quote { Quote }
import ./schedule { book_date }

// Nothing that was entered tells the two classes apart.
spec fn are_identical(a: Course, b: Course) -> Bool {
  a == Course { ..b, id: a.id, days: a.days }
    and every day in Weekday.all { a.days.has(day) == b.days.has(day) }
}

spec fn are_all_different(courses: [Course]) -> Bool {
  every a in courses {
    every b in courses { a == b or not are_identical(a, b) }
  }
}

// A date has the same timetable and bills, however the plan's classes are ordered.
pub proof fn entry_order_never_matters(plan: Plan, other: Plan, quote: Quote, date: time.Date) {
  require is_permutation(plan.courses, other.courses) and are_all_different(plan.courses)
  require identical(plan.term, other.term)
    and identical(plan.campus, other.campus)
    and identical(plan.cancellations, other.cancellations)
  claim if book_date(plan, quote, date) returns one
      and book_date(other, quote, date) returns another {
    one == another
  }

  classes_have_one_order(plan, other, date)
}

proof fn classes_have_one_order(plan: Plan, other: Plan, date: time.Date) {
  require is_permutation(plan.courses, other.courses) and are_all_different(plan.courses)
  require identical(plan.term, other.term)
  claim identical(plan.classes_on(date), other.classes_on(date))

  prove every a in plan.courses {
    every b in plan.courses { a == b or a.details() != b.details() }
  } by {
    details_tell_classes_apart(a, b)
  }

  permutation_filter(plan.courses, other.courses, it => it.meets_on(date, plan.term))
  (one, another) = (plan.classes_on(date), other.classes_on(date))
  prove is_permutation(one, another)
  prove every it in another { plan.courses.has(it) }
  prove every i in 1..another.size { another[i - 1].details() <= another[i].details() }
  permutation_sorted(one, another, (a, b) => a.details() < b.details())
}

proof fn details_tell_classes_apart(a: Course, b: Course) {
  claim a.details() != b.details() or are_identical(a, b)
}
