// Why sorting a date's classes by their details leaves them in just one order.
part of entry_order_promises

proof fn classes_have_one_order(plan: Plan, other: Plan, date: time.Date) {
  require is_permutation(plan.courses, other.courses) and are_all_different(plan.courses)
  require identical(plan.term, other.term)
  claim identical(plan.classes_on(date), other.classes_on(date))

  prove every a in plan.courses {
    every b in plan.courses { a == b or a.details() != b.details() }
  } by {
    details_tell_classes_apart(a, b)
  }

  permutation_filter(plan.courses, other.courses, it => it.meets_on(date, plan.term))
  (one, another) = (plan.classes_on(date), other.classes_on(date))
  prove is_permutation(one, another)
  prove every it in another { plan.courses.has(it) }
  prove every i in 1..another.size { another[i - 1].details() <= another[i].details() }
  permutation_sorted(one, another, (a, b) => a.details() < b.details())
}

proof fn details_tell_classes_apart(a: Course, b: Course) {
  claim a.details() != b.details() or are_identical(a, b)
}
