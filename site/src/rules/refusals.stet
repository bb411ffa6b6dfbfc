// The changes to a plan that can be refused, and why. A refused change leaves the plan as it was.
// views/refusal_words.stet has what the page then says.
//
//   The change             What it's refused as, in this order
//   set_term               would_move, still_billed
//   add_holiday            still_billed
//   add_or_update_course   still_billed
//   update_course          class_gone, still_billed
part of plan

pub type Refusal =
  // The class that was being edited is no longer in the plan.
  | class_gone
  // New dates for the term would change the weeks in which these classes meet.
  | would_move(names: List<Text>)
  // The change would take away a meeting that's canceled late or is a no-show, under any quote.
  | still_billed(Loss)

// The earliest of the billed meetings that a change would take away, and how many more it would. If
// that meeting is free under the quote in use, `agency` is the first that would bill it.
pub data Loss { name: Text, date: Day, more: Int, agency: Text? = none }

pub fn Plan.set_term(edit self, term: Term) {
  spec moved = (old @courses).filter(course => course.is_moved(old @term, term))
  claim keeps_billed_meetings(old self, self)
  claim succeeds
    == (moved.is_empty() and keeps_billed_meetings(old self, Plan { ..old self, term }))
  claim (fails :would_move(_)) == not moved.is_empty()
  claim if fails :would_move(names) { names == moved.map(course => course.name) }
  claim if fails and moved.is_empty() { fails :still_billed(_) }
  claim identical(self, if fails { old self } else { Plan { ..old self, term } })

  moving = @courses.filter(course => course.would_move(@term, term))
  if not moving.is_empty() { fail Refusal.would_move(moving.map(course => course.name)) }
  refuse_any_loss(self, Plan { ..self, term })
  @term = term
}

pub fn Plan.add_holiday(edit self, holiday: Holiday) {
  claim keeps_billed_meetings(old self, self)
  claim fails == any record in old @cancellations {
    is_billed(record, old self) and holiday.includes(record.date)
  }

  claim succeeds or fails :still_billed(_)
  claim if fails { identical(self, old self) } else { @term.holidays.has(holiday) }

  var term = copy @term
  term.add_holiday(holiday)
  refuse_any_loss(self, Plan { ..self, term })
  @term = term
}

// The class takes the place of the one that has its id, or else is added.
pub fn Plan.add_or_update_course(edit self, course: Course) {
  claim keeps_billed_meetings(old self, self)
  claim fails == drops_a_billed_meeting(course, old self)
  claim succeeds or fails :still_billed(_)
  claim if fails {
    identical(self, old self)
  } else {
    every it: Course {
      @courses.has(it) == (it == course or (it.id != course.id and (old @courses).has(it)))
    }
  }

  claim identical(self, Plan { ..old self, courses: @courses })

  var courses = copy @courses
  match courses.find_where(saved => saved.id == course.id) {
    some(position) => courses[position] = course
    none => courses.push(course)
  }

  refuse_any_loss(self, Plan { ..self, courses })
  @courses = courses
}

// An edit never brings back a class that has left the plan.
pub fn Plan.update_course(edit self, course: Course) {
  spec is_gone = every it in old @courses { it.id != course.id }
  claim keeps_billed_meetings(old self, self)
  claim (fails :class_gone) == is_gone
  claim (fails :still_billed(_)) == drops_a_billed_meeting(course, old self)
  claim succeeds or fails :class_gone | :still_billed(_)
  claim every it in @courses {
    any was in old @courses { was.id == it.id }
  }

  claim if fails { identical(self, old self) } else { @courses.has(course) }

  if @course(course.id) is none { fail Refusal.class_gone }
  @add_or_update_course(course)
}

// As it's now entered, the class doesn't meet on a date that some quote bills it for.
spec fn drops_a_billed_meeting(course: Course, plan: Plan) -> Bool {
  any record in plan.cancellations {
    record.course_id == course.id
      and is_billed(record, plan)
      and not course.meets_on(record.date, plan.term)
  }
}
