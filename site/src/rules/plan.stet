// All that the coordinator has entered. This is what's saved. The changes that can be refused are
// in refusals.stet.
import json { Json }
import time
import ./campus { Campus }
import ./course { Course, Minute, minute_of }
import ./example
import ./money { Money }
import ./notice { Instant, Verdict, instant, judge_on, verdict_due }
import ./quote { Quote }
import ./still_billed { is_billed, keeps_billed_meetings, refuse_any_loss }
import ./term { Day, Holiday, Term }

part refusals

// One meeting that won't go ahead, and when the agency heard.
pub data Cancellation is Json { course_id: Int, date: Day, told_on: Day, told_at: time.TimeOfDay }

pub fn Cancellation.told(self) -> Instant { instant(@told_on, minute_of(@told_at)) }

// `start` is when the class begins.
pub fn Cancellation.verdict(self, start: Minute, quote: Quote) -> Verdict {
  claim result == @verdict_due(start, quote)

  judge_on(@told_on, minute_of(@told_at), @date, start, quote)
}

pub spec fn Cancellation.verdict_due(self, start: Minute, quote: Quote) -> Verdict {
  opaque
  told = @told_at.ms_since_midnight() / 60_000
  verdict_due(@told_on, told, time.days_between(@told_on, @date) * 1440 + start, quote)
}

pub type Invoiced = Money where 0 <= it <= 1_000_000_000, "Enter an amount such as 1250.00."

pub type Plan {
  pub readonly term: Term,
  pub readonly quotes: List<Quote>,
  pub quote_id: Int,
  pub readonly courses: List<Course> = [],
  pub campus: Campus = Campus {},
  pub readonly cancellations: List<Cancellation> = [],
  pub invoices: Map<time.YearMonth, Invoiced> = Map(),
  pub is_example: Bool = false,
}
  claim not @quotes.is_empty()
  // allow(slow-guard): a term has a handful of quotes.
  claim every i in 0..@quotes.size {
    every j in 0..i { @quotes[i].id != @quotes[j].id }
  }
  // allow(slow-guard): classes are entered by hand.
  claim every i in 0..@courses.size {
    every j in 0..i { @courses[i].id != @courses[j].id }
  }
  // allow(slow-guard): so are cancellations.
  claim every i in 0..@cancellations.size {
    every j in 0..i {
      @cancellations[i].course_id != @cancellations[j].course_id
        or @cancellations[i].date != @cancellations[j].date
    }
  }
  // The notice that was given is kept for as long as the meeting stays canceled.
  claim every method {
    every was in old @cancellations {
      every now in @cancellations {
        if now.course_id == was.course_id and now.date == was.date { now.told() <= was.told() }
      }
    }
  }
  // Only these change the timetable. Each claims to keep the meetings that are still billed, apart
  // from remove_course, which removes the class's cancellations too.
  claim every method except [
    set_term,
    add_holiday,
    remove_holiday,
    add_or_update_course,
    update_course,
    remove_course,
  ] {
    identical(@term, old @term) and identical(@courses, old @courses)
  }
  // Changing the term's dates never changes which classes meet on a date that stays in it.
  claim every method {
    if (@term.first, @term.last) != ((old @term).first, (old @term).last) {
      identical(@courses, old @courses)
        and every course in @courses { not course.is_moved(old @term, @term) }
    }
  }

pub Plan is Json

pub fn Plan.new(term: Term, quote: Quote) -> Plan {
  Plan { term, quotes: [quote], quote_id: quote.id }
}

// The quote that the estimate uses. If the chosen one has been removed, that's the first.
pub fn Plan.quote(self) -> Quote {
  claim @quotes.has(result)
  claim every quote in @quotes { quote.id != @quote_id or result == quote }

  @quotes.first_where(quote => quote.id == @quote_id) else @quotes[0]
}

pub fn Plan.remove_holiday(edit self, holiday: Holiday) {
  claim keeps_billed_meetings(old self, self)
  claim @term.holidays == (old @term).holidays.filter(it => it != holiday)

  @term.holidays.retain(it => it != holiday)
}

pub fn Plan.course(self, id: Int) -> Course? { @courses.first_where(course => course.id == id) }

// They're in order of time, and then of their other details. A date is priced from this list, so
// the order of entry counts only between identical classes.
pub fn Plan.classes_on(self, date: time.Date) -> List<Course> {
  @courses.filter(course => course.meets_on(date, @term)).sorted_by(course => course.details())
}

pub fn Plan.remove_course(edit self, id: Int) {
  claim every it: Course { @courses.has(it) == (it.id != id and (old @courses).has(it)) }
  claim every it: Cancellation {
    @cancellations.has(it) == (it.course_id != id and (old @cancellations).has(it))
  }

  @courses.retain(course => course.id != id)
  @cancellations.retain(cancellation => cancellation.course_id != id)
}

pub fn Plan.save_quote(edit self, quote: Quote) {
  claim every it: Quote {
    @quotes.has(it) == (it == quote or (it.id != quote.id and (old @quotes).has(it)))
  }

  claim identical(self, Plan { ..old self, quotes: @quotes })

  match @quotes.find_where(saved => saved.id == quote.id) {
    some(position) => @quotes[position] = quote
    none => @quotes.push(quote)
  }
}

// The last quote stays, since nothing can be priced without one.
pub fn Plan.remove_quote(edit self, id: Int) {
  if @quotes.any(quote => quote.id != id) { @quotes.retain(quote => quote.id != id) }
}

pub fn Plan.cancellation(self, course_id: Int, date: time.Date) -> Cancellation? {
  claim every it: Cancellation {
    (result == it) == (@cancellations.has(it) and it.course_id == course_id and it.date == date)
  }

  @cancellations.first_where(it => it.course_id == course_id and it.date == date)
}

// Whether the meeting already has a record that was told no later than this one.
pub fn Plan.was_told_by(self, cancellation: Cancellation) -> Bool {
  claim result == any it in @cancellations {
    it.course_id == cancellation.course_id
      and it.date == cancellation.date
      and (it.told_on < cancellation.told_on
        or (it.told_on == cancellation.told_on
          and minute_of(it.told_at) <= minute_of(cancellation.told_at)))
  }

  saved = @cancellation(cancellation.course_id, cancellation.date) else return false
  saved.told() <= cancellation.told()
}

// If a meeting is canceled again, the earlier telling stands. Where that replaces a record that was
// in time, the day has been rebooked already, so the new record keeps its place in the order.
pub fn Plan.cancel(edit self, cancellation: Cancellation) {
  claim if (old self).was_told_by(cancellation) {
    identical(self, old self)
  } else {
    @cancellation(cancellation.course_id, cancellation.date) == cancellation
  }

  claim every it: Cancellation {
    if it.course_id != cancellation.course_id or it.date != cancellation.date {
      @cancellations.has(it) == (old @cancellations).has(it)
    }
  }

  claim @has_recorded(cancellation, old self)

  if @was_told_by(cancellation) { return }
  (course_id, date) = (cancellation.course_id, cancellation.date)
  if @cancellations.find_where(it => it.course_id == course_id and it.date == date) is some(place)
      and @is_in_time(@cancellations[place]) {
    @cancellations[place] = cancellation
  } else {
    @reinstate(course_id, date)
    @cancellations.push(cancellation)
  }
}

// This is the plan `before` with the cancellation saved, unless the agency had been told already.
// The other records are still in order.
pub spec fn Plan.has_recorded(self, cancellation: Cancellation, before: Plan) -> Bool {
  if before.was_told_by(cancellation) { return identical(self, before) }
  (course_id, date) = (cancellation.course_id, cancellation.date)
  records = if before.cancellation(course_id, date) is some(earlier)
      and before.is_due_in_time(earlier) {
    before.cancellations.map(it => if it == earlier { cancellation } else { it })
  } else {
    before.cancellations.filter(it => it.course_id != course_id or it.date != date) + [cancellation]
  }

  @cancellations == records and identical(self, Plan { ..before, cancellations: @cancellations })
}

// The two plans have the same cancellations, which may have been recorded in another order.
pub spec fn Plan.differs_only_in_order(self, other: Plan) -> Bool {
  identical(self, Plan { ..other, cancellations: @cancellations })
    and is_permutation(@cancellations, other.cancellations)
}

pub spec fn Plan.is_due_in_time(self, cancellation: Cancellation) -> Bool {
  @course(cancellation.course_id) is some(course)
    and cancellation.verdict_due(minute_of(course.start), @quote()) == :in_time
}

pub fn Plan.is_in_time(self, cancellation: Cancellation) -> Bool {
  claim result == @is_due_in_time(cancellation)

  course = @course(cancellation.course_id) else return false
  cancellation.verdict(minute_of(course.start), @quote()) == :in_time
}

pub fn Plan.reinstate(edit self, course_id: Int, date: time.Date) {
  claim every it: Cancellation {
    @cancellations.has(it)
      == ((old @cancellations).has(it) and (it.course_id, it.date) != (course_id, date))
  }

  claim identical(self, Plan { ..old self, cancellations: @cancellations })
  claim @cancellations
    == (old @cancellations).filter(it => it.course_id != course_id or it.date != date)

  @cancellations.retain(it => it.course_id != course_id or it.date != date)
}

pub fn Plan.without_cancellations(self) -> Plan {
  claim result.cancellations.is_empty()
  claim identical(result, Plan { ..self, cancellations: result.cancellations })

  Plan { ..self, cancellations: [] }
}

// How many class meetings the holiday takes out of the term.
pub fn Plan.meetings_skipped_by(self, holiday: Holiday) -> Int {
  @term.dates().filter(date => holiday.includes(date)).sum(date => @usual_meetings_on(date))
}

// How many classes would meet on the date if it weren't for holidays.
pub fn Plan.usual_meetings_on(self, date: time.Date) -> Int {
  without_holidays = Term { ..@term, holidays: [] }
  @courses.count(course => course.meets_on(date, without_holidays))
}

// A new term keeps the quotes and the walks, apart from the example's own. If that leaves no quote,
// it gets one set of rates, as something to edit.
pub fn Plan.for_new_term(self, term: Term) -> Plan {
  // No quote or walking time that the coordinator entered is lost.
  claim every quote in @quotes {
    result.quotes.has(quote) or (@is_example and example.has_quote(quote))
  }

  claim every walk in @campus.walks {
    result.campus.walks.has(walk) or (@is_example and example.has_walk(walk))
  }

  claim result.campus == Campus { ..@campus, walks: result.campus.walks }
  claim if result.quotes.has(@quote()) { result.quote() == @quote() }

  // Nothing else of the old term is left.
  claim result.term == term and not result.is_example
  claim result.courses.is_empty() and result.cancellations.is_empty() and result.invoices.is_empty()

  if not @is_example {
    return Plan { term, quotes: @quotes, quote_id: @quote_id, campus: @campus }
  }

  var quotes = @quotes.filter(quote => not example.has_quote(quote))
  if quotes.is_empty() { quotes.push(Quote { ..@quote(), agency: "Sample rates" }) }
  walks = @campus.walks.filter(walk => not example.has_walk(walk))
  Plan { term, quotes, quote_id: @quote().id, campus: Campus { ..@campus, walks } }
}
