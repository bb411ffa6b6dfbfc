import time
import ./course { Weekday, Weekdays }
import ./helpers { at, canceled, day, monday_class, plain_quote, short_term, two_mondays }
import ./plan { Refusal }
import ./schedule { book_term }
import ./sketch_helpers { Upto13, Upto2 }
import ./term { Day, Holiday, Term }

fn snow_day() -> Holiday { Holiday { name: "Snow", first: day("2027-02-01") } }

fn algebra_still_billed(agency: Text? = none) -> Refusal {
  :still_billed(Loss { name: "Algebra", date: day("2027-02-01"), more: 0, agency })
}

fn refusal_of(take plan: Plan, change: fn(edit Plan) fails Refusal) -> Refusal? {
  change(edit plan) catch refusal { return refusal }
  none
}

fn with_algebra_late() -> Plan {
  var plan = two_mondays()
  plan.cancel(canceled(1, "2027-02-01", "2027-02-01", "07:00"))
  plan
}

test "any quote can make a cancellation late, and it's named if the one in use doesn't" {
  var plan = with_algebra_late()
  plan.save_quote(Quote { ..plain_quote(), id: 2, notice_hours: 2 })
  expect refusal_of(plan, it => it.add_holiday(snow_day())) == algebra_still_billed()
  plan.quote_id = 2
  expect refusal_of(plan, it => it.add_holiday(snow_day()))
    == algebra_still_billed(agency: "Bridgeway Access")
  plan.remove_quote(1)
  expect refusal_of(plan, it => it.add_holiday(snow_day())) is none
}

test "a term that starts a week sooner would move an every-other-week class off its date" {
  var plan = with_algebra_late()
  plan.set_term(Term { ..plan.term, first: day("2027-01-18") })
  plan.add_or_update_course(Course { ..plan.courses[0], rhythm: :alternate_weeks })
  sooner = Term { ..plan.term, first: day("2027-01-11") }
  expect plan.set_term(sooner) fails :would_move(["Algebra"])
}

test "a class's times can change, but new ones that would be in time don't let it move days" {
  var plan = with_algebra_late()
  plan.save_quote(Quote { ..plan.quote(), notice_hours: 4 })
  evening = Course { ..plan.courses[0], start: at("18:00"), end: at("18:50") }
  expect refusal_of(plan, it => it.add_or_update_course(evening)) is none
  expect refusal_of(plan, it => it.add_or_update_course(Course { ..evening, days: [:tuesday] }))
    == algebra_still_billed()
}

type Pattern { weekday: Upto2, alternates: Bool, skips_first: Upto2, skips_last: Upto2 }

type Change =
  | holiday(first: Upto13, more_days: Upto13)
  | term(starts_later: Upto13, ends_sooner: Upto13)
  | pattern(id: Upto2, Pattern)

// Days count from the term's first, January 18. It has 26.
fn nth(days: Int) -> Day {
  day("2027-01-18").plus_days(days) else panic("that's too far")
}

// The classes with higher ids come earlier in the day.
fn class_of(id: Upto2, pattern: Pattern) -> Course {
  days: Weekdays = [Weekday.all[pattern.weekday], :thursday]
  Course {
    ..monday_class(id, "{14 - 2 * id}:00", "{14 - 2 * id}:50"),
    days,
    rhythm: if pattern.alternates { :alternate_weeks } else { :weekly },
    first: if pattern.skips_first == 0 { none } else { nth(pattern.skips_first * 5) },
    last: nth(25 - pattern.skips_last * 6),
  }
}

// The cancellations come last, so nothing here can be refused.
fn plan_of(
  term: Term,
  courses: [Course],
  records: [Cancellation],
  quotes: [Quote],
  in_use: Int,
) -> Plan {
  var plan = Plan(term, quotes[0])
  for quote in quotes { plan.save_quote(quote) }
  plan.quote_id = in_use
  for course in courses { plan.add_or_update_course(course) }
  for record in records { plan.cancel(record) }
  plan
}

// The meetings that some quote's estimate has as late or as no-shows, from the earliest on. Each
// has the first such agency, unless the quote in use is one.
fn billed_in_estimates(plan: Plan) -> List<(Text, time.Date, Text?)> {
  estimates = plan.quotes.map(quote => book_term(plan, quote))
  var billed = List<(Text, time.Date, Text?)>()
  for position, booked in estimates[0] {
    for meeting in booked.meetings {
      billing = plan.quotes.filter(quote => {
        estimates[quote.id][position].verdicts.get(meeting.course_id) is some(:late | :no_show)
      })

      first = billing.first() else continue
      billed.push(
        (meeting.name, booked.date, if billing.has(plan.quote()) { none } else { first.agency })
      )
    }
  }

  billed
}

// The classes that the two estimates don't have on just the same of the dates that they share.
fn moved_in_estimate(before: Plan, after: Plan) -> List<Text> {
  (was, now) = (book_term(before, before.quote()), book_term(after, after.quote()))
  moved = before.courses.filter(course => was.any(one => now.any(other => {
    one.date == other.date
      and one.meetings.any(it => it.course_id == course.id)
        != other.meetings.any(it => it.course_id == course.id)
  })))

  moved.map(course => course.name)
}

test "a change is refused just when any quote would lose a late fee, or new dates move a class" (
  patterns: [Pattern; 3],
  cancels: [(Upto2, Upto2, Upto2); 8],
  changes: [Change; 3],
  notices: [Upto2; 3],
  in_use: Upto2,
) {
  quotes = List.filled_by(3, id => {
    Quote { ..plain_quote(), id, agency: "Agency {id}", notice_hours: [48, 1, 96][notices[id]] }
  })

  // Each is for a Thursday, and is told that day at 11:00, or two or four days before.
  records = cancels.map(((id, week, notice)) => {
    Cancellation {
      course_id: id,
      date: nth(3 + 7 * week),
      told_on: nth(3 + 7 * week - 2 * notice),
      told_at: at("11:00"),
    }
  })

  var plan = plan_of(
    short_term(),
    List.filled_by(3, id => class_of(id, patterns[id])),
    records,
    quotes,
    in_use,
  )
  for change in changes {
    before = copy plan
    var term = copy plan.term, courses = copy plan.courses, refusal: Refusal? = none
    {
      match change {
        :holiday(first, more_days) => {
          holiday = Holiday { name: "Break", first: nth(first), last: nth(first + more_days) }
          term.add_holiday(holiday)
          plan.add_holiday(holiday)
        }
        :term(starts_later, ends_sooner) => {
          term = Term { ..term, first: nth(starts_later - 7), last: nth(25 - ends_sooner) }
          plan.set_term(term)
        }
        :pattern(id, pattern) => {
          courses[id] = class_of(id, pattern)
          plan.add_or_update_course(courses[id])
        }
      }
    } catch refused {
      refusal = refused
    }

    wanted = plan_of(term, courses, records, quotes, in_use)
    kept = billed_in_estimates(wanted)
    lost = billed_in_estimates(before).filter(meeting => not kept.has(meeting))
    moved = if change is :term(_, _) { moved_in_estimate(before, wanted) } else { [] }
    if not moved.is_empty() {
      expect refusal == Refusal.would_move(moved) and plan == before
    } else if lost.first() is some((name, date, agency)) {
      expect refusal == Refusal.still_billed(Loss { name, date, more: lost.size - 1, agency })
        and plan == before
    } else {
      expect refusal is none and plan == wanted
    }
  }
}
