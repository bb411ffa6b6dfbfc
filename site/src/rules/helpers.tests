// Short ways to write the values that the rules' tests share.
import time
import ./booking { Meeting }
import ./course { Course, Weekdays, minute_of }
import ./estimate { Estimate, Totals }
import ./example { example_plan }
import ./plan { Cancellation, Plan }
import ./quote { Quote, Rates }
import ./schedule { BookedDay, book_date }
import ./term { Day, Holiday, Term }

pub fn day(text: Str) -> Day { time.Date.parse(text) else panic("that isn't a date") }

pub fn at(text: Str) -> time.TimeOfDay {
  time.TimeOfDay.parse(text) else panic("that isn't a time")
}

// Four weeks, from a Monday to a Friday.
pub fn short_term() -> Term {
  Term { name: "Winter", first: day("2027-01-18"), last: day("2027-02-12") }
}

pub fn monday_class(id: Int, start: Str, end: Str) -> Course {
  Course {
    id,
    name: "Class {id}",
    building: "Hall",
    days: [:monday],
    start: at(start),
    end: at(end),
  }
}

// Interpreting is a dollar a minute, so that prices are easy to work out by hand.
pub fn plain_quote() -> Quote {
  Quote {
    id: 1,
    agency: "Plain",
    interpreting: Rates { hourly: 60, minimum: 120, pair_over: 60, travel_fee: 20 },
    captioning: Rates { hourly: 120, minimum: 60 },
  }
}

pub fn meeting(id: Int, start: Str, end: Str, building: Str = "Hall") -> Meeting {
  Meeting.of(Course { ..monday_class(id, start, end), building }, day("2027-01-25"), plain_quote())
}

// Three Mondays have one booking of 140 for two classes, and four Thursdays have one of 280 for a
// pair of interpreters. So January costs 700, and February 840.
pub fn small_plan() -> Plan {
  holiday = Holiday { name: "Founders' Day", first: day("2027-01-18") }
  var plan = Plan(Term { ..short_term(), holidays: [holiday] }, plain_quote())
  plan.add_or_update_course(Course { ..monday_class(1, "09:00", "09:50"), name: "Algebra" })
  plan.add_or_update_course(Course {
    ..monday_class(2, "10:00", "10:50"),
    name: "Botany",
    building: "Barn",
  })

  plan.add_or_update_course(Course {
    ..monday_class(3, "13:00", "14:15"),
    name: "Civics",
    days: [:thursday],
  })

  plan
}

// Algebra and Civics meet on January 25 and February 1, too far apart to share a booking. A meeting
// costs 182, or 162 if it's canceled late, so the term costs 728.
pub fn two_mondays() -> Plan {
  term = Term { name: "Winter", first: day("2027-01-25"), last: day("2027-02-05") }
  var plan = Plan(term, example_plan().quote())
  plan.add_or_update_course(Course { ..monday_class(1, "09:00", "09:50"), name: "Algebra" })
  plan.add_or_update_course(Course { ..monday_class(2, "14:00", "14:50"), name: "Civics" })
  plan
}

// Bridgeway Access, whose interpreting is 72 an hour, with 90 for evenings and 108 for weekends. A
// short class in business hours costs 182.
pub fn evening_quote() -> Quote {
  quote = example_plan().quote()
  Quote { ..quote, interpreting: Rates { ..quote.interpreting, evening: 90, weekend: 108 } }
}

// The quote, with 60 an hour for interpreting from four hours.
pub fn long_stay_quote(quote: Quote = example_plan().quote()) -> Quote {
  Quote {
    ..quote,
    interpreting: Rates { ..quote.interpreting, long_stay: 60, long_stay_from: 240 },
  }
}

pub fn clock(minute: Int) -> time.TimeOfDay {
  time.TimeOfDay.from_ms_since_midnight(minute * 60_000)
}

// From Monday, January 25 to Sunday. Each class has a name, a start and an end, and meets on
// Monday. Their ids count from 1.
pub fn one_week(classes: [(Str, Str, Str)], quote: Quote = evening_quote()) -> Plan {
  var plan = Plan(Term { name: "Week", first: day("2027-01-25"), last: day("2027-01-31") }, quote)
  for position, (name, start, end) in classes {
    plan.add_or_update_course(Course { ..monday_class(position + 1, start, end), name })
  }

  plan
}

pub fn night_class() -> Plan { one_week([("Algebra", "18:00", "18:50")]) }

// A class of 50 minutes begins at each of these times.
pub fn classes_at(starts: [Str], quote: Quote = long_stay_quote()) -> Plan {
  var plan = one_week([], quote: quote)
  for position, start in starts {
    end = clock(minute_of(at(start)) + 50)
    plan.add_or_update_course(Course { ..monday_class(position + 1, start, "23:59"), end })
  }

  plan
}

// One stay of 230 minutes, which is billed as 240.
pub fn full_morning(quote: Quote = long_stay_quote()) -> Plan {
  classes_at(["09:00", "10:00", "11:00", "12:00"], quote: quote)
}

pub fn canceled(course_id: Int, date: Str, told_on: Str, told_at: Str) -> Cancellation {
  Cancellation { course_id, date: day(date), told_on: day(told_on), told_at: at(told_at) }
}

// These two cancel a class on Monday, January 25.
pub fn in_time(course_id: Int) -> Cancellation {
  canceled(course_id, "2027-01-25", "2027-01-04", "08:00")
}

pub fn late(course_id: Int) -> Cancellation {
  canceled(course_id, "2027-01-25", "2027-01-25", "07:00")
}

// The plan once these have been recorded, in this order.
pub fn recording(take plan: Plan, cancellations: [Cancellation]) -> Plan {
  for cancellation in cancellations { plan.cancel(cancellation) }
  plan
}

pub fn totals(plan: Plan) -> Totals { Estimate.of(plan, plan.quote()).totals }

// Monday, January 25, under the quote in use.
pub fn booked_monday(plan: Plan) -> BookedDay { book_date(plan, plan.quote(), day("2027-01-25")) }

// Sixty classes over sixteen weeks, which is thirty on every weekday, with thirty cancellations.
pub fn crowded_plan() -> Plan {
  var plan = Plan(Term { ..short_term(), last: day("2027-05-07") }, plain_quote())
  for id in 0..60 {
    hour = 10 + id * 7 % 9
    end = if id % 5 == 0 { "{hour + 1}:15" } else { "{hour}:50" }
    days: Weekdays = if id % 2 == 0 {
      [:monday, :wednesday, :friday]
    } else {
      [:tuesday, :thursday]
    }

    course = Course { ..monday_class(id, "{hour}:00", end), building: "Hall {id % 7}", days }
    plan.add_or_update_course(course)
    if id < 30 {
      plan.cancel(canceled(id, "{course.dates(plan.term)[id]}", "2027-01-04", "09:00"))
    }
  }

  plan
}
