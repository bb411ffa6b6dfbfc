// A class, and the pattern by which it meets. The code says "course", since `class` is the name of
// an attribute in markup.
import json { Json }
import time
import ./term { Day, Name, Term }

pub table Service | label: Str     | person: Str {
  interpreting    | "Interpreting" | "interpreter"
  captioning      | "Captioning"   | "captioner"
}

pub table Weekday | short: Str {
  monday          | "Mon"
  tuesday         | "Tue"
  wednesday       | "Wed"
  thursday        | "Thu"
  friday          | "Fri"
  saturday        | "Sat"
  sunday          | "Sun"
}

// A time of day, in minutes since midnight.
pub type Minute = Int where 0 <= it < 24 * 60

pub type Weekdays = List<Weekday> where not it.is_empty(), "Choose at least one day."
pub type Rhythm = weekly | alternate_weeks

pub data Course is Json {
  key id: Int,
  name: Name,
  student: Text = "",
  service: Service = :interpreting,
  building: Name,
  days: Weekdays,
  start: time.TimeOfDay,
  end: time.TimeOfDay,
  rhythm: Rhythm = :weekly,
  // A class that runs for only part of the term has dates of its own.
  first: Day? = none,
  last: Day? = none,
  is_always_paired: Bool = false,
  needs_preparation: Bool = true,
}
  where minute_of(start) < minute_of(end), "The class has to end after it starts.",
    are_in_order(first, last), "The last date can't be before the first."

fn are_in_order(first: Day?, last: Day?) -> Bool {
  if first is some(from) and last is some(to) { from <= to } else { true }
}

pub fn minute_of(clock: time.TimeOfDay) -> Minute {
  claim result == clock.ms_since_midnight() / 60_000

  Int(clock.hour) * 60 + Int(clock.minute)
}

pub fn weekday_of(date: time.Date) -> Weekday {
  claim date.weekday() == match result {
    :monday => 1
    :tuesday => 2
    :wednesday => 3
    :thursday => 4
    :friday => 5
    :saturday => 6
    :sunday => 7
  }

  Weekday.all[date.weekday() - 1]
}

pub fn Course.minutes(self) -> Int { minute_of(@end) - minute_of(@start) }

// A class's times, its names, its pattern and its needs. The prover can follow a sort by a tuple.
pub type Details = ((Int, Int), (Str, Str, Str), (Int, Int, Int, Int), (Int, Bool, Bool))

// All that was entered for the class, to sort by. The id isn't here, since it's random.
pub fn Course.details(self) -> Details {
  days = Weekday.all.sum(day => if @days.has(day) { 1 << Int(day) } else { 0 })
  (
    (@start.ms_since_midnight(), @end.ms_since_midnight()),
    (@name, @student, @building),
    (days, Int(@rhythm), @first?.day_number() else 0, @last?.day_number() else 0),
    (Int(@service), @is_always_paired, @needs_preparation),
  )
}

// The date is one of the class's weekdays, within its dates and the term's, and not a holiday.
spec fn Course.could_meet_on(self, date: time.Date, term: Term) -> Bool {
  term.first <= date <= term.last
    and (@first else term.first) <= date <= (@last else term.last)
    and @days.has(weekday_of(date))
    and every off in term.holidays { date < off.first or date > (off.last else off.first) }
}

// The date is the first of the class's weekdays to come once its dates begin, holiday or not.
spec fn Course.opens_on(self, date: time.Date, term: Term) -> Bool {
  from = @first else term.first
  from <= date and @days.has(weekday_of(date)) and every earlier: time.Date {
    not (from <= earlier < date and @days.has(weekday_of(earlier)))
  }
}

pub fn Course.meets_on(self, date: time.Date, term: Term) -> Bool {
  // No class meets on a holiday or outside its dates, and a weekly one misses no other day.
  claim if result { @could_meet_on(date, term) }
  claim if @could_meet_on(date, term) and @rhythm == :weekly { result }

  // Any other meets in the week that it opens, and in every second week from then on.
  claim every opening: time.Date {
    if @could_meet_on(date, term) and @rhythm == :alternate_weeks and @opens_on(opening, term) {
      result == (time.days_between(opening.monday(), date.monday()) % 14 == 0)
    }
  }

  first = @first else term.first
  prove every opening: time.Date {
    if @opens_on(opening, term) {
      week_of(opening) == week_of(first) + if @meets_in_week_of(first) { 0 } else { 1 }
    }
  } by {
    opens_within_a_week(self, term, opening)
  }

  prove every later: time.Date {
    if first <= later { later.monday().day_number() == 7 * week_of(later) - 3 }
  } by {
    falls_in_its_week(later)
  }

  first <= date <= (@last else term.last)
    and @days.has(weekday_of(date))
    and term.has_classes_on(date)
    and (@rhythm == :weekly or @weeks_since_first_meeting(first, date) % 2 == 0)
}

// An every-other-week class is never booked two weeks running, and never left out for two.
pub proof fn weeks_alternate(course: Course, term: Term, date: time.Date, week_later: time.Date) {
  require course.rhythm == :alternate_weeks and time.days_between(date, week_later) == 7
  require course.could_meet_on(date, term) and course.could_meet_on(week_later, term)
  claim course.meets_on(date, term) != course.meets_on(week_later, term)

  falls_in_its_week(date)
  falls_in_its_week(week_later)
}

// A Tuesday class whose dates begin on a Wednesday first meets in the week after that.
fn Course.weeks_since_first_meeting(self, first: time.Date, date: time.Date) -> Int {
  claim if first.year > 0 and date.year > 0 {
    result == week_of(date) - week_of(first) - if @meets_in_week_of(first) { 0 } else { 1 }
  }

  proof falls_in_its_week(first)
  proof falls_in_its_week(date)
  weeks = time.days_between(first.monday(), date.monday()) / 7
  if @meets_in_week_of(first) { weeks } else { weeks - 1 }
}

fn Course.meets_in_week_of(self, first: time.Date) -> Bool {
  @days.any(day => Int(day) >= Int(weekday_of(first)))
}

pub fn Course.dates(self, term: Term) -> List<time.Date> {
  claim every date: time.Date { result.has(date) == @meets_on(date, term) }

  term.dates().filter(date => @meets_on(date, term))
}

// The class gains or loses a meeting on a date that's in both terms.
pub spec fn Course.is_moved(self, before: Term, after: Term) -> Bool {
  any date: time.Date {
    before.first <= date <= before.last
      and after.first <= date <= after.last
      and @meets_on(date, before) != @meets_on(date, after)
  }
}

pub fn Course.would_move(self, before: Term, after: Term) -> Bool {
  claim result == @is_moved(before, after)

  shared_dates = before.dates().filter(date => after.includes(date))
  shared_dates.any(date => @meets_on(date, before) != @meets_on(date, after))
}

// The term's dates can move only an every-other-week class that has no first date of its own.
pub proof fn a_first_date_keeps_a_class_in_its_weeks(course: Course, before: Term, after: Term) {
  require before.holidays == after.holidays
  claim if course.is_moved(before, after) {
    course.rhythm == :alternate_weeks and course.first is none
  }
}

// Weeks count from that of Monday, December 29, 1969, which is three days before day 0.
spec fn week_of(date: time.Date) -> Int {
  opaque
  (date.day_number() + 3).floor_div(7)
}

proof fn falls_in_its_week(date: time.Date) {
  claim date.day_number() == 7 * week_of(date) - 3 + Int(weekday_of(date))
  claim if date.year > 0 { date.monday().day_number() == 7 * week_of(date) - 3 }
}

// Each of the class's weekdays comes within seven days, and it can't open later than that.
proof fn opens_within_a_week(course: Course, term: Term, opening: time.Date) {
  require course.opens_on(opening, term)

  spec from = course.first else term.first
  claim week_of(opening) == week_of(from) + if course.meets_in_week_of(from) { 0 } else { 1 }

  start = Int(weekday_of(from))
  day = course.days.first_where(it => Int(it) >= start) else course.days[0]
  wait = if Int(day) >= start { Int(day) - start } else { Int(day) - start + 7 }
  next = time.Date.from_day_number(from.day_number() + wait)
  falls_in_its_week(from)
  time.epoch_day_is_monotonic(next, from)

  // `next` is one of the class's weekdays, so the class has opened by then.
  prove weekday_of(next) == day
}
