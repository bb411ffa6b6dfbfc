// A class, and the pattern by which it meets. The code says "course", since `class` is the name of
// an attribute in markup.
import json { Json }
import time
import ./term { Day, Name, Term }

pub table Service | label: Str     | person: Str {
  interpreting    | "Interpreting" | "interpreter"
  captioning      | "Captioning"   | "captioner"
}

pub table Weekday | short: Str {
  monday          | "Mon"
  tuesday         | "Tue"
  wednesday       | "Wed"
  thursday        | "Thu"
  friday          | "Fri"
  saturday        | "Sat"
  sunday          | "Sun"
}

// A time of day, in minutes since midnight.
pub type Minute = Int where 0 <= it < 24 * 60

pub type Weekdays = List<Weekday> where not it.is_empty(), "Choose at least one day."
pub type Rhythm = weekly | alternate_weeks

pub data Course is Json {
  key id: Int,
  name: Name,
  student: Text = "",
  service: Service = :interpreting,
  building: Name,
  days: Weekdays,
  start: time.TimeOfDay,
  end: time.TimeOfDay,
  rhythm: Rhythm = :weekly,
  // A class that runs for only part of the term has dates of its own.
  first: Day? = none,
  last: Day? = none,
  is_always_paired: Bool = false,
  needs_preparation: Bool = true,
}
  where minute_of(start) < minute_of(end), "The class has to end after it starts.",
    are_in_order(first, last), "The last date can't be before the first."

fn are_in_order(first: Day?, last: Day?) -> Bool {
  if first is some(from) and last is some(to) { from <= to } else { true }
}

pub fn minute_of(clock: time.TimeOfDay) -> Minute {
  claim result == clock.ms_since_midnight() / 60_000

  Int(clock.hour) * 60 + Int(clock.minute)
}

pub fn weekday_of(date: time.Date) -> Weekday { Weekday.all[date.weekday() - 1] }

pub fn Course.minutes(self) -> Int { minute_of(@end) - minute_of(@start) }

pub fn Course.meets_on(self, date: time.Date, term: Term) -> Bool {
  spec is_class_day = term.first <= date <= term.last
    and (@first else term.first) <= date <= (@last else term.last)
    and @days.has(weekday_of(date))
    and every off in term.holidays { date < off.first or date > (off.last else off.first) }

  // No class meets on a holiday or outside its dates, and a weekly one misses no other day.
  claim if result { is_class_day }
  claim if is_class_day and @rhythm == :weekly { result }

  first = @first else term.first
  first <= date <= (@last else term.last)
    and @days.has(weekday_of(date))
    and term.has_classes_on(date)
    and (@rhythm == :weekly or @weeks_since_first_meeting(first, date) % 2 == 0)
}

// A Tuesday class whose dates begin on a Wednesday first meets in the week after that.
fn Course.weeks_since_first_meeting(self, first: time.Date, date: time.Date) -> Int {
  weeks = time.days_between(first.monday(), date.monday()) / 7
  meets_at_once = @days.any(day => Int(day) >= Int(weekday_of(first)))
  if meets_at_once { weeks } else { weeks - 1 }
}

pub fn Course.dates(self, term: Term) -> List<time.Date> {
  term.dates().filter(date => @meets_on(date, term))
}
