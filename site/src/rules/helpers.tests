// Short ways to write the values that the rules' tests share.
import time
import ./course { Course }
import ./term { Day, Term }

pub fn day(text: Str) -> Day { time.Date.parse(text) else panic("that isn't a date") }

pub fn at(text: Str) -> time.TimeOfDay {
  time.TimeOfDay.parse(text) else panic("that isn't a time")
}

// Four weeks, from a Monday to a Friday.
pub fn short_term() -> Term {
  Term { name: "Winter", first: day("2027-01-18"), last: day("2027-02-12") }
}

pub fn monday_class(id: Int, start: Str, end: Str) -> Course {
  Course {
    id,
    name: "Class {id}",
    building: "Hall",
    days: [:monday],
    start: at(start),
    end: at(end),
  }
}
