// Short ways to write the values that the rules' tests share.
import time
import ./booking { Meeting }
import ./course { Course }
import ./quote { Quote, Rates }
import ./term { Day, Term }

pub fn day(text: Str) -> Day { time.Date.parse(text) else panic("that isn't a date") }

pub fn at(text: Str) -> time.TimeOfDay {
  time.TimeOfDay.parse(text) else panic("that isn't a time")
}

// Four weeks, from a Monday to a Friday.
pub fn short_term() -> Term {
  Term { name: "Winter", first: day("2027-01-18"), last: day("2027-02-12") }
}

pub fn monday_class(id: Int, start: Str, end: Str) -> Course {
  Course {
    id,
    name: "Class {id}",
    building: "Hall",
    days: [:monday],
    start: at(start),
    end: at(end),
  }
}

// Interpreting is a dollar a minute, so that prices are easy to work out by hand.
pub fn plain_quote() -> Quote {
  Quote {
    id: 1,
    agency: "Plain",
    interpreting: Rates { hourly: 60, minimum: 120, pair_over: 60, travel_fee: 20 },
    captioning: Rates { hourly: 120, minimum: 60 },
  }
}

pub fn meeting(id: Int, start: Str, end: Str, building: Str = "Hall") -> Meeting {
  Meeting.of(Course { ..monday_class(id, start, end), building }, plain_quote())
}
