// The made-up term that a first visit shows.
import time
import ./campus { Place, Walk }
import ./course { Course, Weekdays }
import ./plan { Cancellation, Plan }
import ./quote { Quote, Rates }
import ./term { Day, Holiday, Name, Term }

pub fn example_plan() -> Plan {
  var plan = Plan(spring_term(), bridgeway())
  plan.is_example = true
  plan.save_quote(open_hands())
  for course in classes() {
    plan.add_or_update_course(course) catch _ { panic("nothing has been canceled yet") }
  }

  plan.campus.walks.push(long_walk())
  plan.cancel(Cancellation {
    course_id: 4,
    date: on(1, 28),
    told_on: on(1, 22),
    told_at: at(14, 0),
  })

  plan.cancel(Cancellation { course_id: 3, date: on(2, 8), told_on: on(2, 5), told_at: at(16, 30) })
  plan
}

// Whether this is one of the example's own quotes, with nothing changed.
pub fn has_quote(quote: Quote) -> Bool { quote == bridgeway() or quote == open_hands() }

pub fn has_walk(walk: Walk) -> Bool { walk == long_walk() }

fn long_walk() -> Walk {
  Walk { from: Place("Science Center"), to: Place("Arts Annex"), minutes: 20 }
}

fn spring_term() -> Term {
  Term {
    name: "Spring 2027",
    first: on(1, 11),
    last: on(4, 30),
    holidays: [
      Holiday { name: "Martin Luther King Jr. Day", first: on(1, 18) },
      Holiday { name: "Presidents' Day", first: on(2, 15) },
      Holiday { name: "Spring break", first: on(3, 8), last: on(3, 12) },
    ],
  }
}

fn bridgeway() -> Quote {
  Quote {
    id: 1,
    agency: "Bridgeway Access",
    interpreting: Rates {
      hourly: 72,
      minimum: 120,
      pair_over: 60,
      preparation: 15,
      travel_fee: 20,
    },
    captioning: Rates { hourly: 110, minimum: 90, preparation: 15, travel_fee: 20 },
  }
}

fn open_hands() -> Quote {
  Quote {
    id: 2,
    agency: "Open Hands",
    interpreting: Rates {
      hourly: 64,
      minimum: 120,
      pair_over: 60,
      preparation: 15,
      travel_time: 30,
    },
    captioning: Rates { hourly: 98, minimum: 120, travel_time: 30 },
    step: 30,
    allows_joining: false,
    notice_hours: 24,
    notice_skips_weekends: false,
    late_percent: 50,
  }
}

fn classes() -> List<Course> {
  (maya, theo) = ("Maya", "Theo")
  three_days: Weekdays = [:monday, :wednesday, :friday]
  two_days: Weekdays = [:tuesday, :thursday]
  [
    weekly(1, "Biology 101", maya, "Science Center", three_days, at(9, 0), at(9, 50)),
    weekly(2, "Statistics 210", maya, "Library Hall", three_days, at(10, 0), at(10, 50)),
    weekly(3, "Writing seminar", maya, "Old Main", [:monday, :wednesday], at(13, 0), at(13, 50)),
    weekly(4, "World History", maya, "Old Main", two_days, at(9, 30), at(10, 45)),
    Course {
      ..weekly(5, "Biology lab", maya, "Science Center", [:friday], at(11, 30), at(14, 0)),
      rhythm: :alternate_weeks,
    },
    Course {
      ..weekly(6, "Physics 120", theo, "Science Center", two_days, at(12, 0), at(13, 15)),
      service: :captioning,
    },
    Course {
      ..weekly(7, "Film Studies", theo, "Arts Annex", two_days, at(13, 30), at(14, 20)),
      service: :captioning,
    },
  ]
}

fn weekly(
  id: Int,
  name: Name,
  student: Str,
  building: Name,
  days: Weekdays,
  start: time.TimeOfDay,
  end: time.TimeOfDay,
) -> Course {
  Course { id, name, student, building, days, start, end }
}

fn on(month: Int, day: Int) -> Day {
  time.Date.of(2027, month, day) else panic("that isn't a date")
}

fn at(hour: Int, minute: Int) -> time.TimeOfDay {
  time.TimeOfDay.of(hour, minute, 0) else panic("that isn't a time")
}
