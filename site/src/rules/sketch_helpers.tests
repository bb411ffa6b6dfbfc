// What the tests with generated inputs share. A sketch is a few small numbers that stand for a
// quote's terms or for a whole plan.
import time
import ./course { Course, Weekday, Weekdays }
import ./helpers { clock, day }
import ./money { Money }
import ./plan { Cancellation, Plan }
import ./quote { BusinessHours, Crossing, Quote, Rates }
import ./term { Day, Holiday, Term }

pub type Upto2 = Int where 0 <= it <= 2
pub type Upto3 = Int where 0 <= it <= 3
pub type Upto4 = Int where 0 <= it <= 4
pub type Upto7 = Int where 0 <= it <= 7
pub type Upto11 = Int where 0 <= it <= 11
pub type Upto13 = Int where 0 <= it <= 13
pub type Upto15 = Int where 0 <= it <= 15
pub type Upto23 = Int where 0 <= it <= 23

// Evening and weekend terms in a few small numbers. Business hours begin from 8:00 to 11:00 and
// last from half an hour to six, so that generated classes are often on either side of them.
pub data ExtraSketch {
  evening: Upto3,
  weekend: Upto3?,
  opening: Upto3,
  length: Upto11,
  crossing: Crossing,
}

pub fn with_extra(take quote: Quote, sketch: ExtraSketch) -> Quote {
  start = (8 + sketch.opening) * 60
  Quote {
    ..quote,
    interpreting: rates_with_extra(quote.interpreting, sketch),
    captioning: rates_with_extra(quote.captioning, sketch),
    business_hours: BusinessHours {
      start: clock(start),
      end: clock(start + 30 + sketch.length * 30),
    },
    crossing: sketch.crossing,
  }
}

// The odd cents have to be rounded.
fn rates_with_extra(rates: Rates, sketch: ExtraSketch) -> Rates {
  evening = rates.hourly + Money.units(1801 + 3001 * sketch.evening)
  Rates {
    ..rates,
    evening,
    weekend: sketch.weekend.map(it => rates.hourly + Money.units(2503 * it)),
  }
}

// Long-stay terms in a few small numbers. The length is at most three hours past the minimum, and
// the rate runs from the ordinary one down to less than half of it, with odd cents.
pub data LongStaySketch { discount: Upto3, length: Upto11 }

pub fn with_long_stay(take quote: Quote, sketch: LongStaySketch) -> Quote {
  Quote {
    ..quote,
    interpreting: rates_with_long_stay(quote.interpreting, sketch),
    captioning: rates_with_long_stay(quote.captioning, sketch),
  }
}

fn rates_with_long_stay(rates: Rates, sketch: LongStaySketch) -> Rates {
  Rates {
    ..rates,
    long_stay: rates.hourly - Money.units(1201 * sketch.discount),
    long_stay_from: rates.minimum + (sketch.length + 1) * 15,
  }
}

// These use a few small numbers, so that classes are often neighbors and cancellations often hit.
type ClassSketch {
  slot: Upto7,
  length: Upto3,
  building: Upto3,
  weekday: Upto3,
  is_captioned: Bool,
  alternates: Bool,
}

type CancelSketch { class: Upto3, meeting: Upto3, days_before: Upto3, hour: Upto23 }

pub type TermSketch {
  start: Upto23,
  holiday: Upto23,
  classes: [ClassSketch; 4],
  cancels: [CancelSketch; 5],
}

pub fn after(date: time.Date, days: Int) -> Day {
  date.plus_days(days) else panic("that's too far")
}

fn sketched_class(id: Int, sketch: ClassSketch) -> Course {
  start = 9 * 60 + sketch.slot * 35
  days: Weekdays = [:monday, Weekday.all[sketch.weekday * 2]]
  Course {
    id,
    name: "Class {id}",
    building: "Building {sketch.building}",
    days,
    start: clock(start),
    end: clock(start + 25 + sketch.length * 20),
    service: if sketch.is_captioned { :captioning } else { :interpreting },
    rhythm: if sketch.alternates { :alternate_weeks } else { :weekly },
  }
}

// Twenty-five days, which run over New Year.
pub fn sketched_plan(sketch: TermSketch, quote: Quote) -> Plan {
  first = after(day("2026-12-08"), sketch.start)
  holiday = Holiday { name: "Holiday", first: after(first, sketch.holiday) }
  var plan = Plan(Term { name: "Term", first, last: after(first, 24), holidays: [holiday] }, quote)
  for id, class in sketch.classes { plan.add_or_update_course(sketched_class(id, class)) }
  for cancel in sketch.cancels {
    date = plan.courses[cancel.class].dates(plan.term).get(cancel.meeting) else continue
    plan.cancel(Cancellation {
      course_id: cancel.class,
      date,
      told_on: after(date, -2 * cancel.days_before),
      told_at: clock(cancel.hour * 60),
    })
  }

  plan
}
