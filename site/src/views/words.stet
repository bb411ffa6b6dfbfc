// How the page writes amounts, times and dates, and the phrases that several views share.
import locale
import time
import ../rules/booking { team_size }
import ../rules/course { Course, Minute, Service, minute_of }
import ../rules/money { Money }
import ../rules/plan { Cancellation }
import ../rules/quote { Quote }

pub fn dollars(amount: Money) -> Text { locale.money(amount, "USD") }

// Invoices count in decimal hours, as in 2.25.
pub fn hours(minutes: Int) -> Text { locale.number(F64(minutes) / 60.0, max_decimals: 2) }

pub fn length(minutes: Int) -> Text {
  match (minutes / 60, minutes % 60) {
    (0, rest) => "{rest} min"
    (whole, 0) => "{whole} h"
    (whole, rest) => "{whole} h {rest} min"
  }
}

expect [0, 50, 120, 135].map(minutes => length(minutes)) == ["0 min", "50 min", "2 h", "2 h 15 min"]

pub fn clock(minute: Minute) -> Text {
  locale.time(time.TimeOfDay.from_ms_since_midnight(minute * 60_000))
}

pub fn times(start: Minute, end: Minute) -> Text { "{clock(start)} – {clock(end)}" }

pub fn short_day(date: time.Date) -> Text {
  "{locale.date(date, :short_weekday)}, {locale.date(date, :month_and_day)}"
}

pub fn dates(first: time.Date, last: time.Date) -> Text {
  if first == last { short_day(first) } else { "{short_day(first)} – {short_day(last)}" }
}

pub fn team(people: Int, service: Service) -> Text {
  people.with_noun(service.person, "{service.person}s")
}

pub fn staffing(course: Course, quote: Quote) -> Text {
  team(team_size(course, quote), course.service)
}

pub fn agency_told(cancellation: Cancellation) -> Text {
  "Agency told {short_day(cancellation.told_on)}, {clock(minute_of(cancellation.told_at))}"
}
