// Whether the agency was told of a cancellation soon enough.
import time
import ./course { Minute }
import ./quote { Quote }

const day = 24 * 60
const week = 7 * day
const working_week = 5 * day

// Day numbers count from January 1, 1970, which was a Thursday.
const days_after_monday = 3

// A time on the campus's clocks, in minutes since the start of Monday, December 29, 1969.
pub type Instant = Int where -10_000_000_000 <= it <= 10_000_000_000

pub table Verdict | label: Str {
  in_time         | "Canceled in time"
  late            | "Canceled late"
  no_show         | "No-show"
}

pub fn instant(date: time.Date, minute: Minute) -> Instant {
  // A day has 1,440 minutes, and the count begins as a week does.
  claim result == (date.day_number() + 3) * 1440 + minute
  claim result.floor_div(1440).floor_mod(7) + 1 == date.weekday()

  (date.day_number() + days_after_monday) * day + minute
}

pub fn date_and_minute(at: Instant) -> (time.Date, Minute) {
  claim instant(result.0, result.1) == at

  (time.Date.from_day_number(at.floor_div(day) - days_after_monday), at.floor_mod(day))
}

// Notice is measured by a clock that may stand still from Friday night to Monday morning.
fn notice_clock(at: Instant, quote: Quote) -> Int {
  if not quote.notice_skips_weekends { return at }
  at.floor_div(week) * working_week + min(at.floor_mod(week), working_week)
}

pub fn minutes_of_notice(told: Instant, start: Instant, quote: Quote) -> Int {
  claim if told <= start { 0 <= result <= start - told }
  claim if not quote.notice_skips_weekends { result == start - told }

  notice_clock(start, quote) - notice_clock(told, quote)
}

// Telling the agency a minute later loses a minute of notice, unless that's a weekend's minute and
// the agency doesn't count those.
pub proof fn each_minute_counts(
  told: Instant,
  a_minute_later: Instant,
  start: Instant,
  quote: Quote,
) {
  require a_minute_later == told + 1

  spec is_skipped = quote.notice_skips_weekends and told.floor_div(day).floor_mod(7) >= 5
  claim minutes_of_notice(told, start, quote) - minutes_of_notice(a_minute_later, start, quote)
    == if is_skipped { 0 } else { 1 }
}

// The last moment at which a class can be canceled for nothing.
pub fn deadline(start: Instant, quote: Quote) -> Instant {
  claim every told: Instant {
    (told <= result)
      == (told <= start and minutes_of_notice(told, start, quote) >= quote.notice_hours * 60)
  }

  latest = notice_clock(start, quote) - quote.notice_hours * 60
  if not quote.notice_skips_weekends { return latest }
  min(start, latest.floor_div(working_week) * week + latest.floor_mod(working_week))
}

pub fn judge(told: Instant, start: Instant, quote: Quote) -> Verdict {
  claim (result == :no_show) == (told > start)
  claim (result == :in_time)
    == (told <= start and minutes_of_notice(told, start, quote) >= quote.notice_hours * 60)

  if told > start { :no_show } else if told <= deadline(start, quote) { :in_time } else { :late }
}

// The notice rule, by the calendar alone. Both times are in minutes from the start of `told_on`.
pub spec fn verdict_due(told_on: time.Date, told: Int, start: Int, quote: Quote) -> Verdict {
  if told > start { return :no_show }
  notice = range_list(told, start).count(minute => counts_as_notice(told_on, minute, quote))
  if notice >= quote.notice_hours * 60 { :in_time } else { :late }
}

spec fn counts_as_notice(told_on: time.Date, minute: Int, quote: Quote) -> Bool {
  days_since_monday = (told_on.weekday() - 1 + minute.floor_div(1440)).floor_mod(7)
  not quote.notice_skips_weekends or days_since_monday < 5
}

// Judges word that came on `told_on` of a class on `date`.
pub fn judge_on(
  told_on: time.Date,
  told: Minute,
  date: time.Date,
  start: Minute,
  quote: Quote,
) -> Verdict {
  claim result == verdict_due(told_on, told, time.days_between(told_on, date) * 1440 + start, quote)

  (from, to) = (instant(told_on, told), instant(date, start))
  proof if from <= to { minutes_add_up(told_on, told, from, to, quote) }
  judge(from, to, quote)
}

proof fn minutes_add_up(
  told_on: time.Date,
  told: Minute,
  from: Instant,
  to: Instant,
  quote: Quote,
) {
  require from == instant(told_on, told) and from <= to
  claim minutes_of_notice(from, to, quote)
    == range_list(told, told + to - from).count(minute => counts_as_notice(told_on, minute, quote))
  decreases to - from

  if from < to {
    minutes_add_up(told_on, told, from, to - 1, quote)
    each_minute_counts(to - 1, to, to, quote)
    prove counts_as_notice(told_on, told + to - from - 1, quote)
      == (not quote.notice_skips_weekends or (to - 1).floor_div(day).floor_mod(7) < 5)
  }
}

// The verdict on each of a day's canceled classes, by the class's id. They're in the order that
// they were recorded.
pub type Verdicts = Map<Int, Verdict>
