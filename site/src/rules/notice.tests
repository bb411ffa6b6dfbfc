import ./course { minute_of }
import ./helpers { plain_quote }

fn on(date: Str, clock: Str) -> Instant { instant(helpers.day(date), minute_of(helpers.at(clock))) }

fn monday_morning() -> Instant { on("2027-01-25", "09:00") }

test "exactly enough notice is in time, and a minute less is late" {
  quote = Quote { ..plain_quote(), notice_skips_weekends: false }
  expect judge(on("2027-01-23", "09:00"), monday_morning(), quote) == :in_time
  expect judge(on("2027-01-23", "09:01"), monday_morning(), quote) == :late
}

test "48 hours before a Monday is a Thursday, if weekends don't count" {
  expect judge(on("2027-01-21", "09:00"), monday_morning(), plain_quote()) == :in_time
  expect judge(on("2027-01-21", "09:01"), monday_morning(), plain_quote()) == :late
  expect date_and_minute(deadline(monday_morning(), plain_quote()))
    == (helpers.day("2027-01-21"), 540)
}

test "a weekend class's notice runs out as Friday ends" {
  expect deadline(on("2027-01-24", "14:00"), plain_quote()) == on("2027-01-21", "00:00")
}

test "word that comes after the class has begun is a no-show, even if no notice is needed" {
  quote = Quote { ..plain_quote(), notice_hours: 0 }
  expect judge(monday_morning(), monday_morning(), quote) == :in_time
  expect judge(monday_morning() + 1, monday_morning(), quote) == :no_show
}
