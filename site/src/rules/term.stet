// The term's calendar: when it runs, and the days on which no class meets.
import json { Json }
import time

// The range catches a year that was typed as 27, which a date field takes literally.
pub type Day = time.Date where 2000 <= it.year <= 2099, "Enter a year from 2000 to 2099."

pub type Name = Text where not it.is_blank(), "Enter a name."

// A day or a run of days with no classes. It has no `last` if it's a single day.
pub data Holiday is Json { name: Name, first: Day, last: Day? = none }
  where first <= (last else first), "A break can't end before it begins."

pub data Term is Json { name: Name, first: Day, last: Day, holidays: List<Holiday> = [] }
  where first <= last, "The term can't end before it begins.",
    time.days_between(first, last) <= 366, "A term can't be longer than a year."

pub fn Holiday.includes(self, date: time.Date) -> Bool { @first <= date <= (@last else @first) }

pub fn Term.includes(self, date: time.Date) -> Bool { @first <= date <= @last }

pub fn Term.dates(self) -> List<time.Date> {
  // Every day of the term comes once, in order.
  claim every date: time.Date { result.has(date) == (@first <= date <= @last) }
  claim every i, date in result { time.days_between(@first, date) == i }

  @first.through(@last)
}

pub fn Term.months(self) -> List<time.YearMonth> {
  claim result.size == @first.year_month().months_until(@last.year_month()) + 1
  claim every i, month in result { @first.year_month().months_until(month) == i }

  @first.year_month().through(@last.year_month())
}

pub fn Term.holiday_on(self, date: time.Date) -> Holiday? {
  @holidays.first_where(holiday => holiday.includes(date))
}

pub fn Term.has_classes_on(self, date: time.Date) -> Bool {
  @includes(date) and not @holidays.any(holiday => holiday.includes(date))
}

pub fn Term.add_holiday(edit self, holiday: Holiday) {
  claim every it: Holiday {
    @holidays.has(it) == (it == holiday or (old @holidays).has(it))
  }

  if not @holidays.has(holiday) { @holidays.push(holiday) }
  @holidays.sort_by(it => it.first)
}
