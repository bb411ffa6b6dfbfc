// Which tab is showing, and which day is open over it.
import time

pub table Tab   | label: Str {
  estimate      | "Estimate"
  weeks         | "Week by week"
  classes       | "Classes"
  quotes        | "Agency terms"
  calendar      | "Calendar"
  cancellations | "Cancellations"
}

pub var tab = Tab.estimate
pub var opened_date: time.Date? = none

pub fn go_to(chosen: Tab) { @tab = chosen }

pub fn open_date(date: time.Date?) { @opened_date = date }
