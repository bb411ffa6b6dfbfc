// Changes to the timetable that would take away a meeting that the agency still bills for.
import test_tabs { BrowserTab, css, open_tab, role }
import ../rules/example { example_plan }
import ../rules/helpers { canceled, two_mondays }
import ../rules/plan { Plan }
import ./page_helpers { cancel_algebra, open_at, open_file, refusals, term_total }

with test_tabs

const algebra_alone = "Nothing was saved. This would take away Algebra on Mon, Feb 1. The agency still bills for it, as a late cancellation or a no-show. Reinstating it on the Cancellations tab would allow the change."
const algebra_and_one_more = "Nothing was saved. This would take away Algebra on Mon, Feb 1 and 1 more meeting. The agency still bills for these, as late cancellations or no-shows. Reinstating them on the Cancellations tab would allow the change."

// These classes are canceled on February 1, and the agency was told that day.
fn canceled_on_the_day(ids: [Int], told_at: Str) -> Plan {
  var plan = two_mondays()
  for id in ids {
    plan.cancel(canceled(id, "2027-02-01", "2027-02-01", told_at))
  }

  plan
}

fn add_holiday(tab: BrowserTab, first: Str, last: Str = "") {
  tab.type("Name", "Snow")
  tab.type("Date", first)
  tab.type("Until (optional)", last)
  tab.click("Add to the calendar")
}

test "a holiday or a break can't take away late cancellations" {
  (first, last) = each(("2027-02-01", ""), ("2027-01-29", "2027-02-02"))
  tab = open_at("Calendar", canceled_on_the_day([2, 1], "07:00"))
  add_holiday(tab, first, last: last)
  expect term_total(tab) == "$688.00" and tab.is_disabled("Undo")
  expect refusals(tab) == [algebra_and_one_more]
  expect ["Name", "Date", "Until (optional)"].map(it => tab.value(it)) == ["Snow", first, last]

  add_holiday(tab, "2027-01-25")
  expect term_total(tab) == "$324.00" and refusals(tab) == [] and tab.value("Name") == ""
}

test "a class can't end before its late cancellation" {
  tab = open_at("Classes", canceled_on_the_day([1], "07:00"))
  tab.click("Edit Algebra")
  tab.type("Last date (optional)", "2027-01-29")
  tab.click("Save class")
  expect term_total(tab) == "$708.00" and refusals(tab) == [algebra_alone]
  expect tab.value("Last date (optional)") == "2027-01-29"

  tab.type("Last date (optional)", "2027-02-01")
  tab.click("Save class")
  expect term_total(tab) == "$708.00" and tab.is_visible("until Feb 1, 2027")
  tab.click("Edit Civics")
  tab.type("Last date (optional)", "2027-01-29")
  tab.click("Save class")
  expect term_total(tab) == "$526.00"
}

test "a class's weekdays and weekly pattern can't leave out its late cancellation" {
  tab = open_at("Classes", canceled_on_the_day([1], "07:00"))
  tab.click("Edit Algebra")
  moves = each(true, false)
  if moves {
    tab.click("Tue")
    tab.click("Mon")
  } else {
    tab.type("Repeats", "Every other week")
  }

  tab.click("Save class")
  expect term_total(tab) == "$708.00" and refusals(tab) == [algebra_alone]
  expect tab.is_checked("Tue") == moves
  tab.click("Discard")
  expect tab.is_disabled("Undo") and not tab.is_visible(algebra_alone)
}

test "the term can't end before a late cancellation" {
  tab = open_at("Calendar", canceled_on_the_day([1], "07:00"))
  tab.click("Change name or dates")
  tab.type("Last day", "2027-01-29")
  tab.click("Save term")
  expect term_total(tab) == "$708.00" and refusals(tab) == [algebra_alone]
  expect tab.value("Last day") == "2027-01-29"

  tab.type("Last day", "2027-02-01")
  tab.click("Save term")
  expect tab.count(css("dialog")) == 0 and tab.is_visible("Saved Winter.")
  expect tab.is_visible("Mon, Jan 25 – Mon, Feb 1. Classes meet on 2 days.")
}

test "a no-show blocks a holiday, and a timely cancellation doesn't" {
  tab = open_at("Calendar", canceled_on_the_day([1], "09:30"))
  add_holiday(tab, "2027-02-01")
  expect term_total(tab) == "$728.00" and refusals(tab) == [algebra_alone]

  tab.click(role(:tab, "Cancellations"))
  tab.click("Reinstate Algebra on Mon, Feb 1")
  cancel_algebra(tab, "2027-01-04", "08:00")
  tab.click(role(:tab, "Calendar"))
  add_holiday(tab, "2027-02-01")
  expect term_total(tab) == "$364.00" and refusals(tab) == []
}

// The page saved this before it refused such a holiday.
const saved_with_snow_day = """
  \{"term":\{"name":"Winter","first":"2027-01-25","last":"2027-02-05",
    "holidays":[\{"name":"Snow","first":"2027-02-01"}]},
  "quotes":[\{"id":1,"agency":"Bridgeway Access",
    "interpreting":\{"hourly":72.00,"minimum":120,"pair_over":60,"preparation":15,"travel_time":0,"travel_fee":20.00},
    "captioning":\{"hourly":110.00,"minimum":90,"preparation":15,"travel_time":0,"travel_fee":20.00},
    "step":15,"allows_joining":true,"longest_wait":60,"notice_hours":48,"notice_skips_weekends":true,"late_percent":100}],
  "quote_id":1,
  "courses":[
    \{"id":1,"name":"Algebra","student":"","service":"interpreting","building":"Hall","days":["monday"],
      "start":"09:00:00","end":"09:50:00","rhythm":"weekly","is_always_paired":false,"needs_preparation":true},
    \{"id":2,"name":"Civics","student":"","service":"interpreting","building":"Hall","days":["monday"],
      "start":"14:00:00","end":"14:50:00","rhythm":"weekly","is_always_paired":false,"needs_preparation":true}],
  "campus":\{"between_buildings":10,"within_building":0,"walks":[]},
  "cancellations":[
    \{"course_id":1,"date":"2027-02-01","told_on":"2027-02-01","told_at":"07:00:00"},
    \{"course_id":2,"date":"2027-02-01","told_on":"2027-02-01","told_at":"07:00:00"}],
  "invoices":\{},"is_example":false}
  """

test "an older copy whose late cancellations are on a holiday costs what it did, and blocks nothing" {
  tab = open_at("Calendar", canceled_on_the_day([1, 2], "07:00"))
  open_file(tab, saved_with_snow_day)
  expect term_total(tab) == "$364.00"
  add_holiday(tab, "2027-01-25")
  expect term_total(tab) == "$0.00"
}

test "removing a class, undo and redo can still take away a late cancellation" {
  tab = open_at("Calendar", canceled_on_the_day([1, 2], "07:00"))
  open_file(tab, saved_with_snow_day)
  tab.click("Remove Snow")
  expect term_total(tab) == "$688.00"
  tab.click("Undo")
  expect term_total(tab) == "$364.00"
  tab.click("Redo")
  tab.click(role(:tab, "Classes"))
  tab.click("Remove Algebra")
  expect term_total(tab) == "$344.00"
}

test "a late cancellation in another tab blocks a holiday that was already typed" {
  first = open_at("Calendar", two_mondays())
  first.type("Name", "Snow")
  first.type("Date", "2027-02-01")
  second = open_tab("/")
  cancel_algebra(second, "2027-02-01", "07:00")
  first.click("Add to the calendar")
  expect refusals(first) == [algebra_alone]
  expect term_total(first) == "$708.00" and term_total(second) == "$708.00"
}

const seminar_alone = "Nothing was saved. This would take away Writing seminar on Mon, Feb 8. It's free under the quote in use, but Bridgeway Access would bill for it, as a late cancellation or a no-show. Reinstating it on the Cancellations tab would allow the change."

// Writing seminar's notice for February 8 is enough for Open Hands, and not for Bridgeway Access.
fn open_with_open_hands(name: Str) -> BrowserTab {
  tab = open_at("Agency terms", example_plan())
  tab.click("Use this quote from Open Hands")
  tab.click(role(:tab, name))
  tab
}

test "a holiday can't take away another quote's late fee, until that quote is removed" {
  tab = open_with_open_hands("Calendar")
  add_holiday(tab, "2027-02-08")
  expect refusals(tab) == [seminar_alone] and term_total(tab) == "$47,708.00"

  tab.click(role(:tab, "Agency terms"))
  tab.click("Remove Bridgeway Access")
  tab.click(role(:tab, "Calendar"))
  add_holiday(tab, "2027-02-08")
  expect refusals(tab) == [] and tab.is_visible("Remove Snow")
}

test "nor can a change to the term or to the class" {
  tab = open_with_open_hands("Calendar")
  tab.click("Change name or dates")
  tab.type("Last day", "2027-02-05")
  tab.click("Save term")
  expect refusals(tab) == [seminar_alone]

  tab.click("Discard")
  tab.click(role(:tab, "Classes"))
  tab.click("Edit Writing seminar")
  tab.click("Mon")
  tab.click("Save class")
  expect refusals(tab) == [seminar_alone] and term_total(tab) == "$47,708.00"
}

test "a refusal counts the meetings that any quote bills for" {
  var plan = example_plan()
  plan.quote_id = 2
  plan.cancel(canceled(4, "2027-02-09", "2027-02-09", "08:00"))
  tab = open_at("Calendar", plan)
  add_holiday(tab, "2027-02-08", last: "2027-02-09")
  expect refusals(tab) == [
    "Nothing was saved. This would take away Writing seminar on Mon, Feb 8 and 1 more meeting. The first is free under the quote in use, but Bridgeway Access would bill for it. Each is a late cancellation or a no-show under one of your quotes. Reinstating them on the Cancellations tab would allow the change.",
  ]
}

test "a cancellation that's in time under every quote blocks nothing" {
  tab = open_at("Calendar", example_plan())
  add_holiday(tab, "2027-01-28")
  expect refusals(tab) == [] and term_total(tab) == "$39,609.00"
}

test "a late cancellation still blocks a holiday when its fee is 0%" {
  tab = open_at("Agency terms", example_plan())
  tab.click("Edit terms of Bridgeway Access")
  tab.type("A late one is charged %", "0")
  tab.click("Save terms")
  expect term_total(tab) == "$39,872.00"

  tab.click(role(:tab, "Calendar"))
  add_holiday(tab, "2027-02-08")
  expect term_total(tab) == "$39,872.00"
  expect refusals(tab) == [
    "Nothing was saved. This would take away Writing seminar on Mon, Feb 8. The agency still bills for it, as a late cancellation or a no-show. Reinstating it on the Cancellations tab would allow the change.",
  ]
}
