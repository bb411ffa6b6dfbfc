import test_tabs { css }
import ../rules/example { example_plan }
import ../rules/helpers { small_plan }
import ./page_helpers { open_at, shown, term_total }

with test_tabs

test "a break takes its meetings out of the calendar and the total" {
  tab = open_at("Calendar", small_plan())
  tab.type("Name", "Snow week")
  tab.type("Date", "2027-02-01")
  tab.type("Until (optional)", "2027-01-04")
  tab.click("Add to the calendar")
  expect tab.has_text(css("form"), "A break can't end before it begins.")

  tab.type("Until (optional)", "2027-02-04")
  tab.click("Add to the calendar")
  expect term_total(tab) == "$1,120.00" and tab.value("Name") == ""
  expect shown(tab, ".month-grid .class-day") == ["21", "25", "28", "8", "11"]
  expect shown(tab, ".month-grid .holiday") == ["18", "1", "2", "3", "4"]
  expect shown(tab, ".list li") == [
    "Founders' Day Mon, Jan 18 Skips 2 meetings",
    "Snow week Mon, Feb 1 – Thu, Feb 4 Skips 3 meetings",
  ]

  tab.click("Remove Founders' Day")
  expect term_total(tab) == "$1,260.00"
}

test "January 1, 2027 is under Friday" {
  tab = open_at("Calendar", small_plan())
  expect tab.count(css(".month-grid:first-child span:empty")) == 4
}

test "the term's dates can change, within reason, and its holidays stay" {
  tab = open_at("Calendar", small_plan())
  tab.click("Change name or dates")
  tab.type("Last day", "2072-03-01")
  tab.click("Save term")
  expect tab.has_text(css("dialog"), "A term can't be longer than a year.")

  tab.type("Last day", "2027-03-01")
  tab.click("Save term")
  expect term_total(tab) == "$2,520.00"
  expect tab.is_visible("Mon, Jan 18 – Mon, Mar 1. Classes meet on 12 days.")
}

test "a term's last day is at most 366 days after its first" {
  (last, total, is_refused) =
    each(("2028-01-12", "$140,947.00", false), ("2028-01-13", "$40,034.00", true))
  tab = open_at("Calendar", example_plan())
  tab.click("Change name or dates")
  tab.type("Last day", last)
  tab.click("Save term")
  expect tab.is_visible("A term can't be longer than a year.") == is_refused
  expect term_total(tab) == total
}
