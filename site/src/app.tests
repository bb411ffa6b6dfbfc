import json
import test_tabs { BrowserTab, css, open_blank_tab, open_tab, role }
import ./rules/helpers { day, small_plan }
import ./rules/term { Term }
import ./views/page_helpers { open_month, save_term, shown, term_total }

with test_tabs

test "a first visit shows an example term, which can be kept as one's own" {
  tab = open_tab("/")
  expect tab.texts(css("h1")) == ["Spring 2027"] and tab.is_visible("This is a made-up term.")
  tab.click("Keep this one")
  tab.reload()
  expect tab.texts(css("h1")) == ["Spring 2027"] and not tab.is_visible("This is a made-up term.")
}

fn add_class(tab: BrowserTab, name: Str, building: Str, days: [Str], start: Str, end: Str) {
  tab.click("Add a class")
  tab.type("Class name", name)
  tab.type("Building", building)
  for weekday in days { tab.click(weekday) }
  tab.type("Starts", start)
  tab.type("Ends", end)
  tab.click("Save class")
}

test "README.md's example runs as it's shown" {
  tab = open_tab("/")
  tab.click("Start your own term")
  save_term(tab, Term { name: "Winter", first: day("2027-01-18"), last: day("2027-01-29") })

  tab.click(role(:tab, "Agency terms"))
  expect shown(tab, ".card h3") == ["Sample rates"]
  expect shown(tab, ".card dd")[0]
    == "$72.00 an hour, with a minimum of 2 h. Two interpreters for a class over 1 h. Preparation is 15 min a class. Travel is $20.00 a trip."

  tab.click(role(:tab, "Calendar"))
  tab.type("Name", "Holiday")
  tab.type("Date", "2027-01-18")
  tab.click("Add to the calendar")

  tab.click(role(:tab, "Classes"))
  add_class(tab, "Algebra", "Hall", ["Mon", "Wed"], "09:00", "09:50")
  add_class(tab, "Botany", "Barn", ["Mon"], "10:00", "10:50")
  expect term_total(tab) == "$564.00"

  tab.click(role(:tab, "Estimate"))
  open_month(tab, "January 2027")
  expect shown(tab, "tbody td:last-child") == ["$0.00", "$182.00", "$200.00", "$182.00"]
  tab.click("Mon, Jan 25")
  expect shown(tab, "dialog :is(h3, h4, dl div, .remark)") == [
    "Algebra + Botany $200.00",
    "One interpreter, 9:00 AM – 10:50 AM",
    "1 h 50 min, raised to the minimum of 2 h at $72.00 $144.00",
    "Preparation, 30 min $36.00",
    "Travel, $20.00 a trip $20.00",
    "Sharing one booking saves $164.00.",
  ]
}

// A test can't kill its browser, so this looks in the one area that Stet puts back after a crash.
test "a change is saved where a crash of the browser can't take it" {
  tab = open_tab("/")
  tab.click("Keep this one")
  expect tab.stored(:unsent, "interpreter-hours") is some(saved)
    and saved.contains(`"is_example":false`)
}

fn open_after_earlier_version() -> BrowserTab {
  tab = open_blank_tab()
  tab.store(:local, "interpreter-hours", json.encode(small_plan()))
  tab.visit("/")
  tab.click(role(:tab, "Classes"))
  tab
}

test "a term that an earlier version saved carries on, in every tab" {
  (first, second) = (open_after_earlier_version(), open_tab("/"))
  expect term_total(first) == "$1,540.00" and term_total(second) == "$1,540.00"
  first.click("Remove Civics")
  expect term_total(first) == "$420.00" and term_total(second) == "$420.00"
  second.reload()
  expect term_total(second) == "$420.00"
  first.click("Undo")
  second.reload()
  expect term_total(second) == "$1,540.00"
}

test "an earlier version's term isn't passed off as one that can't be read" {
  tab = open_after_earlier_version()
  tab.store(:unsent, "interpreter-hours", "damaged")
  tab.reload()
  expect tab.has_text(role(:alert), "can't be read, so this is an older copy.")
  tab.click(role(:tab, "Classes"))
  tab.click("Remove Civics")
  tab.click(role(:tab, "Estimate"))
  expect tab.count(role(:alert)) == 0 and term_total(tab) == "$420.00"
}

test "every tab fits a phone" {
  tab = open_tab("/")
  tab.resize(360, 740)
  tab.click("Open all months")
  for part in Tab.all {
    tab.click(role(:tab, part.label))
    expect not tab.overflows_horizontally(css("html"))
  }
}

test "random clicking and typing never breaks the page" {
  set_time_limit(2m)
  tab = open_tab("/")
  tab.click(role(:tab, Tab.all[each(0..6)].label))
  tab.run_random_steps(60)
}
