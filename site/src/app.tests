import json
import test_tabs { BrowserTab, css, open_blank_tab, open_tab, role }
import ./rules/helpers { small_plan }
import ./views/page_helpers { term_total }

with test_tabs

test "a first visit shows an example term, which can be kept as one's own" {
  tab = open_tab("/")
  expect tab.texts(css("h1")) == ["Spring 2027"] and tab.is_visible("This is a made-up term.")
  tab.click("Keep this one")
  tab.reload()
  expect tab.texts(css("h1")) == ["Spring 2027"] and not tab.is_visible("This is a made-up term.")
}

// A test can't kill its browser, so this looks in the one area that Stet puts back after a crash.
test "a change is saved where a crash of the browser can't take it" {
  tab = open_tab("/")
  tab.click("Keep this one")
  expect tab.stored(:unsent, "interpreter-hours") is some(saved)
    and saved.contains(`"is_example":false`)
}

fn open_after_earlier_version() -> BrowserTab {
  tab = open_blank_tab()
  tab.store(:local, "interpreter-hours", json.encode(small_plan()))
  tab.visit("/")
  tab.click(role(:tab, "Classes"))
  tab
}

test "a term that an earlier version saved carries on, in every tab" {
  (first, second) = (open_after_earlier_version(), open_tab("/"))
  expect term_total(first) == "$1,540.00" and term_total(second) == "$1,540.00"
  first.click("Remove Civics")
  expect term_total(first) == "$420.00" and term_total(second) == "$420.00"
  second.reload()
  expect term_total(second) == "$420.00"
  first.click("Undo")
  second.reload()
  expect term_total(second) == "$1,540.00"
}

test "an earlier version's term isn't passed off as one that can't be read" {
  tab = open_after_earlier_version()
  tab.store(:unsent, "interpreter-hours", "damaged")
  tab.reload()
  expect tab.has_text(role(:alert), "can't be read, so this is an older copy.")
  tab.click(role(:tab, "Classes"))
  tab.click("Remove Civics")
  tab.click(role(:tab, "Estimate"))
  expect tab.count(role(:alert)) == 0 and term_total(tab) == "$420.00"
}

test "every tab fits a phone" {
  tab = open_tab("/")
  tab.resize(360, 740)
  tab.click("Open all months")
  for part in Tab.all {
    tab.click(role(:tab, part.label))
    expect not tab.overflows_horizontally(css("html"))
  }
}

test "random clicking and typing never breaks the page" {
  set_time_limit(2m)
  tab = open_tab("/")
  tab.click(role(:tab, Tab.all[each(0..6)].label))
  tab.run_random_steps(60)
}
