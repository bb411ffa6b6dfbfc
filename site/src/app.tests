import test_tabs { css, open_tab, role }

with test_tabs

test "a first visit shows an example term, which can be kept as one's own" {
  tab = open_tab("/")
  expect tab.texts(css("h1")) == ["Spring 2027"] and tab.is_visible("This is a made-up term.")
  tab.click("Keep this one")
  tab.reload()
  expect tab.texts(css("h1")) == ["Spring 2027"] and not tab.is_visible("This is a made-up term.")
}

// A test can't kill its browser, so this looks in the one area that Stet puts back after a crash.
test "a change is saved where a crash of the browser can't take it" {
  tab = open_tab("/")
  tab.click("Keep this one")
  expect tab.stored(:unsent, "interpreter-hours") is some(saved)
    and saved.contains(`"is_example":false`)
}

test "every tab fits a phone" {
  tab = open_tab("/")
  tab.resize(360, 740)
  tab.click("Open all months")
  for part in Tab.all {
    tab.click(role(:tab, part.label))
    expect not tab.overflows_horizontally(css("html"))
  }
}

test "random clicking and typing never breaks the page" {
  set_time_limit(2m)
  tab = open_tab("/")
  tab.click(role(:tab, Tab.all[each(0..6)].label))
  tab.run_random_steps(60)
}
