import test_tabs { css, open_tab }

with test_tabs

test "a first visit shows an example term" {
  tab = open_tab("/")
  expect tab.texts(css("h1")) == ["Spring 2027"]
}
