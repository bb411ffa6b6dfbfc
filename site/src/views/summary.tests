import test_tabs { css }
import ../rules/helpers { night_class, small_plan }
import ./page_helpers { open_with, term_total }

with test_tabs

test "the summary has the term's figures, and what each dollar pays for" {
  tab = open_with(small_plan())
  expect term_total(tab) == "$1,540.00"
  expect tab.texts(css(".stats dt + dd")) == ["10", "22", "7", "$420.00"]
  expect tab.is_visible("in 10 meetings") and tab.is_visible("3 with more than one class")
  expect tab.texts(css(".purposes div")) == [
    "Time in class $600.00 39%",
    "Second person in class $300.00 19%",
    "Minimums and rounding $390.00 25%",
    "Between classes $30.00 2%",
    "Travel $220.00 14%",
  ]
  expect (tab.attribute(css(".bar .for-travel"), "style") else "").contains("width: 14.28")
}

test "the extra is a purpose of its own, and the others stay at the ordinary rate" {
  expect open_with(night_class()).texts(css(".purposes div")) == [
    "Time in class $60.00 28%",
    "Minimums and rounding $84.00 39%",
    "Evenings and weekends $36.00 17%",
    "Preparation $18.00 8%",
    "Travel $20.00 9%",
  ]
}
