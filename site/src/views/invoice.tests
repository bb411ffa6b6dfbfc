import test_tabs { BrowserTab, css }
import ../rules/helpers { two_mondays }
import ./opening { enter, open_month, open_with, shown }

with test_tabs

const january = "Invoiced for January 2027 $"

// January is estimated at $364.
fn open_january() -> BrowserTab {
  tab = open_with(two_mondays())
  open_month(tab, "January 2027")
  tab
}

test "an amount can have one dollar sign, and anything else is refused with an example" {
  tab = open_january()
  enter(tab, january, "$1,250.00")
  expect shown(tab, ".badge") == ["Invoice is $886.00 over"]
  enter(tab, january, " $ 364 ")
  expect shown(tab, ".badge") == ["Invoice matches"]

  for typed in ["$$364", "$", "-$5", "12,50"] {
    enter(tab, january, typed)
    expect shown(tab, "[role=alert]")
      == ["“{typed}” wasn't saved. Enter an amount such as 1250.00."]
    expect shown(tab, ".badge") == ["Invoice matches"] and tab.value(january) == "364.00"
  }
}
