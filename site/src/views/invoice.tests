import test_tabs { BrowserTab, css, open_tab, role }
import ../rules/helpers { two_mondays }
import ./page_helpers { enter, open_with, shown }

with test_tabs

const january = "Invoiced for January 2027 $"

// January is estimated at $364.
fn open_january(language: Str = "en-US") -> BrowserTab {
  tab = open_with(two_mondays(), language: language)
  tab.click(css(".month:first-child .heading"))
  tab
}

test "an amount can have one dollar sign, and anything else is refused with an example" {
  tab = open_january()
  enter(tab, january, "$1,250.00")
  expect shown(tab, ".badge") == ["Invoice is $886.00 over"]
  enter(tab, january, " $ 364 ")
  expect shown(tab, ".badge") == ["Invoice matches"]

  for typed in ["$$364", "$", "-$5", "12,50"] {
    enter(tab, january, typed)
    expect tab.is_visible("“{typed}” wasn't saved. Enter an amount such as 1250.00.")
    expect shown(tab, ".badge") == ["Invoice matches"] and tab.value(january) == "364.00"
  }
}

fn refusal(typed: Str) -> Text { "“{typed}” wasn't saved. Enter an amount such as 1250.00." }

test "only the latest refusal is shown, in its own month, until an entry is accepted" {
  tab = open_january()
  tab.click("Open all months")
  for typed in ["one", "two", "three"] { enter(tab, january, typed) }
  expect tab.texts(role(:alert)) == [refusal("three")]
  expect shown(tab, ".month:first-child .invoice-refusal") == [refusal("three")]

  enter(tab, "Invoiced for February 2027 $", "four")
  expect tab.texts(role(:alert)) == [refusal("four")]
  expect shown(tab, ".month:last-child .invoice-refusal") == [refusal("four")]
  enter(tab, january, "364")
  expect tab.count(role(:alert)) == 0

  // The same amount saves nothing new, but it's still accepted.
  enter(tab, january, "five")
  enter(tab, january, "$364")
  expect tab.count(role(:alert)) == 0
  enter(tab, january, "six")
  tab.click("Undo")
  expect tab.count(role(:alert)) == 0
}

test "a refusal is next to the field, doesn't cover it, and isn't printed" {
  tab = open_january()
  tab.resize(each(1280, 360), 740)
  enter(tab, january, "about a thousand dollars")
  (message, field) = (tab.bounding_box(css(".invoice-refusal")), tab.bounding_box(css(".invoice")))
  gap = max(field.x - message.x - message.width, message.y - field.y - field.height)
  expect 0.0 <= gap <= 24.0
  expect not tab.overflows_horizontally(css("html"))
  tab.set_printing(true)
  expect not tab.is_visible(refusal("about a thousand dollars"))
}

test "a refusal is seen even if the focus left by closing the month, or for another tab" {
  tab = open_january()
  tab.type(january, "one")
  tab.click(css(".month:first-child .heading"))
  expect not tab.is_visible(january) and tab.is_visible(refusal("one"))
  tab.click(css(".month:first-child .heading"))
  tab.type(january, "two")
  tab.click(role(:tab, "Classes"))
  tab.click(role(:tab, "Estimate"))
  expect tab.texts(role(:alert)) == [refusal("two")]
}

// How far the entry is from January's estimate, when $1 was the invoice before it.
fn badge_after(tab: BrowserTab, typed: Str) -> Text {
  enter(tab, january, "1")
  enter(tab, january, typed)
  shown(tab, ".badge").join("")
}

// These are ways to write 1250.50 in each of two languages, and then entries that aren't amounts.
const spellings: List<(Text, List<Text>, List<Text>)> = [
  (
    "en-US",
    ["1250.5", "1,250.50", "+01250.50", "12505e-1", "１２５０．５", "١٢٥٠٫٥"],
    ["1250,50", "1.250", "1 250", "-5", "5$", "$ $5", "1000000000.01"],
  ),
  ("de", ["1250,5", "1250.50"], ["1,250", "1.250,50"]),
]

test "an entry reads the same with a dollar sign as without, in the reader's language" {
  (language, amounts, others) = spellings[each(0, 1)]
  sign = each("", "$", " $\u{a0}")
  tab = open_january(language: language)
  accepted = badge_after(tab, "1250.50")
  refused = badge_after(tab, "1")
  expect accepted.contains("886") and refused.contains("363")
  expect amounts.filter(typed => badge_after(tab, "{sign}{typed}") != accepted) == []
  expect others.filter(typed => badge_after(tab, "{sign}{typed}") != refused) == []
}

test "the field shows what's saved, through undo, another tab's change and clearing" {
  tab = open_january()
  for typed in ["$5", "$1,250.00", "12,50"] { enter(tab, january, typed) }
  expect tab.value(january) == "1250.00"
  tab.click("Undo")
  expect tab.value(january) == "5.00"

  other = open_tab("/")
  other.click("Open all months")
  enter(other, january, "$364")
  expect tab.value(january) == "364.00" and shown(tab, ".badge") == ["Invoice matches"]

  enter(tab, january, " ")
  expect shown(tab, ".badge") == [] and shown(tab, "#notices") == []
}

test "a pasted amount is saved as the focus leaves, even if that closes the month" {
  tab = open_january()
  tab.paste(january, "$1,250.00")
  tab.click("Open all months")
  expect shown(tab, ".badge") == ["Invoice is $886.00 over"]
  tab.type(january, "$364")
  tab.click(css(".month:first-child .heading"))
  expect shown(tab, ".badge") == ["Invoice matches"]
  tab.click(css(".month:first-child .heading"))
  tab.type(january, "$365")
  tab.click(role(:tab, "Classes"))
  tab.click(role(:tab, "Estimate"))
  expect shown(tab, ".badge") == ["Invoice is $1.00 over"]
}
