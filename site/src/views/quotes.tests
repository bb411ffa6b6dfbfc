import test_tabs { BrowserTab, css }
import ../rules/helpers { small_plan }
import ./opening { open_at, shown, term_total }

with test_tabs

// Both services have fields with the same labels.
fn type_rate(tab: BrowserTab, service: Str, label: Str, text: Str) {
  tab.click(css(".rates-{service} label > span", text: label))
  tab.type(css("input:focus"), text)
}

test "every field of the form changes the term that it names" {
  tab = open_at("Agency terms", small_plan())
  tab.click("Edit terms of Plain")
  type_rate(tab, "interpreting", "Hourly rate", "120")
  type_rate(tab, "interpreting", "Minimum booking", "90")
  type_rate(tab, "interpreting", "Two people for a class over", "")
  type_rate(tab, "interpreting", "Preparation for a class", "10")
  type_rate(tab, "interpreting", "Paid travel time", "25")
  type_rate(tab, "interpreting", "Travel fee", "7.50")
  type_rate(tab, "captioning", "Two people for a class over", "180")
  tab.type("Round up to the next min", "5")
  tab.type("Longest break in a booking min", "45")
  tab.type("Free with notice of hours", "24")
  tab.type("A late one is charged %", "75")
  tab.click("Weekends don't count as notice")
  tab.click("Save terms")
  expect shown(tab, ".card dd") == [
    "$120.00 an hour, with a minimum of 1 h 30 min. Preparation is 10 min a class. Travel is 25 min plus $7.50 a trip.",
    "$120.00 an hour, with a minimum of 1 h. Two captioners for a class over 3 h.",
    "Classes up to 45 min apart may share a booking. A booking that passes the minimum is rounded up to the next 5 min.",
    "Free with 24 hours of notice. After that, 75% of the time and preparation is charged, but no travel.",
  ]

  // Three Mondays cost 220 + 40 + 57.50, and four Thursdays cost 180 + 20 + 57.50.
  expect term_total(tab) == "$1,982.50"
}

test "a second quote is compared with the first, and counts only once it's chosen" {
  tab = open_at("Agency terms", small_plan())
  expect not tab.is_visible("Remove Plain")
  tab.click("Add a quote")
  expect tab.value("Agency") == ""
  tab.type("Agency", "Strict")
  tab.click("Classes may share a booking")
  tab.click("Save terms")
  expect shown(tab, ".cost") == ["$1,540.00 Lowest", "$1,960.00 $420.00 more"]
  expect term_total(tab) == "$1,540.00" and tab.is_visible("Remove Plain")

  tab.click("Use this quote from Strict")
  expect term_total(tab) == "$1,960.00"
  tab.click("Remove Strict")
  expect term_total(tab) == "$1,540.00" and tab.is_visible("estimated with Plain")
}

test "terms that make no sense aren't saved" {
  tab = open_at("Agency terms", small_plan())
  tab.click("Edit terms of Plain")
  type_rate(tab, "interpreting", "Hourly rate", "-5")
  tab.type("Round up to the next min", "0")
  tab.type("Free with notice of hours", "")
  tab.type("A late one is charged %", "150")
  tab.click("Save terms")
  expect tab.count(css(".field-error")) == 4
  tab.click("Discard")
  expect tab.is_disabled("Undo")
}
