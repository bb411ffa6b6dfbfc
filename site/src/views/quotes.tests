import test_tabs { BrowserTab, css, open_tab, role, wait }
import ../rules/example { example_plan }
import ../rules/helpers { canceled, full_morning, night_class, small_plan }
import ./page_helpers { open_at, open_file, shown, term_total }

with test_tabs

// Both services have fields with the same labels.
fn type_rate(tab: BrowserTab, service: Str, label: Str, text: Str) {
  tab.click(css(".rates-{service} label > span", text: label))
  tab.type(css("input:focus"), text)
}

fn typed_rate(tab: BrowserTab, service: Str, label: Str) -> Text {
  tab.click(css(".rates-{service} label > span", text: label))
  tab.value(css("input:focus"))
}

test "every field of the form changes the term that it names" {
  tab = open_at("Agency terms", small_plan())
  tab.click("Edit terms of Plain")
  type_rate(tab, "interpreting", "Hourly rate", "120")
  type_rate(tab, "interpreting", "Minimum booking", "90")
  type_rate(tab, "interpreting", "Two people for a class over", "")
  type_rate(tab, "interpreting", "Preparation for a class", "10")
  type_rate(tab, "interpreting", "Paid travel time", "25")
  type_rate(tab, "interpreting", "Travel fee", "7.50")
  type_rate(tab, "captioning", "Two people for a class over", "180")
  tab.type("Round up to the next min", "5")
  tab.type("Longest break in a booking min", "45")
  tab.type("Free with notice of hours", "24")
  tab.type("A late one is charged %", "75")
  tab.click("Weekends don't count as notice")
  tab.click("Save terms")
  expect shown(tab, ".card dd") == [
    "$120.00 an hour, with a minimum of 1 h 30 min. Preparation is 10 min a class. Travel is 25 min plus $7.50 a trip.",
    "$120.00 an hour, with a minimum of 1 h. Two captioners for a class over 3 h.",
    "Classes up to 45 min apart may share a booking. A booking that passes the minimum is rounded up to the next 5 min.",
    "Free with 24 hours of notice. After that, 75% of the time and preparation is charged, but no travel.",
  ]

  // Three Mondays cost 220 + 40 + 57.50, and four Thursdays cost 180 + 20 + 57.50.
  expect term_total(tab) == "$1,982.50"
}

test "a second quote is compared with the first, and counts only once it's chosen" {
  tab = open_at("Agency terms", small_plan())
  expect not tab.is_visible("Remove Plain")
  tab.click("Add a quote")
  expect tab.value("Agency") == ""
  tab.type("Agency", "Strict")
  tab.click("Classes may share a booking")
  tab.click("Save terms")
  expect shown(tab, ".cost") == ["$1,540.00 Lowest", "$1,960.00 $420.00 more"]
  expect term_total(tab) == "$1,540.00" and tab.is_visible("Remove Plain")

  tab.click("Use this quote from Strict")
  expect term_total(tab) == "$1,960.00"
  tab.click("Remove Strict")
  expect term_total(tab) == "$1,540.00" and tab.is_visible("estimated with Plain")
}

test "terms that make no sense aren't saved" {
  tab = open_at("Agency terms", small_plan())
  tab.click("Edit terms of Plain")
  type_rate(tab, "interpreting", "Hourly rate", "-5")
  tab.type("Round up to the next min", "0")
  tab.type("Free with notice of hours", "")
  tab.type("A late one is charged %", "150")
  tab.click("Save terms")
  expect tab.count(css(".field-error")) == 4
  tab.click("Discard")
  expect tab.is_disabled("Undo")
}

test "the evening and weekend terms are entered, and given in sentences on screen and in print" {
  tab = open_at("Agency terms", small_plan())
  tab.click("Edit terms of Plain")
  expect tab.value("Business hours begin") == "08:00" and tab.value("Business hours end") == "17:00"
  type_rate(tab, "interpreting", "Evening rate", "90")
  type_rate(tab, "captioning", "Weekend rate", "150.50")
  tab.type("Business hours begin", "09:10")
  tab.type("Business hours end", "18:00")
  tab.click("Save terms")
  sentences: List<Text> = [
    "$60.00 an hour, with a minimum of 2 h. Evenings are $90.00 an hour. Weekends are priced as weekdays are. Two interpreters for a class over 1 h. Travel is $20.00 a trip.",
    "$120.00 an hour, with a minimum of 1 h. Weekends are $150.50 an hour, all day.",
    "9:10 AM – 6:00 PM. Earlier and later both count as evening. A stay is billed split: its time outside them pays any evening rate, rounded up to the next 15 min, and for at least the minimum if a class is wholly outside them. Preparation and travel stay at the ordinary rate.",
    "Classes up to 1 h apart may share a booking. A booking that passes the minimum is rounded up to the next 15 min.",
    "Free with 48 hours of notice, not counting weekends. After that, 100% of the time, evening or weekend extra, and preparation is charged, but no travel.",
  ]

  // Three Mondays begin ten minutes early, and pay 30 an hour more for 15 minutes, or for 120.
  expect shown(tab, ".card dd") == sentences and term_total(tab) == "$1,562.50"
  tab.click("Edit terms of Plain")
  tab.type("A stay that crosses them", "Billed whole")
  tab.click("Save terms")
  expect term_total(tab) == "$1,720.00"
  expect shown(tab, ".card dd")[2]
    == "9:10 AM – 6:00 PM. Earlier and later both count as evening. A stay is billed whole: if any of it is outside them, all of its billed time pays any evening rate. Preparation and travel stay at the ordinary rate."

  tab.click("Undo")
  tab.click(role(:tab, "Estimate"))
  tab.set_printing(true)
  expect shown(tab, ".print-only dd") == sentences
}

test "each card gives its own extra, and the lowest is the lowest with the extra counted" {
  tab = open_at("Agency terms", night_class())
  tab.click("Add a quote")
  tab.type("Agency", "Flat")
  type_rate(tab, "interpreting", "Hourly rate", "80")
  type_rate(tab, "interpreting", "Evening rate", "")
  type_rate(tab, "interpreting", "Weekend rate", "")
  tab.click("Save terms")
  tab.click("Use this quote from Flat")
  expect shown(tab, ".cost") == ["$218.00 $18.00 more", "$200.00 Lowest"]
  expect shown(tab, ".extra") == ["$36.00 of this is the extra for evenings and weekends."]
}

test "a late fee is no part of a card's extra" {
  var plan = night_class()
  plan.cancel(canceled(1, "2027-01-25", "2027-01-25", "07:00"))
  expect shown(open_at("Agency terms", plan), ".cost, .extra")
    == ["$198.00", "$0.00 of this is the extra for evenings and weekends."]
}

test "a rate below the ordinary one is refused, and the form says why and keeps what was typed" {
  (label, typed, why) = each(
    ("Evening rate", "71.99", "The evening rate can't be below the hourly rate."),
    ("Weekend rate", "71.99", "The weekend rate can't be below the hourly rate."),
    ("Hourly rate", "95", "The evening rate can't be below the hourly rate."),
  )

  tab = open_at("Agency terms", night_class())
  tab.click("Edit terms of Bridgeway Access")
  type_rate(tab, "interpreting", label, typed)
  tab.click("Save terms")
  expect shown(tab, ".field-error") == [why] and typed_rate(tab, "interpreting", label) == typed
  expect term_total(tab) == "$218.00"

  // It can be mended at the ordinary rate too, which isn't the field that has the message.
  type_rate(tab, "interpreting", "Hourly rate", "60")
  tab.click("Save terms")
  expect tab.count(css("dialog")) == 0 and term_total(tab) != "$218.00"
}

test "business hours that are blank, or don't end after they begin, are refused" {
  tab = open_at("Agency terms", night_class())
  tab.click("Edit terms of Bridgeway Access")
  tab.type("Business hours begin", "17:00")
  tab.click("Save terms")
  expect shown(tab, ".field-error") == ["Business hours have to end after they begin."]
  expect tab.value("Business hours begin") == "17:00"
  tab.type("Business hours begin", "")
  tab.click("Save terms")
  expect tab.count(css(".field-error")) == 1
  tab.click("Discard")
  expect term_total(tab) == "$218.00" and tab.is_disabled("Undo")
}

test "an evening rate may equal the ordinary one, and the rates outlast undo, a reload and a copy" {
  tab = open_at("Agency terms", night_class())
  tab.click("Edit terms of Bridgeway Access")
  type_rate(tab, "interpreting", "Evening rate", "72")
  tab.click("Save terms")
  expect term_total(tab) == "$182.00"
  tab.click("Undo")
  expect term_total(tab) == "$218.00"
  tab.reload()
  expect term_total(tab) == "$218.00"

  tab.click("File")
  tab.click("Save a copy")
  home = open_tab("/", browser: "home")
  open_file(home, tab.downloads()[0].body)
  expect term_total(home) == "$218.00"
}

test "the long-stay terms are entered, given in sentences on screen and in print, and cleared" {
  tab = open_at("Agency terms", full_morning(quote: example_plan().quote()))
  before = shown(tab, ".card dd")
  tab.click("Edit terms of Bridgeway Access")
  type_rate(tab, "interpreting", "Long-stay rate", "60")
  type_rate(tab, "interpreting", "Long-stay rate applies from", "240")
  type_rate(tab, "captioning", "Long-stay rate", "99.50")
  type_rate(tab, "captioning", "Long-stay rate applies from", "200")
  tab.click("Save terms")
  sentences: List<Text> = [
    "$72.00 an hour, with a minimum of 2 h. A stay that's billed 4 h or more is $60.00 an hour for all of that time. Two interpreters for a class over 1 h. Preparation is 15 min a class. Travel is $20.00 a trip.",
    "$110.00 an hour, with a minimum of 1 h 30 min. A stay that's billed 3 h 20 min or more is $99.50 an hour for all of that time. Preparation is 15 min a class. Travel is $20.00 a trip.",
    "Each person's stay is judged by itself. Preparation, travel and any extra are still worked out from the ordinary rate. If a cancellation loses the lower rate, the estimate supposes that the stay costs no more than it would have.",
    before[2],
    before[3],
  ]

  expect shown(tab, ".card dd") == sentences and term_total(tab) == "$332.00"
  tab.click("Edit terms of Bridgeway Access")
  for service in ["interpreting", "captioning"] {
    type_rate(tab, service, "Long-stay rate", "")
    type_rate(tab, service, "Long-stay rate applies from", "")
  }

  tab.click("Save terms")
  expect shown(tab, ".card dd") == before and term_total(tab) == "$380.00"
  tab.click("Undo")
  tab.click(role(:tab, "Estimate"))
  tab.set_printing(true)
  expect shown(tab, ".print-only dd") == sentences
}

test "long-stay terms that break a rule are refused, and the form says why" {
  (rate, length) = ("Long-stay rate", "Long-stay rate applies from")
  (label, typed, why) = each(
    (rate, "72.01", "The long-stay rate can't be above the hourly rate."),
    ("Hourly rate", "59", "The long-stay rate can't be above the hourly rate."),
    (length, "120", "A long stay has to be longer than the minimum booking."),
    ("Minimum booking", "240", "A long stay has to be longer than the minimum booking."),
    (length, "1441", "Enter whole minutes, from 0 to 1,440."),
    (length, "", "Enter the length of a long stay too, or clear its rate."),
    (rate, "", "Enter the long-stay rate too, or clear its length."),
  )

  tab = open_at("Agency terms", full_morning())
  tab.click("Edit terms of Bridgeway Access")
  was = typed_rate(tab, "interpreting", label)
  type_rate(tab, "interpreting", label, typed)
  tab.click("Save terms")
  expect shown(tab, ".field-error") == [why] and typed_rate(tab, "interpreting", label) == typed
  expect term_total(tab) == "$332.00"

  type_rate(tab, "interpreting", label, was)
  tab.click("Save terms")
  expect tab.count(css("dialog")) == 0 and tab.is_disabled("Undo")
}

test "a long-stay rate may equal the ordinary one, and outlasts undo, a reload and a copy" {
  tab = open_at("Agency terms", full_morning())
  tab.click("Edit terms of Bridgeway Access")
  type_rate(tab, "interpreting", "Long-stay rate", "72")
  tab.click("Save terms")
  expect term_total(tab) == "$380.00"
  tab.click("Undo")
  expect term_total(tab) == "$332.00"
  tab.reload()
  expect term_total(tab) == "$332.00"

  tab.click("File")
  tab.click("Save a copy")
  home = open_tab("/", browser: "home")
  open_file(home, tab.downloads()[0].body)
  expect term_total(home) == "$332.00"
}

test "the form's buttons are in view from the start, and every field scrolls clear of them" {
  (width, height) = each((1280, 720), (360, 740))
  tab = open_at("Agency terms", full_morning())
  tab.resize(width, height)
  tab.click("Edit terms of Bridgeway Access")
  wait(1s)
  buttons = tab.bounding_boxes(css("dialog footer button"))
  frame = tab.bounding_box(css("dialog"))
  expect shown(tab, "dialog footer button") == ["Discard", "Save terms"]
  expect frame.y >= 0.0 and frame.y + frame.height <= F64(height)
  for it in buttons {
    expect it.x >= 0.0 and it.x + it.width <= F64(width)
    expect it.y >= frame.y and it.y + it.height <= frame.y + frame.height
  }

  // The Tab key goes through every field, and stops more than once in a time.
  var seen = 0
  while not tab.is_focused("Discard") {
    field = tab.bounding_box(css("dialog :is(input, select):focus-within"))
    expect field.y >= frame.y and field.y + field.height <= buttons[0].y
    seen += 1
    tab.press("tab")
  }

  expect seen >= tab.count(css("dialog :is(input, select)"))
  expect tab.bounding_boxes(css("dialog footer button")) == buttons
  expect not tab.overflows_horizontally(css("dialog .fields"))

  // A refusal brings its field back into view.
  type_rate(tab, "interpreting", "Long-stay rate", "80")
  tab.focus("Weekends don't count as notice")
  tab.click("Save terms")
  wait(1s)
  (message, fields) =
    (tab.bounding_box(css(".field-error")), tab.bounding_box(css("dialog .fields")))
  expect message.y >= fields.y and message.y + message.height <= fields.y + fields.height
}

test "the last change's toast doesn't cover the form's buttons" {
  tab = open_at("Agency terms", full_morning())
  tab.resize(360, 740)
  tab.click("Edit terms of Bridgeway Access")
  type_rate(tab, "interpreting", "Long-stay rate", "61")
  tab.click("Save terms")
  wait(1s)
  tab.click("Edit terms of Bridgeway Access")
  wait(1s)
  toast = tab.bounding_box(css(".toast"))
  expect toast.y >= 0.0 and toast.y + toast.height <= tab.bounding_box(css("dialog footer")).y
}
