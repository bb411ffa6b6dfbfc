import test_tabs { BrowserTab, css, open_tab, role }
import ../rules/example { example_plan }
import ../rules/helpers { canceled, small_plan }
import ./page_helpers { enter, open_at, open_month, open_with, shown, term_total }

with test_tabs

fn begin_drama(tab: BrowserTab) {
  tab.click("Add a class")
  tab.type("Class name", "Drama")
  tab.type("Building", "Theater")
  tab.click("Fri")
  tab.click("Tue")
  tab.type("Starts", "15:00")
  tab.type("Ends", "16:30")
}

test "a new class is counted, priced, listed and kept" {
  tab = open_at("Classes", small_plan())
  begin_drama(tab)
  tab.type("Student (optional)", "Ana")
  expect tab.is_checked("Needs preparation")
  expect tab.is_visible("8 meetings, with 2 interpreters at each.")
  tab.click("Save class")
  expect shown(tab, "#classes tbody tr")[3]
    == "Drama Ana Tue Fri, 3:00 PM – 4:30 PM Theater 2 interpreters 8"
  expect tab.is_visible("Saved Drama. The total is up $2,240.00.")
  tab.reload()
  expect term_total(tab) == "$3,780.00"
}

test "a class with mistakes isn't saved, and the form says why" {
  tab = open_at("Classes", small_plan())
  tab.click("Add a class")
  tab.click("Save class")
  expect shown(tab, ".field-error").has("Choose at least one day.")
  tab.click("Discard")

  begin_drama(tab)
  tab.type("Ends", "04:30")
  tab.click("Save class")
  expect tab.has_text(css("dialog"), "The class has to end after it starts.")
  tab.type("Ends", "16:30")
  tab.type("First date (optional)", "2027-09-01")
  expect tab.is_visible("This class never meets in the term. Check its days and dates.")
  tab.press("escape")
  expect tab.count(css("#classes tbody tr")) == 3 and tab.is_disabled("Undo")
}

test "editing a class replaces it, and a building can be picked from those in use" {
  tab = open_at("Classes", small_plan())
  tab.click("Edit Botany")
  tab.type("Starts", "09:55")
  tab.click("Save class")
  expect term_total(tab) == "$1,960.00"

  tab.click("Edit Botany")
  tab.type("Building", "ha")
  tab.click(role(:option, "Hall"))
  tab.click("Save class")
  expect term_total(tab) == "$1,540.00" and tab.count(css("#classes tbody tr")) == 3
}

test "removing a class can be undone, with its cancellations, and redone" {
  var plan = small_plan()
  plan.cancel(canceled(3, "2027-01-21", "2027-01-01", "09:00"))
  tab = open_at("Classes", plan)
  tab.click("Remove Civics")
  expect term_total(tab) == "$420.00"
  tab.click(role(:tab, "Cancellations"))
  expect tab.is_visible("Nothing has been canceled, so the estimate counts every meeting.")
  tab.click("Undo this")
  expect term_total(tab) == "$1,260.00"
  tab.click("Redo")
  expect term_total(tab) == "$420.00"
}

test "Undo can't erase what another tab has done since" {
  first = open_at("Classes", small_plan())
  second = open_tab("/")
  second.click(role(:tab, "Classes"))
  begin_drama(second)
  first.click("Remove Civics")
  second.click("Save class")
  expect term_total(first) == "$2,660.00" and term_total(second) == "$2,660.00"
  expect first.is_disabled("Undo") and not first.is_visible("Undo this")
}

test "two tabs that edit one class keep both changes" {
  first = open_at("Classes", small_plan())
  second = open_tab("/")
  second.click(role(:tab, "Classes"))
  for tab in [first, second] { tab.click("Edit Civics") }
  second.type("Class name", "Ethics")
  first.type("Ends", "13:50")
  first.click("Save class")

  // The first press only points out the other tab's change.
  second.click("Save class")
  second.click("Save class")
  expect shown(first, "#classes tbody tr")[2]
    == "Ethics Thu, 1:00 PM – 1:50 PM Hall 1 interpreter 4"
}

test "a double click saves one class, and removes one" {
  tab = open_at("Classes", small_plan())
  begin_drama(tab)
  tab.double_click("Save class")
  tab.double_click("Remove Algebra")
  expect shown(tab, "#classes tbody strong") == ["Botany", "Civics", "Drama"]
}

test "a short class can need two people, every other week, for part of the term" {
  tab = open_at("Classes", small_plan())
  begin_drama(tab)
  tab.type("Ends", "15:30")
  expect tab.is_visible("8 meetings, with 1 interpreter at each.")
  tab.click("Needs two people, however short")
  tab.type("Service", "Captioning")
  tab.type("Repeats", "Every other week")
  tab.type("Last date (optional)", "2027-02-03")
  tab.click("Save class")
  expect shown(tab, "#classes tbody tr")[3]
    == "Drama Tue Fri, 3:00 PM – 3:30 PM every other week, until Feb 3, 2027 Theater 2 captioners 3"
  expect term_total(tab) == "$2,260.00"
}

test "editing a class reprices a month that was already invoiced" {
  tab = open_with(example_plan())
  open_month(tab, "January 2027")
  enter(tab, "Invoiced for January 2027 $", "$7,752")
  expect shown(tab, ".figures")[0] == "Invoice matches $7,752.00"

  tab.click(role(:tab, "Classes"))
  tab.click("Edit Biology 101")
  tab.type("Ends", "10:15")
  tab.click("Save class")
  tab.click(role(:tab, "Estimate"))
  expect shown(tab, ".figures")[0] == "Invoice is $2,656.00 under $10,408.00"
  expect term_total(tab) == "$54,520.00"
}

test "a class that's ended and added again leaves its later cancellations with the old one" {
  tab = open_at("Classes", example_plan())
  tab.click("Edit World History")
  tab.type("Last date (optional)", "2027-01-21")
  tab.click("Save class")

  tab.click("Add a class")
  tab.type("Class name", "World History")
  tab.type("Building", "Old Main")
  tab.type("Student (optional)", "Maya")
  tab.click("Tue")
  tab.click("Thu")
  tab.type("Starts", "09:30")
  tab.type("Ends", "10:45")
  tab.type("First date (optional)", "2027-01-22")
  tab.click("Save class")

  tab.click(role(:tab, "Cancellations"))
  expect shown(tab, "article h3")[0] == "Thu, Jan 28"
  expect shown(tab, ".classes .two-lines .row")[0] == "World History Doesn't meet that day"
  expect term_total(tab) == "$40,398.00"
}
