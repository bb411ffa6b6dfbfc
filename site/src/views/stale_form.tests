// A form that's left open while another tab takes away what it's editing.
import test_tabs { BrowserTab, css, open_tab, role }
import ../rules/example { example_plan }
import ./opening { open_at, shown, term_total }

with test_tabs

const gone = "Nothing was saved. This class is gone from the plan. It was removed, or the term was replaced, after this form was opened."

fn refusals(tab: BrowserTab) -> List<Text> { shown(tab, "form [role=alert]") }

fn classes(tab: BrowserTab) -> List<Text> { shown(tab, "#classes tbody strong") }

fn remove_seminar(tab: BrowserTab) {
  tab.click(role(:tab, "Classes"))
  tab.click("Remove Writing seminar")
}

fn start_new_term(tab: BrowserTab) {
  tab.click("File")
  tab.click("Start a new term…")
  tab.type("Term name", "Fall 2027")
  tab.type("First day", "2027-09-06")
  tab.type("Last day", "2027-09-10")
  tab.click("Save term")
}

test "an open form doesn't bring back a class that another tab removed" {
  tab = open_at("Classes", example_plan())
  tab.click("Edit Writing seminar")
  remove_seminar(open_tab("/"))
  tab.click("Save class")
  expect classes(tab).size == 6 and term_total(tab) == "$34,958.00"
  expect refusals(tab) == [gone]
}

test "an open form doesn't put its class in another tab's new term" {
  tab = open_at("Classes", example_plan())
  tab.click("Edit Writing seminar")
  start_new_term(open_tab("/"))
  tab.click("Save class")
  expect classes(tab) == [] and tab.texts(css("h1")) == ["Fall 2027"]
  expect refusals(tab) == [gone]
}

test "a class that's being added still goes into another tab's new term" {
  tab = open_at("Classes", example_plan())
  tab.click("Add a class")
  tab.type("Class name", "Drama")
  tab.type("Building", "Theater")
  tab.click("Fri")
  tab.type("Starts", "15:00")
  tab.type("Ends", "15:50")
  start_new_term(open_tab("/"))
  tab.click("Save class")
  expect classes(tab) == ["Drama"] and term_total(tab) == "$182.00"
}
