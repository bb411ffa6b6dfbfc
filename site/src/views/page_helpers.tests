// What the page's tests share.
import json
import test_tabs { BrowserTab, css, open_blank_tab, role }
import ../rules/plan { Plan }
import ../rules/term { Term }

pub fn open_with(plan: Plan, language: Str? = none) -> BrowserTab {
  tab = open_blank_tab()
  if language is some(tag) { tab.set_language(tag) }
  tab.visit("/")
  tab.store(:unsent, "interpreter-hours", json.encode(plan))
  tab.reload()
  tab
}

pub fn term_total(tab: BrowserTab) -> Text { tab.texts(css("#term-total")).join("") }

pub fn open_month(tab: BrowserTab, name: Str) { tab.click(css(".month .title strong", text: name)) }

// Some browsers put a narrow space before AM and PM.
pub fn shown(tab: BrowserTab, selector: Str) -> List<Text> {
  tab.texts(css(selector)).map(text => text.replace("\u{202f}", " "))
}

pub fn open_at(name: Str, plan: Plan) -> BrowserTab {
  tab = open_with(plan)
  tab.click(role(:tab, name))
  tab
}

pub fn enter(tab: BrowserTab, field: Str, text: Str) {
  tab.type(field, text)
  tab.press("enter")
}

pub fn open_file(tab: BrowserTab, contents: [u8]) {
  tab.add_file("term.json", "application/json", contents)
  tab.click("File")
  tab.click("Open a saved copy…")
  tab.drop_files(css(".drop-zone"), ["term.json"])
}

// Why the open form saved nothing.
pub fn refusals(tab: BrowserTab) -> List<Text> { shown(tab, "form [role=alert]") }

// Ticks a class in the cancellation form.
pub fn tick(tab: BrowserTab, class: Str) { tab.click(css("fieldset label", showing: "{class}, ")) }

// Fills in the cancellation form, and leaves it open.
pub fn begin_canceling(tab: BrowserTab, class: Str, date: Str, told_on: Str, told_at: Str) {
  tab.click("Record a cancellation")
  tab.type("Date of the class", date)
  tab.type("Agency told on", told_on)
  tab.type("Agency told at", told_at)
  tick(tab, class)
}

// Cancels Algebra on February 1.
pub fn cancel_algebra(tab: BrowserTab, told_on: Str, told_at: Str) {
  tab.click(role(:tab, "Cancellations"))
  begin_canceling(tab, "Algebra", "2027-02-01", told_on, told_at)
  tab.click("Save cancellation")
}

pub fn open_new_term_form(tab: BrowserTab) {
  tab.click("File")
  tab.click("Start a new term…")
}

// Fills in the open form for a term, and saves it.
pub fn save_term(tab: BrowserTab, term: Term) {
  tab.type("Term name", term.name)
  tab.type("First day", "{term.first}")
  tab.type("Last day", "{term.last}")
  tab.click("Save term")
}

pub fn start_new_term(tab: BrowserTab, term: Term) {
  open_new_term_form(tab)
  save_term(tab, term)
}
