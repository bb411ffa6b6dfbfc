// What the page's tests share.
import json
import test_tabs { BrowserTab, css, open_blank_tab, role }
import ../rules/plan { Plan }

pub fn open_with(plan: Plan, language: Str? = none) -> BrowserTab {
  tab = open_blank_tab()
  if language is some(tag) { tab.set_language(tag) }
  tab.visit("/")
  tab.store(:unsent, "interpreter-hours", json.encode(plan))
  tab.reload()
  tab
}

pub fn term_total(tab: BrowserTab) -> Text { tab.texts(css("#term-total")).join("") }

pub fn open_month(tab: BrowserTab, name: Str) { tab.click(css(".month .title strong", text: name)) }

// Some browsers put a narrow space before AM and PM.
pub fn shown(tab: BrowserTab, selector: Str) -> List<Text> {
  tab.texts(css(selector)).map(text => text.replace("\u{202f}", " "))
}

pub fn open_at(name: Str, plan: Plan) -> BrowserTab {
  tab = open_with(plan)
  tab.click(role(:tab, name))
  tab
}

pub fn enter(tab: BrowserTab, field: Str, text: Str) {
  tab.type(field, text)
  tab.press("enter")
}

pub fn open_file(tab: BrowserTab, contents: [u8]) {
  tab.add_file("term.json", "application/json", contents)
  tab.click("File")
  tab.click("Open a saved copy…")
  tab.drop_files(css(".drop-zone"), ["term.json"])
}
