// A form that's left open while another tab takes away what it's editing.
import json
import test_tabs { BrowserTab, css, open_tab, role }
import ../rules/example { example_plan }
import ../rules/helpers { day, one_week }
import ../rules/term { Term }
import ./page_helpers { open_at, open_file, refusals, shown, start_new_term, term_total, tick }

with test_tabs

const gone = "Nothing was saved. This class is gone from the plan. It was removed, or the term was replaced, after this form was opened."

// It has one Friday.
fn fall() -> Term {
  Term { name: "Fall 2027", first: day("2027-09-06"), last: day("2027-09-10") }
}

fn classes(tab: BrowserTab) -> List<Text> { shown(tab, "#classes tbody strong") }

fn remove_seminar(tab: BrowserTab) {
  tab.click(role(:tab, "Classes"))
  tab.click("Remove Writing seminar")
}

test "an open form doesn't bring back a class that another tab removed" {
  tab = open_at("Classes", example_plan())
  tab.click("Edit Writing seminar")
  remove_seminar(open_tab("/"))
  tab.click("Save class")
  expect classes(tab).size == 6 and term_total(tab) == "$34,958.00"
  expect refusals(tab) == [gone]
}

test "an open form doesn't put its class in another tab's new term" {
  tab = open_at("Classes", example_plan())
  tab.click("Edit Writing seminar")
  start_new_term(open_tab("/"), fall())
  tab.click("Save class")
  expect classes(tab) == [] and tab.texts(css("h1")) == ["Fall 2027"]
  expect refusals(tab) == [gone]
}

test "a class that's being added still goes into another tab's new term" {
  tab = open_at("Classes", example_plan())
  tab.click("Add a class")
  tab.type("Class name", "Drama")
  tab.type("Building", "Theater")
  tab.click("Fri")
  tab.type("Starts", "15:00")
  tab.type("Ends", "15:50")
  start_new_term(open_tab("/"), fall())
  tab.click("Save class")
  expect classes(tab) == ["Drama"] and term_total(tab) == "$182.00"
}

type Form = class | cancellation | quote
type Loss = removed | edited_and_removed | new_term | other_copy

// Each form is about Writing seminar or Open Hands. This returns the name of its button.
fn fill_in(tab: BrowserTab, form: Form) -> Text {
  match form {
    :class => {
      tab.click("Edit Writing seminar")
      tab.type("Ends", "13:45")
      "Save class"
    }
    :cancellation => {
      tab.click(role(:tab, "Cancellations"))
      tab.click("Record a cancellation")
      tab.type("Date of the class", "2027-02-01")
      tick(tab, "Writing seminar")
      "Save cancellation"
    }
    :quote => {
      tab.click(role(:tab, "Agency terms"))
      tab.click("Edit terms of Open Hands")
      "Save terms"
    }
  }
}

fn take_both_away(tab: BrowserTab, loss: Loss) {
  match loss {
    :new_term => start_new_term(tab, fall())
    :other_copy => open_file(tab, json.encode(one_week([])))
    :removed | :edited_and_removed => {
      if loss == :edited_and_removed {
        tab.click("Edit Writing seminar")
        tab.type("Starts", "13:05")
        tab.click("Save class")
      }

      remove_seminar(tab)
      tab.click(role(:tab, "Agency terms"))
      tab.click("Remove Open Hands")
    }
  }
}

test "no form saves anything about what another tab has taken away, however it went" {
  set_time_limit(2m)
  (form, loss) = (Form.all[each(0..3)], Loss.all[each(0..4)])
  tab = open_at("Classes", example_plan())
  other = open_tab("/")
  other.click(role(:tab, "Classes"))
  save = fill_in(tab, form)
  take_both_away(other, loss)
  left = other.stored(:unsent, "interpreter-hours")

  // A quote's form closes with its card.
  expect tab.is_visible(save) == (form != :quote)
  if form != :quote { tab.click(save) }
  expect tab.stored(:unsent, "interpreter-hours") == left
  if form == :class {
    expect refusals(tab) == [gone] and tab.value("Ends") == "13:45"
  }
}
