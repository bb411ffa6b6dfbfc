import test_tabs { BrowserTab, css, open_blank_tab, open_tab, role }
import ../rules/example { example_plan }
import ../rules/helpers { canceled, evening_quote, one_week, plain_quote, small_plan, two_mondays }
import ../rules/quote { Quote, Rates }
import ./page_helpers {
  begin_canceling, cancel_algebra, open_at, open_month, open_with, shown, term_total, tick,
}

with test_tabs

test "the form prices a cancellation on either side of the deadline" {
  tab = open_at("Cancellations", small_plan())
  begin_canceling(tab, "Civics", "2027-01-28", "2027-01-26", "13:01")
  expect shown(tab, "fieldset .row")
    == ["Civics, 1:00 PM Free until Tue, Jan 26, 1:00 PM Canceled late"]
  expect tab.is_visible("The day now costs $280.00. With this, it will cost $240.00.")

  tab.type("Agency told at", "13:00")
  expect tab.is_visible("The day now costs $280.00. With this, it will cost $0.00.")
  tab.click("Save cancellation")
  expect term_total(tab) == "$1,260.00"
  tab.click("Reinstate Civics on Thu, Jan 28")
  expect term_total(tab) == "$1,540.00"
}

test "the preview is what gets saved, under the chosen quote and on top of earlier records" {
  var plan = small_plan()
  interpreting = Rates { hourly: 120, minimum: 60, travel_fee: 10 }
  plan.save_quote(Quote { ..plain_quote(), id: 2, interpreting, late_percent: 50 })
  plan.quote_id = 2
  plan.cancel(canceled(2, "2027-01-25", "2027-01-25", "08:00"))
  tab = open_at("Cancellations", plan)

  // The two classes share two hours, and Botany's late cancellation frees one of them.
  expect term_total(tab) == "$1,330.00"
  expect shown(tab, ".price") == ["$60.00 in late fees $60.00 less than planned"]
  begin_canceling(tab, "Algebra", "2027-01-25", "2027-01-04", "08:00")
  expect tab.is_visible("The day now costs $190.00. With this, it will cost $60.00.")
  tick(tab, "Botany")
  expect tab.is_visible("The day now costs $190.00. With this, it will cost $0.00.")
  tab.click("Save cancellation")
  expect term_total(tab) == "$1,140.00"
  expect shown(tab, ".price") == ["$0.00 in late fees $250.00 less than planned"]
}

test "canceling a meeting twice leaves one record, which is the earlier" {
  tab = open_at("Cancellations", small_plan())
  for told_on in each(["2027-01-20", "2027-01-28"], ["2027-01-28", "2027-01-20"]) {
    begin_canceling(tab, "Civics", "2027-01-28", told_on, "08:00")
    tab.click("Save cancellation")
  }

  expect term_total(tab) == "$1,260.00" and shown(tab, ".badge") == ["Canceled in time"]
}

// Cancels Algebra on February 1, and gives its verdict and the term's total.
fn outcome_for_algebra(tab: BrowserTab, told_on: Str, told_at: Str) -> Text {
  cancel_algebra(tab, told_on, told_at)
  "{shown(tab, ".classes .badge").join(", ")}: {term_total(tab)}"
}

test "a class that was canceled in time stays free when it's ticked again with a late one" {
  tab = open_at("Cancellations", two_mondays())
  expect outcome_for_algebra(tab, "2027-01-04", "08:00") == "Canceled in time: $546.00"
  begin_canceling(tab, "Algebra", "2027-02-01", "2027-02-01", "07:00")
  tick(tab, "Civics")
  expect tab.is_visible("The day now costs $182.00. With this, it will cost $162.00.")
  expect shown(tab, "fieldset .badge") == ["Canceled in time", "Canceled late"]
  tab.click("Save cancellation")
  expect term_total(tab) == "$526.00"
  expect shown(tab, ".classes small")[0].starts_with("Agency told Mon, Jan 4, 8:00 AM,")
}

test "only the records that are added or changed are counted as canceled" {
  (algebra_told_on, news) = each(
    ("2027-01-04", "Canceled 1 meeting. The total is down $182.00."),
    ("2027-01-05", "Canceled 1 meeting. The total is down $182.00."),
    ("2027-02-01", "Canceled 2 meetings. The total is down $344.00."),
  )

  var plan = two_mondays()
  plan.cancel(canceled(1, "2027-02-01", algebra_told_on, "08:00"))
  tab = open_at("Cancellations", plan)
  begin_canceling(tab, "Algebra", "2027-02-01", "2027-01-05", "08:00")
  tick(tab, "Civics")
  tab.click("Save cancellation")
  expect tab.is_visible(news)
}

test "a late evening class pays its share of the extra, as a late fee" {
  classes = [("Algebra", "16:00", "16:50"), ("Civics", "17:00", "17:50")]
  var plan = one_week(classes, quote: Quote { ..evening_quote(), late_percent: 50 })
  plan.cancel(canceled(1, "2027-01-25", "2027-01-04", "08:00"))
  tab = open_at("Cancellations", plan)
  begin_canceling(tab, "Algebra", "2027-01-25", "2027-01-25", "07:00")
  tick(tab, "Civics")
  expect tab.is_visible("The day now costs $218.00. With this, it will cost $99.00.")
  tab.click("Save cancellation")
  expect tab.is_visible("Canceled 1 meeting. The total is down $119.00.")
  expect shown(tab, ".price") == ["$99.00 in late fees $137.00 less than planned"]
}

test "the earlier telling stands, whatever the verdicts, until the meeting is reinstated" {
  tab = open_at("Cancellations", two_mondays())
  expect outcome_for_algebra(tab, "2027-02-01", "07:00") == "Canceled late: $708.00"
  expect outcome_for_algebra(tab, "2027-02-01", "09:30") == "Canceled late: $708.00"
  expect outcome_for_algebra(tab, "2027-01-04", "08:00") == "Canceled in time: $546.00"
  tab.click("Reinstate Algebra on Mon, Feb 1")
  expect outcome_for_algebra(tab, "2027-02-01", "09:30") == "No-show: $728.00"
}

test "the form says what's on record, and which telling will stand" {
  var plan = two_mondays()
  plan.cancel(canceled(1, "2027-02-01", "2027-01-04", "08:00"))
  plan.cancel(canceled(2, "2027-02-01", "2027-02-01", "14:30"))
  algebra = "Already canceled in time. Agency told Mon, Jan 4, 8:00 AM."
  civics = "Already canceled, as a no-show. Agency told Mon, Feb 1, 2:30 PM."
  stands = "That record stands. To move it to a later time, reinstate the meeting on the Cancellations tab and cancel it afresh."
  tab = open_at("Cancellations", plan)
  begin_canceling(tab, "Algebra", "2027-01-25", "2027-02-01", "07:00")
  expect shown(tab, ".saved-record") == []

  tab.type("Date of the class", "2027-02-01")
  expect shown(tab, ".saved-record") == ["{algebra} {stands}", civics]
  tick(tab, "Civics")
  expect shown(tab, ".saved-record")[1] == "{civics} This earlier time will replace it."
  expect tab.is_visible("The day now costs $182.00. With this, it will cost $162.00.")

  // An equal telling changes nothing.
  tab.type("Agency told at", "14:30")
  expect shown(tab, ".saved-record")[1] == "{civics} {stands}"
  expect shown(tab, "fieldset .badge") == ["Canceled in time", "No-show"]
  tab.click("Save cancellation")
  expect term_total(tab) == "$546.00" and tab.is_disabled("Undo")
}

test "a telling in another tab stands, though this one's form was already open" {
  first = open_at("Cancellations", two_mondays())
  second = open_tab("/")
  second.click(role(:tab, "Cancellations"))
  begin_canceling(second, "Algebra", "2027-02-01", "2027-02-01", "09:30")
  expect outcome_for_algebra(first, "2027-02-01", "07:00") == "Canceled late: $708.00"
  expect second.has_text(css(".saved-record"), "Already canceled late.")
  second.click("Save cancellation")
  expect term_total(first) == "$708.00" and term_total(second) == "$708.00"
}

test "a class that was ticked under another date isn't canceled" {
  tab = open_at("Cancellations", small_plan())
  begin_canceling(tab, "Civics", "2027-01-28", "2027-01-01", "08:00")
  tab.type("Date of the class", "2027-01-18")
  expect tab.is_visible("No class meets on that date.")
  tab.type("Date of the class", "2027-01-25")
  tab.click("Save cancellation")
  expect tab.is_visible("Tick the class that was canceled.")
  tab.click("Discard")
  expect tab.is_disabled("Undo")
}

test "the list gives each cancellation's notice, and each day's price" {
  var plan = small_plan()
  plan.cancel(canceled(3, "2027-02-04", "2027-02-04", "13:20"))
  plan.cancel(canceled(1, "2027-01-25", "2027-01-21", "09:30"))
  plan.cancel(canceled(2, "2027-01-25", "2027-01-21", "09:30"))
  plan.cancel(canceled(1, "2027-01-18", "2027-01-18", "08:00"))
  tab = open_at("Cancellations", plan)
  expect shown(tab, ".classes .two-lines") == [
    "Algebra Doesn't meet that day Agency told Mon, Jan 18, 8:00 AM",
    "Algebra Canceled late Agency told Thu, Jan 21, 9:30 AM, which counts as 47 h 30 min of notice",
    "Botany Canceled in time Agency told Thu, Jan 21, 9:30 AM, which counts as 48 h 30 min of notice",
    "Civics No-show Agency told Thu, Feb 4, 1:20 PM, after the class began, so it's billed in full",
  ]
  expect shown(tab, ".price") == [
    "$0.00 in late fees $0.00 less than planned",
    "$120.00 in late fees $20.00 less than planned",
    "$0.00 in late fees $0.00 less than planned",
  ]
}

test "the tab says that an invoice can be higher than the estimate" {
  tab = open_at("Cancellations", small_plan())
  expect tab.is_visible(
    "After a cancellation, the estimate supposes that the agency rebooks the day in the cheapest way, so it can be lower than the invoice."
  )
}

test "a cancellation can be recorded from its date, which then shows it" {
  tab = open_with(small_plan())
  open_month(tab, "January 2027")
  tab.click("Thu, Jan 28")
  tab.click("Record a cancellation")
  tab.type("Agency told on", "2027-01-01")
  tick(tab, "Civics")
  tab.click("Save cancellation")
  expect shown(tab, "dialog h3") == ["Civics (canceled in time) $0.00"]
}

test "the form supposes that the agency was told just now, by the reader's clock" {
  // A test's clock starts at 9:00 UTC on March 1, 2027.
  tab = open_blank_tab()
  tab.set_time_zone("Pacific/Honolulu")
  tab.visit("/")
  tab.click(role(:tab, "Cancellations"))
  tab.click("Record a cancellation")
  expect tab.value("Agency told on") == "2027-02-28" and tab.value("Agency told at") == "23:00"
}

test "a holiday counts as notice" {
  // Monday, January 18 is Martin Luther King Jr. Day.
  tab = open_at("Cancellations", example_plan())
  begin_canceling(tab, "Biology 101", "2027-01-20", "2027-01-18", "09:00")
  expect shown(tab, "fieldset .row")[0]
    == "Biology 101, 9:00 AM Free until Mon, Jan 18, 9:00 AM Canceled in time"
  expect tab.is_visible("The day now costs $382.00. With this, it will cost $364.00.")
  tab.click("Save cancellation")
  expect term_total(tab) == "$40,016.00"
}
