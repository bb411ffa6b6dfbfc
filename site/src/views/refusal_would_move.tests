// Changes to the term's dates that would move a class on the dates that stay in it.
import test_tabs { BrowserTab, role }
import ../rules/course { Course }
import ../rules/example { example_plan }
import ../rules/helpers { canceled }
import ./page_helpers { open_at, refusals, term_total }

with test_tabs

const lab_alone = "Nothing was saved. This would change the weeks in which Biology lab meets, since it counts every other week from the term's first day. Giving it a first date on the Classes tab would allow the change."

fn begin_on(tab: BrowserTab, first: Str) {
  tab.click("Change name or dates")
  tab.type("First day", first)
  tab.click("Save term")
}

test "a first day that would move the lab is refused, until the lab has a first date" {
  (first, total) = each(("2027-01-08", "$40,234.00"), ("2027-01-18", "$37,056.00"))
  tab = open_at("Calendar", example_plan())
  begin_on(tab, first)
  expect term_total(tab) == "$40,034.00" and refusals(tab) == [lab_alone]
  expect tab.value("First day") == first and tab.is_disabled("Undo")

  tab.click("Discard")
  tab.click(role(:tab, "Classes"))
  tab.click("Edit Biology lab")
  tab.type("First date (optional)", "2027-01-15")
  tab.click("Save class")
  tab.click(role(:tab, "Calendar"))
  begin_on(tab, first)
  expect term_total(tab) == total and refusals(tab) == []
}

test "a first day that leaves the lab in its weeks is accepted" {
  (first, total) = each(("2027-01-12", "$39,652.00"), ("2026-12-28", "$45,554.00"))
  tab = open_at("Calendar", example_plan())
  begin_on(tab, first)
  expect term_total(tab) == total and refusals(tab) == []
}

test "the refusal names each class that would move, and comes before the one for late fees" {
  var plan = example_plan()
  lab = plan.courses[4]
  plan.add_or_update_course(Course { ..lab, id: 8, name: "Pottery" })
  plan.add_or_update_course(Course { ..lab, id: 9, name: "Choir", days: [:monday] })
  plan.cancel(canceled(lab.id, "2027-01-29", "2027-01-29", "08:00"))
  tab = open_at("Calendar", plan)
  begin_on(tab, "2027-01-08")
  expect refusals(tab) == [
    "Nothing was saved. This would change the weeks in which Biology lab and Pottery meet, since they count every other week from the term's first day. Giving each a first date on the Classes tab would allow the change.",
  ]
}
