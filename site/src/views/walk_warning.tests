// The class form's warning that a change of building leaves a timed walk behind.
import test_tabs { BrowserTab }
import ../rules/course { Course }
import ../rules/example { example_plan }
import ../rules/helpers { clock }
import ../rules/plan { Plan }
import ../rules/routes { buildings, drawn_plan, walks_due }
import ./page_helpers { enter, open_at, shown, term_total }

with test_tabs

fn warnings(tab: BrowserTab) -> List<Text> { shown(tab, "dialog .dropped-walks p") }

const advice = "To keep a time, save the class and then enter it under Walking times."

test "respelling a building warns of its timed walk, which isn't copied" {
  tab = open_at("Classes", example_plan())
  tab.click("Edit Film Studies")
  tab.type("Building", "Arts Annexe")
  expect warnings(tab) == [
    "The walk between Arts Annex and Science Center is timed at 20 minutes. From Arts Annexe, it would take the usual 10 minutes.",
    advice,
  ]

  tab.click("Save class")
  expect term_total(tab) == "$37,784.00"
  enter(tab, "Minutes from Science Center to Arts Annexe", "20")
  expect term_total(tab) == "$40,034.00"
}

test "the warning comes at either end of the walk" {
  tab = open_at("Classes", example_plan())
  tab.click("Edit Physics 120")
  tab.type("Building", "Science Centre")
  expect warnings(tab) == [
    "The walk between Science Center and Arts Annex is timed at 20 minutes. From Science Centre, it would take the usual 10 minutes.",
    advice,
  ]
}

test "there's no warning for another service's walk, the same building, or no walk at all" {
  (name, building) = each(
    ("Biology 101", "Science Centre"),
    ("Film Studies", "arts  annex"),
    ("Film Studies", "Science Center"),
  )

  tab = open_at("Classes", example_plan())
  tab.click("Edit {name}")
  tab.type("Building", building)
  expect warnings(tab) == []
}

fn due_warnings(from: Str, edited: Course, plan: Plan) -> List<Text> {
  due = walks_due(from, edited, plan).map(it => {
    "The walk between {from} and {it.to} is timed at {it.minutes} minutes. From {edited.building}, it would take the usual 10 minutes."
  })

  if due.is_empty() { [] } else { due + [advice] }
}

test "whatever else is edited, the form names just the timed walks that would become usual" {
  set_time_limit(2m)
  plan = drawn_plan(each(0, 1))
  tab = open_at("Classes", plan)
  for saved in plan.courses[..2] {
    tab.click("Edit {saved.name}")
    for edited in [saved, Course { ..saved, service: :interpreting, end: clock(12 * 60) }] {
      tab.type("Service", edited.service.label)
      tab.type("Ends", "{edited.end}"[..5])
      for building in buildings + ["Annex"] {
        tab.type("Building", building)
        due = due_warnings(saved.building, Course { ..edited, building }, plan)
        expect warnings(tab).sorted() == due.sorted()
      }
    }

    tab.click("Discard")
  }
}
