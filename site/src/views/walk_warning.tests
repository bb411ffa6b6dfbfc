// The class form's warning that a change of building leaves a timed walk behind.
import random
import test_tabs { BrowserTab }
import ../rules/campus { Place }
import ../rules/course { Course, Weekday }
import ../rules/example { example_plan }
import ../rules/helpers { clock, monday_class, one_week }
import ../rules/plan { Plan }
import ./opening { enter, open_at, shown, term_total }

with test_tabs

fn warnings(tab: BrowserTab) -> List<Text> { shown(tab, "dialog .dropped-walks p") }

const advice = "To keep a time, save the class and then enter it under Walking times."

test "respelling a building warns of its timed walk, which isn't copied" {
  tab = open_at("Classes", example_plan())
  tab.click("Edit Film Studies")
  tab.type("Building", "Arts Annexe")
  expect warnings(tab) == [
    "The walk between Arts Annex and Science Center is timed at 20 minutes. From Arts Annexe, it would take the usual 10 minutes.",
    advice,
  ]

  tab.click("Save class")
  expect term_total(tab) == "$37,784.00"
  enter(tab, "Minutes from Science Center to Arts Annexe", "20")
  expect term_total(tab) == "$40,034.00"
}

test "the warning comes at either end of the walk" {
  tab = open_at("Classes", example_plan())
  tab.click("Edit Physics 120")
  tab.type("Building", "Science Centre")
  expect warnings(tab) == [
    "The walk between Science Center and Arts Annex is timed at 20 minutes. From Science Centre, it would take the usual 10 minutes.",
    advice,
  ]
}

test "there's no warning for another service's walk, the same building, or no walk at all" {
  (name, building) = each(
    ("Biology 101", "Science Centre"),
    ("Film Studies", "arts  annex"),
    ("Film Studies", "Science Center"),
  )

  tab = open_at("Classes", example_plan())
  tab.click("Edit {name}")
  tab.type("Building", building)
  expect warnings(tab) == []
}

const buildings: List<Text> = ["Hall", "Barn", "Gym", "Mill", "Tower"]

// Twelve classes of an hour, which often touch or overlap. Two walks in three are timed.
fn drawn_plan(seed: u32) -> Plan {
  var rng = random.new(seed), plan = one_week([])
  for id in 0..12 {
    start = 9 * 60 + 30 * rng.below(5)
    plan.save_course(Course {
      ..monday_class(id, "09:00", "10:00"),
      building: buildings[rng.below(5)],
      service: if rng.below(4) == 0 { :captioning } else { :interpreting },
      days: [Weekday.all[rng.below(2)], Weekday.all[2 + rng.below(2)]],
      start: clock(start),
      end: clock(start + 60),
    })
  }

  for position, from in buildings {
    for to in buildings[..position] {
      if rng.below(3) > 0 {
        plan.campus.set_walk(Place(from), Place(to), 5 + 5 * rng.below(5))
      }
    }
  }

  plan
}

// A slow model of the warning, for a class that was in the building `from`.
fn due_warnings(from: Str, edited: Course, plan: Plan) -> List<Text> {
  var due = List<Text>()
  for to in buildings {
    timed = plan.campus.timed_walk(Place(from), Place(to)) else continue
    if to == edited.building { continue }
    if plan.campus.timed_walk(Place(edited.building), Place(to)) is not none { continue }
    for other in plan.courses {
      if other.building == to
          and other.service == edited.service
          and Weekday.all.any(day => other.days.has(day) and edited.days.has(day))
          and max(other.start, edited.start) >= min(other.end, edited.end) {
        due.push(
          "The walk between {from} and {to} is timed at {timed} minutes. From {edited.building}, it would take the usual 10 minutes."
        )
        break
      }
    }
  }

  if not due.is_empty() { due.push(advice) }
  due
}

test "whatever else is edited, the form names just the timed walks that would become usual" (
  seed: u32,
) {
  set_time_limit(3m)
  plan = drawn_plan(seed)
  tab = open_at("Classes", plan)
  for saved in plan.courses[..2] {
    tab.click("Edit {saved.name}")
    for edited in [saved, Course { ..saved, service: :interpreting, end: clock(12 * 60) }] {
      tab.type("Service", edited.service.label)
      tab.type("Ends", "{edited.end}"[..5])
      for building in buildings + ["Annex"] {
        tab.type("Building", building)
        due = due_warnings(saved.building, Course { ..edited, building }, plan)
        expect warnings(tab).sorted() == due.sorted()
      }
    }

    tab.click("Discard")
  }
}
