import test_tabs
import ../rules/course { Course }
import ../rules/helpers { monday_class, small_plan }
import ./page_helpers { enter, open_at, shown, term_total }

with test_tabs

test "a walk that's longer than the break parts two classes, until it's cleared" {
  tab = open_at("Classes", small_plan())
  expect shown(tab, "#walks tbody tr") == ["Hall and Barn 10 min min Yes"]
  enter(tab, "Minutes from Hall to Barn", "11")
  expect term_total(tab) == "$1,960.00" and tab.is_visible("Too far")
  enter(tab, "Minutes from Hall to Barn", "")
  expect term_total(tab) == "$1,540.00"
}

test "the usual walk applies unless one has been timed, and nonsense is turned down" {
  tab = open_at("Classes", small_plan())
  enter(tab, "Usual walk between buildings min", "-3")
  expect tab.is_disabled("Undo")
  enter(tab, "Usual walk between buildings min", "15")
  expect term_total(tab) == "$1,960.00"
  enter(tab, "Minutes from Hall to Barn", "5")
  expect term_total(tab) == "$1,540.00"
}

test "changing rooms within a building can take time too" {
  var plan = small_plan()
  plan.add_or_update_course(monday_class(2, "10:00", "10:50"))
  tab = open_at("Classes", plan)
  enter(tab, "Within one building min", "11")
  expect term_total(tab) == "$1,960.00"
}

test "each pair of buildings is listed once, by its shortest break" {
  var plan = small_plan()
  plan.add_or_update_course(monday_class(4, "10:55", "11:30"))
  plan.add_or_update_course(Course {
    ..monday_class(5, "15:00", "16:00"),
    building: "Gym",
    days: [:thursday],
  })

  expect shown(open_at("Classes", plan), "#walks tbody tr")
    == ["Barn and Hall 5 min min Too far", "Hall and Gym 45 min min Yes"]
}
