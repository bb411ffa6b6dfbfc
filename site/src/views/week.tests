import test_tabs { BrowserTab, css, role }
import ../rules/course { Course }
import ../rules/helpers { canceled, monday_class, small_plan }
import ./page_helpers { open_at, shown }

with test_tabs

// Measures bars against the chart's first hour, in minutes from its start.
fn measure(tab: BrowserTab, selector: Str) -> List<(F64, F64)> {
  hour = tab.bounding_boxes(css(".hours small"))[0]
  tab.bounding_boxes(css(selector)).map(
    bar => (
      (60.0 * (bar.x - hour.x) / hour.width).round(),
      (60.0 * (bar.x + bar.width - hour.x) / hour.width).round(),
    )
  )
}

test "each person's bar covers their classes, and runs on to the end of the minimum" {
  tab = open_at("Week by week", small_plan())
  expect tab.is_visible("Founders' Day") and tab.is_disabled("Previous week")
  tab.click("Next week")
  expect shown(tab, "#week-total") == ["Mon, Jan 25 – Sun, Jan 31: $420.00"]
  expect shown(tab, ".date small") == ["$140.00", "$0.00", "$0.00", "$280.00", "$0.00"]
  expect shown(tab, ".hours small")[0] == "9:00 AM"
  expect measure(tab, ".meeting") == [(0.0, 50.0), (60.0, 110.0), (240.0, 315.0), (240.0, 315.0)]
  expect measure(tab, ".bar.paid") == [(0.0, 120.0), (240.0, 360.0), (240.0, 360.0)]
}

test "bookings at the same time get rows of their own" {
  var plan = small_plan()
  plan.add_or_update_course(Course {
    ..monday_class(4, "14:30", "15:00"),
    days: [:thursday],
    service: :captioning,
  })

  bookings = open_at("Week by week", plan).bounding_boxes(css(".booking"))
  expect bookings.size == 2 and not bookings[0].overlaps(bookings[1])
}

test "canceled classes are marked, and a booking opens its day" {
  var plan = small_plan()
  plan.cancel(canceled(2, "2027-02-08", "2027-02-08", "08:00"))
  plan.cancel(canceled(3, "2027-02-11", "2027-02-08", "08:00"))
  tab = open_at("Week by week", plan)
  tab.click("Week 4")
  expect shown(tab, ".meeting")
    == ["Algebra Hall", "Botany Canceled late", "Civics Canceled in time"]
  tab.click(css(".booking button"))
  expect tab.is_visible("Monday, February 8, 2027")
}

test "shortening the term moves to its last week" {
  tab = open_at("Week by week", small_plan())
  tab.click("Week 4")
  tab.click(role(:tab, "Calendar"))
  tab.click("Change name or dates")
  tab.type("Last day", "2027-01-26")
  tab.click("Save term")
  tab.click(role(:tab, "Week by week"))
  expect tab.is_visible("Week 2 of 2") and tab.is_disabled("Next week")
}

test "each week's bar is as tall as its cost" {
  bars = open_at("Week by week", small_plan()).bounding_boxes(css(".week span"))
  expect bars.map(bar => (3.0 * bar.height / bars[1].height).round()) == [2.0, 3.0, 3.0, 3.0]
}
