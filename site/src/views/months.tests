import test_tabs { css }
import ../rules/helpers { canceled, small_plan }
import ./opening { open_month, open_with, shown }

with test_tabs

test "a month opens into its dates, with the holiday and the cancellations among them" {
  var plan = small_plan()
  var quote = plan.quote()
  quote.interpreting.preparation = 5
  plan.save_quote(quote)
  plan.cancel(canceled(3, "2027-01-21", "2027-01-18", "09:00"))
  plan.cancel(canceled(3, "2027-01-28", "2027-01-28", "09:00"))
  tab = open_with(plan)
  expect shown(tab, ".month") == [
    "January 2027 1 booking · 2 h billed $400.00",
    "February 2027 4 bookings · 12 h billed $880.00",
  ]

  open_month(tab, "January 2027")
  expect shown(tab, "tbody tr") == [
    "Mon, Jan 18 Founders' Day (no classes) – – – – – $0.00",
    "Thu, Jan 21 Civics (canceled in time) 1:00 PM – 2:15 PM – – – – – $0.00",
    "Mon, Jan 25 Algebra + Botany 9:00 AM – 10:50 AM · 1 interpreter 2 $120.00 $10.00 $20.00 – $150.00",
    "Thu, Jan 28 Civics (canceled late) 1:00 PM – 2:15 PM · 2 interpreters – – – – $250.00 $250.00",
  ]

  tab.click("Open all months")
  expect shown(tab, "tbody tr")[5]
    == "Thu, Feb 4 Civics 1:00 PM – 2:15 PM · 2 interpreters 4 $240.00 $10.00 $40.00 – $290.00"
  tab.click("Close all months")
  expect tab.count(css("tbody tr")) == 0
}

test "each day's bar is as tall as its cost, and stands at its date" {
  tab = open_with(small_plan())
  left = tab.bounding_boxes(css(".bars"))[0].x
  bars = tab.bounding_boxes(css(".bars span:not(.idle)"))
  expect bars.map(bar => bar.height) == [32.0, 16.0, 32.0, 16.0, 32.0, 16.0, 32.0]
  expect bars.map(bar => (bar.x - left) / 10.0 + 1.0) == [21.0, 25.0, 28.0, 1.0, 4.0, 8.0, 11.0]
}
