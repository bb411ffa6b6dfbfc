import csv
import test_tabs { css, open_tab, role }
import ../rules/course { Course }
import ../rules/helpers {
  canceled, crowded_plan, day, evening_quote, night_class, one_week, small_plan,
}
import ../rules/plan { Plan }
import ../rules/quote { Quote, Rates }
import ../rules/term { Term }
import ./page_helpers { enter, open_month, open_with, shown, term_total, tick }

with test_tabs

test "a month opens into its dates, with the holiday and the cancellations among them" {
  var plan = small_plan()
  var quote = plan.quote()
  quote.interpreting.preparation = 5
  plan.save_quote(quote)
  plan.cancel(canceled(3, "2027-01-21", "2027-01-18", "09:00"))
  plan.cancel(canceled(3, "2027-01-28", "2027-01-28", "09:00"))
  tab = open_with(plan)
  expect shown(tab, ".month") == [
    "January 2027 1 booking · 2 h billed $400.00",
    "February 2027 4 bookings · 12 h billed $880.00",
  ]

  open_month(tab, "January 2027")
  expect shown(tab, "tbody tr") == [
    "Mon, Jan 18 Founders' Day (no classes) – – – – – $0.00",
    "Thu, Jan 21 Civics (canceled in time) 1:00 PM – 2:15 PM – – – – – $0.00",
    "Mon, Jan 25 Algebra + Botany 9:00 AM – 10:50 AM · 1 interpreter 2 $120.00 $10.00 $20.00 – $150.00",
    "Thu, Jan 28 Civics (canceled late) 1:00 PM – 2:15 PM · 2 interpreters – – – – $250.00 $250.00",
  ]

  tab.click("Open all months")
  expect shown(tab, "tbody tr")[5]
    == "Thu, Feb 4 Civics 1:00 PM – 2:15 PM · 2 interpreters 4 $240.00 $10.00 $40.00 – $290.00"
  tab.click("Close all months")
  expect tab.count(css("tbody tr")) == 0
}

test "each day's bar is as tall as its cost, and stands at its date" {
  tab = open_with(small_plan())
  left = tab.bounding_boxes(css(".bars"))[0].x
  bars = tab.bounding_boxes(css(".bars span:not(.idle)"))
  expect bars.map(bar => bar.height) == [32.0, 16.0, 32.0, 16.0, 32.0, 16.0, 32.0]
  expect bars.map(bar => (bar.x - left) / 10.0 + 1.0) == [21.0, 25.0, 28.0, 1.0, 4.0, 8.0, 11.0]
}

test "an invoice is compared with its own month" {
  tab = open_with(small_plan())
  open_month(tab, "February 2027")
  field = "Invoiced for February 2027 $"
  enter(tab, field, "1,000.50")
  expect shown(tab, ".figures") == ["$700.00", "Invoice is $160.50 over $840.00"]
  enter(tab, field, "839.99")
  expect shown(tab, ".badge") == ["Invoice is $0.01 under"]
  enter(tab, field, "840")
  expect shown(tab, ".badge") == ["Invoice matches"]
  enter(tab, field, "")
  expect shown(tab, ".badge") == []
}

test "the spreadsheet has every line, and can't run a name as a formula" {
  var plan = small_plan()
  plan.add_or_update_course(Course { ..plan.courses[0], name: "=Algebra", student: "Ana" })
  tab = open_with(plan)
  tab.click("CSV")
  rows = csv.rows(tab.downloads()[0].text(), ',').map(cells => cells.join(","))
  expect rows.size == 9
  expect rows[1..4] == [
    "2027-01-18,,,Founders' Day (no classes),,,0,0.00,0.00,0.00,0.00,0.00,0.00,0.00",
    "2027-01-21,13:00,14:15,Civics,,Interpreting,2,4.00,240.00,0.00,0.00,40.00,0.00,280.00",
    "2027-01-25,09:00,10:50,'=Algebra + Botany,Ana,Interpreting,1,2.00,120.00,0.00,0.00,20.00,0.00,140.00",
  ]
}

test "the extra has a column in the spreadsheet, and in every month of a term that has any" {
  var plan = night_class()
  plan.set_term(Term { ..plan.term, last: day("2027-02-01") })
  plan.cancel(canceled(1, "2027-02-01", "2027-01-04", "09:00"))
  tab = open_with(plan)
  tab.click("Open all months")
  expect shown(tab, "thead tr") == List.filled(
    2,
    "Date Booking Hours Time Evening and weekend Preparation Travel Late fee Total",
  )
  expect shown(tab, "tbody tr")[0]
    == "Mon, Jan 25 Algebra 6:00 PM – 6:50 PM · 1 interpreter 2 $144.00 $36.00 $18.00 $20.00 – $218.00"

  tab.click("CSV")
  expect csv.rows(tab.downloads()[0].text(), ',')[..2].map(cells => cells[7..].join(",")) == [
    "Hours,Time,Evening and weekend,Preparation,Travel,Late fee,Total",
    "2.00,144.00,36.00,18.00,20.00,0.00,218.00",
  ]

  // The column goes with the last of the extra, and comes back with it.
  tab.click("Mon, Jan 25")
  tab.click("Record a cancellation")
  tab.type("Agency told on", "2027-01-04")
  tick(tab, "Algebra")
  tab.click("Save cancellation")
  tab.click("Close")
  expect shown(tab, "thead tr")[0] == "Date Booking Hours Time Preparation Travel Late fee Total"
  tab.click("Undo")
  expect shown(tab, "thead tr")[0].contains("Evening and weekend")
}

test "the example costs what it did under each quote, and has no column for the extra" {
  tab = open_tab("/")
  tab.click("Open all months")
  expect term_total(tab) == "$40,034.00"
  expect shown(tab, "thead tr")
    == List.filled(4, "Date Booking Hours Time Preparation Travel Late fee Total")
  tab.click(role(:tab, "Agency terms"))
  expect shown(tab, ".cost strong") == ["$40,034.00", "$47,708.00"] and shown(tab, ".extra") == []
}

test "a printout has the open months and the assumptions, and no controls" {
  tab = open_with(small_plan())
  open_month(tab, "January 2027")
  expect tab.is_visible("Print") and not tab.is_visible("What this estimate assumes")
  tab.set_printing(true)
  expect tab.is_visible("What this estimate assumes") and not tab.is_visible("Print")
  expect shown(tab, ".month-total") == ["$700.00", "$840.00"] and tab.is_visible("Thu, Jan 28")
  expect shown(tab, ".print-only p") == [
    "After a cancellation, the estimate supposes that the agency rebooks the day in the cheapest way, so it can be lower than the invoice.",
    "Meetings before cancellations: Algebra (3); Botany (3); Civics (4).",
    "No classes on: Founders' Day (Mon, Jan 18).",
  ]
}

test "a crowded month shows every row, and they add up to its total" {
  set_time_limit(2m)
  tab = open_with(crowded_plan())
  open_month(tab, "March 2027")
  rows = shown(tab, "tbody td:last-child")
  expect rows.size > 100  // That is several pages of an ordinary table.
  expect rows.sum(text => read_cents(text)) == read_cents(shown(tab, ".month-total")[2])
}

fn read_cents(amount: Str) -> Int {
  amount.replace("$", "").replace(",", "").replace(".", "").to_int()
    else panic("that isn't an amount")
}

// Each column has an amount, and most have four figures.
fn dear_plan() -> Plan {
  var quote = Quote { ..evening_quote(), late_percent: 50 }
  quote.interpreting = Rates { ..quote.interpreting, hourly: 250, evening: 500, weekend: 600 }
  classes = [
    ("Introduction to Electroencephalography", "15:00", "19:50"),
    ("Comparative Constitutional Law", "20:00", "22:50"),
  ]

  var plan = one_week(classes, quote: quote)
  plan.add_or_update_course(Course { ..plan.courses[0], days: [:monday, :wednesday, :saturday] })
  plan.cancel(canceled(2, "2027-01-25", "2027-01-25", "07:00"))
  plan
}

test "a month's lines fit a printed page with the extra's column" {
  tab = open_with(dear_plan())
  tab.click("Open all months")

  // That's A4 with margins of 15 mm.
  tab.resize(680, 1000)
  tab.set_printing(true)
  expect tab.is_visible("Evening and weekend") and tab.is_visible("$3,500.00")
  (table, month) = (tab.bounding_box(css("table")), tab.bounding_box(css(".month")))
  expect table.x + table.width <= month.x + month.width
}
