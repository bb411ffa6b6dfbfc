import json
import test_tabs { css, open_tab, role }
import ../rules/helpers {
  canceled, day, evening_quote, full_morning, long_stay_quote, night_class, short_term, small_plan,
}
import ../rules/plan { Plan }
import ../rules/quote { Quote }
import ../rules/term { Term }
import ./page_helpers {
  enter, open_file, open_new_term_form, open_with, save_term, shown, start_new_term, term_total,
}

with test_tabs

fn autumn() -> Term {
  Term { name: "Autumn", first: day("2027-09-01"), last: day("2027-12-10") }
}

test "the example gives way to an empty term, whose rates are marked as samples" {
  tab = open_tab("/")
  tab.click("Start your own term")
  expect tab.has_text(css("dialog"), "This replaces the example.")
  tab.click("Save term")
  expect tab.count(css(".field-error")) > 0
  save_term(tab, autumn())
  expect term_total(tab) == "$0.00" and tab.is_visible("estimated with Sample rates")
  expect not tab.is_visible("Start your own term")

  tab.click("Add the classes")
  expect tab.is_visible("There are no classes yet.")
  tab.click(role(:tab, "Week by week"))
  expect tab.is_visible("Wed, Sep 1 – Sun, Sep 5: $0.00")
}

test "a quote and a walk that were entered in the example carry over to one's own term" {
  tab = open_tab("/")
  tab.click(role(:tab, "Agency terms"))
  tab.click("Add a quote")
  tab.type("Agency", "Real Signs")
  tab.click("Save terms")
  tab.click(role(:tab, "Classes"))
  enter(tab, "Usual walk between buildings min", "17")
  open_new_term_form(tab)
  warning = shown(tab, "dialog small").join("")
  save_term(tab, autumn())

  tab.click(role(:tab, "Agency terms"))
  expect shown(tab, ".card h3") == ["Real Signs"]
  tab.click(role(:tab, "Classes"))
  expect tab.value("Usual walk between buildings min") == "17"
  expect warning.contains("save a copy first")
}

test "a new term keeps real quotes, and can be undone" {
  tab = open_with(small_plan())
  start_new_term(tab, autumn())
  expect term_total(tab) == "$0.00" and tab.is_visible("estimated with Plain")
  tab.click("Undo")
  expect term_total(tab) == "$1,540.00"
}

test "a new term keeps an example's quote whose only change is to its evening terms" {
  var plan = example_plan()
  quote = each(evening_quote(), Quote { ..plan.quote(), crossing: :whole })
  plan.save_quote(quote)
  expect plan.for_new_term(short_term()).quotes == [quote]
}

test "a new term keeps an example's quote whose only change is a long-stay rate" {
  var plan = example_plan()
  plan.save_quote(long_stay_quote())
  expect plan.for_new_term(short_term()).quotes == [long_stay_quote()]
}

test "a saved copy opens in another browser" {
  var plan = small_plan()
  plan.cancel(canceled(3, "2027-01-21", "2027-01-01", "09:00"))
  office = open_with(plan)
  office.click("File")
  office.click("Save a copy")

  home = open_tab("/", browser: "home")
  open_file(home, office.downloads()[0].body)
  expect term_total(home) == "$1,260.00"
}

test "a file in which two classes have one id is refused, and nothing changes" {
  tab = open_with(small_plan())
  open_file(tab, json.encode(small_plan()).replace(`"id":2`, `"id":1`))
  expect tab.is_visible("That file isn't a term that was saved from this page.")
  tab.click("Close")
  expect term_total(tab) == "$1,540.00"
}

test "a file that cancels one meeting twice is refused" {
  var plan = small_plan()
  plan.cancel(canceled(3, "2027-01-21", "2027-01-21", "09:00"))
  plan.cancel(canceled(3, "2027-01-28", "2027-01-01", "09:00"))
  tab = open_with(small_plan())
  open_file(tab, json.encode(plan).replace("2027-01-28", "2027-01-21"))
  expect tab.is_visible("That file isn't a term that was saved from this page.")
}

test "a file is refused if a rate is below the ordinary one, or business hours don't end later" {
  saved = json.encode(night_class())
  damaged = [
    saved.replace(`"evening":90.00`, `"evening":71.99`),
    saved.replace(`"weekend":108.00`, `"weekend":71.99`),
    saved.replace(`"hourly":72.00`, `"hourly":95.00`),
    saved.replace(`"start":"08:00:00"`, `"start":"17:00:00"`),
    saved.replace(`"end":"17:00:00"`, `"end":"08:00:59"`),
    saved.replace(`"crossing":"split"`, `"crossing":"half"`),
  ]

  expect json.try_decode<Plan>(saved) == night_class()
  expect damaged.all(text => json.try_decode<Plan>(text) is none)
  tab = open_with(small_plan())
  open_file(tab, damaged[0])
  expect tab.is_visible("That file isn't a term that was saved from this page.")
  tab.click("Close")
  expect term_total(tab) == "$1,540.00"
}

// As the page saved it before a quote had evening and weekend rates.
const earlier_copy = """
  \{"term":\{"name":"Week","first":"2027-01-25","last":"2027-01-31","holidays":[]},
  "quotes":[\{"id":1,"agency":"Bridgeway Access",
  "interpreting":\{"hourly":72.00,"minimum":120,"pair_over":60,"preparation":15,"travel_time":0,
  "travel_fee":20.00},
  "captioning":\{"hourly":110.00,"minimum":90,"preparation":15,"travel_time":0,"travel_fee":20.00},
  "step":15,"allows_joining":true,"longest_wait":60,"notice_hours":48,
  "notice_skips_weekends":true,"late_percent":100}],"quote_id":1,
  "courses":[\{"id":1,"name":"Algebra","student":"","service":"interpreting","building":"Hall",
  "days":["monday"],"start":"18:00:00","end":"18:50:00","rhythm":"weekly",
  "is_always_paired":false,"needs_preparation":true}],
  "campus":\{"between_buildings":10,"within_building":0,"walks":[]},
  "cancellations":[],"invoices":\{},"is_example":false}
  """

test "a copy from before there were evening rates has neither new rate, and costs what it did" {
  quote = json.decode<Plan>(earlier_copy).quote()
  expect [quote.interpreting, quote.captioning].all(it => it.evening is none and it.weekend is none)
  expect "{quote.business_hours.start} {quote.business_hours.end}" == "08:00:00 17:00:00"
  expect quote.crossing == :split

  tab = open_tab("/")
  open_file(tab, earlier_copy)
  expect term_total(tab) == "$182.00"
  tab.store(:unsent, "interpreter-hours", earlier_copy)
  tab.reload()
  expect term_total(tab) == "$182.00"
}

test "a file is refused if its long-stay terms break a rule" {
  saved = json.encode(full_morning())
  (rate, length) = (`"long_stay":60.00`, `"long_stay_from":240`)
  damaged = [
    saved.replace(rate, `"long_stay":72.01`),
    saved.replace(rate, `"long_stay":-1.00`),
    saved.replace(`"hourly":72.00`, `"hourly":59.00`),
    saved.replace(length, `"long_stay_from":120`),
    saved.replace(length, `"long_stay_from":1441`),
    saved.replace(`"minimum":120`, `"minimum":240`),
    saved.replace("{length},", ""),
    saved.replace("{rate},", ""),
  ]

  allowed = [
    saved.replace(rate, `"long_stay":72.00`),
    saved.replace(length, `"long_stay_from":121`),
    saved.replace(length, `"long_stay_from":1440`),
  ]

  expect json.try_decode<Plan>(saved) == full_morning()
  expect damaged.all(text => json.try_decode<Plan>(text) is none)
  expect allowed.all(text => text != saved and json.try_decode<Plan>(text) is not none)
  tab = open_with(small_plan())
  open_file(tab, damaged[0])
  expect tab.is_visible("That file isn't a term that was saved from this page.")
  tab.click("Close")
  expect term_total(tab) == "$1,540.00"
}

// As the page saved it before a quote had long-stay rates.
const earlier_morning = """
  \{"term":\{"name":"Week","first":"2027-01-25","last":"2027-01-31","holidays":[]},
  "quotes":[\{"id":1,"agency":"Bridgeway Access",
  "interpreting":\{"hourly":72.00,"minimum":120,"pair_over":60,"preparation":15,"travel_time":0,
  "travel_fee":20.00},
  "captioning":\{"hourly":110.00,"minimum":90,"preparation":15,"travel_time":0,"travel_fee":20.00},
  "step":15,"allows_joining":true,"longest_wait":60,"notice_hours":48,
  "notice_skips_weekends":true,"late_percent":100,
  "business_hours":\{"start":"08:00:00","end":"17:00:00"},"crossing":"split"}],"quote_id":1,
  "courses":[
  \{"id":1,"name":"Class 1","student":"","service":"interpreting","building":"Hall",
  "days":["monday"],"start":"09:00:00","end":"09:50:00","rhythm":"weekly",
  "is_always_paired":false,"needs_preparation":true},
  \{"id":2,"name":"Class 2","student":"","service":"interpreting","building":"Hall",
  "days":["monday"],"start":"10:00:00","end":"10:50:00","rhythm":"weekly",
  "is_always_paired":false,"needs_preparation":true},
  \{"id":3,"name":"Class 3","student":"","service":"interpreting","building":"Hall",
  "days":["monday"],"start":"11:00:00","end":"11:50:00","rhythm":"weekly",
  "is_always_paired":false,"needs_preparation":true},
  \{"id":4,"name":"Class 4","student":"","service":"interpreting","building":"Hall",
  "days":["monday"],"start":"12:00:00","end":"12:50:00","rhythm":"weekly",
  "is_always_paired":false,"needs_preparation":true}],
  "campus":\{"between_buildings":10,"within_building":0,"walks":[]},
  "cancellations":[],"invoices":\{},"is_example":false}
  """

test "a copy from before there were long-stay rates has none, and costs what it did" {
  expect json.decode<Plan>(earlier_morning) == full_morning(quote: example_plan().quote())

  tab = open_tab("/")
  open_file(tab, earlier_morning)
  expect term_total(tab) == "$380.00"
  tab.store(:unsent, "interpreter-hours", earlier_morning)
  tab.reload()
  expect term_total(tab) == "$380.00"
}

test "the page says so if what it saved can't be read" {
  tab = open_tab("/")
  tab.store(each(:unsent, :local), "interpreter-hours", "damaged")
  tab.reload()
  expect tab.has_text(role(:alert), "can't be read")
}
