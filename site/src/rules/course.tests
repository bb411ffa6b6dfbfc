import json
import ./helpers { day, monday_class, short_term }
import ./term { Holiday }

fn lecture() -> Course { monday_class(1, "09:00", "09:50") }

fn days_of_month(course: Course, term: Term) -> List<Int> {
  course.dates(term).map(date => Int(date.day))
}

test "a class meets on its weekdays, from the term's first day to its last" {
  course = Course { ..lecture(), days: [:friday, :monday] }
  expect days_of_month(course, short_term()) == [18, 22, 25, 29, 1, 5, 8, 12]
}

test "a holiday is skipped, and so are both ends of a break" {
  var term = short_term()
  term.holidays.push(Holiday { name: "Holiday", first: day("2027-01-18") })
  term.holidays.push(Holiday { name: "Break", first: day("2027-01-29"), last: day("2027-02-05") })
  expect days_of_month(Course { ..lecture(), days: [:monday, :friday] }, term) == [22, 25, 8, 12]
}

test "a class's own dates narrow the term, and never widen it" {
  late = Course { ..lecture(), first: day("2027-02-01"), last: day("2027-06-01") }
  early = Course { ..lecture(), first: day("2026-01-01"), last: day("2027-01-25") }
  expect days_of_month(late, short_term()) == [1, 8]
  expect days_of_month(early, short_term()) == [18, 25]
}

test "alternate weeks count from the first meeting, and a holiday doesn't shift them" {
  lab = Course { ..lecture(), rhythm: :alternate_weeks }
  expect days_of_month(lab, short_term()) == [18, 1]
  expect days_of_month(Course { ..lab, first: day("2027-01-19") }, short_term()) == [25, 8]

  holiday = Holiday { name: "Holiday", first: day("2027-01-18") }
  expect days_of_month(lab, Term { ..short_term(), holidays: [holiday] }) == [1]
}

test "a class that starts midweek meets on the rest of that week's days, and a fortnight later" {
  lab = Course { ..lecture(), days: [:monday, :friday], rhythm: :alternate_weeks }
  expect days_of_month(Course { ..lab, first: day("2027-01-20") }, short_term()) == [22, 1, 5]
  expect days_of_month(Course { ..lab, first: day("2027-01-22") }, short_term()) == [22, 1, 5]
  expect days_of_month(Course { ..lab, first: day("2027-01-23") }, short_term()) == [25, 29, 8, 12]
}

test "alternate weeks carry on through a year of 53 weeks, from a first date before the term" {
  lab = Course { ..lecture(), rhythm: :alternate_weeks, first: day("2026-12-28") }
  expect days_of_month(lab, short_term()) == [25, 8]
}

test "a saved class that ends as it starts isn't read" {
  saved = json.encode(lecture())
  expect json.try_decode<Course>(saved) == lecture()
  expect json.try_decode<Course>(saved.replace("09:50", "09:00")) is none
}
