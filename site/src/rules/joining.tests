import ./campus { Place }
import ./helpers { meeting, plain_quote }

fn groups(meetings: [Meeting], quote: Quote = plain_quote(), campus: Campus = Campus {}) -> Text {
  bookings = arrange(meetings, quote, campus)
  bookings.map(it => it.meetings.map(booked => "{booked.course_id}").join("+")).sorted().join(" ")
}

test "neighbors are joined, in whatever order they were entered" {
  expect groups([meeting(2, "10:00", "10:50"), meeting(1, "09:00", "09:50")]) == "1+2"
  expect groups([]) == ""
}

test "the break has to be at least as long as the walk" {
  first = meeting(1, "09:00", "09:50")
  expect groups([first, meeting(2, "10:00", "10:50", building: "Gym")]) == "1+2"
  expect groups([first, meeting(2, "09:59", "10:50", building: "Gym")]) == "1 2"
}

test "classes that overlap or need different services are never joined" {
  first = meeting(1, "09:00", "09:50")
  expect groups([first, meeting(2, "09:00", "09:50"), meeting(3, "09:49", "10:30")]) == "1 2 3"
  expect groups([first, Meeting { ..meeting(2, "10:00", "10:20"), service: :captioning }]) == "1 2"
}

test "the agency can forbid joining, or limit the wait" {
  classes = [meeting(1, "09:00", "09:30"), meeting(2, "10:00", "10:30")]
  expect groups(classes, quote: Quote { ..plain_quote(), allows_joining: false }) == "1 2"
  expect groups(classes, quote: Quote { ..plain_quote(), longest_wait: 29 }) == "1 2"
  expect groups(classes, quote: Quote { ..plain_quote(), longest_wait: 30 }) == "1+2"
}

test "classes stay apart unless joining is cheaper, even at a tie" {
  patient = Quote { ..plain_quote(), longest_wait: 600, step: 1 }
  first = meeting(1, "09:00", "10:00")

  // Apart they cost 280, which pays for one trip and 260 minutes.
  expect groups([first, meeting(2, "12:30", "13:19")], quote: patient) == "1+2"
  expect groups([first, meeting(2, "12:30", "13:20")], quote: patient) == "1 2"
}

test "there has to be time to walk between any two classes, in case the middle one is canceled" {
  var campus = Campus {}
  campus.set_walk(Place("Hall"), Place("Farm"), 90)
  classes = [
    meeting(1, "09:00", "09:30"),
    meeting(2, "09:40", "10:10", building: "Gym"),
    meeting(3, "10:50", "11:50", building: "Farm"),
  ]
  expect groups(classes) == "1+2+3"
  expect groups(classes, campus: campus) == "1+2 3"
}
