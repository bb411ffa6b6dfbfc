import ./booking { Meeting }
import ./course { Course }
import ./helpers { day, meeting, monday_class, plain_quote }

fn price_of(meetings: List<Meeting>, quote: Quote = plain_quote()) -> Money {
  price(Booking { service: :interpreting, is_weekend: false, meetings }, quote)
}

test "a short class is charged the minimum and a trip" {
  expect price_of([meeting(1, "09:00", "09:50")]) == 140
}

test "two classes that share a booking pay one minimum and one trip" {
  expect price_of([meeting(1, "09:00", "09:50"), meeting(2, "10:00", "10:50")]) == 140
}

test "time past the minimum is rounded up, and the wait between classes is paid" {
  expect price_of([meeting(1, "09:00", "09:50"), meeting(2, "10:11", "11:01")]) == 155
}

test "a minimum that isn't a whole number of steps isn't rounded up" {
  expect billed_minutes(80, 90, 60) == 90
  expect billed_minutes(91, 90, 60) == 120
}

test "a class needs two people only once it's over the limit" {
  expect price_of([meeting(1, "09:00", "10:00")]) == 140
  expect price_of([meeting(1, "09:00", "10:01")]) == 280
}

test "a class may always need two, and a service may never pair for length" {
  monday = day("2027-01-25")
  short = monday_class(1, "09:00", "09:30")
  long = monday_class(1, "09:00", "17:00")
  expect Meeting.of(Course { ..short, is_always_paired: true }, monday, plain_quote()).people == 2
  expect Meeting.of(Course { ..long, service: :captioning }, monday, plain_quote()).people == 1
}

test "the second person is booked only for the class that needs two" {
  // The first stays 210 minutes and the second 150, and each makes a trip.
  expect price_of([meeting(1, "09:00", "09:50"), meeting(2, "10:00", "12:30")]) == 400
}

test "each person prepares for each of their classes that needs it, on top of the minimum" {
  var quote = plain_quote()
  quote.interpreting.preparation = 15
  quote.interpreting.travel_time = 30
  unprepared = Meeting { ..meeting(3, "10:40", "11:00"), needs_preparation: false }
  classes = [meeting(1, "09:00", "09:20"), meeting(2, "09:20", "10:35"), unprepared]

  // That's two minimums of 120, two trips of 50, and three preparations of 15.
  expect price_of(classes, quote: quote) == 385
}

test "captioning has its own rates" {
  captioned = Meeting { ..meeting(1, "09:00", "09:50"), service: :captioning }
  expect price(Booking.of(captioned), plain_quote()) == 120
}
