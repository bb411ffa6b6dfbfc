import ./helpers { meeting, plain_quote }
import ./notice { Verdict }
import ./quote { Percent }
import ./sketch_helpers { ExtraSketch, LongStaySketch, Upto2, with_extra, with_long_stay }

fn booking_totals(
  meetings: [Meeting],
  canceled: [(Int, Verdict)],
  quote: Quote = plain_quote(),
) -> List<Money> {
  verdicts = Map.of(canceled, entry => entry)
  book_day(meetings, verdicts, quote, Campus {}).map(it => Bill.of(it, verdicts, quote).total)
}

fn half_price() -> Quote { Quote { ..plain_quote(), late_percent: 50 } }

// One booking of three hours, which costs 180 and a trip of 20.
fn morning() -> List<Meeting> {
  [meeting(1, "09:00", "10:00"), meeting(2, "10:00", "11:00"), meeting(3, "11:00", "12:00")]
}

test "a class that's canceled in time leaves its booking, which shrinks or goes" {
  expect booking_totals(morning(), []) == [200]
  expect booking_totals(morning(), [(3, :in_time)]) == [140]
  expect booking_totals(morning(), [(1, :in_time), (2, :in_time), (3, :in_time)]) == []
}

test "a late cancellation pays its share of the time that it frees" {
  expect booking_totals(morning(), [(3, :late)]) == [200]
  expect booking_totals(morning(), [(3, :late)], quote: half_price()) == [170]
}

test "a late cancellation doesn't bring a second minimum" {
  expect booking_totals(morning()[..2], [(2, :late)]) == [140]
}

test "a booking that's wholly canceled late pays a share of each minimum, and no travel" {
  expect booking_totals([meeting(1, "09:00", "10:15")], [(1, :late)]) == [240]
  expect booking_totals([meeting(1, "09:00", "10:15")], [(1, :late)], quote: half_price()) == [120]
}

test "a no-show is paid in full" {
  expect booking_totals([meeting(1, "09:00", "09:50")], [(1, :no_show)], quote: half_price())
    == [140]
}

test "canceling the class that links two others doesn't split them into two minimums" {
  impatient = Quote { ..plain_quote(), longest_wait: 15 }
  expect booking_totals(morning(), [(2, :in_time)], quote: impatient) == [200]
}

test "nobody is paid to wait through a canceled class if two bookings are cheaper" {
  var quote = plain_quote()
  quote.interpreting.minimum = 60
  expect booking_totals(morning(), [], quote: quote) == [200]
  expect booking_totals(morning(), [(2, :in_time)], quote: quote) == [80, 80]
}

test "a second cancellation doesn't undo the saving that the first one brought" {
  quote = Quote { ..plain_quote(), longest_wait: 30 }
  classes = [
    meeting(0, "13:00", "13:29"),
    meeting(3, "13:30", "13:59"),
    meeting(1, "14:00", "14:29"),
    meeting(4, "14:00", "14:29"),
  ]

  expect booking_totals(classes, [(each(1, 4), :in_time), (3, :in_time)], quote: quote) == [140]
}

test "one class that's canceled in time isn't paid for because another one was" {
  var quote = Quote { ..plain_quote(), longest_wait: 15 }
  quote.captioning.travel_fee = 20
  afternoon = [
    meeting(4, "13:00", "14:00"), meeting(5, "14:00", "15:00"), meeting(6, "15:00", "16:00"),
  ]
  classes = morning() + afternoon.map(it => Meeting { ..it, service: :captioning })

  // The interpreter's booking is best left standing, and the captioner's is best split in two.
  expect booking_totals(classes, [(2, :in_time)], quote: quote) == [200, 380]
  expect booking_totals(classes, [(5, :in_time)], quote: quote) == [200, 140, 140]
  expect booking_totals(classes, [(5, :in_time), (2, :in_time)], quote: quote) == [200, 140, 140]
  expect booking_totals(classes, [(2, :in_time), (5, :in_time)], quote: quote) == [200, 140, 140]
}

test "past five timely cancellations, each adds just one more way to book the day" {
  choices = choices_to_leave_out(List.filled_by(30, id => id))
  expect choices.size == 32 + 25 and choices[32] == [0, 1, 2, 3, 4, 5]
}

// A student's classes run back to back, with a break after any that's short.
type HourSketch { is_short: Bool, verdict: Verdict? }

test "each timely cancellation costs nothing, in whatever order they were recorded" (
  students: [[HourSketch; 3]; 2],
  second_starts: Upto2,
  is_captioned: Bool,
  late_percent: Percent,
  extra: ExtraSketch,
  long: LongStaySketch,
  is_weekend: Bool,
) {
  var ordinary = Quote { ..plain_quote(), longest_wait: 30, late_percent }
  ordinary.captioning.travel_fee = 20
  var classes = List<Meeting>(), canceled = List<(Int, Verdict)>()
  for student, sketches in students {
    for hour, sketch in sketches {
      (id, start) = (classes.size, (9 + hour + student * second_starts * 2) * 60)
      classes.push(Meeting {
        ..meeting(id, "09:00", "10:00"),
        is_weekend,
        start,
        end: start + if sketch.is_short { 30 } else { 60 },
        service: if student == 1 and is_captioned { :captioning } else { :interpreting },
      })

      if sketch.verdict is some(verdict) { canceled.push((id, verdict)) }
    }
  }

  lower = with_long_stay(ordinary, long)
  for quote in [ordinary, with_extra(ordinary, extra), lower, with_extra(lower, extra)] {
    total = booking_totals(classes, canceled, quote: quote).sum()
    expect booking_totals(classes, canceled.reversed(), quote: quote).sum() == total
    for (id, verdict) in canceled {
      if verdict != :in_time { continue }
      others = canceled.filter(it => it.0 != id)
      expect total <= booking_totals(classes, others, quote: quote).sum()
      expect total
        <= booking_totals(classes.filter(it => it.course_id != id), others, quote: quote).sum()
    }
  }
}
