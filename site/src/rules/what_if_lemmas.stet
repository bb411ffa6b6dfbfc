// Why one more cancellation leaves a day's earlier ones as they were, in the same order.
import ./booking { Meeting }
import ./course { Minute }
import ./plan { Cancellation, Plan }
import ./promises { cancels_one_in_time, is_in_order_recorded, is_judged, is_timetable }
import ./quote { Quote }
import ./rebooking { is_cheapest_way }
import ./rebooking_lemmas
import ./schedule { BookedDay }
import ./tariff { cancels_more }

spec fn timely_ids_on_record(plan: Plan, day: BookedDay, quote: Quote) -> [Int] {
  plan.cancellations
    .filter(it => cancels_one_in_time(it, day.meetings, day.date, quote))
    .map(it => it.course_id)
}

spec fn begins_with(ids: [Int], first: [Int]) -> Bool {
  first.size <= ids.size and ids[..first.size] == first
}

// The day has the plan's classes and cancellations, whatever its bills are.
spec fn is_booked_for(day: BookedDay, plan: Plan, quote: Quote) -> Bool {
  is_timetable(day.meetings, day.date, plan, quote)
    and is_judged(day.verdicts, day.meetings, day.date, plan, quote)
    and is_in_order_recorded(day.verdicts, day.meetings, day.date, plan, quote)
}

spec fn is_same_day(
  now: BookedDay,
  after: Plan,
  was: BookedDay,
  before: Plan,
  quote: Quote,
) -> Bool {
  is_booked_for(now, after, quote)
    and is_booked_for(was, before, quote)
    and now.date == was.date
    and now.meetings == was.meetings
    and identical(after.campus, before.campus)
}

pub proof fn day_costs_no_more(
  now: BookedDay,
  after: Plan,
  was: BookedDay,
  before: Plan,
  quote: Quote,
) {
  require is_same_day(now, after, was, before, quote)
  require is_cheapest_way(was.cents(), was.meetings, was.verdicts, quote, before.campus)
  require is_cheapest_way(now.cents(), now.meetings, now.verdicts, quote, after.campus)
  require cancels_more(now.verdicts, was.verdicts)
  require begins_with(
    timely_ids_on_record(after, was, quote),
    timely_ids_on_record(before, was, quote),
  )
  claim now.cents() <= was.cents()

  rebooking_lemmas.canceling_more_never_adds_to_a_day(
    now.cents(),
    now.verdicts,
    was.cents(),
    was.verdicts,
    was.meetings,
    quote,
    before.campus,
  )
}

pub proof fn others_keep_their_verdicts(
  cancellation: Cancellation,
  was: BookedDay,
  before: Plan,
  now: BookedDay,
  after: Plan,
  quote: Quote,
) {
  require is_same_day(now, after, was, before, quote) and after.has_recorded(cancellation, before)
  claim every id, verdict in was.verdicts {
    id == cancellation.course_id or now.verdicts.get(id) == verdict
  }

  prove every it in before.cancellations {
    it.course_id == cancellation.course_id or after.cancellations.has(it)
  }

  prove is_judged(was.verdicts, was.meetings, was.date, before, quote)
  prove is_judged(now.verdicts, was.meetings, was.date, after, quote)
  prove every id, verdict in was.verdicts {
    id == cancellation.course_id or now.verdicts.get(id) == verdict
  } by {
    if was.meetings.first_where(it => it.course_id == id) is some(meeting)
        and before.cancellations.first_where(it => it.course_id == id and it.date == was.date)
          is some(record) {
      prove verdict == record.verdict_due(meeting.start, quote)
      prove id == cancellation.course_id or after.cancellations.has(record)
    }
  }
}

proof fn telling_sooner_is_no_worse(
  sooner: Cancellation,
  later: Cancellation,
  start: Minute,
  quote: Quote,
) {
  require sooner.date == later.date and sooner.told() <= later.told()

  spec was = later.verdict_due(start, quote)
  spec now = sooner.verdict_due(start, quote)
  claim was == :no_show or now == :in_time or now == was

  prove later.verdict(start, quote) == was and sooner.verdict(start, quote) == now
}

pub proof fn own_verdict_is_no_worse(
  cancellation: Cancellation,
  was: BookedDay,
  before: Plan,
  now: BookedDay,
  after: Plan,
  quote: Quote,
) {
  require is_same_day(now, after, was, before, quote) and after.has_recorded(cancellation, before)
  require was.date == cancellation.date

  spec id = cancellation.course_id
  claim if was.verdicts.get(id) is some(verdict) {
    verdict == :no_show or now.verdicts.get(id) == :in_time or now.verdicts.get(id) == verdict
  }

  prove is_judged(was.verdicts, was.meetings, was.date, before, quote)
  prove is_judged(now.verdicts, was.meetings, was.date, after, quote)
  if was.meetings.first_where(it => it.course_id == id) is some(meeting)
      and before.cancellation(id, was.date) is some(record) {
    // The record that stands was told no later than the one that was there.
    standing = if before.was_told_by(cancellation) { record } else { cancellation }
    telling_sooner_is_no_worse(standing, record, meeting.start, quote)
  }
}

pub proof fn order_is_kept(
  cancellation: Cancellation,
  was: BookedDay,
  before: Plan,
  now: BookedDay,
  after: Plan,
  quote: Quote,
) {
  require is_same_day(now, after, was, before, quote) and after.has_recorded(cancellation, before)
  require quote == before.quote() and was.date == cancellation.date
  claim begins_with(
    timely_ids_on_record(after, was, quote),
    timely_ids_on_record(before, was, quote),
  )

  (meetings, date, id) = (was.meetings, was.date, cancellation.course_id)
  if before.was_told_by(cancellation) { return }
  own_verdict_is_no_worse(cancellation, was, before, now, after, quote)
  if before.cancellation(id, date) is some(earlier) and before.is_due_in_time(earlier) {
    is_timely_just_if_due(earlier, meetings, before)
    prove after.cancellations.has(cancellation)
    prove is_judged(was.verdicts, meetings, date, before, quote)
    prove is_judged(now.verdicts, meetings, date, after, quote)

    // The old record and the new one are both in time, so the class keeps its place.
    prove cancels_one_in_time(earlier, meetings, date, quote)
      == cancels_one_in_time(cancellation, meetings, date, quote)
    replacing_keeps_order(before.cancellations, earlier, cancellation, was, quote)
  } else {
    if before.cancellation(id, date) is some(earlier) {
      is_timely_just_if_due(earlier, meetings, before)
    }

    adding_keeps_order(before.cancellations, cancellation, was, quote)
  }
}

proof fn is_timely_just_if_due(cancellation: Cancellation, meetings: [Meeting], plan: Plan) {
  require is_timetable(meetings, cancellation.date, plan, plan.quote())
  claim cancels_one_in_time(cancellation, meetings, cancellation.date, plan.quote())
    == (plan.is_due_in_time(cancellation)
      and meetings.any(it => it.course_id == cancellation.course_id))
}

proof fn replacing_keeps_order(
  records: [Cancellation],
  earlier: Cancellation,
  later: Cancellation,
  day: BookedDay,
  quote: Quote,
) {
  require earlier.course_id == later.course_id
  require cancels_one_in_time(earlier, day.meetings, day.date, quote)
    == cancels_one_in_time(later, day.meetings, day.date, quote)
  claim records
      .map(it => if it == earlier { later } else { it })
      .filter(it => cancels_one_in_time(it, day.meetings, day.date, quote))
      .map(it => it.course_id)
    == records
      .filter(it => cancels_one_in_time(it, day.meetings, day.date, quote))
      .map(it => it.course_id)

  if records.size > 0 {
    replacing_keeps_order(records[..records.size - 1], earlier, later, day, quote)
  }
}

proof fn adding_keeps_order(
  records: [Cancellation],
  added: Cancellation,
  day: BookedDay,
  quote: Quote,
) {
  require every it in records {
    it.course_id != added.course_id
      or it.date != added.date
      or not cancels_one_in_time(it, day.meetings, day.date, quote)
  }

  claim records
      .filter(it => it.course_id != added.course_id or it.date != added.date)
      .filter(it => cancels_one_in_time(it, day.meetings, day.date, quote))
    == records.filter(it => cancels_one_in_time(it, day.meetings, day.date, quote))

  if records.size > 0 {
    adding_keeps_order(records[..records.size - 1], added, day, quote)
  }
}

pub proof fn same_verdicts(
  one: BookedDay,
  plan: Plan,
  another: BookedDay,
  other: Plan,
  quote: Quote,
) {
  require is_same_day(another, other, one, plan, quote)
  require every it in plan.cancellations { other.cancellations.has(it) }
  claim every id, verdict in one.verdicts { another.verdicts.get(id) == verdict }

  prove is_judged(one.verdicts, one.meetings, one.date, plan, quote)
  prove is_judged(another.verdicts, one.meetings, one.date, other, quote)
  prove every id, verdict in one.verdicts { another.verdicts.get(id) == verdict } by {
    if one.meetings.first_where(it => it.course_id == id) is some(meeting)
        and plan.cancellations.first_where(it => it.course_id == id and it.date == one.date)
          is some(record) {
      prove verdict == record.verdict_due(meeting.start, quote)
      prove other.cancellations.has(record)
    }
  }
}
