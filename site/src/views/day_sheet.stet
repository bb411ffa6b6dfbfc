// One day's bookings, with the arithmetic behind each charge.
import icons
import locale
import widgets/dialog
import ../rules/bill { Bill, Pay }
import ../rules/estimate { saved_by_joining }
import ../rules/extra { Extra }
import ../rules/ledger
import ../rules/money { Money }
import ../rules/pricing { Charge }
import ../rules/quote { Rates }
import ../rules/reasons { Reason, why_apart }
import ../rules/rebooking { is_needed }
import ../rules/schedule { BookedDay }
import ../state
import ./cancel_form { CancelForm }
import ./controls { IconButton }
import ./quote_terms { travel_terms }
import ./words { dollars, length, times }

pub view DaySheet(day: BookedDay, on.close) {
  var is_canceling = false
  live title = locale.date(day.date, :full)

  <dialog.Sheet side={:right} aria-label={@title} class="day-sheet" on.close={on.close()}>
    <div class="spread">
      <hgroup><h2>{@title}</h2><p>"{dollars(day.total())} for the day"</p></hgroup>
      <IconButton icon={icons.x} label="Close" on.click={on.close()}/>
    </div>
    if state.plan.term.holiday_on(day.date) is some(holiday) {
      <p>"{holiday.name}, with no classes."</p>
    }
    for position, bill in day.bills key position {
      <article>
        <Workings bill={bill} day={day}/>
        <Remarks bill={bill} later={day.bills[position + 1..]} day={day}/>
      </article>
    }
    for meeting in day.meetings {
      if is_needed(meeting, day.verdicts) { continue }
      <article><Heading title={ledger.title([meeting], day.verdicts)} amount={0}/></article>
    }
    if not day.meetings.is_empty() {
      <footer><button on.click={@is_canceling = true}>"Record a cancellation"</button></footer>
    }
  </dialog.Sheet>
  if @is_canceling {
    <CancelForm date={day.date} on.close={@is_canceling = false}/>
  }
}

view Heading(title: Str, amount: Money) {
  <h3 class="spread"><span>{title}</span><span class="amount">{dollars(amount)}</span></h3>
}

view Workings(bill: Bill, day: BookedDay) {
  live service = bill.booking.service

  <Heading title={ledger.title(bill.booking.meetings, day.verdicts)} amount={bill.total}/>
  for position, pay in bill.people key position {
    which = if position == 1 { "Second" } else if bill.people.size == 2 { "First" } else { "One" }
    <h4>"{which} {@service.person}, {times(pay.booked.start(), pay.booked.end())}"</h4>
    <PayLines pay={pay} rates={state.quote.rates(@service)}/>
  }
}

view PayLines(pay: Pay, rates: Rates) {
  <dl>
    <Item
      label="{billed_time(pay, rates)} at {rate_paid(pay.charge, rates)}"
      amount={pay.charge.time + pay.charge.deduction}
      is_shown_at_zero={rates.long_stay_rate(pay.charge.billed_minutes) is not none}
    />
    <Item
      label="Deducted, so that losing the long-stay rate to a cancellation doesn't raise the cost"
      amount={-pay.charge.deduction}
    />
    <Item label={extra_time(pay.charge.extra, rates)} amount={pay.charge.extra.amount}/>
    <Item
      label="Preparation, {length(pay.charge.preparation_minutes)}"
      amount={pay.charge.preparation}
    />
    <Item label="Travel, {travel_terms(rates) else ""}" amount={pay.charge.travel}/>
    <Item
      label="Late cancellation, {state.quote.late_percent}% of {dollars(pay.freed)}"
      amount={pay.late_fee}
    />
  </dl>
}

view Item(label: Str, amount: Money, is_shown_at_zero: Bool = false) {
  if amount != 0 or is_shown_at_zero {
    <div class="spread"><dt>{label}</dt><dd class="amount">{dollars(amount)}</dd></div>
  }
}

fn billed_time(pay: Pay, rates: Rates) -> Text {
  (stayed, billed) = (pay.worked.minutes(), pay.charge.billed_minutes)
  if stayed == billed { return length(billed) }
  how = if stayed < rates.minimum { "raised to the minimum of" } else { "rounded up to" }
  "{length(stayed)}, {how} {length(billed)}"
}

fn rate_paid(charge: Charge, rates: Rates) -> Text {
  rate = dollars(charge.hourly)
  least = rates.long_stay_from else return rate
  if rates.long_stay_rate(charge.billed_minutes) is none {
    "{rate}: the ordinary rate, since under {length(least)} is billed"
  } else {
    "{rate}: the long-stay rate, since at least {length(least)} is billed"
  }
}

fn extra_time(extra: Extra, rates: Rates) -> Text {
  why = match extra.cause {
    :nothing => return ""
    :weekend => "on a weekend, all billed time pays it"
    :whole(outside) => "{length(outside)} outside business hours, so the stay is billed whole"
    :rounded(outside) if outside == extra.minutes => "the time outside business hours"
    :rounded(outside) => "{length(outside)} outside business hours, rounded up"
    :raised_to_minimum(outside) => "{length(outside)} outside business hours, raised to the minimum since a class is wholly outside them"
    :capped_at_billed(outside) =>
      "{length(outside)} outside business hours, but rounded no higher than the time billed"
  }

  kind = if extra.cause == :weekend { "Weekend" } else { "Evening" }
  rate =
    "{dollars(extra.hourly)} ({dollars(rates.hourly + extra.hourly)} less {dollars(rates.hourly)})"
  "{kind} extra, {length(extra.minutes)} at {rate}: {why}"
}

// What sharing saves, and why the next booking of the same service isn't part of this one.
view Remarks(bill: Bill, later: [Bill], day: BookedDay) {
  live saving = saved_by_joining(bill, day.verdicts, state.quote)

  if @saving > 0 {
    <p class="remark success">"Sharing one booking saves {dollars(@saving)}."</p>
  }
  if later.first_where(it => it.booking.service == bill.booking.service) is some(next) {
    reason = why_apart(bill.booking, next.booking, state.quote, state.plan.campus)
    <p class="remark muted">
      "Not joined with {next.booking.meetings[0].name}: {explain(reason)}."
    </p>
  }
}

fn explain(reason: Reason) -> Text {
  match reason {
    :overlap => "their times overlap"
    :too_far(walk, gap) => "the walk takes {length(walk)}, and the break is only {length(gap)}"
    :forbidden => "this agency books each class separately"
    :long_wait(gap) => "the break of {length(gap)} is longer than the agency allows"
    :no_cheaper(added_cost) if added_cost == 0 => "that would save nothing"
    :no_cheaper(added_cost) => "that would cost {dollars(added_cost)} more"
    :already_made => "the day costs less with its bookings left as they were made"
  }
}
