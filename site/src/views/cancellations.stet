// The cancellations so far, by date. A day's classes can share a booking, so it's the day and not
// each class that has a price.
import icons { Icon }
import time
import ../rules/estimate { Totals }
import ../rules/notice { instant, minutes_of_notice }
import ../rules/plan { Cancellation }
import ../rules/schedule { BookedDay, book_date }
import ../rules/what_if { as_planned }
import ../state
import ./cancel_form { CancelForm }
import ./controls { VerdictBadge }
import ./quote_terms { cancellation_terms, rebooking_note }
import ./words { agency_told, dollars, length, short_day }

pub view Cancellations() {
  var is_adding = false
  live dates = Map.of(state.plan.cancellations, it => (it.date, true)).keys().sorted()

  <section>
    <header>
      <hgroup><h2>"Cancellations"</h2><p>{cancellation_terms(state.quote)}</p></hgroup>
      <button class="primary" on.click={@is_adding = true}>
        <Icon name={icons.plus}/>"Record a cancellation"
      </button>
    </header>
    <p class="muted">{rebooking_note}</p>
    if @dates.is_empty() {
      <p class="empty">"Nothing has been canceled, so the estimate counts every meeting."</p>
    }
    <div tabindex="-1">
      for date in @dates key date { <CanceledDay date={date}/> }
    </div>
  </section>
  if @is_adding { <CancelForm date={none} on.close={@is_adding = false}/> }
}

view CanceledDay(date: time.Date) {
  live day = book_date(state.plan, state.quote, date)
  live late_fees = Totals.of([@day], state.quote).spent_on(:late_fees)
  live saved = as_planned(state.plan, state.quote, date).total() - @day.total()

  <article>
    <h3>{short_day(date)}</h3>
    <div class="stack classes">
      for cancellation in state.plan.cancellations.filter(it => it.date == date)
          key cancellation.course_id {
        <CanceledClass cancellation={cancellation} day={@day}/>
      }
    </div>
    <div class="two-lines price">
      <strong>"{dollars(@late_fees)} in late fees"</strong>
      <small>"{dollars(@saved)} less than planned"</small>
    </div>
  </article>
}

view CanceledClass(cancellation: Cancellation, day: BookedDay) {
  live name = state.plan.course(cancellation.course_id)?.name else "A class that was removed"

  <div class="row">
    <div class="two-lines">
      <span class="row">
        {@name}
        match day.verdicts.get(cancellation.course_id) {
          some(verdict) => <VerdictBadge verdict={verdict}/>
          none => <span class="badge">"Doesn't meet that day"</span>
        }
      </span>
      <small>{notice_given(cancellation, day)}</small>
    </div>
    <button
      class="small end"
      aria-label="Reinstate {@name} on {short_day(day.date)}"
      on.click={reinstate(cancellation, @name)}
    >
      "Reinstate"
    </button>
  </div>
}

fn reinstate(cancellation: Cancellation, name: Str) {
  state.change(
    "Reinstated {name}.",
    plan => plan.reinstate(cancellation.course_id, cancellation.date),
  )
}

fn notice_given(cancellation: Cancellation, day: BookedDay) -> Text {
  told = agency_told(cancellation)
  meeting = day.meetings.first_where(it => it.course_id == cancellation.course_id) else return told
  start = instant(day.date, meeting.start)
  if cancellation.told() > start {
    return "{told}, after the class began, so it's billed in full"
  }

  "{told}, which counts as {length(minutes_of_notice(cancellation.told(), start, state.quote))} of notice"
}
