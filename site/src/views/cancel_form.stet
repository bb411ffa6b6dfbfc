// The form that cancels some of a day's classes, and shows the price before it's saved.
import editing { Draft }
import locale
import time
import widgets/dialog
import ../rules/booking { Meeting }
import ../rules/notice { Verdict, date_and_minute, deadline, instant }
import ../rules/plan { Cancellation }
import ../rules/schedule { BookedDay, book_date }
import ../rules/term { Day }
import ../state
import ./controls { Field, FormButtons, VerdictBadge }
import ./words { agency_told, clock, dollars, short_day }

data When { date: Day, told_on: Day, told_at: time.TimeOfDay }

pub view CancelForm(date: time.Date?, on.close) {
  var now = local_now()
  var draft = Draft<When>.blank().preset((edit new) => {
    if date is some(given) { new.date.set(given) }
    editing.enter(edit new.told_on, "{@now.0}")
    new.told_at.set(@now.1)
  })

  var ticked = Set<Int>()
  var was_submitted = false

  live day = if @draft.date.value() is some(chosen) { state.estimate.day(chosen) } else { none }
  live meetings = @day?.meetings else []

  // A class may have been ticked under another date, and not meet on this one.
  live chosen = @meetings.filter(meeting => @ticked.has(meeting.course_id))
  live outcome = @draft.value().map(when => day_after(when, @chosen))

  fn tick(id: Int, is_ticked: Bool) {
    if is_ticked { @ticked.add(id) } else { @ticked.swap_remove(id) }
  }

  fn save(when: When) {
    @was_submitted = true
    if @chosen.is_empty() { return }
    all = cancellations(when, @chosen)
    changed = all.count(it => not state.plan.was_told_by(it))
    state.change(
      "Canceled {changed.with_noun("meeting", "meetings")}.",
      plan => for it in all { plan.cancel(it) },
    )
    on.close()
  }

  <dialog.AlertDialog aria-label="New cancellation" class="roomy" on.close={on.close()}>
    <h2>"New cancellation"</h2>
    <form edits={edit @draft} key="cancellation" on.submit={save(form)}>
      <div class="trio">
        <Field label="Date of the class">
          <input type="date" value={edit @draft.date} autofocus/>
        </Field>
        <Field label="Agency told on"><input type="date" value={edit @draft.told_on}/></Field>
        <Field label="Agency told at"><input type="time" value={edit @draft.told_at}/></Field>
      </div>
      <fieldset>
        <legend>"Classes to cancel"</legend>
        if @draft.date.value() is none {
          <p class="muted">"Choose a date to see its classes."</p>
        } else if @meetings.is_empty() {
          <p class="muted">"No class meets on that date."</p>
        }
        for meeting in @meetings {
          id = meeting.course_id
          <div class="row">
            <label>
              <input type="checkbox" checked={@ticked.has(id)} on.change={tick(id, checked)}/>
              "{meeting.name}, {clock(meeting.start)}"
            </label>
            if @day is some(day) { <Deadline meeting={meeting} date={day.date}/> }
            if @outcome?.verdicts.get(id) is some(verdict) {
              <span class="end"><VerdictBadge verdict={verdict}/></span>
            }
            if @day is some(day) {
              <SavedRecord
                id={id}
                day={day}
                again={if @ticked.has(id) { @draft.value() } else { none }}
              />
            }
          </div>
        }
      </fieldset>
      if @chosen.is_empty() {
        if @was_submitted {
          <p class="alert danger" role="alert">"Tick the class that was canceled."</p>
        }
      } else if @day is some(before) and @outcome is some(after) {
        <p class="alert" role="status">
          "The day now costs {dollars(before.total())}. With this, it will cost {dollars(after.total())}."
        </p>
      }
      <FormButtons save="Save cancellation" on.close={on.close()}/>
    </form>
  </dialog.AlertDialog>
}

view Deadline(meeting: Meeting, date: time.Date) {
  live latest = date_and_minute(deadline(instant(date, meeting.start), state.quote))

  <small class="muted">"Free until {short_day(@latest.0)}, {clock(@latest.1)}"</small>
}

// What's on record for a class that's already canceled. `again` is the new telling, if it's ticked.
view SavedRecord(id: Int, day: BookedDay, again: When?) {
  saved = state.plan.cancellation(id, day.date) else return
  verdict = day.verdicts.get(id) else return

  <small class="saved-record" role="status">
    "Already {already_canceled(verdict)}. {agency_told(saved)}."
    if again is some(when) {
      if state.plan.was_told_by(when.cancellation(id)) {
        " That record stands. To move it to a later time, reinstate the meeting on the Cancellations tab and cancel it afresh."
      } else {
        " This earlier time will replace it."
      }
    }
  </small>
}

table already_canceled(verdict: Verdict) -> Str {
  :in_time => "canceled in time"
  :late    => "canceled late"
  :no_show => "canceled, as a no-show"
}

fn When.cancellation(self, course_id: Int) -> Cancellation {
  Cancellation { course_id, date: @date, told_on: @told_on, told_at: @told_at }
}

fn cancellations(when: When, meetings: [Meeting]) -> List<Cancellation> {
  meetings.map(meeting => when.cancellation(meeting.course_id))
}

fn day_after(when: When, canceled: [Meeting]) -> BookedDay {
  var plan = copy state.plan
  for cancellation in cancellations(when, canceled) { plan.cancel(cancellation) }
  book_date(plan, state.quote, when.date)
}

// What the reader's calendar and clock say, to the minute.
fn local_now() -> (time.Date, time.TimeOfDay) {
  now = Clock.now()
  local = now + (locale.utc_offset(now) else 0s)
  (time.date(local), time.TimeOfDay { ..time.time_of_day(local), second: 0, ms: 0 })
}
