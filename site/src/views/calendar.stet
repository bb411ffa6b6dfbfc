// The term's dates and its holidays.
import editing { Draft }
import icons { Icon }
import locale
import ../rules/course { Weekday }
import ../rules/estimate { Month }
import ../rules/term { Holiday, Term }
import ../state
import ./controls { Field, IconButton }
import ./term_form { TermForm }
import ./words { dates }

live term = state.plan.term

fn change_dates(entered: Term) {
  state.change("Saved {entered.name}.", plan => plan.set_term(Term {
    ..entered,
    holidays: plan.term.holidays,
  }))
}

fn add(holiday: Holiday) {
  state.change("Added {holiday.name}.", plan => plan.add_holiday(holiday))
}

fn remove(holiday: Holiday) {
  state.change("Removed {holiday.name}.", plan => plan.remove_holiday(holiday))
}

pub view Calendar() {
  var is_editing = false
  live class_days =
    state.estimate.months.sum(month => month.days.count(day => not day.meetings.is_empty()))

  <section>
    <header>
      <hgroup>
        <h2>"Calendar"</h2>
        <p>
          "{dates(@term.first, @term.last)}. Classes meet on {@class_days.with_noun("day", "days")}."
        </p>
      </hgroup>
      <button on.click={@is_editing = true}>
        <Icon name={icons.pencil}/>"Change name or dates"
      </button>
    </header>
    <div class="months" aria-hidden="true">
      for month in state.estimate.months { <MonthGrid month={month}/> }
    </div>
    <p class="legend" aria-hidden="true">
      <span><span class="swatch class-day"></span>"Classes meet"</span>
      <span><span class="swatch holiday"></span>"Holiday or break"</span>
    </p>
  </section>
  <div class="columns">
    <Holidays/>
    <HolidayForm/>
  </div>
  if @is_editing {
    <TermForm
      title="The term"
      term={@term}
      on.save={
        change_dates(value)
        @is_editing = false
      }
      on.close={@is_editing = false}
    />
  }
}

view MonthGrid(month: Month) {
  live first = month.month.first_day()

  <div class="month-grid">
    <h3>{locale.date(@first, :month_and_year)}</h3>
    for day in Weekday.all { <small class="muted">{day.short[..2]}</small> }
    for _blank in 1..@first.weekday() { <span></span> }
    for date in @first.through(month.month.last_day()) key date.day {
      <span
        class.muted={not @term.includes(date)}
        class.holiday={@term.includes(date) and @term.holiday_on(date) is not none}
        class.class-day={month.days.any(day => day.date == date and not day.meetings.is_empty())}
      >
        "{date.day}"
      </span>
    }
  </div>
}

view Holidays() {
  <section class="wide">
    <h2>"Holidays and breaks"</h2>
    if @term.holidays.is_empty() {
      <p class="muted">"There are none yet, so no class is skipped."</p>
    }
    <ul class="list" tabindex="-1">
      for position, holiday in @term.holidays key (position, holiday) {
        skipped = state.plan.meetings_skipped_by(holiday)
        <li>
          <div>
            {holiday.name}<small>{dates(holiday.first, holiday.last else holiday.first)}</small>
          </div>
          <span class="badge" class.warning={skipped == 0}>
            "Skips {skipped.with_noun("meeting", "meetings")}"
          </span>
          <IconButton
            icon={icons.trash_2}
            label="Remove {holiday.name}"
            on.click={remove(holiday)}
          />
        </li>
      }
    </ul>
  </section>
}

view HolidayForm() {
  var draft = Draft<Holiday>.blank()

  <section>
    <h2>"Add a holiday or break"</h2>
    <form
      edits={edit @draft}
      key="holiday"
      on.submit={
        add(form)
        form.reset()
      }
    >
      <Field label="Name"><input value={edit @draft.name} placeholder="Reading day"/></Field>
      <div class="trio">
        <Field label="Date"><input type="date" value={edit @draft.first}/></Field>
        <Field label="Until (optional)"><input type="date" value={edit @draft.last}/></Field>
      </div>
      <div><button class="primary">"Add to the calendar"</button></div>
    </form>
  </section>
}
