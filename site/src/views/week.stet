// One week of the term at a time, with a way to choose it.
import icons
import ../rules/timeline { Week }
import ../state
import ./controls { IconButton }
import ./week_chart { WeekChart }
import ./words { dates, dollars }

var wanted = 0

live days = state.estimate.days()
live weeks = timeline.weeks(@days)

// The term may have been shortened since a week was chosen.
live shown = min(@wanted, @weeks.size - 1)

pub view Weeks() {
  live week = @weeks[@shown]
  live hours = timeline.hours_to_show(@days, state.quote)

  <section>
    <header>
      <hgroup>
        <h2>"Week {@shown + 1} of {@weeks.size}"</h2>
        <p id="week-total" aria-live="polite">{describe(@week)}</p>
      </hgroup>
      <WeekPicker/>
    </header>
    <WeekChart week={@week} hours={@hours}/>
  </section>
}

fn describe(week: Week) -> Text {
  "{dates(week.days[0].date, week.days[week.days.size - 1].date)}: {dollars(week.total())}"
}

view WeekPicker() {
  live dearest = @weeks.map(week => week.total().units).max() else 0

  <div class="picker screen-only">
    <IconButton
      icon={icons.chevron_left}
      label="Previous week"
      disabled={@shown == 0}
      on.click={@wanted = @shown - 1}
    />
    for number, week in @weeks {
      <button
        class="plain week"
        aria-label="Week {number + 1}"
        aria-pressed={number == @shown}
        data-tip={describe(week)}
        tabindex="-1"
        on.click={@wanted = number}
      >
        <span style.height="{week.total().units * 100 / max(@dearest, 1)}%"></span>
      </button>
    }
    <IconButton
      icon={icons.chevron_right}
      label="Next week"
      disabled={@shown == @weeks.size - 1}
      on.click={@wanted = @shown + 1}
    />
  </div>
}
