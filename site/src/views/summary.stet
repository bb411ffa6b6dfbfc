// The term's main figures, and where its money goes.
import locale
import ../rules/estimate { Purpose, Totals }
import ./words { dollars, hours }

pub view Summary(totals: Totals) {
  <dl class="stats">
    <div>
      <dt>"Class hours covered"</dt>
      <dd>{hours(totals.class_minutes)}</dd>
      <dd class="muted">"in {totals.meetings.with_noun("meeting", "meetings")}"</dd>
    </div>
    <div>
      <dt>"Hours billed"</dt>
      <dd>{hours(totals.billed_minutes)}</dd>
      <dd class="muted">"before preparation and travel"</dd>
    </div>
    <div>
      <dt>"Bookings"</dt>
      <dd>{totals.bookings.with_commas()}</dd>
      <dd class="muted">"{totals.shared_bookings} with more than one class"</dd>
    </div>
    <div>
      <dt>"Saved by joining"</dt>
      <dd>{dollars(totals.saved_by_joining)}</dd>
      <dd class="muted">"against a booking for each class"</dd>
    </div>
  </dl>
  if totals.cost > 0 { <Breakdown totals={totals}/> }
}

view Breakdown(totals: Totals) {
  live purposes = Purpose.all.filter(purpose => totals.spent_on(purpose) > 0)

  <section>
    <h2>"Where the money goes"</h2>
    <div class="bar" aria-hidden="true">
      for purpose in @purposes {
        <div
          class="for-{purpose.name}"
          style.width="{100.0 * share(purpose, totals)}%"
          data-tip={purpose.label}
        ></div>
      }
    </div>
    <dl class="purposes">
      for purpose in @purposes {
        <div>
          <dt><span class="swatch for-{purpose.name}"></span>{purpose.label}</dt>
          <dd>
            "{dollars(totals.spent_on(purpose))} "
            <small class="muted">{locale.percent(share(purpose, totals))}</small>
          </dd>
        </div>
      }
    </dl>
  </section>
}

fn share(purpose: Purpose, totals: Totals) -> F64 {
  F64(totals.spent_on(purpose).units) / F64(totals.cost.units)
}
