// What the estimate rests on. It's only printed, since on a screen the other tabs have it all.
import ../state
import ./quote_terms { QuoteTerms, rebooking_note }
import ./words { dates }

pub view Assumptions() {
  live holidays =
    state.plan.term.holidays.map(it => "{it.name} ({dates(it.first, it.last else it.first)})")
  live classes = state.plan.courses.map(it => "{it.name} ({it.dates(state.plan.term).size})")

  <section class="print-only">
    <h2>"What this estimate assumes"</h2>
    <QuoteTerms quote={state.quote}/>
    <p>{rebooking_note}</p>
    <p>"Meetings before cancellations: {@classes.join("; ")}."</p>
    if not @holidays.is_empty() { <p>"No classes on: {@holidays.join("; ")}."</p> }
  </section>
}
