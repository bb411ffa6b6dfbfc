// The top of the page, which keeps the term's total in sight on every tab.
import locale
import ../state
import ./words { dollars }

pub view Masthead() {
  live term = state.plan.term

  <div class="masthead">
    <hgroup>
      <h1>{@term.name}</h1>
      <p>"Interpreting and captioning, {locale.date(@term.first)} to {locale.date(@term.last)}"</p>
    </hgroup>
    <p class="grand-total">
      <output id="term-total" aria-label="Term total">{dollars(state.estimate.totals.cost)}</output>
      <span>"estimated with {state.quote.agency}"</span>
    </p>
  </div>
}
