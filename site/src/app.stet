// Estimates a term's sign language interpreting and captioning.
import icons { Icon }
import widgets/tooltips
import ./state
import ./views/masthead { Masthead }
import ./views/months { Months }
import ./views/summary { Summary }

view Page() {
  <header class="band">
    <div class="top-row">
      <p class="product"><Icon name={icons.hand}/>"Interpreter Hours for a Term"</p>
    </div>
    <Masthead/>
  </header>
  <main class="flow">
    <Summary totals={state.estimate.totals}/>
    <Months/>
  </main>
  <tooltips.Tooltips/>
}
