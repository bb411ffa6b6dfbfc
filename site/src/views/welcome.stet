// What a newcomer sees: a word about the example, and the first steps in an empty term.
import ../navigation { Tab }
import ../state
import ./file_menu { ask_for_new_term }

fn adopt_example() {
  state.change("This term is yours now.", plan => plan.is_example = false)
}

pub view ExampleNote() {
  <aside class="screen-only">
    if state.is_unreadable {
      stand_in = if state.plan.is_example { "the example" } else { "an older copy" }
      <p role="alert">
        "The term that was saved in this browser can't be read, so this is {stand_in}."
      </p>
    } else {
      <p>
        <strong>"This is a made-up term. "</strong>
        "Try changing a class or a rate. What you enter stays in this browser."
      </p>
    }
    <div class="row">
      if state.plan.is_example {
        <button class="ghost" on.click={adopt_example()}>"Keep this one"</button>
      }
      <button class="primary" on.click={ask_for_new_term()}>"Start your own term"</button>
    </div>
  </aside>
}

pub view FirstSteps() {
  <section>
    <h2>"Three steps to an estimate"</h2>
    <ol>
      <Step tab={:quotes} title="Enter the agency's terms">
        "Its rates and minimums, travel, preparation, and when it sends two people."
      </Step>
      <Step tab={:calendar} title="Mark the holidays">
        "Nobody is booked on a holiday or during a break."
      </Step>
      <Step tab={:classes} title="Add the classes">
        "Give each one's days, times and building. The bookings follow."
      </Step>
    </ol>
  </section>
}

view Step(tab: Tab, title: Str, children: view()) {
  <li class="card stack">
    <p>children()</p>
    <button on.click={navigation.go_to(tab)}>{title}</button>
  </li>
}
