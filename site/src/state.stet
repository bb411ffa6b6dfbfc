// The plan, which is saved in the browser, and what follows from it.
import calls
import storage
import extra/undo { History }
import widgets/toasts
import ./rules/estimate { Estimate }
import ./rules/example { example_plan }
import ./rules/money { Money }
import ./rules/plan { Plan, Refusal }
import ./views/refusal_words { explain_refusal }
import ./views/words { dollars }

const storage_key = "interpreter-hours"

// Earlier versions of the page saved the plan here. It stands in until a change is saved, and is
// left as it was.
live earlier = storage.slot(storage_key, example_plan())

// Only the area :unsent outlasts a crash of the browser. Undoing after another tab's change would
// erase that tab's work.
live store =
  storage.slot(storage_key, @earlier.value, area: :unsent, on.outside_change: forget_history())

var history = History<Plan>.new(max_steps: 100)

pub live plan = @store.value
pub live quote = @plan.quote()
pub live estimate = Estimate.of(@plan, @quote)
pub live is_unreadable = @store.is_unreadable or (@store.found is none and @earlier.is_unreadable)
pub live can_undo = @history.can_undo()
pub live can_redo = @history.can_redo()

// Ids are random so that two tabs don't hand out the same one.
pub fn new_id() -> Int { Random.below(1 << 50) }

// Makes a change that can be undone, and says what it did to the total. If the plan refuses it,
// nothing is saved, and the failure ends the form's handler and is shown in the form.
pub fn change(news: Str, make_change: pure fn(edit Plan) fails Refusal) {
  cost_before = @estimate.totals.cost
  before = @store.change(saved => {
    unchanged = copy saved
    make_change(edit saved)
    unchanged
  }) catch refusal {
    fail calls.invalid(explain_refusal(refusal))
  }

  if before == @plan { return }
  @history.record(before)
  announce("{news} {effect(@estimate.totals.cost - cost_before)}".trim())
}

pub fn replace_plan(news: Str, other: Plan) {
  @history.record(@plan)
  @store.set(other)
  announce(news)
}

fn effect(difference: Money) -> Text {
  if difference == 0 { return "" }
  "The total is {if difference > 0 { "up" } else { "down" }} {dollars(difference.abs())}."
}

// Only the latest change has a toast, since that's the one that Undo takes back.
action announce(news: Text) {
  restart if running

  if await toasts.show_with_button(news, "Undo this", duration: 6s) { step_back() }
}

pub fn undo_change() {
  announce.stop()
  step_back()
}

fn step_back() {
  var previous = copy @plan
  if @history.undo(edit previous) { @store.set(previous) }
}

pub fn redo_change() {
  var later = copy @plan
  if @history.redo(edit later) { @store.set(later) }
}

fn forget_history() {
  announce.stop()
  @history.clear()
}
