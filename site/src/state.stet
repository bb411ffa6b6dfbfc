// The plan, which is saved in the browser, and what follows from it.
import calls
import locale
import storage
import extra/undo { History }
import widgets/toasts
import ./rules/estimate { Estimate }
import ./rules/example { example_plan }
import ./rules/money { Money }
import ./rules/plan { ClassGone, Plan, WouldMove }
import ./rules/still_billed { StillBilled }
import ./views/words { dollars, short_day }

const storage_key = "interpreter-hours"

// Earlier versions of the page saved the plan here. It stands in until a change is saved, and is
// left as it was.
live earlier = storage.slot(storage_key, example_plan())

// Only the area :unsent outlasts a crash of the browser. Undoing after another tab's change would
// erase that tab's work.
live store =
  storage.slot(storage_key, @earlier.value, area: :unsent, on.outside_change: forget_history())

var history = History<Plan>.new(max_steps: 100)

pub live plan = @store.value
pub live quote = @plan.quote()
pub live estimate = Estimate.of(@plan, @quote)
pub live is_unreadable = @store.is_unreadable or (@store.found is none and @earlier.is_unreadable)
pub live can_undo = @history.can_undo()
pub live can_redo = @history.can_redo()

// Ids are random so that two tabs don't hand out the same one.
pub fn new_id() -> Int { Random.below(1 << 50) }

// Makes a change that can be undone, and says what it did to the total. If the plan refuses it,
// nothing is saved, and the failure ends the form's handler and is shown in the form.
pub fn change(
  news: Str,
  make_change: pure fn(edit Plan) fails WouldMove | StillBilled | ClassGone,
) {
  cost_before = @estimate.totals.cost
  before = @store.change(saved => {
    unchanged = copy saved
    make_change(edit saved)
    unchanged
  }) catch refusal {
    why = match refusal {
      WouldMove(moved) => explain_move(moved)
      StillBilled(billed) => explain_fee(billed)
      ClassGone(_) => "This class is gone from the plan. It was removed, or the term was replaced, after this form was opened."
    }

    fail calls.invalid("Nothing was saved. {why}")
  }

  if before == @plan { return }
  @history.record(before)
  announce("{news} {effect(@estimate.totals.cost - cost_before)}".trim())
}

pub fn replace_plan(news: Str, other: Plan) {
  @history.record(@plan)
  @store.set(other)
  announce(news)
}

fn explain_move(refusal: WouldMove) -> Text {
  names = locale.list(refusal.names)
  if refusal.names.size == 1 {
    "This would change the weeks in which {names} meets, since it counts every other week from the term's first day. Giving it a first date on the Classes tab would allow the change."
  } else {
    "This would change the weeks in which {names} meet, since they count every other week from the term's first day. Giving each a first date on the Classes tab would allow the change."
  }
}

fn explain_fee(refusal: StillBilled) -> Text {
  meeting = "{refusal.name} on {short_day(refusal.date)}"
  if refusal.more == 0 {
    billing = match refusal.agency {
      none => "The agency still bills for it"
      some(agency) => "It's free under the quote in use, but {agency} would bill for it"
    }

    "This would take away {meeting}. {billing}, as a late cancellation or a no-show. Reinstating it on the Cancellations tab would allow the change."
  } else {
    billing = match refusal.agency {
      none => "The agency still bills for these, as late cancellations or no-shows."
      some(agency) => "The first is free under the quote in use, but {agency} would bill for it. Each is a late cancellation or a no-show under one of your quotes."
    }

    "This would take away {meeting} and {refusal.more.with_noun("more meeting", "more meetings")}. {billing} Reinstating them on the Cancellations tab would allow the change."
  }
}

fn effect(difference: Money) -> Text {
  if difference == 0 { return "" }
  "The total is {if difference > 0 { "up" } else { "down" }} {dollars(difference.abs())}."
}

// Only the latest change has a toast, since that's the one that Undo takes back.
action announce(news: Text) {
  restart if running

  if await toasts.show_with_button(news, "Undo this", duration: 6s) { step_back() }
}

pub fn undo_change() {
  announce.stop()
  step_back()
}

fn step_back() {
  var previous = copy @plan
  if @history.undo(edit previous) { @store.set(previous) }
}

pub fn redo_change() {
  var later = copy @plan
  if @history.redo(edit later) { @store.set(later) }
}

fn forget_history() {
  announce.stop()
  @history.clear()
}
