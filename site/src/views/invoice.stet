// Checks a month's invoice against its estimate.
import form_state
import time
import unicode
import ../rules/estimate { Month }
import ../rules/plan { Invoiced }
import ../state
import ./words { dollars }

// What AmountReader made of the last entry.
var amount_read: Invoiced? = none

data Refused { month: time.YearMonth, entry: Text }

// The last entry, if it wasn't an amount.
var last_refused: Refused? = none

task forget_refusal {
  restart on state.plan.invoices, state.plan.term

  @last_refused = none
}

// Only a number field can read an amount in every way that the reader's language writes one, but it
// takes no dollar sign. So an invoice is typed as text, and passed to this field without its sign.
pub view AmountReader() {
  <form id="amount-reader" hidden>
    <input name="amount" aria-label="Amount" value={edit @amount_read}/>
  </form>
}

action enter(month: time.YearMonth, typed: Text) {
  queue if running

  entry = unicode.trim(typed)
  await form_state.enter("amount-reader", "amount", entry.strip_prefix("$") else entry)
  if entry.is_empty() or @amount_read is not none {
    @last_refused = none
    record(month, @amount_read)
  } else {
    @last_refused = Refused { month, entry }
  }
}

fn record(month: time.YearMonth, amount: Invoiced?) {
  match amount {
    some(invoiced) => state.change("Saved the invoice.", plan => plan.invoices[month] = invoiced)
    none => state.change("Cleared the invoice.", plan => _ = plan.invoices.swap_remove(month))
  }
}

pub view InvoiceField(month: time.YearMonth, name: Str) {
  live saved = state.plan.invoices.get(month).map(it => "{it}")

  <div class="invoice-row screen-only">
    <InvoiceRefusal month={month}/>
    <label class="measure invoice">
      <span>"Invoiced for {name}"</span>
      <span class="input">
        <span class="muted">"$"</span>
        <input inputmode="decimal" value={@saved else ""} on.change={enter(month, value)}/>
      </span>
    </label>
  </div>
}

pub view InvoiceRefusal(month: time.YearMonth) {
  if @last_refused is some(refused) and refused.month == month {
    <small class="field-error invoice-refusal screen-only" role="alert">
      "“{refused.entry}” wasn't saved. Enter an amount such as 1250.00."
    </small>
  }
}

pub view InvoiceBadge(month: Month) {
  if state.plan.invoices.get(month.month) is some(invoiced) {
    difference = invoiced - month.totals.cost
    if difference == 0 {
      <span class="badge success">"Invoice matches"</span>
    } else if difference > 0 {
      <span class="badge danger">"Invoice is {dollars(difference)} over"</span>
    } else {
      <span class="badge warning">"Invoice is {dollars(difference.abs())} under"</span>
    }
  }
}
