// Checks a month's invoice against its estimate.
import time
import ../rules/estimate { Month }
import ../rules/plan { Invoiced }
import ../state
import ./words { dollars }

fn record(month: time.YearMonth, amount: Invoiced?) {
  match amount {
    some(invoiced) => state.change("Saved the invoice.", plan => plan.invoices[month] = invoiced)
    none => state.change("Cleared the invoice.", plan => _ = plan.invoices.swap_remove(month))
  }
}

pub view InvoiceField(month: time.YearMonth, name: Str) {
  <label class="measure invoice screen-only">
    <span>"Invoiced for {name}"</span>
    <span class="input">
      <span class="muted">"$"</span>
      <input
        inputmode="decimal"
        value={state.plan.invoices.get(month)}
        on.change={record(month, value)}
      />
    </span>
  </label>
}

pub view InvoiceBadge(month: Month) {
  if state.plan.invoices.get(month.month) is some(invoiced) {
    difference = invoiced - month.totals.cost
    if difference == 0 {
      <span class="badge success">"Invoice matches"</span>
    } else if difference > 0 {
      <span class="badge danger">"Invoice is {dollars(difference)} over"</span>
    } else {
      <span class="badge warning">"Invoice is {dollars(difference.abs())} under"</span>
    }
  }
}
