// The monthly totals, each of which opens into its dates.
import browser
import icons { Icon }
import locale
import time
import ../rules/estimate { Month }
import ../rules/ledger
import ../rules/money { Money }
import ../rules/spreadsheet { to_csv }
import ../state
import ./invoice { InvoiceBadge, InvoiceField, InvoiceRefusal }
import ./ledger_table { LedgerTable }
import ./words { dollars, hours, short_day }

var opened: List<time.YearMonth> = []

live months = state.estimate.months
live are_all_open = @months.all(month => @opened.has(month.month))
live has_extra = state.estimate.totals.spent_on(:extra) > 0
live dearest_day = @months.flat_map(month => month.days.map(day => day.total())).max() else 0

fn toggle(month: time.YearMonth) {
  if @opened.has(month) { @opened.retain(other => other != month) } else { @opened.push(month) }
}

fn toggle_all() {
  @opened = if @are_all_open { [] } else { @months.map(month => month.month) }
}

fn download() {
  sheet = to_csv(ledger.lines(state.estimate.days(), state.plan))
  Files.download(File([sheet], "{state.plan.term.name} bookings.csv"))
}

pub view Months() {
  <section>
    <header>
      <h2>"Month by month"</h2>
      <div class="row screen-only">
        <button class="ghost" on.click={toggle_all()}>
          if @are_all_open { "Close all months" } else { "Open all months" }
        </button>
        <button class="ghost" on.click={download()}><Icon name={icons.download}/>"CSV"</button>
        <button on.click={Window.print()}><Icon name={icons.printer}/>"Print"</button>
      </div>
    </header>
    <div>
      for month in @months {
        <MonthRow month={month} is_open={@opened.has(month.month)}/>
      }
    </div>
  </section>
}

view MonthRow(month: Month, is_open: Bool) {
  live name = locale.date(month.month.first_day(), :month_and_year)

  <div class="month">
    <button class="plain heading" aria-expanded={is_open} on.click={toggle(month.month)}>
      <span class="chevron screen-only"><Icon name={icons.chevron_right}/></span>
      <span class="two-lines title">
        <strong>{@name}</strong>
        <small>
          "{month.totals.bookings.with_noun("booking", "bookings")} · "
          "{hours(month.totals.billed_minutes)} h billed"
        </small>
      </span>
      <DailyBars month={month} tallest={@dearest_day}/>
      <span class="figures">
        <InvoiceBadge month={month}/>
        <strong class="month-total">{dollars(month.totals.cost)}</strong>
      </span>
    </button>
    if is_open {
      <div class="stack dates">
        <InvoiceField month={month.month} name={@name}/>
        <LedgerTable
          lines={ledger.lines(month.days, state.plan)}
          label="Bookings in {@name}"
          shows_extra={@has_extra}
        />
      </div>
    } else {
      // An entry is read as the focus leaves it, which may be by the click that closes its month.
      <InvoiceRefusal month={month.month}/>
    }
  </div>
}

// A bar for each day's cost, in which weekends and holidays show as gaps.
view DailyBars(month: Month, tallest: Money) {
  <span class="bars" aria-hidden="true">
    for day in month.days {
      <span
        style.left="{(Int(day.date.day) - 1) * 10}px"
        style.height="{day.total().units * 100 / max(tallest.units, 1)}%"
        class.idle={day.total() == 0}
        class.changed={not day.verdicts.is_empty()}
        data-tip="{short_day(day.date)}: {dollars(day.total())}{if day.verdicts.is_empty() { "" } else { ", after a cancellation" }}"
      ></span>
    }
  </span>
}
