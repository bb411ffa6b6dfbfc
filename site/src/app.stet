// Estimates a term's sign language interpreting and captioning.
import widgets/tabs
import widgets/toasts
import widgets/tooltips
import ./navigation { Tab }
import ./state
import ./views/assumptions { Assumptions }
import ./views/calendar { Calendar }
import ./views/cancellations { Cancellations }
import ./views/classes { Classes }
import ./views/day_sheet { DaySheet }
import ./views/file_menu { FileDialogs }
import ./views/invoice { AmountReader }
import ./views/masthead { Masthead }
import ./views/months { Months }
import ./views/quotes { Quotes }
import ./views/summary { Summary }
import ./views/toolbar { Toolbar }
import ./views/walks { Walks }
import ./views/week { Weeks }
import ./views/welcome { ExampleNote, FirstSteps }

view Page() {
  <header class="band">
    <Toolbar/>
    <Masthead/>
    <tabs.Tabs
      id="tabs"
      class="screen-only"
      aria-label="Parts of the estimate"
      items={Tab.all}
      selected={navigation.tab}
      on.select={navigation.go_to(value)}
    >
      view label(tab) { {tab.label} }
    </tabs.Tabs>
  </header>
  <main>
    if (state.plan.is_example or state.is_unreadable) and navigation.tab == :estimate {
      <ExampleNote/>
    }
    <tabs.Panel id="tabs" class="flow">
      match navigation.tab {
        :estimate if state.plan.courses.is_empty() => <FirstSteps/>
        :estimate => {
          <Summary totals={state.estimate.totals}/>
          <Months/>
          <Assumptions/>
        }
        :weeks => <Weeks/>
        :classes => {
          <Classes/>
          <Walks/>
        }
        :quotes => <Quotes/>
        :calendar => <Calendar/>
        :cancellations => <Cancellations/>
      }
    </tabs.Panel>
  </main>
  if navigation.opened_date is some(date) and state.estimate.day(date) is some(day) {
    <DaySheet day={day} on.close={navigation.open_date(none)}/>
  }
  <FileDialogs/>
  <AmountReader/>
  <toasts.ToastList/>
  <tooltips.Tooltips/>
}
