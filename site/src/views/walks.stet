// Walking times, which decide whether two classes can share a booking.
import extra/data_table
import ../rules/campus { Place }
import ../rules/quote { Minutes }
import ../rules/routes { Route, routes }
import ../state
import ./controls { Measure }
import ./tables { all_rows, words_column }
import ./words { length }

const saved = "Saved the walking time."

live campus = state.plan.campus

fn set_between(minutes: Minutes) {
  state.change(saved, plan => plan.campus.between_buildings = minutes)
}

fn set_within(minutes: Minutes) {
  state.change(saved, plan => plan.campus.within_building = minutes)
}

fn set_walk(route: Route, minutes: Minutes?) {
  state.change(saved, plan => plan.campus.set_walk(Place(route.from), Place(route.to), minutes))
}

pub view Walks() {
  <section id="walks">
    <hgroup>
      <h2>"Walking times"</h2>
      <p>
        "Two classes share a booking only if the break between them is at least as long as the walk."
      </p>
    </hgroup>
    <div class="columns">
      <div class="stack">
        <Measure label="Usual walk between buildings" unit="min">
          <input
            inputmode="numeric"
            value={@campus.between_buildings}
            on.change={set_between(value)}
          />
        </Measure>
        <Measure label="Within one building" unit="min">
          <input inputmode="numeric" value={@campus.within_building} on.change={set_within(value)}/>
        </Measure>
      </div>
      <div class="wide"><RouteTable/></div>
    </div>
  </section>
}

view RouteTable() {
  live columns = [
    words_column("ends", "Between"),
    words_column("break", "Shortest break"),
    words_column("walk", "Walk"),
    words_column("fit", "Time to walk?"),
  ]
  live rows = routes(state.plan.courses)
  live table = data_table.table(@rows, route => route.id, @columns, all_rows)

  <data_table.Table
    table={@table}
    label="Walks"
    empty="No two classes call for a walk between buildings."
  >
    view cell(route, field) {
      (from, to) = (Place(route.from), Place(route.to))
      match field {
        "ends" => "{route.from} and {route.to}"
        "break" => "{length(route.shortest_break)}"
        "walk" => <span class="input short">
          <input
            aria-label="Minutes from {route.from} to {route.to}"
            inputmode="numeric"
            placeholder="{@campus.between_buildings}"
            value={@campus.timed_walk(from, to)}
            on.change={set_walk(route, value)}
          />
          <span class="muted">"min"</span>
        </span>
        else => if @campus.walk_minutes(from, to) <= route.shortest_break {
          <span class="status success">"Yes"</span>
        } else {
          <span class="status warning">"Too far"</span>
        }
      }
    }
  </data_table.Table>
}
