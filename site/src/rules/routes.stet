// The walks that could matter to a booking, which are the ones worth timing.
import fields
import ./campus { Place }
import ./course { Course, minute_of }

pub data Route { id: Text, from: Text, to: Text, shortest_break: Int }
pub Route is fields.Fields

// Each pair of buildings comes once, with the tightest first.
pub fn routes(courses: [Course]) -> List<Route> {
  all = courses.flat_map(first => courses.filter_map(second => route_between(first, second)))
  var found = List<Route>()
  for route in all.sorted_by(it => it.shortest_break) {
    if not found.any(other => other.id == route.id) { found.push(route) }
  }

  found
}

fn route_between(first: Course, second: Course) -> Route? {
  ends = [Place(first.building).spelling, Place(second.building).spelling].sorted()
  gap = minute_of(second.start) - minute_of(first.end)
  could_follow =
    first.service == second.service and gap >= 0 and first.days.any(day => second.days.has(day))
  if not could_follow or ends[0] == ends[1] { return none }
  Route { id: ends.join("\n"), from: first.building, to: second.building, shortest_break: gap }
}
