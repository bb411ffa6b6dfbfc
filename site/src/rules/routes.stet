// The walks that could matter to a booking, which are the ones worth timing.
import fields
import ./campus { Place }
import ./course { Course, minute_of }
import ./plan { Plan }
import ./quote { Minutes }

pub data Route { id: Text, from: Text, to: Text, shortest_break: Int }
pub Route is fields.Fields

// Each pair of buildings comes once, with the tightest first.
pub fn routes(courses: [Course]) -> List<Route> {
  all = courses.flat_map(first => courses.filter_map(second => route_between(first, second)))
  var found = List<Route>()
  for route in all.sorted_by(it => it.shortest_break) {
    if not found.any(other => other.id == route.id) { found.push(route) }
  }

  found
}

fn route_between(first: Course, second: Course) -> Route? {
  ends = [Place(first.building).spelling, Place(second.building).spelling].sorted()
  gap = minute_of(second.start) - minute_of(first.end)
  if not could_follow(first, second) or ends[0] == ends[1] { return none }
  Route { id: ends.join("\n"), from: first.building, to: second.building, shortest_break: gap }
}

fn could_follow(first: Course, second: Course) -> Bool {
  first.service == second.service
    and minute_of(first.end) <= minute_of(second.start)
    and first.days.any(day => second.days.has(day))
}

// A walk that's timed from a class's saved building, and would take the usual time from its new
// one.
pub data DroppedWalk { from: Text, key to: Text, minutes: Minutes }

// Each building comes once, however many classes it has.
pub fn dropped_walks(edited: Course, plan: Plan) -> List<DroppedWalk> {
  saved = plan.course(edited.id) else return []
  (was, now) = (Place(saved.building), Place(edited.building))

  // There's no walk to the building that the class was in, or to the one that it's now in.
  var dropped = List<DroppedWalk>(), seen = Set.of([was, now])
  for other in plan.courses {
    if not could_follow(edited, other) and not could_follow(other, edited) { continue }
    to = Place(other.building)
    minutes = plan.campus.timed_walk(was, to) else continue
    if plan.campus.timed_walk(now, to) is none and seen.add(to) {
      dropped.push(DroppedWalk { from: saved.building, to: other.building, minutes })
    }
  }

  dropped
}
