import random
import ./course { Weekday }
import ./helpers { clock, monday_class, one_week }

pub const buildings: List<Text> = ["Hall", "Barn", "Gym", "Mill", "Tower"]

// Twelve classes of an hour, which often touch or overlap. Two walks in three are timed.
pub fn drawn_plan(seed: u32) -> Plan {
  var rng = random.new(seed), plan = one_week([])
  for id in 0..12 {
    start = 9 * 60 + 30 * rng.below(5)
    plan.add_or_update_course(Course {
      ..monday_class(id, "09:00", "10:00"),
      building: buildings[rng.below(5)],
      service: if rng.below(4) == 0 { :captioning } else { :interpreting },
      days: [Weekday.all[rng.below(2)], Weekday.all[2 + rng.below(2)]],
      start: clock(start),
      end: clock(start + 60),
    })
  }

  for position, from in buildings {
    for to in buildings[..position] {
      if rng.below(3) > 0 {
        plan.campus.set_walk(Place(from), Place(to), 5 + 5 * rng.below(5))
      }
    }
  }

  plan
}

// A slow model, for a class that was in the building `from`.
pub fn walks_due(from: Str, edited: Course, plan: Plan) -> List<DroppedWalk> {
  var due = List<DroppedWalk>()
  for to in buildings {
    minutes = plan.campus.timed_walk(Place(from), Place(to)) else continue
    if to == edited.building { continue }
    if plan.campus.timed_walk(Place(edited.building), Place(to)) is not none { continue }
    for other in plan.courses {
      if other.building == to
          and other.service == edited.service
          and Weekday.all.any(day => other.days.has(day) and edited.days.has(day))
          and max(other.start, edited.start) >= min(other.end, edited.end) {
        due.push(DroppedWalk { from, to, minutes })
        break
      }
    }
  }

  due
}

test "whatever else is edited, just the timed walks that would become usual are found" (seed: u32) {
  plan = drawn_plan(seed)
  for saved in plan.courses[..2] {
    for pattern in plan.courses {
      for building in buildings + ["Annex"] {
        edited = Course { ..pattern, id: saved.id, building }
        expect dropped_walks(edited, plan).sorted_by(it => it.to[..])
          == walks_due(saved.building, edited, plan).sorted_by(it => it.to[..])
      }
    }
  }
}

test "a class that isn't in the plan yet has no walk to lose" (seed: u32) {
  plan = drawn_plan(seed)
  expect dropped_walks(Course { ..plan.courses[0], id: 12, building: "Annex" }, plan) == []
}
