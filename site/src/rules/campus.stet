// How long it takes to walk from one class to another.
import json { Json }
import unicode
import ./quote { Minutes }

// A building, however its name was capitalized or spaced.
pub data Place is Json { spelling: Text }

pub fn Place.new(building: Str) -> Place { Place { spelling: spelling_of(building) } }

// Two buildings, or two students, are the same if this is.
pub fn spelling_of(name: Str) -> Text { unicode.name_key(unicode.words(name).join(" ")) }

// A walk that has been timed. It takes as long in either direction.
pub data Walk is Json { from: Place, to: Place, minutes: Minutes }

pub data Campus is Json {
  between_buildings: Minutes = 10,
  within_building: Minutes = 0,
  walks: List<Walk> = [],
}

fn Walk.connects(self, a: Place, b: Place) -> Bool {
  (@from == a and @to == b) or (@from == b and @to == a)
}

pub fn Campus.timed_walk(self, from: Place, to: Place) -> Minutes? {
  spec timings =
    @walks.filter(it => (it.from, it.to) == (from, to) or (it.to, it.from) == (from, to))
  claim result == timings.first()?.minutes

  @walks.first_where(walk => walk.connects(from, to))?.minutes
}

pub fn Campus.walk_minutes(self, from: Place, to: Place) -> Minutes {
  claim if from == to { result == @within_building }
  claim if from != to and @timed_walk(from, to) is some(timed) { result == timed }
  claim if from != to and @timed_walk(from, to) is none { result == @between_buildings }

  if from == to { @within_building } else { @timed_walk(from, to) else @between_buildings }
}

pub proof fn a_walk_is_as_long_both_ways(campus: Campus, from: Place, to: Place) {
  claim campus.walk_minutes(from, to) == campus.walk_minutes(to, from)
}

// With none, the two buildings go back to the usual time.
pub fn Campus.set_walk(edit self, from: Place, to: Place, minutes: Minutes?) {
  claim @timed_walk(from, to) == minutes and @timed_walk(to, from) == minutes

  // No other walk changes.
  claim every a: Place {
    every b: Place {
      (a, b) == (from, to)
        or (b, a) == (from, to)
        or @walk_minutes(a, b) == (old self).walk_minutes(a, b)
    }
  }

  @walks.retain(walk => not walk.connects(from, to))
  if minutes is some(timed) { @walks.push(Walk { from, to, minutes: timed }) }
}

test "a timed walk counts both ways, and others take the usual time" {
  var campus = Campus { within_building: 2 }
  campus.set_walk(Place("Old Main"), Place("Gym"), 25)
  expect campus.walk_minutes(Place("gym"), Place(" OLD  main")) == 25
  expect campus.walk_minutes(Place("Gym"), Place("Library")) == 10
  expect campus.walk_minutes(Place("Gym"), Place("GYM")) == 2

  campus.set_walk(Place("Gym"), Place("Old Main"), none)
  expect campus.walk_minutes(Place("Old Main"), Place("Gym")) == 10
}

test "names that differ in more than case and spacing are different buildings" {
  expect Place("École\u{a0} Nord") == Place("e\u{301}cole nord")
  names = ["Hall", "Hall 1", "Hall 2", "Hall 12", "Hall 1 2", "North Hall", "Hall North"]
  expect Set.of(names.map(name => Place(name))).size == names.size
}
