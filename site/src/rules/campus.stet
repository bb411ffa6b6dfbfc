// How long it takes to walk from one class to another.
import json { Json }
import unicode
import ./quote { Minutes }

// A building, however its name was capitalized or spaced.
pub data Place is Json { spelling: Text }

pub fn Place.new(building: Str) -> Place {
  Place { spelling: unicode.name_key(unicode.words(building).join(" ")) }
}

// A walk that has been timed. It takes as long in either direction.
pub data Walk is Json { from: Place, to: Place, minutes: Minutes }

pub data Campus is Json {
  between_buildings: Minutes = 10,
  within_building: Minutes = 0,
  walks: List<Walk> = [],
}

fn Walk.connects(self, a: Place, b: Place) -> Bool {
  (@from == a and @to == b) or (@from == b and @to == a)
}

pub fn Campus.timed_walk(self, from: Place, to: Place) -> Minutes? {
  @walks.first_where(walk => walk.connects(from, to))?.minutes
}

pub fn Campus.walk_minutes(self, from: Place, to: Place) -> Minutes {
  if from == to { @within_building } else { @timed_walk(from, to) else @between_buildings }
}

// With none, the two buildings go back to the usual time.
pub fn Campus.set_walk(edit self, from: Place, to: Place, minutes: Minutes?) {
  claim @timed_walk(from, to) == minutes and @timed_walk(to, from) == minutes

  @walks.retain(walk => not walk.connects(from, to))
  if minutes is some(timed) { @walks.push(Walk { from, to, minutes: timed }) }
}

test "a timed walk counts both ways, and others take the usual time" {
  var campus = Campus { within_building: 2 }
  campus.set_walk(Place("Old Main"), Place("Gym"), 25)
  expect campus.walk_minutes(Place("gym"), Place(" OLD  main")) == 25
  expect campus.walk_minutes(Place("Gym"), Place("Library")) == 10
  expect campus.walk_minutes(Place("Gym"), Place("GYM")) == 2

  campus.set_walk(Place("Gym"), Place("Old Main"), none)
  expect campus.walk_minutes(Place("Old Main"), Place("Gym")) == 10
}
