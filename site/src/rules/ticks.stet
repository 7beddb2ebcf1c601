// The people whom the administrator has ticked to leave.
import json { Json }
import ./directory { Directory }
import ./person { Place }

// A tick has to find its person after others have left, and by either key. It has the name too, so
// that it never passes to a stranger with the same ID in another directory. Only text that was
// edited by hand can give someone neither key, and then their place tells them from a namesake.
data Tick { id: Text, email: Text, name: Text, place: Place? = none }

pub type Ticks { ticks: Set<Tick> }

Tick is Json
pub Ticks is Json

pub fn Ticks.new() -> Ticks { Ticks { ticks: Set() } }

pub fn Ticks.is_empty(self) -> Bool { @ticks.size == 0 }

pub fn Ticks.has(self, directory: Directory, place: Place) -> Bool {
  directory.people.get(place) is not none and @ticks.has(tick_for(directory, place))
}

pub fn Ticks.set(edit self, directory: Directory, places: [Place], is_ticked: Bool) {
  require every place in places { place < directory.people.size }

  // Ticking or unticking someone never does so for anyone else.
  claim every place in 0..directory.people.size {
    @has(directory, place)
      == (if places.has(place) { is_ticked } else { (old self).has(directory, place) })
  }

  for done, place in places {
    invariant every other in 0..directory.people.size {
      @has(directory, other)
        == (if places[..done].has(other) { is_ticked } else { (old self).has(directory, other) })
    }

    tick = tick_for(directory, place)
    if is_ticked { @ticks.add(tick) } else { _ = @ticks.swap_remove(tick) }
  }
}

// Every other tick lapses.
pub fn Ticks.keep_only(edit self, directory: Directory, places: [Place]) {
  require every place in places { place < directory.people.size }
  claim every place in 0..directory.people.size {
    @has(directory, place) == (places.has(place) and (old self).has(directory, place))
  }

  kept = places.filter(place => @has(directory, place))
  @ticks = Set()
  @set(directory, kept, true)
}

fn tick_for(directory: Directory, place: Place) -> Tick {
  person = directory.people[place]
  has_key = person.id != "" or person.email != ""
  Tick {
    id: person.id,
    email: person.email,
    name: person.name,
    place: if has_key { none } else { place },
  }
}
