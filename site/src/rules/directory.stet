// The staff directory. Every change goes through `put`, and has to keep the type's claims.
import ./person { Key, Person, Place }
import ./ranks { Ranks }

// Why a person can't be put in the directory.
pub type Conflict = taken(key: Key, holder: Place) | no_such_manager | manager_loop

pub type Directory {
  pub readonly people: List<Person>,
  places: Map<(Key, Text), Place>,
  ranks: ProofOnly<Ranks>,
}
  // Nobody points to a manager who doesn't exist.
  claim every person in @people {
    if person.manager is some(manager) { manager < @people.size }
  }
  // Nobody is their own manager, at any distance.
  claim @ranks.fit(@people)
  // Each ID and email leads to the one person who has it.
  claim every place in 0..@people.size {
    every key: Key {
      @people[place].tag(key) == "" or @places.get((key, @people[place].tag(key))) == place
    }
  }
  claim every entry, place in @places {
    place < @people.size and entry.1 != "" and @people[place].tag(entry.0) == entry.1
  }

pub fn Directory.new() -> Directory {
  Directory { people: [], places: Map(), ranks: proof_only(Ranks { levels: [] }) }
}

// Rebuilds a directory from its saved people. It's none if they break one of its rules.
pub fn Directory.restore(people: [Person]) -> Directory? {
  var directory = Directory()

  // A manager may be listed after their reports, so everyone goes in without one at first.
  for place, person in people {
    if not directory.try_put(place, Person { ..copy person, manager: none }) { return none }
  }

  for place, person in people {
    if not directory.try_put(place, person) { return none }
  }

  directory
}

pub fn Directory.find(self, key: Key, tag: Str) -> Place? {
  claim if result is some(place) { place < @people.size and @people[place].tag(key) == tag }
  claim if result is none and tag != "" {
    every person in @people { person.tag(key) != tag }
  }

  @places.get((key, tag))
}

// Says what stops `person` from being put at `place`, if anything does.
pub fn Directory.conflict(self, place: Place, person: Person) -> Conflict? {
  if @holder(:id, place, person) is some(holder) { return :taken(:id, holder) }
  if @holder(:email, place, person) is some(holder) { return :taken(:email, holder) }
  manager = try person.manager
  if manager >= @people.size { return :no_such_manager }
  if @is_at_or_under(manager, place) { return :manager_loop }
  none
}

// Replaces whoever is at `place`, or adds `person` if that's one past the end.
pub fn Directory.put(edit self, place: Place, take person: Person) {
  proved require place <= @people.size and @conflict(place, person) is none
  claim @people.size == max(old @people.size, place + 1) and @people[place] == old person
  claim every other in 0..old @people.size {
    other == place or @people[other] == (old @people)[other]
  }

  @ranks = proof_only(@ranks.after_move(@people, place, person.manager))
  if place == @people.size { @people.push(Person {}) }
  retag(edit @places, place, :id, @people[place], person)
  retag(edit @places, place, :email, @people[place], person)
  @people[place] = person
}

fn Directory.try_put(edit self, place: Place, person: Person) -> Bool {
  if place > @people.size or @conflict(place, person) is not none { return false }
  @put(place, person)
  true
}

// Returns who else already has this person's ID or email.
fn Directory.holder(self, key: Key, place: Place, person: Person) -> Place? {
  holder = try @find(key, person.tag(key))
  if holder == place { none } else { holder }
}

fn Directory.is_at_or_under(self, start: Place, boss: Place) -> Bool {
  require start < @people.size
  claim result == @ranks.leads_to(@people, start, boss)

  var place = start
  while place != boss {
    // The climb ends, since each manager is on a higher level than their reports.
    decreases @ranks.levels[place]

    place = @people[place].manager else return false
  }

  true
}

fn retag(edit places: Map<(Key, Text), Place>, place: Place, key: Key, was: Person, now: Person) {
  _ = places.swap_remove((key, was.tag(key)))
  if now.tag(key) != "" { places[(key, now.tag(key))] = place }
}

pub proof fn nobody_is_listed_twice(directory: Directory, key: Key, first: Place, second: Place) {
  require first < second < directory.people.size
  require directory.people[first].tag(key) != ""
  claim directory.people[first].tag(key) != directory.people[second].tag(key)
}
