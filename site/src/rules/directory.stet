// The staff directory. An import changes it by `put` and `without`, and `restore` rebuilds a saved
// one, which may have lookalikes that `put` would refuse. Each has to keep the type's claims.
import ./ids { number_in, plain_id }
import ./person { Key, Person, Place }
import ./proofs/ranks { Ranks, a_boss_has_no_greater_level, any_ranks_lead_alike }
import ./stayers { Stayers }

part proofs/directory

// Why a person can't be put in the directory.
pub type Conflict = taken(key: Key, holder: Place) | no_such_manager | manager_loop

pub type Directory {
  pub readonly people: List<Person>,
  places: Map<(Key, Text), Place>,
  numbers: Numbers,
  ranks: ProofOnly<Ranks>,
}
  // Nobody points to a manager who doesn't exist.
  claim every person in @people {
    if person.manager is some(manager) { manager < @people.size }
  }
  // Nobody is their own manager, at any distance.
  claim @ranks.fit(@people)
  // Each ID and email leads to the one person who has it.
  claim every place in 0..@people.size {
    every key: Key {
      @people[place].tag(key) == "" or @places.get((key, @people[place].tag(key))) == place
    }
  }
  claim every entry, place in @places {
    place < @people.size and entry.1 != "" and @people[place].tag(entry.0) == entry.1
  }
  claim are_numbers_of(@numbers, @people)

// The people whose ID is each number, zeros aside. Only lookalikes share one.
type Numbers = Map<Text, List<Place>>

pub fn Directory.new() -> Directory {
  Directory { people: [], places: Map(), numbers: Map(), ranks: proof_only(Ranks { levels: [] }) }
}

// Rebuilds a directory from its saved people. It's none if they break one of its rules, which
// lookalikes don't.
pub fn Directory.restore(people: [Person]) -> Directory? {
  claim if result is some(restored) { restored.people == people }
  claim every original: Directory {
    if original.people == people { result is not none }
  }

  var directory = Directory()

  // A manager may be listed after their reports, so everyone goes in without one at first.
  for place, person in people {
    invariant directory.people.size == place
    invariant every at in 0..place {
      directory.people[at] == Person { ..people[at], manager: none }
    }

    if not directory.try_put(place, Person { ..copy person, manager: none }) { return none }
  }

  for place, person in people {
    invariant directory.people.size == people.size
    invariant every at, saved in people {
      directory.people[at] == (if at < place { saved } else { Person { ..saved, manager: none } })
    }

    prove every original: Directory {
      if original.people == people { directory.breach(place, person) is none }
    } by {
      if person.manager is some(manager) {
        a_boss_has_no_greater_level(
          original.ranks, people, directory.ranks, directory.people, manager, place,
        )
      }
    }

    if not directory.try_put(place, person) { return none }
  }

  directory
}

// Whoever has just this tag, zeros and all.
pub fn Directory.find_exact(self, key: Key, tag: Str) -> Place? {
  claim if result is some(place) { place < @people.size and @people[place].tag(key) == tag }
  claim if result is none and tag != "" {
    every person in @people { person.tag(key) != tag }
  }

  @places.get((key, tag))
}

// Everyone who has this ID or email, with any leading zeros.
pub fn Directory.find_with_any_zeros(self, key: Key, text: Str) -> List<Place> {
  claim every place: Place { result.has(place) == @holds(place, key, text) }

  tag = text.lower_ascii()
  if key == :id and number_in(tag) is some(number) { return @numbers.get(number) else [] }
  [@find_exact(key, tag) else return []]
}

// Everyone whom a row's key can mean. Of lookalikes, that's the one who has it exactly, if any.
pub fn Directory.all_meant_by(self, key: Key, cell: Str) -> List<Place> {
  [@find_exact(key, cell.lower_ascii()) else return @find_with_any_zeros(key, cell)]
}

// The person whom a row's key means. It's none if that's nobody, or could be several.
pub fn Directory.one_meant_by(self, key: Key, cell: Str) -> Place? {
  claim every place: Place {
    (result == place)
      == (if @find_exact(key, cell.lower_ascii()) is some(exact) {
        place == exact
      } else {
        @holds(place, key, cell)
          and every other in 0..@people.size { other == place or not @holds(other, key, cell) }
      })
  }

  places = @all_meant_by(key, cell)
  first = try places.first()
  if places.all(place => place == first) { first } else { none }
}

// Says what stops `person` from being put at `place`, if anything does.
pub fn Directory.conflict(self, place: Place, person: Person) -> Conflict? {
  claim (result is not none) == @refuses(place, person)

  holders = @find_with_any_zeros(:id, person.id)
  if not holders.has(place) and holders.min() is some(holder) { return :taken(:id, holder) }
  @breach(place, person)
}

// The same, but for allowing a new lookalike.
fn Directory.breach(self, place: Place, person: Person) -> Conflict? {
  claim (result is not none) == @is_broken_by(place, person)

  if @find_other_holder(:id, place, person) is some(holder) { return :taken(:id, holder) }
  if @find_other_holder(:email, place, person) is some(holder) { return :taken(:email, holder) }
  manager = try person.manager
  if manager >= @people.size { return :no_such_manager }
  if @is_at_or_under(manager, place) { return :manager_loop }
  none
}

// Replaces whoever is at `place`, or adds `person` if that's one past the end.
pub fn Directory.put(edit self, place: Place, take person: Person) {
  proved require place <= @people.size and @conflict(place, person) is none
  claim @people.size == max(old @people.size, place + 1) and @people[place] == old person
  claim every other in 0..old @people.size {
    other == place or @people[other] == (old @people)[other]
  }

  @write(place, person)
}

fn Directory.write(edit self, place: Place, take person: Person) {
  proved require place <= @people.size and @breach(place, person) is none
  claim @people
    == (if place < old @people.size {
      (old @people).with_item_at(place, old person)
    } else {
      old @people + [old person]
    })

  @ranks = proof_only(@ranks.after_move(@people, place, person.manager))
  if place == @people.size { @people.push(Person {}) }
  retag(edit @places, place, :id, @people[place], person)
  retag(edit @places, place, :email, @people[place], person)
  renumber(edit @numbers, place, @people[place].id, person.id)
  @people[place] = person
}

// The directory once all but these people have left, and the leavers' reports have moved up.
pub fn Directory.without(self, stayers: Stayers) -> Directory {
  require stayers.places.size == @people.size
  claim result.people.size == stayers.origins.size
  claim every place, origin in stayers.origins {
    result.people[place] == Person { ..@people[origin], manager: @stayer_above(origin, stayers) }
  }

  people = stayers.origins.map(origin => Person {
    ..copy @people[origin],
    manager: @manager_among(stayers, origin),
  })

  var places = Map<(Key, Text), Place>()
  for entry, origin in @places {
    invariant every done, was in @places {
      _rest.has(done) or places.get(done) == stayers.places[was]
    }

    invariant every done, place in places {
      not _rest.has(done) and @places.get(done) is some(was) and stayers.places[was] == place
    }

    if stayers.places[origin] is some(place) { places[entry] = place }
  }

  numbers = list_numbers(people)
  Directory { people, places, numbers, ranks: proof_only(@ranks.among(stayers.origins)) }
}

// The new place of the nearest manager above someone who stays.
pub fn Directory.manager_among(self, stayers: Stayers, start: Place) -> Place? {
  require stayers.places.size == @people.size and start < @people.size
  claim result == @stayer_above(start, stayers)

  var origin = start
  loop {
    decreases @ranks.levels[origin]

    origin = try @people[origin].manager
    if stayers.places[origin] is some(place) { return place }
  }
}

pub spec fn Directory.stayer_above(self, origin: Place, stayers: Stayers) -> Place? {
  require stayers.places.size == @people.size and origin < @people.size
  decreases @ranks.levels[origin]
  claim if result is some(place) {
    place < stayers.origins.size and @ranks.levels[stayers.origins[place]] < @ranks.levels[origin]
  }

  manager = try @people[origin].manager
  if stayers.places[manager] is some(place) { place } else { @stayer_above(manager, stayers) }
}

fn Directory.try_put(edit self, place: Place, person: Person) -> Bool {
  if place > @people.size or @breach(place, person) is not none { return false }
  @write(place, person)
  true
}

// Returns who else already has this person's ID or email.
fn Directory.find_other_holder(self, key: Key, place: Place, person: Person) -> Place? {
  holder = try @find_exact(key, person.tag(key))
  if holder == place { none } else { holder }
}

fn Directory.is_at_or_under(self, start: Place, boss: Place) -> Bool {
  require start < @people.size
  claim result == @ranks.leads_to(@people, start, boss)

  var place = start
  while place != boss {
    // The climb ends, since each manager has a lower level than their reports.
    decreases @ranks.levels[place]

    place = @people[place].manager else return false
  }

  true
}

fn retag(edit places: Map<(Key, Text), Place>, place: Place, key: Key, was: Person, now: Person) {
  _ = places.swap_remove((key, was.tag(key)))
  if now.tag(key) != "" { places[(key, now.tag(key))] = place }
}

fn renumber(edit numbers: Numbers, place: Place, was: Str, now: Str) {
  if number_in(was) is some(number) { numbers.get_or_insert(number, []).retain(it => it != place) }
  if number_in(now) is some(number) { numbers.get_or_insert(number, []).push(place) }
}

fn list_numbers(people: [Person]) -> Numbers {
  claim are_numbers_of(result, people)

  var numbers: Numbers = Map()
  for place, person in people {
    invariant are_numbers_of(numbers, people[..place])

    renumber(edit numbers, place, "", person.id)
  }

  numbers
}
