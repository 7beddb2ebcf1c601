// Decides what one row would do to the directory as it stands.
import ./directory { Directory }
import ./entry { Entry }
import ./managers { Managers }
import ./person { Key, Person, Place }
import ./problem { Problem }

pub type Verdict = put(place: Place, person: Person) | same(Place) | reject(Problem)

pub fn judge(
  directory: Directory,
  managers: Managers,
  row: Size,
  entry: Entry,
  key: Key,
) -> Verdict {
  claim if result is :put(place, person) {
    place <= directory.people.size and directory.conflict(place, person) is none
  }

  // A row can only change the person who has its key, and only adds someone if nobody has it.
  claim if result is :put(place, _) {
    place == (directory.find_exact(key, entry.tag) else directory.people.size)
  }

  // A row is unchanged just when the directory already says all that it does.
  claim if result is :same(place) {
    directory.find_exact(key, entry.tag) == place
      and satisfies(directory.people[place], entry, row, managers, directory)
  }

  claim if directory.find_exact(key, entry.tag) is some(place)
      and satisfies(directory.people[place], entry, row, managers, directory) {
    result == :same(place)
  }

  claim if result is :put(place, person) {
    was = directory.people.get(place) else Person {}
    person != was
      and entry.values.turn(was, person)
      and person.remembers(was)
      and satisfies(person, entry, row, managers, directory)
  }

  claim if result is not :same(_) {
    (result is :reject(_)) == has_grounds(directory, managers, row, entry, key)
  }

  if entry.problem is some(problem) { return :reject(problem) }
  place = directory.find_exact(key, entry.tag) else directory.people.size
  current = directory.people.get(place) else Person {}
  person = revise(current, entry, directory, managers, row) catch problem {
    return :reject(problem)
  }

  if person == current { return :same(place) }

  match directory.conflict(place, person) {
    none => :put(place, person)
    some(:taken(taken_key, holder)) => :reject(:taken(taken_key, holder))
    some(:manager_loop) => :reject(:manager_loop)
    some(:no_such_manager) => :reject(:unknown_manager)
  }
}

fn revise(
  current: Person,
  entry: Entry,
  directory: Directory,
  managers: Managers,
  row: Size,
) -> Person {
  require entry.problem is none
  spec wanted = revision(current, entry, directory, managers, row)
  claim succeeds == (wanted is not none)
  claim if succeeds { wanted == Person { ..result, formerly: current.formerly } }
  claim if succeeds {
    entry.values.turn(current, result) and result.remembers(current)
  }

  claim if succeeds { satisfies(result, entry, row, managers, directory) }
  claim if satisfies(current, entry, row, managers, directory) { succeeds and result == current }

  var person = entry.values.applied_to(current)
  if person.name == "" { fail Problem.missing(:name) }
  if not entry.values.allow_name(person.name) { fail Problem.half_name }
  if entry.values.manager is some(handle) {
    person.manager = if handle == "" {
      none
    } else {
      some(managers.listed(row, directory, current.manager) else fail why_no_manager(managers, row))
    }
  }

  person.remember(current)
  person
}

fn why_no_manager(managers: Managers, row: Size) -> Problem {
  if managers.dissenter(row) is some(other) { return :duplicate(other) }
  match managers.candidates(row) {
    [] => :unknown_manager
    [:incoming(_)] if managers.is_in_loop(row) => :manager_loop
    [:incoming(other)] => :manager_rejected(other)
    several => :ambiguous_manager(several)
  }
}

// Whether a person is already all that a row asks for.
pub spec fn satisfies(
  person: Person,
  entry: Entry,
  row: Size,
  managers: Managers,
  directory: Directory,
) -> Bool {
  has_manager = match entry.values.manager {
    none => true
    some("") => person.manager is none
    some(_) => person.manager is some(manager) and managers.allow(row, directory, manager)
  }

  has_manager
    and entry.problem is none
    and entry.values.turn(person, person)
    and entry.values.allow_name(person.name)
}

// Whether a row has a bad cell, name or manager, or would break one of the directory's rules.
pub spec fn has_grounds(
  directory: Directory,
  managers: Managers,
  row: Size,
  entry: Entry,
  key: Key,
) -> Bool {
  place = directory.find_exact(key, entry.tag) else directory.people.size
  current = directory.people.get(place) else Person {}
  wanted = revision(current, entry, directory, managers, row) else return true
  entry.problem is not none or directory.refuses(place, wanted)
}

// It's none if the name won't do, or the manager can't be found.
pub spec fn revision(
  current: Person,
  entry: Entry,
  directory: Directory,
  managers: Managers,
  row: Size,
) -> Person? {
  person = entry.values.applied_to(current)
  if person.name == "" or not entry.values.allow_name(person.name) { return none }
  match entry.values.manager {
    none => person
    some("") => Person { ..person, manager: none }
    some(_) => Person {
      ..person,
      manager: some(try managers.choice(row, directory, current.manager)),
    }
  }
}
