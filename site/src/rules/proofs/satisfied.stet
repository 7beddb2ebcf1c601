// Shows that a row which has gone in has nothing left to do, whatever goes in after it. Only proofs
// use it, so none of it runs.
import ../arrivals { has_no_new_rivals, is_step }
import ../directory { Directory }
import ../entry { Entry, agree, are_consistent }
import ../managers {
  Managers, a_manager_stays_allowed, a_step_allows_the_same, an_allowed_manager_is_meant,
  like_cells_mean_the_same,
}
import ../outcome { Outcome }
import ../person { Key, Person, Place }
import ../settings { Settings }
import ../sheet { Row }
import ../verdict { satisfies }
import ./account { is_true_account }
import ./asked { has_manager_of, wish }

// Whether each row that went in is satisfied, if manager cells mean what `managers` say.
pub spec fn are_satisfied(
  outcomes: [Outcome],
  directory: Directory,
  managers: Managers,
  entries: [Entry],
) -> Bool {
  outcomes.size == entries.size and every row, outcome in outcomes {
    if outcome.changed_place() is some(place) {
      place < directory.people.size
        and satisfies(directory.people[place], entries[row], row, managers, directory)
    }
  }
}

// The same, when the manager cells are looked up afresh.
pub spec fn stay_satisfied(
  outcomes: [Outcome],
  directory: Directory,
  entries: [Entry],
  key: Key,
) -> Bool {
  if Managers(directory, entries, key) returns managers {
    are_satisfied(outcomes, directory, managers, entries)
  }
}

// Whether a row is satisfied, if it could go in and is about someone who's already been changed.
pub spec fn is_satisfied_if_repeat(
  outcomes: [Outcome],
  directory: Directory,
  managers: Managers,
  entry: Entry,
  row: Size,
) -> Bool {
  place = directory.find_exact(managers.key, entry.tag) else return true
  entry.problem is not none
    or satisfies(directory.people[place], entry, row, managers, directory)
    or every outcome in outcomes { outcome.changed_place() != place }
}

pub proof fn a_repeat_is_satisfied(
  outcomes: [Outcome],
  before: Directory,
  seen: Directory,
  now: Directory,
  managers: Managers,
  entries: [Entry],
  row: Size,
) {
  require are_consistent(entries, managers.key) and row < entries.size
  require is_true_account(outcomes, before, now, entries, managers.key)
  require managers.are_for(seen, entries, managers.key)
    and are_satisfied(outcomes, now, managers, entries)
  claim is_satisfied_if_repeat(outcomes, now, managers, entries[row], row)

  place = now.find_exact(managers.key, entries[row].tag) else return
  first = outcomes.find_where(outcome => outcome.changed_place() == place) else return
  prove entries[first].tag == entries[row].tag and entries[first].problem is none
  prove agree(entries[first], entries[row])
  if now.people[place].manager is some(manager) and managers.allow(first, now, manager) {
    like_cells_mean_the_same(managers, seen, now, entries, managers.key, first, row, manager)
  }
}

pub proof fn a_step_undoes_nothing(
  outcomes: [Outcome],
  outcome: Outcome,
  before: Directory,
  after: Directory,
  managers: Managers,
  entries: [Entry],
  row: Size,
  place: Place,
) {
  require are_satisfied(outcomes, before, managers, entries) and row < entries.size
  require outcome.changed_place() == place
    and every other in outcomes { other.changed_place() != place }
  require entries[row].sets_its_key(managers.key)
    and is_step(before, after, entries[row], managers.key, place)
  require after.people[place].remembers(before.people.get(place) else Person {})
  require satisfies(after.people[place], entries[row], row, managers, before)
  claim are_satisfied(outcomes.with_item_at(row, outcome), after, managers, entries)

  a_step_allows_the_same(managers, before, after, entries[row], place)
}

pub proof fn a_new_round_undoes_nothing(
  outcomes: [Outcome],
  seen: Directory,
  now: Directory,
  managers: Managers,
  entries: [Entry],
  key: Key,
) {
  require managers.are_for(seen, entries, key) and are_satisfied(outcomes, now, managers, entries)
  require has_no_new_rivals(seen, now, entries, key)
  claim stay_satisfied(outcomes, now, entries, key)

  if Managers(now, entries, key) returns later {
    prove every row in 0..entries.size {
      every place in 0..now.people.size {
        if managers.allow(row, now, place) { later.allow(row, now, place) }
      }
    } by {
      a_manager_stays_allowed(managers, later, seen, now, entries, key, row, place)
    }
  }
}

pub proof fn a_satisfied_row_has_its_manager(
  directory: Directory,
  managers: Managers,
  entries: [Entry],
  cells: Row,
  settings: Settings,
  row: Size,
  was: Person,
  now: Person,
) {
  require managers.are_for(directory, entries, managers.key) and row < entries.size
  require satisfies(now, entries[row], row, managers, directory)
  require entries[row].values.manager == wish(cells, settings, :manager)
  require entries[row].values.manager is not none or now.manager == was.manager
  claim has_manager_of(cells, settings, was, now, directory.people)

  if now.manager is some(manager) and managers.allow(row, directory, manager) {
    an_allowed_manager_is_meant(managers, directory, entries, row, manager)
  }
}
