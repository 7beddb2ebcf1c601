// What it means for an import's outcomes to be true. Only proofs use it, so none of it runs.
import ../arrivals { is_step, keys_stay }
import ../directory { Directory }
import ../entry { Entry, agree, are_consistent }
import ../ids { is_same_number }
import ../outcome { Outcome }
import ../person { Key, Person, Place }
import ../settings { Settings }
import ../sheet { Row }
import ./asked { has_details_of }

// Whether the additions and updates are exactly what differs between two directories. So no other
// row, and in particular no reject, has changed anything.
pub spec fn is_true_account(
  outcomes: [Outcome],
  before: Directory,
  after: Directory,
  entries: [Entry],
  key: Key,
) -> Bool {
  outcomes.size == entries.size
    and after.people.size == before.people.size + outcomes.count(outcome => outcome is :added(_))
    and names_every_change(outcomes, before, after)
    and names_nobody_twice(outcomes)
    and has_no_new_lookalikes(before, after)
    and every row, outcome in outcomes {
      really_happened(outcome, before, after, entries[row], key)
    }
}

pub spec fn names_every_change(outcomes: [Outcome], before: Directory, after: Directory) -> Bool {
  every place, person in after.people {
    before.people.get(place) == person
      or any outcome in outcomes { outcome.changed_place() == place }
  }
}

pub spec fn names_nobody_twice(outcomes: [Outcome]) -> Bool {
  every row, outcome in outcomes {
    every other in 0..outcomes.size {
      other == row
        or not outcome.is_change()
        or outcomes[other].changed_place() != outcome.changed_place()
    }
  }
}

// Whether any two people whose IDs differ only in zeros had those very IDs before.
pub spec fn has_no_new_lookalikes(before: Directory, after: Directory) -> Bool {
  every place, person in after.people {
    every other in 0..after.people.size {
      other == place
        or not is_same_number(person.id, after.people[other].id)
        or (place < before.people.size and before.people[place].id == person.id)
    }
  }
}

pub spec fn really_happened(
  outcome: Outcome,
  before: Directory,
  after: Directory,
  entry: Entry,
  key: Key,
) -> Bool {
  place = outcome.changed_place() else return true
  now = after.people.get(place) else return false
  was = before.people.get(place) else Person {}
  (outcome is :added(_)) == (place >= before.people.size)
    and now.tag(key) == entry.tag
    and (outcome is :added(_) or was.tag(key) == entry.tag)
    and now != was
    and entry.values.turn(was, now)
}

pub proof fn a_step_keeps_the_account(
  outcomes: [Outcome],
  before: Directory,
  during: Directory,
  after: Directory,
  entries: [Entry],
  key: Key,
  row: Size,
  place: Place,
) {
  require is_true_account(outcomes, before, during, entries, key)
  require row < entries.size and not outcomes[row].is_change()
  require every outcome in outcomes { outcome.changed_place() != place }
  require entries[row].sets_its_key(key) and is_step(during, after, entries[row], key, place)
  require during.people.get(place) != after.people[place]

  spec outcome = if place == during.people.size {
    Outcome.added(place)
  } else {
    Outcome.updated(place)
  }

  claim is_true_account(outcomes.with_item_at(row, outcome), before, after, entries, key)

  prove really_happened(outcome, before, after, entries[row], key)
}

// A row that's unchanged may repeat one that went in, so it too is compared with how the person
// began.
pub proof fn an_accepted_row_is_obeyed(
  outcomes: [Outcome],
  before: Directory,
  after: Directory,
  entries: [Entry],
  cells: Row,
  settings: Settings,
  row: Size,
  place: Place,
) {
  require is_true_account(outcomes, before, after, entries, settings.key)
  require are_consistent(entries, settings.key) and row < entries.size
  require entries[row].problem is none and after.find_exact(settings.key, entries[row].tag) == place

  spec values = entries[row].values
  spec was = before.people.get(place) else Person {}
  spec now = after.people[place]

  require values.are_true_to(cells, settings)
    and values.turn(now, now)
    and values.allow_name(now.name)

  claim has_details_of(cells, settings, was, now)
  claim values.manager is not none or now.manager == was.manager

  if outcomes.find_where(outcome => outcome.changed_place() == place) is some(first) {
    prove agree(entries[row], entries[first]) and entries[first].values.turn(was, now)
  } else {
    prove was == now
  }

  prove has_details_of(cells, settings, was, values.applied_to(was))
}
