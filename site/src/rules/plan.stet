// Works out a whole import, without saving anything.
//
// One row can clear the way for another, by adding its manager or giving up an email. So the rows
// are tried round after round, until a round changes nothing. That's also why a second import does
// nothing: its first round is the same as the last round of the first.
import ./directory { Directory }
import ./entry { Entry, read_entries }
import ./managers { Managers }
import ./outcome { Outcome, Tally }
import ./person { Key }
import ./settings { Settings }
import ./sheet { Sheet }
import ./verdict { judge }

// `outcomes` has one for each of the sheet's rows.
pub data Plan { after: Directory, outcomes: List<Outcome> }

pub fn Plan.new(before: Directory, sheet: Sheet, settings: Settings) -> Plan {
  spec asked = read_entries(sheet, settings)
  claim result.outcomes.size == sheet.rows.size
  claim spares_the_rest(before, result.after, asked, settings.key)
  claim is_settled(result.after, asked, settings.key)
  claim if is_settled(before, asked, settings.key) {
    identical(result.after, before) and changes_nothing(result.outcomes)
  }

  entries = read_entries(sheet, settings)

  // The first round replaces every one of these outcomes.
  var plan = Plan {
    after: before,
    outcomes: List.filled(entries.size, Outcome.rejected(:unknown_manager)),
  }

  loop {
    invariant if is_settled(before, entries, settings.key) {
      identical(plan.after, before) and changes_nothing(plan.outcomes)
    }

    if not plan.try_rows(entries, settings.key) { return plan }
  }
}

// Gives every row one try, and returns whether any of them changed the directory.
fn Plan.try_rows(edit self, entries: [Entry], key: Key) -> Bool {
  require @outcomes.size == entries.size
  claim @outcomes.size == entries.size
  claim spares_the_rest(old @after, @after, entries, key)
  claim result == not is_settled(old @after, entries, key)
  claim if not result { identical(@after, old @after) }
  claim if not result and changes_nothing(old @outcomes) { changes_nothing(@outcomes) }

  managers = Managers(@after, entries, key)
  order = managers_first(managers, entries.size)
  var has_changed = false
  for done, row in order {
    // Until some row changes it, each row is judged against the directory that the round began
    // with.
    invariant has_changed or identical(@after, old @after)
    invariant has_changed == any earlier in order[..done] {
      judge(old @after, managers, earlier, entries[earlier], key) is :put(..)
    }

    outcome = try_row(edit @after, managers, row, entries[row], key)
    if outcome.is_change() { has_changed = true }

    // A row that went in keeps that outcome, though later rounds find nothing left for it to do.
    if not @outcomes[row].is_change() { @outcomes[row] = outcome }
  }

  has_changed
}

fn try_row(
  edit directory: Directory,
  managers: Managers,
  row: Size,
  entry: Entry,
  key: Key,
) -> Outcome {
  claim result.is_change() == (judge(old directory, managers, row, entry, key) is :put(..))
  claim if not result.is_change() { identical(directory, old directory) }
  claim directory.people.size >= old directory.people.size
  claim every place, person in old directory.people {
    directory.people[place] == person or person.tag(key) == entry.tag
  }

  match judge(directory, managers, row, entry, key) {
    :reject(problem) => :rejected(problem)
    :same(place) => :unchanged(place)
    :put(place, person) => {
      is_new = place == directory.people.size
      directory.put(place, person)
      if is_new { :added(place) } else { :updated(place) }
    }
  }
}

// In this order, a chain of new managers goes in with one round, however long it is.
fn managers_first(managers: Managers, count: Size) -> List<Size> {
  claim every row in result { row < count }
  claim every row in 0..count { result.has(row) }

  depths = List.filled_by(count, row => managers.depth(row))
  rows: List<Size> = List.filled_by(count, row => row)
  rows.sorted_by(row => depths[row])
}

// Whether no row has anything left to do.
pub spec fn is_settled(directory: Directory, entries: [Entry], key: Key) -> Bool {
  managers = Managers(directory, entries, key)
  every row in 0..entries.size {
    judge(directory, managers, row, entries[row], key) is not :put(..)
  }
}

pub spec fn changes_nothing(outcomes: [Outcome]) -> Bool {
  every outcome in outcomes { not outcome.is_change() }
}

// Whether everyone is still there, and only those whose key is in some row have changed.
pub spec fn spares_the_rest(
  before: Directory,
  after: Directory,
  entries: [Entry],
  key: Key,
) -> Bool {
  after.people.size >= before.people.size and every place, person in before.people {
    after.people[place] == person or any entry in entries { entry.tag == person.tag(key) }
  }
}
