// What must hold when a spreadsheet drops or adds leading zeros. It's proved for every directory,
// sheet and choice of settings. ids.stet proves which IDs are the same number.
import ../directory { Directory }
import ../entry { a_number_is_read_as_its_holders, read_entries }
import ../ids { digits_have_no_case, is_same_number, plain_id }
import ../managers { Managers }
import ../person { Place }
import ../plan { Plan, already_in }
import ../settings { Settings }
import ../sheet { Sheet }
import ./asked { cell_of }

pub proof fn zeros_never_rewrite_an_id(
  before: Directory,
  sheet: Sheet,
  settings: Settings,
  place: Place,
) {
  require place < before.people.size
  claim if Plan(before, sheet, settings) returns plan {
    (was, now) = (before.people[place].id, plan.after.people[place].id)
    now == was or (settings.key == :email and not is_same_number(now, was))
  }

  if Plan(before, sheet, settings) returns plan
      and plan.outcomes.find_where(outcome => outcome.changed_place() == place) is some(row) {
    (was, now) = (before.people[place], plan.after.people[place])
    entry = read_entries(before, sheet, settings)[row]
    prove now.id == entry.values.applied_to(was).id
      and now.tag(settings.key) == was.tag(settings.key)
    prove now.id == was.id or plain_id(now.id) != plain_id(was.id)
    digits_have_no_case(now.id)
    digits_have_no_case(was.id)
  }
}

// Nobody is added, or given an ID, that's someone else's but for its zeros.
pub proof fn zeros_never_list_anyone_twice(
  before: Directory,
  sheet: Sheet,
  settings: Settings,
  one: Place,
  other: Place,
) {
  claim if Plan(before, sheet, settings) returns plan
      and one != other
      and plan.after.people.get(one) is some(person)
      and plan.after.people.get(other) is some(lookalike)
      and is_same_number(person.id, lookalike.id) {
    before.people.get(one) is some(was) and was.id == person.id
  }
}

// Matching by ID, a row that has just one person's number can only be about them.
pub proof fn a_row_finds_its_person_with_any_zeros(
  before: Directory,
  sheet: Sheet,
  settings: Settings,
  row: Size,
  place: Place,
) {
  require settings.key == :id and row < sheet.rows.size and place < before.people.size
  require cell_of(sheet.rows[row], settings, :id) is some(cell)
    and every other, person in before.people { is_same_number(cell, person.id) == (other == place) }
  claim if Plan(before, sheet, settings) returns plan {
    plan.outcomes[row] is :rejected(_) or plan.outcomes[row].place() == place
  }

  if Plan(before, sheet, settings) returns plan and plan.outcomes[row] is not :rejected(_) {
    entries = read_entries(before, sheet, settings)
    managers = Managers(plan.after, entries, settings.key)
    prove plan.outcomes[row].place() == already_in(plan.after, managers, row, entries[row])
    prove entries[row].problem is none
    a_number_is_read_as_its_holders(before, sheet, settings, row, place)
    zeros_never_rewrite_an_id(before, sheet, settings, place)
  }
}
