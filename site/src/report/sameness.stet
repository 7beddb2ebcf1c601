// Which rows and people a suggestion takes for the same. Two cells are compared by `is_same_key`,
// and a cell with a person by the directory. Each function says where it departs from that, and
// why.
import ../rules/ids { is_same_number }
import ../rules/person { Key, Person, Place }
import ./preview { Preview }
import ./typos { is_near }

// Case is ignored, and so are an ID's leading zeros, unless they tell lookalikes apart.
fn is_same_key(preview: Preview, one: Str, other: Str) -> Bool {
  one.equals_no_case_ascii(other)
    or (is_same_number(one, other)
      and preview.before.all_meant_by(:id, one) == preview.before.all_meant_by(:id, other))
}

// Whether a row's matching key is this one.
pub fn has_key(preview: Preview, row: Size, key: Str) -> Bool {
  is_same_key(preview, preview.key_of(row), key)
}

// Whether a row's manager cell is this one.
pub fn has_manager(preview: Preview, row: Size, manager: Str) -> Bool {
  cell = preview.cell(row, :manager)
  if preview.outcomes[row] is :rejected(_) { return is_same_key(preview, cell, manager) }

  // A row that goes through may have found someone whose name is those digits, so zeros count.
  cell.equals_no_case_ascii(manager)
}

// Whether a row may be about the person at this place after the import. One with no key may be
// about anyone who has none.
pub fn may_be_row_of(preview: Preview, row: Size, place: Place) -> Bool {
  (key, cell) = (preview.settings.key, preview.key_of(row))
  if cell == "" { return preview.after.people[place].tag(key) == "" }
  preview.after.one_meant_by(key, cell) == place
}

// The listed people whom a row may have meant, when its key finds nobody. She gets to choose, so
// this is looser: a name can be a slip or two out, and with no name an ID means every lookalike.
pub fn likely_people(preview: Preview, row: Size) -> List<Person> {
  name = preview.cell(row, :name)
  if name != "" {
    return preview.before.people.filter(person => is_near(name, person.name))
  }

  var places =
    Key.all.flat_map(key => preview.before.find_with_any_zeros(key, preview.cell(row, key.field)))
  places.sort()
  places.dedup()
  places.map(place => copy preview.before.people[place])
}
