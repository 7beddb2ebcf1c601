// What the proofs need to know about how a directory affects the entries. None of it runs.
part of entry

// A second import has the same entries as the first, though the directory now has more IDs.
pub proof fn rows_read_the_same_afterward(
  outcomes: [Outcome],
  before: Directory,
  after: Directory,
  sheet: Sheet,
  settings: Settings,
) {
  require read_entries(before, sheet, settings) returns _

  spec entries = read_entries(before, sheet, settings)

  require is_true_account(outcomes, before, after, entries, settings.key)

  claim if read_entries(after, sheet, settings) returns again { again == entries }

  if settings.key == :id {
    written = read_as_written(sheet, settings)
    spellings_stay(before, after, written, respell_ids(before, written))
  }
}

pub proof fn a_number_is_read_as_its_holders(
  directory: Directory,
  sheet: Sheet,
  settings: Settings,
  row: Size,
  place: Place,
) {
  require settings.key == :id and row < sheet.rows.size and place < directory.people.size
  require cell_of(sheet.rows[row], settings, :id) is some(cell)
    and every other, person in directory.people {
      is_same_number(cell, person.id) == (other == place)
    }

  claim if read_entries(directory, sheet, settings) returns entries
      and entries[row].problem is none {
    entries[row].tag == directory.people[place].tag(:id)
  }

  cell = cell_of(sheet.rows[row], settings, :id) else return
  digits_have_no_case(cell)
  if read_entries(directory, sheet, settings) returns entries and entries[row].problem is none {
    written = read_as_written(sheet, settings)
    prove written[row].problem is none
    a_sole_holder_decides(directory, written, row, place)
  }
}
