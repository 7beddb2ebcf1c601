// What a row asks for, in terms of its cells. Only proofs use it. It's kept apart from entry.stet,
// which it checks, so that one slip can't change both.
import ../dates
import ../ids { is_same_number, number_in, plain_id }
import ../mention { Mention }
import ../person { Person, Place, has_handle, known_name_key }
import ../settings { Role, Settings }
import ../sheet { Row, tidy }

// It's none if no column has this role.
pub spec fn cell_of(row: Row, settings: Settings, role: Role) -> Text? {
  tidy_cell(row, try settings.roles.find(role))
}

// The result is optional so that proofs needn't show that `tidy` returns.
fn tidy_cell(row: Row, column: Size) -> Text? { tidy(row.cell(column)) }

// It's none if the field is to be left alone, and empty if it's to be erased.
pub spec fn wish(row: Row, settings: Settings, role: Role) -> Text? {
  cell = try cell_of(row, settings, role)
  if cell == "" and settings.blanks == :leave_alone { none } else { cell }
}

// Whether someone's fields, other than their manager, are what the row makes of what they were.
pub spec fn has_details_of(row: Row, settings: Settings, was: Person, now: Person) -> Bool {
  plain_id(now.id) == plain_id(wish(row, settings, :id) else was.id)
    and has_name_of(row, settings, was.name, now.name)
    and (if wish(row, settings, :email) is some(email) {
      now.email == email.lower_ascii()
    } else {
      now.email == was.email
    })
    and now.title == (wish(row, settings, :title) else was.title)
    and now.department == (wish(row, settings, :department) else was.department)
    and now.location == (wish(row, settings, :location) else was.location)
    and has_date_of(row, settings, was.start_date, now.start_date)
}

pub spec fn has_name_of(row: Row, settings: Settings, was: Str, now: Str) -> Bool {
  is_split = settings.roles.has(:name) and settings.roles.has(:last_name)
  match (wish(row, settings, :name), wish(row, settings, :last_name)) {
    (none, none) => now == was
    (some(first), some(last)) =>
      now == (if first == "" or last == "" { first + last } else { first + " " + last })
    (some(first), none) if is_split and was != "" =>
      now == was and (now == first or now.starts_with(first + " "))
    (none, some(last)) if last != "" and was != "" =>
      now == was and (now == last or now.ends_with(" " + last))
    (some(only), none) | (none, some(only)) => now == only
  }
}

pub spec fn has_date_of(row: Row, settings: Settings, was: Str, now: Str) -> Bool {
  text = wish(row, settings, :start_date) else return now == was
  if dates.readings(text, settings.date_order) is [day] { now == "{day}" } else { now == text }
}

pub spec fn has_manager_of(
  row: Row,
  settings: Settings,
  was: Person,
  now: Person,
  people: [Person],
) -> Bool {
  cell = wish(row, settings, :manager) else return now.manager == was.manager
  if cell == "" { return now.manager is none }
  now.manager is some(manager) and is_meant(cell, manager, people)
}

// Whether someone has or had the ID, email or name in a cell, and nobody else has it now. Another's
// ID may differ from the cell in just its zeros only if the manager's is the cell exactly.
pub spec fn is_meant(cell: Str, manager: Place, people: [Person]) -> Bool {
  handle = known_name_key(cell) else return false
  person = people.get(manager) else return false
  person.is_known_as(Mention { handle, number: number_in(cell) }) and every place, other in people {
    is_rival =
      has_handle(other.handles(), handle) or (is_same_number(cell, other.id) and person.id != cell)
    place == manager or not is_rival
  }
}
