// Says in a sentence why a row was rejected, and which of its cells to look at.
import ../rules/ids { is_same_number }
import ../rules/person { Person, Place }
import ../rules/problem { Problem }
import ../rules/sheet { tidy }
import ./preview { Preview }

const max_leavers_named = 4

pub fn reason(preview: Preview, row: Size, problem: Problem) -> Text {
  sheet = preview.sheet
  manager = preview.cell(row, :manager)
  match problem {
    :extra_cells => "It has {sheet.rows[row].cells.size} cells for {sheet.headers.size.with_noun("column", "columns")}."
    :formula_error(column) => "{sheet.header(column)} says {tidy(sheet.rows[row].cell(column))}."
    :ditto_mark(column) => "{sheet.header(column)} has only a ditto mark."
    :missing(:name) if listed_as(preview, row) is not none => "A name can’t be erased."
    :missing(:name) => "This would be a new person, and has no name."
    :missing(field) => "It has no {field.noun} to match by."
    :ambiguous_id => "“{preview.cell(row, :id)}” could be {name_lookalikes(preview, row)}."
    :half_name =>
      "“{preview.cell(row, :name)}” is only half a name, and isn’t what the directory has."
    :bad_email => "“{preview.cell(row, :email)}” isn’t an email address."
    :bad_date => "“{preview.cell(row, :start_date)}” can’t be read as a date."
    :ambiguous_date => "“{preview.cell(row, :start_date)}” could be either of two dates."
    :duplicate(other) => disagreement(preview, row, other)
    :taken(key, holder) =>
      "{preview.after.people[holder].name} has the {key.field.noun} {preview.cell(row, key.field)}."
    :unknown_manager => "Nobody goes by “{manager}”."
    :manager_leaving([only]) => "Reports to {name_leaver(preview, only)}, who is a leaver."
    :manager_leaving(several) =>
      "Everyone who goes by “{manager}” is a leaver: {name_leavers(preview, several)}."
    :ambiguous_manager(candidates) => "{candidates.size} people go by “{manager}”."
    :manager_loop => "Reporting to {manager} would make {name_of(preview, row)} their own manager."
    :manager_rejected(other) =>
      "Reports to {name_of(preview, other)}, whose row {sheet.rows[other].number} was rejected."
  }
}

pub fn columns_at_fault(preview: Preview, row: Size, problem: Problem) -> List<Size> {
  settings = preview.settings
  match problem {
    :extra_cells => List.filled_by(preview.sheet.rows[row].cells.size, column => column)
    :formula_error(column) | :ditto_mark(column) => [column]
    :missing(field) => settings.columns(field)
    :ambiguous_id => settings.columns(:id)
    :half_name => settings.columns(:name)
    :bad_email => settings.columns(:email)
    :bad_date | :ambiguous_date => settings.columns(:start_date)
    :duplicate(other) =>
      settings.columns(settings.key.field) + differing_columns(preview, row, other)
    :taken(key, _) => settings.columns(key.field)
    :unknown_manager | :manager_leaving(_) | :ambiguous_manager(_) | :manager_loop =>
      settings.columns(:manager)
    :manager_rejected(_) => []
  }
}

// The best name that there is for the person in a row.
pub fn name_of(preview: Preview, row: Size) -> Text {
  listed = listed_as(preview, row).map(place => copy preview.before.people[place].name) else ""
  names = [preview.cell(row, :name), listed, preview.cell(row, :email), preview.cell(row, :id)]
  names.first_where(name => name != "") else "No name"
}

// Whoever had this row's key before the import.
pub fn listed_as(preview: Preview, row: Size) -> Place? {
  preview.before.one_meant_by(preview.settings.key, preview.key_of(row))
}

// The people whom a row's ID could mean, if it's none of theirs exactly.
pub fn lookalikes_for(preview: Preview, row: Size) -> List<Person> {
  places = preview.before.all_meant_by(:id, preview.cell(row, :id))
  places.map(place => copy preview.before.people[place])
}

fn name_lookalikes(preview: Preview, row: Size) -> Text {
  lookalikes_for(preview, row).map(person => "{person.name} ({person.id})").join(" or ")
}

fn name_leaver(preview: Preview, at: Size) -> Text {
  person = preview.all_leavers[at].person
  "{person.name} ({person.handle()})"
}

fn name_leavers(preview: Preview, leavers: [Size]) -> Text {
  named = leavers[..min(leavers.size, max_leavers_named)].map(at => name_leaver(preview, at))
  if named.size == leavers.size { return named.join(", ") }
  "{named.join(", ")} and {(leavers.size - named.size).with_commas()} more"
}

fn disagreement(preview: Preview, row: Size, other: Size) -> Text {
  headers = differing_columns(preview, row, other).map(column => preview.sheet.header(column))
  number = preview.sheet.rows[other].number
  "Row {number} has the same {preview.settings.key.field.noun}, but differs in {headers.join(", ")}."
}

fn differing_columns(preview: Preview, row: Size, other: Size) -> List<Size> {
  var columns = List<Size>()
  for column, role in preview.settings.roles {
    one = tidy(preview.sheet.rows[row].cell(column))
    another = tidy(preview.sheet.rows[other].cell(column))
    if role is :id | :manager and is_same_number(one, another) { continue }
    if role != :ignored and one != another { columns.push(column) }
  }

  // If nothing else differs, then the zeros do, by making the manager someone else.
  if columns.is_empty() { preview.settings.columns(:manager) } else { columns }
}
