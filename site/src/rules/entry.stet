// Turns rows of cells into what they ask of the directory. This finds every problem that shows
// before any row is tried.
import email { Email }
import ./dates
import ./directory { Directory }
import ./ids { digits_have_no_case, is_same_number, plain_id, without_zeros }
import ./outcome { Outcome }
import ./person { Key, Person, Place }
import ./problem { Problem }
import ./proofs/account { is_true_account }
import ./proofs/asked { cell_of, has_details_of, wish }
import ./records { is_ditto_mark }
import ./settings { Role, Settings }
import ./sheet { Row, Sheet, tidy }
import ./spellings { a_sole_holder_decides, respell_ids, spellings_stay }

part proofs/entry

// All that a row gives of a name in two columns, if the other is blank and blanks are left alone.
// A last name with no column for the first is half a name too.
pub type HalfName = first(Text) | last(Text)

fn HalfName.text(self) -> Text {
  match self {
    :first(text) | :last(text) => text
  }
}

fn HalfName.fits(self, name: Str) -> Bool {
  match self {
    :first(text) => name.strip_prefix(text) is some(rest) and (rest == "" or rest.starts_with(" "))
    :last(text) => name.strip_suffix(text) is some(rest) and (rest == "" or rest.ends_with(" "))
  }
}

// What a row says of each field. None leaves the field alone, and an empty text erases it.
pub data Values {
  id: Text? = none,
  name: Text? = none,
  email: Text? = none,
  title: Text? = none,
  department: Text? = none,
  location: Text? = none,
  start_date: Text? = none,
  manager: Text? = none,
  // Half a name will do for a new person, but it mustn't replace a whole one.
  half_name: HalfName? = none,
}

// `tag` is the row's matching key, and is empty if it has none that can be used.
pub data Entry { tag: Text, values: Values, problem: Problem? }

const formula_errors: List<Text> = [
  "#N/A", "#REF!", "#VALUE!", "#NAME?", "#DIV/0!", "#NUM!", "#NULL!", "#ERROR!", "#SPILL!",
  "#CALC!",
]

pub fn read_entries(directory: Directory, sheet: Sheet, settings: Settings) -> List<Entry> {
  claim result.size == sheet.rows.size
  claim are_consistent(result, settings.key)
  claim every at, row in sheet.rows { result[at].values.are_true_to(row, settings) }

  written = read_as_written(sheet, settings)
  with_duplicates_marked(
    if settings.key == :id { respell_ids(directory, written) } else { written }
  )
}

fn read_as_written(sheet: Sheet, settings: Settings) -> List<Entry> {
  sheet.rows.map(row => read_entry(row, sheet.headers.size, settings))
}

fn with_duplicates_marked(take entries: List<Entry>) -> List<Entry> {
  mark_duplicates(edit entries)
  entries
}

// Returns the person with these values, except for the manager, who has to be looked up.
pub fn Values.applied_to(self, person: Person) -> Person {
  claim if self == Values {} { result == person }

  Person {
    ..person,
    id: if @id is some(id) and plain_id(id) != plain_id(person.id) { id } else { person.id },
    name: @name else (if person.name == "" { @half_name?.text() else "" } else { person.name }),
    email: @email else person.email,
    title: @title else person.title,
    department: @department else person.department,
    location: @location else person.location,
    start_date: @start_date else person.start_date,
  }
}

// The directory keeps a name whole, so it can't tell which words a new half should replace.
pub fn Values.allow_name(self, name: Str) -> Bool { @half_name?.fits(name) else true }

pub fn Values.of_key(self, key: Key) -> Text {
  match key {
    :id => @id else ""
    :email => @email else ""
  }
}

// An address needs a dot in its domain, since "ann@example" is nearly always cut short.
pub fn is_email(text: Str) -> Bool {
  Email.read(text) is some(address) and address.domain.has('.')
}

fn read_entry(row: Row, width: Size, settings: Settings) -> Entry {
  claim if result.problem is none { result.sets_its_key(settings.key) }
  claim result.values.are_true_to(row, settings)
  claim result.tag == "" or result.sets_its_key(settings.key)
  claim result.values.id == wish(row, settings, :id)

  values = read_values(row, settings)
  tag = read_tag(values.of_key(settings.key), settings)

  problem: Problem? = if row.cells.size > width {
    :extra_cells
  } else if stand_in(row, settings) is some(found) {
    found
  } else {
    values.problem(tag, settings)
  }

  Entry { tag, values, problem }
}

fn read_values(row: Row, settings: Settings) -> Values {
  claim result.are_true_to(row, settings) and result.id == wish(row, settings, :id)

  (name, half_name) = read_name(row, settings)
  Values {
    id: wanted_value(row, settings, :id),
    name,
    email: wanted_value(row, settings, :email).map(text => text.lower_ascii()),
    title: wanted_value(row, settings, :title),
    department: wanted_value(row, settings, :department),
    location: wanted_value(row, settings, :location),
    start_date: wanted_value(row, settings, :start_date).map(text => standard_date(text, settings)),
    manager: wanted_value(row, settings, :manager),
    half_name,
  }
}

fn wanted_value(row: Row, settings: Settings, role: Role) -> Text? {
  claim result == wish(row, settings, role)

  column = try settings.roles.find(role)
  text = tidy(row.cell(column))
  if text != "" or settings.blanks == :erase { text } else { none }
}

fn read_name(row: Row, settings: Settings) -> (Text?, HalfName?) {
  match (wanted_value(row, settings, :name), wanted_value(row, settings, :last_name)) {
    (some(first), none) if settings.roles.has(:last_name) => (none, :first(first))
    (none, some(last)) if last != "" => (none, :last(last))
    (some(first), some(last)) if first != "" and last != "" => ("{first} {last}", none)
    (some(first), some(last)) => ("{first}{last}", none)
    (first, last) => (first else last, none)
  }
}

fn standard_date(text: Str, settings: Settings) -> Text {
  if dates.readings(text, settings.date_order) is [day] { "{day}" } else { text }
}

pub fn read_tag(cell: Str, settings: Settings) -> Text {
  is_usable = not formula_errors.has(cell)
    and not is_ditto_mark(cell)
    and (settings.key == :id or is_email(cell))
  if is_usable { cell.lower_ascii() } else { "" }
}

// Finds an imported cell that has something else in place of its value.
fn stand_in(row: Row, settings: Settings) -> Problem? {
  for column, role in settings.roles {
    if role == :ignored { continue }
    cell = tidy(row.cell(column))
    if formula_errors.has(cell) { return :formula_error(column) }
    if is_ditto_mark(cell) { return :ditto_mark(column) }
  }

  none
}

fn Values.problem(self, tag: Str, settings: Settings) -> Problem? {
  if @email is some(address) and address != "" and not is_email(address) { return :bad_email }
  if tag == "" { return :missing(settings.key.field) }

  date = try @start_date
  match dates.readings(date, settings.date_order).size {
    0 if date != "" => :bad_date
    2 => :ambiguous_date
    else => none
  }
}

// Rows that share a key but disagree are all rejected, since only a person can say which is right.
// Exact repeats are harmless: once the first is in, the others change nothing.
fn mark_duplicates(edit entries: [Entry]) {
  claim every row, was in old entries { entries[row].is_at_most_rejected(was) }
  claim every one in entries {
    if one.problem is none { one.is_undisputed(old entries) }
  }

  disputes = find_disputes(entries)
  for row in 0..entries.size {
    (first, dissenter) = disputes.get(entries[row].tag) else continue
    rival = if agree(entries[row], entries[first]) { dissenter } else { first }
    if entries[row].problem is none { entries[row].problem = :duplicate(rival) }
  }
}

// Gives each key that's in dispute its first row, and the first row that disagrees with that one.
fn find_disputes(entries: [Entry]) -> Map<Text, (Size, Size)> {
  claim every _, rows in result { rows.0 < entries.size }
  claim every one in entries { result.has(one.tag) or one.is_undisputed(entries) }

  var firsts = Map<Text, Size>(), disputes = Map<Text, (Size, Size)>()
  for row, entry in entries {
    invariant every _, first in firsts { first < row }
    invariant every one in entries[..row] {
      firsts.get(one.tag) is some(first) and (disputes.has(one.tag) or agree(one, entries[first]))
    }

    first = firsts.get_or_insert(entry.tag, row)
    if not agree(entry, entries[first]) and not disputes.has(entry.tag) {
      disputes[entry.tag] = (first, row)
    }
  }

  disputes
}

pub fn agree(one: Entry, other: Entry) -> Bool {
  one.values.id.map(plain_id) == other.values.id.map(plain_id)
    and one.values.manager.map(without_zeros) == other.values.manager.map(without_zeros)
    and Values { ..one.values, id: none, manager: none }
      == Values { ..other.values, id: none, manager: none }
}

// Whether these values turn `was` into `now`. It doesn't say who a new manager is.
pub spec fn Values.turn(self, was: Person, now: Person) -> Bool {
  now == Person { ..@applied_to(was), manager: now.manager, formerly: now.formerly }
    and now.name != ""
    and (@manager is not none or now.manager == was.manager)
}

pub spec fn Values.are_true_to(self, row: Row, settings: Settings) -> Bool {
  @manager == wish(row, settings, :manager) and every was: Person {
    if @allow_name(@applied_to(was).name) { has_details_of(row, settings, was, @applied_to(was)) }
  }
}

// Whether each row that may go in has a key, and says the same as every other row with that key.
pub spec fn are_consistent(entries: [Entry], key: Key) -> Bool {
  every entry in entries {
    if entry.problem is none { entry.sets_its_key(key) and entry.is_undisputed(entries) }
  }
}

pub spec fn Entry.sets_its_key(self, key: Key) -> Bool {
  @tag != "" and @tag == @values.of_key(key).lower_ascii()
}

spec fn Entry.is_undisputed(self, entries: [Entry]) -> Bool {
  every other in entries { other.tag != @tag or agree(self, other) }
}

spec fn Entry.is_at_most_rejected(self, was: Entry) -> Bool {
  @tag == was.tag and @values == was.values and (was.problem is none or @problem == was.problem)
}
