// Suggests repairs for a rejected row. None is made until the administrator picks it.
import ../rules/dates
import ../rules/entry { read_tag }
import ../rules/file_of_rejects { is_file_of_rejects }
import ../rules/person { Field, Person, Place }
import ../rules/problem { Candidate, Problem }
import ../rules/records { is_ditto_mark }
import ../rules/repairs { Edit, ToldApart }
import ../rules/sheet { Sheet, is_blank, tidy }
import ./listing { Listing }
import ./preview { Preview }
import ./reasons { listed_as, lookalikes_for, name_of }
import ./sameness { has_key, has_manager, likely_people, may_be_row_of }
import ./typos { is_near, mended_email, share_a_word }

const max_people_offered = 4

pub data Fix { label: Text, edits: List<Edit> }

type Fixer { preview: read Preview, row: Size, told_apart: read ToldApart }

pub fn suggest_fixes(
  preview: Preview,
  row: Size,
  told_apart: ToldApart = ToldApart(),
) -> List<Fix> {
  // She only sees one row as she picks a fix, so it mustn't lose what others have in them.
  claim every fix in result { fix.spares_values(preview.sheet) }

  :rejected(problem) = preview.outcomes[row] else return []
  fixer = Fixer { preview, row, told_apart }
  fixer.fixes(problem).filter(
    fix => fix.edits.any(it => it.cells != preview.sheet.rows[it.row].cells)
      and not fixer.may_merge_people(problem, fix)
  )
}

// Whether a fix could make one person of rows that are different people, and so lose one.
fn Fixer.may_merge_people(self, problem: Problem, fix: Fix) -> Bool {
  if problem is not :duplicate(_) { return fix.edits.any(it => @takes_key_of_twin(it)) }

  // These rows share their key already, and the fix makes them alike in all else.
  name = name_of(@preview, @row)
  fix.edits.count(it => @told_apart.has(it.row)) > 1
    or not fix.edits.all(it => is_near(name_of(@preview, it.row), name))
}

// Whether an edit gives a row a new key, and she has told it apart from a row which has that.
fn Fixer.takes_key_of_twin(self, change: Edit) -> Bool {
  if not @told_apart.has(change.row) { return false }

  settings = @preview.settings
  key = tidy(change.cells[settings.column(settings.key.field) else return false])
  read_tag(key, settings) != ""
    and not has_key(@preview, change.row, key)
    and @told_apart.any_twin(change.row, twin => has_key(@preview, twin, key))
}

// Whether it drops cells from at most one row, or else only blank ones.
spec fn Fix.spares_values(self, sheet: Sheet) -> Bool {
  @edits.count(it => sheet.rows.get(it.row) is some(row) and it.cells.size < row.cells.size) <= 1
    or every change in @edits {
      if sheet.rows.get(change.row) is some(row) {
        every column, cell in row.cells { column < change.cells.size or is_blank(cell) }
      }
    }
}

fn Fixer.fixes(self, problem: Problem) -> List<Fix> {
  claim every fix in result { fix.spares_values(@preview.sheet) }

  match problem {
    :extra_cells => @realign()
    :formula_error(column) => @give_up(@preview.settings.roles[column].field else return [])
    :ditto_mark(column) => @copy_down(column)
    :missing(:name) => @give_up(:name)
    :missing(_) => @identify()
    :ambiguous_id => @offer_keys(lookalikes_for(@preview, @row))
    :half_name => @complete_name() + @give_up(:name)
    :bad_email => @mend_email()
    :bad_date => @pick_date() + @give_up(:start_date)
    :ambiguous_date => @pick_date()
    :duplicate(_) => @prevail()
    :taken(_, holder) if @may_duplicate(@preview.after.people[holder]) => @identify()
    :taken(key, _) => @identify() + @give_up(key.field)
    :unknown_manager => @respell_manager() + @give_up(:manager)
    :manager_leaving(leavers) => @move_up(leavers)
    :ambiguous_manager(candidates) => first_few(candidates).flat_map(it => @pick_manager(it))
    :manager_loop => @give_up(:manager)
    :manager_rejected(_) => []
  }
}

fn Fixer.cell(self, field: Field) -> Text { @preview.cell(@row, field) }

fn Fixer.handle_of(self, person: Person) -> Text { person.surest_handle_by(@preview.settings.key) }

fn Fixer.set(self, label: Str, field: Field, text: Str) -> Fix {
  @set_in([@row], label, field, text)
}

fn Fixer.set_in(self, rows: [Size], label: Str, field: Field, text: Str) -> Fix {
  claim result.spares_values(@preview.sheet)

  columns = @preview.settings.columns(field)
  edits = rows.map(row => {
    var cells = copy @preview.sheet.rows[row].cells

    // A name that has two columns goes whole into the first.
    for at, column in columns {
      cells[column] = if at == 0 { text } else { "" }
    }

    Edit { row, cells }
  })

  Fix { label, edits }
}

// Lets the rest of the row through without this cell. A value that the person already has is
// written out, since a blank might erase it.
fn Fixer.give_up(self, field: Field) -> List<Fix> {
  if field == @preview.settings.key.field { return @identify() }
  if listed_as(@preview, @row) is some(origin) {
    departure = @preview.departure
    place = departure.stayers.places[origin] else panic("nobody leaves whose key is in a row")
    people = departure.staying.people
    if field == :manager and people[place].manager is some(manager) {
      (verb, handle) =
        (if departure.moves(place) { "Use" } else { "Keep" }, @handle_of(people[manager]))
      return [@set("{verb} {people[manager].name} ({handle})", field, handle)]
    }

    text = Listing(departure.staying, place).cell(field)
    if text != "" { return [@set("Keep {text}", field, text)] }
  }

  if field == :name { [] } else { [@set("Leave it blank", field, "")] }
}

// Whether this row could be adding someone who's already there. Their ID or email is then all that
// stops it, so giving that up mustn't take just a click.
fn Fixer.may_duplicate(self, person: Person) -> Bool {
  name = @cell(:name)
  listed_as(@preview, @row) is none
    and (is_near(name, person.name) or share_a_word(name, person.name))
}

// Offers the key of each listed person whom the row seems to be about.
fn Fixer.identify(self) -> List<Fix> {
  if listed_as(@preview, @row) is not none { return [] }
  @offer_keys(likely_people(@preview, @row).filter(it => it.tag(@preview.settings.key) != ""))
}

fn Fixer.offer_keys(self, people: [Person]) -> List<Fix> {
  first_few(people).map(person => {
    text = @handle_of(person)
    @set("It’s {person.name} ({text})", @preview.settings.key.field, text)
  })
}

// Offers the nearest cell above that isn't a ditto mark too.
fn Fixer.copy_down(self, column: Size) -> List<Fix> {
  // That file doesn't have the rows that went in, so the one above may be anyone's.
  if is_file_of_rejects(@preview.sheet.headers) { return [] }

  rows = @preview.sheet.rows
  above = rows[..@row].last_where(row => not is_ditto_mark(tidy(row.cell(column)))) else return []
  text = tidy(above.cell(column))
  label = if text == "" { "Leave it blank" } else { "Use {text}" }
  [Fix { label, edits: [Edit { row: @row, cells: rows[@row].cells_with(column, text) }] }]
}

// Fills the blank half of a name from the directory, supposing that the other replaces one word.
fn Fixer.complete_name(self) -> List<Fix> {
  [first, last] = @preview.settings.columns(:name) else return []
  listed = @preview.before.people[listed_as(@preview, @row) else return []].name
  row = @preview.sheet.rows[@row]
  cells = if is_blank(row.cell(first)) {
    row.cells_with(first, listed.cut_last(' ').0)
  } else {
    row.cells_with(last, listed.cut(' ').1 else listed)
  }

  [
    Fix {
      label: "Use {tidy(cells[first])} {tidy(cells[last])}",
      edits: [Edit { row: @row, cells }],
    },
  ]
}

fn Fixer.mend_email(self) -> List<Fix> {
  address = mended_email(@cell(:email)) else return @give_up(:email)
  [@set("Use {address}", :email, address)]
}

fn Fixer.pick_date(self) -> List<Fix> {
  dates.readings(@cell(:start_date), :ask)
    .map(day => @set(dates.in_words(day), :start_date, "{day}"))
}

// Makes the other rows with this key into repeats of this one.
fn Fixer.prevail(self) -> List<Fix> {
  claim every fix in result { fix.spares_values(@preview.sheet) }

  key = @preview.key_of(@row)
  rows = @all_rows().filter(row => has_key(@preview, row, key))
  edits = rows.map(row => Edit { row, cells: copy @preview.sheet.rows[@row].cells })

  // The other rows would lose any extra cells too.
  had = @preview.sheet.rows
  cut = edits.filter(it => it.cells.size < had[it.row].cells.size)
  if cut.size > 1 and not cut.all(it => had[it.row].cells[it.cells.size..].all(is_blank)) {
    return []
  }

  [Fix { label: "Keep row {@preview.sheet.rows[@row].number}’s version", edits }]
}

// A misspelled manager is often copied down a column, so this mends every row that has it.
fn Fixer.respell_manager(self) -> List<Fix> {
  (typed, rows) = (@cell(:manager), @rows_with_same_manager())
  first_few(@preview.after.people.filter(person => is_near(typed, person.name)))
    .map(person => @use_manager(rows, person))
}

// Offers the manager whom a leaver's reports move up to. If the cell can only mean one leaver, this
// mends every row that has it, except that manager's own.
fn Fixer.move_up(self, leavers: [Size]) -> List<Fix> {
  var heirs = List<Place>()
  for at in leavers {
    if @preview.all_leavers[at].heir is some(heir) and not heirs.has(heir) { heirs.push(heir) }
    if heirs.size == max_people_offered { break }
  }

  alike: List<Size> = if leavers.size == 1 { @rows_with_same_manager() } else { [@row] }
  heirs.filter_map(heir => {
    // A receipt can be older than a directory that was edited by hand.
    person = try @preview.after.people.get(heir)
    rows = alike.filter(row => not may_be_row_of(@preview, row, heir))
    if rows.has(@row) { @use_manager(rows, person) } else { none }
  })
}

fn Fixer.rows_with_same_manager(self) -> List<Size> {
  manager = @cell(:manager)
  @all_rows().filter(row => has_manager(@preview, row, manager))
}

fn Fixer.use_manager(self, rows: [Size], person: Person) -> Fix {
  handle = @handle_of(person)
  @set_in(rows, "Use {person.name} ({handle}){reach(rows)}", :manager, handle)
}

fn Fixer.pick_manager(self, candidate: Candidate) -> List<Fix> {
  (handle, title) = match candidate {
    :listed(place) =>
      (@handle_of(@preview.after.people[place]), copy @preview.after.people[place].title)
    :incoming(row) => (@preview.key_of(row), @preview.cell(row, :title))
  }

  if handle == "" { return [] }
  [@set(if title == "" { handle } else { "{title} ({handle})" }, :manager, handle)]
}

// A comma in the middle of a phrase leaves a space at the start of the next cell.
fn Fixer.realign(self) -> List<Fix> {
  cells = @preview.sheet.rows[@row].cells
  var fixes = List<Fix>()
  for column in 1..cells.size {
    if not cells[column].starts_with(" ") or is_blank(cells[column]) { continue }
    var joined = copy cells
    tail = joined.remove(column)
    joined[column - 1].add(",{tail}")
    fixes.push(Fix {
      label: "Join “{tidy(joined[column - 1])}”",
      edits: [Edit { row: @row, cells: joined }],
    })
  }

  fixes + [@drop_last_cell()]
}

// Some programs end every row with a separator, and then the fix is for them all.
fn Fixer.drop_last_cell(self) -> Fix {
  claim result.spares_values(@preview.sheet)

  sheet = @preview.sheet
  width = sheet.headers.size
  all_trail =
    sheet.rows.all(row => row.cells.size > width and row.cells[width..].all(cell => is_blank(cell)))
  rows = @all_rows().filter(row => all_trail or row == @row)
  edits = rows.map(row => {
    cells = sheet.rows[row].cells
    Edit { row, cells: cells[..cells.size - 1] }
  })

  Fix { label: "Drop the last cell{reach(rows)}", edits }
}

fn reach(rows: [Size]) -> Text {
  if rows.size > 1 { ", in {rows.size} rows" } else { "" }
}

fn Fixer.all_rows(self) -> List<Size> { List.filled_by(@preview.sheet.rows.size, row => row) }

fn first_few<T>(people: [T]) -> [T] { people[..min(people.size, max_people_offered)] }
