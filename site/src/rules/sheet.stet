// Splits pasted text into rows and cells, without yet asking what any of them mean.
import csv
import unicode
import ./file_of_rejects { drop_padding, is_file_of_rejects }
import ./records { Layout, with_usual_line_ends }
import ./run_ons { RunOn, find_run_ons }

// `number` is the one that a spreadsheet shows beside the row. There's a cell for each column,
// and there are more if the row was pasted with too many.
pub data Row { key number: Int, cells: List<Text> }

pub data Sheet {
  headers: List<Text> = [],
  rows: List<Row> = [],
  empty_lines: Size = 0,
  run_ons: List<RunOn> = [],
}

// Counts the lines that continue a quoted cell.
pub fn Sheet.run_on_lines(self) -> Int { @run_ons.sum(it => it.extra_lines()) }

pub fn Row.cell(self, column: Size) -> Str { @cells.get(column) else "" }

pub fn Row.cells_with(self, column: Size, text: Str) -> List<Text> {
  var cells = copy @cells
  cells[column] = text
  cells
}

pub fn Sheet.header(self, column: Size) -> Text {
  @headers.get(column) else "Extra cell {column - @headers.size + 1}"
}

// The rows that have just the same cells as this one, which is among them.
pub fn Sheet.rows_like(self, row: Size) -> List<Size> {
  rows: List<Size> = List.filled_by(@rows.size, at => at)
  rows.filter(at => @rows[at].cells == @rows[row].cells)
}

// Where each row was before an edit. Those above the edit haven't moved, and those below it are as
// far from the end as they were. One in between is known by its number.
pub fn Sheet.rows_in(self, was: Sheet) -> List<Size?> {
  (size, old_size) = (@rows.size, was.rows.size)
  var above: Size = 0, below: Size = 0
  while above < min(size, old_size) and @rows[above] == was.rows[above] { above += 1 }
  while above + below < min(size, old_size)
      and @rows[size - below - 1].cells == was.rows[old_size - below - 1].cells {
    below += 1
  }

  var between = Map<Int, Size>()
  for at in above..old_size - below { between[was.rows[at].number] = at }
  List.filled_by(size, at => if at < above {
    some(at)
  } else if at >= size - below {
    some(at + old_size - size)
  } else {
    between.get(@rows[at].number)
  })
}

// Reads cells that are separated by tabs, commas, semicolons or bars.
pub fn Sheet.read(pasted: Str, has_header: Bool) -> Sheet {
  // Unless none has anything in it, every pasted line is counted by itself, or else continues a row
  // that she's asked about.
  claim if succeeds and result != Sheet {} {
    Int(has_header) + result.rows.size + result.empty_lines + result.run_on_lines()
      == with_usual_line_ends(pasted).lines().size
  }

  // Each of those has the right lines, and is marked just if two could be rows by themselves.
  claim if succeeds and Layout.guess(with_usual_line_ends(pasted)) returns layout {
    every run_on in result.run_ons {
      run_on.is_true_to(layout, with_usual_line_ends(pasted).lines())
    }
  }

  text = with_usual_line_ends(pasted)
  lines = text.lines()
  layout = Layout.guess(text)
  records = layout.split(lines)
  numbered = List.filled_by(records.size, at => Row {
    number: at + 1,
    cells: records[at].cells.map(cell => csv.unescape_formula(cell)),
  })

  var rows = numbered.filter(row => not row.cells.all(cell => is_blank(cell)))
  empty_lines = records.size - rows.size
  if rows.is_empty() { return Sheet {} }

  var names: List<Text> = if has_header {
    rows.remove(0).cells
  } else {
    List.filled(usual_width(rows), "")
  }

  if is_file_of_rejects(names) { drop_padding(edit names, edit rows) }
  fill_out(edit rows, names.size)
  run_ons = find_run_ons(layout, lines, records)
  Sheet { headers: name_columns(names), rows, empty_lines, run_ons }
}

// A first row that has an email in it is a person, and not the columns' names.
pub fn seems_to_have_header(text: Str) -> Bool {
  // A paste that can't be read is refused either way.
  sheet = Sheet.read(text, true) catch _ { return true }
  not sheet.headers.any(header => header.has('@'))
}

// Trims a cell, even of invisible marks, and turns each run of spaces or line breaks into a space.
pub fn tidy(cell: Str) -> Text {
  words = unicode.words(cell).map(word => unicode.trim_where(word, unicode.is_default_ignorable))
  words.filter(word => not word.is_empty()).join(" ")
}

pub fn is_blank(cell: Str) -> Bool { tidy(cell).is_empty() }

fn usual_width(rows: [Row]) -> Size { rows.map(row => row.cells.size).sorted()[rows.size / 2] }

// An extra cell is kept even if it's empty, since it may be the only sign that a stray comma has
// pushed a row's values along.
fn fill_out(edit rows: List<Row>, width: Size) {
  for edit row in rows {
    while row.cells.size < width { row.cells.push("") }
  }
}

// Gives each column a name of its own, since its fields are labeled by it.
fn name_columns(cells: [Text]) -> List<Text> {
  var names = List<Text>()
  for column, cell in cells {
    name = if is_blank(cell) { "Column {column + 1}" } else { tidy(cell) }
    names.push(if names.has(name) { "{name} (column {column + 1})" } else { name })
  }

  names
}
