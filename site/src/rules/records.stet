// Decides which pasted lines belong together. A quoted cell may run over several lines, so a stray
// quotation mark could swallow the rows under it. run_ons.stet lists such records for her to check.
import csv { ParseError, Separator }
import ./file_of_rejects { may_head_a_file_of_rejects }

// A header, a row or an empty line.
pub data Record { cells: List<Text>, line_count: Size }

// `width` is the number of cells in the first record that has anything in it.
pub data Layout { separator: Separator, width: Size }

const leniency = csv.Leniency { quotes: :allow_stray, trim_around_quotes: true }

// An old Mac ends its lines with a lone CR.
pub fn with_usual_line_ends(text: Str) -> Text {
  is_from_old_mac = text.cut('\n').0.trim_end().has('\r')
  if is_from_old_mac { with_line_feeds(text) } else { text }
}

// Ends every line with just an LF, as a text box does.
pub fn with_line_feeds(text: Str) -> Text { text.replace("\r\n", "\n").replace("\r", "\n") }

pub fn Layout.guess(text: Str) -> Layout {
  separator = guess_separator(text.trim_prefix("\u{feff}"))
  lines = text.lines()
  start = lines.find_where(line => line.split(separator).list().any(part => not part.is_blank()))
    else return Layout { separator, width: 0 }

  Layout { separator, width: read_first_record(separator, lines, start).cells.size }
}

// Values often have commas in them, so one isn't the separator if the first line uses another. Nor
// is any other in a file of rejects, whose uneven rows can mislead the guess.
fn guess_separator(text: Str) -> Separator {
  likeliest = csv.guess_separator(text)
  first_line = text.trim_start().cut('\n').0
  is_doubtful = likeliest == ',' or may_head_a_file_of_rejects(first_line)
  if is_doubtful and not first_line.has(likeliest) {
    csv.guess_separator(first_line)
  } else {
    likeliest
  }
}

// Whether a line could be a row by itself, if its quotation marks meant nothing.
pub fn Layout.is_whole_row(self, line: Str) -> Bool {
  line.bytes.count(byte => byte == @separator) + 1 >= max(@width, 2)
}

pub fn Layout.joins_whole_rows(self, lines: [Str]) -> Bool {
  lines.count(line => @is_whole_row(line)) > 1
}

pub fn Layout.split(self, lines: [Str]) -> List<Record> {
  // Every line is in one record.
  claim if succeeds { result.sum(record => record.line_count) == lines.size }
  claim if succeeds { result.all(record => record.line_count >= 1) }
  claim if succeeds and lines.all(line => not line.has('"')) { result.size == lines.size }

  var records = List<Record>(), at: Size = 0
  while at < lines.size {
    record = @read_record(lines, at)
    at += record.line_count
    records.push(record)
  }

  records
}

// A record is read as CSV, unless its first line has a lone mark: a cell that's only `"`.
fn Layout.read_record(self, lines: [Str], at: Size) -> Record {
  require at < lines.size
  claim if succeeds { is_one_row(lines, at, result.line_count) }

  if has_lone_mark(@separator, lines[at]) {
    if @read_as_quotation(lines, at) is some(record) { return record }
    if read_as_dittos(@separator, lines[at]) is some(record) { return record }
  }

  read_as_csv(@separator, lines, at) catch _ {
    // If the fault is in a later whole row or beyond, this blames the mark that was left open.
    read_as_csv(@separator, lines, at, one_row_of: self)
  }
}

// The rule for a lone mark. It opens a quotation if that closes as valid CSV, doesn't join two
// whole rows, and leaves the row with all of its cells. Otherwise it's a ditto mark.
fn Layout.read_as_quotation(self, lines: [Str], at: Size) -> Record? {
  require at < lines.size
  claim if result is some(record) { is_one_row(lines, at, record.line_count) }

  quoted = read_as_csv(@separator, lines, at, one_row_of: self) catch _ { return none }
  if quoted.cells.size >= @width { quoted } else { none }
}

// The first record has no width to fill, so there a lone mark opens a quotation just if that runs
// on, and doesn't join two lines that are as wide as the record would be.
fn read_first_record(separator: Separator, lines: [Str], at: Size) -> Record {
  require at < lines.size

  dittos = read_as_dittos(separator, lines[at])
  quoted = read_as_csv(separator, lines, at) catch error { return dittos else fail error }
  own = Layout { separator, width: quoted.cells.size }
  is_quotation =
    quoted.line_count > 1 and not own.joins_whole_rows(lines[at..at + quoted.line_count])
  if is_quotation { quoted } else { dittos else quoted }
}

// Takes in more lines while a quotation is open. With `one_row_of`, it counts as never closed once
// it would join two whole rows of that layout.
fn read_as_csv(separator: Separator, lines: [Str], at: Size, one_row_of: Layout? = none) -> Record {
  require at < lines.size
  claim if succeeds { is_one_row(lines, at, result.line_count) }

  if not lines[at].has('"') and not lines[at].has('\r') {
    return Record { cells: parts_of(separator, lines[at]), line_count: 1 }
  }

  var whole_rows = 0
  for last in at..lines.size {
    if one_row_of is some(layout) and layout.is_whole_row(lines[last]) { whole_rows += 1 }
    if whole_rows > 1 or (last > at and not lines[at].has('"')) { break }
    if last > at and leaves_quotation_open(separator, lines[last]) { continue }

    cells = parse_cells(separator, lines[at..last + 1].join("\n")) catch error {
      if error.kind == :unclosed_quote { continue }
      fail ParseError { line: at + error.line, kind: error.kind }
    }

    return Record { cells, line_count: last + 1 - at }
  }

  fail ParseError { line: at + 1, kind: :unclosed_quote }
}

// Looking at one line at a time saves reading a long quotation again for each.
fn leaves_quotation_open(separator: Separator, line: Str) -> Bool {
  _ = parse_cells(separator, "\"{line}") catch error { return error.kind == :unclosed_quote }
  false
}

// It's none if the line has no lone mark, or the rest of it isn't valid CSV.
fn read_as_dittos(separator: Separator, line: Str) -> Record? {
  claim if result is some(record) { record.line_count == 1 }

  if not has_lone_mark(separator, line) { return none }
  escaped: List<Text> =
    parts_of(separator, line).map(part => if is_ditto_mark(part) { `""""` } else { copy part })
  cells = parse_cells(separator, escaped.join("{Char(separator)}")) catch _ { return none }
  Record { cells, line_count: 1 }
}

fn has_lone_mark(separator: Separator, line: Str) -> Bool {
  line.has('"') and line.split(separator).list().any(part => is_ditto_mark(part))
}

fn parse_cells(separator: Separator, text: Str) -> List<Text> {
  match csv.rows(csv.repair(text, separator, leniency), separator) {
    [] => [""]
    [cells] => cells
    else => fail ParseError { line: 1, kind: :bare_cr }
  }
}

fn parts_of(separator: Separator, line: Str) -> List<Text> {
  line.split(separator).list().map(it => "{it}")
}

pub fn is_ditto_mark(cell: Str) -> Bool { cell.trim() == `"` }

spec fn is_one_row(lines: [Str], at: Int, count: Int) -> Bool {
  0 <= at < at + count <= lines.size and (count == 1 or lines[at].has('"'))
}
