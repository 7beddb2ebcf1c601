// Decides which pasted lines belong together. A quoted cell may run over several lines, so a stray
// quotation mark could swallow the rows under it. run_ons.stet lists such records for her to check.
import csv { ParseError, Separator }
import ./file_of_rejects { may_head_a_file_of_rejects }

// A header, a row or an empty line.
pub data Record { cells: List<Text>, line_count: Size }

// `width` is the number of cells in the first record that has anything in it.
pub data Layout { separator: Separator, width: Size }

const leniency = csv.Leniency { quotes: :allow_stray, trim_around_quotes: true }

// An old Mac ends its lines with a lone CR.
pub fn with_usual_line_ends(text: Str) -> Text {
  is_from_old_mac = text.cut('\n').0.trim_end().has('\r')
  if is_from_old_mac { text.replace("\r\n", "\n").replace("\r", "\n") } else { text }
}

pub fn Layout.guess(text: Str) -> Layout {
  separator = guess_separator(text.trim_prefix("\u{feff}"))
  lines = text.lines()
  start = lines.find_where(line => line.split(separator).list().any(part => not part.is_blank()))
    else return Layout { separator, width: 0 }

  // No line can have this many cells, so the first record may take as many lines as it needs.
  unlimited = Layout { separator, width: text.size + 2 }

  // If it does run on, it has all of its cells, and its lines are measured against those.
  width = unlimited.run_on_width(lines, start) else unlimited.width
  Layout { separator, width: Layout { separator, width }.read_record(lines, start).cells.size }
}

fn Layout.run_on_width(self, lines: [Str], at: Size) -> Size? {
  require at < lines.size

  quoted = @read_quoted(lines, at) catch _ { return none }
  if quoted.line_count > 1 { quoted.cells.size } else { none }
}

// Values often have commas in them, so one isn't the separator if the first line uses another. Nor
// is any other in a file of rejects, whose uneven rows can mislead the guess.
fn guess_separator(text: Str) -> Separator {
  likeliest = csv.guess_separator(text)
  first_line = text.trim_start().cut('\n').0
  is_doubtful = likeliest == ',' or may_head_a_file_of_rejects(first_line)
  if is_doubtful and not first_line.has(likeliest) {
    csv.guess_separator(first_line)
  } else {
    likeliest
  }
}

// Whether a line could be a row by itself, if its quotation marks meant nothing.
pub fn Layout.is_whole_row(self, line: Str) -> Bool {
  line.bytes.count(byte => byte == @separator) + 1 >= max(@width, 2)
}

pub fn Layout.split(self, lines: [Str]) -> List<Record> {
  // Every line is in one record.
  claim if succeeds { result.sum(record => record.line_count) == lines.size }
  claim if succeeds { result.all(record => record.line_count >= 1) }
  claim if succeeds and lines.all(line => not line.has('"')) { result.size == lines.size }

  var records = List<Record>(), at: Size = 0
  while at < lines.size {
    record = @read_record(lines, at)
    at += record.line_count
    records.push(record)
  }

  records
}

// A cell that's only a quotation mark is a ditto mark, unless it opens a quotation that ends as one
// should, leaves the row with all of its cells, and doesn't join two whole rows.
fn Layout.read_record(self, lines: [Str], at: Size) -> Record {
  require at < lines.size
  claim if succeeds { is_one_row(lines, at, result.line_count) }

  if not lines[at].has('"') and not lines[at].has('\r') {
    return Record { cells: @parts(lines[at]), line_count: 1 }
  }

  quoted = @read_quoted(lines, at, max_whole_rows: 1) catch error {
    // A ditto mark never joins whole rows. Any other mark does if it's closed, and she's asked.
    if @read_dittos(lines[at]) is some(record) { return record }
    return @read_quoted(lines, at) catch _ { fail error }
  }

  if quoted.cells.size >= @width { return quoted }
  @read_dittos(lines[at]) else quoted
}

// Reads a row as CSV, taking in more lines while a quotation is open.
fn Layout.read_quoted(self, lines: [Str], at: Size, max_whole_rows: Size? = none) -> Record {
  require at < lines.size
  claim if succeeds { is_one_row(lines, at, result.line_count) }

  var whole_rows = 0
  for last in at..lines.size {
    if @is_whole_row(lines[last]) { whole_rows += 1 }
    if max_whole_rows is some(most) and whole_rows > most { break }
    if last > at and not lines[at].has('"') { break }
    if last > at and @leaves_quotation_open(lines[last]) { continue }

    cells = @read_csv(lines[at..last + 1].join("\n")) catch error {
      if error.kind == :unclosed_quote { continue }
      fail ParseError { line: at + error.line, kind: error.kind }
    }

    return Record { cells, line_count: last + 1 - at }
  }

  fail ParseError { line: at + 1, kind: :unclosed_quote }
}

// Looking at one line at a time saves reading a long quotation again for each.
fn Layout.leaves_quotation_open(self, line: Str) -> Bool {
  _ = @read_csv("\"{line}") catch error { return error.kind == :unclosed_quote }
  false
}

fn Layout.read_dittos(self, line: Str) -> Record? {
  claim if result is some(record) { record.line_count == 1 }

  parts = @parts(line)
  if not parts.any(part => is_ditto_mark(part)) { return none }
  escaped: List<Text> = parts.map(part => if is_ditto_mark(part) { `""""` } else { copy part })
  cells = @read_csv(escaped.join("{Char(@separator)}")) catch _ { return none }
  Record { cells, line_count: 1 }
}

fn Layout.read_csv(self, text: Str) -> List<Text> {
  match csv.rows(csv.repair(text, @separator, leniency), @separator) {
    [] => [""]
    [cells] => cells
    else => fail ParseError { line: 1, kind: :bare_cr }
  }
}

fn Layout.parts(self, line: Str) -> List<Text> { line.split(@separator).list().map(it => "{it}") }

pub fn is_ditto_mark(cell: Str) -> Bool { cell.trim() == `"` }

spec fn is_one_row(lines: [Str], at: Int, count: Int) -> Bool {
  0 <= at < at + count <= lines.size and (count == 1 or lines[at].has('"'))
}
