fn cells_of(text: Str) -> List<Text> { Sheet.read(text, true).rows.map(row => row.cells.join("|")) }

test "tabs, commas and semicolons all separate cells" {
  expect cells_of("Name\tTitle\nAda\tHead, Sales\n") == ["Ada|Head, Sales"]
  expect cells_of("\u{feff}\"Name\",Title\r\nAda,\"Head, Sales\"\r\n") == ["Ada|Head, Sales"]
  expect cells_of("Name;Title\nAda \"A\" Byron;Head") == ["Ada \"A\" Byron|Head"]
  expect cells_of("A\tB\tC\n\t\t\"x\"") == ["||x"]
}

test "empty lines aren't rows, but the rows under them keep their numbers" {
  sheet = Sheet.read("Name,Title\nAda,Head\n\n , \nBo,Cook\n", true)
  expect sheet.rows.map(row => row.number) == [2, 5]
  expect sheet.empty_lines == 2
  expect Sheet.read(" \n\n", true) == Sheet {}
}

type Shape = person | empty | only_separators | two_lines | ditto

test "a row's number is the one that a spreadsheet shows, whatever is above it" (
  top: Pick,
  shapes: List<Shape>,
  has_header: Bool,
) {
  var lines: List<Text> = List.filled(top, "")
  lines.push(if has_header { "Row,A,B" } else { "{top + 1},x,y" })
  for shape in shapes {
    number = lines.size + 1
    lines.push(match shape {
      :person => "{number},x,y"
      :empty => ""
      :only_separators => ",,"
      :two_lines => "{number},x,\"y\n\nz\""
      :ditto => "{number},x,\""
    })
  }

  rows = Sheet.read(lines.join("\n"), has_header).rows
  expect rows.size == Int(not has_header) + shapes.count(it => it is :person | :two_lines | :ditto)
  expect rows.all(row => "{row.number}" == row.cells[0])
}

test "a short row is filled out, and a long one keeps its extra cells" {
  expect cells_of("A,B,C\n1,2,3\n1,2\n1,2,3,\n1,2,3,4") == ["1|2|3", "1|2|", "1|2|3|", "1|2|3|4"]
}

test "a separator that ends every row still makes an extra cell" {
  expect cells_of("A,B\n1,2,\n3,4,") == ["1|2|", "3|4|"]
}

test "in a file of rejects, blanks are padding just if the header ends in some" {
  start = "Source row,Why it failed"
  rows = "2,x,a,,\n3,x,a,b, \n4,x,a,,c\n5,x,,,\n6,x,a,,,"
  expect cells_of("{start},A,, \n{rows}") == ["2|x|a", "3|x|a|b", "4|x|a||c", "5|x|", "6|x|a"]
  expect cells_of("{start},A\n2,x,a,") == ["2|x|a|"]
  expect Sheet.read("{start},,B,\n{rows}", true).headers[2..] == ["Column 3", "B"]
}

test "every column gets a name of its own" {
  expect Sheet.read("Name,, Name \n1,2,3", true).headers == ["Name", "Column 2", "Name (column 3)"]
  headless = Sheet.read("Ada,ada@x.org", false)
  expect headless.headers == ["Column 1", "Column 2"] and headless.rows.size == 1
}

test "a quote that's never closed is reported with its line" {
  expect Sheet.read("A,B\n1,2\n\"3,4\n5,6", true) fails csv.ParseError {
    line: 3,
    kind: :unclosed_quote,
  }
}

test "the mark that guards a formula is dropped, but a name's apostrophe isn't" {
  expect cells_of("A,B\n'=1+1,'t Hooft") == ["=1+1|'t Hooft"]
}

expect seems_to_have_header("Name,Email\nAda,ada@x.org")
expect not seems_to_have_header("\nAda,ada@x.org")
expect tidy(" Ada\u{a0} \n Byron\u{200b}") == "Ada Byron"

test "every line that has something on it becomes one row" (lines: List<(u8?, u8?)>) {
  written = lines.map(((a, b)) => [a, b].map(cell => cell.map(n => "n{n}") else "").join("\t"))
  expected = written.filter(line => line != "\t").map(line => line.replace("\t", "|"))
  expect cells_of("A\tB\n" + written.join("\n")) == expected
}

test "a ditto mark is a cell, and swallows neither the next row nor the next cell" {
  separator = each("\t", ",", ";", "|")
  text = "ID,Name,Job title\n10,A,Cook\n11,B,\"\n12,C,\"\n13,D,Chef".replace(",", separator)
  expect cells_of(text) == ["10|A|Cook", `11|B|"`, `12|C|"`, "13|D|Chef"]
  expect cells_of("A,B,C,D\n1,\",\",x".replace(",", separator)) == [`1|"|"|x`]
}

test "a lone mark joins a short line to its own, but only if the row then has all its cells" {
  separator = each("\t", ",", ";", "|")
  joined = Sheet.read("A,B,C\n1,x,\"\n2,\"".replace(",", separator), true)
  expect joined.rows.map(row => row.cells[2]) == ["\n2{separator}"] and joined.run_ons.size == 1
  expect cells_of("A,B,C\n1,\"\n2,x,\"".replace(",", separator)) == [`1|"|`, `2|x|"`]
}

test "a header's cell can start with a line break too" {
  sheet = Sheet.read("ID,\"\nName\",Title\n1,Ann,Cook", true)
  expect sheet.headers == ["ID", "Name", "Title"] and sheet.run_ons.size == 1
}

test "a quotation that takes in a second whole row is marked as possibly several people" {
  expect Sheet.read("ID,Name,Title\n1,A,\"Cook\n2,B,Chef\"\n3,C,Porter", true).run_ons
    == [RunOn { first_line: 2, last_line: 3, text: "1,A,\"Cook\n2,B,Chef\"", may_be_several: true }]
  expect Sheet.read("ID,\"Name\n1,A\"\n2,B", true).run_ons
    == [RunOn { first_line: 1, last_line: 2, text: "ID,\"Name\n1,A\"", may_be_several: true }]
}

test "the marked rows are listed first, and a blank one is listed too" {
  text = "A,B,C\n1,x,\"a\nb\"\n\n2,x,\"a\n3,x,b\"\n\" \n \",,\n4,x,\"a\n5,x,b\""
  expect Sheet.read(text, true).run_ons.map(it => (it.first_line, it.may_be_several))
    == [(5, true), (9, true), (2, false), (7, false)]
}

test "a later cell's own quotation doesn't close a stray mark" {
  expect Sheet.read(
    "A,B\n1,\"x\n2,y\n3,{each(`"z"`, `""`, `5" pipe`)}",
    true,
  ) fails csv.ParseError { line: 2, kind: :unclosed_quote }
}

test "a ditto mark doesn't open a quotation that a later row could close" {
  expect cells_of("A,B\n1,\"\n2,x\n3,5\"") == [`1|"`, "2|x", `3|5"`]
}

test "a quoted cell can run over several lines, which are counted" {
  cell = each("Head,\nSales", "\nHead", "Head\n", "The \"\"\n\"\" sign")
  sheet = Sheet.read("ID,\"Job\ntitle\",Team,Site\n1,\"{cell}\",x,y\n2,Cook,x,y", true)
  expect sheet.headers[1] == "Job title" and sheet.run_on_lines() == 2
  expect sheet.rows.map(row => "{row.number} {row.cells[1]}")
    == ["2 " + cell.replace(`""`, `"`), "3 Cook"]
}

test "any one kind of line ending will do, but a stray one is reported" {
  expect cells_of("A,B\n1,\"x\"\n\n2,y\n".replace("\n", each("\r", "\r\n", "\r\r\n")))
    == ["1|x", "2|y"]
  expect Sheet.read("A,B\n1,x\r2,y\n3,z", true) fails csv.ParseError { line: 2, kind: :bare_cr }
}

test "a fault in a later whole row is blamed on the mark that's open above it" {
  expect Sheet.read("A,B\n1,\"x\n2,y\"\rz", true) fails csv.ParseError {
    line: 2,
    kind: :unclosed_quote,
  }

  expect Sheet.read("A,B\n1,\"x\ny\"\rz", true) fails csv.ParseError { kind: :bare_cr, .. }
}

test "commas in the values don't outvote the header's separator" {
  expect cells_of("ID;A;B;C\nn;,;\"x\ny\";,\nn;,;\"x\ny\";,") == ["n|,|x\ny|,", "n|,|x\ny|,"]
}

type Pick = Int where 0 <= it <= 7

const typed_cells: List<Text> = ["x", `"`, "", ` " `, `"x`, `x"`, `"x"`, `x "y" z`]

test "whatever quotation marks are typed, each row is read or asked about, or the paste is refused" (
  rows: List<[Pick; 3]>,
  has_tabs: Bool,
) {
  lines = List.filled_by(rows.size, at => "n{at}," + rows[at].map(it => typed_cells[it]).join(","))
  text = "ID,A,B,C\n{lines.join("\n")}".replace(",", if has_tabs { "\t" } else { "," })
  sheet = Sheet.read(text, true) catch _ {
    expect rows.any(row => row.any(it => typed_cells[it] == `"x`))
    return
  }

  expect sheet.run_ons.is_empty() or rows.any(row => row.any(it => typed_cells[it] == `"x`))
  line_numbers: List<Int> = List.filled_by(rows.size, at => at + 2)
  own_rows = line_numbers.filter(
    line => not sheet.run_ons.any(it => it.may_be_several and it.first_line < line <= it.last_line)
  )

  expect sheet.rows.map(row => row.cells[0]) == own_rows.map(line => "n{line - 2}")
}

const written_cells: List<Text> = ["x", `"`, "", ",", "x\ny", "x, \"y\"", "\nx", "x\n\ny\n"]

test "what a spreadsheet writes reads back cell for cell" (rows: List<[Pick; 3]>, has_tabs: Bool) {
  var writer = csv.Writer.for_programs(if has_tabs { '\t' } else { ';' })
  writer.write_row(["ID", "A", "B", "C"])
  written: List<List<Text>> = rows.map(row => ["n"] + row.map(it => copy written_cells[it]))
  for cells in written { writer.write_row(cells) }
  expect Sheet.read(writer.take_text(), true).rows.map(row => row.cells) == written
}

test "a cell reads back whole, however many separators each of its lines has" (
  rows: List<[List<Pick>; 3]>,
  has_tabs: Bool,
) {
  separator = if has_tabs { "\t" } else { "," }
  var writer = csv.Writer.for_programs(if has_tabs { '\t' } else { ',' })
  writer.write_row(["ID", "A", "B", "C"])
  written: List<List<Text>> = rows.map(
    row => ["n"] + row.map(cell => cell.map(count => "x{separator}".repeat(count) + "y").join("\n"))
  )
  for cells in written { writer.write_row(cells) }
  expect Sheet.read(writer.take_text(), true).rows.map(row => row.cells) == written
}

test "an empty row at the top doesn't make the first person into a header" {
  expect not seems_to_have_header(",,\n1,Ann,ann@x.org\n2,Bo,bo@x.org")
}

test "a header is told from a person with an email, however the file is laid out" {
  (has_header, top) = (each(true, false), each("", "\n", " , ,\n", "\u{feff}\n"))
  header = if has_header { "ID,Title,Email\n" } else { "" }
  person = "1,{each("Cook", "\"Head\nChef\"")},ann@x.org\n"
  text = "{top}{header}{person}{person}"
    .replace(",", each(",", ";", "\t"))
    .replace("\n", each("\n", "\r\n", "\r"))

  expect seems_to_have_header(text) == has_header
}

const awkward_cells: List<Text> = ["x", "\nx", "\nx,", "x,", "\n", "\nx, y, z,", "x\n\"", ",\nx"]

// Whether a row that's written like this has a lone mark that would join two full lines.
fn is_taken_for_dittos(written: Str, width: Int) -> Bool {
  lines = written.lines()
  lines[0].split(',').list().has(`"`) and lines.count(it => it.split(',').list().size >= width) > 1
}

test "valid CSV reads back cell for cell and is listed, unless a lone mark would join two full lines" (
  rows: List<[Pick; 4]>,
  has_header: Bool,
) {
  var text = "", kept = List<List<Text>>(), run_ons = 0
  for picks in rows {
    cells: List<Text> = ["n"] + picks.map(it => copy awkward_cells[it])
    var writer = csv.Writer.for_programs(',', line_ending: :lf)
    writer.write_row(cells)
    written = writer.take_text()
    if is_taken_for_dittos(written, cells.size) { continue }

    text.add(written)
    kept.push(cells)
    if written.lines().size > 1 { run_ons += 1 }
  }

  // The first of them may be the header, and has to say how many cells a row has.
  if kept.is_empty() { return }
  sheet = Sheet.read(text, has_header)
  expect sheet.rows.map(row => row.cells) == kept[Int(has_header)..]
  expect sheet.headers.size == 5 and sheet.run_ons.size == run_ons
}
