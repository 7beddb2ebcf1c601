import ../rules/person { Key, Person }
import ../rules/sheet { Sheet }
import ../sample/sample
import ./fixes { suggest_fixes }
import ./fixtures { preview_of }
import ./receipt { Receipt }

// Blanks erase in these tests, so that a value which a file has lost shows as a change.
fn with_erase(before: Directory, text: Str, key: Key = :id) -> Preview {
  preview_of(text, before: before, key: key, blanks: :erase)
}

fn sample_preview() -> Preview { with_erase(sample.company(), sample.messy_sheet()) }

fn rejects_of(preview: Preview) -> Text {
  rejects_file(preview, Receipt(preview.outcomes).rejected_rows)
}

fn cells_of(text: Str) -> List<Text> { csv.rows(text, ',').map(cells => cells.join("|")) }

test "the directory's file has every field, and no cell that a spreadsheet would run" {
  text = "ID,Name,Email,Title,Team,Office,Started,Manager\n1,Ann,a@x.org,\"Head, Sales\",=1+1,Leeds,1 May 2020,\n2,Bo,,,,,,Ann"
  expect cells_of(directory_file(with_erase(Directory(), text).after)) == [
    "Employee ID|Name|Email|Job title|Department|Location|Start date|Manager|Manager name",
    "1|Ann|a@x.org|Head, Sales|'=1+1|Leeds|2020-05-01||",
    "2|Bo||||||1|Ann",
  ]
}

test "the directory's file changes nothing when imported, and rebuilds an empty directory" {
  directory = sample_preview().after
  file = directory_file(directory)
  expect with_erase(directory, file).tally().unchanged == 23
  rebuilt = directory_file(with_erase(Directory(), file).after)
  expect rebuilt.lines().sorted() == file.lines().sorted()
}

test "the file of rejects has their rows, reasons and unimported cells" {
  preview = with_erase(Directory(), "ID,Name,Shirt\n1,Ann,S\n,Bo,M\n3,Cy,L,XL")
  expect cells_of(rejects_of(preview)) == [
    "Source row|Why it failed|ID|Name|Shirt",
    "3|It has no employee ID to match by.||Bo|M",
    "4|It has 4 cells for 3 columns.|3|Cy|L|XL",
  ]
}

test "the file of rejects fails again as it stands, without growing more columns" {
  first = sample_preview()
  second = with_erase(first.after, rejects_of(first))
  expect second.sheet.rows.size == 12 and second.tally().rejected == 12
  expect cells_of(rejects_of(second))[0] == cells_of(rejects_of(first))[0]
}

test "two misaligned rows are still misaligned in a file of their own" {
  first = with_erase(
    Directory(),
    "ID,Name,Title,Team\n1,Ann,Head,\n2,Bo,Cook, Senior,\n3,Cy,Cook, Junior,",
  )
  expect with_erase(first.after, rejects_of(first)).tally().rejected == 2
}

type Pick = Int where 0 <= it <= 12
type Keys = id_only | email_only | both

const odd_values: List<Text> = [
  "Cook",
  "",
  ",",
  `5" pipe`,
  `"A"`,
  "=1+1",
  "'=1",
  "a;b|c",
  "- x, @y",
  "Zoë",
  "007",
  "03/04/2026",
  "14 Mar 2020",
]

// Each person but the first reports to an earlier one.
fn directory_of(staff: [(Keys, u8, Pick)]) -> Directory {
  var people = List<Person>()
  for place, (keys, boss, title) in staff {
    people.push(Person {
      id: if keys == :email_only { "" } else { "00{place}" },
      email: if keys == :id_only { "" } else { "p{place}@x.org" },
      name: "Sam Lee",
      title: odd_values[title],
      manager: if place == 0 { none } else { Int(boss) % place },
    })
  }

  Directory.restore(people) else panic("they break no rule")
}

test "a directory's file rebuilds it by each key in turn, if some people have only one" (
  staff: List<(Keys, u8, Pick)>,
) {
  file = directory_file(directory_of(staff[..min(staff.size, 12)]))
  var rebuilt = Directory()
  loop {
    size_before = rebuilt.people.size
    for key in Key.all { rebuilt = with_erase(rebuilt, file, key: key).after }
    if rebuilt.people.size == size_before { break }
  }

  expect directory_file(rebuilt).lines().sorted() == file.lines().sorted()
}

test "whoever lacks the chosen key is rejected, with their new reports, and isn't dropped" {
  file = directory_file(directory_of([(:id_only, 0, 0), (:email_only, 0, 0), (:both, 1, 0)]))
  expect with_erase(Directory(), file).outcomes
    == [:added(0), :rejected(:missing(:id)), :rejected(:manager_rejected(1))]
}

test "a file of rejects reads back cell for cell" (rows: List<[Pick; 3]>) {
  var writer = csv.Writer.for_programs('\t')
  writer.write_row(["ID", "Name", "Title", "Team", "Notes"])
  for row in rows {
    start: List<Text> = ["", "Ann"]
    writer.write_row(start + row.map(pick => copy odd_values[pick]))
  }

  first = with_erase(Directory(), writer.take_text())
  expect first.tally().rejected == rows.size
  expect Sheet.read(rejects_of(first), true).rows.map(row => row.cells[2..].join("\t"))
    == first.sheet.rows.map(row => row.cells.join("\t"))
}

test "a line of a reject's note isn't taken for a row, however many commas it has" {
  first = with_erase(Directory(), "ID\tNotes\n\t\"Works\nMon, Tue, Wed, Thu\"")
  expect Sheet.read(rejects_of(first), true).rows.map(row => row.cells[3])
    == ["Works Mon, Tue, Wed, Thu"]
}

test "a ditto mark in a file of rejects isn't offered the value of an unrelated reject" {
  first = with_erase(Directory(), "ID,Name,Title\n,Ann,Chef\n11,Bo,Cook\n12,Cy,\"")
  expect suggest_fixes(with_erase(first.after, rejects_of(first)), 1) == []
}

fn labels_for(preview: Preview, row: Size) -> List<Text> {
  suggest_fixes(preview, row).map(fix => copy fix.label)
}

test "a file of rejects suggests nothing that the rows' own sheet wouldn't" (
  rows: List<(Bool, Bool)>,
) {
  var text = "ID,Name,Title"
  for at, (has_id, is_ditto) in rows {
    id: Text = if has_id { "{at}" } else { "" }
    title: Text = if is_ditto { `"` } else { "Job {at}" }
    text.add("\n{id},Ann,{title}")
  }

  imported = with_erase(with_erase(Directory(), text).after, text)
  reopened = with_erase(imported.after, rejects_of(imported))
  for at, row in Receipt(imported.outcomes).rejected_rows {
    expect labels_for(reopened, at).all(label => labels_for(imported, row).has(label))
  }
}

test "the file of rejects has no ID that a spreadsheet would turn into another" {
  first = with_erase(Directory(), "ID,Name,Email,Manager\n007,Ann,a,0012\n12,Bo,b,1E5")
  expect csv.rows(rejects_of(first), ',')[1..].map(cells => cells[2..].join("|"))
    == ["'007|Ann|a|'0012", "12|Bo|b|'1E5"]
  expect Sheet.read(rejects_of(first), true).rows.map(row => row.cells[2..].join("|"))
    == ["007|Ann|a|0012", "12|Bo|b|1E5"]
}

test "a column is marked only if it has a number that would change" {
  expect not rejects_of(sample_preview()).has('\'')
  expect rejects_of(with_erase(Directory(), "ID,Name\n123456789012,")).contains("'123456789012")
}

test "a file of rejects is read by its own separator, though its uneven rows each hold another" {
  text =
    "ID\tName\tTitle\n\tAnn\t,\t- x, @y\ta;b|c\tLeeds\n\tAnn\ta;b|c\t- x, @y\tCook\tCook\tLeeds"
  reopened = with_erase(Directory(), rejects_of(with_erase(Directory(), text)))
  expect reopened.sheet.headers == ["Source row", "Why it failed", "ID", "Name", "Title"]
}

// A spreadsheet gives every line as many cells as the longest has.
fn through_a_spreadsheet(file: Str, separator: csv.Separator) -> Text {
  lines = csv.rows(file, ',')
  width = lines.map(cells => cells.size).max() else panic("there's a header")
  var writer = csv.Writer.for_programs(separator)
  for cells in lines {
    writer.write_row(cells + List.filled(width - cells.size, ""))
  }

  writer.take_text()
}

test "a spreadsheet changes nothing in a file of rejects, unless an extra cell at the end is blank" (
  rows: List<(Pick, List<Pick>)>,
  has_tabs: Bool,
) {
  var writer = csv.Writer.for_programs('\t')
  writer.write_row(["ID", "Name", "Title"])
  for (title, extras) in rows {
    var cells: List<Text> = ["", "Ann", odd_values[title]]
    if not extras.is_empty() {
      cells += extras[1..].map(pick => copy odd_values[pick]) + ["Leeds"]
    }

    writer.write_row(cells)
  }

  file = rejects_of(with_erase(Directory(), writer.take_text()))
  direct = with_erase(Directory(), file)
  padded = with_erase(Directory(), through_a_spreadsheet(file, if has_tabs { '\t' } else { ',' }))
  expect padded.outcomes == direct.outcomes and padded.sheet == direct.sheet
}
