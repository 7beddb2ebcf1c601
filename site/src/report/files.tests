import ../rules/settings { Settings }
import ../rules/sheet { Sheet }
import ../sample/sample
import ./receipt { Receipt }

fn preview_of(before: Directory, text: Str) -> Preview {
  sheet = Sheet.read(text, true)
  Preview(before, sheet, Settings { ..Settings.guess(sheet), blanks: :erase })
}

fn sample_preview() -> Preview { preview_of(sample.company(), sample.messy_sheet()) }

fn rejects_of(preview: Preview) -> Text {
  rejects_file(preview, Receipt(preview.outcomes).rejected_rows)
}

fn cells_of(text: Str) -> List<Text> { csv.rows(text, ',').map(cells => cells.join("|")) }

test "the directory's file has every field, and no cell that a spreadsheet would run" {
  text = "ID,Name,Email,Title,Team,Office,Started,Manager\n1,Ann,a@x.org,\"Head, Sales\",=1+1,Leeds,1 May 2020,\n2,Bo,,,,,,Ann"
  expect cells_of(directory_file(preview_of(Directory(), text).after)) == [
    "Employee ID|Name|Email|Job title|Department|Location|Start date|Manager|Manager name",
    "1|Ann|a@x.org|Head, Sales|'=1+1|Leeds|2020-05-01||",
    "2|Bo||||||1|Ann",
  ]
}

test "the directory's file changes nothing when imported, and rebuilds an empty directory" {
  directory = sample_preview().after
  file = directory_file(directory)
  expect preview_of(directory, file).tally().unchanged == 23
  rebuilt = directory_file(preview_of(Directory(), file).after)
  expect rebuilt.lines().sorted() == file.lines().sorted()
}

test "the file of rejects has their rows, reasons and unimported cells" {
  preview = preview_of(Directory(), "ID,Name,Shirt\n1,Ann,S\n,Bo,M\n3,Cy,L,XL")
  expect cells_of(rejects_of(preview)) == [
    "Source row|Why it failed|ID|Name|Shirt",
    "3|It has no employee ID to match by.||Bo|M",
    "4|It has 4 cells for 3 columns.|3|Cy|L|XL",
  ]
}

test "the file of rejects fails again as it stands, without growing more columns" {
  first = sample_preview()
  second = preview_of(first.after, rejects_of(first))
  expect second.sheet.rows.size == 12 and second.tally().rejected == 12
  expect cells_of(rejects_of(second))[0] == cells_of(rejects_of(first))[0]
}

test "two misaligned rows are still misaligned in a file of their own" {
  first = preview_of(
    Directory(),
    "ID,Name,Title,Team\n1,Ann,Head,\n2,Bo,Cook, Senior,\n3,Cy,Cook, Junior,",
  )
  expect preview_of(first.after, rejects_of(first)).tally().rejected == 2
}
