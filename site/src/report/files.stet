// The files that the administrator takes away. Each can be read back as a sheet.
import csv
import ../rules/directory { Directory }
import ../rules/person { Field }
import ../rules/records { reject_headers }
import ../rules/sheet { is_file_of_rejects }
import ./leavers { Leaver }
import ./listing { Listing }
import ./preview { Preview }
import ./reasons { reason }

// Excel saves a longer number as 1.23457E+11.
const max_digits_shown = 11

pub fn directory_file(directory: Directory) -> Text {
  people_file(List.filled_by(directory.people.size, place => Listing(directory, place)))
}

pub fn leavers_file(leavers: [Leaver]) -> Text {
  people_file(leavers.map(leaver => copy leaver.person))
}

// The Manager column has an ID or an email, since a name may be shared.
fn people_file(listings: [Listing]) -> Text {
  var lines: List<List<Text>> = [Field.all.map(field => "{field.label}") + ["Manager name"]]
  for listing in listings {
    lines.push(Field.all.map(field => listing.cell(field)) + [listing.manager_name])
  }

  as_csv(lines)
}

// Has every cell of each rejected row, with any repairs, even in columns that aren't imported.
pub fn rejects_file(preview: Preview, rejected_rows: [Size]) -> Text {
  sheet = preview.sheet

  // If the sheet was itself a file of rejects, its old reasons give way to the new ones.
  start = if is_file_of_rejects(sheet.headers) { reject_headers.size } else { 0 }

  var lines: List<List<Text>> = [reject_headers + sheet.headers[start..]]
  for at in rejected_rows {
    row = sheet.rows[at]
    :rejected(problem) = preview.outcomes[at] else panic("these rows still fail")
    why: List<Text> = ["{row.number}", reason(preview, at, problem)]

    // The import reads a line break as a space anyway, and the next line might look like a row.
    lines.push(why + row.cells[start..].map(cell => cell.replace("\n", " ")))
  }

  width = lines.map(line => line.size).max() else panic("there's a header")
  as_csv(lines, formats: List.filled_by(width, column => format_for(lines, column)))
}

// She mends her rejects in a spreadsheet, which would save an unmarked ID of 007 as 7. The marks
// show there, even on an ID such as E-7, so only a column that needs them gets them.
fn format_for(lines: [List<Text>], column: Int) -> csv.ColumnFormat {
  is_at_risk = lines.any(line => line.get(column) is some(cell) and is_unusual_number(cell.trim()))
  if is_at_risk { :words } else { :general }
}

fn is_unusual_number(cell: Str) -> Bool {
  cell.to_float() is some(number) and ("{number}" != cell or cell.size > max_digits_shown)
}

fn as_csv(lines: [List<Text>], take formats: List<csv.ColumnFormat> = []) -> Text {
  var writer = csv.Writer.for_people(',', columns: formats)
  for line in lines { writer.write_row(line) }

  // Without this mark, Excel garbles accented letters.
  "\u{feff}{writer.take_text()}"
}
