// The files that the administrator takes away. Each can be read back as a sheet.
import csv
import ../rules/directory { Directory }
import ../rules/file_of_rejects { reject_lines }
import ../rules/person { Field }
import ./leavers { Leaver }
import ./listing { Listing }
import ./preview { Preview }
import ./reasons { reason }

// Excel saves a longer number as 1.23457E+11.
const max_digits_shown = 11

pub fn directory_file(directory: Directory) -> Text {
  people_file(List.filled_by(directory.people.size, place => Listing(directory, place)))
}

pub fn leavers_file(leavers: [Leaver]) -> Text {
  people_file(leavers.map(leaver => copy leaver.person))
}

// The Manager column has an ID or an email, since a name may be shared.
fn people_file(listings: [Listing]) -> Text {
  var lines: List<List<Text>> = [Field.all.map(field => "{field.label}") + ["Manager name"]]
  for listing in listings {
    lines.push(Field.all.map(field => listing.cell(field)) + [listing.manager_name])
  }

  as_csv(lines)
}

// Has every cell of each rejected row, with any repairs, even in columns that aren't imported.
pub fn rejects_file(preview: Preview, rejected_rows: [Size]) -> Text {
  rejects = rejected_rows.map(row => {
    :rejected(problem) = preview.outcomes[row] else panic("these rows still fail")
    (row, reason(preview, row, problem))
  })

  lines = reject_lines(preview.sheet, rejects)
  width = lines.map(line => line.size).max() else panic("there's a header")
  as_csv(lines, formats: List.filled_by(width, column => format_for(lines, column)))
}

// She mends her rejects in a spreadsheet, which would save an unmarked ID of 007 as 7. The marks
// show there, even on an ID such as E-7, so only a column that needs them gets them.
fn format_for(lines: [List<Text>], column: Int) -> csv.ColumnFormat {
  is_at_risk = lines.any(line => line.get(column) is some(cell) and is_unusual_number(cell.trim()))
  if is_at_risk { :words } else { :general }
}

fn is_unusual_number(cell: Str) -> Bool {
  cell.to_float() is some(number) and ("{number}" != cell or cell.size > max_digits_shown)
}

fn as_csv(lines: [List<Text>], take formats: List<csv.ColumnFormat> = []) -> Text {
  var writer = csv.Writer.for_people(',', columns: formats)
  for line in lines { writer.write_row(line) }

  // Without this mark, Excel garbles accented letters.
  "\u{feff}{writer.take_text()}"
}
