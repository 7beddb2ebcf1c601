// What's special about rejects.csv: how its lines are made, and how it's known when it's read back.
import ./sheet { Row, Sheet, is_blank, tidy }

// These come first, so that a row's extra cells are still extra when it's imported.
const own_headers: List<Text> = ["Source row", "Why it failed"]

// The header, and then a line for each of these rows, with the reason that it failed.
pub fn reject_lines(sheet: Sheet, rejects: [(Size, Text)]) -> List<List<Text>> {
  // If the sheet was itself a file of rejects, its old reasons give way to the new ones.
  start = if is_file_of_rejects(sheet.headers) { own_headers.size } else { 0 }

  var lines: List<List<Text>> = [own_headers + sheet.headers[start..]]
  for (at, reason) in rejects {
    row = sheet.rows[at]
    why: List<Text> = ["{row.number}", reason]

    // The import reads a line break as a space anyway, and the next line might look like a row.
    lines.push(why + row.cells[start..].map(cell => cell.replace("\n", " ")))
  }

  lines
}

pub fn is_file_of_rejects(headers: [Text]) -> Bool {
  headers.map(header => tidy(header)).starts_with(own_headers)
}

// All that can be told of a first line before its separator is known, and so before it has headers.
pub fn may_head_a_file_of_rejects(line: Str) -> Bool {
  own_headers.all(header => line.contains(header))
}

// A spreadsheet gives every line as many cells as the longest. rejects.csv is written with no blank
// header, so without one it hasn't been padded, and a blank that ends a row is that row's own.
pub fn drop_padding(edit names: List<Text>, edit rows: [Row]) {
  width = size_without_blanks(names)
  if width == names.size { return }

  names.truncate(width)
  for edit row in rows {
    row.cells.truncate(max(width, size_without_blanks(row.cells)))
  }
}

fn size_without_blanks(cells: [Text]) -> Size {
  cells.find_last_where(cell => not is_blank(cell)).map(last => last + 1) else 0
}
