// The administrator's edits, which are kept apart from the pasted rows so that each can be undone.
import json { Json }
import ./sheet { Row, Sheet }

// A repair knows its row by the cells that were pasted, so it still finds that row after other
// lines of the paste are added or removed, or the header gains a column.
pub type Repairs { by_pasted: Map<Text, List<Text>> }

pub Repairs is Json

pub fn Repairs.new() -> Repairs { Repairs { by_pasted: Map() } }

// To undo a repair, set the row back to what was pasted.
pub fn Repairs.set(edit self, pasted: Row, take cells: List<Text>) {
  @by_pasted[key_of(pasted.cells)] = cells
}

fn key_of(cells: List<Text>) -> Text { json.encode(cells) }

pub fn Repairs.applied_to(self, sheet: Sheet) -> Sheet {
  // Repairs never add, drop or reorder a row.
  claim result.rows.size == sheet.rows.size
  claim every at, row in sheet.rows { result.rows[at].number == row.number }

  widths = Set.of(@by_pasted.map((_, cells) => cells.size))
  rows = sheet.rows.map(row => Row {
    number: row.number,
    cells: @cells_of(row, sheet.headers.size, widths),
  })

  Sheet {
    headers: sheet.headers,
    rows,
    empty_lines: sheet.empty_lines,
    run_ons: sheet.run_ons,
  }
}

// Only `repaired_widths` are worth looking up, in a row that may end in hundreds of blanks.
fn Repairs.cells_of(self, pasted: Row, width: Size, repaired_widths: Set<Int>) -> List<Text> {
  // The blanks that end a row may be for columns that the sheet has gained since its repair.
  for size in reverse 1..=pasted.cells.size {
    may_have_one = size == pasted.cells.size or repaired_widths.has(size)
    if may_have_one and @by_pasted.get(key_of(copy pasted.cells[..size])) is some(repaired) {
      cells = repaired + pasted.cells[size..]

      // A repair that dropped an extra cell lapses if there's now a column for it.
      return if cells.size >= width { cells } else { pasted.cells }
    }

    if size > width or pasted.cells[size - 1] != "" { break }
  }

  pasted.cells
}
