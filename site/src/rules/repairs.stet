// The administrator's edits, which are kept apart from the pasted rows so that each can be undone.
import json { Json }
import ./sheet { Row, Sheet }

// A repair knows its row by the cells that were pasted, so it still finds that row after other
// lines of the paste are added or removed.
pub type Repairs { by_pasted: Map<Text, List<Text>> }

pub Repairs is Json

pub fn Repairs.new() -> Repairs { Repairs { by_pasted: Map() } }

// Setting a row back to what was pasted takes its repair away.
pub fn Repairs.set(edit self, pasted: Row, take cells: List<Text>) {
  if cells == pasted.cells {
    _ = @by_pasted.swap_remove(key_of(pasted))
  } else {
    @by_pasted[key_of(pasted)] = cells
  }
}

fn key_of(row: Row) -> Text { json.encode(row.cells) }

pub fn Repairs.applied_to(self, sheet: Sheet) -> Sheet {
  // Repairs never add, drop or reorder a row.
  claim result.rows.size == sheet.rows.size
  claim every at, row in sheet.rows { result.rows[at].number == row.number }

  rows =
    sheet.rows.map(row => Row { number: row.number, cells: @cells_of(row, sheet.headers.size) })
  Sheet {
    headers: sheet.headers,
    rows,
    empty_lines: sheet.empty_lines,
    run_on_lines: sheet.run_on_lines,
  }
}

// A repair that dropped an extra cell lapses if the sheet has since gained a column for it.
fn Repairs.cells_of(self, pasted: Row, width: Size) -> List<Text> {
  if @by_pasted.get(key_of(pasted)) is some(cells) and cells.size >= width {
    cells
  } else {
    pasted.cells
  }
}
