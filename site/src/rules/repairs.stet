// The administrator's edits, which are kept apart from the pasted rows so that each can be undone.
import json { Json }
import ./sheet { Row, Sheet }

// A repair knows its row by the cells that were pasted, so it still finds that row after other
// lines of the paste are added or removed.
type Repair { pasted: List<Text>, cells: List<Text> }

pub type Repairs { list: List<Repair> }

pub Repair is Json
pub Repairs is Json

pub fn Repairs.new() -> Repairs { Repairs { list: [] } }

pub fn Repairs.is_empty(self) -> Bool { @list.is_empty() }

// Setting a row back to what was pasted takes its repair away.
pub fn Repairs.set(edit self, take pasted: List<Text>, take cells: List<Text>) {
  @list.retain(repair => repair.pasted != pasted)
  if cells != pasted { @list.push(Repair { pasted, cells }) }

  // In a fixed order, the same repairs are equal however they were arrived at.
  @list.sort_with((one, other) => one.pasted < other.pasted)
}

pub fn Repairs.applied_to(self, sheet: Sheet) -> Sheet {
  // Repairs never add, drop or reorder a row.
  claim result.rows.size == sheet.rows.size
  claim every at, row in sheet.rows { result.rows[at].number == row.number }

  repaired = Map.of(@list, repair => (copy repair.pasted, copy repair.cells))
  rows =
    sheet.rows.map(row => Row { number: row.number, cells: repaired.get(row.cells) else row.cells })
  Sheet { headers: sheet.headers, rows, empty_lines: sheet.empty_lines }
}
