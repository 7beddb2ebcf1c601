// Repairing the rejects, and retrying them.
import ../rules/repairs { Edit, Repairs }
import ./current
import ./progress
import ./source
import ./ticking { drop_lapsed_ticks }

fn make_repair(make_change: pure fn(edit Repairs)) {
  progress.change(it => it.repairs.make(make_change))
}

pub fn apply(edits: [Edit]) {
  sheet = source.sheet
  make_repair(it => it.set(sheet, edits))
}

pub fn repair(row: Size, cells: List<Text>) { apply([Edit { row, cells }]) }

pub fn set_cell(row: Size, column: Size, text: Str) {
  repair(row, current.repaired_sheet.rows[row].cells_with(column, text))
}

pub fn withdraw_repair(row: Size) {
  sheet = source.sheet
  progress.change(it => it.repairs.withdraw(sheet, row))
  drop_lapsed_ticks()
}

pub fn tell_apart(row: Size) {
  sheet = source.sheet
  make_repair(it => it.tell_apart(sheet, row))
}

pub fn rejoin(row: Size) {
  sheet = source.sheet
  make_repair(it => it.rejoin(sheet, row))
}

pub fn retry() {
  progress.change(it => it.repairs.retry())
  drop_lapsed_ticks()
}
