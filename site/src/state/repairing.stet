// Repairing the rejects, and retrying them.
import ../rules/repairs { Edit, Repairs }
import ./current
import ./progress
import ./source
import ./ticking { drop_lapsed_ticks }

fn change_repairs(make_change: pure fn(edit Repairs)) {
  progress.change(it => {
    make_change(edit it.repairs)
    it.are_repairs_imported = false
  })
}

pub fn apply(edits: [Edit]) {
  sheet = source.sheet
  change_repairs(it => it.set(sheet, edits))
}

pub fn repair(row: Size, cells: List<Text>) { apply([Edit { row, cells }]) }

pub fn set_cell(row: Size, column: Size, text: Str) {
  repair(row, current.repaired_sheet.rows[row].cells_with(column, text))
}

// Takes back a repair that has been through a retry.
pub fn withdraw_repair(row: Size) {
  sheet = source.sheet
  undoing = Edit { row, cells: sheet.rows[row].cells }
  progress.change(it => {
    it.repairs.set(sheet, [undoing])
    it.tried.set(sheet, [undoing])
  })

  drop_lapsed_ticks()
}

pub fn tell_apart(row: Size) {
  sheet = source.sheet
  change_repairs(it => it.tell_apart(sheet, row))
}

pub fn rejoin(row: Size) {
  sheet = source.sheet
  change_repairs(it => it.rejoin(sheet, row))
}

// A retry plans the whole repaired sheet afresh, so it keeps every rule that a first try does.
pub fn retry() {
  progress.change(it => it.tried = it.repairs)
  drop_lapsed_ticks()
}
