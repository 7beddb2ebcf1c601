// Her repairs, and how far they've got: first made, then retried, and then imported.
import json { Json }
import ../rules/repairs { Edit, Repairs }
import ../rules/sheet { Sheet }

pub type RepairStages {
  pub readonly made: Repairs,
  // The repairs as they were at the last retry.
  pub readonly tried: Repairs,
  // Whether all that she has made are known to have gone in, which ended receipts can't say.
  pub readonly are_imported: Bool,
}

pub RepairStages is Json

pub fn RepairStages.new(
  take made: Repairs = Repairs(),
  take tried: Repairs = Repairs(),
  are_imported: Bool = false,
) -> RepairStages {
  RepairStages { made, tried, are_imported }
}

// Makes a repair, which still has to be retried and imported.
pub fn RepairStages.make(edit self, make_change: pure fn(edit Repairs)) {
  make_change(edit @made)
  @forget_import()
}

// A retry plans the whole repaired sheet afresh, so it keeps every rule that a first try does.
pub fn RepairStages.retry(edit self) { @tried = @made }

// Takes back a repair that has been through a retry. This doesn't use `make`, since it needs no
// retry, and the repairs that are left have gone in if they had before.
pub fn RepairStages.withdraw(edit self, sheet: Sheet, row: Size) {
  undoing = Edit { row, cells: sheet.rows[row].cells }
  @made.set(sheet, [undoing])
  @tried.set(sheet, [undoing])
}

// Keeps each repair with its row when the paste is edited.
pub fn RepairStages.follow(edit self, was: Sheet, now: Sheet) {
  @made.follow(was, now)
  @tried.follow(was, now)
}

pub fn RepairStages.record_import(edit self) { @are_imported = true }

pub fn RepairStages.forget_import(edit self) { @are_imported = false }
