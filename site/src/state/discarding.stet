// Starting over with another sheet, and asking first if that would lose her repairs.
import widgets/dialog
import ./current
import ./progress { Progress }
import ./source
import ./undo
import ./wizard

// She's asked just if this is true.
pub fn has_repairs_to_lose() -> Bool {
  // Of the rows that she can see, only an up-to-date receipt can say that any has gone in.
  left_out: List<Size> = match current.final_receipt {
    some(receipt) => receipt.rejected_rows
    none => List.filled_by(source.sheet.rows.size, row => row)
  }

  if left_out.any(row => current.is_repaired_or_told_apart(row)) { return true }

  // Any other repair matters if it hasn't gone in, and its row is only out of sight for now.
  if current.repairs.is_empty() or progress.saved.repairs.are_imported { return false }

  // Every row is out of sight while the text is empty, can't be read or isn't confirmed.
  if not wizard.can_go_to(:columns) { return true }

  // Otherwise only the header checkbox can be hiding one, and any other repair has lapsed.
  shown = current.repairs.numbers_in(source.sheet)
  current.repairs.numbers_in(source.switched_sheet()).any(number => not shown.has(number))
}

pub action replace_sheet(text: Text) {
  restart if running

  if has_repairs_to_lose() {
    detail = "They belong to the rows that you pasted, and haven’t all been imported."
    is_sure = await dialog.confirm("Discard your repairs?", detail: detail, accept: "Discard them")
    if not is_sure { return }
  }

  start_with(text)
}

// Forgets the import that's under way, and begins one with this text.
fn start_with(text: Str) {
  undo.change_receipts(it => it = Progress())
  source.open(text)
}
