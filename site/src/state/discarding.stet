// Starting over with another sheet, and asking first if that would lose her repairs.
import widgets/dialog
import ./current
import ./progress { Progress }
import ./source
import ./undo
import ./wizard

live shows_repairs_to_lose = if current.is_imported and current.receipts.last() is some(last) {
  current.has_repairs_in(last.rejected_rows)
} else {
  current.repaired_sheet != source.sheet or current.rows_told_apart.size > 0
}

pub fn has_repairs_to_lose() -> Bool {
  @shows_repairs_to_lose or (not progress.saved.are_repairs_imported and has_hidden_repairs())
}

// A repair's row may only be out of sight until she mends the text, or changes the checkbox back.
fn has_hidden_repairs() -> Bool {
  if not current.repairs.has_any_outside([]) { return false }
  if not wizard.can_go_to(:columns) { return true }

  shown = current.repairs.numbers_in(source.sheet)
  current.repairs.numbers_in(source.switched_sheet()).any(number => not shown.has(number))
}

pub action replace_sheet(text: Text) {
  restart if running

  if has_repairs_to_lose() {
    detail = "They belong to the rows that you pasted, and haven’t all been imported."
    is_sure = await dialog.confirm("Discard your repairs?", detail: detail, accept: "Discard them")
    if not is_sure { return }
  }

  start_with(text)
}

// Forgets the import that's under way, and begins one with this text.
fn start_with(text: Str) {
  undo.forget()
  progress.change(it => it = Progress {})
  source.open(text)
}
