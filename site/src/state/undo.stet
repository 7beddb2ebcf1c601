// "Undo this import". What it takes isn't saved, so each tab has it only for its own imports.
import widgets/toasts
import ../report/preview { Preview }
import ../report/receipt { Receipt }
import ./current
import ./progress { Progress }
import ./staff
import ./wizard

// An import that this tab has made, with the receipts as it left them.
data Pass { imported: Preview, receipts: List<Receipt> }

var passes = List<Pass>()

// Every tab shows the same receipts, so the last one may be for another tab's import.
pub live can_undo = @passes.last() is some(pass)
  and pass.receipts == current.receipts
  and pass.imported.after.people == staff.directory.people

internal fn remember(imported: Preview) {
  @passes.push(Pass { imported, receipts: current.receipts })
}

// Saves a change that may end the receipts or begin new ones. A pass can be undone only while there
// have been receipts ever since, and an equal one from another tab mustn't bring it back.
internal fn change_receipts(make_change: pure fn(edit Progress)) {
  had_none = current.receipts.is_empty()
  progress.change(make_change)
  if had_none or current.receipts.is_empty() { @passes.clear() }
}

pub fn undo_import() {
  pass = @passes.pop() else panic("Undo is only offered for this tab's import")
  if not staff.undo_save(pass.imported) {
    toasts.show(
      "The directory was changed in another tab, so this can’t be undone.",
      kind: :warning,
    )
    return
  }

  progress.change(it => it.take_back_receipt())
  wizard.go_to(:review)
}
