// "Undo this import". What it takes isn't saved, so each tab has it only for its own imports.
import widgets/toasts
import ../report/preview { Preview }
import ../report/receipt { Receipt }
import ./current
import ./progress
import ./staff
import ./wizard

// An import that this tab has made, with the receipts as it left them.
data Pass { imported: Preview, receipts: List<Receipt> }

var passes = List<Pass>()

// Every tab shows the same receipts, so the last one may be for another tab's import.
pub live can_undo = @passes.last() is some(pass)
  and pass.receipts == current.receipts
  and pass.imported.after.people == staff.directory.people

internal fn remember(imported: Preview) {
  @passes.push(Pass { imported, receipts: current.receipts })
}

internal fn forget() { @passes.clear() }

pub fn undo_import() {
  pass = @passes.pop() else panic("Undo is only offered for this tab's import")
  if not staff.undo_save(pass.imported) {
    toasts.show(
      "The directory was changed in another tab, so this can’t be undone.",
      kind: :warning,
    )
    return
  }

  progress.change(it => {
    _ = it.receipts.pop()
    it.are_repairs_imported = false
  })

  wizard.go_to(:review)
}
