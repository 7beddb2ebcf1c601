// Carrying out the import, or replacing the directory outright.
import widgets/dialog
import widgets/toasts
import ../report/preview { Preview }
import ../report/receipt { Receipt }
import ../rules/directory { Directory }
import ./current
import ./source
import ./staff
import ./ticking { drop_lapsed_ticks }
import ./undo
import ./wizard

// A claim can't name a live value, so app.stet's names this.
fn shown_plan() -> Preview { current.preview }

pub fn import_rows() {
  shown = shown_plan()
  if shown.is_mass_exit() {
    (leaving, headcount) = (shown.departure.leavers.size, shown.before.people.size)
    is_sure = await dialog.confirm(
      "Let {leaving.with_commas()} of {headcount.with_noun("person", "people")} leave?",
      detail: "That’s more than a quarter of the directory. Check that this sheet really lists everyone.",
      accept: "Let them leave",
      is_destructive: true,
    )
    if not is_sure { return }

    // Her yes was to that plan, and another tab may have changed it while she was deciding.
    if not shown.is_same_as(current.preview) {
      toasts.show(
        "This import was changed in another tab. Check the preview again.",
        kind: :warning,
      )
      return
    }
  }

  if not staff.save(shown) {
    toasts.show(
      "The directory was changed in another tab. Check the preview again.",
      kind: :warning,
    )
    return
  }

  receipt = Receipt(shown.outcomes, leavers: shown.leavers())
  has_all_repairs = not receipt.rejected_rows.any(row => current.is_repaired_or_told_apart(row))
    and not current.repairs.has_any_outside(source.sheet.rows)
  undo.change_receipts(it => {
    it.add_receipt(receipt)
    if has_all_repairs { it.repairs.record_import() }
  })

  undo.remember(shown)
  wizard.go_to(:done)
}

pub fn replace_directory(directory: Directory) {
  undo.change_receipts(it => it.forget_imports())
  staff.replace_with(directory)
  drop_lapsed_ticks()
}
