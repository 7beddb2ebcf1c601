// Changing the pasted text or the header checkbox, while the same import goes on.
import ../rules/records { with_line_feeds }
import ../rules/sheet { Sheet }
import ./progress
import ./source
import ./ticking { drop_lapsed_ticks }
import ./undo

// What the text read as before its latest edit, or before it stopped reading as any rows.
var earlier_sheet = Sheet {}

pub fn edit_text(text: Str) {
  // The box changes a file's line ends, which isn't an edit of hers.
  if with_line_feeds(text) != with_line_feeds(source.text) {
    undo.change_receipts(it => it.end_receipts())
  }

  edit_source(() => source.set_text(text))
}

pub fn set_has_header(choice: Bool) {
  if choice == source.has_header { return }

  edit_source(() => {
    source.set_has_header(choice)
    headers = source.sheet.headers
    progress.change(it => it.switch_header(headers))
  })
}

fn edit_source(make_edit: fn()) {
  if not source.sheet.rows.is_empty() { @earlier_sheet = source.sheet }
  make_edit()
  if source.sheet.rows.is_empty() { return }

  (was, now) = (@earlier_sheet, source.sheet)
  progress.change(it => it.repairs.follow(was, now))
  drop_lapsed_ticks()
}
