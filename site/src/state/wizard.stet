// The import that's under way. It's saved as it goes, so a reload loses nothing.
import json { Json }
import storage
import widgets/dialog
import widgets/toasts
import ../report/absences { list_absences }
import ../report/leavers { Leaver }
import ../report/preview { Preview }
import ../report/receipt { Receipt, leavers_in }
import ../rules/directory { Directory }
import ../rules/missing { find_missing }
import ../rules/person { Place }
import ../rules/repairs { Edit, Repairs }
import ../rules/settings { Role, Settings }
import ../rules/sheet { Sheet }
import ../rules/ticks { Ticks }
import ./source
import ./staff

pub table Step | label: Str {
  paste        | "Paste"
  columns      | "Match"
  review       | "Review"
  done         | "Take away"
}

// `settings` were chosen for a sheet with these `headers`, and hold for no other. `tried` has the
// repairs as they were at the last retry.
data Progress {
  step: Step = :paste,
  headers: List<Text> = [],
  settings: Settings = Settings {},
  repairs: Repairs = Repairs(),
  tried: Repairs = Repairs(),
  receipts: List<Receipt> = [],
  ticks: Ticks = Ticks(),
  // Those who left in passes whose receipts have ended.
  earlier_leavers: List<Leaver> = [],
  // Whether the header checkbox is the other way from when the receipts were made.
  is_header_switched: Bool = false,
  set_aside: Choices = Choices {},
  // Whether every repair is known to have gone in, which the receipts can't say once they've ended.
  are_repairs_imported: Bool = false,
}

// What she had chosen before she last changed the header checkbox.
data Choices { headers: List<Text> = [], settings: Settings = Settings {}, ticks: Ticks = Ticks() }

pub Step is Json
Progress is Json
Choices is Json

fn Progress.gone(self) -> List<Leaver> { leavers_in(@receipts, @earlier_leavers) }

fn Progress.end_receipts(edit self) {
  claim @gone() == (old self).gone() and @receipts.is_empty()

  @earlier_leavers = @gone()
  (@receipts, @is_header_switched, @set_aside) = ([], false, Choices {})
}

// `headers` are the sheet's, now that the checkbox has changed.
fn Progress.switch_header(edit self, headers: [Text]) {
  claim @gone() == (old self).gone() and @receipts == old @receipts

  back = replace(edit @set_aside, Choices { headers: @headers, settings: @settings, ticks: @ticks })
  (@ticks, @is_header_switched) = (back.ticks, not @is_header_switched)
  if back.headers == headers { (@headers, @settings) = (back.headers, back.settings) }
}

fn Progress.add_receipt(edit self, receipt: Receipt) {
  if @is_header_switched { @end_receipts() }
  @receipts.push(receipt)
  (@ticks, @set_aside) = (Ticks(), Choices {})
}

// An import that this tab has made, with the receipts as it left them.
data Pass { imported: Preview, receipts: List<Receipt> }

var passes = List<Pass>()

// What the text read as before its latest edit, or before it stopped reading as any rows.
var earlier_sheet = Sheet {}

live progress = storage.slot("progress", Progress {})

pub live settings = if @progress.value.headers == source.sheet.headers {
  @progress.value.settings
} else {
  Settings.guess(source.sheet)
}

// There's a receipt for each time that this sheet has been imported, as it now reads.
pub live receipts: List<Receipt> = if @progress.value.is_header_switched {
  []
} else {
  @progress.value.receipts
}

pub live gone = @progress.value.gone()

live is_imported = @receipts.last() is some(last)
  and not @needs_retry
  and @leaver_count == 0
  and last.is_final(@preview.outcomes)

// Every tab shows the same receipts, so the last one may be for another tab's import.
pub live can_undo = @passes.last() is some(pass)
  and pass.receipts == @receipts
  and pass.imported.after.people == staff.directory.people

live furthest_step: Step = if source.sheet.rows.is_empty() or not source.unconfirmed.is_empty() {
  :paste
} else if @settings.column(@settings.key.field) is none {
  :columns
} else if @is_imported {
  :done
} else {
  :review
}

pub live step = Step.all[min(Int(@progress.value.step), Int(@furthest_step))]

live repairs = @progress.value.repairs
live tried = @progress.value.tried
live repaired_sheet = @repairs.applied_to(source.sheet)
live tried_sheet = @tried.applied_to(source.sheet)
pub live needs_retry = @repaired_sheet != @tried_sheet
pub live rows_told_apart = @repairs.rows_told_apart(source.sheet)

live shows_repairs_to_lose = if @is_imported and @receipts.last() is some(last) {
  has_repairs_in(last.rejected_rows)
} else {
  @repaired_sheet != source.sheet or @rows_told_apart.size > 0
}

pub live absences = list_absences(staff.directory, @tried_sheet, @settings)
pub live ticks = @progress.value.ticks

// The import as of the last retry, and as it would be after another.
pub live preview = Preview(staff.directory, @tried_sheet, @settings, ticks: @ticks, gone: @gone)

pub live forecast = if @needs_retry {
  Preview(staff.directory, @repaired_sheet, @settings, ticks: @ticks, gone: @gone)
} else {
  @preview
}

pub live leaver_count = @preview.departure.leavers.size

// Past this size, planning at every key would make typing lag.
pub live is_large = source.sheet.rows.size + staff.directory.people.size + @gone.size > 600

// Every write goes through here, so that app.stet can rule out any other.
fn change_progress(make_change: pure fn(edit Progress)) { @progress.change(make_change) }

fn change_repairs(make_change: pure fn(edit Repairs)) {
  change_progress(it => {
    make_change(edit it.repairs)
    it.are_repairs_imported = false
  })
}

pub fn has_repairs_to_lose() -> Bool {
  @shows_repairs_to_lose or (not @progress.value.are_repairs_imported and has_hidden_repairs())
}

// A repair's row may only be out of sight until she mends the text, or changes the checkbox back.
fn has_hidden_repairs() -> Bool {
  if not @repairs.has_any_outside([]) { return false }
  if @furthest_step == :paste { return true }

  shown = @repairs.numbers_in(source.sheet)
  @repairs.numbers_in(source.switched_sheet()).any(number => not shown.has(number))
}

pub action replace_sheet(text: Text) {
  restart if running

  if has_repairs_to_lose() {
    detail = "They belong to the rows that you pasted, and haven’t all been imported."
    is_sure = await dialog.confirm("Discard your repairs?", detail: detail, accept: "Discard them")
    if not is_sure { return }
  }

  start_with(text)
}

// Forgets the import that's under way, and begins one with this text.
fn start_with(text: Str) {
  @passes.clear()
  change_progress(it => it = Progress {})
  source.open(text)
}

pub fn edit_text(text: Str) {
  if as_shown(text) != as_shown(source.text) { end_receipts() }
  edit_source(() => source.set_text(text))
}

// The box ends every line in the same way, whatever a file had.
fn as_shown(text: Str) -> Text { text.replace("\r\n", "\n").replace("\r", "\n") }

pub fn set_has_header(choice: Bool) {
  if choice == source.has_header { return }

  edit_source(() => {
    source.set_has_header(choice)
    headers = source.sheet.headers
    change_progress(it => it.switch_header(headers))
  })
}

fn edit_source(make_edit: fn()) {
  if not source.sheet.rows.is_empty() { @earlier_sheet = source.sheet }
  make_edit()
  if source.sheet.rows.is_empty() { return }

  (was, now) = (@earlier_sheet, source.sheet)
  change_progress(it => {
    it.repairs.follow(was, now)
    it.tried.follow(was, now)
  })

  drop_lapsed_ticks()
}

fn end_receipts() {
  @passes.clear()
  change_progress(it => it.end_receipts())
}

pub fn can_go_to(next: Step) -> Bool { Int(next) <= Int(@furthest_step) }

pub fn go_to(next: Step) {
  change_progress(it => it.step = next)
  Window.focus("step-title")
  Window.scroll_to("top")
}

pub fn choose(chosen: Settings) {
  headers = source.sheet.headers
  change_progress(it => it = Progress { ..it, headers, settings: chosen })
  drop_lapsed_ticks()
}

pub fn assign(column: Size, role: Role) {
  var chosen = copy @settings
  chosen.assign(column, role)
  choose(chosen)
}

pub fn is_repaired(row: Size) -> Bool { @repaired_sheet.rows[row] != source.sheet.rows[row] }

fn has_repairs_in(rows: [Size]) -> Bool {
  rows.any(row => is_repaired(row) or @rows_told_apart.has(row))
}

// Whether a row is rejected now, but a retry would let it through.
pub fn is_ready(row: Size) -> Bool {
  @preview.outcomes[row] is :rejected(_) and @forecast.outcomes[row] is not :rejected(_)
}

pub fn apply(edits: [Edit]) {
  sheet = source.sheet
  change_repairs(it => it.set(sheet, edits))
}

pub fn repair(row: Size, cells: List<Text>) { apply([Edit { row, cells }]) }

pub fn set_cell(row: Size, column: Size, text: Str) {
  repair(row, @repaired_sheet.rows[row].cells_with(column, text))
}

// Takes back a repair that has been through a retry.
pub fn withdraw_repair(row: Size) {
  sheet = source.sheet
  undoing = Edit { row, cells: sheet.rows[row].cells }
  change_progress(it => {
    it.repairs.set(sheet, [undoing])
    it.tried.set(sheet, [undoing])
  })

  drop_lapsed_ticks()
}

pub fn tell_apart(row: Size) {
  sheet = source.sheet
  change_repairs(it => it.tell_apart(sheet, row))
}

pub fn rejoin(row: Size) {
  sheet = source.sheet
  change_repairs(it => it.rejoin(sheet, row))
}

// A retry plans the whole repaired sheet afresh, so it keeps every rule that a first try does.
pub fn retry() {
  change_progress(it => it.tried = it.repairs)
  drop_lapsed_ticks()
}

pub fn set_ticked(places: [Place], is_ticked: Bool) {
  directory = staff.directory
  change_progress(it => it.ticks.set(directory, places, is_ticked))
}

// A plan ignores the tick of someone who isn't missing. This follows each change to who is, so that
// the tick doesn't come back if they go missing again.
fn drop_lapsed_ticks() {
  if @ticks.is_empty() { return }

  directory = staff.directory
  places = find_missing(directory, @tried_sheet, @settings)
  change_progress(it => it.ticks.keep_only(directory, places))
}

// A claim can't name a live value, so app.stet's names this.
fn shown_plan() -> Preview { @preview }

pub fn import_rows() {
  shown = shown_plan()
  if shown.is_mass_exit() {
    (leaving, headcount) = (shown.departure.leavers.size, shown.before.people.size)
    is_sure = await dialog.confirm(
      "Let {leaving.with_commas()} of {headcount.with_noun("person", "people")} leave?",
      detail: "That’s more than a quarter of the directory. Check that this sheet really lists everyone.",
      accept: "Let them leave",
      is_destructive: true,
    )
    if not is_sure { return }

    // Her yes was to that plan, and another tab may have changed it while she was deciding.
    if not shown.is_same_as(@preview) {
      toasts.show(
        "This import was changed in another tab. Check the preview again.",
        kind: :warning,
      )
      return
    }
  }

  if not staff.save(shown) {
    toasts.show(
      "The directory was changed in another tab. Check the preview again.",
      kind: :warning,
    )
    return
  }

  receipt = Receipt(shown.outcomes, leavers: shown.leavers())
  if @receipts.is_empty() { @passes.clear() }
  has_all_repairs =
    not has_repairs_in(receipt.rejected_rows) and not @repairs.has_any_outside(source.sheet.rows)
  change_progress(it => {
    it.add_receipt(receipt)
    if has_all_repairs { it.are_repairs_imported = true }
  })

  @passes.push(Pass { imported: shown, receipts: @receipts })
  go_to(:done)
}

pub fn undo_import() {
  pass = @passes.pop() else panic("Undo is only offered for this tab's import")
  if not staff.undo_save(pass.imported) {
    toasts.show(
      "The directory was changed in another tab, so this can’t be undone.",
      kind: :warning,
    )
    return
  }

  change_progress(it => {
    _ = it.receipts.pop()
    it.are_repairs_imported = false
  })

  go_to(:review)
}

pub fn replace_directory(directory: Directory) {
  end_receipts()
  change_progress(it => {
    it.earlier_leavers.clear()
    it.are_repairs_imported = false
  })

  staff.replace_with(directory)
  drop_lapsed_ticks()
}
