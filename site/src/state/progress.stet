// The import that's under way. It's saved as it goes, so a reload loses nothing.
import json { Json }
import storage
import ../report/leavers { Leaver }
import ../report/receipt { Receipt, leavers_in }
import ../rules/repairs { Repairs }
import ../rules/settings { Settings }
import ../rules/ticks { Ticks }
import ./repair_stages { RepairStages }

part old_progress

pub table Step | label: Str {
  paste        | "Paste"
  columns      | "Match"
  review       | "Review"
  done         | "Take away"
}

// `settings` were chosen for a sheet with these `headers`, and hold for no other.
pub type Progress {
  pub step: Step = :paste,
  pub headers: List<Text> = [],
  pub settings: Settings = Settings {},
  pub repairs: RepairStages = RepairStages(),
  pub ticks: Ticks = Ticks(),
  // There's one for each time that this sheet has been imported, as it now reads.
  pub readonly receipts: List<Receipt> = [],
  // Those who left in passes whose receipts have ended.
  earlier_leavers: List<Leaver> = [],
  set_aside: SetAside = SetAside {},
}
  claim @receipts.is_empty() or @set_aside.receipts.is_empty()

// What she had before she last changed the header checkbox, and gets again by changing it back.
data SetAside {
  headers: List<Text> = [],
  settings: Settings = Settings {},
  ticks: Ticks = Ticks(),
  receipts: List<Receipt> = [],
}

pub Step is Json
SetAside is Json

pub Progress is Json {
  is_saved = true
  version = 2
  fn upgrade(take old: ProgressV1) -> Progress { old.upgraded() }
}

pub fn Progress.new() -> Progress { Progress {} }

// The people in leavers.csv.
pub fn Progress.gone(self) -> List<Leaver> { leavers_in(@kept_receipts(), @earlier_leavers) }

// The receipts that haven't ended, whether or not they're set aside.
fn Progress.kept_receipts(self) -> [Receipt] {
  if @receipts.is_empty() { @set_aside.receipts } else { @receipts }
}

pub fn Progress.end_receipts(edit self) {
  claim @gone() == (old self).gone() and @kept_receipts().is_empty()

  @earlier_leavers = @gone()
  (@receipts, @set_aside) = ([], SetAside {})
}

// `headers` are the sheet's, now that the checkbox has changed.
pub fn Progress.switch_header(edit self, headers: [Text]) {
  claim @gone() == (old self).gone() and @kept_receipts() == (old self).kept_receipts()

  now = SetAside { headers: @headers, settings: @settings, ticks: @ticks, receipts: @receipts }
  back = replace(edit @set_aside, now)
  (@ticks, @receipts) = (back.ticks, back.receipts)
  if back.headers == headers { (@headers, @settings) = (back.headers, back.settings) }
}

// An import also ends the ticks, and whatever was set aside.
pub fn Progress.add_receipt(edit self, receipt: Receipt) {
  if not @set_aside.receipts.is_empty() { @end_receipts() }
  (@ticks, @set_aside) = (Ticks(), SetAside {})
  @receipts.push(receipt)
}

pub fn Progress.take_back_receipt(edit self) {
  _ = @receipts.pop()
  @repairs.forget_import()
}

// Nothing has been imported into a directory that has just been replaced, and nobody has left it.
pub fn Progress.forget_imports(edit self) {
  (@receipts, @earlier_leavers, @set_aside) = ([], [], SetAside {})
  @repairs.forget_import()
}

live slot = storage.slot("progress", Progress())

internal live saved = @slot.value

// Every write goes through here, so that app.stet can rule out any other.
internal fn change(make_change: pure fn(edit Progress)) { @slot.change(make_change) }
