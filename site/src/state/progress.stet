// The import that's under way. It's saved as it goes, so a reload loses nothing.
import json { Json }
import storage
import ../report/leavers { Leaver }
import ../report/receipt { Receipt, leavers_in }
import ../rules/repairs { Repairs }
import ../rules/settings { Settings }
import ../rules/ticks { Ticks }

pub table Step | label: Str {
  paste        | "Paste"
  columns      | "Match"
  review       | "Review"
  done         | "Take away"
}

// `settings` were chosen for a sheet with these `headers`, and hold for no other. `tried` has the
// repairs as they were at the last retry.
pub data Progress {
  step: Step = :paste,
  headers: List<Text> = [],
  settings: Settings = Settings {},
  repairs: Repairs = Repairs(),
  tried: Repairs = Repairs(),
  receipts: List<Receipt> = [],
  ticks: Ticks = Ticks(),
  // Those who left in passes whose receipts have ended.
  earlier_leavers: List<Leaver> = [],
  // Whether the header checkbox is the other way from when the receipts were made.
  is_header_switched: Bool = false,
  set_aside: Choices = Choices {},
  // Whether every repair is known to have gone in, which the receipts can't say once they've ended.
  are_repairs_imported: Bool = false,
}

// What she had chosen before she last changed the header checkbox.
pub data Choices {
  headers: List<Text> = [],
  settings: Settings = Settings {},
  ticks: Ticks = Ticks(),
}

pub Step is Json
pub Progress is Json
pub Choices is Json

internal fn Progress.gone(self) -> List<Leaver> { leavers_in(@receipts, @earlier_leavers) }

internal fn Progress.end_receipts(edit self) {
  claim @gone() == (old self).gone() and @receipts.is_empty()

  @earlier_leavers = @gone()
  (@receipts, @is_header_switched, @set_aside) = ([], false, Choices {})
}

// `headers` are the sheet's, now that the checkbox has changed.
internal fn Progress.switch_header(edit self, headers: [Text]) {
  claim @gone() == (old self).gone() and @receipts == old @receipts

  back = replace(edit @set_aside, Choices { headers: @headers, settings: @settings, ticks: @ticks })
  (@ticks, @is_header_switched) = (back.ticks, not @is_header_switched)
  if back.headers == headers { (@headers, @settings) = (back.headers, back.settings) }
}

internal fn Progress.add_receipt(edit self, receipt: Receipt) {
  if @is_header_switched { @end_receipts() }
  @receipts.push(receipt)
  (@ticks, @set_aside) = (Ticks(), Choices {})
}

live slot = storage.slot("progress", Progress {})

internal live saved = @slot.value

// Every write goes through here, so that app.stet can rule out any other.
internal fn change(make_change: pure fn(edit Progress)) { @slot.change(make_change) }
