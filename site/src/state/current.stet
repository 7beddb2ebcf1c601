// The import as it now stands. It's all derived from the directory, the paste and her progress.
import ../report/absences { list_absences }
import ../report/preview { Preview }
import ../report/receipt { Receipt }
import ../rules/settings { Settings }
import ./progress
import ./source
import ./staff

pub live settings = if progress.saved.headers == source.sheet.headers {
  progress.saved.settings
} else {
  Settings.guess(source.sheet)
}

pub live receipts = progress.saved.receipts
pub live gone = progress.saved.gone()

internal live repairs = progress.saved.repairs.made
live tried = progress.saved.repairs.tried
internal live repaired_sheet = @repairs.applied_to(source.sheet)
internal live tried_sheet = @tried.applied_to(source.sheet)
pub live needs_retry = @repaired_sheet != @tried_sheet
pub live rows_told_apart = @repairs.rows_told_apart(source.sheet)

pub live absences = list_absences(staff.directory, @tried_sheet, @settings)
pub live ticks = progress.saved.ticks

// The import as of the last retry, and as it would be after another.
pub live preview = Preview(staff.directory, @tried_sheet, @settings, ticks: @ticks, gone: @gone)

pub live forecast = if @needs_retry {
  Preview(staff.directory, @repaired_sheet, @settings, ticks: @ticks, gone: @gone)
} else {
  @preview
}

pub live leaver_count = @preview.departure.leavers.size

// Past this size, planning at every key would make typing lag.
pub live is_large = source.sheet.rows.size + staff.directory.people.size + @gone.size > 600

// The last receipt, so long as it's up to date and there's nothing more to import.
internal live final_receipt: Receipt? = if @receipts.last() is some(last)
    and not @needs_retry
    and @leaver_count == 0
    and last.is_final(@preview.outcomes) {
  last
} else {
  none
}

pub fn is_repaired(row: Size) -> Bool { @repaired_sheet.rows[row] != source.sheet.rows[row] }

internal fn is_repaired_or_told_apart(row: Size) -> Bool {
  is_repaired(row) or @rows_told_apart.has(row)
}

// Whether a row is rejected now, but a retry would let it through.
pub fn is_ready(row: Size) -> Bool {
  @preview.outcomes[row] is :rejected(_) and @forecast.outcomes[row] is not :rejected(_)
}
