import ../rules/directory { Directory }
import ../rules/helpers { small_firm }
import ../rules/person { Key, Place }
import ../rules/settings { Blanks, Scope, Settings }
import ../rules/sheet { Sheet }
import ../rules/ticks { Ticks }
import ./fixes { suggest_fixes }
import ./leavers { Leaver }
import ./preview { Preview }
import ./reasons { reason }

// With `leavers`, the sheet lists everyone, and the people at those places are ticked.
pub fn preview_of(
  text: Str,
  before: Directory = small_firm(),
  key: Key = :id,
  blanks: Blanks = :leave_alone,
  leavers: List<Place>? = none,
  gone: List<Leaver> = [],
) -> Preview {
  var ticks = Ticks()
  ticks.set(before, leavers else [], true)
  sheet = Sheet.read(text, true)
  scope: Scope = if leavers is none { :some_staff } else { :everyone }
  settings = Settings { ..Settings.guess(sheet), key, blanks, scope }
  Preview(before, sheet, settings, ticks: ticks, gone: gone)
}

// A reject's reason, and then each suggestion with the rows that it mends.
pub fn card(preview: Preview, row: Size) -> List<Text> {
  :rejected(problem) = preview.outcomes[row] else panic("it's a reject")
  [reason(preview, row, problem)] + suggest_fixes(preview, row)
    .map(fix => "{fix.label}: {fix.edits.map(it => "{it.row}").join(" ")}")
}
