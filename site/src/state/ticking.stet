// Ticking the missing people who are to leave.
import ../rules/missing { find_missing }
import ../rules/person { Place }
import ./current
import ./progress
import ./staff

pub fn set_ticked(places: [Place], is_ticked: Bool) {
  directory = staff.directory
  progress.change(it => it.ticks.set(directory, places, is_ticked))
}

// A plan ignores the tick of someone who isn't missing. This follows each change to who is, so that
// the tick doesn't come back if they go missing again.
internal fn drop_lapsed_ticks() {
  if current.ticks.is_empty() { return }

  directory = staff.directory
  places = find_missing(directory, current.tried_sheet, current.settings)
  progress.change(it => it.ticks.keep_only(directory, places))
}
