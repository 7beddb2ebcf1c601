// The import that's under way. It's saved as it goes, so a reload loses nothing.
import json { Json }
import storage
import ../report/preview { Preview }
import ../rules/settings { Role, Settings }
import ./source
import ./staff

pub table Step | label: Str {
  paste        | "Paste"
  columns      | "Match"
  review       | "Review"
  done         | "Take away"
}

// `settings` were chosen for a sheet with these `headers`, and hold for no other.
data Progress { step: Step = :paste, headers: List<Text> = [], settings: Settings = Settings {} }

pub Step is Json
Progress is Json

live progress = storage.slot("progress", Progress {})

pub live settings = if @progress.value.headers == source.sheet.headers {
  @progress.value.settings
} else {
  Settings.guess(source.sheet)
}

pub live furthest_step: Step = if source.sheet.rows.is_empty() {
  :paste
} else if @settings.column(@settings.key.field) is none {
  :columns
} else {
  :review
}

pub live step = Step.all[min(Int(@progress.value.step), Int(@furthest_step))]

pub live preview = Preview(staff.directory, source.sheet, @settings)

// Forgets the import that's under way, and begins one with this text.
pub fn start_with(text: Str) {
  @progress.set(Progress {})
  source.open(text)
}

pub fn can_go_to(next: Step) -> Bool { Int(next) <= Int(@furthest_step) }

pub fn go_to(next: Step) {
  @progress.change(it => it.step = next)
  Window.focus("step-title")
  Window.scroll_to("top")
}

pub fn choose(chosen: Settings) {
  @progress.set(Progress { ..@progress.value, headers: source.sheet.headers, settings: chosen })
}

pub fn assign(column: Size, role: Role) {
  var chosen = copy @settings
  chosen.assign(column, role)
  choose(chosen)
}
