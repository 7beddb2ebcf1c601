// The directory that's saved in this browser.
import storage
import ../report/preview { Preview }
import ../rules/directory { Directory }
import ../rules/saved { Saved, read_saved, write_saved }
import ../sample/sample

live saved = storage.slot(
  "directory",
  Saved { people: sample.company().people },
  from_text: read_saved,
  to_text: write_saved,
)

pub live directory = Directory.restore(@saved.value.people) else panic("read_saved has checked it")

pub live is_sample = @saved.value.people == sample.company().people

pub live warning: Text? = if @saved.has_failed {
  "This browser couldn’t save the directory. Download it before you leave."
} else if @saved.is_unreadable {
  "The directory that was saved here couldn’t be read, so this is the sample one."
} else {
  none
}

// Returns false, and saves nothing, if another tab has changed the directory since this one read
// it.
pub fn save(shown: Preview) -> Bool { @saved.change(newest => shown.apply_to(edit newest)) }

// Returns false, and saves nothing, if another tab has changed the directory since that import.
pub fn undo_save(imported: Preview) -> Bool {
  @saved.change(newest => imported.take_back_from(edit newest))
}

pub fn replace_with(other: Directory) { @saved.set(Saved { people: other.people }) }
