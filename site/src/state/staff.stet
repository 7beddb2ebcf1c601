// The directory that's saved in this browser.
import json { Json }
import storage
import ../rules/directory { Directory }
import ../rules/person { Person }
import ../sample/sample

data Saved { people: List<Person> }

Saved is Json

live saved = storage.slot("directory", Saved { people: sample.people() }, from_text: read_saved)

pub live directory = Directory.restore(@saved.value.people) else panic("read_saved has checked it")

// Saved text can be edited by hand, so it's held to the directory's rules like anything else.
fn read_saved(text: Str) -> Saved? {
  found = try json.try_decode<Saved>(text)
  _ = try Directory.restore(found.people)
  found
}
