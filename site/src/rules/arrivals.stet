// Whom each row would put in the directory, which a manager cell may refer to before they're there.
import ./directory { Directory }
import ./entry { Entry }
import ./person { Key, Person }

// A row is doubtful if it has no key, or has a new key but an ID or email that someone is keeping.
// It can't go in, and may well be about someone who's listed, so it mustn't make their name
// ambiguous.
pub data Arrival { tag: Text, handles: List<Text>, is_doubtful: Bool }

pub fn list_arrivals(directory: Directory, entries: [Entry], key: Key) -> List<Arrival> {
  var gives_up = List.filled(directory.people.size, false)
  for entry in entries {
    place = directory.find(key, entry.tag) else continue
    if changes_other_key(entry, directory.people[place], key) { gives_up[place] = true }
  }

  entries.map(entry => {
    person = described(directory, entry, key)
    is_blocked = directory.find(key, entry.tag) is none
      and directory.find(key.other(), person.tag(key.other())) is some(holder)
      and not gives_up[holder]
    Arrival {
      tag: copy entry.tag,
      handles: person.handles(),
      is_doubtful: entry.tag == "" or is_blocked,
    }
  })
}

// The person whom a row is about, as it would leave them.
pub fn described(directory: Directory, entry: Entry, key: Key) -> Person {
  match directory.find(key, entry.tag) {
    some(place) => entry.values.applied_to(directory.people[place])
    none => entry.values.applied_to(Person {})
  }
}

fn changes_other_key(entry: Entry, person: Person, key: Key) -> Bool {
  entry.values.applied_to(person).tag(key.other()) != person.tag(key.other())
}
