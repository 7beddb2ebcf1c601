// Whom each row would put in the directory, which a manager cell may refer to before they're there.
import ./directory { Directory }
import ./entry { Entry, agree, are_consistent }
import ./ids { number_in, plain_id }
import ./mention { Mention }
import ./person { Key, Person, Place, known_name_key }

part proofs/arrivals

// A row is doubtful if it has no key, or has an ID or email that someone else is keeping. It can't
// go in, and may well be about someone else who's listed, so it mustn't make them ambiguous.
pub data Arrival { tag: Text, person: Person, is_doubtful: Bool }

// For each listed person, whether a row would change the key that rows aren't matched by.
pub fn find_key_changes(directory: Directory, entries: [Entry], key: Key) -> List<Bool> {
  claim are_key_changes(result, directory, entries, key)

  var gives_up = List.filled(directory.people.size, false)
  for entry in entries {
    place = directory.find_exact(key, entry.tag) else continue
    if changes_other_key(entry, directory.people[place], key) { gives_up[place] = true }
  }

  gives_up
}

pub fn list_arrivals(
  directory: Directory,
  entries: [Entry],
  key: Key,
  gives_up: [Bool],
) -> List<Arrival> {
  proved require are_key_changes(gives_up, directory, entries, key)
  claim result.size == entries.size
  claim every row, entry in entries {
    result[row].tag == entry.tag
      and result[row].person == described(directory, entry, key)
      and result[row].is_doubtful == is_doubtful(directory, entries, key, entry)
  }

  entries.map(entry => {
    person = described(directory, entry, key)
    own = directory.find_exact(key, entry.tag)
    holders = directory.find_with_any_zeros(key.other(), person.tag(key.other()))
    is_blocked =
      holders.all(holder => own != holder) and holders.any(holder => not gives_up[holder])
    Arrival { tag: copy entry.tag, person, is_doubtful: entry.tag == "" or is_blocked }
  })
}

// Reads each row's manager cell. One that's exactly the ID of someone who's keeping it doesn't mean
// their lookalikes too.
pub fn list_mentions(
  directory: Directory,
  entries: [Entry],
  key: Key,
  gives_up: [Bool],
) -> List<Mention> {
  proved require are_key_changes(gives_up, directory, entries, key)
  claim result.size == entries.size
  claim every row, entry in entries {
    is_mention_of(result[row], directory, entries, key, entry.values.manager else "")
  }

  entries.map(entry => {
    cell = entry.values.manager else ""
    var mention = Mention(cell)
    if mention.number is not none
        and directory.find_exact(:id, cell) is some(holder)
        and (key == :id or not gives_up[holder]) {
      mention.number = none
    }

    mention
  })
}

// The person whom a row is about, as it would leave them.
pub fn described(directory: Directory, entry: Entry, key: Key) -> Person {
  match directory.find_exact(key, entry.tag) {
    some(place) => entry.values.applied_to(directory.people[place])
    none => entry.values.applied_to(Person {})
  }
}

fn changes_other_key(entry: Entry, person: Person, key: Key) -> Bool {
  entry.values.applied_to(person).tag(key.other()) != person.tag(key.other())
}
