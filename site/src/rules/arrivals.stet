// Whom each row would put in the directory, which a manager cell may refer to before they're there.
import ./directory { Directory }
import ./entry { Entry, agree, are_consistent }
import ./person { Key, Person, Place, has_handle }

// A row is doubtful if it has no key, or has an ID or email that someone else is keeping. It can't
// go in, and may well be about someone else who's listed, so it mustn't make them ambiguous.
pub data Arrival { tag: Text, handles: List<Text>, is_doubtful: Bool }

pub fn list_arrivals(directory: Directory, entries: [Entry], key: Key) -> List<Arrival> {
  claim result.size == entries.size
  claim every row, entry in entries {
    result[row].tag == entry.tag
      and result[row].handles == described(directory, entry, key).handles()
      and result[row].is_doubtful == is_doubtful(directory, entries, key, entry)
  }

  var gives_up = List.filled(directory.people.size, false)
  for row, entry in entries {
    invariant every holder in 0..gives_up.size {
      gives_up[holder] != keeps_other_key(directory, entries[..row], key, holder)
    }

    place = directory.find(key, entry.tag) else continue
    if changes_other_key(entry, directory.people[place], key) { gives_up[place] = true }
  }

  entries.map(entry => {
    person = described(directory, entry, key)
    own = directory.find(key, entry.tag)
    holders = directory.holders(key.other(), person.tag(key.other()))
    is_blocked =
      holders.all(holder => own != holder) and holders.any(holder => not gives_up[holder])
    Arrival {
      tag: copy entry.tag,
      handles: person.handles(),
      is_doubtful: entry.tag == "" or is_blocked,
    }
  })
}

// The person whom a row is about, as it would leave them.
pub fn described(directory: Directory, entry: Entry, key: Key) -> Person {
  match directory.find(key, entry.tag) {
    some(place) => entry.values.applied_to(directory.people[place])
    none => entry.values.applied_to(Person {})
  }
}

fn changes_other_key(entry: Entry, person: Person, key: Key) -> Bool {
  entry.values.applied_to(person).tag(key.other()) != person.tag(key.other())
}

spec fn keeps_other_key(directory: Directory, entries: [Entry], key: Key, holder: Place) -> Bool {
  holder < directory.people.size and every entry in entries {
    directory.find(key, entry.tag) != holder
      or not changes_other_key(entry, directory.people[holder], key)
  }
}

pub spec fn is_doubtful(directory: Directory, entries: [Entry], key: Key, entry: Entry) -> Bool {
  if entry.tag == "" { return true }
  wanted = described(directory, entry, key).tag(key.other())
  if directory.find(key, entry.tag) is some(own) and directory.holds(own, key.other(), wanted) {
    return false
  }

  any holder in 0..directory.people.size {
    directory.holds(holder, key.other(), wanted)
      and keeps_other_key(directory, entries, key, holder)
  }
}

// Someone whom a handle might mean. `tag` is their matching key.
pub data Claimant { handle: Text, place: Place, tag: Text }

pub spec fn Claimant.is_alone_among(self, people: [Person], key: Key) -> Bool {
  every place, person in people {
    if has_handle(person.handles(), @handle) {
      if person.tag(key) == "" { place == @place } else { person.tag(key) == @tag }
    }
  }
}

// Whether nobody else has the handle, or could get it from these rows.
pub spec fn Claimant.is_unrivaled(self, directory: Directory, entries: [Entry], key: Key) -> Bool {
  @is_alone_among(directory.people, key) and every entry in entries {
    entry.tag == @tag
      or is_doubtful(directory, entries, key, entry)
      or not has_handle(described(directory, entry, key).handles(), @handle)
  }
}

// Whether `after` is `before` with one row gone in, at `place`.
pub spec fn is_step(
  before: Directory,
  after: Directory,
  entry: Entry,
  key: Key,
  place: Place,
) -> Bool {
  entry.problem is none
    and place == (before.find(key, entry.tag) else before.people.size)
    and after.people.size == max(before.people.size, place + 1)
    and entry.values.turn(before.people.get(place) else Person {}, after.people[place])
    and not before.gains_a_lookalike(place, after.people[place].id)
    and every other, person in before.people { other == place or after.people[other] == person }
}

// A step leaves everyone's key as it was.
pub proof fn keys_stay(before: Directory, after: Directory, entry: Entry, key: Key, place: Place) {
  require entry.sets_its_key(key) and is_step(before, after, entry, key, place)
  claim after.people[place].tag(key) == entry.tag
  claim every tag: Text {
    after.find(key, tag) == (if tag == entry.tag { some(place) } else { before.find(key, tag) })
  }
}

proof fn doubt_stays(
  before: Directory,
  after: Directory,
  entries: [Entry],
  key: Key,
  row: Size,
  place: Place,
  other: Size,
) {
  require row < entries.size and other < entries.size and are_consistent(entries, key)
  require is_step(before, after, entries[row], key, place)
  require is_doubtful(before, entries, key, entries[other])
  claim entries[other].tag != entries[row].tag
  claim is_doubtful(after, entries, key, entries[other])

  keys_stay(before, after, entries[row], key, place)
}

// No row that goes in gives anyone a new rival for a handle.
pub proof fn rivals_only_leave(
  before: Directory,
  after: Directory,
  entries: [Entry],
  key: Key,
  row: Size,
  place: Place,
) {
  require row < entries.size and are_consistent(entries, key)
  require is_step(before, after, entries[row], key, place)
  claim has_no_new_rivals(before, after, entries, key)

  keys_stay(before, after, entries[row], key, place)
  prove every other in 0..entries.size {
    if is_doubtful(before, entries, key, entries[other]) {
      entries[other].tag != entries[row].tag and is_doubtful(after, entries, key, entries[other])
    }
  } by {
    doubt_stays(before, after, entries, key, row, place, other)
  }

  prove after.people[place].handles() == described(before, entries[row], key).handles()
  prove every entry in entries {
    if entry.tag == entries[row].tag {
      described(after, entry, key) == after.people[place]
    } else {
      described(after, entry, key) == described(before, entry, key)
    }
  }
}

pub spec fn has_no_new_rivals(
  before: Directory,
  after: Directory,
  entries: [Entry],
  key: Key,
) -> Bool {
  every who: Claimant {
    if who.is_unrivaled(before, entries, key) { who.is_unrivaled(after, entries, key) }
  }
}
