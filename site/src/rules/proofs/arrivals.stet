// What the proofs need to know about whom the rows would put in. None of it runs.
part of arrivals

spec fn keeps_other_key(directory: Directory, entries: [Entry], key: Key, holder: Place) -> Bool {
  holder < directory.people.size and every entry in entries {
    directory.find_exact(key, entry.tag) != holder
      or not changes_other_key(entry, directory.people[holder], key)
  }
}

pub spec fn are_key_changes(
  gives_up: [Bool],
  directory: Directory,
  entries: [Entry],
  key: Key,
) -> Bool {
  gives_up.size == directory.people.size and every holder in 0..gives_up.size {
    gives_up[holder] != keeps_other_key(directory, entries, key, holder)
  }
}

// Whether a cell is only digits, and is exactly the ID of someone whom no row gives another.
pub spec fn is_kept_id(directory: Directory, entries: [Entry], key: Key, cell: Str) -> Bool {
  number_in(cell) is not none
    and directory.find_exact(:id, cell) is some(holder)
    and (key == :id or keeps_other_key(directory, entries, key, holder))
}

pub spec fn is_mention_of(
  mention: Mention,
  directory: Directory,
  entries: [Entry],
  key: Key,
  cell: Str,
) -> Bool {
  known_name_key(cell) == mention.handle
    and mention.number
      == (if is_kept_id(directory, entries, key, cell) { none } else { number_in(cell) })
}

pub spec fn is_doubtful(directory: Directory, entries: [Entry], key: Key, entry: Entry) -> Bool {
  if entry.tag == "" { return true }
  wanted = described(directory, entry, key).tag(key.other())
  if directory.find_exact(key, entry.tag) is some(own)
      and directory.holds(own, key.other(), wanted) {
    return false
  }

  any holder in 0..directory.people.size {
    directory.holds(holder, key.other(), wanted)
      and keeps_other_key(directory, entries, key, holder)
  }
}

// Someone whom a cell might mean. `tag` is their matching key.
pub data Claimant { mention: Mention, place: Place, tag: Text }

pub spec fn Claimant.is_alone_among(self, people: [Person], key: Key) -> Bool {
  every place, person in people {
    if person.goes_by(@mention) {
      if person.tag(key) == "" { place == @place } else { person.tag(key) == @tag }
    }
  }
}

// Whether nobody else has what's mentioned, or could get it from these rows.
pub spec fn Claimant.is_unrivaled(self, directory: Directory, entries: [Entry], key: Key) -> Bool {
  @is_alone_among(directory.people, key) and every entry in entries {
    entry.tag == @tag
      or is_doubtful(directory, entries, key, entry)
      or not described(directory, entry, key).goes_by(@mention)
  }
}

// Whether `after` is `before` with one row gone in, at `place`.
pub spec fn is_step(
  before: Directory,
  after: Directory,
  entry: Entry,
  key: Key,
  place: Place,
) -> Bool {
  entry.problem is none
    and place == (before.find_exact(key, entry.tag) else before.people.size)
    and after.people.size == max(before.people.size, place + 1)
    and entry.values.turn(before.people.get(place) else Person {}, after.people[place])
    and not before.gains_a_lookalike(place, after.people[place].id)
    and every other, person in before.people { other == place or after.people[other] == person }
}

// A step leaves everyone's key as it was.
pub proof fn keys_stay(before: Directory, after: Directory, entry: Entry, key: Key, place: Place) {
  require entry.sets_its_key(key) and is_step(before, after, entry, key, place)
  claim after.people[place].tag(key) == entry.tag
  claim every tag: Text {
    after.find_exact(key, tag)
      == (if tag == entry.tag { some(place) } else { before.find_exact(key, tag) })
  }
}

proof fn doubt_stays(
  before: Directory,
  after: Directory,
  entries: [Entry],
  key: Key,
  row: Size,
  place: Place,
  other: Size,
) {
  require row < entries.size and other < entries.size and are_consistent(entries, key)
  require is_step(before, after, entries[row], key, place)
  require is_doubtful(before, entries, key, entries[other])
  claim entries[other].tag != entries[row].tag
  claim is_doubtful(after, entries, key, entries[other])

  keys_stay(before, after, entries[row], key, place)
  if entries[other].tag == entries[row].tag {
    prove agree(entries[row], entries[other])
    a_doubtful_row_stays_out(before, after, entries, key, entries[row], entries[other], place)
  }
}

proof fn a_doubtful_row_stays_out(
  before: Directory,
  after: Directory,
  entries: [Entry],
  key: Key,
  entry: Entry,
  repeat: Entry,
  place: Place,
) {
  require entry.sets_its_key(key) and is_step(before, after, entry, key, place)
  require repeat.tag == entry.tag and agree(entry, repeat)
  claim not is_doubtful(before, entries, key, repeat)

  (wanted, now) = (described(before, repeat, key), after.people[place])
  prove wanted.email == now.email and plain_id(wanted.id) == plain_id(now.id)
  prove (wanted.id == "") == (now.id == "")
  prove every holder: Place {
    before.holds(holder, :id, wanted.tag(:id)) == before.holds(holder, :id, now.id)
  }
}

// No row that goes in gives anyone a new rival for a handle.
pub proof fn rivals_only_leave(
  before: Directory,
  after: Directory,
  entries: [Entry],
  key: Key,
  row: Size,
  place: Place,
) {
  require row < entries.size and are_consistent(entries, key)
  require is_step(before, after, entries[row], key, place)
  claim has_no_new_rivals(before, after, entries, key)

  keys_stay(before, after, entries[row], key, place)
  prove every other in 0..entries.size {
    if is_doubtful(before, entries, key, entries[other]) {
      entries[other].tag != entries[row].tag and is_doubtful(after, entries, key, entries[other])
    }
  } by {
    doubt_stays(before, after, entries, key, row, place, other)
  }

  prove after.people[place].handles() == described(before, entries[row], key).handles()
  prove every entry in entries {
    if entry.tag == entries[row].tag {
      described(after, entry, key) == after.people[place]
    } else {
      described(after, entry, key) == described(before, entry, key)
    }
  }
}

pub spec fn has_no_new_rivals(
  before: Directory,
  after: Directory,
  entries: [Entry],
  key: Key,
) -> Bool {
  keeps_ids = every cell: Text {
    if is_kept_id(before, entries, key, cell) { is_kept_id(after, entries, key, cell) }
  }

  keeps_ids and every who: Claimant {
    if who.is_unrivaled(before, entries, key) { who.is_unrivaled(after, entries, key) }
  }
}
