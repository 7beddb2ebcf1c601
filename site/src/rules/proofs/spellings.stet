// What the proofs need to know about respelling IDs. None of it runs.
part of spellings

// A number that an import adds is stored just as the next one would spell it.
pub proof fn spellings_stay(
  before: Directory,
  after: Directory,
  written: [Entry],
  entries: [Entry],
) {
  require respell_ids(before, written) returns _ and entries == respell_ids(before, written)
  require after.people.size >= before.people.size
  require every place, person in after.people {
    match before.people.get(place) {
      some(was) => person.id == was.id
      none => any entry in entries { entry.tag == person.tag(:id) }
    }
  }

  claim if respell_ids(after, written) returns again { again == entries }

  firsts = first_spellings(written)
  prove every place in before.people.size..after.people.size {
    is_spelled_as_new(after.people[place].id, before, firsts)
  } by {
    if entries.find_where(entry => entry.tag == after.people[place].tag(:id)) is some(row) {
      a_new_id_is_its_first_spelling(before, after, written[row], firsts, place)
    }
  }

  prove every entry in written {
    respelled(entry, after, firsts) == respelled(entry, before, firsts)
  } by {
    if number_in(entry.tag) is some(number) {
      a_spelling_stays(before, after, firsts, entry.tag, number)
    }
  }
}

spec fn is_spelled_as_new(id: Str, before: Directory, firsts: Map<Text, Text>) -> Bool {
  if number_in(id) is some(number) {
    firsts.get(number) == id and every was in before.people { number_in(was.id) != number }
  }
}

proof fn a_new_id_is_its_first_spelling(
  before: Directory,
  after: Directory,
  entry: Entry,
  firsts: Map<Text, Text>,
  place: Place,
) {
  require before.people.size <= place < after.people.size and has_spelling_for(firsts, entry)
  require every at, was in before.people { after.people[at].id == was.id }
  require respelled(entry, before, firsts) returns _
    and respelled(entry, before, firsts).tag == after.people[place].tag(:id)
  claim is_spelled_as_new(after.people[place].id, before, firsts)

  digits_have_no_case(after.people[place].id)
  number = number_in(after.people[place].id) else return
  prove number_in(entry.tag) == number
  prove every was in before.people { was.id != after.people[place].id }
  prove every at, was in before.people {
    before.holds(at, :id, entry.tag) == (number_in(was.id) == number)
  }
}

proof fn a_spelling_stays(
  before: Directory,
  after: Directory,
  firsts: Map<Text, Text>,
  id: Str,
  number: Text,
) {
  require number_in(id) == number
    and firsts.get(number) is some(first)
    and is_same_number(id, first)
  require before.people.size <= after.people.size
  require every at, was in before.people { after.people[at].id == was.id }
  require every place in before.people.size..after.people.size {
    is_spelled_as_new(after.people[place].id, before, firsts)
  }

  claim if spelling(before, id, firsts[number]) returns was
      and spelling(after, id, firsts[number]) returns now {
    now == was
  }

  prove every at: Place {
    before.holds(at, :id, id)
      == (at < before.people.size and number_in(before.people[at].id) == number)
  }

  prove every at: Place {
    after.holds(at, :id, id)
      == (at < after.people.size and number_in(after.people[at].id) == number)
  }
}

pub proof fn a_sole_holder_decides(
  directory: Directory,
  written: [Entry],
  row: Size,
  place: Place,
) {
  require row < written.size and place < directory.people.size
  require every other, person in directory.people {
    is_same_number(written[row].tag, person.id) == (other == place)
  }

  claim if respell_ids(directory, written) returns entries {
    entries[row].tag == directory.people[place].id
  }

  prove every at: Place { directory.holds(at, :id, written[row].tag) == (at == place) }
}
