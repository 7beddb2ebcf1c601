// What the proofs need to know about looking up a manager. None of it runs.
part of managers

// Whether a row's manager cell can mean the person at `place`, and nobody else has a better claim
// to it.
pub spec fn Managers.allow(self, row: Size, directory: Directory, place: Place) -> Bool {
  opaque

  @cell_allows(row, directory, place)
    and @variants.get(row) is some(others)
    and every other in others { @cell_allows(other, directory, place) }
}

spec fn Managers.cell_allows(self, row: Size, directory: Directory, place: Place) -> Bool {
  reference = @by_row.get(row) else return false
  person = directory.people.get(place) else return false
  person.is_known_as(reference.mention) and reference.has_no_rival(place, person.tag(@key))
}

pub spec fn Managers.choice(self, row: Size, directory: Directory, present: Place?) -> Place? {
  if present is some(place) and @allow(row, directory, place) { return place }
  [answer] = (try @by_row.get(row)).answers else return none
  found = match answer.candidate {
    :listed(place) => place
    :incoming(_) => try directory.find_exact(@key, answer.tag)
  }

  if @allow(row, directory, found) { found } else { none }
}

pub spec fn Managers.are_for(self, directory: Directory, entries: [Entry], key: Key) -> Bool {
  @key == key
    and are_manager_variants(@variants, entries)
    and known_variants(entries) == @variants
    and @by_row.size == entries.size
    and every row, reference in @by_row {
      is_mention_of(reference.mention, directory, entries, key, entries[row].values.manager else "")
        and every who: Claimant {
          if who.mention == reference.mention {
            reference.has_no_rival(who.place, who.tag) == who.is_unrivaled(directory, entries, key)
          }
        }
    }
}

// The result is optional so that proofs needn't show that it returns.
fn known_variants(entries: [Entry]) -> List<List<Size>>? { list_manager_variants(entries) }

// Whether every person and row that's a candidate exists.
pub spec fn Managers.fit(self, directory: Directory, rows: Size) -> Bool {
  @by_row.size == rows
    and @variants.size == rows
    and (every others in @variants {
      every other in others { other < rows }
    })
    and every reference in @by_row { are_in_range(reference.answers, directory.people.size, rows) }
}

spec fn are_in_range(answers: [Answer], people: Size, rows: Size) -> Bool {
  every answer in answers {
    match answer.candidate {
      :listed(place) => place < people
      :incoming(row) => row < rows
    }
  }
}

spec fn Index.is_in_range(self, people: Size, rows: Size) -> Bool {
  every _, answers in @answers { are_in_range(answers, people, rows) }
}

spec fn Index.gains_only(self, earlier: Index, answer: Answer) -> Bool {
  every handle, answers in @answers {
    every it in answers {
      it == answer or (earlier.answers.get(handle) is some(known) and known.has(it))
    }
  }
}

spec fn is_alone(who: Claimant, people: [Person], arrivals: [Arrival], key: Key) -> Bool {
  who.is_alone_among(people, key) and every arrival in arrivals {
    if arrival.person.goes_by(who.mention) and not arrival.is_doubtful {
      arrival.tag != "" and arrival.tag == who.tag
    }
  }
}

spec fn is_term_of(mention: Mention, term: Term) -> Bool {
  match term {
    :handle(handle) => mention.handle == handle
    :number(number) => mention.number == number
  }
}

spec fn Index.has_only(self, who: Claimant) -> Bool {
  @has_only_under(:handle(who.mention.handle), who)
    and if who.mention.number is some(number) { @has_only_under(:number(number), who) }
}

spec fn Index.has_only_under(self, term: Term, who: Claimant) -> Bool {
  answers = @answers.get(term) else return true
  answers.all(answer => answer.is_of(who.place, who.tag))
}

spec fn Index.lists(self, people: [Person], arrivals: [Arrival], key: Key) -> Bool {
  every who: Claimant { @has_only(who) == is_alone(who, people, arrivals, key) }
}

spec fn Index.extends(self, earlier: Index, person: Person, answer: Answer) -> Bool {
  every who: Claimant {
    @has_only(who)
      == (earlier.has_only(who)
        and (answer.is_of(who.place, who.tag) or not person.goes_by(who.mention)))
  }
}

spec fn Index.extends_by_handles(self, earlier: Index, handles: [Text], answer: Answer) -> Bool {
  every who: Claimant {
    @has_only(who)
      == (earlier.has_only(who)
        and (answer.is_of(who.place, who.tag) or not has_handle(handles, who.mention.handle)))
  }
}

pub proof fn a_manager_stays_allowed(
  earlier: Managers,
  later: Managers,
  before: Directory,
  after: Directory,
  entries: [Entry],
  key: Key,
  row: Size,
  place: Place,
) {
  require earlier.are_for(before, entries, key) and later.are_for(after, entries, key)
  require has_no_new_rivals(before, after, entries, key) and earlier.allow(row, after, place)
  claim later.allow(row, after, place)

  prove every other in 0..entries.size {
    if earlier.cell_allows(other, after, place) { later.cell_allows(other, after, place) }
  } by {
    a_cell_still_allows(earlier, later, before, after, entries, key, other, place)
  }
}

proof fn a_cell_still_allows(
  earlier: Managers,
  later: Managers,
  before: Directory,
  after: Directory,
  entries: [Entry],
  key: Key,
  row: Size,
  place: Place,
) {
  require earlier.are_for(before, entries, key) and later.are_for(after, entries, key)
  require has_no_new_rivals(before, after, entries, key) and earlier.cell_allows(row, after, place)
  claim later.cell_allows(row, after, place)

  who = Claimant { mention: earlier.by_row[row].mention, place, tag: after.people[place].tag(key) }
  prove who.is_unrivaled(before, entries, key)

  // The cell may have become someone's exact ID, and then it's theirs.
  cell = entries[row].values.manager else ""
  narrowed = Claimant { ..who, mention: later.by_row[row].mention }
  if is_kept_id(after, entries, key, cell) {
    an_exact_id_is_its_holders(after, entries, key, cell, who)
    prove narrowed.is_unrivaled(after, entries, key)
  }
}

proof fn an_exact_id_is_its_holders(
  directory: Directory,
  entries: [Entry],
  key: Key,
  cell: Str,
  who: Claimant,
) {
  require is_kept_id(directory, entries, key, cell) and known_name_key(cell) == who.mention.handle
  require who.is_alone_among(directory.people, key)
  require directory.people.get(who.place) is some(person) and person.tag(key) == who.tag
  claim directory.people[who.place].id == cell
  claim has_handle(directory.people[who.place].handles(), who.mention.handle)

  holder = directory.find_exact(:id, cell) else return
  digits_have_no_case(directory.people[holder].id)
  prove directory.people[holder].handles().has(cell)
  prove has_handle(directory.people[holder].handles(), who.mention.handle)
}

pub proof fn like_cells_mean_the_same(
  managers: Managers,
  seen: Directory,
  directory: Directory,
  entries: [Entry],
  key: Key,
  row: Size,
  other: Size,
  place: Place,
) {
  require managers.are_for(seen, entries, key) and managers.allow(row, directory, place)
  require other < entries.size and entries[other].tag == entries[row].tag
  require agree(entries[row], entries[other])
  claim managers.allow(other, directory, place)

  a_repeat_has_the_same_variants(managers.variants, entries, row, other)
  alike = managers.variants[row].first_where(
    it => entries[it].values.manager == entries[other].values.manager
  ) else row
  equal_cells_allow_the_same(managers, seen, directory, entries, key, alike, other, place)
}

proof fn equal_cells_allow_the_same(
  managers: Managers,
  seen: Directory,
  directory: Directory,
  entries: [Entry],
  key: Key,
  row: Size,
  other: Size,
  place: Place,
) {
  require managers.are_for(seen, entries, key) and managers.cell_allows(row, directory, place)
  require other < entries.size and entries[other].values.manager == entries[row].values.manager
  claim managers.cell_allows(other, directory, place)

  who = Claimant {
    mention: managers.by_row[row].mention,
    place,
    tag: directory.people[place].tag(key),
  }

  prove managers.by_row[other].mention == who.mention
  prove who.is_unrivaled(seen, entries, key)
}

pub proof fn a_step_allows_the_same(
  managers: Managers,
  before: Directory,
  after: Directory,
  entry: Entry,
  changed: Place,
) {
  require entry.sets_its_key(managers.key) and is_step(before, after, entry, managers.key, changed)
  require after.people[changed].remembers(before.people.get(changed) else Person {})
  claim every row: Size {
    every place: Place {
      if managers.allow(row, before, place) { managers.allow(row, after, place) }
    }
  }

  keys_stay(before, after, entry, managers.key, changed)
  prove every row: Size {
    every place: Place {
      if managers.cell_allows(row, before, place) { managers.cell_allows(row, after, place) }
    }
  } by {
    if place == changed {
      nothing_is_forgotten(before.people[place], after.people[place], managers.by_row[row].mention)
    }
  }
}

proof fn nothing_is_forgotten(was: Person, now: Person, mention: Mention) {
  require now.remembers(was) and was.is_known_as(mention)
  claim now.is_known_as(mention)
}

pub proof fn an_allowed_manager_is_meant(
  managers: Managers,
  directory: Directory,
  entries: [Entry],
  row: Size,
  place: Place,
) {
  require managers.are_for(directory, entries, managers.key)
    and managers.allow(row, directory, place)
  claim is_meant(entries[row].values.manager else "", place, directory.people)

  who = Claimant {
    mention: managers.by_row[row].mention,
    place,
    tag: directory.people[place].tag(managers.key),
  }

  prove who.is_unrivaled(directory, entries, managers.key)
  cell = entries[row].values.manager else ""
  if is_kept_id(directory, entries, managers.key, cell) {
    an_exact_id_is_its_holders(directory, entries, managers.key, cell, who)
  }
}

pub proof fn the_people_decide_the_managers(
  one: Directory,
  other: Directory,
  entries: [Entry],
  key: Key,
) {
  require one.answers_like(other)
  claim Managers(one, entries, key) == Managers(other, entries, key)

  gives_up = find_key_changes(one, entries, key)
  prove list_arrivals(one, entries, key, gives_up) == list_arrivals(other, entries, key, gives_up)
  prove list_mentions(one, entries, key, gives_up) == list_mentions(other, entries, key, gives_up)
}
