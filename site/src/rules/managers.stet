// Works out whom each row's manager cell means. It may hold an ID, an email or a name, of someone
// in the directory or of someone anywhere in the same sheet.
import unicode
import ./arrivals {
  Arrival, Claimant, find_key_changes, has_no_new_rivals, is_kept_id, is_mention_of, is_step,
  keys_stay, list_arrivals, list_mentions,
}
import ./directory { Directory }
import ./entry { Entry, agree }
import ./ids { digits_have_no_case, number_in }
import ./manager_variants {
  a_repeat_has_the_same_variants, are_manager_variants, list_manager_variants,
}
import ./mention { Mention, Term }
import ./person { Key, Person, Place, has_handle, known_name_key }
import ./problem { Candidate }
import ./proofs/asked { is_meant }

part proofs/managers

// For each row, `variants` has a row for each way in which it and its repeats write their manager's
// ID.
pub type Managers { pub readonly key: Key, by_row: List<Reference>, variants: List<List<Size>> }

// `is_current` is false if only doubtful rows or former names answer to the mention.
type Reference { mention: Mention, answers: List<Answer>, is_current: Bool }

// Who answers to each ID, email and name. `tag` is their matching key, which shows when a row and a
// listed person, or two rows, are the same person.
type Index { answers: Map<Term, List<Answer>> = Map() }
type Answer { candidate: Candidate, tag: Text }

pub fn Managers.new(directory: Directory, entries: [Entry], key: Key) -> Managers {
  claim result.fit(directory, entries.size)
  claim result.key == key and result.are_for(directory, entries, key)

  gives_up = find_key_changes(directory, entries, key)
  arrivals = list_arrivals(directory, entries, key, gives_up)
  mentions = list_mentions(directory, entries, key, gives_up)
  Managers {
    key,
    by_row: look_up(directory.people, arrivals, mentions, key),
    variants: list_manager_variants(entries),
  }
}

fn look_up(
  people: [Person],
  arrivals: [Arrival],
  mentions: [Mention],
  key: Key,
) -> List<Reference> {
  claim result.size == mentions.size
  claim every reference in result { are_in_range(reference.answers, people.size, arrivals.size) }
  claim every row, reference in result {
    reference.mention == mentions[row] and every who: Claimant {
      if who.mention == reference.mention {
        reference.has_no_rival(who.place, who.tag) == is_alone(who, people, arrivals, key)
      }
    }
  }

  var current = Index {}, doubtful = Index {}, former = Index {}
  for place, person in people {
    invariant current.is_in_range(people.size, arrivals.size)
    invariant former.is_in_range(people.size, arrivals.size)
    invariant current.lists(people[..place], [], key)

    answer = Answer { candidate: :listed(place), tag: person.tag(key) }
    current.add(person, answer)
    for handle in person.formerly {
      former.add_one(:handle(unicode.name_key(handle)), answer)
      if number_in(handle) is some(number) { former.add_one(:number(number), answer) }
    }
  }

  for row, arrival in arrivals {
    invariant current.is_in_range(people.size, arrivals.size)
    invariant doubtful.is_in_range(people.size, arrivals.size)
    invariant current.lists(people, arrivals[..row], key)

    answer = Answer { candidate: :incoming(row), tag: copy arrival.tag }
    if arrival.is_doubtful {
      doubtful.add(arrival.person, answer)
    } else {
      current.add(arrival.person, answer)
    }
  }

  mentions.map(mention => match current.find(mention) {
    some(answers) => Reference { mention, answers, is_current: true }
    none => Reference {
      mention,
      answers: doubtful.find(mention) else former.find(mention) else [],
      is_current: false,
    }
  })
}

pub fn Managers.candidates(self, row: Size) -> List<Candidate> {
  @by_row[row].answers.map(answer => answer.candidate)
}

// Returns a row's manager, if there's just one candidate and they're in the directory. Their own
// row may have gone in since these Managers were worked out.
//
// A name that the `present` manager used to have still means them, unless it's someone else's now.
// That's why a row that went in reads the same way on a second try.
pub fn Managers.listed(self, row: Size, directory: Directory, present: Place?) -> Place? {
  claim result == @choice(row, directory, present)
  claim if result is some(place) { @allow(row, directory, place) }
  claim if present is some(place) and @allow(row, directory, place) { result == place }

  if present is some(place) and @can_mean(row, place, directory.people[place]) { return place }

  [answer] = @by_row[row].answers else return none
  found = if answer.candidate is :listed(place) {
    place
  } else {
    try directory.find_exact(@key, answer.tag)
  }

  if @can_mean(row, found, directory.people[found]) { found } else { none }
}

// A repeat of this row whose zeros make it mean someone else, as they can with lookalikes, or with
// a name that's only digits.
pub fn Managers.dissenter(self, row: Size) -> Size? {
  @variants[row].first_where(other => @candidates(other) != @candidates(row))
}

fn Managers.can_mean(self, row: Size, place: Place, person: Person) -> Bool {
  @by_row[row].can_mean(place, person, @key)
    and @variants[row].all(other => @by_row[other].can_mean(place, person, @key))
}

fn Reference.can_mean(self, place: Place, person: Person, key: Key) -> Bool {
  person.answers_to(@mention) and @has_no_rival(place, person.tag(key))
}

fn Reference.has_no_rival(self, place: Place, tag: Str) -> Bool {
  not @is_current or @answers.all(answer => answer.is_of(place, tag))
}

// Whether this is the person who has that place and that key.
fn Answer.is_of(self, place: Place, tag: Str) -> Bool {
  if @tag == "" { @candidate == :listed(place) } else { @tag == tag }
}

// The row of a manager who has to be added before this one can go in.
pub fn Managers.awaited(self, row: Size) -> Size? {
  [Answer { candidate: :incoming(above), .. }] = @by_row[row].answers else return none
  above
}

// Whether a row is one of several new people who all wait for each other.
pub fn Managers.is_in_loop(self, start: Size) -> Bool {
  var row = start
  for _ in @by_row {
    row = @awaited(row) else return false
    if row == start { return true }
  }

  // The row is under a loop, without being part of it.
  false
}

fn Index.add(edit self, person: Person, answer: Answer) {
  claim @extends(old self, person, answer)
  claim @gains_only(old self, answer)

  handles = person.handles()
  for done, handle in handles {
    invariant @gains_only(old self, answer)
    invariant @extends_by_handles(old self, handles[..done], answer)

    @add_one(:handle(unicode.name_key(handle)), answer)
  }

  if number_in(person.id) is some(number) { @add_one(:number(number), answer) }
}

fn Index.add_one(edit self, term: Term, answer: Answer) {
  claim @gains_only(old self, answer)
  claim every who: Claimant {
    @has_only(who)
      == ((old self).has_only(who)
        and (answer.is_of(who.place, who.tag) or not is_term_of(who.mention, term)))
  }

  edit known = @answers.get_or_insert(term, [])
  if answer.tag == "" or known.all(it => it.tag != answer.tag) { known.push(copy answer) }
}

fn Index.find(self, mention: Mention) -> List<Answer>? {
  number = mention.number else return @answers.get(:handle(mention.handle))
  by_number = @answers.get(:number(number)) else return @answers.get(:handle(mention.handle))
  by_handle = @answers.get(:handle(mention.handle)) else return by_number

  // Whoever has an ID with the same zeros is in both lists.
  known = Set.of(by_number.map(answer => answer.identity()))
  by_number + by_handle.filter(answer => not known.has(answer.identity()))
}

fn Answer.identity(self) -> (Text, Candidate?) {
  (@tag, if @tag == "" { @candidate } else { none })
}
