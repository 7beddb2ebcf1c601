// Works out whom each row's manager cell means. It may hold an ID, an email or a name, of someone
// in the directory or of someone anywhere in the same sheet.
import unicode
import ./arrivals { Arrival, list_arrivals }
import ./directory { Directory }
import ./entry { Entry }
import ./person { Key, Person, Place }
import ./problem { Candidate }

pub type Managers { key: Key, by_row: List<Reference> }

// `is_current` is false if only doubtful rows or former names answer to the handle.
type Reference { handle: Text, answers: List<Answer>, is_current: Bool }

// Who answers to each ID, email and name. `tag` is their matching key, which shows when a row and a
// listed person, or two rows, are the same person.
type Index { answers: Map<Text, List<Answer>> = Map() }
type Answer { candidate: Candidate, tag: Text }

pub fn Managers.new(directory: Directory, entries: [Entry], key: Key) -> Managers {
  arrivals = list_arrivals(directory, entries, key)
  Managers { key, by_row: look_up(directory.people, arrivals, entries, key) }
}

fn look_up(people: [Person], arrivals: [Arrival], entries: [Entry], key: Key) -> List<Reference> {
  var current = Index {}, doubtful = Index {}, former = Index {}
  for place, person in people {
    answer = Answer { candidate: :listed(place), tag: person.tag(key) }
    current.add(person.handles(), answer)
    former.add(person.formerly, answer)
  }

  for row, arrival in arrivals {
    answer = Answer { candidate: :incoming(row), tag: copy arrival.tag }
    if arrival.is_doubtful {
      doubtful.add(arrival.handles, answer)
    } else {
      current.add(arrival.handles, answer)
    }
  }

  entries.map(entry => {
    handle = unicode.name_key(entry.values.manager else "")
    found = current.find(handle) else doubtful.find(handle) else former.find(handle)
    Reference { is_current: current.answers.has(handle), handle, answers: found else [] }
  })
}

pub fn Managers.candidates(self, row: Size) -> List<Candidate> {
  @by_row[row].answers.map(answer => answer.candidate)
}

// Returns a row's manager, if there's just one candidate and they're in the directory. Their own
// row may have gone in since these Managers were worked out.
//
// A name that the `present` manager used to have still means them, unless it's someone else's now.
// That's why a row that went in reads the same way on a second try.
pub fn Managers.listed(self, row: Size, directory: Directory, present: Place?) -> Place? {
  reference = @by_row[row]
  if present is some(place) and reference.can_mean(place, directory.people[place], @key) {
    return place
  }

  [answer] = reference.answers else return none
  found = if answer.candidate is :listed(place) {
    place
  } else {
    try directory.find(@key, answer.tag)
  }

  if reference.can_mean(found, directory.people[found], @key) { found } else { none }
}

fn Reference.can_mean(self, place: Place, person: Person, key: Key) -> Bool {
  person.is_known_as(@handle) and @has_no_rival(place, person.tag(key))
}

fn Reference.has_no_rival(self, place: Place, tag: Str) -> Bool {
  not @is_current or @answers.all(answer => answer.is_of(place, tag))
}

// Whether this is the person who has that place and that key.
fn Answer.is_of(self, place: Place, tag: Str) -> Bool {
  if @tag == "" { @candidate == :listed(place) } else { @tag == tag }
}

// Counts the new people above a row, each of whom has to be added before it can be.
pub fn Managers.depth(self, row: Size) -> Size { @climb(row).steps }

// Whether a row is one of several new people who all wait for each other.
pub fn Managers.is_in_loop(self, row: Size) -> Bool { @climb(row).came_back }

type Climb { steps: Size, came_back: Bool }

fn Managers.climb(self, start: Size) -> Climb {
  var row = start
  for steps in 0..@by_row.size {
    [Answer { candidate: :incoming(above), .. }] = @by_row[row].answers
      else return Climb { steps, came_back: false }
    if above == start { return Climb { steps, came_back: true } }
    row = above
  }

  // The row is under a loop, without being part of it.
  Climb { steps: @by_row.size, came_back: false }
}

fn Index.add(edit self, handles: [Text], answer: Answer) {
  for handle in handles {
    edit known = @answers.get_or_insert(unicode.name_key(handle), [])
    if answer.tag == "" or known.all(it => it.tag != answer.tag) { known.push(copy answer) }
  }
}

fn Index.find(self, handle: Str) -> List<Answer>? { @answers.get(handle) }
