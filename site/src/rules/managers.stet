// Works out whom each row's manager cell means. It may hold an ID, an email or a name, of someone
// in the directory or of someone anywhere in the same sheet.
import unicode
import ./directory { Directory }
import ./entry { Entry }
import ./person { Key, Person, Place }
import ./problem { Candidate }

pub type Managers { key: Key, by_row: List<Reference> }

type Reference { handle: Text, answers: List<Answer> }

// Who answers to each ID, email and name. `tag` is their matching key, which shows when a row and a
// listed person, or two rows, are the same person.
type Index { answers: Map<Text, List<Answer>> = Map() }
type Answer { candidate: Candidate, tag: Text }

pub fn Managers.new(directory: Directory, entries: [Entry], key: Key) -> Managers {
  var current = Index {}, doubtful = Index {}, former = Index {}
  for place, person in directory.people {
    answer = Answer { candidate: :listed(place), tag: person.tag(key) }
    current.add(person.handles(), answer)
    former.add(person.formerly, answer)
  }

  for row, entry in entries {
    described = entry.values.applied_to(Person {})
    edit index = if is_doubtful(directory, described, entry.tag, key) { doubtful } else { current }
    index.add(described.handles(), Answer { candidate: :incoming(row), tag: copy entry.tag })
  }

  by_row = entries.map(entry => {
    handle = unicode.name_key(entry.values.manager else "")
    found = current.find(handle) else doubtful.find(handle) else former.find(handle)
    Reference { handle, answers: found else [] }
  })

  Managers { key, by_row }
}

pub fn Managers.candidates(self, row: Size) -> List<Candidate> {
  @by_row[row].answers.map(answer => answer.candidate)
}

// Returns a row's manager, if there's just one candidate and they're in the directory. Their own
// row may have gone in since these Managers were worked out.
pub fn Managers.listed(self, row: Size, directory: Directory) -> Place? {
  [answer] = @by_row[row].answers else return none
  if answer.candidate is :listed(place) { return place }
  arrived = try directory.find(@key, answer.tag)
  answers_now =
    directory.people[arrived].handles().any(it => unicode.name_key(it) == @by_row[row].handle)
  if answers_now { arrived } else { none }
}

// Counts the new people above a row, each of whom has to be added before it can be.
pub fn Managers.depth(self, row: Size) -> Size { @climb(row).steps }

// Whether a row is one of several new people who all wait for each other.
pub fn Managers.is_in_loop(self, row: Size) -> Bool { @climb(row).came_back }

type Climb { steps: Size, came_back: Bool }

fn Managers.climb(self, start: Size) -> Climb {
  var row = start
  for steps in 0..@by_row.size {
    [Answer { candidate: :incoming(above), .. }] = @by_row[row].answers
      else return Climb { steps, came_back: false }
    if above == start { return Climb { steps, came_back: true } }
    row = above
  }

  // The row is under a loop, without being part of it.
  Climb { steps: @by_row.size, came_back: false }
}

// A row with no key, or with a new key but an ID or email that's taken, may well be someone who's
// already listed. So it mustn't make their name ambiguous.
fn is_doubtful(directory: Directory, described: Person, tag: Str, key: Key) -> Bool {
  if directory.find(key, tag) is not none { return false }
  tag == "" or Key.all.any(other => directory.find(other, described.tag(other)) is not none)
}

fn Index.add(edit self, handles: [Text], answer: Answer) {
  for handle in handles {
    edit known = @answers.get_or_insert(unicode.name_key(handle), [])
    if answer.tag == "" or known.all(it => it.tag != answer.tag) { known.push(copy answer) }
  }
}

fn Index.find(self, handle: Str) -> List<Answer>? { @answers.get(handle) }
