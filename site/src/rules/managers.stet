// Works out whom each row's manager cell means. It may hold an ID, an email or a name, of someone
// in the directory or of someone anywhere in the same sheet.
import unicode
import ./directory { Directory }
import ./entry { Entry }
import ./person { Key, Person }
import ./problem { Candidate }

pub type Managers { by_row: List<List<Candidate>> }

// Who answers to each ID, email and name.
type Index { candidates: Map<Text, List<Candidate>> = Map() }

pub fn Managers.new(directory: Directory, entries: [Entry], key: Key) -> Managers {
  var current = Index {}, doubtful = Index {}, former = Index {}
  for place, person in directory.people {
    current.add(person.handles(), :listed(place))
    former.add(person.formerly, :listed(place))
  }

  var first_rows = Map<Text, Size>()
  for row, entry in entries {
    described = entry.values.applied_to(Person {})
    if directory.find(key, entry.tag) is some(place) {
      current.add(described.handles(), :listed(place))
    } else if entry.tag == "" or shares_a_tag(directory, described) {
      // This may well be someone who's already listed, so it mustn't make their name ambiguous.
      doubtful.add(described.handles(), :incoming(row))
    } else {
      current.add(described.handles(), :incoming(first_rows.get_or_insert(entry.tag, row)))
    }
  }

  by_row = entries.map(entry => {
    handle = unicode.name_key(entry.values.manager else "")
    current.find(handle) else doubtful.find(handle) else former.find(handle) else List<Candidate>()
  })

  Managers { by_row }
}

pub fn Managers.candidates(self, row: Size) -> [Candidate] { @by_row[row] }

// Counts the new people above a row, each of whom has to be added before it can be.
pub fn Managers.depth(self, row: Size) -> Size { @climb(row).steps }

// Whether a row is one of several new people who all wait for each other.
pub fn Managers.is_in_loop(self, row: Size) -> Bool { @climb(row).came_back }

type Climb { steps: Size, came_back: Bool }

fn Managers.climb(self, start: Size) -> Climb {
  var row = start
  for steps in 0..@by_row.size {
    [:incoming(above)] = @by_row[row] else return Climb { steps, came_back: false }
    if above == start { return Climb { steps, came_back: true } }
    row = above
  }

  // The row is under a loop, without being part of it.
  Climb { steps: @by_row.size, came_back: false }
}

fn shares_a_tag(directory: Directory, person: Person) -> Bool {
  Key.all.any(key => directory.find(key, person.tag(key)) is not none)
}

fn Index.add(edit self, handles: [Text], candidate: Candidate) {
  for handle in handles {
    edit known = @candidates.get_or_insert(unicode.name_key(handle), [])
    if not known.has(candidate) { known.push(candidate) }
  }
}

fn Index.find(self, handle: Str) -> List<Candidate>? { @candidates.get(handle) }
