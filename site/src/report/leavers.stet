// What's remembered of the people who leave, once they're no longer in the directory.
import json { Json }
import ../rules/departure { Departure }
import ../rules/directory { Directory }
import ../rules/mention { Term, terms_of }
import ../rules/person { Person, Place }
import ./listing { Listing }

// `person` is as they were just before they left, and has the place that they had then. `heir`
// is the manager whom their reports move up to, as a place in the directory that the import leaves.
pub data Leaver { person: Listing, formerly: List<Text>, heir: Place? }

pub Leaver is Json

pub fn list_leavers(before: Directory, departure: Departure) -> List<Leaver> {
  claim are_true_to(result, before, departure)

  departure.leavers.map(place => Leaver {
    person: Listing(before, place),
    formerly: copy before.people[place].formerly,
    heir: before.manager_among(departure.stayers, place),
  })
}

// Where someone is once one pass's leavers have gone. It's none if they're among them.
pub fn place_after(leavers: [Leaver], place: Place) -> Place? {
  ahead = count_ahead(leavers, place)
  if leavers.get(ahead)?.person.place == place { none } else { place - ahead }
}

fn count_ahead(leavers: [Leaver], place: Place) -> Size {
  leavers.partition_point(it => it.person.place < place)
}

// Adds a pass's leavers to those of the passes before it, whose heirs may now have left too.
pub fn add_pass(edit earlier: List<Leaver>, leavers: [Leaver]) {
  claim earlier.size == old earlier.size + leavers.size

  for edit leaver in earlier {
    heir = leaver.heir else continue
    leaver.heir = place_after(leavers, heir) else leavers[count_ahead(leavers, heir)].heir
  }

  earlier.extend(leavers)
}

// The positions of the leavers who have each term, and of those who used to.
pub type LeaverIndex { current: Map<Term, List<Size>>, former: Map<Term, List<Size>> }

pub fn LeaverIndex.new(leavers: [Leaver]) -> LeaverIndex {
  var current = Map<Term, List<Size>>(), former = Map<Term, List<Size>>()
  for at, leaver in leavers {
    person = leaver.person
    for term in terms_of([person.id, person.email, person.name], [person.id]) {
      current.get_or_insert(term, []).push(at)
    }

    for term in terms_of(leaver.formerly, leaver.formerly) {
      former.get_or_insert(term, []).push(at)
    }
  }

  LeaverIndex { current, former }
}

// The leavers who have what's in a manager cell, or else those who used to.
pub fn LeaverIndex.find(self, cell: Str) -> List<Size>? {
  terms = terms_of([cell], [cell])
  holders_in(@current, terms) else holders_in(@former, terms)
}

fn holders_in(index: Map<Term, List<Size>>, terms: [Term]) -> List<Size>? {
  var found = terms.flat_map(term => copy index.get(term) else [])
  found.sort()
  found.dedup()
  if found.is_empty() { none } else { found }
}

// Whether these are just the people who leave, with the details that they had.
pub spec fn are_true_to(leavers: [Leaver], before: Directory, departure: Departure) -> Bool {
  leavers.size == departure.leavers.size and every at, place in departure.leavers {
    (kept, was) = (leavers[at].person, before.people.get(place) else Person {})
    kept.place == place
      and (kept.id, kept.name, kept.email) == (was.id, was.name, was.email)
      and (kept.title, kept.department) == (was.title, was.department)
      and (kept.location, kept.start_date) == (was.location, was.start_date)
  }
}
