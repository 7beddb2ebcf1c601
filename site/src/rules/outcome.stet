// What became of a row, and the count of each kind.
import json { Json }
import ./person { Place }
import ./problem { Problem }

pub type Outcome = added(Place) | updated(Place) | unchanged(Place) | rejected(Problem)

pub fn Outcome.is_change(self) -> Bool { self is :added(_) | :updated(_) }

// The person whom the row is about, unless it was rejected.
pub fn Outcome.place(self) -> Place? {
  match self {
    :added(place) | :updated(place) | :unchanged(place) => place
    :rejected(_) => none
  }
}

pub spec fn Outcome.changed_place(self) -> Place? {
  if @is_change() { @place() } else { none }
}

pub table Pile | one: Str    | many: Str   | heading: Str {
  added        | "addition"  | "additions" | "New to the directory"
  updated      | "update"    | "updates"   | "People whose details change"
  unchanged    | "unchanged" | "unchanged" | "Already up to date"
  rejected     | "reject"    | "rejects"   | "Waiting for a second chance"
}

pub fn Outcome.pile(self) -> Pile {
  match self {
    :added(_) => :added
    :updated(_) => :updated
    :unchanged(_) => :unchanged
    :rejected(_) => :rejected
  }
}

pub data Tally { added: Size, updated: Size, unchanged: Size, rejected: Size }

pub Tally is Json

pub fn Tally.new(outcomes: [Outcome]) -> Tally {
  claim result.added + result.updated + result.unchanged + result.rejected == outcomes.size

  Tally {
    added: outcomes.count(outcome => outcome is :added(_)),
    updated: outcomes.count(outcome => outcome is :updated(_)),
    unchanged: outcomes.count(outcome => outcome is :unchanged(_)),
    rejected: outcomes.count(outcome => outcome is :rejected(_)),
  }
}

pub fn Tally.count(self, pile: Pile) -> Size {
  match pile {
    :added => @added
    :updated => @updated
    :unchanged => @unchanged
    :rejected => @rejected
  }
}

// The pile to look at first.
pub fn Tally.most_pressing(self) -> Pile {
  [Pile.rejected, Pile.updated, Pile.added].first_where(pile => @count(pile) > 0) else :unchanged
}

// Counts the rows that one try rejects and the other lets through.
pub fn rejected_only_in(one: [Outcome], other: [Outcome]) -> Int {
  var count = 0
  for row, outcome in one {
    if outcome is :rejected(_) and other[row] is not :rejected(_) { count += 1 }
  }

  count
}
