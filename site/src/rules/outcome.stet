// What became of a row, and the count of each kind.
import json { Json }
import ./person { Place }
import ./problem { Problem }

pub type Outcome = added(Place) | updated(Place) | unchanged(Place) | rejected(Problem)

pub fn Outcome.is_change(self) -> Bool { self is :added(_) | :updated(_) }

pub data Tally { added: Size, updated: Size, unchanged: Size, rejected: Size }

pub Tally is Json

pub fn Tally.new(outcomes: [Outcome]) -> Tally {
  claim result.added + result.updated + result.unchanged + result.rejected == outcomes.size

  Tally {
    added: outcomes.count(outcome => outcome is :added(_)),
    updated: outcomes.count(outcome => outcome is :updated(_)),
    unchanged: outcomes.count(outcome => outcome is :unchanged(_)),
    rejected: outcomes.count(outcome => outcome is :rejected(_)),
  }
}
