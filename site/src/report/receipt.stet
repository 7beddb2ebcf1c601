// What's remembered of an import once it has been saved.
import json { Json }
import ../rules/outcome { Outcome, Pile, Tally }
import ../rules/person { Place }

pub data Receipt { tally: Tally, added: List<Place>, updated: List<Place> }

pub Receipt is Json

pub fn Receipt.new(outcomes: [Outcome]) -> Receipt {
  Receipt {
    tally: Tally(outcomes),
    added: places_in(outcomes, :added),
    updated: places_in(outcomes, :updated),
  }
}

// How the same rows are counted when they're tried again.
pub fn Receipt.second_time(self) -> Tally {
  unchanged = @tally.added + @tally.updated + @tally.unchanged
  Tally { added: 0, updated: 0, unchanged, rejected: @tally.rejected }
}

fn places_in(outcomes: [Outcome], pile: Pile) -> List<Place> {
  outcomes.filter_map(outcome => if outcome.pile() == pile { outcome.place() } else { none })
}
