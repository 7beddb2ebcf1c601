// What's remembered of an import once it has been saved.
import json { Json }
import ../rules/outcome { Outcome, Pile, Tally }
import ../rules/person { Place }
import ./leavers { Leaver, add_pass }

// `added` and `updated` are places in the directory as this import left it.
pub data Receipt {
  tally: Tally,
  added: List<Place>,
  updated: List<Place>,
  rejected_rows: List<Size>,
  leavers: List<Leaver> = [],
}

pub Receipt is Json

pub fn Receipt.new(outcomes: [Outcome], leavers: List<Leaver> = []) -> Receipt {
  Receipt {
    tally: Tally(outcomes),
    added: places_in(outcomes, :added),
    updated: places_in(outcomes, :updated),
    rejected_rows: rejected_rows_in(outcomes),
    leavers,
  }
}

// Whether another try, with these outcomes, would add nothing to this import.
pub fn Receipt.is_final(self, outcomes: [Outcome]) -> Bool {
  // She takes a receipt's rejects away, so they have to be all of the rows that still fail.
  claim if result {
    every row, outcome in outcomes {
      not outcome.is_change() and (outcome is :rejected(_)) == @rejected_rows.has(row)
    }
  }

  not outcomes.any(outcome => outcome.is_change()) and @rejected_rows == rejected_rows_in(outcomes)
}

// Everyone who left in these passes, after those who had left before them.
pub fn leavers_in(receipts: [Receipt], earlier: [Leaver]) -> List<Leaver> {
  var found: List<Leaver> = earlier
  for receipt in receipts { add_pass(edit found, receipt.leavers) }
  found
}

fn rejected_rows_in(outcomes: [Outcome]) -> List<Size> {
  rows: List<Size> = List.filled_by(outcomes.size, row => row)
  rows.filter(row => outcomes[row] is :rejected(_))
}

fn places_in(outcomes: [Outcome], pile: Pile) -> List<Place> {
  outcomes.filter_map(outcome => if outcome.pile() == pile { outcome.place() } else { none })
}
