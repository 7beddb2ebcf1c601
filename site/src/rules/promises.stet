// The three rules of SPEC.md, proved for every directory, sheet and choice of settings.
import ./directory { Directory }
import ./outcome { Tally }
import ./plan { Plan }
import ./settings { Settings }
import ./sheet { Sheet }

pub proof fn every_row_is_counted(before: Directory, sheet: Sheet, settings: Settings) {
  claim if Plan(before, sheet, settings) returns plan {
    tally = Tally(plan.outcomes)
    tally.added + tally.updated + tally.unchanged + tally.rejected == sheet.rows.size
  }
}

pub proof fn every_manager_exists(before: Directory, sheet: Sheet, settings: Settings) {
  claim if Plan(before, sheet, settings) returns plan {
    every person in plan.after.people {
      if person.manager is some(manager) { plan.after.people.get(manager) is not none }
    }
  }
}

pub proof fn a_second_import_changes_nothing(before: Directory, sheet: Sheet, settings: Settings) {
  claim if Plan(before, sheet, settings) returns first
      and Plan(first.after, sheet, settings) returns second {
    tally = Tally(second.outcomes)
    identical(second.after, first.after) and tally.added == 0 and tally.updated == 0
  }
}
