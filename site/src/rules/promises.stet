// The three rules of SPEC.md, and then what each pile means. They're proved for every directory,
// sheet and choice of settings.
import ./directory { Directory }
import ./entry { read_entries }
import ./outcome { Tally }
import ./plan { Plan }
import ./settings { Settings }
import ./sheet { Sheet }

pub proof fn every_row_is_counted(before: Directory, sheet: Sheet, settings: Settings) {
  claim if Plan(before, sheet, settings) returns plan {
    tally = Tally(plan.outcomes)
    tally.added + tally.updated + tally.unchanged + tally.rejected == sheet.rows.size
  }
}

pub proof fn every_manager_exists(before: Directory, sheet: Sheet, settings: Settings) {
  claim if Plan(before, sheet, settings) returns plan {
    every person in plan.after.people {
      if person.manager is some(manager) { plan.after.people.get(manager) is not none }
    }
  }
}

pub proof fn a_second_import_changes_nothing(before: Directory, sheet: Sheet, settings: Settings) {
  claim if Plan(before, sheet, settings) returns first
      and Plan(first.after, sheet, settings) returns second {
    tally = Tally(second.outcomes)
    identical(second.after, first.after) and tally.added == 0 and tally.updated == 0
  }
}

// Whoever is new or different is the subject of an addition or an update.
pub proof fn a_reject_changes_nothing(before: Directory, sheet: Sheet, settings: Settings) {
  claim if Plan(before, sheet, settings) returns plan {
    plan.after.people.size == before.people.size + Tally(plan.outcomes).added
      and every place, person in plan.after.people {
        match before.people.get(place) {
          none => plan.outcomes.has(:added(place))
          some(was) => (person != was) == plan.outcomes.has(:updated(place))
        }
      }
  }
}

pub proof fn nobody_outside_the_sheet_changes(before: Directory, sheet: Sheet, settings: Settings) {
  claim if Plan(before, sheet, settings) returns plan {
    every place, person in before.people {
      plan.after.people.get(place) == person
        or any entry in read_entries(sheet, settings) { entry.tag == person.tag(settings.key) }
    }
  }
}
