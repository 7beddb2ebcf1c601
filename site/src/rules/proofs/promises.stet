// The three rules of SPEC.md, and then what each pile means. They're proved for every directory,
// sheet and choice of settings.
import ../directory { Directory }
import ../entry { are_consistent, read_entries, rows_read_the_same_afterward }
import ../managers { Managers }
import ../outcome { Tally }
import ../person { Person, Place }
import ../plan { Plan, already_in, stands }
import ../settings { Settings }
import ../sheet { Sheet }
import ../verdict { has_grounds, satisfies }
import ./account { an_accepted_row_is_obeyed, is_true_account }
import ./asked { has_details_of, has_manager_of, wish }
import ./satisfied { a_satisfied_row_has_its_manager }

pub proof fn every_row_is_counted(before: Directory, sheet: Sheet, settings: Settings) {
  claim if Plan(before, sheet, settings) returns plan {
    tally = Tally(plan.outcomes)
    tally.added + tally.updated + tally.unchanged + tally.rejected == sheet.rows.size
  }
}

pub proof fn every_manager_exists(before: Directory, sheet: Sheet, settings: Settings) {
  claim if Plan(before, sheet, settings) returns plan {
    every person in plan.after.people {
      if person.manager is some(manager) { plan.after.people.get(manager) is not none }
    }
  }
}

pub proof fn a_second_import_changes_nothing(before: Directory, sheet: Sheet, settings: Settings) {
  claim if Plan(before, sheet, settings) returns first
      and Plan(first.after, sheet, settings) returns second {
    tally = Tally(second.outcomes)
    identical(second.after, first.after) and tally.added == 0 and tally.updated == 0
  }

  if Plan(before, sheet, settings) returns first {
    rows_read_the_same_afterward(first.outcomes, before, first.after, sheet, settings)
  }
}

// So a row that went in never shows as a reject on the next try.
pub proof fn a_second_try_rejects_the_same_rows(
  before: Directory,
  sheet: Sheet,
  settings: Settings,
  row: Size,
) {
  require row < sheet.rows.size
  claim if Plan(before, sheet, settings) returns first
      and Plan(first.after, sheet, settings) returns second {
    match first.outcomes[row].place() {
      some(place) => second.outcomes[row] == :unchanged(place)
      none => second.outcomes[row] == first.outcomes[row]
    }
  }

  if Plan(before, sheet, settings) returns first
      and Plan(first.after, sheet, settings) returns second {
    rows_read_the_same_afterward(first.outcomes, before, first.after, sheet, settings)
    entries = read_entries(before, sheet, settings)
    managers = Managers(first.after, entries, settings.key)
    prove identical(second.after, first.after) and not second.outcomes[row].is_change()
    prove stands(second.outcomes[row], first.after, managers, row, entries[row])
  }
}

// Whoever is new or different is the subject of an addition or an update.
pub proof fn a_reject_changes_nothing(before: Directory, sheet: Sheet, settings: Settings) {
  claim if Plan(before, sheet, settings) returns plan {
    plan.after.people.size == before.people.size + Tally(plan.outcomes).added
      and every place, person in plan.after.people {
        match before.people.get(place) {
          none => plan.outcomes.has(:added(place))
          some(was) => (person != was) == plan.outcomes.has(:updated(place))
        }
      }
  }
}

// This is what rules out an importer that rejects good rows. The grounds hold once all the other
// rows are in, so no row is rejected for having been tried too early.
pub proof fn a_reject_has_grounds(before: Directory, sheet: Sheet, settings: Settings, row: Size) {
  require row < sheet.rows.size
  claim if Plan(before, sheet, settings) returns plan and plan.outcomes[row] is :rejected(_) {
    entries = read_entries(before, sheet, settings)
    managers = Managers(plan.after, entries, settings.key)
    has_grounds(plan.after, managers, row, entries[row], settings.key)
  }
}

pub proof fn nobody_outside_the_sheet_changes(before: Directory, sheet: Sheet, settings: Settings) {
  claim if Plan(before, sheet, settings) returns plan {
    every place, person in before.people {
      plan.after.people.get(place) == person or any entry in read_entries(before, sheet, settings) {
        entry.tag == person.tag(settings.key)
      }
    }
  }
}

// That goes for an addition, an update and an unchanged row. asked.stet says what a row asks.
pub proof fn each_person_ends_as_their_row_asked(
  before: Directory,
  sheet: Sheet,
  settings: Settings,
  plan: Plan,
  row: Size,
  place: Place,
) {
  require Plan(before, sheet, settings) returns _ and identical(plan, Plan(before, sheet, settings))
  require row < sheet.rows.size and plan.outcomes[row].place() == place

  spec was = before.people.get(place) else Person {}
  spec now = plan.after.people[place]
  claim now.name != "" and has_details_of(sheet.rows[row], settings, was, now)
  claim has_manager_of(sheet.rows[row], settings, was, now, plan.after.people)

  // The row is satisfied at the end, and only it or a repeat of it has changed this person.
  entries = read_entries(before, sheet, settings)
  managers = Managers(plan.after, entries, settings.key)
  prove is_true_account(plan.outcomes, before, plan.after, entries, settings.key)
  prove are_consistent(entries, settings.key)
  prove entries[row].values.are_true_to(sheet.rows[row], settings)
  prove already_in(plan.after, managers, row, entries[row]) == place
  prove satisfies(now, entries[row], row, managers, plan.after)
  prove entries[row].problem is none
    and plan.after.find_exact(settings.key, entries[row].tag) == place
  prove entries[row].values.turn(now, now)
  prove entries[row].values.allow_name(now.name)
  an_accepted_row_is_obeyed(
    plan.outcomes,
    before,
    plan.after,
    entries,
    sheet.rows[row],
    settings,
    row,
    place,
  )
  prove managers.are_for(plan.after, entries, managers.key)
  prove entries[row].values.manager == wish(sheet.rows[row], settings, :manager)
  prove entries[row].values.manager is not none or now.manager == was.manager
  a_satisfied_row_has_its_manager(
    plan.after,
    managers,
    entries,
    sheet.rows[row],
    settings,
    row,
    was,
    now,
  )
}
