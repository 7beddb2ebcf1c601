// What must hold when people leave. It's proved for every directory, sheet, choice of settings and
// set of ticks, of the very preview that the page shows and saves.
import ../../rules/directory { Directory }
import ../../rules/entry { read_entries }
import ../../rules/managers { Managers }
import ../../rules/missing { has_key_of }
import ../../rules/outcome { Tally }
import ../../rules/person { Person, Place }
import ../../rules/plan { Plan, changes_nothing }
import ../../rules/saved { a_second_import_changes_nothing_after_a_reload }
import ../../rules/settings { Settings }
import ../../rules/sheet { Sheet }
import ../../rules/ticks { Ticks }
import ../leavers { Leaver }
import ../preview { Preview }

pub proof fn just_the_ticked_who_are_in_no_row_leave(
  before: Directory,
  sheet: Sheet,
  settings: Settings,
  ticks: Ticks,
  gone: List<Leaver>,
  origin: Place,
) {
  require origin < before.people.size
  claim if Preview(before, sheet, settings, ticks: ticks, gone: gone) returns preview {
    is_in_a_row = any row in sheet.rows { has_key_of(row, settings, before, before.people[origin]) }
    (preview.departure.stayers.places[origin] is none)
      == (settings.scope == :everyone and ticks.has(before, origin) and not is_in_a_row)
  }
}

// Afterward there are just those who stay, each with their own key, and those whom a row adds.
pub proof fn nobody_else_comes_or_goes(preview: Preview) {
  require is_planned(preview)

  spec (origins, key) = (preview.departure.stayers.origins, preview.settings.key)
  claim preview.after.people.size == origins.size + preview.tally().added
  claim every place, origin in origins {
    preview.after.people[place].tag(key) == preview.before.people[origin].tag(key)
  }
}

pub proof fn every_row_is_still_counted(preview: Preview) {
  require is_planned(preview)

  spec tally = Tally(preview.outcomes)
  claim tally.added + tally.updated + tally.unchanged + tally.rejected == preview.sheet.rows.size
}

// Unless a row updates them, all that happens to someone is that they move up past any leavers.
pub proof fn reports_move_up(preview: Preview, place: Place) {
  require is_planned(preview) and place < preview.departure.stayers.origins.size
  require not preview.outcomes.has(:updated(place))

  spec origin = preview.departure.stayers.origins[place]
  claim preview.after.people[place] == Person {
    ..preview.before.people[origin],
    manager: preview.before.stayer_above(origin, preview.departure.stayers),
  }
}

// Everyone has the manager that they had, or is among the updates, or is listed under a leaver.
pub proof fn no_manager_changes_unseen(preview: Preview, place: Place) {
  require is_planned(preview) and place < preview.departure.stayers.origins.size

  spec departure = preview.departure
  spec was = preview.before.people[departure.stayers.origins[place]].manager
  spec now = preview.after.people[place].manager
  claim if departure.reports_by_leaver() returns reports {
    preview.outcomes.has(:updated(place))
      or (was is none and now is none)
      or (was is some(boss) and now is not none and now == departure.stayers.places[boss])
      or (was is some(boss)
        and departure.leavers.has(boss)
        and reports.get(boss) is some(listed)
        and listed.has(place))
  }

  if not preview.outcomes.has(:updated(place)) { reports_move_up(preview, place) }
}

pub proof fn with_nobody_ticked_it_is_the_plain_plan(
  before: Directory,
  sheet: Sheet,
  settings: Settings,
) {
  claim if Preview(before, sheet, settings) returns preview
      and Plan(before, sheet, settings) returns plan {
    preview.after.people == plan.after.people and preview.outcomes == plan.outcomes
  }
}

// The second starts from the people that the first saved.
pub proof fn importing_again_changes_nothing(first: Preview, second: Preview) {
  require is_planned(first) and is_planned(second)
  require second.before.people == first.after.people and second.departure.leavers.is_empty()
  require second.sheet == first.sheet and second.settings == first.settings

  spec (sheet, settings, restored) = (first.sheet, first.settings, second.departure.staying)
  claim if Managers(restored, read_entries(restored, sheet, settings), settings.key) returns _ {
    second.after.people == first.after.people and changes_nothing(second.outcomes)
  }

  a_second_import_changes_nothing_after_a_reload(first.departure.staying, restored, sheet, settings)
  prove every place: Place { not second.departure.moves(place) }
}

// Making a preview runs this plan, so supposing that it returns leaves nothing out.
spec fn is_planned(preview: Preview) -> Bool {
  Plan(preview.departure.staying, preview.sheet, preview.settings) returns _
}
