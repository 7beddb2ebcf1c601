// A plan together with what it was made from, which is all that it takes to describe an import.
import fields
import unicode
import ../rules/departure { Departure }
import ../rules/directory { Directory }
import ../rules/missing { is_missing }
import ../rules/outcome { Outcome, Pile, Tally }
import ../rules/person { Field, Place }
import ../rules/plan { Plan }
import ../rules/saved { Saved }
import ../rules/settings { Settings }
import ../rules/sheet { Sheet, tidy }
import ../rules/ticks { Ticks }
import ./leavers { Leaver, LeaverIndex, add_pass, are_true_to, list_leavers }
import ./listing { Listing }
import ./typos { share_a_word }

// The places in `outcomes` are those in `after`, and `departure` leads from them to those in
// `before`.
pub type Preview {
  pub readonly before: Directory,
  pub readonly sheet: Sheet,
  pub readonly settings: Settings,
  pub readonly departure: Departure,
  // Everyone who left in an earlier pass of this sheet, and then those who leave in this one.
  pub readonly all_leavers: List<Leaver>,
  pub readonly after: Directory,
  pub readonly outcomes: List<Outcome>,
}
  claim @departure.is_from(@before)
  claim if @departure.leavers.is_empty() { identical(@departure.staying, @before) }
  claim every place in @departure.leavers { is_missing(@before, @sheet, @settings, place) }
  // So all that's proved of a plan is true of any preview, once its leavers have gone.
  claim if Plan(@departure.staying, @sheet, @settings) returns plan {
    @after.people == plan.after.people and restates(@outcomes, plan.outcomes, @departure)
  }
  claim if @all_leavers.is_empty() and Plan(@before, @sheet, @settings) returns plan {
    @after.people == plan.after.people and @outcomes == plan.outcomes
  }

// Whether a plan's outcomes are only changed to count the moves, and to blame a leaver.
pub spec fn restates(shown: [Outcome], planned: [Outcome], departure: Departure) -> Bool {
  shown.size == planned.size
    and departure.has_an_update_for_each_move(shown)
    and every row, was in planned {
      shown[row] == was
        or departure.is_only_update(was, shown, row)
        or (was == :rejected(:unknown_manager) and shown[row] is :rejected(:manager_leaving(_)))
    }
}

pub data Change { key field: Field, was: Text, now: Text }

// A row that goes through. `note` is anything about it that deserves a second look.
pub data Accepted { row: Size, number: Int, person: Listing, changes: List<Change>, note: Text }

pub Change is fields.Fields
pub Accepted is fields.Fields

pub fn Preview.new(
  take before: Directory,
  take sheet: Sheet,
  take settings: Settings,
  ticks: Ticks = Ticks(),
  gone: List<Leaver> = [],
) -> Preview {
  claim identical(result.before, old before)
  claim result.sheet == old sheet and result.settings == old settings
  claim every place: Place {
    result.departure.leavers.has(place)
      == (ticks.has(old before, place) and is_missing(old before, old sheet, old settings, place))
  }

  claim result.all_leavers.size == gone.size + result.departure.leavers.size

  departure = Departure(before, sheet, settings, ticks)
  var plan = Plan(departure.staying, sheet, settings)
  departure.count_moves_in(edit plan.outcomes)

  var all_leavers = copy gone
  add_pass(edit all_leavers, list_leavers(before, departure))
  blame_leavers(edit plan.outcomes, sheet, settings, all_leavers)

  Plan { after, outcomes } = take plan
  Preview { before, sheet, settings, departure, all_leavers, after, outcomes }
}

// Gives the real cause to each row whose manager wasn't found, but is known among the leavers.
fn blame_leavers(edit outcomes: [Outcome], sheet: Sheet, settings: Settings, leavers: [Leaver]) {
  claim every row, was in old outcomes {
    outcomes[row] == was
      or (was == :rejected(:unknown_manager)
        and outcomes[row] is :rejected(:manager_leaving(_))
        and not leavers.is_empty())
  }

  if leavers.is_empty() or not outcomes.has(:rejected(:unknown_manager)) { return }

  column = settings.column(:manager) else panic("a row has named a manager")
  index = LeaverIndex(leavers)
  for row in 0..outcomes.size {
    if outcomes[row] != :rejected(:unknown_manager) { continue }
    meant = index.find(tidy(sheet.rows[row].cell(column))) else continue
    outcomes[row] = :rejected(:manager_leaving(meant))
  }
}

// Carries out the plan, unless what's saved is no longer the directory that it was made for.
pub fn Preview.apply_to(self, edit saved: Saved) -> Bool {
  claim result == (old saved.people == @before.people)
  claim saved.people == (if result { @after.people } else { old saved.people })

  if saved.people != @before.people { return false }
  saved.people = @after.people
  true
}

// Undoes the plan, unless what's saved is no longer the directory that it left.
pub fn Preview.take_back_from(self, edit saved: Saved) -> Bool {
  claim result == (old saved.people == @after.people)
  claim saved.people == (if result { @before.people } else { old saved.people })

  if saved.people != @after.people { return false }
  saved.people = @before.people
  true
}

pub fn Preview.cell(self, row: Size, field: Field) -> Text {
  @settings.cell(@sheet.rows[row], field)
}

// The cell that a row is matched by.
pub fn Preview.key_of(self, row: Size) -> Text { @cell(row, @settings.key.field) }

pub fn Preview.tally(self) -> Tally { Tally(@outcomes) }

pub fn Preview.leavers(self) -> List<Leaver> {
  claim are_true_to(result, @before, @departure)

  list_leavers(@before, @departure)
}

// Whether more than a quarter of the directory leaves.
pub fn Preview.is_mass_exit(self) -> Bool { @departure.leavers.size * 4 > @before.people.size }

pub fn Preview.is_same_as(self, other: Preview) -> Bool {
  @before.people == other.before.people
    and @sheet == other.sheet
    and @settings == other.settings
    and @departure.leavers == other.departure.leavers
}

// The fields that the import changes, for someone who was listed before it.
pub fn Preview.changes(self, place: Place) -> List<Change> {
  (was, now) = (Listing(@before, @departure.stayers.origins[place]), Listing(@after, place))

  // A manager who's only renamed is still the same manager.
  has_moved = @departure.moves(place) or @is_moved_by_row(place)
  changed = Field.all.filter(field => if field == :manager {
    has_moved
  } else {
    was.cell(field) != now.cell(field)
  })

  changed.map(field => Change { field, was: was.shown(field), now: now.shown(field) })
}

// Whether a row gives someone another manager than they'd have once the leavers have gone.
fn Preview.is_moved_by_row(self, place: Place) -> Bool {
  @departure.staying.people[place].manager != @after.people[place].manager
}

// What becomes of someone who reported to a leaver.
pub fn Preview.move_in_words(self, place: Place) -> Text {
  person = Listing(@after, place)
  (who, manager) = ("{person.name} ({person.handle()})", person.shown(:manager))
  match (@is_moved_by_row(place), manager == "") {
    (false, false) => "{who} moves up to {manager}."
    (false, true) => "{who} is left with no manager."
    (true, false) => "{who} goes to {manager}, as their row says."
    (true, true) => "{who} has no manager, as their row says."
  }
}

// Counts what blank cells erase, which leaves out a manager who has left.
pub fn Preview.erased_count(self) -> Int {
  @outcomes.sum(outcome => if outcome is :updated(place) {
    @changes(place).count(it => it.now == "" and (it.field != :manager or @is_moved_by_row(place)))
  } else {
    0
  })
}

// Whether an update may be putting a stranger in someone's place, as a reused ID or email would.
pub fn Preview.may_be_stranger(self, row: Size) -> Bool {
  :updated(place) = @outcomes[row] else return false
  (was, now) = (@departure.staying.people[place].name, @after.people[place].name)
  was != now and not share_a_word(was, now)
}

pub fn Preview.stranger_count(self) -> Int {
  List.filled_by(@outcomes.size, row => @may_be_stranger(row)).count(it => it)
}

pub fn Preview.accepted(self, pile: Pile) -> List<Accepted> {
  var namesakes = Map<Text, Int>()
  for person in @after.people {
    namesakes.get_or_insert(unicode.name_key(person.name), 0) += 1
  }

  var first_numbers = Map<Place, Int>(), found = List<Accepted>()
  for row, outcome in @outcomes {
    place = outcome.place() else continue
    number = @sheet.rows[row].number
    first_number = first_numbers.get_or_insert(place, number)
    if outcome.pile() != pile { continue }

    person = Listing(@after, place)
    note: Text = if @may_be_stranger(row) {
      "Different person?"
    } else if first_number != number {
      "Repeats row {first_number}"
    } else if pile == :added and namesakes[unicode.name_key(person.name)] > 1 {
      "Shares a name"
    } else {
      ""
    }

    changes = if pile == :updated { @changes(place) } else { List<Change>() }
    found.push(Accepted { row, number, person, changes, note })
  }

  found
}
