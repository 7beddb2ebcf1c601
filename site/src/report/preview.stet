// A plan together with what it was made from, which is all that it takes to describe an import.
import fields
import unicode
import ../rules/directory { Directory }
import ../rules/outcome { Outcome, Pile, Tally }
import ../rules/person { Field, Place }
import ../rules/plan { Plan }
import ../rules/saved { Saved }
import ../rules/settings { Settings }
import ../rules/sheet { Sheet }
import ./listing { Listing }
import ./typos { share_a_word }

pub type Preview {
  pub readonly before: Directory,
  pub readonly sheet: Sheet,
  pub readonly settings: Settings,
  pub readonly after: Directory,
  pub readonly outcomes: List<Outcome>,
}
  // So all that's proved of a plan is true of any preview.
  claim if Plan(@before, @sheet, @settings) returns plan {
    @after.people == plan.after.people and @outcomes == plan.outcomes
  }

pub data Change { key field: Field, was: Text, now: Text }

// A row that goes through. `note` is anything about it that deserves a second look.
pub data Accepted { row: Size, number: Int, person: Listing, changes: List<Change>, note: Text }

pub Change is fields.Fields
pub Accepted is fields.Fields

pub fn Preview.new(take before: Directory, take sheet: Sheet, take settings: Settings) -> Preview {
  claim result.before.people == old before.people
  claim result.sheet == old sheet and result.settings == old settings

  Plan { after, outcomes } = Plan(before, sheet, settings)
  Preview { before, sheet, settings, after, outcomes }
}

// Carries out the plan, unless what's saved is no longer the directory that it was made for.
pub fn Preview.apply_to(self, edit saved: Saved) -> Bool {
  claim result == (old saved.people == @before.people)
  claim saved.people == (if result { @after.people } else { old saved.people })

  if saved.people != @before.people { return false }
  saved.people = @after.people
  true
}

// Undoes the plan, unless what's saved is no longer the directory that it left.
pub fn Preview.take_back_from(self, edit saved: Saved) -> Bool {
  claim result == (old saved.people == @after.people)
  claim saved.people == (if result { @before.people } else { old saved.people })

  if saved.people != @after.people { return false }
  saved.people = @before.people
  true
}

pub fn Preview.tally(self) -> Tally { Tally(@outcomes) }

// The fields that the import changes, for someone who was listed before it.
pub fn Preview.changes(self, place: Place) -> List<Change> {
  (was, now) = (Listing(@before, place), Listing(@after, place))

  // A manager who's only renamed is still the same manager.
  has_moved = @before.people[place].manager != @after.people[place].manager
  changed = Field.all.filter(field => if field == :manager {
    has_moved
  } else {
    was.cell(field) != now.cell(field)
  })

  changed.map(field => Change { field, was: was.shown(field), now: now.shown(field) })
}

pub fn Preview.erased_count(self) -> Int {
  @outcomes.sum(outcome => if outcome is :updated(place) {
    @changes(place).count(it => it.now == "")
  } else {
    0
  })
}

// Whether an update may be putting a stranger in someone's place, as a reused ID or email would.
pub fn Preview.may_be_stranger(self, row: Size) -> Bool {
  :updated(place) = @outcomes[row] else return false
  (was, now) = (@before.people[place].name, @after.people[place].name)
  was != now and not share_a_word(was, now)
}

pub fn Preview.stranger_count(self) -> Int {
  List.filled_by(@outcomes.size, row => @may_be_stranger(row)).count(it => it)
}

pub fn Preview.accepted(self, pile: Pile) -> List<Accepted> {
  var namesakes = Map<Text, Int>()
  for person in @after.people {
    namesakes.get_or_insert(unicode.name_key(person.name), 0) += 1
  }

  var first_numbers = Map<Place, Int>(), found = List<Accepted>()
  for row, outcome in @outcomes {
    place = outcome.place() else continue
    number = @sheet.rows[row].number
    first_number = first_numbers.get_or_insert(place, number)
    if outcome.pile() != pile { continue }

    person = Listing(@after, place)
    note: Text = if @may_be_stranger(row) {
      "Different person?"
    } else if first_number != number {
      "Repeats row {first_number}"
    } else if pile == :added and namesakes[unicode.name_key(person.name)] > 1 {
      "Shares a name"
    } else {
      ""
    }

    changes = if pile == :updated { @changes(place) } else { List<Change>() }
    found.push(Accepted { row, number, person, changes, note })
  }

  found
}
