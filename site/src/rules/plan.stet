// Works out a whole import, without saving anything.
//
// One row can clear the way for another, by adding its manager or giving up an email. So the rows
// are tried round after round, until a round changes nothing. No row goes in twice, so that takes
// at most one more round than there are rows.
import ./arrivals { has_no_new_rivals, rivals_only_leave }
import ./directory { Directory }
import ./entry { Entry, are_consistent, read_entries }
import ./managers { Managers }
import ./order { order_rows }
import ./outcome { Outcome, Tally }
import ./person { Key, Place }
import ./proofs/account { a_step_keeps_the_account, is_true_account }
import ./proofs/satisfied {
  a_new_round_undoes_nothing, a_repeat_is_satisfied, a_step_undoes_nothing, are_satisfied,
  is_satisfied_if_repeat, stay_satisfied,
}
import ./settings { Settings }
import ./sheet { Sheet }
import ./verdict { has_grounds, judge, satisfies }

// `outcomes` has one for each of the sheet's rows.
pub data Plan { after: Directory, outcomes: List<Outcome> }

pub fn Plan.new(before: Directory, sheet: Sheet, settings: Settings) -> Plan {
  spec asked = read_entries(before, sheet, settings)
  claim read_entries(before, sheet, settings) returns _
  claim result.outcomes.size == sheet.rows.size
  claim is_true_account(result.outcomes, before, result.after, asked, settings.key)
  claim Managers(result.after, asked, settings.key) returns _
  claim result.is_final(asked, settings.key)
  claim if is_settled(before, asked, settings.key) {
    identical(result.after, before) and changes_nothing(result.outcomes)
  }

  claim terminates
  claim never panics
  claim Plan.try_rows.calls.size <= sheet.rows.size + 1

  entries = read_entries(before, sheet, settings)

  // The first round replaces every one of these outcomes.
  var plan = Plan {
    after: before,
    outcomes: List.filled(entries.size, Outcome.rejected(:unknown_manager)),
  }

  loop {
    decreases plan.rows_left()
    invariant Plan.try_rows.calls.size + plan.rows_left() <= entries.size
    invariant is_true_account(plan.outcomes, before, plan.after, entries, settings.key)
    invariant stay_satisfied(plan.outcomes, plan.after, entries, settings.key)
    invariant if is_settled(before, entries, settings.key) {
      identical(plan.after, before) and changes_nothing(plan.outcomes)
    }

    if not plan.try_rows(entries, settings.key, proof_only(before)) { return plan }
  }
}

// Gives a try to each row that hasn't gone in, and returns whether any of them changed the
// directory.
fn Plan.try_rows(edit self, entries: [Entry], key: Key, before: ProofOnly<Directory>) -> Bool {
  proved require are_consistent(entries, key)
  proved require is_true_account(@outcomes, before, @after, entries, key)
    and stay_satisfied(@outcomes, @after, entries, key)
  claim is_true_account(@outcomes, before, @after, entries, key)
  claim stay_satisfied(@outcomes, @after, entries, key)
  claim if result {
    @rows_left() < old @rows_left() and not is_settled(old @after, entries, key)
  }

  claim if not result {
    identical(@after, old @after) and @rows_left() == old @rows_left()
  }

  claim if not result { Managers(@after, entries, key) returns _ }
  claim if not result { @is_final(entries, key) }

  managers = Managers(@after, entries, key)
  order = order_rows(@after, managers, entries, @outcomes)
  var has_changed = false
  for done, row in order {
    invariant is_true_account(@outcomes, before, @after, entries, key)
    invariant are_satisfied(@outcomes, @after, managers, entries)
    invariant @after.people.size >= old @after.people.size
    invariant has_no_new_rivals(old @after, @after, entries, key)
    invariant if has_changed {
      @rows_left() < old @rows_left() and not is_settled(old @after, entries, key)
    }

    // Until some row changes it, each row is judged against the directory that the round began
    // with.
    invariant has_changed or (identical(@after, old @after) and @rows_left() == old @rows_left())
    invariant has_changed or every earlier in order[..done] {
      @outcomes[earlier].is_change()
        or stands(@outcomes[earlier], old @after, managers, earlier, entries[earlier])
    }

    if @outcomes[row].is_change() { continue }
    proof a_repeat_is_satisfied(@outcomes, before, old @after, @after, managers, entries, row)
    @try_row(managers, row, entries, key, before)
    if @outcomes[row].is_change() { has_changed = true }
  }

  proof a_new_round_undoes_nothing(@outcomes, old @after, @after, managers, entries, key)
  prove every row in 0..entries.size {
    order.has(row) and (has_changed or stands(@outcomes[row], @after, managers, row, entries[row]))
  }

  has_changed
}

fn Plan.try_row(
  edit self,
  managers: Managers,
  row: Size,
  entries: [Entry],
  key: Key,
  before: ProofOnly<Directory>,
) {
  proved require are_consistent(entries, key)
    and is_true_account(@outcomes, before, @after, entries, key)
  proved require managers.fit(@after, entries.size)
  proved require managers.key == key and row < entries.size and not @outcomes[row].is_change()
  proved require are_satisfied(@outcomes, @after, managers, entries)
    and is_satisfied_if_repeat(@outcomes, @after, managers, entries[row], row)
  claim @outcomes.size == entries.size
    and @outcomes == (old @outcomes).with_item_at(row, @outcomes[row])
  claim is_true_account(@outcomes, before, @after, entries, key)
  claim are_satisfied(@outcomes, @after, managers, entries)
  claim has_no_new_rivals(old @after, @after, entries, key)
  claim if @outcomes[row].is_change() {
    not has_nothing_to_do(old @after, managers, row, entries[row])
  } else {
    identical(@after, old @after)
      and stands(@outcomes[row], old @after, managers, row, entries[row])
  }

  match judge(@after, managers, row, entries[row], key) {
    :reject(problem) => @outcomes[row] = :rejected(problem)
    :same(place) => @outcomes[row] = :unchanged(place)
    :put(place, person) => {
      @outcomes[row] = if place == @after.people.size { :added(place) } else { :updated(place) }
      @after.put(place, person)
      proof a_step_undoes_nothing(
        old @outcomes,
        @outcomes[row],
        old @after,
        @after,
        managers,
        entries,
        row,
        place,
      )
      proof rivals_only_leave(old @after, @after, entries, key, row, place)
      proof a_step_keeps_the_account(
        old @outcomes,
        before,
        old @after,
        @after,
        entries,
        key,
        row,
        place,
      )
    }
  }
}

// Whether no row has anything left to do.
pub spec fn is_settled(directory: Directory, entries: [Entry], key: Key) -> Bool {
  managers = Managers(directory, entries, key)
  every row in 0..entries.size { has_nothing_to_do(directory, managers, row, entries[row]) }
}

pub spec fn changes_nothing(outcomes: [Outcome]) -> Bool {
  every outcome in outcomes { not outcome.is_change() }
}

// Whether another try would reject the same rows for the same reasons, and find the rest unchanged.
pub spec fn Plan.is_final(self, entries: [Entry], key: Key) -> Bool {
  managers = Managers(@after, entries, key)
  managers.are_for(@after, entries, key)
    and @outcomes.size == entries.size
    and every row in 0..entries.size { stands(@outcomes[row], @after, managers, row, entries[row]) }
}

pub spec fn stands(
  outcome: Outcome,
  directory: Directory,
  managers: Managers,
  row: Size,
  entry: Entry,
) -> Bool {
  outcome.place() == already_in(directory, managers, row, entry)
    and if outcome is :rejected(problem) {
      has_grounds(directory, managers, row, entry, managers.key)
        and judge(directory, managers, row, entry, managers.key) == :reject(problem)
    }
}

pub spec fn has_nothing_to_do(
  directory: Directory,
  managers: Managers,
  row: Size,
  entry: Entry,
) -> Bool {
  already_in(directory, managers, row, entry) is not none
    or has_grounds(directory, managers, row, entry, managers.key)
}

// The place of a row's person, if they're all that it asks for.
pub spec fn already_in(
  directory: Directory,
  managers: Managers,
  row: Size,
  entry: Entry,
) -> Place? {
  place = try directory.find_exact(managers.key, entry.tag)
  if satisfies(directory.people[place], entry, row, managers, directory) { place } else { none }
}

spec fn Plan.rows_left(self) -> Int { @outcomes.count(outcome => not outcome.is_change()) }
