// Deals with a sheet that writes one ID with different leading zeros.
import ./directory { Directory }
import ./entry { Entry, Values, agree }
import ./ids { digits_have_no_case, is_same_number, number_in }
import ./person { Place }

part proofs/spellings

// Writes each row's ID with the zeros that its person has, or will have, so that from here on the
// rows about one person have one key.
pub fn respell_ids(directory: Directory, entries: [Entry]) -> List<Entry> {
  claim result.size == entries.size
  claim every row, entry in entries { is_respelling_of(result[row], entry) }
  claim first_spellings(entries) returns _
  claim every row, entry in entries {
    result[row] == respelled(entry, directory, first_spellings(entries))
  }

  firsts = first_spellings(entries)
  entries.map(entry => respelled(entry, directory, firsts))
}

fn respelled(entry: Entry, directory: Directory, firsts: Map<Text, Text>) -> Entry {
  proved require has_spelling_for(firsts, entry)
  claim is_respelling_of(result, entry)

  number = number_in(entry.tag) else return entry
  match spelling(directory, entry.tag, firsts[number]) {
    some(id) => Entry { tag: id, values: Values { ..entry.values, id }, problem: entry.problem }
    none => Entry { tag: "", values: entry.values, problem: entry.problem else :ambiguous_id }
  }
}

// It's none if the ID could be any of several lookalikes.
fn spelling(directory: Directory, id: Str, if_new: Str) -> Text? {
  proved require is_same_number(id, if_new)
  claim if result is some(found) { is_same_number(id, found) }

  if directory.find_with_any_zeros(:id, id).is_empty() { return if_new }
  directory.people[try directory.one_meant_by(:id, id)].id
}

// How the sheet first writes each number. A row that has a problem can't add anyone, so it only
// counts if there's no other.
fn first_spellings(entries: [Entry]) -> Map<Text, Text> {
  claim every entry in entries { has_spelling_for(result, entry) }

  var firsts = Map<Text, Text>()
  in_turn = entries.sorted_by(it => it.problem is not none)
  for done, entry in in_turn {
    invariant every number, id in firsts { number_in(id) == number }
    invariant every earlier in in_turn[..done] { has_spelling_for(firsts, earlier) }

    if number_in(entry.tag) is some(number) { _ = firsts.get_or_insert(number, entry.tag) }
  }

  firsts
}

// For each row whose manager cell is only digits, one row for each way in which the rows with its
// key write that number.
pub fn list_manager_spellings(entries: [Entry]) -> List<List<Size>> {
  claim are_manager_spellings(result, entries)

  var found = Map<(Text, Text), List<Size>>()
  for row, entry in entries {
    invariant every _, rows in found {
      every it in rows { it < row }
    }

    invariant every earlier in entries[..row] {
      if key_and_manager(earlier) is some(both) {
        found.get(both) is some(rows)
          and any it in rows { entries[it].values.manager == earlier.values.manager }
      }
    }

    edit rows = found.get_or_insert(key_and_manager(entry) else continue, [])
    if rows.all(it => entries[it].values.manager != entry.values.manager) { rows.push(row) }
  }

  entries.map(entry => if key_and_manager(entry) is some(both) { copy found[both] } else { [] })
}

fn key_and_manager(entry: Entry) -> (Text, Text)? {
  (entry.tag, try number_in(try entry.values.manager))
}

// Whether each row's list has its own spelling, and is the same as that of each row that it
// repeats.
pub spec fn are_manager_spellings(lists: [List<Size>], entries: [Entry]) -> Bool {
  lists.size == entries.size and every row, entry in entries {
    (every it in lists[row] { it < entries.size })
      and (every other, repeat in entries {
        key_and_manager(repeat) != key_and_manager(entry) or lists[other] == lists[row]
      })
      and (key_and_manager(entry) is none
        or any it in lists[row] { entries[it].values.manager == entry.values.manager })
  }
}

spec fn has_spelling_for(firsts: Map<Text, Text>, entry: Entry) -> Bool {
  if number_in(entry.tag) is some(number) {
    firsts.get(number) is some(id) and number_in(id) == number
  }
}

// Whether all that has changed is the zeros of a row's ID, or that it's rejected for them.
pub spec fn is_respelling_of(now: Entry, was: Entry) -> Bool {
  now == was
    or (now.tag == "" and now.values == was.values and now.problem is not none)
    or (is_same_number(now.tag, was.tag)
      and now.values == Values { ..was.values, id: now.tag }
      and now.problem == was.problem)
}
