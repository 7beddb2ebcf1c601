// A sheet may write a person's own ID with any leading zeros. Its spelling is the zeros that the
// directory has, or will have.
import ./directory { Directory }
import ./entry { Entry, Values }
import ./ids { digits_have_no_case, is_same_number, number_in }
import ./person { Place }

part proofs/spellings

// Writes each row's ID with the zeros that its person has, or will have, so that from here on the
// rows about one person have one key.
pub fn respell_ids(directory: Directory, entries: [Entry]) -> List<Entry> {
  claim result.size == entries.size
  claim every row, entry in entries { is_respelling_of(result[row], entry) }
  claim first_spellings(entries) returns _
  claim every row, entry in entries {
    result[row] == respelled(entry, directory, first_spellings(entries))
  }

  firsts = first_spellings(entries)
  entries.map(entry => respelled(entry, directory, firsts))
}

fn respelled(entry: Entry, directory: Directory, firsts: Map<Text, Text>) -> Entry {
  proved require has_spelling_for(firsts, entry)
  claim is_respelling_of(result, entry)

  number = number_in(entry.tag) else return entry
  match spelling(directory, entry.tag, firsts[number]) {
    some(id) => Entry { tag: id, values: Values { ..entry.values, id }, problem: entry.problem }
    none => Entry { tag: "", values: entry.values, problem: entry.problem else :ambiguous_id }
  }
}

// It's none if the ID could be any of several lookalikes.
fn spelling(directory: Directory, id: Str, if_new: Str) -> Text? {
  proved require is_same_number(id, if_new)
  claim if result is some(found) { is_same_number(id, found) }

  if directory.find_with_any_zeros(:id, id).is_empty() { return if_new }
  directory.people[try directory.one_meant_by(:id, id)].id
}

// How the sheet first writes each number. A row that has a problem can't add anyone, so it only
// counts if there's no other.
fn first_spellings(entries: [Entry]) -> Map<Text, Text> {
  claim every entry in entries { has_spelling_for(result, entry) }

  var firsts = Map<Text, Text>()
  in_turn = entries.sorted_by(it => it.problem is not none)
  for done, entry in in_turn {
    invariant every number, id in firsts { number_in(id) == number }
    invariant every earlier in in_turn[..done] { has_spelling_for(firsts, earlier) }

    if number_in(entry.tag) is some(number) { _ = firsts.get_or_insert(number, entry.tag) }
  }

  firsts
}

spec fn has_spelling_for(firsts: Map<Text, Text>, entry: Entry) -> Bool {
  if number_in(entry.tag) is some(number) {
    firsts.get(number) is some(id) and number_in(id) == number
  }
}

// Whether all that has changed is the zeros of a row's ID, or that it's rejected for them.
pub spec fn is_respelling_of(now: Entry, was: Entry) -> Bool {
  now == was
    or (now.tag == "" and now.values == was.values and now.problem is not none)
    or (is_same_number(now.tag, was.tag)
      and now.values == Values { ..was.values, id: now.tag }
      and now.problem == was.problem)
}
