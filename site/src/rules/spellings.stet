// Writes each row's ID with the zeros that its person has, or will have, so that from here on rows
// about one person have one key.
import ./directory { Directory }
import ./entry { Entry, Values }
import ./ids { number_in }

pub fn respell_ids(directory: Directory, entries: [Entry]) -> List<Entry> {
  firsts = first_spellings(entries)
  entries.map(entry => {
    number = number_in(entry.tag) else return copy entry
    match spelling(directory, entry.tag, firsts[number]) {
      some(id) => Entry { tag: id, values: Values { ..entry.values, id }, problem: entry.problem }
      none => Entry { tag: "", values: entry.values, problem: entry.problem else :ambiguous_id }
    }
  })
}

// It's none if the ID could be any of several lookalikes.
fn spelling(directory: Directory, id: Str, if_new: Str) -> Text? {
  if directory.holders(:id, id).is_empty() { return if_new }
  directory.people[try directory.recognize(:id, id)].id
}

// How the sheet first writes each number. A row that has a problem can't add anyone, so it only
// counts if there's no other.
fn first_spellings(entries: [Entry]) -> Map<Text, Text> {
  var firsts = Map<Text, Text>()
  for entry in entries.sorted_by(it => it.problem is not none) {
    if number_in(entry.tag) is some(number) { _ = firsts.get_or_insert(number, entry.tag) }
  }

  firsts
}
