// What the proofs need to know about the variants of a manager's ID. None of it runs.
part of manager_variants

// Whether each row's list has its own variant, and is the same as that of each row that it
// repeats.
pub spec fn are_manager_variants(lists: [List<Size>], entries: [Entry]) -> Bool {
  lists.size == entries.size and every row, entry in entries {
    (every it in lists[row] { it < entries.size })
      and (every other, repeat in entries {
        key_and_manager(repeat) != key_and_manager(entry) or lists[other] == lists[row]
      })
      and (key_and_manager(entry) is none
        or any it in lists[row] { entries[it].values.manager == entry.values.manager })
  }
}

pub proof fn a_repeat_has_the_same_variants(
  lists: [List<Size>],
  entries: [Entry],
  row: Size,
  other: Size,
) {
  require are_manager_variants(lists, entries) and row < entries.size and other < entries.size
  require entries[other].tag == entries[row].tag and agree(entries[row], entries[other])
  claim lists[other] == lists[row]
  claim entries[other].values.manager == entries[row].values.manager
    or any it in lists[row] { entries[it].values.manager == entries[other].values.manager }
}
