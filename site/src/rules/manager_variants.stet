// Rows that repeat each other may write their manager's ID with different leading zeros. Each way
// is a variant, and they all have to mean the same person.
import ./entry { Entry, agree }
import ./ids { number_in }

part proofs/manager_variants

// For each row whose manager cell is only digits, one row for each way in which the rows with its
// key write that number.
pub fn list_manager_variants(entries: [Entry]) -> List<List<Size>> {
  claim are_manager_variants(result, entries)

  var found = Map<(Text, Text), List<Size>>()
  for row, entry in entries {
    invariant every _, rows in found {
      every it in rows { it < row }
    }

    invariant every earlier in entries[..row] {
      if key_and_manager(earlier) is some(both) {
        found.get(both) is some(rows)
          and any it in rows { entries[it].values.manager == earlier.values.manager }
      }
    }

    edit rows = found.get_or_insert(key_and_manager(entry) else continue, [])
    if rows.all(it => entries[it].values.manager != entry.values.manager) { rows.push(row) }
  }

  entries.map(entry => if key_and_manager(entry) is some(both) { copy found[both] } else { [] })
}

fn key_and_manager(entry: Entry) -> (Text, Text)? {
  (entry.tag, try number_in(try entry.values.manager))
}
