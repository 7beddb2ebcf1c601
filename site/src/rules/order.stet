// The order in which a round tries the rows. Any order would keep the rules, but this one lets a
// chain of new managers, or of IDs or emails that are handed on, go in with one round.
import ./directory { Directory }
import ./entry { Entry }
import ./managers { Managers }
import ./person { Key, Place }

pub fn order_rows(directory: Directory, managers: Managers, entries: [Entry]) -> List<Size> {
  claim every row in result { row < entries.size }
  claim every row in 0..entries.size { result.has(row) }

  givers = find_givers(directory, entries, managers.key)
  waits = List.filled_by(entries.size, row => (managers.depth(row), chain_length(givers, row)))
  rows: List<Size> = List.filled_by(entries.size, row => row)
  rows.sorted_by(row => waits[row])
}

// For each row that wants someone else's ID or email, finds that person's row.
fn find_givers(directory: Directory, entries: [Entry], key: Key) -> List<Size?> {
  claim result.size == entries.size
  claim every giver in result {
    if giver is some(row) { row < result.size }
  }

  var rows_by_place = Map<Place, Size>()
  for row, entry in entries {
    if directory.find(key, entry.tag) is some(place) { rows_by_place[place] = row }
  }

  entries.map(entry => {
    holder = try directory.find(key.other(), entry.values.of_key(key.other()).lower_ascii())
    if directory.find(key, entry.tag) == holder { none } else { copy rows_by_place.get(holder) }
  })
}

fn chain_length(givers: [Size?], start: Size) -> Size {
  var row = start
  for steps in 0..givers.size { row = givers[row] else return steps }
  givers.size
}
