// The order in which a round tries the rows. Any order would keep the rules, but this one lets a
// chain of new managers, or of IDs or emails that are handed on, go in with one round, and a
// reshuffle of the reporting lines with two.
import ./directory { Directory }
import ./entry { Entry }
import ./managers { Managers }
import ./outcome { Outcome }
import ./person { Key, Place }

pub fn order_rows(
  directory: Directory,
  managers: Managers,
  entries: [Entry],
  outcomes: [Outcome],
) -> List<Size> {
  proved require managers.fit(directory, entries.size) and outcomes.size == entries.size
  claim every row in result { row < entries.size }
  claim every row in 0..entries.size { result.has(row) }

  givers = find_givers(directory, entries, managers.key)
  awaited = List.filled_by(entries.size, row => managers.awaited(row) else givers[row])
  levels = find_levels(directory, managers, entries, outcomes)
  waits = List.filled_by(
    entries.size,
    row => (chain_length(awaited, row), chain_length(givers, row), levels[row]),
  )
  rows: List<Size> = List.filled_by(entries.size, row => row)
  rows.sorted_by(row => waits[row])
}

// For each row that wants someone else's ID or email, finds that person's row.
fn find_givers(directory: Directory, entries: [Entry], key: Key) -> List<Size?> {
  claim result.size == entries.size
  claim every giver in result {
    if giver is some(row) { row < result.size }
  }

  var rows_by_place = Map<Place, Size>()
  for row, entry in entries {
    if directory.find_exact(key, entry.tag) is some(place) { rows_by_place[place] = row }
  }

  entries.map(entry => {
    holder = try directory.find_with_any_zeros(key.other(), entry.values.of_key(key.other())).min()
    if directory.find_exact(key, entry.tag) == holder {
      none
    } else {
      copy rows_by_place.get(holder)
    }
  })
}

// For each row that made a loop in the last round, counts the managers above its person once all
// such rows are in. Taken from the top down, none of them makes a loop on the way.
fn find_levels(
  directory: Directory,
  managers: Managers,
  entries: [Entry],
  outcomes: [Outcome],
) -> List<Size> {
  proved require managers.fit(directory, entries.size) and outcomes.size == entries.size
  claim result.size == entries.size

  movers = List.filled_by(entries.size, row => if outcomes[row] == :rejected(:manager_loop) {
    directory.find_exact(managers.key, entries[row].tag)
  } else {
    none
  })

  var bosses = directory.people.map(person => person.manager)
  for row, mover in movers {
    invariant every boss in bosses {
      if boss is some(place) { place < bosses.size }
    }

    if mover is some(place) { bosses[place] = managers.listed(row, directory, none) }
  }

  movers.map(mover => mover.map(place => chain_length(bosses, place)) else 0)
}

fn chain_length(links: [Size?], start: Size) -> Size {
  var at = start
  for steps in 0..links.size { at = links[at] else return steps }
  links.size
}
