// Compares imports that have leavers with a slow model of the rules, which knows people by their
// IDs.
import ../report/fixtures { preview_of }
import ../report/preview { Preview }
import ./person { Key }
import ./settings { Blanks }

type Pick = Int where 0 <= it <= 7

// A `manager` of 7 is a blank, and the people from 6 up are new.
data Line { who: Pick, manager: Pick, has_new_title: Bool, is_broken: Bool }
data Member { boss: Pick, is_ticked: Bool }

// Each person reports to an earlier one, or to nobody.
fn firm_of(members: [Member]) -> Directory {
  people = List.filled_by(members.size, who => Person {
    id: "{who}",
    name: "Person {who}",
    email: "p{who}@x.org",
    title: "Cook",
    manager: if members[who].boss % (who + 1) == who {
      none
    } else {
      members[who].boss % (who + 1)
    },
  })

  Directory.restore(people) else panic("they break no rule")
}

fn sheet_of(lines: [Line]) -> Sheet {
  rows = lines.map(line => {
    manager: Text = if line.manager == 7 { "" } else { "{line.manager}" }
    title = if line.is_broken { "#N/A" } else if line.has_new_title { "Chef" } else { "Cook" }
    "\n{line.who},Person {line.who},p{line.who}@x.org,{title},{manager}"
  })

  Sheet.read("ID,Name,Email,Title,Manager{rows.join("")}", true)
}

// Everyone's title and manager, by their ID.
fn chart_of(directory: Directory) -> Map<Text, (Text, Text)> {
  people = directory.people
  Map.of(
    people,
    it => (copy it.id, (copy it.title, it.manager.map(at => copy people[at].id) else "")),
  )
}

test "just the ticked who are in no row leave, and the review shows all that happens to the rest" (
  members: [Member; 6],
  some_lines: List<Line>,
  key: Key,
  blanks: Blanks,
) {
  lines = some_lines[..min(some_lines.size, 4)]
  (before, sheet) = (firm_of(members), sheet_of(lines))
  settings = Settings { ..Settings.guess(sheet), key, blanks, scope: :everyone }
  ticked = List.filled_by(6, who => Size(who)).filter(who => members[who].is_ticked)
  var ticks = Ticks()
  ticks.set(before, ticked, true)
  preview = Preview(before, sheet, settings, ticks: ticks)

  gone = ticked.filter(who => lines.all(line => line.who != who)).map(who => "{who}")
  was = chart_of(before)
  var expected = Map<Text, (Text, Text)>()
  for id, (title, first_manager) in was {
    var manager = copy first_manager
    while gone.has(manager) { manager = was[manager].1 }
    if not gone.has(id) { expected[id] = (copy title, manager) }
  }

  for row, line in lines {
    if preview.outcomes[row] is :rejected(_) { continue }
    cells = sheet.rows[row].cells
    kept = expected.get(cells[0]).map(it => copy it.1) else ""
    manager = if cells[4] == "" and blanks == :leave_alone { kept } else { copy cells[4] }
    expected[cells[0]] = (copy cells[3], manager)
  }

  now = chart_of(preview.after)
  expect now == expected

  // A row that goes through is an update just if it's the first about someone who ends up
  // different.
  for row, line in lines {
    if preview.outcomes[row] is :rejected(_) { continue }
    id = "{line.who}"
    is_first = lines[..row].all(it => it.who != line.who)
    expect (preview.outcomes[row] is :updated(_))
      == (is_first and was.has(id) and was[id] != now[id])
    if preview.outcomes[row] is :updated(place) {
      expect preview.changes(place).any(it => it.field == :manager) == (was[id].1 != now[id].1)
    }
  }

  reports = preview.departure.reports_by_leaver()
  for leaver in 0..6 {
    shown = (reports.get(leaver) else []).map(place => copy preview.after.people[place].id)
    expect shown
      == was.keys().filter(id => was[id].1 == "{leaver}" and gone.has(was[id].1) and now.has(id))
  }

  again = Preview(preview.after, sheet, settings, ticks: ticks)
  expect again.after.people == preview.after.people and not again.outcomes.any(it => it.is_change())

  partial = Preview(before, sheet, Settings { ..settings, scope: :some_staff }, ticks: ticks)
  expect partial.departure.leavers == []
    and partial.outcomes == Preview(before, sheet, settings).outcomes
}

// Person 2 reports to person 1, who reports to person 0.
fn chain() -> Directory {
  firm_of(List.filled_by(3, who => Member { boss: max(0, who - 1), is_ticked: false }))
}

test "a move makes an update of a row, and not of its repeat" {
  preview = preview_of("ID,Title\n2,Cook\n2,Cook", before: chain(), leavers: [1])
  expect preview.outcomes == [:updated(1), :unchanged(1)]
  expect preview.changes(1).map(it => "{it.was} to {it.now}") == ["Person 1 (1) to Person 0 (0)"]
}

test "a manager who leaves with nobody above isn't counted among what blanks erase" {
  expect preview_of("ID,Title\n2,Cook", before: chain(), leavers: [0, 1]).erased_count() == 0
  expect preview_of("ID,Manager\n2,", before: chain(), blanks: :erase, leavers: [1]).erased_count()
    == 1
}
