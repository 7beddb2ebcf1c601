// Imports generated sheets, whose few values often collide, and checks that the outcomes tell the
// truth about what happened to the directory. The proofs don't cover that.
import ./helpers { small_firm }
import ./person { Key, Person }
import ./settings { Blanks }

type Pick = Int where 0 <= it <= 7
type Handle = id(Pick) | name(Pick) | email(Pick)
data Line { id: Pick, name: Pick, email: Pick, manager: Handle }

const ids: List<Text> = ["5", "2", "6", "3", "1", "4", "7", ""]
const names: List<Text> = ["Zed", "Bo Diaz", "Yan", "Sam Lee", "Ada Byron", "Ada King", "Xi", ""]

const emails: List<Text> = [
  "z@x.org", "bo@x.org", "y@x.org", "sam@x.org", "ada@x.org", "lee@x.org", "bad", "",
]

fn Line.cells(self) -> List<Text> {
  manager = match @manager {
    :id(pick) => ids[pick]
    :name(pick) => names[pick]
    :email(pick) => emails[pick]
  }

  [ids[@id], names[@name], emails[@email], manager]
}

fn sheet_of(lines: [Line]) -> Sheet {
  Sheet.read("ID,Name,Email,Manager\n" + lines.map(line => line.cells().join(",")).join("\n"), true)
}

// Whether a person is as their row asked, given how they were before.
fn obeys(cells: [Text], was: Person, now: Person, after: Directory, blanks: Blanks) -> Bool {
  for column, (earlier, later) in [(was.id, now.id), (was.name, now.name), (was.email, now.email)] {
    wanted = if cells[column] == "" and blanks == :leave_alone { earlier } else { cells[column] }
    if later != wanted { return false }
  }

  if cells[3] == "" {
    return now.manager == (if blanks == :erase { none } else { was.manager })
  }

  manager = after.people[now.manager else return false]
  [manager.id, manager.name, manager.email].has(cells[3]) or manager.formerly.has(cells[3])
}

fn check_import(before: Directory, sheet: Sheet, settings: Settings) -> Directory {
  plan = Plan(before, sheet, settings)
  (people, outcomes) = (plan.after.people, plan.outcomes)
  expect people.size == before.people.size + Tally(outcomes).added
  for place, person in before.people {
    expect outcomes.count(it => it == :updated(place))
      == (if people[place] == person { 0 } else { 1 })
  }

  for row, outcome in outcomes {
    match outcome {
      :added(place) | :updated(place) | :unchanged(place) => {
        was = before.people.get(place) else Person {}
        expect obeys(sheet.rows[row].cells, was, people[place], plan.after, settings.blanks)
      }
      :rejected(:manager_rejected(other)) => expect outcomes[other] is :rejected(_)
      :rejected(_) => {}
    }
  }

  again = Plan(plan.after, sheet, settings)
  expect again.after.people == people
  for row, outcome in outcomes {
    if outcome is :rejected(_) { expect again.outcomes[row] == outcome }
  }

  // The page saves only the people, and builds the directory from them again.
  restored = Directory.restore(people) else panic("an imported directory keeps the rules")
  expect restored.people == people and Plan(restored, sheet, settings).outcomes == again.outcomes
  restored
}

test "each of a series of imports does just what its outcomes say" (
  lines: List<Line>,
  key: Key,
  blanks: Blanks,
) {
  var directory = small_firm()
  for batch in lines.chunks(5) {
    sheet = sheet_of(batch)
    directory = check_import(directory, sheet, Settings { ..Settings.guess(sheet), key, blanks })
  }
}

test "any reshuffle that ends as a tree goes in whole, in any order" (seats: [(u8, u8, u8); 7]) {
  // Each person's manager is someone earlier in a ranking, so there's no loop.
  ranking = [0, 1, 2, 3, 4, 5, 6].sorted_by(who => seats[who].0)
  var lines = List<Line>()
  for rank, who in ranking {
    manager = if rank == 0 { 7 } else { ranking[Int(seats[who].1) % rank] }
    lines.push(Line { id: who, name: who, email: 7, manager: :id(manager) })
  }

  sheet = sheet_of(lines.sorted_by(line => seats[line.id].2))
  plan = Plan(small_firm(), sheet, Settings { ..Settings.guess(sheet), blanks: :erase })
  expect Tally(plan.outcomes) == Tally { added: 3, updated: 4, unchanged: 0, rejected: 0 }
}
