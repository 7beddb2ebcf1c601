// Imports generated sheets, whose few values often collide, and checks from their text that the
// outcomes tell the truth about what happened to the directory.
import ../helpers { small_firm }
import ../outcome { Outcome }
import ../person { Key, Person }
import ../settings { Blanks }

type Pick = Int where 0 <= it <= 7
type Handle = id(Pick) | name(Pick) | first_name(Pick) | email(Pick)
type Half = both | first | last

// `details` pick a job title, a department, a location and a start date.
data Line {
  id: Pick,
  name: Pick,
  email: Pick,
  manager: Handle,
  half: Half = :both,
  details: [Pick; 4] = [7; 4],
}

const ids: List<Text> = ["5", "2", "6", "3", "1", "4", "7", ""]
const names: List<Text> = ["Zed", "Bo Diaz", "Yan", "Sam Lee", "Ada Byron", "Ada King", "Xi", ""]

const emails: List<Text> = [
  "z@x.org", "bo@x.org", "y@x.org", "sam@x.org", "ada@x.org", "lee@x.org", "bad", "",
]

const words: List<Text> = ["Cook", "Head", "Chef", "Leeds", "", "", "", ""]

// Each date as it's typed, and as it's saved.
const days: List<(Text, Text)> = [
  ("", ""), ("3 May 2020", "2020-05-03"), ("2020-05-03", "2020-05-03"), ("25/12/99", "1999-12-25"),
  ("", ""), ("", ""), ("soon", "never"), ("", ""),
]

fn Line.text(self, is_name_split: Bool) -> Text {
  manager = match @manager {
    :id(pick) => ids[pick]
    :name(pick) => names[pick]
    :first_name(pick) => "{names[pick].cut(' ').0}"
    :email(pick) => emails[pick]
  }

  (first, last) = names[@name].cut(' ')
  name: Text = match @half {
    _ if not is_name_split => names[@name]
    :both => "{first},{last else ""}"
    :first => "{first},"
    :last => ",{last else first}"
  }

  details = @details[..3].map(pick => words[pick]).join(",")
  "{ids[@id]},{emails[@email]},{details},{days[@details[3]].0},{manager},{name}"
}

fn sheet_of(lines: [Line], is_name_split: Bool = false) -> Sheet {
  name = if is_name_split { "First name,Last name" } else { "Name" }
  rows = lines.map(line => line.text(is_name_split)).join("\n")
  Sheet.read("ID,Email,Title,Team,Office,Started,Manager,{name}\n{rows}", true)
}

fn plain_fields(it: Person) -> List<Text> {
  [it.id, it.email, it.title, it.department, it.location, it.start_date]
}

// Whether a person is as their row asked, given how they were before.
fn obeys(cells: [Text], was: Person, now: Person, after: Directory, blanks: Blanks) -> Bool {
  for column, earlier in plain_fields(was) {
    cell = days.first_where(day => day.0 == cells[column]).map(day => day.1) else cells[column]
    wanted = if cell == "" and blanks == :leave_alone { earlier } else { cell }
    if plain_fields(now)[column] != wanted { return false }
  }

  if not has_name(cells[7..], was.name, now.name, blanks) { return false }
  if cells[6] == "" {
    return now.manager == (if blanks == :erase { none } else { was.manager })
  }

  // Whoever has the name now comes before anyone who used to.
  manager = after.people[now.manager else return false]
  holders = after.people.filter(it => [it.id, it.name, it.email].has(cells[6]))
  if holders.is_empty() { manager.formerly.has(cells[6]) } else { holders == [manager] }
}

fn has_name(cells: [Text], was: Str, now: Str, blanks: Blanks) -> Bool {
  typed = cells.join(" ")
  if was == "" or blanks == :erase or not cells.has("") { return now != "" and now == typed.trim() }
  is_part = if cells[0] == "" { " {now}".ends_with(typed) } else { "{now} ".starts_with(typed) }
  now == was and (typed.is_blank() or is_part)
}

fn check_import(before: Directory, sheet: Sheet, settings: Settings) -> Directory {
  plan = Plan(before, sheet, settings)
  (people, outcomes) = (plan.after.people, plan.outcomes)
  expect people.size == before.people.size + Tally(outcomes).added
  for place, person in before.people {
    expect outcomes.count(it => it == :updated(place))
      == (if people[place] == person { 0 } else { 1 })
  }

  for row, outcome in outcomes {
    match outcome {
      :added(place) | :updated(place) | :unchanged(place) => {
        was = before.people.get(place) else Person {}
        expect obeys(sheet.rows[row].cells, was, people[place], plan.after, settings.blanks)
      }
      :rejected(:manager_rejected(other)) => expect outcomes[other] is :rejected(_)
      :rejected(_) => {}
    }
  }

  again = Plan(plan.after, sheet, settings)
  expect again.after.people == people
  for row, outcome in outcomes {
    expected: Outcome = if outcome.place() is some(place) { :unchanged(place) } else { outcome }
    expect again.outcomes[row] == expected
  }

  // The page saves only the people, and builds the directory from them again.
  restored = Directory.restore(people) else panic("an imported directory keeps the rules")
  expect restored.people == people and Plan(restored, sheet, settings).outcomes == again.outcomes
  restored
}

test "each of a series of imports does just what its outcomes say" (
  lines: List<Line>,
  key: Key,
  blanks: Blanks,
  is_name_split: Bool,
) {
  var directory = small_firm()
  for batch in lines.chunks(5) {
    sheet = sheet_of(batch, is_name_split: is_name_split)
    directory = check_import(directory, sheet, Settings { ..Settings.guess(sheet), key, blanks })
  }
}

test "any reshuffle that ends as a tree goes in whole, in any order" (seats: [(u8, u8, u8); 7]) {
  // Each person's manager is someone earlier in a ranking, so there's no loop.
  ranking = [0, 1, 2, 3, 4, 5, 6].sorted_by(who => seats[who].0)
  var lines = List<Line>()
  for rank, who in ranking {
    manager = if rank == 0 { 7 } else { ranking[Int(seats[who].1) % rank] }
    lines.push(Line { id: who, name: who, email: 7, manager: :id(manager) })
  }

  sheet = sheet_of(lines.sorted_by(line => seats[line.id].2))
  plan = Plan(small_firm(), sheet, Settings { ..Settings.guess(sheet), blanks: :erase })
  expect Tally(plan.outcomes) == Tally { added: 3, updated: 4, unchanged: 0, rejected: 0 }
}

test "an ID or an email that its holder is keeping always finds them, whatever other rows say" (
  lines: List<Line>,
  key: Key,
  blanks: Blanks,
  is_by_id: Bool,
) {
  // None of these is Bo's own row, or has the report's ID or email.
  others = lines.filter(
    line => (if key == :id { line.id } else { line.email }) != 1
      and line.id != 0
      and line.email != 0
  )
  report = Line { id: 0, name: 0, email: 0, manager: if is_by_id { :id(1) } else { :email(1) } }

  sheet = sheet_of([report] + others)
  plan = Plan(small_firm(), sheet, Settings { ..Settings.guess(sheet), key, blanks })
  expect plan.outcomes[0] is :added(place) and plan.after.people[place].manager == 1
}

// Puts up to two zeros before each ID and each manager's ID, as `counts` says in turn.
fn with_zeros(sheet: Sheet, counts: [u8; 10]) -> Sheet {
  var padded = copy sheet
  for at in 0..padded.rows.size {
    for turn, column in [0, 6] {
      edit cell = padded.rows[at].cells[column]
      if cell.to_int() is not none { cell = "0".repeat(counts[at * 2 + turn] % 3) + cell }
    }
  }

  padded
}

fn unpadded(people: [Person]) -> List<Person> {
  people.map(it => Person {
    ..it,
    id: it.id.replace("0", ""),
    formerly: Set.of(it.formerly.map(handle => handle.replace("0", ""))).keys(),
  })
}

test "a series of imports goes the same way, whatever zeros its IDs are given" (
  batches: List<([Line; 5], [u8; 10], Key)>,
  blanks: Blanks,
) {
  var plain = small_firm()
  var padded = Directory.restore(plain.people.map(it => Person { ..it, id: "0{it.id}" }))
    else panic("they break no rule")

  for (lines, counts, key) in batches {
    sheet = sheet_of(lines)
    settings = Settings { ..Settings.guess(sheet), key, blanks }
    expected = Plan(plain, sheet, settings)
    plan = Plan(padded, with_zeros(sheet, counts), settings)
    expect plan.outcomes == expected.outcomes
      and unpadded(plan.after.people) == expected.after.people
    for place, was in padded.people {
      now = plan.after.people[place]
      expect now.id == was.id or now.id.to_int() != was.id.to_int()
    }

    plain = expected.after
    padded = plan.after
  }
}
