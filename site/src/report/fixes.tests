import ../rules/directory { Directory }
import ../rules/helpers { firm_with_lookalikes, padded_firm, small_firm }
import ../rules/person { Key }
import ../rules/repairs { Repairs }
import ../rules/settings { Blanks, Settings }
import ../rules/sheet { Sheet }
import ./causes { group_rejects }
import ./fixtures { card, preview_of }
import ./reasons { columns_at_fault, reason }

const cells: List<Text> = [
  "",
  "2",
  "9",
  "Sam Lee",
  "Bo Dias",
  " Zed",
  "bo@x.org",
  "z at x.org",
  "#N/A",
  "1/2/20",
  `"`,
]

type Pick = Int where 0 <= it <= 10

test "any reject has a group, a reason, and either a cell to edit or a row to wait on" (
  lines: List<([Pick; 5], Pick?)>,
  key: Key,
  blanks: Blanks,
) {
  var text = "ID,Name,Email,Started,Manager"
  for (picks, extra) in lines {
    text.add("\n" + picks.map(pick => cells[pick]).join(","))
    if extra is some(pick) and pick > 6 { text.add(",{cells[pick]}") }
  }

  preview = preview_of(text, key: key, blanks: blanks)
  rejects = group_rejects(preview.outcomes).flat_map(group => copy group.rejects)
  expect rejects.size == preview.tally().rejected
  for reject in rejects {
    expect reason(preview, reject.row, reject.problem) != ""
    expect reject.root != reject.row or columns_at_fault(preview, reject.row, reject.problem) != []
    for fix in suggest_fixes(preview, reject.row) {
      expect fix.edits.all(it => it.cells.size >= 5)
      expect fix.edits.any(it => it.cells != preview.sheet.rows[it.row].cells)
    }
  }
}

test "a fix that would change nothing isn't offered" {
  // The second row's ID is also two people's name, so writing it again wouldn't settle anything.
  fixes = suggest_fixes(preview_of("ID,Manager\n2,Sam Lee\nSam Lee,"), 0)
  expect fixes.map(fix => fix.label) == ["Cook (3)", "Porter (4)"]
}

fn with_fix(preview: Preview, fix: Fix) -> Preview {
  var sheet = copy preview.sheet
  for change in fix.edits { sheet.rows[change.row].cells = change.cells }
  Preview(preview.before, sheet, preview.settings)
}

type Few = Int where 0 <= it <= 5

const names_for_bo: List<Text> = ["Bo Diaz", "DÍAZ Bo", "Bo Dias", "Bo Park", "Bob Diaz", "#N/A"]
const dates_and_managers: List<Text> = [",", "soon,", "1/2/20,", ",Nobody", ",Sam Lee", ",,"]

test "no run of suggestions adds someone again, if their row has their ID or their email" (
  key: Key,
  blanks: Blanks,
  is_listed: Bool,
  name: Few,
  other_faults: Few,
) {
  // Bo is in the directory or in the first row, and the second row has a new key for him.
  (id, email) = if is_listed { ("2", "bo@x.org") } else { ("8", "b@x.org") }
  keys = if key == :id { "9,{email}" } else { "{id},new@x.org" }
  rows = "{id},{email},Bo Diaz\n{keys},{names_for_bo[name]},{dates_and_managers[other_faults]}"

  var tries: List<Preview> = [
    preview_of("ID,Email,Name,Started,Manager\n{rows}", key: key, blanks: blanks),
  ]
  while tries.pop() is some(preview) {
    expect preview.outcomes[1] is not :added(_)
    for fix in suggest_fixes(preview, 1) { tries.push(with_fix(preview, fix)) }
  }
}

const new_ids: List<Text> = ["1", "2", "7", "8", "9", ""]

const faulty_rows: List<Text> = [
  "3,Sam Lee,Cook,Nobody", "3,Sam Lee,Cook,#N/A", "3,Sam Lee,Cook,3", "3,Sam Lee,#N/A,bo@x.org",
  "3,#N/A,Cook,bo@x.org", "4,Sam Lee,Cook,bo@x.org",
]

test "a suggestion to keep something leaves the person as they were, whoever else's ID changes" (
  ids: [Few; 2],
  fault: Few,
  blanks: Blanks,
) {
  others = "ada@x.org,{new_ids[ids[0]]},Ada Byron,,\nbo@x.org,{new_ids[ids[1]]},Bo Diaz,,"
  text = "Email,ID,Name,Title,Manager\n{others}\nsam@x.org,{faulty_rows[fault]}"
  preview = preview_of(text, key: :email, blanks: blanks)
  [keep] = suggest_fixes(preview, 2) else panic("there's nothing else to suggest")
  expect with_fix(preview, keep).outcomes[2] == :unchanged(2)
}

// Each has no usable key, and a suggestion that would give it one.
const rows_without_keys: List<(Text, Key)> = [
  ("Bo Diaz,,,", :id),
  ("Sam Lee,,,", :id),
  ("Bo Diaz,,#N/A,", :id),
  (`Zed,,",`, :id),
  ("Zed, Jr,,9,", :id),
  ("Bo Diaz,,,", :email),
  ("Zed,,,z at x.org", :email),
  ("Zed, Jr,,,z@x.org", :email),
]

test "no run of suggestions makes one person of rows that are told apart" (
  kind: u8,
  clicks: List<(Few, Few)>,
) {
  (line, key) = rows_without_keys[Int(kind) % rows_without_keys.size]
  sheet = Sheet.read("Name,Title,ID,Email\nYan,,8,\n" + "{line}\n".repeat(3), true)
  settings = Settings { ..Settings.guess(sheet), key }
  var repairs = Repairs()
  repairs.tell_apart(sheet, 1)

  for (row, choice) in clicks {
    preview = Preview(small_firm(), repairs.applied_to(sheet), settings)
    fixes = suggest_fixes(preview, 1 + row % 3, told_apart: repairs.rows_told_apart(sheet))
    if not fixes.is_empty() { repairs.set(sheet, fixes[choice % fixes.size].edits) }

    outcomes = Preview(small_firm(), repairs.applied_to(sheet), settings).outcomes
    people = outcomes[1..].filter_map(outcome => outcome.place())
    expect Set.of(people).size == people.size
  }
}

// What's offered to the last row, once `typed` is the first one's ID.
fn offers_after(before: Directory, lines: Str, typed: Str) -> List<Text> {
  sheet = Sheet.read("ID,Name,Started\n{lines}", true)
  var repairs = Repairs()
  for row in 0..sheet.rows.size { repairs.tell_apart(sheet, row) }
  repairs.set(sheet, [Edit { row: 0, cells: sheet.rows[0].cells_with(0, typed) }])
  preview = Preview(before, repairs.applied_to(sheet), Settings.guess(sheet))
  fixes = suggest_fixes(preview, sheet.rows.size - 1, told_apart: repairs.rows_told_apart(sheet))
  fixes.map(fix => copy fix.label)
}

test "a key is the same without its zeros, unless those tell lookalikes apart" {
  expect offers_after(padded_firm(), ",Bo Diaz\n,Bo Diaz", "42") == []
  expect offers_after(firm_with_lookalikes(), "07,Al\n07,Al", "007") == ["It’s Bo Diaz (7)"]
}

test "a row that's told apart is still offered any other key, and whatever leaves its key alone" {
  expect offers_after(small_firm(), ",Sam Lee\n,Sam Lee", "3") == ["It’s Sam Lee (4)"]
  expect offers_after(small_firm(), ",Bo Diaz\n,Bo Diaz\n,Bo Dias\n,Bo Dias", "2")
    == ["It’s Bo Diaz (2)"]
  expect offers_after(small_firm(), "9,Al,soon\n9,Al,soon", "9") == ["Leave it blank"]
}

test "keeping one row's version doesn't drop the extra cells of several others" {
  preview = preview_of("ID,Name,Title\n9,Ann,Cook\n9,Ann,Chef,Leeds\n9,Ann,Head,York")
  expect preview.outcomes[0] is :rejected(:duplicate(_)) and suggest_fixes(preview, 0) == []
}

const row_endings: List<Text> = ["", ",", ", ", ",x", ", x", ",,x", ",x,"]

test "a suggestion drops cells from several rows only if all those cells are blank" {
  has_one_key = each(false, true)
  var text = "ID,Name,Title"
  for at in 0..3 {
    text.add("\n9{if has_one_key { 0 } else { at }},Ann,Job {at}{row_endings[each(0..7)]}")
  }

  preview = preview_of(text)
  rows = preview.sheet.rows
  for row in 0..3 {
    for fix in suggest_fixes(preview, row) {
      cut = fix.edits.filter(it => it.cells.size < rows[it.row].cells.size)
      dropped = cut.flat_map(it => copy rows[it.row].cells[it.cells.size..])
      expect cut.size <= 1 or not dropped.join("").has('x')
    }
  }
}

test "a reject is known for whom it is, without its ID's zeros" {
  expect card(preview_of("ID,Title\n42,#N/A", before: padded_firm()), 0)[1..] == ["Keep Cook: 0"]
  expect card(preview_of("ID,Title\n42,Chef\n042,Head", before: padded_firm()), 0)
    == ["Row 3 has the same employee ID, but differs in Title.", "Keep row 2’s version: 0 1"]
}

test "an ID that could be either lookalike offers both, and a fix for one spares the other" {
  expect card(preview_of("ID,Title\n07,Chef", before: firm_with_lookalikes()), 0) == [
    "“07” could be Ann Roe (007) or Bo Diaz (7).",
    "It’s Ann Roe (007): 0",
    "It’s Bo Diaz (7): 0",
  ]
  expect card(
    preview_of("ID,Name,Title\n7,Al,Chef\n007,Al,Chef\n7,Al,Head", before: firm_with_lookalikes()),
    0,
  )[1..] == ["Keep row 2’s version: 0 2"]
}

test "a manager's zeros are only blamed for a disagreement if they make it someone else" {
  expect card(preview_of("ID,Title,Manager\n42,Chef,7\n42,Head,007", before: padded_firm()), 0)[0]
    == "Row 3 has the same employee ID, but differs in Title."
  expect card(
    preview_of("ID,Title,Manager\n8,Chef,7\n8,Chef,007", before: firm_with_lookalikes()),
    0,
  )[0] == "Row 3 has the same employee ID, but differs in Manager."
}
