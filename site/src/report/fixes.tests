import ../rules/helpers { small_firm }
import ../rules/settings { Blanks, Settings }
import ../rules/sheet { Sheet }
import ./causes { group_rejects }
import ./reasons { columns_at_fault, reason }

const cells: List<Text> = [
  "",
  "2",
  "9",
  "Sam Lee",
  "Bo Dias",
  " Zed",
  "bo@x.org",
  "z at x.org",
  "#N/A",
  "1/2/20",
  `"`,
]

type Pick = Int where 0 <= it <= 10

test "any reject has a group, a reason, and either a cell to edit or a row to wait on" (
  lines: List<([Pick; 5], Pick?)>,
  key: Key,
  blanks: Blanks,
) {
  var text = "ID,Name,Email,Started,Manager"
  for (picks, extra) in lines {
    text.add("\n" + picks.map(pick => cells[pick]).join(","))
    if extra is some(pick) and pick > 6 { text.add(",{cells[pick]}") }
  }

  sheet = Sheet.read(text, true)
  preview = Preview(small_firm(), sheet, Settings { ..Settings.guess(sheet), key, blanks })
  rejects = group_rejects(preview.outcomes).flat_map(group => copy group.rejects)
  expect rejects.size == preview.tally().rejected
  for reject in rejects {
    expect reason(preview, reject.row, reject.problem) != ""
    expect reject.root != reject.row or columns_at_fault(preview, reject.row, reject.problem) != []
    for fix in suggest_fixes(preview, reject.row) {
      expect fix.edits.all(it => it.cells.size >= 5)
      expect fix.edits.any(it => it.cells != sheet.rows[it.row].cells)
    }
  }
}

test "a fix that would change nothing isn't offered" {
  // The second row's ID is also two people's name, so writing it again wouldn't settle anything.
  sheet = Sheet.read("ID,Manager\n2,Sam Lee\nSam Lee,", true)
  fixes = suggest_fixes(Preview(small_firm(), sheet, Settings.guess(sheet)), 0)
  expect fixes.map(fix => fix.label) == ["Cook (3)", "Porter (4)"]
}
