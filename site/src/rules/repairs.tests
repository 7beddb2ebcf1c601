type Few = Int where 0 <= it <= 3

fn sheet_of(column_name: Str, width: Int, lines: Str) -> Sheet {
  header = List.filled_by(width, column => "{column_name}{column}").join(",")
  Sheet.read("{header}\n{lines}", true)
}

test "a repair outlasts any new lines and columns around its row, and can still be undone" (
  blanks: Few,
  new_columns: Few,
  above: Few,
  below: Few,
  is_told_apart: Bool,
) {
  pasted = sheet_of("a", 2 + blanks, ",Bob")
  var repairs = Repairs()
  if is_told_apart { repairs.tell_apart(pasted, 0) }
  repairs.set(pasted, [Edit { row: 0, cells: pasted.rows[0].cells_with(0, "E-2") }])

  lines = ",Ann\n".repeat(above) + ",Bob" + "\n,Bob,Cook".repeat(below)
  edited = sheet_of("b", 2 + blanks + new_columns, lines)
  var expected = copy edited
  expected.rows[above].cells[0] = "E-2"
  expect repairs.applied_to(edited) == expected

  repairs.set(edited, [Edit { row: above, cells: edited.rows[above].cells }])
  expect repairs.applied_to(edited) == edited
}

type Step = fill(at: u8) | rename(at: u8) | blank_out(at: u8) | insert_other(at: u8) | widen

// `id` is what she has typed in the line's row.
data Line { text: Text, id: Text = "" }

test "rows that are told apart have just what was typed in each, through any edits of the paste" (
  is_alike: List<Bool>,
  steps: List<Step>,
) {
  set_time_limit(3m)
  var lines: List<Line> = [Line { text: ",Al" }], width = 2
  for at, is_al in is_alike {
    lines.push(Line { text: if is_al { ",Al" } else { ",Bo {at}" } })
  }

  var sheet = sheet_of("a", width, lines.map(it => it.text).join("\n")), repairs = Repairs()
  repairs.tell_apart(sheet, 0)

  for turn, step in steps {
    match step {
      :fill(at) if sheet.rows.size > 0 => {
        row = Int(at) % sheet.rows.size
        lines[sheet.rows[row].number - 2].id = "E-{turn}"
        repairs.set(sheet, [Edit { row, cells: sheet.rows[row].cells_with(0, "E-{turn}") }])
      }
      :fill(_) => {}
      :rename(at) => lines[Int(at) % lines.size] = Line { text: ",Cy {turn}" }
      :blank_out(at) => lines[Int(at) % lines.size] = Line { text: "" }
      :insert_other(at) => lines.insert(Int(at) % (lines.size + 1), Line { text: ",Di {turn}" })
      :widen => width += 1
    }

    edited = sheet_of("a", width, lines.map(it => it.text).join("\n"))
    repairs.follow(sheet, edited)
    sheet = edited
    expect repairs.applied_to(sheet).rows.map(row => row.cells[0])
      == lines.filter(it => it.text != "").map(it => it.id)
  }
}

// Three rows are told apart and given IDs, and then the paste becomes each of `edits` in turn.
fn ids_after(edits: [Text]) -> Text {
  var sheet = sheet_of("a", 2, ",Al\n,Al\n,Bo\n,Al"), repairs = Repairs()
  repairs.tell_apart(sheet, 0)
  for row in [0, 1, 3] {
    repairs.set(sheet, [Edit { row, cells: ["{row + 2}", "Al"] }])
  }

  for lines in edits {
    edited = sheet_of("a", 2, "," + lines.replace(" ", "\n,"))
    repairs.follow(sheet, edited)
    sheet = edited
  }

  repairs.applied_to(sheet).rows.map(row => row.cells[0]).join(",")
}

test "a new row that's alike starts unrepaired, and one that comes back has its repair again" {
  expect ids_after(["Al Al Bo Al Al"]) == "2,3,,5,"
  expect ids_after(["Al Al Al Bo Al"]) == "2,3,,,5"
  expect ids_after(["Ali Al Bo Al", "Al Al Bo Al"]) == "2,3,,5"
  expect ids_after(["Bo", "Al Al Bo Al"]) == "2,3,,5"
}

test "a paste with several edits at once doesn't hand a repair to another row" {
  expect ids_after(["Bo Al Al Al Cy"]) == ",2,3,5,"
  expect ids_after(["Ali Al Bo Al Cy"]) == ",3,,5,"
}

test "repairs that were saved before rows could be told apart still apply" {
  repairs = json.decode<Repairs>(`{"by_pasted":{"[\"\",\"Al\"]":["E-1","Al"]}}`)
  expect repairs.applied_to(sheet_of("a", 2, ",Al\n,Al")).rows.all(row => row.cells[0] == "E-1")
}

const alike_lines: List<Text> = [",Al", ",Al,", ",Bo", ",Al,,"]

test "rows that are told apart have their own repairs again once the header checkbox is back" (
  picks: List<Few>,
  has_header: Bool,
) {
  text = picks.map(pick => "{alike_lines[pick]}\n").join("") + ",Al\n,Al"
  (sheet, switched) = (Sheet.read(text, has_header), Sheet.read(text, not has_header))
  var repairs = Repairs()
  for row, pasted in sheet.rows {
    repairs.tell_apart(sheet, row)
    repairs.set(sheet, [Edit { row, cells: pasted.cells_with(0, "E-{row}") }])
  }

  expected = repairs.applied_to(sheet)
  repairs.follow(sheet, switched)
  repairs.follow(switched, sheet)
  expect repairs.applied_to(sheet) == expected
}
