type Few = Int where 0 <= it <= 3

fn sheet_of(column_name: Str, width: Int, lines: Str) -> Sheet {
  header = List.filled_by(width, column => "{column_name}{column}").join(",")
  Sheet.read("{header}\n{lines}", true)
}

test "a repair outlasts any new lines and columns around its row, and can still be undone" (
  blanks: Few,
  new_columns: Few,
  above: Few,
  below: Few,
) {
  pasted = sheet_of("a", 2 + blanks, ",Bob").rows[0]
  var repairs = Repairs()
  repairs.set(pasted, pasted.cells_with(0, "E-2"))

  lines = ",Ann\n".repeat(above) + ",Bob" + "\n,Bob,Cook".repeat(below)
  edited = sheet_of("b", 2 + blanks + new_columns, lines)
  var expected = copy edited
  expected.rows[above].cells[0] = "E-2"
  expect repairs.applied_to(edited) == expected

  repairs.set(edited.rows[above], edited.rows[above].cells)
  expect repairs.applied_to(edited) == edited
}
