fn cells_of(text: Str) -> List<Text> { Sheet.read(text, true).rows.map(row => row.cells.join("|")) }

test "tabs, commas and semicolons all separate cells" {
  expect cells_of("Name\tTitle\nAda\tHead, Sales\n") == ["Ada|Head, Sales"]
  expect cells_of("\u{feff}\"Name\",Title\r\nAda,\"Head, Sales\"\r\n") == ["Ada|Head, Sales"]
  expect cells_of("Name;Title\nAda \"A\" Byron;Head") == ["Ada \"A\" Byron|Head"]
  expect cells_of("A\tB\tC\n\t\t\"x\"") == ["||x"]
}

test "empty lines aren't rows, but the rows under them keep their numbers" {
  sheet = Sheet.read("Name,Title\nAda,Head\n\n , \nBo,Cook\n", true)
  expect sheet.rows.map(row => row.number) == [2, 5]
  expect sheet.empty_lines == 2
  expect Sheet.read(" \n\n", true) == Sheet {}
}

test "a short row is filled out, and a long one keeps its extra cells" {
  expect cells_of("A,B,C\n1,2,3\n1,2\n1,2,3,\n1,2,3,4") == ["1|2|3", "1|2|", "1|2|3|", "1|2|3|4"]
}

test "a separator that ends every row still makes an extra cell" {
  expect cells_of("A,B\n1,2,\n3,4,") == ["1|2|", "3|4|"]
}

test "every column gets a name of its own" {
  expect Sheet.read("Name,, Name \n1,2,3", true).headers == ["Name", "Column 2", "Name (column 3)"]
  headless = Sheet.read("Ada,ada@x.org", false)
  expect headless.headers == ["Column 1", "Column 2"] and headless.rows.size == 1
}

test "a quote that's never closed is reported with its line" {
  expect Sheet.read("A,B\n1,2\n\"3,4\n5,6", true) fails csv.ParseError {
    line: 3,
    kind: :unclosed_quote,
  }
}

test "the mark that guards a formula is dropped, but a name's apostrophe isn't" {
  expect cells_of("A,B\n'=1+1,'t Hooft") == ["=1+1|'t Hooft"]
}

expect seems_to_have_header("Name,Email\nAda,ada@x.org")
expect not seems_to_have_header("\nAda,ada@x.org")
expect tidy(" Ada\u{a0} \n Byron\u{200b}") == "Ada Byron"

test "every line that has something on it becomes one row" (lines: List<(u8?, u8?)>) {
  written = lines.map(((a, b)) => [a, b].map(cell => cell.map(n => "n{n}") else "").join("\t"))
  expected = written.filter(line => line != "\t").map(line => line.replace("\t", "|"))
  expect cells_of("A\tB\n" + written.join("\n")) == expected
}
