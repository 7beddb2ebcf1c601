import ./settings { Blanks }

fn entries_of(text: Str, blanks: Blanks = :leave_alone) -> List<Entry> {
  sheet = Sheet.read(text, true)
  read_entries(Directory(), sheet, Settings { ..Settings.guess(sheet), blanks })
}

fn problems_of(text: Str) -> List<Problem?> { entries_of(text).map(entry => entry.problem) }

const ada = Person { id: "E-1", name: "Ada Byron", title: "Head", location: "Leeds" }

test "values are tidied as they're read" {
  entry = entries_of("ID,Name,Email,Started\n E-1 ,Ada   Byron,ADA@X.org,3 May 2020")[0]
  expect entry.tag == "e-1" and entry.problem is none
  expect entry.values.applied_to(Person {})
    == Person { id: "E-1", name: "Ada Byron", email: "ada@x.org", start_date: "2020-05-03" }
}

test "a blank erases only when asked to, and a field with no column is never touched" {
  text = "ID,Title\ne-1, "
  expect entries_of(text)[0].values.applied_to(ada) == ada
  expect entries_of(text, :erase)[0].values.applied_to(ada) == Person { ..ada, title: "" }
}

test "half a name does for a new person, but doesn't replace a whole one" {
  values = entries_of("ID,First name,Last name\nE-1,Ada,")[0].values
  expect values.applied_to(Person {}).name == "Ada"
  expect values.applied_to(ada).name == "Ada Byron"
}

test "each bad cell is found" {
  header = "ID,Email,Started,Notes\n"
  expect problems_of(header + "1,,,#N/A") == [none]
  expect problems_of(header + "1,a@x.org,,x,y") == [:extra_cells]
  expect problems_of(header + "1,,#REF!,") == [:formula_error(2)]
  expect problems_of(header + `1,,,"`) == [none]
  expect problems_of(header + `1,,",`) == [:ditto_mark(2)]
  expect problems_of(header + ",a@x.org,,") == [:missing(:id)]
  expect problems_of(header + "1,{each("a@x", "a.x.org", "a@@x.org", "a b@x.org")},,")
    == [:bad_email]
  expect problems_of(header + "1,,soon,") == [:bad_date]
  expect problems_of(header + "1,,1/2/2020,") == [:ambiguous_date]
}

test "rows that share a key are rejected only if they disagree" {
  expect problems_of("ID,Title\nE-1,Head\ne-1, Head") == [none, none]
  expect problems_of("ID,Title\n1,Head\n1,Cook\n1,Head\n2,Cook")
    == [:duplicate(1), :duplicate(0), :duplicate(1), none]
  expect problems_of("ID,Started\n1,soon\n1,2020-01-01") == [:bad_date, :duplicate(0)]
}

test "a spreadsheet's error isn't imported as a value" {
  expect problems_of("ID,Title\n1,{each("#N/A\u{a0}", "#SPILL!", "#CALC!")}") == [:formula_error(1)]
}

test "what can't be seen around a cell makes no difference to how it's read" {
  headers: List<Text> = ["ID", "Name", "Email", "Title", "Started", "Manager"]
  row = Row { number: 2, cells: ["1", "Ann", "", "", "", ""] }
  (column, cell) = (each(0..6), each("", "Cook", "a@x.org", "1/2/20", "#N/A", `"`))
  unseen = each(" ", "\n", "\u{a0}", "\u{200b}")

  [plain, padded] = ["{cell}", "{unseen}{cell}{unseen}"].map(text => {
    sheet = Sheet { headers, rows: [Row { ..row, cells: row.cells_with(column, text) }] }
    read_entries(Directory(), sheet, Settings.guess(sheet))
  }) else panic("there are two")

  expect plain == padded
}
