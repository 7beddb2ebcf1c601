import ../rules/helpers { firm_with_lookalikes, padded_firm, small_firm }
import ../rules/person { Key, Person }

fn absences_in(text: Str, key: Key = :id, directory: Directory = small_firm()) -> List<Text> {
  sheet = Sheet.read(text, true)
  list_absences(directory, sheet, Settings { ..Settings.guess(sheet), key, scope: :everyone })
    .map(it => "{"{it.person.id} {it.note}".trim()}")
}

test "a rejected row counts as a row, whatever is wrong with it" {
  rows = " 1 ,Ada,bad\n2,Bo,,extra\n3,Sam,\n3,Samuel,"
  expect absences_in("ID,Name,Email\n{rows}") == ["4"]
}

test "someone who lacks the key is missing, even beside a row that lacks it too" {
  directory = Directory.restore([Person { id: "1", name: "Ann" }]) else panic("it breaks no rule")
  expect absences_in("Email,Name\n,Bo", key: :email, directory: directory) == ["1"]
}

test "a row that matches nobody marks whoever has its ID, email or name, in any case" {
  text = "Email,ID,Name\nnew@x.org,1,Zed\nBO@x.org x,,\n,,  SAM   lee"
  expect absences_in(text, key: :email)
    == ["1 May be in row 2", "2", "3 May be in row 4", "4 May be in row 4"]
  expect absences_in("ID,Email\n9,BO@X.org\n8,bo@x.org") == ["1", "2 May be in row 2", "3", "4"]
  expect absences_in("ID,First name,Last name\n\n9,Bo,Diaz")[1] == "2 May be in row 3"
}

test "case is ignored in any alphabet, but an accent counts" {
  directory = Directory.restore([Person { id: "1", name: "Zoë" }]) else panic("it breaks no rule")
  expect absences_in("ID,Name\n8,Zoe\n9,ZOË", directory: directory) == ["1 May be in row 3"]
}

test "a manager or an unimported cell marks nobody, unless the row has too many cells" {
  text = "ID,Name,Manager,Buddy\n9,Zed,Ada Byron,bo@x.org"
  expect absences_in(text) == ["1", "2", "3", "4"]
  expect absences_in("{text},3")
    == ["1 May be in row 2", "2 May be in row 2", "3 May be in row 2", "4"]
}

test "a row whose key matches someone marks nobody else" {
  expect absences_in("ID,Name\n3,Sam Lee\n1,Ada Byron,Bo Diaz") == ["2", "4"]
}

test "an ID with other zeros is in the sheet, or marks its holder, but a name's zeros count" {
  firm = padded_firm()
  expect absences_in("ID,Name\n7,Ann\n0315,Cy\nE-7,42", directory: firm) == ["00042", "E-007"]
  expect absences_in("ID,Name\nx,7,0315", directory: firm)
    == ["00007 May be in row 2", "00042", "315 May be in row 2", "E-007"]
}

test "a lookalike is missing if only the other's exact ID is there" {
  firm = firm_with_lookalikes()
  expect absences_in("ID,Name\n007,Ann", directory: firm) == ["7", "8"]
  expect absences_in("ID,Name\n07,Ann", directory: firm) == ["8"]
}
