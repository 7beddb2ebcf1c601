import ./directory { Directory }
import ./entry { read_entries }
import ./person { Person }

fn guessed(text: Str) -> Settings { Settings.guess(Sheet.read(text, true)) }

test "columns are guessed from their names, however those are written" {
  settings = guessed("Emp #,FULL NAME,E-mail,Shirt size,reports_to")
  expect settings.roles == [:id, :name, :email, :ignored, :manager]
  expect settings.key == :id and settings.blanks == :leave_alone
}

test "the likelier of two columns gets the role" {
  expect guessed("Title,Job title,Manager name,Manager ID").roles
    == [:ignored, :title, :ignored, :manager]
}

test "a sheet with no IDs is matched by email" { expect guessed("Name,Email").key == :email }

test "a last name is joined to a first name, but not to a full one" {
  expect guessed("Surname,First name\nByron,Ada").columns(:name) == [1, 0]
  expect guessed("Surname,Name\nByron,Ada Byron").columns(:name) == [1]
  expect guessed("Surname,Name\n王,王小明").columns(:name) == [1]
  expect guessed("Surname,Name\nMartin,Martina").columns(:name) == [1, 0]
  expect guessed("Surname,First name\n,Ada").columns(:name) == [1, 0]
}

test "a role moves to the column that it's given to" {
  var settings = guessed("Name,Email,Other")
  settings.assign(2, :email)
  expect settings.roles == [:name, :ignored, :email]
}

test "a last name alone isn't taken for a whole name" {
  expect guessed("ID,Surname\n1,Byron").roles == [:id, :ignored]
}

test "a first name isn't taken for a whole name, even if the last is part of it" {
  expect guessed("ID,First name,Last name\n1,Martina,Martin").roles == [:id, :name, :last_name]
  expect guessed("ID,First name\n1,Ada").roles == [:id, :ignored]
}

type Pick = Int where 0 <= it <= 3

const first_headers: List<Text> = ["First name", "Given name", "FORENAME", "First"]
const last_headers: List<Text> = ["Last name", "Surname", "Family name", "Nachname"]
const names: List<Text> = ["Martina", "Martin", "Li", "van der Linde"]

test "a guess imports a name whole or not at all, whichever columns it's spread over" (
  headers: (Pick, Pick),
  first: Pick,
  last: Pick,
  has_full: Bool,
  has_first: Bool,
  has_last: Bool,
) {
  full = "{names[first]} {names[last]}"
  var columns: List<(Text, Text)> = [("ID", "1")]
  if has_full { columns.push(("Name", full)) }
  if has_first { columns.push((first_headers[headers.0], names[first])) }
  if has_last {
    // A column that's only there to sort by is often in capitals.
    cell = if has_full { names[last].upper_ascii() } else { names[last] }
    columns.push((last_headers[headers.1], cell))
  }

  text = columns.map(it => copy it.0).join(",") + "\n" + columns.map(it => copy it.1).join(",")
  sheet = Sheet.read(text, true)
  name =
    read_entries(Directory(), sheet, Settings.guess(sheet))[0].values.applied_to(Person {}).name
  is_all_there = has_full or (has_first and has_last and last_headers[headers.1] != "Nachname")
  expect name == (if is_all_there { full } else { "" })
}
