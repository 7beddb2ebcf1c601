fn guessed(text: Str) -> Settings { Settings.guess(Sheet.read(text, true)) }

test "columns are guessed from their names, however those are written" {
  settings = guessed("Emp #,FULL NAME,E-mail,Shirt size,reports_to")
  expect settings.roles == [:id, :name, :email, :ignored, :manager]
  expect settings.key == :id and settings.blanks == :leave_alone
}

test "the likelier of two columns gets the role" {
  expect guessed("Title,Job title,Manager name,Manager ID").roles
    == [:ignored, :title, :ignored, :manager]
}

test "a sheet with no IDs is matched by email" { expect guessed("Name,Email").key == :email }

test "a last name is joined to a first name, but not to a full one" {
  expect guessed("Surname,First name\nByron,Ada").columns(:name) == [1, 0]
  expect guessed("Surname,Name\nByron,Ada Byron").columns(:name) == [1]
  expect guessed("Surname,First name\n,Ada").columns(:name) == [1, 0]
}

test "a role moves to the column that it's given to" {
  var settings = guessed("Name,Email,Other")
  settings.assign(2, :email)
  expect settings.roles == [:name, :ignored, :email]
}

test "a last name alone isn't taken for a whole name" {
  expect guessed("ID,Surname\n1,Byron").roles == [:id, :ignored]
}

test "a first name isn't taken for a whole name, even if the last is part of it" {
  expect guessed("ID,First name,Last name\n1,Martina,Martin").roles == [:id, :name, :last_name]
  expect guessed("ID,First name\n1,Ada").roles == [:id, :ignored]
}
