// Finds who's in the directory but not in a sheet that should list everyone.
import ./asked { cell_of }
import ./directory { Directory }
import ./person { Key, Person, Place }
import ./settings { Role, Settings }
import ./sheet { Row, Sheet, tidy }

pub fn find_missing(directory: Directory, sheet: Sheet, settings: Settings) -> List<Place> {
  claim every place: Place {
    result.has(place) == is_missing(directory, sheet, settings, place)
  }

  if settings.scope != :everyone { return [] }

  var tags = Set<Text>()
  for done, row in sheet.rows {
    invariant every person in directory.people {
      (person.tag(settings.key) != "" and tags.has(person.tag(settings.key)))
        == any earlier in sheet.rows[..done] { has_key_of(earlier, settings, person) }
    }

    tags.add(tag_in(row, settings))
  }

  places: List<Place> = List.filled_by(directory.people.size, place => place)
  places.filter(place => {
    tag = directory.people[place].tag(settings.key)
    tag == "" or not tags.has(tag)
  })
}

// What a row has for its key, whatever is wrong with that cell or with the others.
pub fn tag_in(row: Row, settings: Settings) -> Text {
  claim every person: Person {
    has_key_of(row, settings, person) == (result != "" and result == person.tag(settings.key))
  }

  role: Role = if settings.key == :id { :id } else { :email }
  tidy(row.cell(settings.roles.find(role) else return "")).lower_ascii()
}

pub spec fn is_missing(
  directory: Directory,
  sheet: Sheet,
  settings: Settings,
  place: Place,
) -> Bool {
  person = directory.people.get(place) else return false
  settings.scope == :everyone and every row in sheet.rows { not has_key_of(row, settings, person) }
}

pub spec fn has_key_of(row: Row, settings: Settings, person: Person) -> Bool {
  (cell, own) = match settings.key {
    :id => (cell_of(row, settings, :id), person.id)
    :email => (cell_of(row, settings, :email), person.email)
  }

  own != "" and cell is some(text) and text.lower_ascii() == own.lower_ascii()
}
