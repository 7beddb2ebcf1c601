// Finds who's in the directory but not in a sheet that should list everyone.
import ./directory { Directory }
import ./ids { is_same_number }
import ./person { Key, Person, Place }
import ./proofs/asked { cell_of }
import ./settings { Role, Settings }
import ./sheet { Row, Sheet, tidy }

pub fn find_missing(directory: Directory, sheet: Sheet, settings: Settings) -> List<Place> {
  claim every place: Place {
    result.has(place) == is_missing(directory, sheet, settings, place)
  }

  if settings.scope != :everyone { return [] }

  var listed = Set<Place>()
  for done, row in sheet.rows {
    invariant every place, person in directory.people {
      listed.has(place)
        == any earlier in sheet.rows[..done] { has_key_of(earlier, settings, directory, person) }
    }

    spec so_far = listed
    places = people_in(row, settings, directory)
    for added, place in places {
      invariant every it: Place {
        listed.has(it) == (so_far.has(it) or places[..added].has(it))
      }

      listed.add(place)
    }
  }

  everyone: List<Place> = List.filled_by(directory.people.size, place => place)
  everyone.filter(place => not listed.has(place))
}

// Whoever has a row's key, whatever is wrong with that cell or with the others.
pub fn people_in(row: Row, settings: Settings, directory: Directory) -> List<Place> {
  claim every place, person in directory.people {
    result.has(place) == has_key_of(row, settings, directory, person)
  }

  role: Role = if settings.key == :id { :id } else { :email }
  directory.all_meant_by(settings.key, tidy(row.cell(settings.roles.find(role) else return [])))
}

pub spec fn is_missing(
  directory: Directory,
  sheet: Sheet,
  settings: Settings,
  place: Place,
) -> Bool {
  person = directory.people.get(place) else return false
  settings.scope == :everyone
    and every row in sheet.rows { not has_key_of(row, settings, directory, person) }
}

// An ID with other zeros counts, unless it's exactly a lookalike's.
pub spec fn has_key_of(row: Row, settings: Settings, directory: Directory, person: Person) -> Bool {
  (cell, own) = match settings.key {
    :id => (cell_of(row, settings, :id), person.id)
    :email => (cell_of(row, settings, :email), person.email)
  }

  text = cell else return false
  (own != "" and text.lower_ascii() == own.lower_ascii())
    or (settings.key == :id
      and is_same_number(text, own)
      and every other in directory.people { other.id != text })
}
