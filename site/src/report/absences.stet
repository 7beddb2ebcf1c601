// Describes the people who are in no row, and warns of those who may be there under another key.
import fields
import ../rules/directory { Directory }
import ../rules/mention { Term, terms_of }
import ../rules/missing { find_missing, people_in }
import ../rules/person { Field }
import ../rules/settings { Settings }
import ../rules/sheet { Row, Sheet, tidy }
import ./listing { Listing }

// `note` names a row that may be theirs after all, and is otherwise empty.
pub data Absence { person: Listing, note: Text }

pub Absence is fields.Fields

pub fn list_absences(directory: Directory, sheet: Sheet, settings: Settings) -> List<Absence> {
  places = find_missing(directory, sheet, settings)
  if places.is_empty() { return [] }

  var first_numbers = Map<Term, Int>()
  for row in sheet.rows {
    if not people_in(row, settings, directory).is_empty() { continue }
    for term in own_terms(row, sheet.headers.size, settings) {
      _ = first_numbers.get_or_insert(term, row.number)
    }
  }

  places.map(place => {
    person = directory.people[place]
    terms = terms_of(person.handles(), [person.id])
    number = terms.filter_map(term => copy first_numbers.get(term)).min()
    Absence {
      person: Listing(directory, place),
      note: number.map(it => "May be in row {it}") else "",
    }
  })
}

// What may say whom a row is about. With too many cells, it could be in any column.
fn own_terms(row: Row, width: Size, settings: Settings) -> List<Term> {
  own = [Field.id, Field.email, Field.name].map(field => settings.cell(row, field))
  strays = if row.cells.size > width { row.cells.map(tidy) } else { List<Text>() }
  terms_of(own + strays, own[..1] + strays)
}
