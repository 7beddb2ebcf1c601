// Describes the people who are in no row, and warns of those who may be there under another key.
import fields
import unicode
import ../rules/directory { Directory }
import ../rules/missing { find_missing, tag_in }
import ../rules/person { Field }
import ../rules/settings { Settings }
import ../rules/sheet { Row, Sheet, tidy }
import ./listing { Listing }

// `note` names a row that may be theirs after all, and is otherwise empty.
pub data Absence { person: Listing, note: Text }

pub Absence is fields.Fields

pub fn list_absences(directory: Directory, sheet: Sheet, settings: Settings) -> List<Absence> {
  places = find_missing(directory, sheet, settings)
  if places.is_empty() { return [] }

  var first_numbers = Map<Text, Int>()
  for row in sheet.rows {
    if directory.find(settings.key, tag_in(row, settings)) is not none { continue }
    for text in own_handles(row, sheet.headers.size, settings) {
      _ = first_numbers.get_or_insert(unicode.name_key(tidy(text)), row.number)
    }
  }

  places.map(place => {
    handles = directory.people[place].handles()
    number = handles.filter_map(handle => copy first_numbers.get(unicode.name_key(handle))).min()
    Absence {
      person: Listing(directory, place),
      note: number.map(it => "May be in row {it}") else "",
    }
  })
}

// The texts that may say whom a row is about. With too many cells, they could be in any column.
fn own_handles(row: Row, width: Size, settings: Settings) -> List<Text> {
  own = [Field.id, Field.email, Field.name].map(
    field => settings.columns(field).map(column => row.cell(column)).join(" ")
  )
  if row.cells.size > width { own + row.cells } else { own }
}
