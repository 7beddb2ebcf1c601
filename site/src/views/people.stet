// Everyone in the directory, with a mark on those whom this sheet added or updated.
import browser
import fields
import icons { Icon }
import extra/data_table { Column }
import ../report/files { directory_file }
import ../report/listing { Listing }
import ../report/receipt { Receipt }
import ../rules/outcome { Pile }
import ../rules/person { Place }
import ../state/staff
import ../state/wizard
import ./cells { PersonCell, detail_columns, name_column }

data Line { person: Listing }

pub Line is fields.Fields

live marks = marks_from(wizard.receipts)

fn marks_from(receipts: [Receipt]) -> Map<Place, Pile> {
  var found = Map<Place, Pile>()
  for place in receipts.flat_map(receipt => copy receipt.updated) { found[place] = :updated }
  for place in receipts.flat_map(receipt => copy receipt.added) { found[place] = :added }
  found
}

pub view People() {
  live lines = List.filled_by(staff.directory.people.size, place => Line {
    person: Listing(staff.directory, place),
  })

  live columns: List<Column> = [name_column()] + detail_columns()
  live table =
    data_table.table(@lines, line => "{line.person.place}", @columns, default_sort: "person.name")

  <data_table.Search table={@table}/>
  <data_table.Table
    table={@table}
    label="Directory"
    empty="Nobody yet. Import your staff list to fill it."
  >
    view cell(line, field) {
      <PersonCell person={line.person} field={field}><Mark place={line.person.place}/></PersonCell>
    }
  </data_table.Table>
  <data_table.Footer table={@table}/>
}

view Mark(place: Place) {
  if @marks.get(place) is some(pile) {
    <span class="badge mark {pile.name}">
      if pile == :added { "New" } else { "Updated" }
    </span>
  }
}

pub view DownloadDirectory(...button) {
  <button ... on.click={Files.download(File([directory_file(staff.directory)], "directory.csv"))}>
    <Icon name={icons.download}/>"Download directory.csv"
  </button>
}
