// Everyone in the directory, with a mark on those whom this sheet added or updated.
import browser
import fields
import icons { Icon }
import extra/data_table { Column }
import extra/tree_view
import extra/viewers/trees
import ../report/files { directory_file }
import ../report/leavers { place_after }
import ../report/listing { Listing }
import ../report/receipt { Receipt }
import ../rules/outcome { Pile }
import ../rules/person { Person, Place }
import ../state/current
import ../state/staff
import ./cells { PersonCell, detail_columns, name_column }

data Line { person: Listing }

pub Line is fields.Fields

live marks = marks_from(current.receipts)

fn marks_from(receipts: [Receipt]) -> Map<Place, Pile> {
  var found = Map<Place, Pile>()
  for receipt in receipts {
    var kept = Map<Place, Pile>()
    for earlier, pile in found {
      if place_after(receipt.leavers, earlier) is some(place) { kept[place] = pile }
    }

    for place in receipt.updated { _ = kept.get_or_insert(place, :updated) }
    for place in receipt.added { kept[place] = :added }
    found = kept
  }

  found
}

pub view People() {
  var shows_tree = false
  live lines = List.filled_by(staff.directory.people.size, place => Line {
    person: Listing(staff.directory, place),
  })

  live columns: List<Column> = [name_column()] + detail_columns()
  live table =
    data_table.table(@lines, line => "{line.person.place}", @columns, default_sort: "person.name")

  <div class="row">
    <div class="segmented" role="group" aria-label="Show as">
      <button aria-pressed={not @shows_tree} on.click={@shows_tree = false}>"Table"</button>
      <button aria-pressed={@shows_tree} on.click={@shows_tree = true}>"Reporting lines"</button>
    </div>
    if not @shows_tree { <div class="end"><data_table.Search table={@table}/></div> }
  </div>
  if @shows_tree and not @lines.is_empty() {
    <ReportingLines/>
  } else {
    <data_table.Table
      table={@table}
      label="People"
      empty="Nobody yet. Import your staff list to fill it."
    >
      view cell(line, field) {
        <PersonCell person={line.person} field={field}>
          <Mark place={line.person.place}/>
        </PersonCell>
      }
    </data_table.Table>
    <data_table.Footer table={@table}/>
  }
}

view ReportingLines() {
  live outline = outline_of(staff.directory.people)
  live tree = tree_view.tree(@outline)

  <tree_view.Rows tree={@tree} label="Who reports to whom">
    view row(line) {
      <tree_view.TreeRow tree={@tree} row={line}>
        <strong>{line.label}</strong>
        <span class="muted">{line.detail}</span>
        if line.id.to_int() is some(place) { <Mark place={place}/> }
      </tree_view.TreeRow>
    }
  </tree_view.Rows>
}

fn outline_of(people: [Person]) -> trees.Tree {
  trees.from_records(
    List.filled_by(people.size, place => place),
    place => trees.Item {
      id: "{place}",
      label: people[place].name,
      detail: people[place].title,
      starts_open: true,
    },
    place => people[place].manager.map(manager => "{manager}"),
  )
}

view Mark(place: Place) {
  if @marks.get(place) is some(pile) {
    <span class="badge mark {pile.name}">
      if pile == :added { "New" } else { "Updated" }
    </span>
  }
}

pub view DownloadDirectory(...button) {
  <button ... on.click={Files.download(File([directory_file(staff.directory)], "directory.csv"))}>
    <Icon name={icons.download}/>"Download directory.csv"
  </button>
}
