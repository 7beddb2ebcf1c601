// The people who are in no row of a sheet that should list everyone.
import extra/data_table { Column }
import ../state/wizard
import ./cells { PersonCell, job_column, manager_column, name_column }

pub view MissingPeople() {
  live columns: List<Column> = [name_column(), job_column(), manager_column()]
  live table = data_table.table(wizard.absences, it => "{it.person.place}", @columns)

  <section class="panel card stack missing">
    <div class="row">
      <h2 id="missing-title" tabindex="-1">
        "Not in this sheet " <span class="badge">{wizard.absences.size.with_commas()}</span>
      </h2>
      <div class="end"><data_table.Search table={@table} label="Search the missing"/></div>
    </div>
    <data_table.Table table={@table} label="Not in this sheet" empty="Everyone is in a row.">
      view cell(absence, field) {
        <PersonCell person={absence.person} field={field}>
          if absence.note != "" { <span class="badge warning">{absence.note}</span> }
        </PersonCell>
      }
    </data_table.Table>
    <data_table.Footer table={@table}/>
  </section>
}

// The list is under the rows, which may be many.
pub view LinkToMissing() {
  fn show() {
    Window.focus("missing-title")
    Window.scroll_to("missing-title")
  }

  <button class="end to-missing" on.click={show()}>
    "{wizard.absences.size.with_noun("person isn’t", "people aren’t")} in this sheet"
  </button>
}
