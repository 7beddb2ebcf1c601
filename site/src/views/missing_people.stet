// The people who are in no row of a sheet that should list everyone, and which of them leave.
import extra/data_table { Column }
import ../report/absences { Absence }
import ../state/current
import ../state/staff
import ../state/ticking
import ./cells { PersonCell, job_column, manager_column, name_column }

live reports = current.preview.departure.reports_by_leaver()

pub view MissingPeople() {
  live columns: List<Column> = [name_column(), job_column(), manager_column()]
  live table = data_table.table(current.absences, it => "{it.person.place}", @columns)

  <section class="panel card stack missing">
    <div class="row">
      <h2 id="missing-title" tabindex="-1">
        "Not in this sheet " <span class="badge">{current.absences.size.with_commas()}</span>
      </h2>
      <div class="end"><data_table.Search table={@table} label="Search the missing"/></div>
    </div>
    if not current.absences.is_empty() { <TickAll/> }
    <data_table.Table table={@table} label="Not in this sheet" empty="Everyone is in a row.">
      view cell(absence, field) {
        if field == "person.name" {
          <Absentee absence={absence}/>
        } else {
          <PersonCell person={absence.person} field={field}></PersonCell>
        }
      }
    </data_table.Table>
    <data_table.Footer table={@table}/>
  </section>
}

view TickAll() {
  live unmarked = current.absences.filter(it => it.note == "").map(it => it.person.place)

  marked = current.absences.size - @unmarked.size

  <div class="row">
    <button
      class="small"
      disabled={@unmarked.is_empty()}
      on.click={ticking.set_ticked(@unmarked, true)}
    >
      "Tick all"
    </button>
    <button
      class="small"
      disabled={current.leaver_count == 0}
      on.click={ticking.set_ticked(current.preview.departure.leavers, false)}
    >
      "Untick all"
    </button>
    <p class="muted ticked" role="status">
      "{current.leaver_count.with_commas()} ticked to leave."
      if marked > 0 {
        " “Tick all” skips {marked.with_commas()} who may be in a row."
      }
    </p>
  </div>
}

view Absentee(absence: Absence) {
  person = absence.person

  <div class="absentee">
    <label>
      <input
        type="checkbox"
        aria-label="{person.name} ({person.handle()}) leaves"
        checked={current.ticks.has(staff.directory, person.place)}
        on.change={ticking.set_ticked([person.place], checked)}
      />
      <PersonCell person={person} field="person.name">
        if absence.note != "" { <span class="badge warning">{absence.note}</span> }
      </PersonCell>
    </label>
    if @reports.get(person.place) is some(places) {
      <ul class="moves" aria-label="Reports of {person.name}">
        for place in places row_height 24 { <li>{current.preview.move_in_words(place)}</li> }
      </ul>
    }
  </div>
}

// The list is under the rows, which may be many.
pub view LinkToMissing() {
  fn show() {
    Window.focus("missing-title")
    Window.scroll_to("missing-title")
  }

  <button class="end to-missing" on.click={show()}>
    "{current.absences.size.with_noun("person isn’t", "people aren’t")} in this sheet"
  </button>
}
