// The table of additions, of updates or of unchanged rows.
import icons { Icon }
import extra/data_table { Column }
import ../report/preview { Accepted, Change }
import ../rules/outcome { Pile }
import ../state/current
import ../state/repairing
import ./cells { PersonCell, detail_columns, name_column }

fn columns_for(pile: Pile) -> List<Column> {
  first: List<Column> = [name_column(), data_table.column("number", "Row", cell_class: "card-top")]
  if pile != :updated { return first + detail_columns() }
  first + [data_table.column("changes", "Changes", cell_class: "wrap", has_data: false)]
}

pub view AcceptedRows(pile: Pile, only_strangers: Bool, on.show_all) {
  live rows = current.preview.accepted(pile)
    .filter(it => not only_strangers or current.preview.may_be_stranger(it.row))
  live columns = columns_for(pile)
  live table = data_table.table(@rows, accepted => "{accepted.row}", @columns)

  <section class="panel card stack">
    <div class="row">
      <h2 id="accepted-title" tabindex="-1">
        if only_strangers { "People whose whole name changes" } else { {pile.heading} }
      </h2>
      if only_strangers {
        <button class="small" on.click={on.show_all()}>"Show all updates"</button>
      }
      <div class="end"><data_table.Search table={@table}/></div>
    </div>
    <data_table.Table table={@table} label={pile.heading} empty="There are none in this sheet.">
      view cell(accepted, field) {
        match field {
          "number" => "{accepted.number}"
          "changes" => <Changes changes={accepted.changes}/>
          else => <PersonCell person={accepted.person} field={field}>
            <Remarks accepted={accepted} pile={pile}/>
          </PersonCell>
        }
      }
    </data_table.Table>
    <data_table.Footer table={@table}/>
  </section>
}

view Remarks(accepted: Accepted, pile: Pile) {
  if accepted.note != "" { <span class="badge warning">{accepted.note}</span> }
  if current.is_repaired(accepted.row) {
    <span class="badge primary">"Repaired"</span>
    // Undoing a repair that has been imported wouldn't take it out of the directory.
    if pile != :unchanged or current.receipts.is_empty() {
      <button
        class="link small"
        aria-label="Undo the repair of row {accepted.number}"
        on.click={repairing.withdraw_repair(accepted.row)}
      >
        "Undo"
      </button>
    }
  }
}

view Changes(changes: [Change]) {
  <ul class="changes updated">
    for change in changes {
      <li>
        <span class="muted">{change.field.label}</span>
        <span class="values">
          if change.was == "" { <em class="muted">"blank"</em> } else { <del>{change.was}</del> }
          <Icon name={icons.arrow_right}/>
          if change.now == "" {
            <span class="badge danger">"erased"</span>
          } else {
            <ins>{change.now}</ins>
          }
        </span>
      </li>
    }
  </ul>
}
