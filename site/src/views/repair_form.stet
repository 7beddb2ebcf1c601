// The fields in which a rejected row is repaired, and what a retry would make of them.
import icons { Icon }
import ../report/preview { Preview }
import ../report/reasons { columns_at_fault, reason }
import ../state/current
import ../state/repairing
import ../state/source
import ./suggestions { ManagerField, Suggestions }

const pause_in_typing = 600ms

fn faults(preview: Preview, row: Size) -> List<Size> {
  :rejected(problem) = preview.outcomes[row] else return []
  columns_at_fault(preview, row, problem)
}

pub view RepairForm(row: Size, children: view()) {
  var shows_all = false
  live pasted = source.sheet.rows[row]
  live cells = current.forecast.sheet.rows[row].cells
  live first_faults = faults(current.preview, row)
  live faults_left = faults(current.forecast, row)

  <div class="repair">
    <div class="fields">
      for column, cell in @cells key column {
        is_edited = cell != @pasted.cell(column)
        if @shows_all or is_edited or @first_faults.has(column) or @faults_left.has(column) {
          <CellField row={row} column={column} text={cell} is_at_fault={@faults_left == [column]}/>
        }
      }
    </div>
    <div class="row tools">
      <Prospect row={row}/>
      <Suggestions row={row}/>
      children()
      <span class="row end">
        if current.is_repaired(row) {
          <button
            class="ghost small"
            aria-label="Undo the repair of row {@pasted.number}"
            on.click={repairing.repair(row, @pasted.cells)}
          >
            <Icon name={icons.undo_2}/>"Undo"
          </button>
        }
        <button
          class="ghost small"
          aria-label="All cells of row {@pasted.number}"
          aria-pressed={@shows_all}
          on.click={@shows_all = not @shows_all}
        >
          <Icon name={icons.pencil}/>"All cells"
        </button>
      </span>
    </div>
  </div>
}

view CellField(row: Size, column: Size, text: Str, is_at_fault: Bool) {
  var unsent: Text? = none

  fn send() {
    typed = @unsent.take() else return
    repairing.set_cell(row, column, typed)
  }

  action hear(typed: Text) {
    restart if running

    @unsent = typed
    if current.is_large { await sleep(pause_in_typing) }
    send()
  }

  header = source.sheet.header(column)
  name = "{header} in row {source.sheet.rows[row].number}"

  // A field drops line breaks, which the import reads as spaces.
  shown = @unsent else text.replace("\n", " ").replace("\r", " ")

  <label on.focusout={send()}>
    <span class="header">{header}</span>
    if current.settings.column(:manager) == column {
      <ManagerField name={name} text={shown} is_at_fault={is_at_fault} on.input={hear(value)}/>
    } else {
      <input
        aria-label={name}
        aria-invalid={is_at_fault}
        autocomplete="off"
        spellcheck="false"
        value={shown}
        on.input={hear(value)}
      />
    }
  </label>
}

view Prospect(row: Size) {
  outcome = current.forecast.outcomes[row]

  <p class="prospect" role="status">
    match outcome {
      :added(_) => <Ready>"Will go in as an addition"</Ready>
      :updated(_) => <Ready>"Will go in as an update"</Ready>
      :unchanged(_) => <Ready>"Will count as unchanged"</Ready>
      :rejected(problem) => if current.is_repaired(row)
          or outcome != current.preview.outcomes[row] {
        <span class="danger">"Not yet. {reason(current.forecast, row, problem)}"</span>
      }
    }
  </p>
}

view Ready(children: view()) {
  <strong class="row success"><Icon name={icons.circle_check}/> children()</strong>
}
