// Says that a reject was pasted just like other rows, and lets her tell them apart.
import ../state/current
import ../state/repairing
import ../state/source

pub view AlikeRows(row: Size) {
  live others = source.sheet.rows_like(row).filter(other => other != row)

  if @others.is_empty() { return }

  <div class="alike">
    if current.rows_told_apart.has(row) {
      <p>"Pasted just like {name_rows(@others)}, but a different person."</p>
      <button class="small" on.click={repairing.rejoin(row)}>"Repair them together again"</button>
    } else {
      <p>"Pasted just like {name_rows(@others)}, so they’re repaired together."</p>
      <button class="small" on.click={repairing.tell_apart(row)}>
        "These are different people"
      </button>
    }
  </div>
}

fn name_rows(rows: [Size]) -> Text {
  var numbers = rows.map(row => "{source.sheet.rows[row].number}")
  last = numbers.pop() else panic("there's another row")
  if numbers.is_empty() { "row {last}" } else { "rows {numbers.join(", ")} and {last}" }
}
