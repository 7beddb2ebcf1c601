// One rejected row.
import ../report/causes { Reject }
import ../report/reasons { name_of, reason }
import ../state/wizard
import ./repair_form { RepairForm }

pub view RejectCard(reject: Reject) {
  number = wizard.preview.sheet.rows[reject.row].number

  <article
    id="row-{number}"
    class="reject"
    class.ready={wizard.forecast.outcomes[reject.row] is not :rejected(_)}
    tabindex="-1"
    aria-label="Row {number}"
  >
    <span class="number">"Row " <strong>"{number}"</strong></span>
    <div class="story">
      <h3>{name_of(wizard.preview, reject.row)}</h3>
      <p class="reason">{reason(wizard.preview, reject.row, reject.problem)}</p>
      <Chain reject={reject}/>
    </div>
    <RepairForm row={reject.row}/>
  </article>
}

view Chain(reject: Reject) {
  if reject.held_up > 0 {
    <span class="badge warning chain">
      "Holding up {reject.held_up.with_noun("other row", "other rows")}"
    </span>
  } else if reject.problem is :manager_rejected(above) and above != reject.root {
    root_number = wizard.preview.sheet.rows[reject.root].number
    <span class="badge warning chain">
      "It starts with {name_of(wizard.preview, reject.root)}, in row {root_number}"
    </span>
  }
}
