// One rejected row.
import icons { Icon }
import ../report/causes { Reject }
import ../report/reasons { name_of, reason }
import ../state/current
import ../state/spotlight
import ./alike_rows { AlikeRows }
import ./repair_form { RepairForm }

pub view RejectCard(reject: Reject) {
  number = current.preview.sheet.rows[reject.row].number

  <article
    id="row-{number}"
    class="reject"
    class.ready={current.is_ready(reject.row)}
    tabindex="-1"
    aria-label="Row {number}"
  >
    <span class="number">"Row " <strong>"{number}"</strong></span>
    <div class="story">
      <h3>{name_of(current.preview, reject.row)}</h3>
      <p class="reason">{reason(current.preview, reject.row, reject.problem)}</p>
      if reject.held_up > 0 {
        <span class="badge warning chain">
          "Holding up {reject.held_up.with_noun("other row", "other rows")}"
        </span>
      }
      <AlikeRows row={reject.row}/>
    </div>
    <RepairForm row={reject.row}>
      is_waiting = current.forecast.outcomes[reject.row] is :rejected(:manager_rejected(_))
      if is_waiting and reject.root != reject.row { <LinkToRoot root={reject.root}/> }
    </RepairForm>
  </article>
}

view LinkToRoot(root: Size) {
  <button class="small root" on.click={spotlight.go_to(root)}>
    <Icon name={icons.corner_left_up}/>
    "Waiting on {name_of(current.preview, root)}, in row {current.preview.sheet.rows[root].number}"
  </button>
}
