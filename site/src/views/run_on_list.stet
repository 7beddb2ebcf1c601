// The rows that run over several lines, which she has to look at before going on.
import icons { Icon }
import extra/code_view
import ../rules/run_ons { RunOn }
import ../state/source

pub view RunOnList() {
  live asked = Set.of(source.unconfirmed.map(it => it.first_line))

  run_ons =
    source.sheet.run_ons.sorted_by(it => (not it.may_be_several, not @asked.has(it.first_line)))

  <section class="run-ons stack" class.asking={@asked.size > 0} tabindex="-1">
    <div>
      <h3>"{run_ons.size.with_noun("row runs", "rows run")} over several lines"</h3>
      <p role="status">
        if @asked.size > 0 {
          "Quotation marks join these lines. If they’re separate people, remove the marks in the box above."
          if @asked.size < run_ons.size {
            <strong>
              " {@asked.size.with_noun("row is", "rows are")} new or changed since you confirmed."
            </strong>
          }
        } else {
          "You’ve confirmed that each is one row."
        }
      </p>
    </div>
    <ul tabindex="0" aria-label="Rows that run over several lines">
      for run_on in run_ons row_height 80 {
        <Lines run_on={run_on} is_confirmed={not @asked.has(run_on.first_line)}/>
      }
    </ul>
    if @asked.size > 0 {
      <div class="row">
        <button on.click={source.confirm_run_ons()}>
          <Icon name={icons.check}/>"Confirm that each is one row"
        </button>
      </div>
    }
  </section>
}

view Lines(run_on: RunOn, is_confirmed: Bool) {
  <li>
    <h4 class="row">
      "Lines {run_on.first_line} to {run_on.last_line} "
      if run_on.may_be_several { <span class="badge danger">"Possibly several people"</span> }
      if is_confirmed { <span class="badge success">"Confirmed"</span> }
    </h4>
    <code_view.Lines text={run_on.text} first_number={u32(run_on.first_line)} wrap={true}/>
  </li>
}
