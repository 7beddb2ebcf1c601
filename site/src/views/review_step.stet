// The third step, which shows what the import would do.
import icons { Icon }
import widgets/tabs
import widgets/toasts
import ../rules/outcome { rejected_only_in }
import ../state/current
import ../state/importing
import ../state/repairing
import ../state/wizard
import ./accepted { AcceptedRows }
import ./ledger { Ledger }
import ./missing_people { LinkToMissing, MissingPeople }
import ./rejects { Rejects }
import ./steps { ActionBar, StepHeading }

pub view ReviewStep() {
  var pile = current.preview.tally().most_pressing()
  var wants_strangers = false
  live strangers = current.preview.stranger_count()
  live only_strangers = @wants_strangers and @pile == :updated and @strangers > 0

  fn show_strangers() {
    (@pile, @wants_strangers) = (:updated, true)
    Window.focus("accepted-title")
    Window.scroll_to("accepted-title")
  }

  task forget_strangers {
    run while not @only_strangers

    @wants_strangers = false
  }

  <div class="row">
    <StepHeading title="Here’s what would happen">
      "The directory doesn’t change until you import."
    </StepHeading>
    if not current.absences.is_empty() { <LinkToMissing/> }
  </div>
  <Ledger pile={edit @pile}/>
  <tabs.Panel id="piles" class="stack pile-panel">
    if @pile == :rejected {
      <Rejects/>
    } else {
      <AcceptedRows
        key={(@pile, @only_strangers)}
        pile={@pile}
        only_strangers={@only_strangers}
        on.show_all={@wants_strangers = false}
      />
    }
  </tabs.Panel>
  if current.settings.scope == :everyone { <MissingPeople/> }
  <ActionBar back={:columns}>
    if current.needs_retry {
      <Retry/>
    } else {
      <Import strangers={@strangers} on.show_strangers={show_strangers()}/>
    }
  </ActionBar>
}

view Retry() {
  live freed = rejected_only_in(current.preview.outcomes, current.forecast.outcomes)
  live lost = rejected_only_in(current.forecast.outcomes, current.preview.outcomes)

  fn retry() {
    left = current.forecast.tally().rejected
    kind: toasts.Kind = if @freed > 0 { :success } else { :warning }
    toasts.show(
      "{@freed.with_noun("row", "rows")} went through, with {left} still rejected.",
      kind: kind,
    )
    repairing.retry()
    wizard.go_to(:review)
  }

  <p class="outlook">
    "{@freed} of {current.preview.tally().rejected.with_noun("reject", "rejects")} would now go through."
    if @lost > 0 {
      <span class="danger">" {@lost.with_noun("other row", "other rows")} would be rejected."</span>
    }
  </p>
  <button class="primary" on.click={retry()}><Icon name={icons.rotate_ccw}/>"Retry rejects"</button>
}

view Import(strangers: Int, on.show_strangers) {
  tally = current.preview.tally()
  changes = tally.added + tally.updated

  <p class="outlook">
    if tally.rejected > 0 {
      "{tally.rejected.with_noun("reject stays", "rejects stay")} out, to repair now or later."
    } else if changes == 0 and current.leaver_count > 0 {
      "No row changes anything."
    } else if changes == 0 and not current.absences.is_empty() {
      "No row changes anything, but {current.absences.size.with_noun("person is", "people are")} in no row."
    } else if changes == 0 {
      "The directory already says all of this."
    } else {
      "Every row goes through."
    }
  </p>
  if strangers > 0 {
    <button class="strangers" on.click={on.show_strangers()}>
      <Icon name={icons.triangle_alert}/>
      {strangers.with_noun("update may be a different person", "updates may be different people")}
    </button>
  }
  <ImportButton changes={changes} leavers={current.leaver_count}/>
}

view ImportButton(changes: Int, leavers: Int) {
  <button class="primary import" on.click={await importing.import_rows()}>
    {import_label(changes, leavers)}
    <Icon name={icons.arrow_right}/>
  </button>
}

fn import_label(changes: Int, leavers: Int) -> Text {
  rows = changes.with_noun("row", "rows")
  leaving = leavers.with_noun("person leaves", "people leave")
  match (changes, leavers) {
    (0, 0) => "Finish"
    (_, 0) => "Import {rows}"
    (0, _) => "Import, and {leaving}"
    else => "Import {rows}, and {leaving}"
  }
}
