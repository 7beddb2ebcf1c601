import icons { Icon }
import site
import widgets/dialog
import widgets/toasts
import ./report/leavers { Leaver, are_true_to }
import ./report/preview { Preview }
import ./report/receipt { Receipt }
import ./state/discarding
import ./state/importing
import ./state/progress
import ./state/source
import ./state/staff
import ./state/wizard
import ./views/directory_dialog { DirectoryButton }
import ./views/done_step { DoneStep }
import ./views/match_step { MatchStep }
import ./views/paste_step { PasteStep }
import ./views/review_step { ReviewStep }
import ./views/run_on_list
import ./views/steps { StepList }

const config = site.Config { base: "./" }

// The directory is written in three places, and the claims below say who may reach each. The other
// two here only save the paste and her progress.
claim never uses Storage.set except [
  staff.save,
  staff.undo_save,
  staff.replace_with,
  source.change_pasted,
  progress.change,
]

// Nothing but the review's Import button saves a plan, and it's the one that the review draws.
claim never uses staff.save except [review_step.ImportButton]
claim never uses Preview.apply_to except [review_step.ImportButton]

claim before Preview.apply_to(applied, _) {
  any importing.shown_plan() returned shown { identical(applied, shown) }
}

// More than a quarter of the directory only leaves once she has said yes.
claim before Preview.apply_to(applied, _) {
  keeps_three_quarters(applied) or dialog.confirm returned true
}

spec fn keeps_three_quarters(plan: Preview) -> Bool {
  plan.departure.leavers.size * 4 <= plan.before.people.size
}

// There's a receipt only for a plan that was carried out.
claim before Receipt.new(outcomes, leavers) {
  any Preview.apply_to(applied, _) returned true {
    applied.outcomes == outcomes and are_leavers_of(applied, leavers)
  }
}

spec fn are_leavers_of(plan: Preview, leavers: [Leaver]) -> Bool {
  are_true_to(leavers, plan.before, plan.departure)
}

claim never uses staff.undo_save except [done_step.UndoButton]

// The directory is only replaced outright once she has said yes to that, and not to something else.
claim never uses staff.replace_with except [
  directory_dialog.empty_directory,
  directory_dialog.restore_sample,
]

claim before staff.replace_with(_) { dialog.confirm returned true }

// Only the button under the list of run-on rows confirms them.
claim never uses source.confirm_run_ons except [run_on_list.RunOnList]

// An import is only forgotten by the action that first asks about her repairs.
claim never uses discarding.start_with except [discarding.replace_sheet]

view Page() {
  <div class="page">
    <header class="top" id="top">
      <span class="logo"><Icon name={icons.rotate_ccw}/>"Second Chances"</span>
      <StepList/>
      <DirectoryButton/>
    </header>
    <main>
      if staff.warning is some(warning) { <p class="alert warning" role="alert">{warning}</p> }
      match wizard.step {
        :paste => <PasteStep/>
        :columns => <MatchStep/>
        :review => <ReviewStep/>
        :done => <DoneStep/>
      }
    </main>
    <dialog.ConfirmDialog/>
    <toasts.ToastList/>
  </div>
}
