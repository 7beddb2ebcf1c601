import icons { Icon }
import site
import widgets/dialog
import widgets/toasts
import ./state/staff
import ./state/wizard
import ./views/directory_dialog { DirectoryButton }
import ./views/done_step { DoneStep }
import ./views/match_step { MatchStep }
import ./views/paste_step { PasteStep }
import ./views/review_step { ReviewStep }
import ./views/steps { StepList }

const config = site.Config { base: "./" }

view Page() {
  <div class="page">
    <header class="top" id="top">
      <span class="logo"><Icon name={icons.rotate_ccw}/>"Second Chances"</span>
      <StepList/>
      <DirectoryButton/>
    </header>
    <main>
      if staff.warning is some(warning) { <p class="alert warning" role="alert">{warning}</p> }
      match wizard.step {
        :paste => <PasteStep/>
        :columns => <MatchStep/>
        :review => <ReviewStep/>
        :done => <DoneStep/>
      }
    </main>
    <dialog.ConfirmDialog/>
    <toasts.ToastList/>
  </div>
}
