import icons { Icon }
import site
import widgets/toasts
import ./state/wizard
import ./views/match_step { MatchStep }
import ./views/paste_step { PasteStep }
import ./views/review_step { ReviewStep }
import ./views/steps { StepList }

const config = site.Config { base: "./" }

view Page() {
  <div class="page">
    <header class="top" id="top">
      <span class="logo"><Icon name={icons.rotate_ccw}/>"Second Chances"</span>
      <StepList/>
    </header>
    <main>
      match wizard.step {
        :paste => <PasteStep/>
        :columns => <MatchStep/>
        else => <ReviewStep/>
      }
    </main>
    <toasts.ToastList/>
  </div>
}
