import icons { Icon }
import site
import widgets/toasts
import ./views/paste_step { PasteStep }

const config = site.Config { base: "./" }

view Page() {
  <div class="page">
    <header class="top">
      <span class="logo"><Icon name={icons.rotate_ccw}/>"Second Chances"</span>
    </header>
    <main>
      <PasteStep/>
    </main>
    <toasts.ToastList/>
  </div>
}
