// Which step she's on, and which she may go to.
import ./current
import ./progress { Step }
import ./source

live furthest_step: Step = if source.sheet.rows.is_empty() or not source.unconfirmed.is_empty() {
  :paste
} else if current.settings.column(current.settings.key.field) is none {
  :columns
} else if current.final_receipt is not none {
  :done
} else {
  :review
}

pub live step = Step.all[min(Int(progress.saved.step), Int(@furthest_step))]

pub fn can_go_to(next: Step) -> Bool { Int(next) <= Int(@furthest_step) }

pub fn go_to(next: Step) {
  progress.change(it => it.step = next)
  Window.focus("step-title")
  Window.scroll_to("top")
}
