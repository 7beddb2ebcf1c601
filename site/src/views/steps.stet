// The parts that frame each step: the list of steps, the heading and the bar of buttons.
import icons { Icon }
import ../state/progress { Step }
import ../state/wizard

pub view StepList() {
  <nav aria-label="Steps">
    for step in Step.all {
      is_past = Int(step) < Int(wizard.step)
      <button
        class="plain"
        class.past={is_past}
        aria-label={step.label}
        aria-current={if step == wizard.step { "step" } else { "false" }}
        disabled={not wizard.can_go_to(step)}
        on.click={wizard.go_to(step)}
      >
        <span class="dot">
          if is_past { <Icon name={icons.check}/> } else { "{Int(step) + 1}" }
        </span>
        <span class="name">{step.label}</span>
      </button>
    }
  </nav>
}

pub view StepHeading(title: Str, children: view()) {
  <hgroup>
    <h1 id="step-title" tabindex="-1">{title}</h1>
    <p>children()</p>
  </hgroup>
}

pub view ActionBar(back: Step, children: view()) {
  <footer class="panel row actions">
    <button class="ghost wide-only" on.click={wizard.go_to(back)}>
      <Icon name={icons.arrow_left}/>"Back"
    </button>
    children()
  </footer>
}
