// The second step: what each column is, how rows are matched, what a blank means, and whom the
// sheet lists.
import icons { Icon }
import ../rules/dates { DateOrder }
import ../rules/person { Key }
import ../rules/settings { Blanks, Role, Scope, Settings }
import ../rules/sheet { is_blank, tidy }
import ../state/current
import ../state/matching
import ../state/source
import ../state/staff
import ../state/wizard
import ./steps { ActionBar, StepHeading }

pub view MatchStep() {
  <StepHeading title="How should these rows be read?">
    "The columns are guessed from their names. Check them, and choose how rows meet the directory."
  </StepHeading>
  <div class="halves">
    <section class="panel">
      <h2>"Columns"</h2>
      for column, header in source.sheet.headers key column {
        <Column column={column} header={header}/>
      }
    </section>
    <div class="panel stack">
      <KeyChoice/>
      <BlanksChoice/>
      <ScopeChoice/>
      if current.settings.column(:start_date) is not none { <DateChoice/> }
    </div>
  </div>
  <ActionBar back={:paste}>
    <Outlook/>
    <button
      class="primary"
      disabled={not wizard.can_go_to(:review)}
      on.click={wizard.go_to(:review)}
    >
      "Preview"<Icon name={icons.arrow_right}/>
    </button>
  </ActionBar>
}

view Column(column: Size, header: Str) {
  live filled = source.sheet.rows.map(row => tidy(row.cell(column))).filter(cell => cell != "")
  live role = current.settings.roles.get(column) else Role.ignored

  blanks = source.sheet.rows.size - @filled.size

  <div class="column" class.ignored={@role == :ignored}>
    <div>
      <strong>{header}</strong>
      if blanks > 0 { <span class="badge">"{blanks.with_commas()} blank"</span> }
      <small>{@filled[..min(3, @filled.size)].join(" · ")}</small>
    </div>
    <Icon name={icons.arrow_right}/>
    <select aria-label="Use {header} as" value={@role} on.change={matching.assign(column, value)}>
      for choice in Role.all { <option value={choice.name}>{choice.label}</option> }
    </select>
  </div>
}

view KeyChoice() {
  <fieldset>
    <legend><h2>"Match people by"</h2></legend>
    for by_key in Key.all {
      <Choice
        name="key"
        title={by_key.field.label}
        is_chosen={current.settings.key == by_key}
        on.choose={matching.choose(Settings { ..current.settings, key: by_key })}
      >
        if current.settings.column(by_key.field) is some(column) {
          found = source.sheet.rows.count(
            row => staff.directory.one_meant_by(by_key, tidy(row.cell(column))) is not none
          )
          "Recognizes {found.with_noun("row", "rows")}."
        } else {
          "No column has this yet."
        }
      </Choice>
    }
  </fieldset>
}

view BlanksChoice() {
  fn choose(blanks: Blanks) { matching.choose(Settings { ..current.settings, blanks }) }

  <fieldset>
    <legend><h2>"A blank cell means"</h2></legend>
    <Choice
      name="blanks"
      title="Leave alone"
      is_chosen={current.settings.blanks == :leave_alone}
      on.choose={choose(:leave_alone)}
    >
      "The directory keeps what it has."
    </Choice>
    <Choice
      name="blanks"
      title="Erase"
      is_chosen={current.settings.blanks == :erase}
      on.choose={choose(:erase)}
    >
      "The directory’s value is cleared."
    </Choice>
  </fieldset>

  erased = current.preview.erased_count()

  if erased > 0 {
    <p class="alert warning">
      "This will erase {erased.with_noun("value", "values")}. The preview shows each one."
    </p>
  }
}

view ScopeChoice() {
  fn choose(scope: Scope) { matching.choose(Settings { ..current.settings, scope }) }

  <fieldset>
    <legend><h2>"This sheet lists"</h2></legend>
    <Choice
      name="scope"
      title="Some of the staff"
      is_chosen={current.settings.scope == :some_staff}
      on.choose={choose(:some_staff)}
    >
      "Anyone else is left as they are."
    </Choice>
    <Choice
      name="scope"
      title="Everyone"
      is_chosen={current.settings.scope == :everyone}
      on.choose={choose(:everyone)}
    >
      "See who’s missing, and choose who leaves."
    </Choice>
  </fieldset>
}

view DateChoice() {
  <label>
    "If a date could be read two ways, like 03/04/2026"
    <select
      value={current.settings.date_order}
      on.change={matching.choose(Settings { ..current.settings, date_order: value })}
    >
      for order in DateOrder.all { <option value={order.name}>{order.label}</option> }
    </select>
  </label>
}

view Choice(name: HtmlName, title: Str, is_chosen: Bool, children: view(), on.choose) {
  <label class="choice">
    <input type="radio" name={name} aria-label={title} checked={is_chosen} on.change={on.choose()}/>
    <span><strong>{title}</strong><small>children()</small></span>
  </label>
}

view Outlook() {
  <p class="outlook" role="status">
    if wizard.can_go_to(:review) {
      tally = current.preview.tally()
      "{tally.added} to add, {tally.updated} to update, {tally.unchanged} unchanged, {tally.rejected} rejected"
    } else {
      <span class="danger">
        "Say which column has the {current.settings.key.field.noun}, to match people by."
      </span>
    }
  </p>
}
