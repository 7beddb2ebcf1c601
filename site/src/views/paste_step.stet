// The first step, where the spreadsheet comes in.
import icons { Icon }
import uploads
import widgets/toasts
import ../sample/sample
import ../state/discarding
import ../state/editing
import ../state/source
import ../state/staff
import ../state/wizard
import ./run_on_list { RunOnList }

action open_file(files: List<File>) {
  restart if running

  file = files.first() else return
  if await Files.read_text(file) is some(text) {
    discarding.replace_sheet(text)
  } else {
    toasts.show(
      "That file isn’t UTF-8 text. Save it as “CSV UTF-8”, or copy its cells and paste them.",
      kind: :error,
    )
  }
}

pub view PasteStep() {
  <div class="welcome">
    <Pitch/>
    <uploads.DropZone class="panel stack" on.files={open_file(value)}>
      <div class="row">
        <h2>"Your rows"</h2>
        <uploads.FileButton
          class="ghost small end"
          accept=".csv,.tsv,.txt"
          multiple={false}
          on.files={open_file(value)}
        >
          <Icon name={icons.folder_open}/>"Open a file"
        </uploads.FileButton>
        <button
          class="ghost small"
          disabled={source.text == "" and not discarding.has_repairs_to_lose()}
          on.click={discarding.replace_sheet("")}
        >
          "Clear"
        </button>
      </div>
      // A spreadsheet copies a picture of the cells too, which the drop zone would take for a file.
      <textarea
        aria-label="Spreadsheet rows"
        placeholder="Paste cells from Excel or Sheets,\nor drop a CSV file here."
        wrap="off"
        spellcheck="false"
        value={source.text}
        on.input={editing.edit_text(value)}
        on.paste={event.stop_propagation()}
      ></textarea>
      <Findings/>
    </uploads.DropZone>
  </div>
}

view Pitch() {
  <div class="pitch">
    <h1 id="step-title" tabindex="-1">"Every row deserves a " <em>"second chance."</em></h1>
    <p>
      "Load a messy staff spreadsheet into your directory of {staff.directory.people.size.with_noun("person", "people")}. "
      "See each change first, repair the rejects where they stand, and send them through again."
    </p>
    <ul>
      <li><Icon name={icons.equal}/>"Every row is accounted for"</li>
      <li><Icon name={icons.network}/>"Nobody gets a manager who doesn’t exist"</li>
      <li><Icon name={icons.repeat}/>"Importing twice changes nothing"</li>
      <li><Icon name={icons.lock}/>"Nothing leaves this browser"</li>
    </ul>
    if staff.is_sample {
      <small class="muted">
        "The directory starts as a made-up company. To use your own, open Directory and empty it."
      </small>
    }
  </div>
}

view Findings() {
  sheet = source.sheet

  if source.complaint is some(complaint) {
    <p class="alert danger" role="alert">{complaint}</p>
  } else if sheet.headers.is_empty() {
    <div class="row">
      <span class="muted">"Nothing to hand?"</span>
      <button class="primary end" on.click={discarding.replace_sheet(sample.messy_sheet())}>
        <Icon name={icons.sparkles}/>"Try a messy sample"
      </button>
    </div>
  } else {
    if not sheet.run_ons.is_empty() { <RunOnList/> }
    <div class="row">
      <div>
        <p class="found" role="status">
          <strong>{sheet.rows.size.with_noun("row", "rows")}</strong>
          " in {sheet.headers.size.with_noun("column", "columns")}"
          if sheet.empty_lines > 0 {
            ", not counting {sheet.empty_lines.with_noun("empty line", "empty lines")}"
          }
          if sheet.run_on_lines() > 0 {
            ", with {sheet.run_on_lines().with_noun("more line", "more lines")} inside quoted cells"
          }
        </p>
        <label>
          <input
            type="checkbox"
            checked={source.has_header}
            on.change={editing.set_has_header(checked)}
          />
          "The first line names the columns"
        </label>
      </div>
      <button
        class="primary end"
        disabled={not wizard.can_go_to(:columns)}
        on.click={wizard.go_to(:columns)}
      >
        "Match columns"<Icon name={icons.arrow_right}/>
      </button>
    </div>
  }
}
