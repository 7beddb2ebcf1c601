// The last step: what was imported, and the files to take away.
import browser
import icons { Icon }
import ../report/files { leavers_file, rejects_file }
import ../rules/outcome { Pile }
import ../state/current
import ../state/discarding
import ../state/source
import ../state/staff
import ../state/undo
import ../state/wizard
import ./people { DownloadDirectory, People }
import ./steps { StepHeading }

pub view DoneStep() {
  last = current.receipts.last() else return
  is_quiet = last.added.is_empty() and last.updated.is_empty() and last.leavers.is_empty()

  <div class="row">
    <StepHeading title={if is_quiet { "Nothing changed" } else { "The directory is updated" }}>
      "Importing these rows again would change nothing."
    </StepHeading>
    <div class="row end">
      if undo.can_undo { <UndoButton/> }
      <button on.click={discarding.replace_sheet("")}>"Start a new import"</button>
    </div>
  </div>
  <Receipts/>
  <div class="columns">
    <section class="panel parcel added">
      <Icon name={icons.book_user}/>
      <h2>"{staff.directory.people.size.with_noun("person", "people")} in the directory"</h2>
      <p class="muted">"One line for each, with their manager."</p>
      <div class="row"><DownloadDirectory class="primary"/></div>
    </section>
    <Leftovers rows={last.rejected_rows}/>
    <Leavers/>
  </div>
  <section class="panel card stack"><People/></section>
}

view UndoButton() {
  <button class="ghost" on.click={undo.undo_import()}>
    <Icon name={icons.undo_2}/>"Undo this import"
  </button>
}

view Receipts() {
  <ol class="panel receipts">
    for at, receipt in current.receipts key at {
      <li class="row">
        <strong>"Pass {at + 1}"</strong>
        for pile in Pile.all {
          if pile != :added { <span class="muted">"+"</span> }
          <span class="count {pile.name}">
            {receipt.tally.count(pile).with_noun(pile.one, pile.many)}
          </span>
        }
        <span>"= {source.sheet.rows.size.with_noun("row", "rows")} pasted"</span>
        if not receipt.leavers.is_empty() {
          <span class="count leavers end">
            {receipt.leavers.size.with_noun("leaver", "leavers")}
          </span>
        }
      </li>
    }
  </ol>
}

view Leavers() {
  if current.gone.is_empty() { return }

  <section class="panel parcel leavers">
    <Icon name={icons.door_open}/>
    <h2>{current.gone.size.with_noun("person has left", "people have left")}</h2>
    <p class="muted">"For closing their accounts. Importing it brings them back."</p>
    <div class="row">
      <button on.click={Files.download(File([leavers_file(current.gone)], "leavers.csv"))}>
        <Icon name={icons.download}/>"Download leavers.csv"
      </button>
    </div>
  </section>
}

view Leftovers(rows: [Size]) {
  if rows.is_empty() {
    <section class="panel parcel unchanged">
      <Icon name={icons.party_popper}/>
      <h2>"No row was left behind"</h2>
      <p class="muted">"So there’s no file of rejects."</p>
      <div class="row">
        <button on.click={wizard.go_to(:review)}>
          <Icon name={icons.repeat}/>"Try the same rows again"
        </button>
      </div>
    </section>
  } else {
    <section class="panel parcel rejected">
      <Icon name={icons.file_x}/>
      <h2>{rows.size.with_noun("row still fails", "rows still fail")}</h2>
      <p class="muted">"The file says why, and can be mended and imported."</p>
      <div class="row">
        <button
          on.click={Files.download(File([rejects_file(current.preview, rows)], "rejects.csv"))}
        >
          <Icon name={icons.download}/>"Download rejects.csv"
        </button>
        <button on.click={wizard.go_to(:review)}>
          <Icon name={icons.rotate_ccw}/>"Keep repairing"
        </button>
      </div>
    </section>
  }
}
