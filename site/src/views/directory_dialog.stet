// The directory, which can be looked at from any step, emptied, or put back to the sample.
import icons { Icon }
import widgets/dialog
import ../rules/directory { Directory }
import ../sample/sample
import ../state/importing
import ../state/staff
import ./people { DownloadDirectory, People }

action empty_directory() {
  skip if running

  detail = "Everyone in it will be removed. Import your current staff list to fill it again."
  if await dialog.confirm(
    "Empty the directory?",
    detail: detail,
    accept: "Remove everyone",
    is_destructive: true,
  ) {
    importing.replace_directory(Directory())
  }
}

action restore_sample() {
  skip if running

  detail = "It takes the place of everyone who’s in the directory now."
  if await dialog.confirm(
    "Go back to the sample company?",
    detail: detail,
    accept: "Replace",
    is_destructive: true,
  ) {
    importing.replace_directory(sample.company())
  }
}

pub view DirectoryButton() {
  var is_open = false

  <button aria-label="Directory" on.click={@is_open = true}>
    <Icon name={icons.book_user}/><span class="wide-only">"Directory"</span>
    <span class="badge primary headcount">{staff.directory.people.size.with_commas()}</span>
  </button>
  if @is_open {
    <dialog.Dialog class="directory" aria-label="The directory" on.close={@is_open = false}>
      <div class="stack">
        <div class="row">
          <h2>"The directory"</h2>
          <button class="ghost icon end" aria-label="Close" on.click={@is_open = false}>
            <Icon name={icons.x}/>
          </button>
        </div>
        <div class="row">
          <DownloadDirectory/>
          <button
            class="ghost"
            disabled={staff.directory.people.is_empty()}
            on.click={empty_directory()}
          >
            "Empty it, to load your own"
          </button>
          <button class="ghost" disabled={staff.is_sample} on.click={restore_sample()}>
            "Restore the sample"
          </button>
        </div>
        <People/>
      </div>
    </dialog.Dialog>
  }
}
