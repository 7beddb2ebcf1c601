// Help with a repair: fixes that take one click, and a search for managers.
import icons { Icon }
import text_search
import widgets/combobox
import ../report/fixes { Fix, suggest_fixes }
import ../rules/person { Person }
import ../state/current
import ../state/repairing

const max_matches = 8

pub view Suggestions(row: Size) {
  live fixes = suggest_fixes(current.forecast, row, told_apart: current.rows_told_apart)

  for at, fix in @fixes key at {
    <button class="small fix" on.click={repairing.apply(fix.edits)}>
      <Icon name={icons.wand_sparkles}/>{fix.label}
    </button>
  }
}

pub view ManagerField(name: Str, text: Str, is_at_fault: Bool, on.input: Text) {
  var is_searching = false
  live matches = if @is_searching { people_like(text) } else { List<Person>() }

  <combobox.Combobox
    aria-label={name}
    aria-invalid={is_at_fault}
    text={text}
    options={@matches}
    no_options=""
    on.focusin={@is_searching = true}
    on.focusout={@is_searching = false}
    on.input={on.input(value)}
    on.pick={on.input(handle_of(value))}
  >
    view row(person) {
      "{person.name} " <small class="muted">"{handle_of(person)} {person.title}"</small>
    }
  </combobox.Combobox>
}

fn handle_of(person: Person) -> Text { person.surest_handle_by(current.settings.key) }

fn people_like(typed: Str) -> List<Person> {
  var found = List<Person>()
  for person in current.preview.after.people {
    // Once the cell says exactly who is meant, a list would only cover the buttons under it.
    if handle_of(person) == typed { return [] }
    if text_search.contains(person.handles().join(" "), typed.trim()) { found.push(copy person) }
    if found.size == max_matches { break }
  }

  found
}
