// The text that was pasted, and the sheet that it reads as.
import json { Json }
import storage
import ../rules/run_ons { Confirmed }
import ../rules/sheet { Sheet, seems_to_have_header }

// `has_header` is none until the administrator says, and is guessed meanwhile.
data Pasted { text: Text = "", has_header: Bool? = none, confirmed: Confirmed = Confirmed([]) }

Pasted is Json

data Reading { sheet: Sheet = Sheet {}, complaint: Text? = none }

live pasted = storage.slot("pasted", Pasted {})

pub live text = @pasted.value.text
pub live has_header = @pasted.value.has_header else seems_to_have_header(@text)

live reading = read_pasted(@text, @has_header)
pub live sheet = @reading.sheet
pub live complaint = @reading.complaint
pub live unconfirmed = @pasted.value.confirmed.leaves_out(@sheet.run_ons)

// What the text would read as if she changed the header checkbox.
pub fn switched_sheet() -> Sheet { read_pasted(@text, not @has_header).sheet }

// Every write goes through here, so that app.stet can rule out any other.
fn change_pasted(make_change: pure fn(edit Pasted)) { @pasted.change(make_change) }

pub fn set_text(new_text: Str) { change_pasted(it => it.text = new_text) }

pub fn set_has_header(choice: Bool) { change_pasted(it => it.has_header = choice) }

pub fn confirm_run_ons() {
  listed = Confirmed(@sheet.run_ons)
  change_pasted(it => it.confirmed = copy listed)
}

// Takes a different spreadsheet, whose header is guessed afresh and of which nothing is confirmed.
pub fn open(new_text: Str) { change_pasted(it => it = Pasted { text: new_text }) }

fn read_pasted(source: Str, is_headed: Bool) -> Reading {
  read = Sheet.read(source, is_headed) catch error {
    advice = match error.kind {
      :bare_cr => "has a stray line ending in it"
      :unclosed_quote => "opens a quotation mark that isn’t closed before the row ends"
      else => "has a quotation mark out of place"
    }

    return Reading {
      complaint: "Line {error.line} {advice}, so the rows can’t be told apart. Mend it in the box above.",
    }
  }

  Reading { sheet: read }
}
