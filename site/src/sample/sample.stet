// Alder & Co., a made-up furniture maker, and a spreadsheet with the usual things wrong with it.
import ../rules/directory { Directory }
import ../rules/plan { Plan }
import ../rules/settings { Settings }
import ../rules/sheet { Sheet }

const directory_file: [u8] = embed "directory.csv"
const sheet_file: [u8] = embed "sheet.csv"

pub fn messy_sheet() -> Text { sheet_file.utf8_lossy() }

pub fn company() -> Directory {
  staff = Sheet.read(directory_file.utf8_lossy(), true) catch _ { panic("the sample is valid CSV") }
  Plan(Directory(), staff, Settings.guess(staff)).after
}
