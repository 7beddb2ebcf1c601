// What's kept, and what ends, when she goes back to Paste and changes something.
import test_tabs { BrowserTab, css, open_tab }
import ../report/files { directory_file }
import ../sample/sample
import ./helpers { chart_in, download, headcount, paste_over, review_everyone, tick, ticked_ids }

with test_tabs

const header_checkbox = "The first line names the columns"
const just_callum = "ID,Name\nE-118,Callum Reid"

fn let_theo_leave(text: Str = just_callum) -> BrowserTab {
  tab = review_everyone(text)
  tick(tab, ["E-116"])
  tab.click(css(".import"))
  tab
}

fn leaver_ids(tab: BrowserTab) -> List<Text> {
  if not tab.is_visible("Download leavers.csv") { return [] }
  chart_in(tab, "leavers.csv").map(it => "{it.cut(' ').0}")
}

// Without a header nothing is guessed, so she has to say where the ID is.
fn review_without_header(tab: BrowserTab) {
  tab.click("Match")
  tab.type("Use Column 1 as", "Employee ID")
  tab.click("Preview")
}

test "changing the header checkbox and back, or pasting the same text, keeps the receipt and Undo" {
  tab = let_theo_leave()
  tab.click("Paste")
  if each(true, false) {
    for _ in 0..2 { tab.click(header_checkbox) }
  } else {
    paste_over(tab, just_callum)
  }

  expect tab.is_enabled("Take away")
  tab.click("Take away")
  expect tab.count(css(".receipts li")) == 1 and leaver_ids(tab) == ["E-116"]
  for button in ["Undo this import", "Finish"] { tab.click(button) }
  expect headcount(tab) == "18" and chart_in(tab, "directory.csv").has("E-118 under E-116")
  expect download(tab, "directory.csv") == directory_file(sample.company())
}

test "a file's text is still the same once the box has changed its line ends" {
  tab = open_tab("/")
  tab.add_file("staff.csv", "text/csv", just_callum.replace("\n", each("\r\n", "\r")).bytes)
  tab.drop_files("Spreadsheet rows", ["staff.csv"])
  for button in ["Review", "Finish", "Paste"] { tab.click(button) }
  paste_over(tab, just_callum)
  expect tab.is_enabled("Take away")
}

test "her choices and ticks come back with the checkbox, whatever she chose meanwhile" {
  tab = review_everyone(just_callum)
  tick(tab, ["E-116"])
  for button in ["Paste", header_checkbox] { tab.click(button) }
  if each(false, true) { review_without_header(tab) }
  tab.reload()
  for button in ["Paste", header_checkbox, "Review"] { tab.click(button) }
  expect ticked_ids(tab) == ["E-116"]
}

test "mending a reject in the pasted text ends the receipt, but leavers.csv keeps its people" {
  text = "ID,Name,Email\nE-101,Ingrid Halvorsen,\nE-201,Ann Roe,bad"
  tab = review_everyone(text)
  tick(tab, ["E-118"])
  for button in ["Import, and 1 person leaves", "Paste"] { tab.click(button) }
  paste_over(tab, text.replace("bad", "ann@x.org"))
  tab.reload()
  tab.click("Review")
  tick(tab, ["E-117"])
  tab.click("Import 1 row, and 1 person leaves")
  expect headcount(tab) == "17" and tab.count(css(".receipts li")) == 1
  expect leaver_ids(tab) == ["E-118", "E-117"]

  for button in ["Undo this import", "Import 1 row"] { tab.click(button) }
  expect headcount(tab) == "18" and leaver_ids(tab) == ["E-118"]

  tab.click("Start a new import")
  paste_over(tab, "ID,Name\nE-202,Bo Diaz")
  for button in ["Review", "Import 1 row"] { tab.click(button) }
  expect leaver_ids(tab) == []
}

test "an import with the checkbox changed ends the earlier receipts, but not leavers.csv" {
  tab = let_theo_leave()
  for button in ["Paste", header_checkbox] { tab.click(button) }
  review_without_header(tab)
  expect tab.is_disabled("Take away")
  tab.click("Finish")
  expect tab.count(css(".receipts li")) == 1 and leaver_ids(tab) == ["E-116"]

  for button in ["Undo this import", "Paste", header_checkbox] { tab.click(button) }
  expect tab.is_disabled("Take away") and headcount(tab) == "17"
}

test "a row that's added under an earlier leaver names them, and is offered a manager who stays" {
  tab = let_theo_leave()
  tab.click("Paste")
  paste_over(tab, "ID,Name,Manager\nE-201,Ann Roe,Theo Lindqvist")
  tab.reload()
  for button in ["Match", "Everyone", "Preview"] { tab.click(button) }
  expect tab.texts(css(".reason")) == ["Reports to Theo Lindqvist (E-116), who is a leaver."]
  expect tab.texts(css(".fix")) == ["Use Marcus Oyelaran (E-102)"]

  tick(tab, ["E-102"])
  for button in ["Import, and 1 person leaves", "Keep repairing"] { tab.click(button) }
  expect tab.texts(css(".fix")) == ["Use Ingrid Halvorsen (E-101)"]
}
