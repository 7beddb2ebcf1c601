// Opens what an earlier version left in a browser. The files in old_save/ are just as it wrote
// them.
import test_tabs { BrowserTab, css, open_tab }
import ./helpers { chart_in, headcount, sum_of, ticked_ids }

with test_tabs

const pasted: [u8] = embed "old_save/pasted.json"
const progress: [u8] = embed "old_save/progress.json"
const directory: [u8] = embed "old_save/directory.json"

// Callum left in a pass whose receipt an edit has ended. A second pass added Bo, and Ann with a
// repaired email. She then ticked Nadia, and unticked the header checkbox.
fn open_old_save() -> BrowserTab {
  tab = open_tab("/")
  tab.store(:local, "pasted", pasted.utf8_lossy())
  tab.store(:local, "progress", progress.utf8_lossy())
  tab.store(:local, "directory", directory.utf8_lossy())
  tab.reload()
  tab
}

test "what an older version had set aside comes back with the header checkbox" {
  tab = open_old_save()
  for button in ["The first line names the columns", "Review"] { tab.click(button) }
  expect sum_of(tab) == "0 additions, 0 updates, 3 unchanged, 0 rejects, 3 rows pasted"
  expect ticked_ids(tab) == ["E-117"]
  tab.click("Import, and 1 person leaves")
  expect headcount(tab) == "18" and tab.count(css(".receipts li")) == 2
  expect chart_in(tab, "leavers.csv") == ["E-118 under E-116", "E-117 under E-102"]
  tab.click("Start a new import")
  expect not tab.is_visible("Discard your repairs?") and tab.value("Spreadsheet rows") == ""
}

test "a repair that an older version knew had gone in isn't asked about" {
  tab = open_old_save()
  tab.type("Spreadsheet rows", "")
  tab.click("Try a messy sample")
  expect tab.texts(css(".found")) == ["28 rows in 9 columns"]
}

test "an older version's receipt is still set aside, until the checkbox is back, through reloads" {
  tab = open_old_save()
  tab.click("Match")
  tab.type("Use Column 1 as", "Employee ID")
  tab.reload()
  expect tab.is_disabled("Take away")
  for button in ["Paste", "The first line names the columns", "Review", "Untick all"] {
    tab.click(button)
  }

  tab.reload()
  tab.click("Take away")
  expect tab.count(css(".receipts li")) == 1
  expect chart_in(tab, "leavers.csv") == ["E-118 under E-116"]
}
