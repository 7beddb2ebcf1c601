import csv
import test_tabs { BrowserTab, css, open_tab }

pub fn match_sample() -> BrowserTab {
  tab = open_tab("/")
  tab.click("Try a messy sample")
  tab.click("Match columns")
  tab
}

pub fn match_rows(text: Str) -> BrowserTab {
  tab = open_tab("/")
  tab.type("Spreadsheet rows", text)
  tab.click("Match columns")
  tab
}

pub fn review_sample() -> BrowserTab {
  tab = match_sample()
  tab.click("Preview")
  tab
}

pub fn review_rows(text: Str) -> BrowserTab {
  tab = match_rows(text)
  tab.click("Preview")
  tab
}

pub fn review_everyone(text: Str) -> BrowserTab {
  tab = open_tab("/")
  tab.paste("Spreadsheet rows", text)
  for button in ["Match columns", "Everyone", "Preview"] { tab.click(button) }
  tab
}

pub fn missing_ids(tab: BrowserTab) -> List<Text> {
  tab.texts(css(".missing .name + small")).map(text => "{text.cut(' ').0}")
}

pub fn tick(tab: BrowserTab, ids: [Str]) {
  for id in ids { tab.click(css(".missing input[aria-label*='({id})']")) }
}

pub fn ticked_ids(tab: BrowserTab) -> List<Text> {
  tab.texts(css(".missing label:has(:checked) small")).map(text => "{text.cut(' ').0}")
}

// Changes the rows in one edit, where `type` would empty the box and go a key at a time.
pub fn paste_over(tab: BrowserTab, text: Str) {
  tab.press_in("Spreadsheet rows", "ctrl+a")
  tab.paste("Spreadsheet rows", text)
}

// Leaves the directory's dialog open, with its question showing.
pub fn ask_to_empty_directory(tab: BrowserTab) {
  for button in ["Directory", "Empty it, to load your own"] { tab.click(button) }
}

pub fn empty_directory(tab: BrowserTab) {
  ask_to_empty_directory(tab)
  tab.click("Remove everyone")
  expect tab.is_visible("Nobody yet. Import your staff list to fill it.")
  tab.click("Close")
}

pub fn restore_sample(tab: BrowserTab) {
  for button in ["Directory", "Restore the sample", "Replace", "Close"] { tab.click(button) }
}

pub fn download(tab: BrowserTab, name: Str) -> Text {
  tab.click("Download {name}")
  file = tab.downloads().last() else panic("nothing was downloaded")
  expect file.name == name
  file.text()
}

// Each person's ID and their manager's, as in "E-102 under E-101".
pub fn chart_in(tab: BrowserTab, file: Str) -> List<Text> {
  csv.rows(download(tab, file), ',')[1..].map(cells => "{cells[0]} under {cells[7]}")
}

pub fn headcount(tab: BrowserTab) -> Text { tab.texts(css(".headcount")).join("") }

pub fn sum_of(tab: BrowserTab) -> Text { tab.texts(css(".term")).join(", ") }

pub fn repair_all_of_sample(tab: BrowserTab) {
  tab.click("Use priya@alder.example")
  tab.click("Keep row 26’s version")
  tab.click("Join “Buyer, Timber”")
  tab.click("It’s Omar Haddad (E-114)")
  tab.click("2 March 2027")
  tab.click("Use Rafael Duarte (E-104)")
  tab.click("Showroom Manager (E-107)")
  tab.click("Keep Marcus Oyelaran (E-102)")
}

pub fn tell_apart(tab: BrowserTab, number: Int) {
  tab.click(css("#row-{number} button", text: "These are different people"))
}
