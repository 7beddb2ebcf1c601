// Takes IDs that have lost or gained leading zeros through the whole page.
import csv
import test_tabs { BrowserTab, css, open_tab }
import ./helpers { download, sum_of }

with test_tabs

const four_people = """
  ID,Name,Email,Title,Manager
  00007,Ann Roe,ann@x.org,Chief,
  00042,Bo Diaz,bo@x.org,Cook,00007
  315,Cy Wu,cy@x.org,Porter,00042
  E-007,Di Ito,di@x.org,Clerk,00007
  """

fn open_with_four_people() -> BrowserTab {
  tab = open_tab("/")
  for button in ["Directory", "Empty it, to load your own", "Remove everyone", "Close"] {
    tab.click(button)
  }

  tab.paste("Spreadsheet rows", four_people)
  for button in ["Review", "Import 4 rows"] { tab.click(button) }
  tab
}

fn match_anew(tab: BrowserTab, text: Str) {
  tab.click("Start a new import")
  tab.paste("Spreadsheet rows", text)
  tab.click("Match columns")
}

// Each person's ID and their manager's, as in "00042 under 00007".
fn chart_in(tab: BrowserTab, file: Str) -> List<Text> {
  csv.rows(download(tab, file), ',')[1..].map(cells => "{cells[0]} under {cells[7]}")
}

test "other IDs are new people, and are stored as they're written" {
  tab = open_with_four_people()
  match_anew(tab, "ID,Name\nE-7,Ed Fox\n70,Flo Gill\n7.0,Gus Hart")
  tab.click("Preview")
  expect sum_of(tab) == "3 additions, 0 updates, 0 unchanged, 0 rejects, 3 rows pasted"
  tab.click("Import 3 rows")
  expect chart_in(tab, "directory.csv")[4..] == ["E-7 under ", "70 under ", "7.0 under "]
}

test "an ID can be of any length, or all zeros" {
  tab = open_with_four_people()
  match_anew(tab, "ID,Name\n012345678901234567890,Ed Fox\n000,Flo Gill")
  for button in ["Preview", "Import 2 rows"] { tab.click(button) }
  match_anew(tab, "ID,Name\n12345678901234567890,Ed Fox\n12345678901234567891,Gus Hart\n0,Flo Gill")
  expect tab.is_visible("Recognizes 2 rows.")
  tab.click("Preview")
  expect sum_of(tab) == "1 addition, 0 updates, 2 unchanged, 0 rejects, 3 rows pasted"
  expect tab.texts(css("tbody strong")) == ["Gus Hart"]
}
