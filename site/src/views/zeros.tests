// Takes IDs that have lost or gained leading zeros through the whole page.
import csv
import test_tabs { BrowserTab, css, open_tab, role }
import ./helpers { chart_in, download, empty_directory, missing_ids, sum_of, tick }

with test_tabs

const four_people = """
  ID,Name,Email,Title,Manager
  00007,Ann Roe,ann@x.org,Chief,
  00042,Bo Diaz,bo@x.org,Cook,00007
  315,Cy Wu,cy@x.org,Porter,00042
  E-007,Di Ito,di@x.org,Clerk,00007
  """

fn open_with_four_people() -> BrowserTab {
  tab = open_tab("/")
  empty_directory(tab)
  tab.paste("Spreadsheet rows", four_people)
  for button in ["Review", "Import 4 rows"] { tab.click(button) }
  tab
}

fn match_anew(tab: BrowserTab, text: Str) {
  tab.click("Start a new import")
  tab.paste("Spreadsheet rows", text)
  tab.click("Match columns")
}

test "a list that has lost its zeros finds everyone, and changes no ID" {
  tab = open_with_four_people()
  match_anew(
    tab,
    "ID,Name,Title,Manager\n7,Ann Roe,Chief,\n42,Bo Diaz,Chef,7\n00315,Cy Wu,Porter,42",
  )
  expect tab.texts(css(".choice:has([name=key]:checked)")) == ["Employee ID Recognizes 3 rows."]
  tab.click("Preview")
  expect sum_of(tab) == "0 additions, 1 update, 2 unchanged, 0 rejects, 3 rows pasted"
  expect tab.texts(css(".changes li")) == ["Job title Cook Chef"]
  tab.click(css(".actions .primary"))
  expect chart_in(tab, "directory.csv")
    == ["00007 under ", "00042 under 00007", "E-007 under 00007", "315 under 00042"]
}

test "other IDs are new people, and are stored as they're written" {
  tab = open_with_four_people()
  match_anew(tab, "ID,Name\nE-7,Ed Fox\n70,Flo Gill\n7.0,Gus Hart")
  tab.click("Preview")
  expect sum_of(tab) == "3 additions, 0 updates, 0 unchanged, 0 rejects, 3 rows pasted"
  tab.click("Import 3 rows")
  expect chart_in(tab, "directory.csv")[4..] == ["E-7 under ", "70 under ", "7.0 under "]
}

test "a listed or an arriving manager is found with other zeros" {
  tab = open_with_four_people()
  match_anew(tab, "ID,Name,Manager\n0051,Flo Gill,50\n0050,Ed Fox,042")
  tab.click("Preview")
  expect sum_of(tab) == "2 additions, 0 updates, 0 unchanged, 0 rejects, 2 rows pasted"
  tab.click("Import 2 rows")
  expect chart_in(tab, "directory.csv")[4..] == ["0050 under 00042", "0051 under 0050"]
}

fn preview_by_email(tab: BrowserTab, text: Str) {
  match_anew(tab, text)
  tab.click(role(:radio, "Email"))
  tab.click("Preview")
}

test "by email, lost zeros change nothing, and a former ID is found without them" {
  set_time_limit(120s)
  tab = open_with_four_people()
  preview_by_email(tab, "Email,ID,Name\nbo@x.org,42,Bo Diaz")
  expect sum_of(tab) == "0 additions, 0 updates, 1 unchanged, 0 rejects, 1 row pasted"
  tab.click(css(".actions .primary"))
  expect chart_in(tab, "directory.csv")[1] == "00042 under 00007"

  preview_by_email(tab, "Email,ID,Name\nbo@x.org,43,Bo Diaz")
  expect tab.texts(css(".changes li")) == ["Employee ID 00042 43"]
  tab.click("Import 1 row")
  preview_by_email(tab, "Email,Name,Manager\ned@x.org,Ed Fox,42")
  tab.click("Import 1 row")
  expect chart_in(tab, "directory.csv")[4..] == [" under 43"]
}

test "a full list without zeros misses just those who aren't in it, and knows a leaver" {
  tab = open_with_four_people()
  match_anew(tab, "ID,Name,Manager\n7,Ann Roe,\n315,Cy Wu,42")
  for button in ["Everyone", "Preview"] { tab.click(button) }
  expect sum_of(tab) == "0 additions, 0 updates, 2 unchanged, 0 rejects, 2 rows pasted"
  expect tab.texts(css(".missing .name")) == ["Bo Diaz", "Di Ito"]

  tick(tab, ["00042"])
  tab.click(css(".term.rejected"))
  expect tab.texts(css(".cause h2")) == ["Manager is leaving 1"]
  expect tab.texts(css("#row-3 .fix")) == ["Use Ann Roe (00007)"]
  tab.click(css(".actions .primary"))
  expect csv.rows(download(tab, "rejects.csv"), ',')[1][2..] == ["315", "Cy Wu", "42"]
  expect chart_in(tab, "leavers.csv") == ["00042 under 00007"]
}

test "by email, a row with someone's ID but not its zeros marks them" {
  tab = open_with_four_people()
  match_anew(tab, "Email,ID,Name\nrob@x.org,42,Rob Diaz")
  tab.click(role(:radio, "Email"))
  for button in ["Everyone", "Preview"] { tab.click(button) }
  expect missing_ids(tab).size == 4
  expect tab.texts(css(".missing .name:has(.badge)")) == ["Bo Diaz May be in row 2"]
}

test "in an old save with lookalikes, she's asked which one a row means" {
  tab = open_tab("/")
  tab.store(:local, "directory", `{"people":[{"id":"007","name":"Ann"},{"id":"7","name":"Bo"}]}`)
  tab.reload()
  tab.paste("Spreadsheet rows", "ID,Title\n07,Chef\n7,Cook")
  tab.click("Match columns")
  expect tab.is_visible("Recognizes 1 row.")
  tab.click("Preview")
  expect tab.texts(css(".cause h2")) == ["Which person? 1"]
  for button in ["It’s Ann (007)", "Retry rejects"] { tab.click(button) }
  expect sum_of(tab) == "0 additions, 2 updates, 0 unchanged, 0 rejects, 2 rows pasted"
}

test "an ID can be of any length, or all zeros" {
  tab = open_with_four_people()
  match_anew(tab, "ID,Name\n012345678901234567890,Ed Fox\n000,Flo Gill")
  for button in ["Preview", "Import 2 rows"] { tab.click(button) }
  match_anew(tab, "ID,Name\n12345678901234567890,Ed Fox\n12345678901234567891,Gus Hart\n0,Flo Gill")
  expect tab.is_visible("Recognizes 2 rows.")
  tab.click("Preview")
  expect sum_of(tab) == "1 addition, 0 updates, 2 unchanged, 0 rejects, 3 rows pasted"
  expect tab.texts(css("tbody strong")) == ["Gus Hart"]
}
