// Takes leavers through Import, Take away and Undo.
import csv
import test_tabs { BrowserTab, css, open_tab }
import ../report/files { directory_file }
import ../sample/sample
import ./helpers {
  chart_in, download, headcount, missing_ids, review_everyone, sum_of, tick, ticked_ids,
}

with test_tabs

fn import_without_marcus_and_theo() -> BrowserTab {
  tab = review_everyone("ID,Name\nE-118,Callum Reid")
  tick(tab, ["E-102", "E-116"])
  tab.click("Import 1 row, and 2 people leave")
  tab
}

test "leavers go with the import, and trying the same rows again changes nothing" {
  tab = import_without_marcus_and_theo()
  expect tab.texts(css(".receipts li"))
    == ["Pass 1 0 additions + 1 update + 0 unchanged + 0 rejects = 1 row pasted 2 leavers"]
  chart = chart_in(tab, "directory.csv")
  expect chart.size == 16 and not chart.any(it => it.contains("E-102") or it.contains("E-116"))
  expect ["E-106", "E-117", "E-118"].all(id => chart.has("{id} under E-101"))
  expect chart.has("E-108 under E-106")

  tab.click("Try the same rows again")
  expect sum_of(tab) == "0 additions, 0 updates, 1 unchanged, 0 rejects, 1 row pasted"
  expect missing_ids(tab).size == 15 and ticked_ids(tab) == []
  tab.click("Finish")
  expect tab.is_visible("Nothing changed") and chart_in(tab, "directory.csv") == chart
}

test "Undo brings back the leavers and their reports exactly, with nobody ticked" {
  tab = review_everyone("ID,Name\nE-118,Callum Reid")
  tab.click("Finish")
  start = download(tab, "directory.csv")
  tab.click("Review")
  tick(tab, ["E-102", "E-116"])
  expect tab.is_disabled("Take away")
  for button in ["Import 1 row, and 2 people leave", "Undo this import"] { tab.click(button) }
  expect missing_ids(tab).size == 17 and ticked_ids(tab) == []
  tab.click("Take away")
  expect download(tab, "directory.csv") == start and tab.count(css(".leavers")) == 0
}

test "a leaver's email is free, and a name that they shared means whoever stays" {
  tab = review_everyone("ID,Name,Email,Manager\nE-201,Ann Roe,samantha@alder.example,Sam Lee")
  expect sum_of(tab) == "0 additions, 0 updates, 0 unchanged, 1 reject, 1 row pasted"
  expect tab.texts(css(".missing label:has(.badge)"))
    == ["Sam Lee May be in row 2 E-107 · samantha@alder.example"]
  tick(tab, ["E-107"])
  expect sum_of(tab) == "1 addition, 0 updates, 0 unchanged, 0 rejects, 1 row pasted"
  tab.click("Import 1 row, and 1 person leaves")
  chart = chart_in(tab, "directory.csv")
  expect chart.size == 18 and chart.has("E-201 under E-106") and chart.has("E-113 under E-104")
  tab.click("Try the same rows again")
  expect sum_of(tab) == "0 additions, 0 updates, 1 unchanged, 0 rejects, 1 row pasted"
}

test "the marks of an earlier pass stay with their people when others leave, and after Undo" {
  tab = review_everyone("ID,Name,Title\nE-201,Ann Roe,\nE-110,,Chief")
  marked = css(".name:has(.mark)")
  for button in ["Import 2 rows", "Review"] { tab.click(button) }
  tick(tab, ["E-108", "E-112"])
  tab.click("Import, and 2 people leave")
  expect tab.is_visible("The directory is updated")
  expect tab.texts(marked) == ["Ann Roe New", "Kenji Mori Updated"]
  for button in ["Undo this import", "Take away"] { tab.click(button) }
  expect tab.texts(marked) == ["Ann Roe New", "Kenji Mori Updated"]
}

test "neither the rows nor the leavers go through if another tab has changed the directory" {
  tab = review_everyone("ID,Name\nE-201,Ann Roe")
  tick(tab, ["E-116"])
  other = `{"people":[{"id":"E-116","name":"Zed"}]}`
  tab.store(:local, "directory", other, is_heard: false)
  tab.click("Import 1 row, and 1 person leaves")
  expect tab.has_text(css(".toast"), "changed in another tab") and tab.is_disabled("Take away")
  expect headcount(tab) == "1" and missing_ids(tab) == ["E-116"] and ticked_ids(tab) == []
}

test "Import asks first if more than a quarter would leave, and a no changes nothing" {
  tab = review_everyone("ID,Name,Email\nE-114,Omar Haddad,bad")
  expect missing_ids(tab).size == 17 and not missing_ids(tab).has("E-114")
  four: List<Str> = ["E-108", "E-109", "E-110", "E-111"]
  tick(tab, four)
  tab.click("Import, and 4 people leave")
  expect headcount(tab) == "14"

  tab.click("Undo this import")
  tick(tab, four + ["E-112"])
  tab.click("Import, and 5 people leave")
  expect tab.is_visible("Let 5 of 18 people leave?")
  for button in ["Cancel", "Tick all", "Import, and 17 people leave", "Cancel"] {
    tab.click(button)
  }

  expect headcount(tab) == "18" and ticked_ids(tab).size == 17 and tab.is_disabled("Take away")

  for button in ["Import, and 17 people leave", "Let them leave"] { tab.click(button) }
  expect csv.rows(download(tab, "directory.csv"), ',')[1..].map(cells => cells.join("|"))
    == ["E-114|Omar Haddad|omar@alder.example|Accountant|Finance|Bristol|2021-07-19||"]
}

test "exactly a quarter leaves without a question" {
  tab = import_without_marcus_and_theo()
  tab.click("Review")
  tick(tab, ["E-108", "E-109", "E-110", "E-111"])
  tab.click("Import, and 4 people leave")
  expect headcount(tab) == "12"
}

test "a yes is refused if another tab has changed the ticks or the directory meanwhile" {
  first = review_everyone("ID,Name\nE-114,Omar Haddad")
  second = open_tab("/")
  for button in ["Tick all", "Import 1 row, and 17 people leave"] { first.click(button) }
  tick(second, ["E-101"])
  first.click("Let them leave")
  expect first.has_text(css(".toast"), "changed in another tab") and headcount(first) == "18"

  first.click("Import 1 row, and 16 people leave")
  first.store(:local, "directory", `{"people":[{"id":"E-9","name":"Zed"}]}`, is_heard: false)
  first.click("Let them leave")
  expect missing_ids(first) == ["E-9"] and first.is_disabled("Take away")
}

test "two tabs that are both asking make one pass" {
  first = review_everyone("ID,Name\nE-114,Omar Haddad")
  second = open_tab("/")
  first.click("Tick all")
  for tab in [first, second] { tab.click("Import 1 row, and 17 people leave") }
  for tab in [second, first] { tab.click("Let them leave") }
  expect first.has_text(css(".toast"), "changed in another tab")
  expect first.texts(css(".receipts .leavers")) == ["17 leavers"] and headcount(first) == "1"
}

test "leavers.csv has the leavers' lines of directory.csv, and brings them back" {
  tab = import_without_marcus_and_theo()
  file = download(tab, "leavers.csv")
  at_first = directory_file(sample.company())
  lines = at_first.lines()
  expect file.lines()
    == lines[..1] + lines.filter(line => line.starts_with(`"E-102"`) or line.starts_with(`"E-116"`))
  expect chart_in(tab, "leavers.csv") == ["E-102 under E-101", "E-116 under E-102"]

  tab.click("Start a new import")
  tab.add_file("leavers.csv", "text/csv", file.bytes)
  tab.drop_files(css("textarea"), ["leavers.csv"])
  tab.click("Match columns")
  expect tab.is_checked("Some of the staff")
  tab.click("Preview")
  expect sum_of(tab) == "2 additions, 0 updates, 0 unchanged, 0 rejects, 2 rows pasted"
  tab.click("Import 2 rows")
  chart = chart_in(tab, "directory.csv")
  expect chart.has("E-116 under E-102") and chart.has("E-118 under E-101")
  expect not tab.is_visible("Download leavers.csv")
}

fn let_theo_and_then_callum_leave() -> BrowserTab {
  tab = review_everyone("ID,Name\nE-101,Ingrid Halvorsen")
  for id in ["E-116", "E-118"] {
    tab.click("Review")
    tick(tab, [id])
    tab.click("Import, and 1 person leaves")
  }

  tab
}

test "leavers.csv has each pass's leavers as they were just before it, after a reload too" {
  tab = let_theo_and_then_callum_leave()
  tab.reload()
  expect tab.texts(css(".parcel h2"))
    == ["16 people in the directory", "No row was left behind", "2 people have left"]
  expect tab.texts(css(".receipts li")) == [1, 2].map(
    pass => "Pass {pass} 0 additions + 0 updates + 1 unchanged + 0 rejects = 1 row pasted 1 leaver"
  )
  expect chart_in(tab, "leavers.csv") == ["E-116 under E-102", "E-118 under E-102"]
}

test "Undo takes just its own pass's leavers out of leavers.csv" {
  tab = let_theo_and_then_callum_leave()
  for button in ["Undo this import", "Take away"] { tab.click(button) }
  expect chart_in(tab, "leavers.csv") == ["E-116 under E-102"]
  expect chart_in(tab, "directory.csv").has("E-118 under E-102")
  tab.click("Undo this import")
  tab.click("Finish")
  expect download(tab, "directory.csv") == directory_file(sample.company())
  expect not tab.is_visible("Download leavers.csv")
}

fn tick_theo_over_his_reports() -> BrowserTab {
  tab = review_everyone(
    "ID,Name,Manager\nE-118,Callum Reid,E-116\nE-201,Ann Roe,Theo Lindqvist\nE-202,Bo Diaz,E-201"
  )
  expect sum_of(tab) == "2 additions, 0 updates, 1 unchanged, 0 rejects, 3 rows pasted"
  tick(tab, ["E-116"])
  tab.click(css(".term.rejected"))
  tab
}

fn expect_rows_to_wait_on_theo(tab: BrowserTab) {
  expect tab.texts(css(".cause h2")) == ["Manager is leaving 2", "Manager was also rejected 1"]
  expect tab.texts(css(".reject .number")) == ["Row 2", "Row 3", "Row 4"]
  for row in [2, 3] {
    expect tab.texts(css("#row-{row} .fix")) == ["Use Marcus Oyelaran (E-102)"]
  }
}

test "a row under a leaver is rejected, and names them after the import too" {
  tab = tick_theo_over_his_reports()
  expect_rows_to_wait_on_theo(tab)
  tab.click("Import, and 1 person leaves")
  tab.reload()
  expect headcount(tab) == "17" and chart_in(tab, "directory.csv").has("E-118 under E-102")
  why = "Reports to Theo Lindqvist (E-116), who is a leaver."
  expect csv.rows(download(tab, "rejects.csv"), ',')[1..].map(cells => cells[1])
    == [why, why, "Reports to Ann Roe, whose row 3 was rejected."]
  tab.click("Keep repairing")
  expect_rows_to_wait_on_theo(tab)
}

test "taking the offer of the leaver's own manager lets those rows through" {
  tab = tick_theo_over_his_reports()
  for row in [2, 3] { tab.click(css("#row-{row} .fix")) }
  tab.click("Retry rejects")
  expect sum_of(tab) == "2 additions, 1 update, 0 unchanged, 0 rejects, 3 rows pasted"
  tab.click("Import 3 rows, and 1 person leaves")
  expect headcount(tab) == "19"
}

test "the offer moves further up when that manager leaves in a later pass" {
  tab = tick_theo_over_his_reports()
  for button in ["Import, and 1 person leaves", "Keep repairing"] { tab.click(button) }
  tick(tab, ["E-102"])
  expect tab.texts(css("#row-3 .fix")) == ["Use Ingrid Halvorsen (E-101)"]
  for button in ["Import, and 1 person leaves", "Keep repairing"] { tab.click(button) }
  expect tab.texts(css("#row-3 .fix")) == ["Use Ingrid Halvorsen (E-101)"]
  tick(tab, ["E-101"])
  expect tab.count(css(".fix")) == 0
}

test "an import that was saved before there were leavers still opens, as some of the staff" {
  tab = open_tab("/")
  tab.store(:local, "pasted", `{"text":"ID,Name\nE-101,Ingrid Halvorsen"}`)
  settings = `{"roles":["id","name"],"key":"id","blanks":"erase","date_order":"ask"}`
  tally = `{"added":0,"updated":0,"unchanged":1,"rejected":0}`
  receipt = `{"tally":` + tally + `,"added":[],"updated":[],"rejected_rows":[]}`
  tab.store(
    :local,
    "progress",
    `{"step":"done","headers":["ID","Name"],"settings":`
      + settings
      + `,"receipts":[`
      + receipt
      + "]}",
  )
  tab.reload()
  expect tab.texts(css(".receipts li"))
    == ["Pass 1 0 additions + 0 updates + 1 unchanged + 0 rejects = 1 row pasted"]
  tab.click("Match")
  expect tab.is_checked("Erase") and tab.is_checked("Some of the staff")
}
