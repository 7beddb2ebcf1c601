import csv
import test_tabs { BrowserTab, css, open_tab, role }
import ../rules/person { Person }
import ../rules/saved { read_saved }
import ../sample/sample
import ./helpers {
  download, match_rows, match_sample, repair_all_of_sample, review_rows, review_sample, sum_of,
}

with test_tabs

test "an import leaves a directory and a file of what still fails" {
  tab = review_sample()
  expect tab.is_disabled("Take away")
  tab.click("Import 10 rows")
  tab.reload()
  expect tab.texts(css(".parcel h2")) == ["23 people in the directory", "12 rows still fail"]
  expect tab.texts(css(".name:has(.mark.added) strong"))
    == ["Elif Kaya", "Mateo Rossi", "Noor Siddiqui", "Ruth Abara", "Wen Zhao"]
  expect tab.count(css(".mark.updated")) == 5

  directory = download(tab, "directory.csv")
  expect directory.lines().size == 24
    and directory.contains("Creative Director")
    and not directory.contains("Priya")
  rejects = download(tab, "rejects.csv").replace("\"", "").lines().map(line => "{line.cut(',').0}")
  expect rejects[1..].join(" ") == "5 6 7 8 15 16 17 18 19 22 23 26"
}

test "rejects get their second chance after an import, and nobody is added twice" {
  tab = review_sample()
  tab.click("Import 10 rows")
  tab.click("Keep repairing")
  expect sum_of(tab) == "0 additions, 0 updates, 16 unchanged, 12 rejects, 28 rows pasted"
  repair_all_of_sample(tab)
  tab.click("Retry rejects")
  tab.click("Import 11 rows")
  expect tab.texts(css(".receipts li")) == [
    "Pass 1 5 additions + 5 updates + 6 unchanged + 12 rejects = 28 rows pasted",
    "Pass 2 6 additions + 5 updates + 17 unchanged + 0 rejects = 28 rows pasted",
  ]
  expect tab.texts(css(".parcel h2")) == ["29 people in the directory", "No row was left behind"]

  tab.click("Try the same rows again")
  expect sum_of(tab) == "0 additions, 0 updates, 28 unchanged, 0 rejects, 28 rows pasted"
  expect tab.is_visible("Repaired") and not tab.is_visible("Undo the repair of row 7")
}

test "pasting the same rows a second time changes nothing" {
  tab = review_sample()
  tab.click("Import 10 rows")
  first = download(tab, "directory.csv")
  tab.click("Start a new import")
  tab.paste("Spreadsheet rows", sample.messy_sheet())
  tab.click("Review")
  tab.click("Finish")
  expect tab.is_visible("Nothing changed") and download(tab, "directory.csv") == first
}

test "an import can be undone" {
  tab = review_sample()
  tab.click("Import 10 rows")
  tab.click("Undo this import")
  expect sum_of(tab) == "5 additions, 5 updates, 6 unchanged, 12 rejects, 28 rows pasted"
  tab.click("Import 10 rows")
  expect tab.count(css(".receipts li")) == 1
}

test "the last step is closed while there's something new to import" {
  tab = review_sample()
  tab.click("Import 10 rows")
  tab.click("Match")
  expect tab.is_enabled("Take away")
  tab.click("Erase")
  expect tab.is_disabled("Take away")
}

test "a double click on Retry doesn't import" {
  tab = review_rows("ID,Name\nE-1,Ann\n" + List.filled_by(9, n => ",Person {n}").join("\n"))
  tab.type("ID in row 3", "E-2")
  retry_box = tab.bounding_box("Retry rejects")
  tab.double_click("Retry rejects")
  expect tab.bounding_box("Import 2 rows").overlaps(retry_box)
}

test "a second tab follows the first, and its import can't be undone from there" {
  first = review_sample()
  second = open_tab("/")
  first.click("Import 10 rows")
  expect first.is_visible("Undo this import") and second.is_visible("23 people in the directory")

  second.click("Start a new import")
  second.type("Spreadsheet rows", "ID,Name\nE-1,Ann")
  second.click("Review")
  second.click("Import 1 row")
  expect first.is_visible("24 people in the directory") and not first.is_visible("Undo this import")
}

test "an import doesn't overwrite what another tab saved a moment before" {
  tab = review_rows("ID,Name,Manager\nE-1,Ann,E-101")
  tab.store(:local, "directory", `{"people":[{"id":"E-9","name":"Zed"}]}`, is_heard: false)
  tab.click("Import 1 row")
  expect tab.has_text(css(".toast"), "changed in another tab")
  expect sum_of(tab) == "0 additions, 0 updates, 0 unchanged, 1 reject, 1 row pasted"
}

test "with the browser's storage full, the import still ends in a file" {
  tab = match_sample()
  tab.set_storage_full(true)
  tab.click("Preview")
  tab.click("Use priya@alder.example")
  tab.click("Retry rejects")
  tab.click("Import 14 rows")
  expect download(tab, "directory.csv").contains("Priya Nair")
  expect tab.has_text(css(".alert"), "couldn’t save the directory")
}

test "a row that went in isn't reported as failing, then or on a second try" {
  // Ann takes over Omar's ID, so Bob's manager cell means her.
  tab = match_rows(
    "ID,Name,Email,Manager\nE-200,,omar@alder.example,\nE-114,Ann,ann@x.org,E-200\nE-201,Bob,bob@x.org,E-114"
  )
  tab.click(role(:radio, "Email"))
  tab.click("Preview")
  tab.click("Import 3 rows")
  expect tab.texts(css(".parcel h2")) == ["20 people in the directory", "No row was left behind"]
  tab.click("Try the same rows again")
  expect sum_of(tab) == "0 additions, 0 updates, 3 unchanged, 0 rejects, 3 rows pasted"
}

test "a row that takes an ID and reports to it is rejected on the first try, as on the second" {
  tab = match_rows("ID,Name,Email,Manager\nE-200,,omar@alder.example,\nE-114,Ann,ann@x.org,E-114")
  tab.click(role(:radio, "Email"))
  tab.click("Preview")
  expect sum_of(tab) == "0 additions, 1 update, 0 unchanged, 1 reject, 2 rows pasted"
  tab.click("Import 1 row")
  tab.click("Keep repairing")
  expect tab.texts(css(".reason")) == ["Reporting to E-114 would make Ann their own manager."]
}

test "a receipt isn't shown for rows that have since been edited" {
  tab = review_rows("ID,Name\nE-1,Ann\nE-2,Bob")
  tab.click("Import 2 rows")
  tab.click("Paste")
  tab.type("Spreadsheet rows", "ID,Name\nE-1,Ann")
  expect tab.is_disabled("Take away")
}

test "a reject that's repaired into an unchanged row leaves the file of rejects" {
  tab = review_rows("ID,Name\n,Omar Haddad")
  tab.click("Finish")
  tab.click("Keep repairing")
  tab.click("It’s Omar Haddad (E-114)")
  tab.click("Retry rejects")
  expect tab.is_disabled("Take away")
  tab.click("Finish")
  expect tab.is_visible("No row was left behind")
}

test "what's stored is what the review showed, and it's all still there after a reload" {
  tab = review_rows(
    "ID,Name,Manager\nE-103,Maya Park,\nE-200,Zoë \"Z\" Ng,Maya Chen\nE-201,Bob,Nobody"
  )
  expect sum_of(tab) == "1 addition, 1 update, 0 unchanged, 1 reject, 3 rows pasted"
  expect tab.stored(:local, "directory") is none
  tab.click("Import 2 rows")

  var expected = copy sample.company().people
  expected[2] = Person { ..expected[2], name: "Maya Park", formerly: ["Maya Chen"] }
  expected.push(Person { id: "E-200", name: `Zoë "Z" Ng`, manager: 2 })
  expect read_saved(tab.stored(:local, "directory") else "")?.people == expected

  tab.reload()
  tab.click("Keep repairing")
  expect sum_of(tab) == "0 additions, 0 updates, 2 unchanged, 1 reject, 3 rows pasted"
}

test "someone who has only an email follows in a second import, matched by that" {
  tab = review_rows("ID,Name,Email,Manager\nE-200,Ann,,\n,Bob,bob@x.org,E-200")
  expect tab.has_text(css("main"), "can follow in a second import")
  tab.click("Import 1 row")
  tab.click("Match")
  tab.click(role(:radio, "Email"))
  tab.click("Preview")
  tab.click("Import 1 row")
  expect download(tab, "directory.csv").replace("\"", "").lines()[19..]
    == ["E-200,Ann,,,,,,,", ",Bob,bob@x.org,,,,,E-200,Ann"]
}

test "a row that has begun to fail isn't left out of what she takes away" {
  tab = review_rows("ID,Name,When\nE-1,Ann,soon")
  tab.click("Import 1 row")
  tab.click("Match")
  tab.type("Use When as", "Start date")
  expect tab.is_disabled("Take away")
  tab.click("Preview")
  tab.click("Finish")
  expect download(tab, "rejects.csv").contains("E-1,Ann,soon")
}

test "Undo doesn't overwrite what another tab saved a moment before" {
  tab = review_rows("ID,Name\nE-1,Ann")
  tab.click("Import 1 row")
  tab.store(:local, "directory", `{"people":[{"id":"E-9","name":"Zed"}]}`, is_heard: false)
  tab.click("Undo this import")
  expect tab.texts(css(".headcount")) == ["1"]
  expect tab.has_text(css(".toast"), "changed in another tab")
}

test "another tab's receipt doesn't come with an Undo for this tab's import" {
  first = review_rows("ID,Name\nE-1,Ann")
  first.click("Import 1 row")
  import_anew(open_tab("/"), "E-103,Maya Chen", "Finish")
  expect first.is_visible("Nothing changed") and not first.is_visible("Undo this import")
}

fn import_anew(tab: BrowserTab, row: Str, button: Str) {
  tab.click("Start a new import")
  tab.type("Spreadsheet rows", "ID,Name\n{row}")
  tab.click("Review")
  tab.click(button)
}

type NextPass = same_rows | rows_that_add | rows_that_dont

fn stored_people(tab: BrowserTab) -> List<Person> {
  read_saved(tab.stored(:local, "directory") else "")?.people else sample.company().people
}

test "whichever tab made each pass, Undo takes back just the last one that's shown" {
  set_time_limit(10m)
  tabs = [review_rows("ID,Name\nE-1,Ann"), open_tab("/")]

  // The directory as it was before each pass that has a receipt.
  var earlier: List<List<Person>> = [stored_people(tabs[0])]
  tabs[0].click("Import 1 row")
  for turn, at in [each(0, 1), 0] {
    (tab, next) = (tabs[at], NextPass.all[each(0..3)])
    if next != :same_rows { earlier.clear() }
    earlier.push(stored_people(tab))
    match next {
      :same_rows => for button in ["Try the same rows again", "Finish"] { tab.click(button) }
      :rows_that_add => import_anew(tab, "N-{turn},Bob", "Import 1 row")
      :rows_that_dont => import_anew(tab, "E-103,Maya Chen", "Finish")
    }
  }

  tab = tabs[0]
  expect tab.is_visible("Undo this import")
  while tab.is_visible("Undo this import") {
    expect tab.count(css(".receipts li")) == earlier.size
    tab.click("Undo this import")
    expect earlier.pop() == stored_people(tab)
    if tab.is_enabled("Take away") { tab.click("Take away") }
  }
}

test "an empty line above a reject counts in its number, in the file and on the page" {
  tab = review_rows("ID,Name,Email,Manager\n\nE-201,Ann Roe,bad,\nE-202,Bo Diaz,,E-201")
  why = "Reports to Ann Roe, whose row 3 was rejected."
  expect tab.texts(css("#row-4 .reason")) == [why]
  tab.click("Waiting on Ann Roe, in row 3")
  expect tab.is_focused(css("#row-3"))
  tab.click("Finish")
  lines = csv.rows(download(tab, "rejects.csv"), ',')
  expect lines[1..].map(cells => cells[0]) == ["3", "4"] and lines[2][1] == why
}

test "a leading apostrophe is dropped, a short year comes last, and a manager's ID has no case" {
  tab = review_rows(
    "ID,Name,Team,Start date,Manager\né-1,Ann Roe,'24 intake,27/01/08,\nÉ-2,Bo Diaz,,,É-1"
  )
  expect sum_of(tab) == "2 additions, 0 updates, 0 unchanged, 0 rejects, 2 rows pasted"
  tab.click("Import 2 rows")
  expect download(tab, "directory.csv").lines()[19..]
    == ["é-1,Ann Roe,,,24 intake,,2008-01-27,,", "É-2,Bo Diaz,,,,,,é-1,Ann Roe"]
}
