import test_tabs { css, open_tab, wait }
import ./helpers { review_rows, review_sample, sum_of }

with test_tabs

test "repairing a manager frees everyone under her at the retry" {
  tab = review_sample()
  tab.type("Work e-mail in row 7", "priya@alder.example")
  expect tab.texts(css(".tile.ready")) == ["5", "6", "7", "8"]
  expect tab.texts(css("#row-6 .prospect")) == ["Will go in as an addition"]
  expect tab.texts(css("#row-8 .prospect")) == ["Will go in as an update"]
  expect tab.texts(css(".outlook")) == ["4 of 12 rejects would now go through."]
  expect sum_of(tab) == "5 additions, 5 updates, 6 unchanged, 12 rejects, 28 rows pasted"

  tab.click("Retry rejects")
  expect sum_of(tab) == "8 additions, 6 updates, 6 unchanged, 8 rejects, 28 rows pasted"
  expect tab.has_text(css(".toast"), "4 rows went through, with 8 still rejected.")
}

test "a repair that isn't enough says what's wrong next, and shows that cell" {
  tab = review_rows("ID,Name,Email,Manager\nE-1,Ann,ann,Nobody")
  expect not tab.is_visible("Manager in row 2")
  tab.type("Email in row 2", "ann@x.org")
  expect tab.texts(css(".prospect")) == ["Not yet. Nobody goes by “Nobody”."]
  expect tab.is_focused("Email in row 2")
  tab.click("Retry rejects")
  expect tab.texts(css(".cause h2")) == ["Manager not found 1"]
  tab.type("Manager in row 2", "E-101")
  tab.click("Retry rejects")
  expect tab.is_visible("No rejects")
}

test "a repair that takes another row's key can't overwrite that person" {
  tab = review_rows("ID,Name\nE-1,Ann\n,Bob")
  tab.type("ID in row 3", "E-1")
  expect tab.texts(css(".outlook"))
    == ["0 of 1 reject would now go through. 1 other row would be rejected."]
  tab.click("Retry rejects")
  expect sum_of(tab) == "0 additions, 0 updates, 0 unchanged, 2 rejects, 2 rows pasted"
}

test "any cell can be edited, and undoing the edit leaves nothing to retry" {
  tab = review_sample()
  tab.click("All cells of row 5")
  tab.type("Reports to in row 5", "E-101")
  expect tab.texts(css(".tile.ready")) == ["5", "6"] and tab.is_visible("Retry rejects")
  tab.click("Undo the repair of row 5")
  expect tab.value("Reports to in row 5") == "Priya Nair" and not tab.is_visible("Retry rejects")
}

test "a repair that went through is marked, and can still be undone" {
  tab = review_sample()
  tab.type("Work e-mail in row 7", "priya@alder.example")
  tab.click("Retry rejects")
  tab.click(css(".term.added"))
  expect tab.texts(css("tbody .name"))[..3]
    == ["Jonas Becker", "Amara Diallo", "Priya Nair Repaired Undo"]
  tab.click("Undo the repair of row 7")
  expect sum_of(tab) == "5 additions, 5 updates, 6 unchanged, 12 rejects, 28 rows pasted"
}

test "a repair stays with its row through a reload and a new line above it" {
  tab = review_rows("ID,Name\n,Bob")
  tab.type("ID in row 2", "E-2")
  tab.reload()
  tab.click("Paste")
  tab.type("Spreadsheet rows", "ID,Name\n,Ann\n,Bob")
  tab.click("Review")
  expect tab.value("ID in row 2") == "" and tab.value("ID in row 3") == "E-2"
}

test "in a large sheet, a repair counts once she pauses or leaves the field" {
  set_time_limit(120s)

  // Each person reports to the next, and the last has a bad email.
  chain = List.filled_by(999, n => "{n},Person {n},,{n + 1}").join("\n")
  tab = open_tab("/")
  tab.paste("Spreadsheet rows", "ID,Name,Email,Manager\n{chain}\n999,Top,top,")
  tab.click("Review")
  expect tab.texts(css("#row-1001 .chain")) == ["Holding up 999 other rows"]

  tab.type("Email in row 1001", "top@x")
  expect not tab.is_visible("Retry rejects")
  wait(1s)
  expect tab.texts(css("#row-1001 .prospect")) == ["Not yet. “top@x” isn’t an email address."]

  tab.type("Email in row 1001", "top@x.org")
  tab.press("tab")
  tab.click("Retry rejects")
  expect sum_of(tab) == "1,000 additions, 0 updates, 0 unchanged, 0 rejects, 1,000 rows pasted"
  expect tab.count(css(".bar span")) == 1 and tab.count(css(".bar .added")) == 1
}

test "a repair whose row has been deleted leaves nothing to retry" {
  tab = review_rows("ID,Name\nE-1,Ann\n,Bob")
  tab.type("ID in row 3", "E-2")
  tab.click("Paste")
  tab.type("Spreadsheet rows", "ID,Name\nE-1,Ann")
  tab.click("Review")
  expect tab.is_visible("Import 1 row")
}

test "a cell that was dropped as extra comes back once it has a column" {
  tab = review_rows("ID,Name\nE-1,Ann,Cook")
  tab.click("Drop the last cell")
  tab.click("Paste")
  tab.type("Spreadsheet rows", "ID,Name,Title\nE-1,Ann,Cook")
  tab.click("Review")
  expect tab.is_visible("Import 1 row") and tab.has_text(css("tbody"), "Cook")
}

test "giving an extra cell a column doesn't lose the other rows' repairs" {
  tab = review_rows("ID,Name\n,Bob\nE-1,Ann,Cook")
  tab.type("ID in row 2", "E-2")
  tab.click("Paste")
  tab.type("Spreadsheet rows", "ID,Name,Title\n,Bob\nE-1,Ann,Cook")
  tab.click("Review")
  expect tab.value("ID in row 2") == "E-2"
}

test "a cell's line break doesn't run its words together in the field that repairs it" {
  tab = open_tab("/")
  tab.type("Spreadsheet rows", "ID,Name,Title\n,Ann,\"Head of\nSales\"")
  tab.click("Confirm that each is one row")
  tab.click("Review")
  tab.click("All cells of row 2")
  expect tab.value("Title in row 2") == "Head of Sales"
}
