// When she's asked "Discard your repairs?".
import test_tabs { BrowserTab, css, open_tab }
import ./helpers { paste_over, restore_sample, review_rows, review_sample, sum_of, tell_apart }

with test_tabs

const question = "Discard your repairs?"
const ann = "ID,Name,Email\nE-201,Ann,bad"
const unreadable = "{ann}\nE-202,\"Bo"

fn repair_ann() -> BrowserTab {
  tab = review_rows(ann)
  tab.type("Email in row 2", "ann@x.org")
  tab.click("Retry rejects")
  tab
}

test "repairs aren't thrown away without asking" {
  tab = review_sample()
  tab.click("Use priya@alder.example")
  tab.click("Paste")
  tab.click("Clear")
  tab.click("Cancel")
  expect tab.texts(css(".found")) == ["28 rows in 9 columns"]
  tab.click("Clear")
  tab.click("Discard them")
  expect tab.value("Spreadsheet rows") == ""
}

test "starting a new import asks before it drops the repairs of a row that still fails" {
  tab = review_rows("ID,Name,Email,Manager\nE-1,Ann,ann,Nobody")
  tab.type("Email in row 2", "ann@x.org")
  for button in ["Retry rejects", "Finish", "Start a new import", "Cancel", "Keep repairing"] {
    tab.click(button)
  }

  expect tab.value("Email in row 2") == "ann@x.org"
}

type Stage = typed | retried | imported
type WayOut = clear | drop_a_file | new_import

test "however she leaves a sheet, she's asked just if a repair hasn't gone in" {
  set_time_limit(5m)
  (stage, way, is_enough) = (Stage.all[each(0..3)], WayOut.all[each(0..3)], each(false, true))
  if way == :new_import and stage != :imported { return }

  tab = review_rows("ID,Name,Email\nE-1,Ann,ann")
  tab.type("Email in row 2", if is_enough { "ann@x.org" } else { "ann@x" })
  if stage != :typed { tab.click("Retry rejects") }
  if stage == :imported {
    tab.click(if is_enough { "Import 1 row" } else { "Finish" })
  }

  if way != :new_import { tab.click("Paste") }
  match way {
    :clear => tab.click("Clear")
    :new_import => tab.click("Start a new import")
    :drop_a_file => {
      tab.add_file("staff.csv", "text/csv", "ID,Name\n1,Bob".bytes)
      tab.drop_files("Spreadsheet rows", ["staff.csv"])
    }
  }

  has_gone_in = is_enough and stage == :imported
  expect tab.is_visible(question) != has_gone_in
}

test "clearing the sheet asks before it forgets that they're different people" {
  two_cooks = "ID,Name,Job title\n,Al Wong,Cook\n,Al Wong,Cook"
  tab = review_rows(two_cooks)
  tell_apart(tab, 2)
  for button in ["Paste", "Clear", "Discard them"] { tab.click(button) }
  paste_over(tab, two_cooks)
  tab.click("Review")
  expect tab.count(css("button", text: "These are different people")) == 2
}

test "if they already shared their key, the same suggestion in each makes them a repeat" {
  tab = review_rows("ID,Name,Email\nE-201,Sam Fox,sam at x.org\nE-201,Sam Fox,sam at x.org")
  tell_apart(tab, 2)
  for number in [2, 3] { tab.click(css("#row-{number} .fix", text: "Use sam@x.org")) }
  tab.click("Retry rejects")
  expect sum_of(tab) == "1 addition, 0 updates, 1 unchanged, 0 rejects, 2 rows pasted"
}

test "she's asked while the text can't be read or the box is empty, and a no keeps everything" {
  set_time_limit(2m)
  tab = repair_ann()
  tab.click("Paste")
  paste_over(tab, unreadable)
  tab.reload()
  tab.click("Clear")
  expect tab.is_visible(question)
  tab.click("Cancel")
  tab.add_file("staff.csv", "text/csv", ann.bytes)
  tab.drop_files("Spreadsheet rows", ["staff.csv"])
  expect tab.is_visible(question)
  tab.click("Cancel")
  expect tab.value("Spreadsheet rows") == unreadable

  paste_over(tab, ann)
  tab.click("Review")
  expect sum_of(tab) == "1 addition, 0 updates, 0 unchanged, 0 rejects, 1 row pasted"
  tab.click("Paste")
  tab.type("Spreadsheet rows", "")
  tab.click("Try a messy sample")
  expect tab.is_visible(question)
  tab.click("Discard them")
  expect tab.texts(css(".found")) == ["28 rows in 9 columns"]
}

test "with no repair, Clear doesn't ask" {
  tab = open_tab("/")
  paste_over(tab, unreadable)
  tab.click("Clear")
  expect not tab.is_visible(question) and tab.value("Spreadsheet rows") == ""
  expect tab.is_disabled("Clear")
}

type Work =
  | typed
  | told_apart
  | taken_back
  | imported
  | still_failing
  | import_undone
  | directory_replaced

// Leaves her on Paste, and returns whether she has a repair that hasn't gone in.
fn do_work(tab: BrowserTab, work: Work) -> Bool {
  if work == :told_apart {
    tell_apart(tab, 2)
  } else {
    tab.type("Email in row 2", if work == :still_failing { "ann@x" } else { "ann@x.org" })
  }

  buttons: List<Str> = match work {
    :typed | :told_apart => []
    :taken_back => ["Undo the repair of row 2"]
    :imported | :directory_replaced => ["Retry rejects", "Import 1 row"]
    :still_failing => ["Retry rejects", "Finish"]
    :import_undone => ["Retry rejects", "Import 1 row", "Undo this import"]
  }

  for button in buttons { tab.click(button) }
  if work == :directory_replaced { restore_sample(tab) }
  tab.click("Paste")
  work is not :taken_back | :imported
}

// Each is a text in which her rows can't be seen for now.
const hiding_texts: List<Text> = [
  "",
  "ID,Name,Email",
  "{ann}\nE-201,Ann,bad\nE-202,\"Bo",
  "ID,Name,Email\n1,\"Al\nE-201,Ann,bad\nE-201,Ann,bad\n2,Bo\"",
]

test "whatever hides her rows, she's asked just if a repair hasn't gone in" {
  set_time_limit(5m)
  tab = review_rows("{ann}\nE-201,Ann,bad")
  has_one_to_lose = do_work(tab, Work.all[each(0..7)])
  tab.type("Spreadsheet rows", hiding_texts[each(0..4)])
  tab.reload()
  if tab.is_enabled("Clear") { tab.click("Clear") } else { tab.click("Try a messy sample") }
  expect tab.is_visible(question) == has_one_to_lose
}

test "she's asked about a repaired first row that the checkbox has made into the header" {
  tab = open_tab("/")
  paste_over(tab, "E-201,Ann,ann@x\nE-202,Bo,bo@x.org")
  tab.click("Match columns")
  tab.type("Use Column 1 as", "Employee ID")
  tab.type("Use Column 3 as", "Email")
  tab.click("Preview")
  tab.type("Column 3 in row 1", "ann@x.org")
  for button in ["Paste", "The first line names the columns"] { tab.click(button) }
  tab.reload()
  tab.click("Clear")
  expect tab.is_visible(question)
}

test "a repair that sat out an import, or was made after it, hasn't gone in" {
  tab = repair_ann()
  if each(true, false) {
    tab.click("Paste")
    paste_over(tab, "ID,Name,Email\nE-202,Bo,")
    for button in ["Review", "Import 1 row", "Paste"] { tab.click(button) }
    paste_over(tab, ann)
  } else {
    for button in ["Import 1 row", "Paste"] { tab.click(button) }
    paste_over(tab, "{ann}\nE-202,Bo,bad")
    tab.click("Review")
    tab.type("Email in row 3", "bo@x.org")
    tab.click("Paste")
  }

  tab.type("Spreadsheet rows", "")
  tab.click("Clear")
  expect tab.is_visible(question)
}

test "she's asked about repairs that an older version saved with an empty box" {
  tab = open_tab("/")
  tab.store(:local, "progress", `{"repairs":{"by_pasted":{"[\"\",\"Al\"]":["E-1","Al"]}}}`)
  tab.reload()
  tab.click("Try a messy sample")
  expect tab.is_visible(question)
}

test "a repair that has lapsed with its row's text isn't asked about" {
  tab = repair_ann()
  tab.click("Paste")
  paste_over(tab, ann.replace("bad", "a@x.org"))
  tab.click("Clear")
  expect not tab.is_visible(question) and tab.value("Spreadsheet rows") == ""
}

test "withdrawing one repair that has gone in doesn't bring the question back for another" {
  both = "{ann}\nE-202,Bo,bad"
  tab = review_rows(both)
  for number in [2, 3] { tab.type("Email in row {number}", "p{number}@x.org") }
  for button in ["Retry rejects", "Import 2 rows", "Paste"] { tab.click(button) }
  paste_over(tab, "{both}\n")
  for button in ["Review", "Undo the repair of row 2", "Paste"] { tab.click(button) }
  tab.type("Spreadsheet rows", "")
  tab.click("Try a messy sample")
  expect tab.texts(css(".found")) == ["28 rows in 9 columns"]
}
