// What's kept, and what ends, when she goes back to Paste and changes something.
import random
import test_tabs { BrowserTab, css, open_tab }
import ../report/files { directory_file }
import ../sample/sample
import ./helpers {
  chart_in, download, empty_directory, headcount, match_rows, paste_over, restore_sample,
  review_everyone, review_rows, sum_of, tick, ticked_ids,
}

with test_tabs

const header_checkbox = "The first line names the columns"
const just_callum = "ID,Name\nE-118,Callum Reid"

fn let_theo_leave() -> BrowserTab {
  tab = review_everyone(just_callum)
  tick(tab, ["E-116"])
  tab.click(css(".import"))
  tab
}

fn leaver_ids(tab: BrowserTab) -> List<Text> {
  if not tab.is_visible("Download leavers.csv") { return [] }
  chart_in(tab, "leavers.csv").map(it => "{it.cut(' ').0}")
}

// Without a header nothing is guessed, so she has to say where the ID is.
fn review_without_header(tab: BrowserTab) {
  tab.click("Match")
  tab.type("Use Column 1 as", "Employee ID")
  tab.click("Preview")
}

test "changing the header checkbox and back, or pasting the same text, keeps the receipt and Undo" {
  tab = let_theo_leave()
  tab.click("Paste")
  if each(true, false) {
    for _ in 0..2 { tab.click(header_checkbox) }
  } else {
    paste_over(tab, just_callum)
  }

  expect tab.is_enabled("Take away")
  tab.click("Take away")
  expect tab.count(css(".receipts li")) == 1 and leaver_ids(tab) == ["E-116"]
  for button in ["Undo this import", "Finish"] { tab.click(button) }
  expect headcount(tab) == "18" and chart_in(tab, "directory.csv").has("E-118 under E-116")
  expect download(tab, "directory.csv") == directory_file(sample.company())
}

test "a file's text is still the same once the box has changed its line ends" {
  tab = open_tab("/")
  tab.add_file("staff.csv", "text/csv", just_callum.replace("\n", each("\r\n", "\r")).bytes)
  tab.drop_files("Spreadsheet rows", ["staff.csv"])
  for button in ["Review", "Finish", "Paste"] { tab.click(button) }
  paste_over(tab, just_callum)
  expect tab.is_enabled("Take away")
}

test "her choices and ticks come back with the checkbox, whatever she chose meanwhile" {
  tab = review_everyone(just_callum)
  tick(tab, ["E-116"])
  for button in ["Paste", header_checkbox] { tab.click(button) }
  if each(false, true) { review_without_header(tab) }
  tab.reload()
  for button in ["Paste", header_checkbox, "Review"] { tab.click(button) }
  expect ticked_ids(tab) == ["E-116"]
}

test "mending a reject in the pasted text ends the receipt, but leavers.csv keeps its people" {
  text = "ID,Name,Email\nE-101,Ingrid Halvorsen,\nE-201,Ann Roe,bad"
  tab = review_everyone(text)
  tick(tab, ["E-118"])
  for button in ["Import, and 1 person leaves", "Paste"] { tab.click(button) }
  paste_over(tab, text.replace("bad", "ann@x.org"))
  tab.reload()
  tab.click("Review")
  tick(tab, ["E-117"])
  tab.click("Import 1 row, and 1 person leaves")
  expect headcount(tab) == "17" and tab.count(css(".receipts li")) == 1
  expect leaver_ids(tab) == ["E-118", "E-117"]

  for button in ["Undo this import", "Import 1 row"] { tab.click(button) }
  expect headcount(tab) == "18" and leaver_ids(tab) == ["E-118"]

  tab.click("Start a new import")
  paste_over(tab, "ID,Name\nE-202,Bo Diaz")
  for button in ["Review", "Import 1 row"] { tab.click(button) }
  expect leaver_ids(tab) == []
}

test "an import with the checkbox changed ends the earlier receipts, but not leavers.csv" {
  tab = let_theo_leave()
  for button in ["Paste", header_checkbox] { tab.click(button) }
  review_without_header(tab)
  expect tab.is_disabled("Take away")
  tab.click("Finish")
  expect tab.count(css(".receipts li")) == 1 and leaver_ids(tab) == ["E-116"]

  for button in ["Undo this import", "Paste", header_checkbox] { tab.click(button) }
  expect tab.is_disabled("Take away") and headcount(tab) == "17"
}

test "a row that's added under an earlier leaver names them, and is offered a manager who stays" {
  tab = let_theo_leave()
  tab.click("Paste")
  paste_over(tab, "ID,Name,Manager\nE-201,Ann Roe,Theo Lindqvist")
  tab.reload()
  for button in ["Match", "Everyone", "Preview"] { tab.click(button) }
  expect tab.texts(css(".reason")) == ["Reports to Theo Lindqvist (E-116), who is a leaver."]
  expect tab.texts(css(".fix")) == ["Use Marcus Oyelaran (E-102)"]

  tick(tab, ["E-102"])
  for button in ["Import, and 1 person leaves", "Keep repairing"] { tab.click(button) }
  expect tab.texts(css(".fix")) == ["Use Ingrid Halvorsen (E-101)"]
}

test "another tab's checkbox only suspends this tab's Undo, and its edit keeps the leavers" {
  first = review_everyone(just_callum)
  import_without(first, ["E-117"])
  second = open_tab("/")
  for button in ["Paste", header_checkbox] { second.click(button) }
  expect first.is_disabled("Take away")
  for button in [header_checkbox, "Take away"] { first.click(button) }
  expect first.is_visible("Undo this import") and leaver_ids(second) == ["E-117"]

  second.click("Paste")
  paste_over(second, "{just_callum}\nE-202,Bo")
  import_without(second, ["E-115"])
  expect leaver_ids(first) == ["E-117", "E-115"] and not first.is_visible("Undo this import")
}

type Move = paste_the_same | switch_header | edit_and_restore | reload | let_one_leave | undo

const other_texts: List<Text> = [
  "",
  "{just_callum}\nE-202,Bo",
  "{just_callum}\n1,\"A",
  "Email\na@x.org",
]

// Imports the sheet as it's now read, and lets these people leave.
fn import_without(tab: BrowserTab, ids: [Str]) {
  tab.click("Match")
  if tab.is_visible("Use Column 1 as") { tab.type("Use Column 1 as", "Employee ID") }
  for button in ["Everyone", "Preview"] { tab.click(button) }
  tick(tab, ids)
  tab.click(css(".import"))
}

test "whatever she does on Paste, leavers.csv has all who left, and only a real change ends a receipt" {
  set_time_limit(5m)

  // A few long sessions cost less than the 200 that a test with parameters would get.
  var dice = random.new(each(1, 2, 3, 4, 5, 6))
  tab = review_everyone(just_callum)
  import_without(tab, ["E-117"])
  var left: List<Text> = ["E-117"], has_header = true

  // The passes that still have receipts, and how many of those she can undo.
  var passes = 1, undoable = 1, passes_had_header = true

  for _ in 0..16 {
    tab.click("Paste")
    match Move.all[dice.below(Move.all.size)] {
      :paste_the_same => paste_over(tab, just_callum)
      :switch_header => {
        tab.click(header_checkbox)
        has_header = not has_header
      }
      :edit_and_restore => {
        tab.type("Spreadsheet rows", other_texts[dice.below(other_texts.size)])
        paste_over(tab, just_callum)
        (passes, undoable) = (0, 0)
      }
      :reload => {
        tab.reload()
        undoable = 0
      }
      :let_one_leave => {
        id = "E-{107 + left.size}"
        import_without(tab, [id])
        left.push(id)
        if has_header != passes_had_header { (passes, undoable) = (0, 0) }
        (passes, undoable, passes_had_header) = (passes + 1, undoable + 1, has_header)
      }
      :undo if undoable > 0 and has_header == passes_had_header => {
        for button in ["Take away", "Undo this import"] { tab.click(button) }
        _ = left.pop()
        (passes, undoable) = (passes - 1, undoable - 1)
      }
      :undo => {}
    }

    is_open = passes > 0 and has_header == passes_had_header
    expect tab.is_enabled("Take away") == is_open
    if is_open {
      tab.click("Take away")
      expect tab.count(css(".receipts li")) == passes
      expect tab.is_visible("Undo this import") == (undoable > 0)
    }
  }

  import_without(tab, [])
  expect leaver_ids(tab) == left and headcount(tab) == "{18 - left.size}"
}

type Ending = clear | open_a_file | new_import | empty_directory | restore_directory

test "leavers.csv ends with the sheet or the directory, wherever its people were being kept" {
  set_time_limit(5m)
  (ending, is_edited) = (Ending.all[each(0..5)], each(true, false))
  tab = review_everyone(just_callum)
  import_without(tab, ["E-117"])
  tab.click("Paste")
  if is_edited { paste_over(tab, just_callum + "\n") } else { tab.click(header_checkbox) }
  match ending {
    :clear => tab.click("Clear")
    :open_a_file => {
      tab.add_file("staff.csv", "text/csv", just_callum.bytes)
      tab.drop_files("Spreadsheet rows", ["staff.csv"])
    }
    :new_import => {
      import_without(tab, [])
      expect leaver_ids(tab) == ["E-117"]
      tab.click("Start a new import")
    }
    :empty_directory => empty_directory(tab)
    :restore_directory => restore_sample(tab)
  }

  paste_over(tab, just_callum)
  if not tab.is_checked(header_checkbox) { tab.click(header_checkbox) }
  import_without(tab, [])
  expect leaver_ids(tab) == []
}

fn choices_on_match(tab: BrowserTab) -> List<Text> {
  tab.click("Match")
  tab.texts(css(".choice:has(:checked) strong"))
}

test "her choices come back with their headers, if she has chosen nothing meanwhile" {
  tab = match_rows(just_callum)
  for button in ["Everyone", "Erase", "Paste"] { tab.click(button) }
  paste_over(tab, "ID,Title\nE-101,X")
  expect choices_on_match(tab) == ["Employee ID", "Leave alone", "Some of the staff"]
  tab.click("Paste")
  paste_over(tab, "ID,Name\nE-101,X")
  expect choices_on_match(tab) == ["Employee ID", "Erase", "Everyone"]
}

test "a leaver whose row is added comes back without his manager or reports, and is still a leaver" {
  tab = let_theo_leave()
  tab.click("Paste")
  paste_over(tab, "{just_callum}\nE-116,Theo Lindqvist")
  tab.click("Review")
  expect sum_of(tab) == "1 addition, 0 updates, 1 unchanged, 0 rejects, 2 rows pasted"
  tab.click("Import 1 row")
  expect headcount(tab) == "18" and tab.count(css(".receipts li")) == 1
  chart = chart_in(tab, "directory.csv")
  expect chart.has("E-116 under ") and chart.has("E-118 under E-102")
  expect chart_in(tab, "leavers.csv") == ["E-116 under E-102"]
}

test "an old repair overrules a sheet that's pasted over it, and Clear asks about it" {
  director = "E-112,Daniel Okafor,Account Director"
  tab = review_rows("ID,Name,Title\nE-112,Daniel Okafor,Key Account Manager\n{director}")
  for button in ["Keep row 2’s version", "Retry rejects", "Import 1 row", "Paste"] {
    tab.click(button)
  }

  paste_over(tab, "ID,Name,Title\n{director}")
  tab.click("Review")
  expect sum_of(tab) == "0 additions, 0 updates, 1 unchanged, 0 rejects, 1 row pasted"
  expect tab.texts(css("tbody .badge")) == ["Repaired"]
  for button in ["Paste", "Clear"] { tab.click(button) }
  expect tab.is_visible("Discard your repairs?")
}

test "once her edit has ended a receipt, an equal one from another tab doesn't bring Undo back" {
  first = review_rows(just_callum)
  first.click("Finish")
  expect first.is_visible("Undo this import")
  first.click("Paste")
  paste_over(first, "{just_callum}\n")
  second = open_tab("/")
  for button in ["Review", "Finish"] { second.click(button) }
  expect first.count(css(".receipts li")) == 1 and not first.is_visible("Undo this import")
}
