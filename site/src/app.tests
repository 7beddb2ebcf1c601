import csv
import test_tabs { css, open_tab }
import unicode
import ./sample/sample
import ./views/helpers {
  ask_to_empty_directory, download, paste_over, review_rows, review_sample, sum_of,
}

with test_tabs

const readme_sheet = """
  ID,Name,Email,Job title,Manager
  E-201,Priya Nair,priya at alder.example,Head of Digital,Ingrid Halvorsen
  E-202,Jonas Becker,jonas@alder.example,Web Developer,Priya Nair
  E-114,Omar Haddad,,Senior Accountant,
  E-118,Callum Reid,,Driver,
  E-203,Yara Mansour,yara@alder.example,Buyer,Pat Green
  """

test "README.md's example runs just as it's shown" {
  set_time_limit(2m)
  tab = open_tab("/")
  tab.paste("Spreadsheet rows", readme_sheet)
  expect tab.texts(css(".found")) == ["5 rows in 5 columns"]
  tab.click("Match columns")
  expect tab.texts(css(".outlook")) == ["0 to add, 1 to update, 1 unchanged, 3 rejected"]

  tab.click("Preview")
  expect tab.texts(css(".cause h2, .reject h3")) == [
    "Email isn’t valid 1", "Priya Nair", "Manager not found 1", "Yara Mansour",
    "Manager was also rejected 1", "Jonas Becker",
  ]

  tab.click("Use priya@alder.example")
  expect tab.texts(css(".reject.ready h3")) == ["Priya Nair", "Jonas Becker"]
  expect tab.texts(css(".outlook")) == ["2 of 3 rejects would now go through."]
  tab.click("Retry rejects")
  expect sum_of(tab) == "2 additions, 1 update, 1 unchanged, 1 reject, 5 rows pasted"
  tab.click("1 update")
  expect tab.texts(css(".changes li")) == ["Job title Accountant Senior Accountant"]

  tab.click("Import 3 rows")
  expect tab.texts(css(".parcel h2")) == ["20 people in the directory", "1 row still fails"]
  expect download(tab, "directory.csv").lines().size == 21
  expect download(tab, "rejects.csv").trim_prefix("\u{feff}").lines() == [
    `"Source row","Why it failed","ID","Name","Email","Job title","Manager"`,
    `"6","Nobody goes by “Pat Green”.","E-203","Yara Mansour","yara@alder.example","Buyer","Pat Green"`,
  ]

  tab.click("Keep repairing")
  expect sum_of(tab) == "0 additions, 0 updates, 4 unchanged, 1 reject, 5 rows pasted"
}

test "the sum holds after any clicking and typing" {
  set_time_limit(180s)
  tab = review_sample()
  if each(false, true) {
    for button in ["Match", "Everyone", "Preview", "Tick all"] { tab.click(button) }
  }

  for _ in 0..6 {
    tab.run_random_steps(15)
    counts = tab.texts(css(".term strong")).filter_map(text => text.to_int())
    if counts is [added, updated, unchanged, rejected, pasted] {
      expect added + updated + unchanged + rejected == pasted
    }
  }
}

test "a review survives another tab changing the sheet under it" {
  first = review_sample()
  second = open_tab("/")
  second.store(:local, "pasted", `{"text":"ID,Name\n,Ann"}`)
  expect first.texts(css(".reject h3")) == ["Ann"]
}

test "every step fits a phone" {
  set_time_limit(120s)
  tab = open_tab("/")
  tab.resize(360, 740)
  for target in ["Try a messy sample", "Match columns", "Preview", "5 updates", "Import 10 rows"] {
    tab.click(target)
    expect not tab.overflows_horizontally(css("html"))
  }
}

test "the run-on rows and both warnings fit a phone" {
  set_time_limit(120s)
  tab = open_tab("/")
  tab.resize(360, 740)
  tab.paste(
    "Spreadsheet rows",
    "ID,Name\nE-114,\"{"Zed".repeat(40)}\nNew, Jr\"\nE-115,Yan\n,Al\n,Al",
  )
  for target in ["Confirm that each is one row", "Review"] {
    expect not tab.overflows_horizontally(css("html"))
    tab.click(target)
  }

  expect tab.is_visible("2 updates may be different people") and tab.count(css(".alike")) == 2
  expect not tab.overflows_horizontally(css("html"))
}

test "the missing, their moves and the leavers' file fit a phone" {
  set_time_limit(120s)
  tab = open_tab("/")
  tab.resize(360, 740)
  long = "Zed".repeat(40)
  tab.paste("Spreadsheet rows", "ID,Name,Manager\nE-118,{long},\n,Omar Haddad,\nE-201,Ann,E-116")
  for target in [
    "Match columns",
    "Everyone",
    "Preview",
    "Tick all",
    "Import 1 row, and 16 people leave",
    "Let them leave",
  ] {
    tab.click(target)
    expect not tab.overflows_horizontally(css("html"))
    if target == "Tick all" { expect not tab.overflows_horizontally(css(".missing table")) }
  }

  expect tab.is_visible("Download leavers.csv")
}

test "saying that there's no header leaves an import in the directory" {
  tab = review_rows("ID,Name\nE-201,Ann Roe")
  for button in ["Import 1 row", "Paste", "The first line names the columns"] { tab.click(button) }
  expect tab.texts(css(".headcount")) == ["19"]
  tab.reload()
  expect tab.texts(css(".headcount")) == ["19"]
}

test "nothing else that she does after an import changes the saved directory" {
  set_time_limit(3m)
  tab = review_rows("ID,Name\nE-201,Ann Roe\n,Omar Haddad\n,Omar Haddad")
  tab.click("Import 1 row")
  imported = tab.stored(:local, "directory") else panic("the import was saved")
  always(
    () => tab.stored(:local, "directory") == imported,
    () => {
      for button in ["Download rejects.csv", "Keep repairing"] { tab.click(button) }
      for label in [
        "These are different people",
        "It’s Omar Haddad (E-114)",
        "Repair them together again",
      ] {
        tab.click(css("#row-3 button", text: label))
      }

      tab.type("ID in row 3", "E-9")
      for button in ["Retry rejects", "Match", "Erase"] { tab.click(button) }
      ask_to_empty_directory(tab)
      for button in ["Cancel", "Restore the sample", "Cancel", "Close", "Paste"] {
        tab.click(button)
      }

      paste_over(tab, "ID,Name\n,Omar Haddad\n,Omar Haddad\n1,\"A\nB\"")
      for button in [
        "Confirm that each is one row",
        "Clear",
        "Discard them",
        "Try a messy sample",
      ] {
        tab.click(button)
      }

      tab.reload()
    },
  )
}

// Finds each number in such phrases as "Row 2", "row 2’s" and "rows 2, 3 and 4".
fn rows_named_in(text: Str) -> List<Int> {
  var numbers = List<Int>()

  // A field's value follows its label after a colon.
  for line in text.lower_ascii().replace(":", "\n").lines() {
    var is_after_row = false
    for word in unicode.split_where(line, c => not unicode.is_word_char(c)) {
      if word.to_int() is some(number) {
        if is_after_row { numbers.push(number) }
      } else if word != "" and word != "and" {
        is_after_row = word == "row" or word == "rows"
      }
    }
  }

  numbers
}

// Every row number in each pile, during a repair, after it, and in rejects.csv.
fn row_numbers_given(lines: Str) -> List<Int> {
  tab = open_tab("/", browser: "of {lines.size}")
  tab.paste("Spreadsheet rows", lines)
  tab.click("Review")
  var numbers = rows_named_in(tab.screen())
  for fix in ["Use priya@alder.example", "Use jo@x.org"] { tab.click(fix) }
  numbers += rows_named_in(tab.screen())
  tab.click("Retry rejects")
  for pile in ["added", "updated", "unchanged"] {
    tab.click(css(".term.{pile}"))
    numbers += rows_named_in(tab.screen())
    numbers += tab.texts(css(".tile, td.card-top")).map(text => text.to_int() else panic("{text}"))
  }

  tab.click(css(".actions .primary"))
  tab.click("Download rejects.csv")
  for cells in csv.rows(tab.downloads()[0].text(), ',')[1..] {
    numbers += rows_named_in("Row {cells[0]}: {cells[1]}")
  }

  numbers
}

test "every row number that she's given moves down with its row" {
  set_time_limit(3m)
  extra: List<Str> = [
    ",Al Wong",
    ",Al Wong",
    ",Al Wong",
    "E-300,Jo,jo at x.org,,,,soon",
    "E-301,Kit,,,,,,E-300",
  ]

  lines = sample.messy_sheet().lines() + extra
  packed = row_numbers_given(lines.join("\n"))
  spread = row_numbers_given("\n".repeat(101) + lines.join("\n\n"))
  expect Set.of(packed).size == lines.size - 1
  expect spread == packed.map(number => 100 + 2 * number)
}
