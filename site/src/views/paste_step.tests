import test_tabs { css, open_tab }

with test_tabs

test "the sample is a click away" {
  tab = open_tab("/")
  expect tab.has_text(css(".pitch"), "directory of 18 people")
  tab.click("Try a messy sample")
  expect tab.texts(css(".found")) == ["28 rows in 9 columns"]
  tab.click("Clear")
  expect tab.value("Spreadsheet rows") == ""
}

test "a first line with an email in it counts as a row, unless she says otherwise" {
  tab = open_tab("/")
  tab.type("Spreadsheet rows", "Ann\tann@x.org\n\nBob\tbob@x.org\n")
  expect tab.texts(css(".found")) == ["2 rows in 2 columns, not counting 1 empty line"]
  tab.click("The first line names the columns")
  tab.reload()
  expect tab.texts(css(".found")) == ["1 row in 2 columns, not counting 1 empty line"]
}

test "an unclosed quote is pointed out" {
  tab = open_tab("/")
  tab.type("Spreadsheet rows", "ID,Name\n1,\"Ann\n2,Bob")
  expect tab.has_text(css(".alert"), "Line 2 opens a quotation mark")
}

test "a file can be dropped, and one that isn't text leaves the rows alone" {
  tab = open_tab("/")
  tab.add_file("staff.csv", "text/csv", "ID,Name\n1,Ann".bytes)
  tab.add_file("staff.xlsx", "application/zip", [0x50, 0x4b, 0xff, 0xfe])
  tab.drop_files("Spreadsheet rows", ["staff.csv"])
  tab.drop_files("Spreadsheet rows", ["staff.xlsx"])
  expect tab.has_text(css(".toast"), "isn’t UTF-8 text")
  expect tab.value("Spreadsheet rows") == "ID,Name\n1,Ann"
}

test "quotes that join two lines into one row are pointed out" {
  tab = open_tab("/")
  tab.type("Spreadsheet rows", "ID,Team\n1,\"Sales\nand Marketing\"\n3,Sales")
  expect tab.texts(css(".found")) == ["2 rows in 2 columns, with 1 more line inside quoted cells"]
  expect tab.texts(css(".run-ons h3, .run-ons h4"))
    == ["1 row runs over several lines", "Lines 2 to 3"]
}

test "ditto marks don't join two rows" {
  tab = open_tab("/")
  tab.type("Spreadsheet rows", "ID,Team\n1,\"\n2,\"\n3,Sales")
  expect tab.texts(css(".found")) == ["3 rows in 2 columns"]
    and tab.count(css(".alert, .run-ons")) == 0
}
