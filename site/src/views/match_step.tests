import test_tabs { css }
import ./helpers { match_rows, match_sample }

with test_tabs

test "the sample's columns are guessed, and each key says how many rows it finds" {
  tab = match_sample()
  expect tab.value("Use Emp # as") == "id" and tab.value("Use Shirt size as") == "ignored"
  expect tab.texts(css(".column small"))[0] == "E-101 · e-102 · E-103"
  expect tab.texts(css(".column .badge")) == ["1 blank", "2 blank", "1 blank", "2 blank"]
  expect tab.texts(css(".outlook")) == ["5 to add, 5 to update, 6 unchanged, 12 rejected"]
}

test "the key decides whom a row is about" {
  tab = match_rows(
    "ID,Email,Title\nE-103,new@alder.example,Chief\nE-104,new2@alder.example,\n,omar@alder.example,Chief"
  )
  expect tab.texts(css(".choice small"))[..2] == ["Recognizes 2 rows.", "Recognizes 1 row."]
  expect tab.texts(css(".outlook")) == ["0 to add, 2 to update, 0 unchanged, 1 rejected"]
  tab.click("Email")
  expect tab.texts(css(".outlook")) == ["0 to add, 1 to update, 0 unchanged, 2 rejected"]
}

test "there's no preview until the key has a column" {
  tab = match_rows("Badge,Name\nE-1,Ann")
  expect tab.is_disabled("Preview") and tab.is_disabled("Review")
  expect tab.has_text(css(".outlook"), "Say which column has the employee ID")
  tab.type("Use Badge as", "Employee ID")
  expect not tab.is_disabled("Preview")
}

test "choosing an order for dates lets an ambiguous one through" {
  tab = match_rows("ID,Started\nE-101,03/02/2014")
  order = "If a date could be read two ways, like 03/04/2026"
  tab.type(order, "Day first: 3 April")
  expect tab.texts(css(".outlook")) == ["0 to add, 0 to update, 1 unchanged, 0 rejected"]
  tab.type(order, "Month first: March 4")
  expect tab.texts(css(".outlook")) == ["0 to add, 1 to update, 0 unchanged, 0 rejected"]
}

test "her choices outlast a reload and an edit of the rows, but not different columns" {
  tab = match_rows("Badge,Name\nE-1,Ann")
  tab.type("Use Badge as", "Employee ID")
  tab.click("Erase")
  tab.reload()
  tab.click("Back")
  tab.type("Spreadsheet rows", "Badge,Name\nE-2,Bob")
  tab.click("Match columns")
  expect tab.value("Use Badge as") == "id" and tab.is_checked("Erase")
  tab.click("Back")
  tab.type("Spreadsheet rows", "Name,Badge\nBob,E-2")
  tab.click("Match columns")
  expect tab.value("Use Name as") == "name" and tab.is_checked("Leave alone")
}
