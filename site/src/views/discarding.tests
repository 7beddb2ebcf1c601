// When she's asked "Discard your repairs?", though the rows that they're for aren't showing.
import test_tabs { BrowserTab, css, open_tab }
import ./helpers { paste_over, review_rows, sum_of }

with test_tabs

const question = "Discard your repairs?"
const ann = "ID,Name,Email\nE-201,Ann,bad"
const unreadable = "{ann}\nE-202,\"Bo"

fn repair_ann() -> BrowserTab {
  tab = review_rows(ann)
  tab.type("Email in row 2", "ann@x.org")
  tab.click("Retry rejects")
  tab
}

test "she's asked while the text can't be read or the box is empty, and a no keeps everything" {
  set_time_limit(2m)
  tab = repair_ann()
  tab.click("Paste")
  paste_over(tab, unreadable)
  tab.reload()
  tab.click("Clear")
  expect tab.is_visible(question)
  tab.click("Cancel")
  tab.add_file("staff.csv", "text/csv", ann.bytes)
  tab.drop_files("Spreadsheet rows", ["staff.csv"])
  expect tab.is_visible(question)
  tab.click("Cancel")
  expect tab.value("Spreadsheet rows") == unreadable

  paste_over(tab, ann)
  tab.click("Review")
  expect sum_of(tab) == "1 addition, 0 updates, 0 unchanged, 0 rejects, 1 row pasted"
  tab.click("Paste")
  tab.type("Spreadsheet rows", "")
  tab.click("Try a messy sample")
  expect tab.is_visible(question)
  tab.click("Discard them")
  expect tab.texts(css(".found")) == ["28 rows in 9 columns"]
}

test "with no repair, Clear doesn't ask" {
  tab = open_tab("/")
  paste_over(tab, unreadable)
  tab.click("Clear")
  expect not tab.is_visible(question) and tab.value("Spreadsheet rows") == ""
  expect tab.is_disabled("Clear")
}
