import test_tabs { css, open_tab, role }
import ./helpers { empty_directory, review_sample, sum_of }

with test_tabs

test "she can empty the directory, load her own, and see who reports to whom" {
  tab = open_tab("/")
  empty_directory(tab)
  tab.paste(
    "Spreadsheet rows",
    "Email,Name,Manager\nc@x.org,Cy,Bo\nb@x.org,Bo,Ann\na@x.org,Ann,\nd@x.org,Di,Ann",
  )
  tab.click("Review")
  tab.click("Import 4 rows")
  expect tab.texts(css(".headcount")) == ["4"]
  tab.click("Reporting lines")
  expect tab.texts(css("[role=treeitem] strong")) == ["Ann", "Bo", "Cy", "Di"]
  expect tab.texts(css("[role=treeitem][aria-level='2'] strong")) == ["Bo", "Di"]
}

test "restoring the sample asks first, and then forgets the import" {
  tab = review_sample()
  tab.click("Import 10 rows")
  tab.click(role(:button, "Directory"))
  tab.click("Restore the sample")
  tab.click("Cancel")
  expect tab.count(css("dialog tbody tr")) == 23
  tab.click("Restore the sample")
  tab.click("Replace")
  expect tab.count(css("dialog tbody tr")) == 18 and tab.count(css(".mark")) == 0
  tab.click("Close")
  expect sum_of(tab) == "5 additions, 5 updates, 6 unchanged, 12 rejects, 28 rows pasted"
}

test "a saved directory in which a manager is missing isn't believed" {
  tab = open_tab("/")
  tab.store(:local, "directory", `{"people":[{"id":"E-9","name":"Zed","manager":7}]}`)
  tab.reload()
  expect tab.has_text(css(".alert"), "couldn’t be read") and tab.texts(css(".headcount")) == ["18"]
}

test "a directory that was saved with both 007 and 7 still opens" {
  tab = open_tab("/")
  tab.store(:local, "directory", `{"people":[{"id":"007","name":"Ann"},{"id":"7","name":"Bo"}]}`)
  tab.reload()
  expect tab.count(css(".alert")) == 0 and tab.texts(css(".headcount")) == ["2"]
}
