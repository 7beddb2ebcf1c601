import test_tabs { becomes_true, css, role }
import ./helpers { match_rows, match_sample, missing_ids, review_everyone, sum_of }

with test_tabs

test "a full list shows who's in no row, outside the sum, and any other list doesn't" {
  tab = match_sample()
  expect tab.is_checked("Some of the staff")
  for button in ["Everyone", "Preview", "4 people aren’t in this sheet"] { tab.click(button) }
  expect tab.is_focused(css("#missing-title"))
  expect sum_of(tab) == "5 additions, 5 updates, 6 unchanged, 12 rejects, 28 rows pasted"
  expect missing_ids(tab) == ["E-106", "E-107", "E-114", "E-118"]
  expect tab.texts(css(".missing .name"))
    == ["Sam Lee", "Sam Lee", "Omar Haddad May be in row 18", "Callum Reid"]
  expect tab.texts(css(".missing tbody td"))[..3]
    == ["Sam Lee E-106 · sam.lee@alder.example", "Workshop Lead Workshop", "Marcus Oyelaran E-102"]

  for button in ["Match", "Some of the staff", "Preview"] { tab.click(button) }
  expect tab.count(css(".missing, .to-missing")) == 0
}

test "the missing can be searched by name, ID, email, job or manager" {
  tab = review_everyone("ID,Name\nE-116,Theo Lindqvist")
  for (words, id) in [
    ("petrova", "E-117"), ("E-109", "E-109"), ("samantha@", "E-107"), ("Joiner", "E-108"),
    ("Lindqvist", "E-118"),
  ] {
    tab.type("Search the missing", words)
    expect becomes_true(2s, () => missing_ids(tab) == [id])
  }
}

test "matching by email, a new address leaves its person missing but marked" {
  tab = match_rows("Email,Name\nOMAR@alder.example,Omar Haddad\ngrace.m@alder.example,Grace Mbeki")
  expect tab.is_checked(role(:radio, "Email"))
  for button in ["Everyone", "Preview"] { tab.click(button) }
  expect missing_ids(tab).size == 17 and not missing_ids(tab).has("E-114")
  expect tab.texts(css(".missing .name:has(.badge)")) == ["Grace Mbeki May be in row 3"]
}

test "the review doesn't call the directory up to date while someone is missing" {
  tab = review_everyone("ID,Name\nE-101,Ingrid Halvorsen")
  expect tab.texts(css(".outlook")) == ["No row changes anything, but 17 people are in no row."]
}

test "each new sheet starts as some of the staff" {
  tab = review_everyone("ID,Name\nE-101,Ingrid Halvorsen")
  for button in ["Paste", "Clear"] { tab.click(button) }
  tab.paste("Spreadsheet rows", "ID,Name\nE-101,Ingrid Halvorsen")
  tab.click("Match")
  expect tab.is_checked("Some of the staff")
}
