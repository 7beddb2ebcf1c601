import test_tabs { css, open_tab }
import ./helpers { match_rows, review_rows, review_sample, sum_of }

with test_tabs

test "the sample's rejects are grouped by cause, with the costliest first" {
  tab = review_sample()
  expect tab.texts(css(".cause h2, .cause h3")).join(", ")
    == [
      "Email isn’t valid 1, Priya Nair",
      "Manager was also rejected 3, Jonas Becker, Amara Diallo, Hannah Weiss",
      "Rows disagree 2, Daniel Okafor, Daniel Okafor",
      "Too many cells 1, Nadia Petrova",
      "Missing key or name 1, Omar Haddad",
      "Date isn’t clear 1, Isla MacLeod",
      "Manager not found 1, Yara Mansour",
      "Which manager? 1, Ben Whitlock",
      "Reporting loop 1, Theo Lindqvist",
    ].join(", ")
}

test "each reject says why" {
  expect review_sample().texts(css(".reason")) == [
    "“priya at alder.example” isn’t an email address.",
    "Reports to Priya Nair, whose row 7 was rejected.",
    "Reports to Jonas Becker, whose row 5 was rejected.",
    "Reports to Priya Nair, whose row 7 was rejected.",
    "Row 26 has the same employee ID, but differs in Position, Office.",
    "Row 17 has the same employee ID, but differs in Position, Office.",
    "It has 10 cells for 9 columns.",
    "It has no employee ID to match by.",
    "“02/03/2027” could be either of two dates.",
    "Nobody goes by “Rafeal Duarte”.",
    "2 people go by “Sam Lee”.",
    "Reporting to Callum Reid would make Theo Lindqvist their own manager.",
  ]
}

test "the causes that the sample lacks say why too" {
  tab = match_rows("ID,Name,Email\nE-1,#REF!,\nE-2,,\nE-101,,\nE-3,Ann,omar@alder.example")
  tab.click("Erase")
  tab.click("Preview")
  expect tab.texts(css(".reason")) == [
    "This would be a new person, and has no name.",
    "A name can’t be erased.",
    "Name says #REF!.",
    "Omar Haddad has the email omar@alder.example.",
  ]
}

test "a chain of rejected managers is traced to its top" {
  tab = review_sample()
  expect tab.texts(css("#row-7 .chain")) == ["Holding up 3 other rows"]
  tab.click(css("#row-6 .root", text: "Waiting on Priya Nair, in row 7"))
  expect tab.is_focused(css("#row-7"))
}

test "a long group shows ten rows at a time" {
  tab = review_rows("ID,Name\n" + List.filled_by(23, n => ",Person {n}").join("\n"))
  expect tab.count(css(".reject")) == 10
  tab.click("Show more (13 left)")
  tab.click("Show more (3 left)")
  expect tab.count(css(".reject")) == 23
}

test "a tile leads to its row, even from another tab and far down a group" {
  tab = review_rows("ID,Name\nE-1,Ann\n" + List.filled_by(23, n => ",Person {n}").join("\n"))
  tab.click(css(".tile", text: "2"))
  expect tab.is_visible("Ann") and tab.count(css(".reject")) == 0
  tab.click(css(".tile", text: "25"))
  expect tab.is_focused(css("#row-25")) and tab.is_visible("Show more (12 left)")
}

const padded_rejects = """
  Source row,Why it failed,ID,Name,Title,Team,Office,
  2,Too many cells,E-117,Nadia Petrova,Buyer, Timber,Operations,Bristol
  3,No ID,E-201,Ann Roe,Cook,Operations,Bristol,
  """

test "a row still has too many cells once a spreadsheet has padded its file of rejects" {
  tab = open_tab("/")
  tab.paste("Spreadsheet rows", padded_rejects.replace(",", each(",", "\t")))
  tab.click("Review")
  expect sum_of(tab) == "1 addition, 0 updates, 0 unchanged, 1 reject, 2 rows pasted"
  expect tab.texts(css(".cause h2, .reject h3")) == ["Too many cells 1", "Nadia Petrova"]
  for button in ["Join “Buyer, Timber”", "Retry rejects"] { tab.click(button) }
  expect sum_of(tab) == "1 addition, 1 update, 0 unchanged, 0 rejects, 2 rows pasted"
  tab.click(css(".term.updated"))
  expect tab.texts(css(".changes li")) == ["Job title Buyer Buyer, Timber"]
}

test "in any other sheet, a blank header is a column" {
  tab = review_rows("ID,Name,\nE-201,Ann Roe,part time")
  expect sum_of(tab) == "1 addition, 0 updates, 0 unchanged, 0 rejects, 1 row pasted"
}
