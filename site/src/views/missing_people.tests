import test_tabs { becomes_true, css, open_tab, role }
import ./helpers {
  empty_directory, match_rows, match_sample, missing_ids, paste_over, restore_sample,
  review_everyone, sum_of, tick, ticked_ids,
}

with test_tabs

test "a full list shows who's in no row, outside the sum, and any other list doesn't" {
  tab = match_sample()
  expect tab.is_checked("Some of the staff")
  for button in ["Everyone", "Preview", "4 people aren’t in this sheet"] { tab.click(button) }
  expect tab.is_focused(css("#missing-title"))
  expect sum_of(tab) == "5 additions, 5 updates, 6 unchanged, 12 rejects, 28 rows pasted"
  expect missing_ids(tab) == ["E-106", "E-107", "E-114", "E-118"]
  expect tab.texts(css(".missing .name"))
    == ["Sam Lee", "Sam Lee", "Omar Haddad May be in row 18", "Callum Reid"]
  expect tab.texts(css(".missing tbody td"))[..3]
    == ["Sam Lee E-106 · sam.lee@alder.example", "Workshop Lead Workshop", "Marcus Oyelaran E-102"]

  for button in ["Match", "Some of the staff", "Preview"] { tab.click(button) }
  expect tab.count(css(".missing, .to-missing")) == 0
}

test "the missing can be searched by name, ID, email, job or manager" {
  tab = review_everyone("ID,Name\nE-116,Theo Lindqvist")
  for (words, id) in [
    ("petrova", "E-117"), ("E-109", "E-109"), ("samantha@", "E-107"), ("Joiner", "E-108"),
    ("Lindqvist", "E-118"),
  ] {
    tab.type("Search the missing", words)
    expect becomes_true(2s, () => missing_ids(tab) == [id])
  }
}

test "matching by email, a new address leaves its person missing but marked" {
  tab = match_rows("Email,Name\nOMAR@alder.example,Omar Haddad\ngrace.m@alder.example,Grace Mbeki")
  expect tab.is_checked(role(:radio, "Email"))
  for button in ["Everyone", "Preview"] { tab.click(button) }
  expect missing_ids(tab).size == 17 and not missing_ids(tab).has("E-114")
  expect tab.texts(css(".missing .name:has(.badge)")) == ["Grace Mbeki May be in row 3"]

  tab.click("Tick all")
  expect ticked_ids(tab) == missing_ids(tab).filter(id => id != "E-115")
  expect tab.texts(css(".ticked"))
    == ["16 ticked to leave. “Tick all” skips 1 who may be in a row."]
  tick(tab, ["E-115"])
  tab.click("Tick all")
  expect ticked_ids(tab).size == 17
  tab.click("Untick all")
  expect ticked_ids(tab) == []
}

test "the review doesn't call the directory up to date while someone is missing" {
  tab = review_everyone("ID,Name\nE-101,Ingrid Halvorsen")
  expect tab.texts(css(".outlook")) == ["No row changes anything, but 17 people are in no row."]
}

test "each new sheet starts as some of the staff" {
  tab = review_everyone("ID,Name\nE-101,Ingrid Halvorsen")
  for button in ["Paste", "Clear"] { tab.click(button) }
  tab.paste("Spreadsheet rows", "ID,Name\nE-101,Ingrid Halvorsen")
  tab.click("Match")
  expect tab.is_checked("Some of the staff")
}

test "ticks outlast a reload, and the review shows each move that they make" {
  tab = review_everyone("ID,Name\nE-118,Callum Reid")
  expect missing_ids(tab).size == 17 and ticked_ids(tab) == [] and tab.is_visible("Finish")
  tick(tab, ["E-102", "E-116"])
  expect sum_of(tab) == "0 additions, 1 update, 0 unchanged, 0 rejects, 1 row pasted"
  tab.reload()
  expect ticked_ids(tab) == ["E-102", "E-116"]
    and tab.is_visible("Import 1 row, and 2 people leave")
  expect tab.texts(css(".changes li"))
    == ["Manager Theo Lindqvist (E-116) Ingrid Halvorsen (E-101)"]
  expect tab.texts(css(".absentee:has([aria-label*='(E-102)']) li")) == [
    "Sam Lee (E-106) moves up to Ingrid Halvorsen (E-101).",
    "Nadia Petrova (E-117) moves up to Ingrid Halvorsen (E-101).",
  ]
  expect tab.texts(css(".absentee:has([aria-label*='(E-116)']) li"))
    == ["Callum Reid (E-118) moves up to Ingrid Halvorsen (E-101)."]

  tick(tab, ["E-116"])
  expect sum_of(tab) == "0 additions, 0 updates, 1 unchanged, 0 rejects, 1 row pasted"
  expect tab.is_visible("Import, and 1 person leaves") and tab.count(css(".moves li")) == 3
}

test "a row that goes through decides its own manager, and a rejected one doesn't" {
  tab = review_everyone("ID,Manager\nE-102,E-103\nE-104,\nE-105,Nobody")
  for button in ["Match", "Erase", "Preview"] { tab.click(button) }
  tick(tab, ["E-101", "E-107"])
  expect tab.texts(css(".moves li")) == [
    "Marcus Oyelaran (E-102) goes to Maya Chen (E-103), as their row says.",
    "Maya Chen (E-103) is left with no manager.",
    "Rafael Duarte (E-104) is left with no manager.",
    "Fatima Rahman (E-105) is left with no manager.",
    "Hannah Weiss (E-113) moves up to Rafael Duarte (E-104).",
  ]
}

test "finding the sample's one marked person leaves three missing, and nobody ticked" {
  tab = match_sample()
  for button in ["Everyone", "Preview"] { tab.click(button) }
  tick(tab, ["E-114"])
  for button in ["It’s Omar Haddad (E-114)", "Retry rejects"] { tab.click(button) }
  expect missing_ids(tab) == ["E-106", "E-107", "E-118"] and ticked_ids(tab) == []
  expect tab.is_visible("Import 11 rows")
}

test "a tick lapses for good when a retry finds its person, and the others stay" {
  tab = match_sample()
  for button in ["Everyone", "Preview"] { tab.click(button) }
  tick(tab, ["E-106", "E-114"])
  tab.click("It’s Omar Haddad (E-114)")
  expect tab.texts(css("#row-18 .prospect")) == ["Will go in as an update"]
  expect ticked_ids(tab) == ["E-106", "E-114"]
  tab.click("Retry rejects")
  expect missing_ids(tab) == ["E-106", "E-107", "E-118"] and ticked_ids(tab) == ["E-106"]

  tab.click(css(".term.updated"))
  tab.click("Undo the repair of row 18")
  expect missing_ids(tab).has("E-114") and ticked_ids(tab) == ["E-106"]
}

test "ticks lapse for good when she says that it's some of the staff, or empties the directory" {
  tab = review_everyone("ID,Name\nE-118,Callum Reid")
  tick(tab, ["E-116"])
  for button in ["Match", "Some of the staff", "Everyone", "Preview"] { tab.click(button) }
  expect missing_ids(tab).size == 17 and ticked_ids(tab) == []

  tick(tab, ["E-116"])
  empty_directory(tab)
  restore_sample(tab)
  expect missing_ids(tab).size == 17 and ticked_ids(tab) == []
}

test "an edit of the rows, or another key, ends just the ticks of those whom it finds" {
  rows = "ID,Email\nE-201,nadia@alder.example"
  tab = review_everyone(rows)
  tick(tab, ["E-115", "E-116", "E-117"])
  tab.click("Paste")
  for text in ["{rows}\n\"E-116", "{rows}\nE-116", rows] { paste_over(tab, text) }
  tab.click("Review")
  expect ticked_ids(tab) == ["E-115", "E-117"]

  tab.click("Match")
  for key in ["Email", "Employee ID"] { tab.click(role(:radio, key)) }
  tab.click("Preview")
  expect missing_ids(tab).size == 18 and ticked_ids(tab) == ["E-115"]
}

test "the list stays under her finger when a tick changes the rows above it" {
  set_time_limit(120s)
  tab = match_sample()
  tab.resize(360, 740)
  for button in ["Everyone", "Preview", "4 people aren’t in this sheet"] { tab.click(button) }
  top = tab.bounding_box("Sam Lee (E-106) leaves").y
  tick(tab, ["E-106"])
  expect tab.is_visible("Manager is leaving 3")
  expect (tab.bounding_box("Sam Lee (E-106) leaves").y - top).abs() < 2.0
}

test "two tabs tick in the same list" {
  first = review_everyone("ID,Name\nE-118,Callum Reid")
  second = open_tab("/")
  tick(first, ["E-110", "E-111"])
  tick(second, ["E-111", "E-112"])
  expect ticked_ids(first) == ["E-110", "E-112"] and ticked_ids(second) == ticked_ids(first)
}

test "Tick all takes in the people whom a search is hiding" {
  tab = review_everyone("ID,Name\nE-101,Ingrid Halvorsen")
  tab.type("Search the missing", "Workshop")
  expect missing_ids(tab) == ["E-106", "E-108", "E-109"]
  tab.click("Tick all")
  expect tab.texts(css(".ticked")) == ["17 ticked to leave."]
}
