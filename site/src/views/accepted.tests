import test_tabs { css, open_tab }
import ./helpers { match_rows, match_sample, review_rows, review_sample, sum_of }

with test_tabs

test "the sum and the tiles account for every row of the sample" {
  tab = review_sample()
  expect sum_of(tab) == "5 additions, 5 updates, 6 unchanged, 12 rejects, 28 rows pasted"
  expect tab.texts(css(".tile.added")) == ["11", "12", "21", "24", "27"]
  expect tab.texts(css(".tile.updated")) == ["4", "10", "14", "20", "29"]
  expect tab.texts(css(".tile.unchanged")) == ["2", "3", "9", "13", "25", "28"]
  expect tab.count(css(".tile.rejected")) == 12
}

test "an addition shows every field as it will be saved" {
  tab = review_sample()
  tab.click(css(".term.added"))
  expect tab.texts(css("tbody strong"))
    == ["Elif Kaya", "Ruth Abara", "Mateo Rossi", "Wen Zhao", "Noor Siddiqui"]
  expect tab.texts(css("tbody td"))[..6] == [
    "Elif Kaya E-122 · elif@alder.example",
    "11",
    "Finishing Apprentice Workshop",
    "Bristol",
    "2027-01-11",
    "Ruth Abara E-123",
  ]
}

test "an update shows each field that changes, and no other" {
  tab = review_sample()
  tab.click(css(".term.updated"))
  expect tab.texts(css(".changes li")) == [
    "Name Maya Chen Maya Chen-Park",
    "Email maya@alder.example maya.park@alder.example",
    "Job title Head of Design Creative Director",
    "Job title Joiner Senior Joiner",
    "Job title Junior Designer Designer",
    "Location London Remote",
    "Manager Maya Chen (E-103) Kenji Mori (E-110)",
    "Job title Payroll Officer Payroll Manager",
    "Job title Head of Sales Commercial Director",
  ]
}

test "a move between two managers of the same name is shown" {
  tab = review_rows("ID,Manager\nE-108,E-107")
  expect tab.texts(css(".changes li")) == ["Manager Sam Lee (E-106) Sam Lee (E-107)"]
}

test "erasing is counted beforehand, and each erased value is shown" {
  tab = match_sample()
  tab.click("Erase")
  expect tab.texts(css(".alert")) == ["This will erase 4 values. The preview shows each one."]
  tab.click("Preview")
  tab.click(css(".term.updated"))
  expect tab.texts(css(".changes li")).filter(it => it.ends_with("erased")) == [
    "Location Bristol erased",
    "Start date 2016-04-18 erased",
    "Location Bristol erased",
    "Manager Fatima Rahman (E-105) erased",
  ]
}

test "a repeated row and a shared name are both pointed out" {
  tab = review_rows("ID,Name\nE-200,Kenji Mori\nE-200,Kenji Mori\nE-201,Ann")
  expect tab.texts(css("tbody .name")) == ["Kenji Mori Shares a name", "Ann"]
  tab.click(css(".term.unchanged"))
  expect tab.texts(css("tbody .name")) == ["Kenji Mori Repeats row 2"]
  tab.click(css(".term.updated"))
  expect tab.is_visible("There are none in this sheet.")
}

test "a long sheet gets a bar, whose parts are in proportion" {
  set_time_limit(120s)
  rows = List.filled_by(150, n => if n < 100 { "{n},Person {n}" } else { ",Person {n}" })
  tab = open_tab("/")
  tab.paste("Spreadsheet rows", "ID,Name\n" + rows.join("\n"))
  tab.click("Review")
  (added, rejected) =
    (tab.bounding_box(css(".bar .added")), tab.bounding_box(css(".bar .rejected")))
  expect (added.width - 2.0 * rejected.width).abs() < 1.0
  expect tab.texts(css(".outlook")) == ["50 rejects stay out, to repair now or later."]
}

test "an update with a wholly new name is marked, counted beside Import, and still goes in" {
  tab = review_rows("ID,Name\nE-114,Zed New\nE-103,Maya Chen-Park\nE-111,LUCIA Soler")
  expect sum_of(tab) == "0 additions, 3 updates, 0 unchanged, 0 rejects, 3 rows pasted"
  expect tab.texts(css("tbody .name"))
    == ["Zed New Different person?", "Maya Chen-Park", "LUCIA Soler"]
  expect tab.texts(css(".actions .strangers")) == ["1 update may be a different person"]
  tab.click("Import 3 rows")
  expect tab.texts(css(".name:has(.mark.updated) strong"))
    == ["LUCIA Soler", "Maya Chen-Park", "Zed New"]
}

test "the count beside Import leads to just the marked updates, from any pile" {
  tab = review_rows("ID,Name\nE-103,Maya Park\nE-114,Zed New\n,Ann\nE-115,Yan Old\nE-200,Cy")
  tab.click("2 updates may be different people")
  expect tab.texts(css("tbody strong")) == ["Zed New", "Yan Old"]
  expect tab.is_focused(css("#accepted-title"))
  tab.click("Show all updates")
  expect tab.count(css("tbody strong")) == 3

  tab.click("2 updates may be different people")
  for pile in [".term.added", ".term.updated"] { tab.click(css(pile)) }
  expect tab.count(css("tbody strong")) == 3
  tab.click("2 updates may be different people")
  expect tab.count(css("tbody strong")) == 2
}

test "nothing is counted if no name changes, even one with no word in it" {
  tab = review_rows("ID,Name\nE-200,?")
  tab.click("Import 1 row")
  tab.click("Start a new import")
  tab.paste("Spreadsheet rows", "ID,Name,Title\nE-200,?,Cook")
  tab.click("Review")
  expect tab.texts(css("tbody .name")) == ["?"] and tab.count(css(".strangers")) == 0
}
