import test_tabs { css, role }
import ./helpers { match_rows, repair_all_of_sample, review_rows, review_sample, sum_of }

with test_tabs

test "the suggestions are enough to repair the whole sample" {
  tab = review_sample()
  repair_all_of_sample(tab)
  expect tab.value("Position in row 17") == "Account Director"
  expect tab.value("Position in row 22") == "Buyer, Timber"
    and tab.value("Team in row 22") == "Operations"
  expect tab.value("Joined in row 19") == "2027-03-02"
    and tab.value("Reports to in row 15") == "E-107"
  expect tab.count(css(".fix")) == 0
  tab.click("Retry rejects")
  expect sum_of(tab) == "11 additions, 10 updates, 7 unchanged, 0 rejects, 28 rows pasted"
}

test "a misspelled manager is mended in every row that has the same slip" {
  tab = review_rows("ID,Name,Manager\nE-1,Ann,Kenji Mory\nE-2,Bob,Nobody\nE-3,Cy,kenji mory")
  tab.click(css("#row-2 .fix", text: "Use Kenji Mori (E-110), in 2 rows"))
  expect tab.texts(css(".tile.ready")) == ["2", "4"]
}

test "giving up on a cell keeps the directory's value, even when blanks erase" {
  tab = match_rows("ID,Name,Started\nE-110,Kenji Mori,soon\nE-1,Ann,#N/A")
  tab.click("Erase")
  tab.click("Preview")
  tab.click("Keep 2020-01-13")
  tab.click("Leave it blank")
  tab.click("Retry rejects")
  expect sum_of(tab) == "1 addition, 0 updates, 1 unchanged, 0 rejects, 2 rows pasted"
}

test "no suggestion overwrites one person with another" {
  tab = review_rows("ID,Name,Email\nE-1,Ann,\nE-1,Bob,\nE-2,Cy,omar@alder.example")
  expect tab.texts(css(".fix")) == ["Leave it blank"]
}

test "someone who's already listed under another key is recognized" {
  tab = review_rows("ID,Name,Email\nE-1114,Omar Haddad,omar@alder.example")
  tab.click("It’s Omar Haddad (E-114)")
  expect tab.texts(css(".prospect")) == ["Will count as unchanged"]
}

test "a manager can be searched for, among those in the sheet too" {
  tab = review_sample()
  tab.type("Reports to in row 16", "abar")
  tab.click(css("[role=option]", showing: "Ruth Abara"))
  expect tab.value("Reports to in row 16") == "E-123" and tab.texts(css(".tile.ready")) == ["16"]
}

test "a separator at the end of every row is dropped with one click" {
  tab = review_rows("ID,Name\nE-1,Ann,\nE-2,Bob,")
  tab.click(css("#row-2 .fix", text: "Drop the last cell, in 2 rows"))
  expect tab.texts(css(".tile.ready")) == ["2", "3"]
}

test "keeping a name works when it's split over two columns" {
  tab = review_rows("ID,First name,Last name\nE-110,Kenji,#N/A")
  tab.click("Keep Kenji Mori")
  expect tab.texts(css(".prospect")) == ["Will count as unchanged"]
}

test "rows with ditto marks are all counted, and go in once the value above is copied down" {
  tab = review_rows("ID\tName\tJob title\n10\tA\tCook\n11\tB\t\"\n12\tC\t\"\n13\tD\tChef")
  expect sum_of(tab) == "2 additions, 0 updates, 0 unchanged, 2 rejects, 4 rows pasted"
  expect tab.texts(css("#row-4 .reason")) == ["Job title has only a ditto mark."]
  tab.click(css("#row-4 button", text: "Use Cook"))
  tab.click(css("#row-3 button", text: "Use Cook"))
  tab.click("Retry rejects")
  expect sum_of(tab) == "4 additions, 0 updates, 0 unchanged, 0 rejects, 4 rows pasted"
}

test "half of a new name is rejected, and can be completed or given up" {
  tab = review_rows("ID,First name,Last name\nE-103,,Chen-Park\nE-110,Ken,\nE-112,Dan,")
  expect sum_of(tab) == "0 additions, 0 updates, 0 unchanged, 3 rejects, 3 rows pasted"
  tab.click("Use Maya Chen-Park")
  tab.click("Use Ken Mori")
  tab.click("Keep Daniel Okafor")
  tab.click("Retry rejects")
  expect sum_of(tab) == "0 additions, 2 updates, 1 unchanged, 0 rejects, 3 rows pasted"
  tab.click(css(".term.updated"))
  expect tab.texts(css(".changes li"))
    == ["Name Maya Chen Maya Chen-Park", "Name Kenji Mori Ken Mori"]
}

test "someone whose email has changed isn't offered a way in as a second person" {
  tab = match_rows("ID,Name,Email\nE-103,Maya Chen-Park,maya.park@alder.example")
  tab.click(role(:radio, "Email"))
  tab.click("Preview")
  expect tab.texts(css(".reason")) == ["Maya Chen has the employee ID E-103."]
  expect tab.texts(css(".fix")) == []
}

test "keeping a manager keeps that person, though the sheet hands their ID on" {
  tab = match_rows(
    "ID,Name,Email,Manager\nE-900,,marcus@alder.example,\nE-102,Ann,ann@x.org,\n,,theo@alder.example,Nobody"
  )
  tab.click(role(:radio, "Email"))
  tab.click("Preview")
  tab.click(css(".fix", showing: "Keep Marcus Oyelaran"))
  expect tab.texts(css(".prospect")) == ["Will count as unchanged"]
}

test "a last cell is dropped from one row alone, if another's has something in it" {
  tab = review_rows("ID,Name,Job title\nE-201,Roe,Ann,Cook\nE-202,Bo Diaz,Chef,")
  expect tab.texts(css(".fix")) == ["Drop the last cell", "Drop the last cell"]
  tab.click(css("#row-3 .fix"))
  tab.click("Retry rejects")
  expect sum_of(tab) == "1 addition, 0 updates, 0 unchanged, 1 reject, 2 rows pasted"
  expect tab.texts(css(".reason")) == ["It has 4 cells for 3 columns."]
  expect ["ID", "Name", "Job title", "Extra cell 1"].map(header => tab.value("{header} in row 2"))
    == ["E-201", "Roe", "Ann", "Cook"]
}

test "a manager who could be either of two rejects is offered both, and then waits on her choice" {
  tab = review_rows(
    "ID,Name,Email,Title,Manager\nE-201,Jo Park,bad,Chef,\nE-202,Jo Park,,Porter,\nE-203,Al Wong,,Cook,Jo Park"
  )
  expect sum_of(tab) == "1 addition, 0 updates, 0 unchanged, 2 rejects, 3 rows pasted"
  expect tab.texts(css(".cause:has(#row-4) h2")) == ["Which manager? 1"]
  expect tab.texts(css("#row-4 .fix")) == ["Porter (E-202)", "Chef (E-201)"]
  for button in ["Chef (E-201)", "Retry rejects"] { tab.click(button) }
  expect tab.texts(css(".cause:has(#row-4) h2")) == ["Manager was also rejected 1"]
}
