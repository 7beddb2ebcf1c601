import test_tabs { css }
import ./helpers { paste_over, review_rows, sum_of, tell_apart }

with test_tabs

const two_cooks = "ID,Name,Job title\n,Al Wong,Cook\n,Al Wong,Cook"

test "two people who were pasted alike each get their own ID, once she says so" {
  set_time_limit(2m)
  tab = review_rows(two_cooks)
  expect tab.texts(css(".alike p")) == [
    "Pasted just like row 3, so they’re repaired together.",
    "Pasted just like row 2, so they’re repaired together.",
  ]

  tell_apart(tab, 2)
  tab.type("ID in row 2", "E-201")
  tab.type("ID in row 3", "E-202")
  tab.reload()
  tab.click("Retry rejects")
  expect sum_of(tab) == "2 additions, 0 updates, 0 unchanged, 0 rejects, 2 rows pasted"
  tab.click("Import 2 rows")
  expect tab.texts(css(".headcount")) == ["20"]
  tab.click("Try the same rows again")
  expect sum_of(tab) == "0 additions, 0 updates, 2 unchanged, 0 rejects, 2 rows pasted"
}

test "until then they're repaired together, and go in once" {
  tab = review_rows(two_cooks)
  tab.type("ID in row 2", "E-201")
  tab.click("Retry rejects")
  expect sum_of(tab) == "1 addition, 0 updates, 1 unchanged, 0 rejects, 2 rows pasted"
}

test "each row that she has told apart keeps what she typed in it, whatever is done to another" {
  set_time_limit(5m)
  var lines: List<Text> = ["ID,Name", ",Al Wong", ",Al Wong", ",Bo", ",Al Wong"]
  var ids: List<Text> = ["", "E-202", "E-203", "", "E-205"]
  tab = review_rows(lines.join("\n"))
  tell_apart(tab, 3)
  for at in [2, 1, 4] { tab.type("ID in row {at + 1}", ids[at]) }

  tab.click("Paste")
  match each(0..4) {
    0 => {
      at = each(1, 2, 4)
      (lines[at], ids[at]) = (",Al Wang", "")
    }
    1 => for at in [2, 1] { _ = (lines.remove(at), ids.remove(at)) }
    2 => {
      lines.insert(4, ",Cy")
      ids.insert(4, "")
    }
    else => lines[0] = "ID,Name,Job title"
  }

  paste_over(tab, lines.join("\n"))
  tab.click("Review")
  for at in 1..lines.size { expect tab.value("ID in row {at + 1}") == ids[at] }
}

test "they start from the repair that they shared, and go back to it if she changes her mind" {
  set_time_limit(2m)
  tab = review_rows(two_cooks + "\n,Bo,Chef\n,Al Wong,Cook")
  tab.type("ID in row 2", "E-2")
  tell_apart(tab, 5)
  expect tab.texts(css("#row-3 .alike p, #row-4 .alike p"))
    == ["Pasted just like rows 2 and 5, but a different person."]
  tab.type("ID in row 3", "E-3")
  expect [2, 3, 5].map(number => tab.value("ID in row {number}")) == ["E-2", "E-3", "E-2"]
  tab.click(css("#row-2 button", text: "Repair them together again"))
  expect tab.value("ID in row 3") == "E-2"
  tab.type("ID in row 3", "E-4")
  expect [2, 3, 5].all(number => tab.value("ID in row {number}") == "E-4")
}

test "undoing one's repair leaves the other's" {
  tab = review_rows(two_cooks)
  tell_apart(tab, 2)
  for number in [2, 3] { tab.type("ID in row {number}", "E-20{number}") }
  tab.click("Retry rejects")
  tab.click(css(".term.added"))
  tab.click("Undo the repair of row 2")
  expect sum_of(tab) == "1 addition, 0 updates, 0 unchanged, 1 reject, 2 rows pasted"
  expect tab.has_text(css("tbody"), "E-203")
}

test "a repair stays with its row while the other's line can't be read" {
  tab = review_rows(two_cooks)
  tell_apart(tab, 2)
  for number in [2, 3] { tab.type("ID in row {number}", "E-20{number}") }
  tab.click("Paste")
  for title in [`"Cook`, `"Cook, Senior"`] {
    paste_over(tab, "ID,Name,Job title\n,Al Wong,{title}\n,Al Wong,Cook")
  }

  tab.click("Review")
  expect tab.value("ID in row 2") == "" and tab.value("ID in row 3") == "E-203"
}

test "no suggestion makes one of them a copy of the other" {
  tab = review_rows("ID,Name,Email\nE-201,Al Wong,al\nE-201,Al Wong,al")
  tell_apart(tab, 2)
  for number in [2, 3] { tab.type("Email in row {number}", "al{number}@x.org") }
  expect tab.has_text(css("#row-2 .prospect"), "Row 3 has the same employee ID")
  expect tab.texts(css(".fix")) == []
}

test "an email that one of them has taken isn't suggested for the other, before a retry or after" {
  tab = review_rows("Email,Name\nsam at x.org,Sam Fox\nsam at x.org,Sam Fox")
  tell_apart(tab, 2)
  expect tab.texts(css("#row-3 .fix")) == ["Use sam@x.org"]
  tab.click(css("#row-2 .fix"))
  expect tab.texts(css("#row-3 .fix")) == []
  tab.click("Retry rejects")
  expect sum_of(tab) == "1 addition, 0 updates, 0 unchanged, 1 reject, 2 rows pasted"
  expect tab.texts(css("#row-3 .fix")) == []
  tab.type("Email in row 3", "sam.fox@x.org")
  tab.click("Retry rejects")
  expect sum_of(tab) == "2 additions, 0 updates, 0 unchanged, 0 rejects, 2 rows pasted"
}

test "nor is the ID of a listed person, whether she picked it or typed it" {
  tab = review_rows("ID,Name,Title\n,Omar Haddad,Cook\n,Omar Haddad,Cook")
  tell_apart(tab, 2)
  expect tab.texts(css("#row-3 .fix")) == ["It’s Omar Haddad (E-114)"]
  if each(true, false) { tab.click(css("#row-2 .fix")) } else { tab.type("ID in row 2", "e-114 ") }
  expect tab.texts(css("#row-3 .fix")) == []
  tab.click("Retry rejects")
  expect sum_of(tab) == "0 additions, 1 update, 0 unchanged, 1 reject, 2 rows pasted"
}

test "if she types the same key in both, they're a repeat" {
  tab = review_rows(two_cooks)
  tell_apart(tab, 2)
  for number in [2, 3] { tab.type("ID in row {number}", "E-201") }
  tab.click("Retry rejects")
  expect sum_of(tab) == "1 addition, 0 updates, 1 unchanged, 0 rejects, 2 rows pasted"
}
