import test_tabs { BrowserTab, css }
import ./helpers { review_rows, sum_of }

with test_tabs

const two_cooks = "ID,Name,Job title\n,Al Wong,Cook\n,Al Wong,Cook"

fn tell_apart(tab: BrowserTab, number: Int) {
  tab.click(css("#row-{number} button", text: "These are different people"))
}

test "two people who were pasted alike each get their own ID, once she says so" {
  set_time_limit(2m)
  tab = review_rows(two_cooks)
  expect tab.texts(css(".alike p")) == [
    "Pasted just like row 3, so they’re repaired together.",
    "Pasted just like row 2, so they’re repaired together.",
  ]

  tell_apart(tab, 2)
  tab.type("ID in row 2", "E-201")
  tab.type("ID in row 3", "E-202")
  tab.reload()
  tab.click("Retry rejects")
  expect sum_of(tab) == "2 additions, 0 updates, 0 unchanged, 0 rejects, 2 rows pasted"
  tab.click("Import 2 rows")
  expect tab.texts(css(".headcount")) == ["20"]
  tab.click("Try the same rows again")
  expect sum_of(tab) == "0 additions, 0 updates, 2 unchanged, 0 rejects, 2 rows pasted"
}

test "until then they're repaired together, and go in once" {
  tab = review_rows(two_cooks)
  tab.type("ID in row 2", "E-201")
  tab.click("Retry rejects")
  expect sum_of(tab) == "1 addition, 0 updates, 1 unchanged, 0 rejects, 2 rows pasted"
}
