import test_tabs { css, open_tab }
import ./views/helpers { review_sample }

with test_tabs

test "the sum holds after any clicking and typing" {
  set_time_limit(180s)
  tab = review_sample()
  for _ in 0..6 {
    tab.run_random_steps(15)
    counts = tab.texts(css(".term strong")).filter_map(text => text.to_int())
    if counts is [added, updated, unchanged, rejected, pasted] {
      expect added + updated + unchanged + rejected == pasted
    }
  }
}

test "a review survives another tab changing the sheet under it" {
  first = review_sample()
  second = open_tab("/")
  second.store(:local, "pasted", `{"text":"ID,Name\n,Ann"}`)
  expect first.texts(css(".reject h3")) == ["Ann"]
}

test "every step fits a phone" {
  set_time_limit(120s)
  tab = open_tab("/")
  tab.resize(360, 740)
  for target in ["Try a messy sample", "Match columns", "Preview", "5 updates", "Import 10 rows"] {
    tab.click(target)
    expect not tab.overflows_horizontally(css("html"))
  }
}
