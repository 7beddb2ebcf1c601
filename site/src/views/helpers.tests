import test_tabs { BrowserTab, css, open_tab }

pub fn match_sample() -> BrowserTab {
  tab = open_tab("/")
  tab.click("Try a messy sample")
  tab.click("Match columns")
  tab
}

pub fn match_rows(text: Str) -> BrowserTab {
  tab = open_tab("/")
  tab.type("Spreadsheet rows", text)
  tab.click("Match columns")
  tab
}

pub fn review_sample() -> BrowserTab {
  tab = match_sample()
  tab.click("Preview")
  tab
}

pub fn review_rows(text: Str) -> BrowserTab {
  tab = match_rows(text)
  tab.click("Preview")
  tab
}

pub fn sum_of(tab: BrowserTab) -> Text { tab.texts(css(".term")).join(", ") }
