import test_tabs { BrowserTab, open_tab }

pub fn match_sample() -> BrowserTab {
  tab = open_tab("/")
  tab.click("Try a messy sample")
  tab.click("Match columns")
  tab
}

pub fn match_rows(text: Str) -> BrowserTab {
  tab = open_tab("/")
  tab.type("Spreadsheet rows", text)
  tab.click("Match columns")
  tab
}
