import test_tabs { BrowserTab, css, open_tab }
import ./helpers { paste_over, sum_of }

with test_tabs

const confirm = "Confirm that each is one row"
const stray_marks = "ID,Name,Job title\n1,Ann,\"Cook\n2,Bo\n3,Cy\"\n4,Di,Chef"

const address = "ID,Name,Location\nE-201,Ann Roe,\"Flat 2, 12 High St\nLeeds, West Yorkshire, LS1 4AB\"\nE-202,Bo Diaz,York"

fn paste_rows(text: Str) -> BrowserTab {
  tab = open_tab("/")
  paste_over(tab, text)
  tab
}

fn listed(tab: BrowserTab) -> List<Text> { tab.texts(css(".run-ons h4")) }

fn is_shut(tab: BrowserTab) -> Bool {
  ["Match columns", "Match", "Review", "Take away"].all(step => tab.is_disabled(step))
}

test "stray quotation marks keep the later steps shut until she removes them" {
  tab = paste_rows(stray_marks)
  expect is_shut(tab) and listed(tab) == ["Lines 2 to 4"]
  expect tab.texts(css(".run-ons pre")) == [`1,Ann,"Cook 2,Bo 3,Cy"`]
  paste_over(tab, stray_marks.replace(`"`, ""))
  expect listed(tab) == [] and not tab.is_visible(confirm)
  tab.click("Review")
  expect sum_of(tab) == "4 additions, 0 updates, 0 unchanged, 0 rejects, 4 rows pasted"
}

test "she can confirm instead that the marks are meant" {
  tab = paste_rows(stray_marks)
  tab.click(confirm)
  tab.click("Review")
  expect sum_of(tab) == "2 additions, 0 updates, 0 unchanged, 0 rejects, 2 rows pasted"
}

test "an address of two full lines goes in once she has confirmed it" {
  tab = paste_rows(address)
  expect listed(tab) == ["Lines 2 to 3 Possibly several people"] and is_shut(tab)
  tab.click(confirm)
  tab.click("Review")
  expect sum_of(tab) == "2 additions, 0 updates, 0 unchanged, 0 rejects, 2 rows pasted"
  expect tab.is_visible("Flat 2, 12 High St Leeds, West Yorkshire, LS1 4AB")

  tab.reload()
  tab.click("Paste")
  paste_over(tab, address.replace(",York", ",Hull"))
  expect tab.is_enabled("Review") and not tab.is_visible(confirm)
  paste_over(tab, tab.value("Spreadsheet rows") + "\nE-203,Cy Ito,\"Unit 4\nBath\"")
  expect is_shut(tab) and tab.is_visible(confirm)
  expect listed(tab) == ["Lines 2 to 3 Possibly several people Confirmed", "Lines 5 to 6"]
}

test "a row whose cell starts with a line break is listed, though a cell ends with a comma" {
  tab = paste_rows(
    each(
      "ID,Name,Address,Title,Manager\nE-114,Omar Haddad,\"\n12 High St, Bristol,\",Accountant,E-105",
      "ID,Name,Address,Notes,Title\nE-114,Omar Haddad,\"\n12 High St\",\"Mon, Tue,\",Accountant",
    )
  )

  expect tab.texts(css(".found strong")) == ["1 row"]
  expect listed(tab) == ["Lines 2 to 3"] and is_shut(tab)
  for button in [confirm, "Match columns", "Erase", "Preview"] { tab.click(button) }
  expect sum_of(tab) == "0 additions, 0 updates, 1 unchanged, 0 rejects, 1 row pasted"
}

test "ditto marks on two full lines are still two rejects, with nothing to confirm" {
  tab = paste_rows("ID,Name,Title\n10,A,Cook\n11,B,\"\n12,C,\"\n13,D,Chef")
  expect listed(tab) == []
  tab.click("Review")
  expect sum_of(tab) == "2 additions, 0 updates, 0 unchanged, 2 rejects, 4 rows pasted"
  expect tab.texts(css(".cause h2")) == ["Ditto mark 2"]
}

test "wherever a pair of marks falls, no line joins another before she has confirmed it" {
  set_time_limit(2m)
  last = each(1..4)
  first = each(0..last)
  full = ["ID,Name,Job title", "1,Ann,Cook", "2,Bo,Chef", "3,Cy,Porter"]
  is_short = each(false, true)
  var lines: List<Text> = full.map(line => "{line}")
  for at in first + 1..=last {
    if is_short { lines[at] = lines[at].cut_last(',').0 }
  }

  (start, cell) = full[first].cut_last(',')
  lines[first] = "{start},\"{cell else ""}"
  lines[last].add(`"`)

  tab = paste_rows(lines.join("\n") + "\n4,Di,Chef")
  mark = if is_short { "" } else { " Possibly several people" }
  expect is_shut(tab) and listed(tab) == ["Lines {first + 1} to {last + 1}{mark}"]
  tab.click(confirm)
  tab.click("Review")
  expect tab.texts(css(".term.total strong")) == ["{4 - (last - first)}"]
}

test "her confirmation outlasts any edit to other lines, even one that can't be read" {
  tab = paste_rows(address)
  tab.click(confirm)
  paste_over(tab, address + "\nE-203,\"Ito")
  tab.reload()
  paste_over(tab, "\n" + address.replace("Location", "Office") + "\nE-203,\"Ito, Cy\"")
  for _ in 0..2 { tab.click("The first line names the columns") }
  expect listed(tab) == ["Lines 3 to 4 Possibly several people Confirmed"]
  expect tab.is_enabled("Review")
}

test "a changed row, a second copy and another sheet each ask again" {
  tab = paste_rows(address)
  tab.click(confirm)
  match each(0..3) {
    0 => paste_over(tab, address.replace("Flat 2", "Flat 3"))
    1 => paste_over(tab, address + "\n" + address.lines()[1..3].join("\n"))
    else => {
      tab.click("Clear")
      paste_over(tab, address)
    }
  }

  expect is_shut(tab) and tab.is_visible(confirm)
}

test "a new row is counted, and isn't left below those that she has confirmed" {
  tab = paste_rows(stray_marks)
  tab.click(confirm)
  paste_over(tab, stray_marks + "\n5,Ed,\"Cook\n6,Flo\"")
  expect tab.texts(css(".run-ons p strong")) == ["1 row is new or changed since you confirmed."]
  expect listed(tab) == ["Lines 6 to 7", "Lines 2 to 4 Confirmed"]
}

test "a review that was saved before she was asked goes back to Paste" {
  tab = open_tab("/")
  tab.store(:local, "progress", `{"step":"review"}`)
  tab.store(:local, "pasted", `{"text":"ID,Name\n1,\"Ann\nBo\""}`)
  tab.reload()
  expect is_shut(tab) and listed(tab) == ["Lines 2 to 3"]
}
