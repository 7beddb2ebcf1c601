fn read(text: Str, order: DateOrder = :ask) -> Text {
  readings(text, order).map(day => "{day}").join(" or ")
}

test "the usual ways to write a date all read the same" {
  text = each(
    "2026-03-14",
    "2026/3/14",
    "14 Mar 2026",
    "March 14th, 2026",
    "14-mar-26",
    "14.03.2026",
    "3/14/26",
  )
  expect read(text) == "2026-03-14"
}

test "a date that reads both ways has two readings, until an order is chosen" {
  expect read("03/04/2026") == "2026-04-03 or 2026-03-04"
  expect read("03/04/2026", :day_first) == "2026-04-03"
  expect read("03/04/2026", :month_first) == "2026-03-04"
  expect read("04/04/2026") == "2026-04-04"
}

test "a chosen order is never silently reversed, though a named month is always understood" {
  expect read("3/14/2026", :day_first) == ""
  expect read("June 3 1999", :day_first) == "1999-06-03"
}

test "what isn't a date has no reading" {
  expect read(each("", "TBC", "31/02/2026", "2026-13-01", "1/2/202", "1 2 3 4", "1 May 0226")) == ""
}

expect read("1 May 98") == "1998-05-01"

test "a date in words reads back" (days: u16) {
  day = Date.of(1900, 1, 1)?.plus_days(days) else panic("that's before 2080")
  expect readings(in_words(day), each(DateOrder.ask, DateOrder.month_first)) == [day]
}
