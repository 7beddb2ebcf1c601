// Reads a date in the forms that people type into spreadsheets.
import json { Json }
import time { Date }
import unicode

// How to read a date such as 03/04/2026.
pub table DateOrder | label: Str {
  ask               | "Reject it, and ask me"
  day_first         | "Day first: 3 April"
  month_first       | "Month first: March 4"
}

pub DateOrder is Json

const month_names: List<Text> = [
  "January", "February", "March", "April", "May", "June", "July", "August", "September",
  "October", "November", "December",
]

// Returns every date that the text could mean, which is none, one or two.
pub fn readings(text: Str, order: DateOrder) -> List<Date> {
  parts = unicode.split_where(text, c => c is '/' | '-' | '.' | ',' | ' ').filter(it => it != "")
  [first, second, third] = parts else return []
  if first.size == 4 and first.to_int() is not none {
    return either(date(first, second, third), none)
  }

  (day_first, month_first) = (date(third, second, first), date(third, first, second))
  is_month_named = named_month(first) is not none or named_month(second) is not none
  match order {
    :day_first if not is_month_named => either(day_first, none)
    :month_first if not is_month_named => either(month_first, none)
    else => either(day_first, month_first)
  }
}

pub fn in_words(day: Date) -> Text { "{day.day} {month_names[day.month - 1]} {day.year}" }

fn either(one: Date?, other: Date?) -> List<Date> {
  [one, if other == one { none } else { other }].filter_map(it => it)
}

fn date(year: Str, month: Str, day: Str) -> Date? {
  month_number = named_month(month) else (try month.to_int())
  Date.of(try full_year(year), month_number, try without_ordinal(day).to_int())
}

// A year of two digits is taken to be from 1950 to 2049.
fn full_year(text: Str) -> Int? {
  year = try text.to_int()
  match text.size {
    2 => if year < 50 { 2000 + year } else { 1900 + year }
    4 if 1900 <= year <= 2099 => year
    else => none
  }
}

fn named_month(text: Str) -> Int? {
  if text.size < 3 { return none }
  (try month_names.find_where(name => name.lower_ascii().starts_with(text.lower_ascii()))) + 1
}

fn without_ordinal(day: Str) -> Str {
  for ending in ["st", "nd", "rd", "th"] {
    if day.strip_suffix(ending) is some(digits) { return digits }
  }

  day
}
