// How IDs are compared. A spreadsheet saves 00042 as 42, so the two have to mean the same.

part proofs/ids

const zero = ascii_set("0")

// An ID that's only digits, without its leading zeros. It's a text, since it may be of any length.
pub fn number_in(id: Str) -> Text? {
  if id == "" or not id.bytes.all(byte => byte.is_digit()) { return none }
  digits = id.trim_start_chars(zero)
  if digits == "" { "0" } else { digits }
}

pub fn without_zeros(text: Str) -> Text { number_in(text) else text }

// The form in which a sheet's ID is compared, so that 42 is 00042 and e-7 is E-7.
pub fn plain_id(id: Str) -> Text { without_zeros(id.lower_ascii()) }

pub fn is_same_number(one: Str, other: Str) -> Bool {
  number_in(one) is some(number) and number_in(other) == number
}
