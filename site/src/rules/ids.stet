// How IDs are compared. A spreadsheet saves 00042 as 42, so the two have to mean the same.

const zero = ascii_set("0")

// An ID that's only digits, without its leading zeros. It's a text, since it may be of any length.
pub fn number_in(id: Str) -> Text? {
  if id == "" or not id.bytes.all(byte => byte.is_digit()) { return none }
  digits = id.trim_start_chars(zero)
  if digits == "" { "0" } else { digits }
}

pub fn without_zeros(text: Str) -> Text { number_in(text) else text }

// The form in which a sheet's ID is compared, so that 42 is 00042 and e-7 is E-7.
pub fn plain_id(id: Str) -> Text { without_zeros(id.lower_ascii()) }

pub fn is_same_number(one: Str, other: Str) -> Bool {
  number_in(one) is some(number) and number_in(other) == number
}

pub spec fn is_digits(id: Str) -> Bool {
  id.size > 0 and every byte in id.bytes { '0' <= byte <= '9' }
}

// So an ID that's only digits keeps its meaning however many zeros it loses or gains.
pub proof fn a_leading_zero_makes_no_difference(id: Str, padded: Str) {
  require is_digits(id) and padded == "0" + id
  claim is_same_number(padded, id)
}

// And nothing but leading zeros is ever set aside.
pub proof fn only_leading_zeros_are_dropped(id: Str) {
  claim (number_in(id) is not none) == is_digits(id)
  claim if number_in(id) is some(number) {
    is_digits(number)
      and id.ends_with(number)
      and every at in 0..id.size - number.size { id[at] == '0' }
  }
}

pub proof fn digits_have_no_case(id: Str) {
  claim number_in(id.lower_ascii()) == number_in(id)
  claim if number_in(id) is not none { id.lower_ascii() == id }
}

pub proof fn any_other_id_only_ignores_case(id: Str, other: Str) {
  require not is_digits(id)
  claim (plain_id(id) == plain_id(other)) == id.equals_no_case_ascii(other)
}
