// What the proofs need to know about leading zeros. None of it runs.
part of ids

pub spec fn is_digits(id: Str) -> Bool {
  id.size > 0 and every byte in id.bytes { '0' <= byte <= '9' }
}

// So an ID that's only digits keeps its meaning however many zeros it loses or gains.
pub proof fn a_leading_zero_makes_no_difference(id: Str, padded: Str) {
  require is_digits(id) and padded == "0" + id
  claim is_same_number(padded, id)
}

// And nothing but leading zeros is ever set aside.
pub proof fn only_leading_zeros_are_dropped(id: Str) {
  claim (number_in(id) is not none) == is_digits(id)
  claim if number_in(id) is some(number) {
    is_digits(number)
      and id.ends_with(number)
      and every at in 0..id.size - number.size { id[at] == '0' }
  }
}

pub proof fn digits_have_no_case(id: Str) {
  claim number_in(id.lower_ascii()) == number_in(id)
  claim if number_in(id) is not none { id.lower_ascii() == id }
}

pub proof fn any_other_id_only_ignores_case(id: Str, other: Str) {
  require not is_digits(id)
  claim (plain_id(id) == plain_id(other)) == id.equals_no_case_ascii(other)
}
