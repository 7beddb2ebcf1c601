test "an ID that's only digits is the same with any leading zeros" {
  expect plain_id(each("42", "042", "000042")) == "42"
  expect plain_id(each("0", "000")) == "0"
  expect plain_id("00100") == "100"
  expect plain_id("0{"1234567890".repeat(50)}") == "1234567890".repeat(50)
}

test "any other ID keeps its zeros" {
  id = each("", "e-007", "007a", "07.0", "+07", "-07", "0 7", "0e1", "0x7", "0٧", "0７")
  expect number_in(id) is none and plain_id(id) == id
}
