test "a name is near its usual misspellings" {
  expect is_near(
    each("Lucia Ferrer", "Ferrer, Lucía", "Luica Ferrer", "lucia ferer"),
    "Lucía Ferrer",
  )
}

test "different names aren't near, however short they are" {
  expect not is_near("Lucy Farrell", "Lucía Ferrer")
  expect not is_near("Bo", "Al") and not is_near("?", "-")
}

test "the usual damage to an address is mended" {
  typed = each("ann at x.org", "Ann <ann@x.org>", "mailto:ann@x.org", "ann@@x,org", "ann @x.org.")
  expect mended_email(typed) == "ann@x.org"
}

expect mended_email("ann@x") is none
expect edit_distance("kitten", "sitting") == 3
