test "a number may have all of its commas or none" {
  word = each("1234567", "1,234,567")
  expect parse(word) == 1_234_567 and parse_strictly(word) == 1_234_567
}

test "a comma is refused unless the whole number is as she would write it" {
  word = each("1234,567", "1,00", "+1,000", "0,008")
  expect parse(word) fails :malformed
  expect parse_strictly(word) is none
}

test "only the strict reading refuses a plus or leading zeros" {
  word = each("+8", "008")
  expect parse(word) == 8 and parse_strictly(word) is none
}
