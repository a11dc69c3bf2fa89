// Reads the numbers that a player types, on the command line or in an appeal.
part proofs/numerals

pub type BadNumeral = malformed | too_large

// A number has all of its commas or none. A comma anywhere else means that a digit was lost, or
// that it isn't one whole number. With no commas, it may have a sign or leading zeros, as in +8
// or 007.
pub fn parse(word: Str) -> Int {
  claim every number: Int {
    if word == decimal_with_commas(number) { succeeds and result == number }
  }

  claim if word.to_int() is some(number) { succeeds and result == number }
  claim if succeeds {
    word == decimal_with_commas(result) or word.to_int() == result
  }

  prove every number: Int {
    if word == decimal_with_commas(number) { parsed_int(word.replace(",", "")) == number }
  } by {
    reads_back_without_commas(number)
  }

  number = word.replace(",", "").parse_int() catch e {
    fail if e is :too_large { BadNumeral.too_large } else { BadNumeral.malformed }
  }

  if word.has(',') and word != number.with_commas() { fail BadNumeral.malformed }
  number
}

// This also refuses a plus or leading zeros, for a choice that has to be typed as it's listed.
pub fn parse_strictly(word: Str) -> Int? {
  claim if result is some(number) { spells(word, number) }

  number = parse(word) catch _ { return none }
  if word.replace(",", "") == "{number}" { number } else { none }
}

pub spec fn spells(word: Str, number: Int) -> Bool {
  word == signed_decimal(number) or word == decimal_with_commas(number)
}
