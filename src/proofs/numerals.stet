// Why a number that's written with commas is read back as itself.
part of numerals

proof fn reads_back_without_commas(number: Int) {
  claim parsed_int(decimal_with_commas(number).replace(",", "")) == number

  replace_drops_commas(decimal_with_commas(number))
  decimal_without_commas(number)
}

proof fn replace_drops_commas(text: [u8]) {
  claim text.replace(",", "") == text.filter(c => c != ',')

  if text.find_bytes(",") is some(at) {
    replace_drops_commas(text[at + 1..])
    prove text[..at].filter(c => c != ',') == text[..at]
  }
}
