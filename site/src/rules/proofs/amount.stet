// Lemmas about digits, for the claims that an amount is read and written exactly.
part of amount

proof fn exact_is_meant(text: [u8], parts: Int) {
  require is_exactly(number_meant(text), parts)
  claim parts_meant(text) == parts
}

proof fn padding_keeps_value(whole: Int, decimals: [u8]) {
  require decimals.size <= places

  spec padded = decimals.pad_end(places, '0')
  spec fraction = value_of_digits(padded, 10)
  claim are_digits(padded) == are_digits(decimals)
  claim if are_digits(decimals) {
    padded.size == places
      and fraction < parts_in_one
      and is_exactly(with_decimals(whole, decimals), whole * parts_in_one + fraction)
  }

  if are_digits(decimals) {
    prove decimals.char_count() == decimals.size
    with_zeros(decimals, places - decimals.size)
    prove fraction < parts_in_one by { unfold value_of_digits(padded, 10) 5 }
  }
}

// What's written as digits, a point and more digits means what it seems to.
pub proof fn point_is_read(whole: Int, decimals: [u8], parts: Int) {
  require whole >= 0 and decimals.all(c => '0' <= c <= '9')
  require (parts - whole * parts_in_one) * 10.power(decimals.size)
    == value_of_digits(decimals, 10) * parts_in_one
  claim parts_meant(decimal(whole) + "." + decimals) == parts
  claim if decimals.size == 0 { parts_meant(decimal(whole)) == parts }

  spec text = decimal(whole) + "." + decimals
  exact_is_meant(text, parts)
}

// Each zero at the end makes a number ten times as large.
proof fn with_zeros(digits: [u8], count: Int) {
  require count >= 0
  claim value_of_digits(digits + repeated_byte('0', count), 10)
    == value_of_digits(digits, 10) * 10.power(count)

  if count > 0 { with_zeros(digits, count - 1) }
}
