// A number as someone typed it. It's kept exactly, or else it's refused.
part proofs/amount

// Four decimal places are enough for a sixteenth of an inch.
const places = 4
pub const parts_in_one = 10_000

// Below this, a sum of two figures fits in an Int, whatever their units.
const too_large = 100_000

pub type Parts = Int where 0 <= it < too_large * parts_in_one
pub data Amount { parts: Parts }

// An exact number, of any size.
spec data Ratio { top: Int, bottom: Int }

spec fn are_digits(text: [u8]) -> Bool { text.all(c => '0' <= c <= '9') }

// The number that a person means by "82", "81.5" or "81,5", however many decimals it has.
spec fn decimal_meant(text: [u8]) -> Ratio? {
  (whole, after) = text.cut(if text.has(',') { ',' } else { '.' })
  decimals = after else []
  if not are_digits(whole) or not are_digits(decimals) or whole.size + decimals.size == 0 {
    return none
  }

  with_decimals(value_of_digits(whole, 10), decimals)
}

spec fn with_decimals(whole: Int, decimals: [u8]) -> Ratio {
  bottom = 10.power(decimals.size)
  Ratio { top: whole * bottom + value_of_digits(decimals, 10), bottom }
}

// The same for "7/8" or "31 7/8".
spec fn fraction_meant(text: [u8]) -> Ratio? {
  (whole, fraction) = match text.cut(' ') {
    (before, some(after)) => (before, after)
    (alone, none) => (text[..0], alone)
  }

  (above, some(below)) = fraction.cut('/') else return none
  if not are_digits(whole) or not are_digits(above) or not are_digits(below) { return none }
  bottom = value_of_digits(below, 10)
  Ratio { top: value_of_digits(whole, 10) * bottom + value_of_digits(above, 10), bottom }
}

// The same for "½", "31½" or "31 ½". It's none for a text that doesn't end in ¼, ½ or ¾.
spec fn quarters_meant(text: [u8]) -> Ratio? {
  if text.strip_suffix("¼") is some(before) { return with_quarters(before, 1) }
  if text.strip_suffix("½") is some(before) { return with_quarters(before, 2) }
  with_quarters(try text.strip_suffix("¾"), 3)
}

spec fn with_quarters(before: [u8], quarters: Int) -> Ratio? {
  whole = before.strip_suffix(" ") else before
  if not are_digits(whole) { return none }
  Ratio { top: value_of_digits(whole, 10) * 4 + quarters, bottom: 4 }
}

spec fn is_exactly(number: Ratio?, parts: Int) -> Bool {
  number is some(it) and it.bottom > 0 and it.top * parts_in_one == parts * it.bottom
}

spec fn number_meant(text: [u8]) -> Ratio? {
  if quarters_meant(text) is some(number) { return number }
  if text.has('/') { fraction_meant(text) } else { decimal_meant(text) }
}

// What a person reads in this text, if that's a whole number of ten-thousandths.
pub spec fn parts_meant(text: [u8]) -> Int? {
  opaque
  number = try number_meant(text)
  if number.bottom <= 0 { return none }
  parts = number.top * parts_in_one / number.bottom
  if is_exactly(number, parts) { parts } else { none }
}

// A number that mustn't be refused: one below 100,000, with up to four digits after any point.
spec fn is_plain(text: [u8]) -> Bool {
  (whole, after) = text.cut('.')
  decimals = after else []
  whole.size > 0
    and are_digits(whole)
    and value_of_digits(whole, 10) < 100_000
    and are_digits(decimals)
    and decimals.size <= 4
}

// Nor must a box refuse one below 100,000 that ends in ¼, ½ or ¾.
spec fn is_in_quarters(text: [u8]) -> Bool {
  quarters_meant(text) is some(number) and number.top < 100_000 * number.bottom
}

pub Amount is Shown {
  fn text(self) -> Text {
    claim parts_meant(result) == @parts

    var decimals = (@parts % parts_in_one).zero_pad(places)
    proof number_reads_back(@parts % parts_in_one, places)
    while decimals.ends_with("0") {
      invariant value_of_digits(decimals, 10) * parts_in_one
        == @parts % parts_in_one * 10.power(decimals.size)

      decimals.truncate(decimals.size - 1)
    }

    whole = @parts / parts_in_one
    proof point_is_read(whole, decimals, @parts)
    if decimals.is_empty() { "{whole}" } else { "{whole}.{decimals}" }
  }
}

pub Amount is FromText {
  misfit = "Type a number such as 82, 81.5 or 31 7/8."

  fn read(text: Str) -> Amount? {
    claim if result is some(amount) { parts_meant(text.trim()) == amount.parts }
    claim if is_plain(text.trim()) { result is not none }

    typed = text.trim()
    parts = try if typed.has('/') { read_fraction(typed) } else { read_decimal(typed) }
    proof exact_is_meant(typed, parts)
    Amount { parts: try Parts.of(parts) }
  }
}

fn read_digits(text: Str) -> Int? {
  claim (result is not none)
    == (text.size > 0 and are_digits(text) and value_of_digits(text, 10) < too_large)
  claim if result is some(number) { number == value_of_digits(text, 10) }

  number = try text.parse_digits(10)
  if 0 <= number < too_large { number } else { none }
}

// Reads "82", "81.5", "81,5" or ".5".
fn read_decimal(text: Str) -> Int? {
  claim if result is some(parts) { is_exactly(decimal_meant(text), parts) }
  claim if is_plain(text) {
    result is some(parts) and 0 <= parts < too_large * parts_in_one
  }

  has_comma = text.has(',')
  (before, after) = text.cut(if has_comma { ',' } else { '.' })
  decimals = after else return (try read_digits(before)) * parts_in_one

  // "1,000" is one to some people and a thousand to others.
  if decimals.size > places or (has_comma and decimals.size == 3) { return none }
  whole = if before.is_empty() and not decimals.is_empty() { 0 } else { try read_digits(before) }
  proof padding_keeps_value(whole, decimals)
  whole * parts_in_one + try read_digits(decimals.pad_end(places, fill: '0'))
}

// Reads "7/8" or "31 7/8". A third has no exact decimal, so it's refused.
fn read_fraction(text: Str) -> Int? {
  claim if result is some(parts) { is_exactly(fraction_meant(text), parts) }

  (whole, fraction) = match text.cut(' ') {
    (before, some(after)) => (try read_digits(before), after)
    (alone, none) => (0, alone)
  }

  (above, below) = fraction.cut('/')
  (top, bottom) = (try read_digits(above), try read_digits(try below))

  // "31/2" is more likely to be a slip for "3 1/2" than to mean fifteen and a half.
  if top >= bottom or top * parts_in_one % bottom != 0 { return none }
  whole * parts_in_one + top * parts_in_one / bottom
}

// What a figure's box holds. It takes ¼, ½ and ¾ too, which a saved amount never has.
pub data TypedAmount { amount: Amount }

pub TypedAmount is Shown {
  fn text(self) -> Text { "{@amount}" }
}

pub TypedAmount is FromText {
  misfit = Amount.misfit

  fn read(text: Str) -> TypedAmount? {
    claim if result is some(typed) { parts_meant(text.trim()) == typed.amount.parts }
    claim if is_plain(text.trim()) or is_in_quarters(text.trim()) { result is not none }

    if Amount.read(text) is some(amount) { return TypedAmount { amount } }
    parts = try read_quarters(text.trim())
    proof exact_is_meant(text.trim(), parts)
    TypedAmount { amount: Amount { parts: try Parts.of(parts) } }
  }
}

// Reads "½", "31½" or "31 ½".
fn read_quarters(text: Str) -> Int? {
  claim if result is some(parts) { is_exactly(quarters_meant(text), parts) }
  claim if is_in_quarters(text) { result is not none }

  for quarters in 1..=3 {
    before = text.strip_suffix(quarter_sign(quarters)) else continue
    digits = before.strip_suffix(" ") else before
    whole = if digits.is_empty() { 0 } else { try read_digits(digits) }
    return whole * parts_in_one + quarters * parts_in_one / 4
  }

  none
}

pub table quarter_sign(quarters: Int) -> Str {
  1    => "¼"
  2    => "½"
  3    => "¾"
  else => ""
}
