// A number as someone typed it. It's kept exactly, or else it's refused.

// Four decimal places are enough for a sixteenth of an inch.
const places = 4
pub const parts_in_one = 10_000

// Below this, a sum of two figures fits in an Int, whatever their units.
const too_large = 100_000

pub type Parts = Int where 0 <= it < too_large * parts_in_one
pub data Amount { parts: Parts }

pub Amount is Shown {
  fn text(self) -> Text {
    var decimals = (@parts % parts_in_one).zero_pad(places)
    while decimals.ends_with("0") { decimals.truncate(decimals.size - 1) }

    whole = @parts / parts_in_one
    if decimals.is_empty() { "{whole}" } else { "{whole}.{decimals}" }
  }
}

pub Amount is FromText {
  misfit = "Type a number such as 82, 81.5 or 31 7/8."

  fn read(text: Str) -> Amount? {
    typed = text.trim()
    parts = try if typed.has('/') { read_fraction(typed) } else { read_decimal(typed) }
    Amount { parts: try Parts.of(parts) }
  }
}

fn read_digits(text: Str) -> Int? {
  number = try text.parse_digits(10)
  if 0 <= number < too_large { number } else { none }
}

// Reads "82", "81.5", "81,5" or ".5".
fn read_decimal(text: Str) -> Int? {
  has_comma = text.has(',')
  (before, after) = text.cut(if has_comma { ',' } else { '.' })
  decimals = after else return (try read_digits(before)) * parts_in_one

  // "1,000" is one to some people and a thousand to others.
  if decimals.size > places or (has_comma and decimals.size == 3) { return none }
  whole = if before.is_empty() and not decimals.is_empty() { 0 } else { try read_digits(before) }
  whole * parts_in_one + try read_digits(decimals.pad_end(places, fill: '0'))
}

// Reads "7/8" or "31 7/8". A third has no exact decimal, so it's refused.
fn read_fraction(text: Str) -> Int? {
  (whole, fraction) = match text.cut(' ') {
    (before, some(after)) => (try read_digits(before), after)
    (alone, none) => (0, alone)
  }

  (above, below) = fraction.cut('/')
  (top, bottom) = (try read_digits(above), try read_digits(try below))

  // "31/2" is more likely to be a slip for "3 1/2" than to mean fifteen and a half.
  if top >= bottom or top * parts_in_one % bottom != 0 { return none }
  whole * parts_in_one + top * parts_in_one / bottom
}
