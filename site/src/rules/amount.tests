fn parts(text: Str) -> Int? { Amount.read(text)?.parts }

test "decimals and fractions are read exactly" {
  expect parts("82") == 820_000
  expect parts(" 81.5 ") == 815_000
  expect parts("81,05") == 810_500
  expect parts(".5") == 5_000
  expect parts("0") == 0
  expect parts("31 7/8") == 318_750
  expect parts("1/16") == 625
}

test "what would have to be rounded or guessed is refused" {
  expect parts(each("81.99999", "1/3", "1,000", "31/2", "1/0", "80-90", "about 80")) is none
}

test "what isn't a measurement is refused" {
  expect parts(each("", ".", "-4", "+4", "1e3", "1.2.3", "100000", "99999999999999999999")) is none
}

test "an amount is written without spare zeros" {
  expect "{Amount { parts: 800_000 }}" == "80"
  expect "{Amount { parts: 800_500 }}" == "80.05"
}

test "an amount reads back as itself" (amount: Amount) { expect Amount.read("{amount}") == amount }
