fn parts(text: Str) -> Int? { TypedAmount.read(text)?.amount.parts }

test "decimals and fractions are read exactly" {
  expect parts("82") == 820_000
  expect parts(" 81.5 ") == 815_000
  expect parts("81,05") == 810_500
  expect parts(".5") == 5_000
  expect parts("0") == 0
  expect parts("31 7/8") == 318_750
  expect parts("1/16") == 625
}

test "¼, ½ and ¾ are read alone or after a whole number, with or without a space" {
  (sign, fraction) = each(("¼", 2_500), ("½", 5_000), ("¾", 7_500))
  expect parts(sign) == fraction and parts(" {sign} ") == fraction
  whole = each(0, 31, 99_999)
  expect parts("{whole}{each("", " ")}{sign}") == whole * 10_000 + fraction
}

test "¼, ½ and ¾ are refused anywhere else" {
  expect parts(each("31.5½", "½31", "31½½", "31.½", "31,5 ½", "½ ½", "3 1½", "1/2½", "½/2")) is none
  expect parts(each("-½", "+31½", "100000½", "31½ in", "31⅓")) is none
}

test "what would have to be rounded or guessed is refused" {
  expect parts(each("81.99999", "1/3", "1,000", "31/2", "1/0", "80-90", "about 80")) is none
}

test "what isn't a measurement is refused" {
  expect parts(each("", ".", "-4", "+4", "1e3", "1.2.3", "100000", "99999999999999999999")) is none
}

test "an amount is written without spare zeros" {
  expect "{Amount { parts: 800_000 }}" == "80"
  expect "{Amount { parts: 800_500 }}" == "80.05"
}

test "an amount reads back as itself" (amount: Amount) { expect Amount.read("{amount}") == amount }

test "what a box shows reads back as itself" (typed: TypedAmount) {
  expect TypedAmount.read("{typed}") == typed
}
