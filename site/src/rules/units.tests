import ./examples { figure }

test "equal figures are equal in any unit" {
  expect figure("32 in").ticks() == figure("812.8 mm").ticks()
  expect figure("0.8 m").ticks() == figure("80 cm").ticks()
  expect figure("10000 lb").ticks() == figure("4535.9237 kg").ticks()
  expect figure("11 st").ticks() == figure("154 lb").ticks()
}

test "a conversion rounds the way that it's told to" {
  // 80 cm is 31.496 in, and 440 lb is 199.58 kg.
  expect to_marks(figure("80 cm").ticks(), :inch, :down) == 125
  expect to_marks(figure("80 cm").ticks(), :inch, :up) == 126
  expect to_marks(figure("440 lb").ticks(), :kg, :down) == 199
  expect to_marks(figure("440 lb").ticks(), :kg, :up) == 200
  expect to_marks(figure("30 in").ticks(), :cm, each(Rounding.down, :up)) == 762
}

test "inches are written in quarters, weights whole, and centimeters in tenths" {
  expect [112, 129, 6, 3, 0, 4].map(marks => write_marks(marks, :inch))
    == ["28 in", "32¼ in", "1½ in", "¾ in", "0 in", "1 in"]
  expect write_marks(200, :kg) == "200 kg" and write_marks(485, :lb) == "485 lb"
  expect write_marks(1, :cm) == "0.1 cm" and write_marks(710, :cm) == "71 cm"
}
