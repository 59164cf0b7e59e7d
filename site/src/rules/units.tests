import ./examples { figure }

test "equal figures are equal in any unit" {
  expect figure("32 in").ticks() == figure("812.8 mm").ticks()
  expect figure("0.8 m").ticks() == figure("80 cm").ticks()
  expect figure("10000 lb").ticks() == figure("4535.9237 kg").ticks()
  expect figure("11 st").ticks() == figure("154 lb").ticks()
}

test "a conversion rounds the way that it's told to" {
  // 80 cm is 31.496 in.
  expect to_tenths(figure("80 cm").ticks(), :inch, :down) == 314
  expect to_tenths(figure("80 cm").ticks(), :inch, :up) == 315
  expect to_tenths(figure("30 in").ticks(), :cm, each(Rounding.down, :up)) == 762
}

test "tenths are written with their unit" {
  expect write_tenths(314, :inch) == "31.4 in"
  expect write_tenths(2000, :kg) == "200 kg"
  expect write_tenths(1, :cm) == "0.1 cm"
}
