fn parsed(text: Str) -> Text? { Fraction.parse(text)?.mixed() }

test "numbers are read exactly" {
  expect parsed("12") == "12"
  expect parsed("6/8") == "3/4"
  expect parsed("0.1") == "1/10"
  expect parsed(".5") == "1/2"
  expect parsed("2.25") == "2 1/4"
  expect parsed("0/7") == "0"
  expect parsed("100000000000000000000001/2") == "50000000000000000000000 1/2"
}

test "what isn't a number is refused" {
  expect parsed(each("", ".", "1/0", "1/", "-1", "1.2.3", "1/2/3", "two")) is none
}

test "thirds add up to a whole" {
  third = Fraction.of(1, 3)
  expect third.plus(third).plus(third) == Fraction.of(1)
  expect third.minus(Fraction.of(1, 2)) is none
}

test "equal values are equal fractions, and read back" (top: u32, bottom: u16, scale: u16) {
  value = Fraction.of(top, Int(bottom) + 1)
  factor = Int(scale) + 1
  expect Fraction.of(top * factor, (Int(bottom) + 1) * factor) == value
  expect Fraction.parse(value.improper()) == value
}

fn nearest(text: Str) -> Text? { Fraction.parse(text)?.nearest_whole().mixed() }

test "a half goes up to the nearest whole number" {
  expect nearest(each("62.5", "63", "63.49")) == "63"
  expect nearest("0.49") == "0" and nearest("1/2") == "1"
  expect nearest("100000000000000000000001/2") == "50000000000000000000001"
}
