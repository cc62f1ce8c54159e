test "a factor is above 0" {
  expect Factor.read(each("1.5", "3/2", "6/4"))?.value == Fraction.of(3, 2)
  expect Factor.read(each("0", "0.0", "0/3", "1/0", "-2", "", "two", "1e3", "1/2/3", "2x")) is none
}
