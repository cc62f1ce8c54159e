fn whole(number: Int) -> Fraction { Fraction.of(number) }

test "a third, a quarter of the rest, and the rest" {
  var butter = Stock.new(whole(1))
  expect butter.serve(:share(Fraction.of(1, 3))) == :given(Fraction.of(1, 3))
  expect butter.serve(:plain) == :in_pan
  expect butter.serve(:share_of_rest(Fraction.of(1, 4))) == :given(Fraction.of(1, 6))
  expect butter.serve(:share_of_rest(whole(1))) == :given(Fraction.of(1, 2))
  expect butter.serve(:share_of_rest(whole(1))) == :short(whole(0))
}

test "asking for too much gets what's left" {
  var sugar = Stock.new(whole(100))
  expect sugar.serve(:all_but(whole(101))) == :short(whole(0))
  expect sugar.serve(:all_but(whole(30))) == :given(whole(70))
  expect sugar.serve(:exactly(whole(50))) == :short(whole(30))
  expect sugar.left.is_zero()
}

test "after an unknown amount, the rest is unknown" {
  var milk = Stock.new(whole(500))
  expect milk.serve(:unknown) == :unclear
  expect milk.serve(:plain) == :in_pan
  expect milk.serve(:share_of_rest(whole(1))) == :unclear
  expect milk.serve(:exactly(whole(50))) == :given(whole(50))
}
