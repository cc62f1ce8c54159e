fn sum_up(parts: [Fraction]) -> Fraction {
  var sum = Fraction.of(0)
  for part in parts { sum = sum.plus(part) }
  sum
}

// `amounts` has a space between them.
fn rounded(amounts: Str) -> Text? {
  exact = amounts.words().map(word => Fraction.parse(word) else panic("not a number"))
  parts = try round_parts(exact, sum_up(exact).nearest_whole())
  parts.map(part => part.improper()).join(" ")
}

test "each part goes to the nearest whole number if those add up" {
  expect rounded("200/3 100 0") == "67 100 0"
  expect rounded("30 10/3") == "30 3"
  expect rounded("1/2 20.2") == "1 20"
  expect rounded("1/3 1/3 1/3 20.2") == "1/3 1/3 1/3 20"
}

test "if the parts don't add up, the largest that was rounded the wrong way gives way, or the latest" {
  expect rounded("250/3 250/3 0") == "83 84 0"
  expect rounded("112.5 12.5") == "112 13"
  expect rounded("100 12.5 2.5") == "100 12 3"
  expect rounded("12.5 12.5 12.5 12.5") == "13 13 12 12"
}

test "nothing becomes 0, and an amount under 1/2 stays exact" {
  expect rounded("1/2 1/2 99") == "1 1 98"
  expect rounded("1/3 33") == "1/3 98/3"
  expect rounded("1/3 200/3 299/3") == "1/3 67 299/3"
}

test "there's no answer if too few can give way" {
  expect rounded("1/2 ".repeat(20)) is none
  expect rounded("0.4 ".repeat(26)) is none
  expect rounded("1/2 1/2 1/2 1/2 8") is none
}

// The model counts in twelfths.
test "the parts add up, and as few as possible aren't the nearest" (draws: List<u8>) {
  twelfths = draws.map(draw => Int(draw))
  nearest = twelfths.map(part => if part < 6 { part } else { (part + 6) / 12 * 12 })
  whole = (twelfths.sum() + 6) / 12
  exact = twelfths.map(part => Fraction.of(part, 12))
  parts = round_parts(exact, Fraction.of(whole)) else {
    // Only amounts under 1 can stand in the way.
    expect twelfths.any(part => 0 < part < 12)
    return
  }

  expect parts.size == exact.size and sum_up(parts) == Fraction.of(whole)
  var moved_count = 0
  for at, part in parts {
    expect part.is_zero() == exact[at].is_zero() and not part.distance(exact[at]).exceeds(one)
    if twelfths[at] < 6 { expect part == exact[at] }
    if part != Fraction.of(nearest[at], 12) { moved_count += 1 }
  }

  gap = (nearest.sum() - whole * 12).abs()
  expect moved_count == gap.ceil_div(12)
  broken_count = parts.count(part => part != round_amount(part))
  expect broken_count <= if gap % 12 == 0 { 0 } else { 1 }
}
