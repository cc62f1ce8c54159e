// Rounds an ingredient's amounts to whole grams or millilitres, so that they still add up.
import ./fraction { Fraction }
import ./ingredient { Ingredient }
import ./measure { Measure }
import ./quantity { Quantity }
import ./stock { Stock }

const one = Fraction.of(1)
const half = Fraction.of(1, 2)

// Any less stays exact, since a gram of yeast matters.
const least_rounded = Fraction.of(10)

// An ingredient's amounts, once they're scaled and rounded.
pub data Rounded {
  ingredient: Ingredient,  // It has the rounded quantity.
  whole: Fraction,         // that quantity, or its upper end
  taken: List<Fraction>,   // in the order that the steps took them
  left: Fraction,
  by_unscaled: Map<Text, Fraction>,  // each of those, by the amount that it had
}

// `amount` is rounded already.
pub fn Rounded.describe_with_name(self, amount: Fraction) -> Text {
  @ingredient.describe_with_name(amount, none)
}

// Returns none if it stays exact.
pub fn round_ingredient(ingredient: Ingredient, stock: Stock, factor: Fraction) -> Rounded? {
  quantity = try round_quantity(try ingredient.quantity, factor)
  whole = quantity.measure.amount
  unscaled = stock.taken + [stock.left]
  var taken = try round_parts(unscaled.map(amount => amount.times(factor)), whole)
  var by_unscaled = Map<Text, Fraction>()
  for at, amount in unscaled { by_unscaled[amount.improper()] = taken[at] }
  left = taken.pop() else panic("the last part is what's unused")
  Rounded { ingredient: Ingredient { ..ingredient, quantity }, whole, taken, left, by_unscaled }
}

// Scales and rounds it, or returns none if it stays exact. A range counts at its upper end.
pub fn round_quantity(quantity: Quantity, factor: Fraction) -> Quantity? {
  exact = quantity.measure.amount.times(factor)
  if not quantity.measure.unit.is_g_or_ml() or least_rounded.exceeds(exact) { return none }
  rounded_to(quantity, factor, exact.nearest_whole())
}

// `amount` is what it, or its upper end, has been rounded to. If that gave way, a narrow range's
// lower end goes with it.
pub fn rounded_to(quantity: Quantity, factor: Fraction, amount: Fraction) -> Quantity {
  low = quantity.low.map(unscaled => round_amount(unscaled.times(factor)))
  Quantity {
    ..quantity,
    measure: Measure { ..quantity.measure, amount },
    low: if low?.exceeds(amount) == true { amount } else { low },
  }
}

// An amount under 1/2 stays exact, so that nothing becomes 0.
pub fn round_amount(exact: Fraction) -> Fraction {
  if half.exceeds(exact) { exact } else { exact.nearest_whole() }
}

// Rounds the parts of a quantity that's been rounded to `whole`. If they don't add up to it then,
// some give way, by at most 1 from their exact amounts. Returns none if that isn't enough.
pub fn round_parts(exact: [Fraction], whole: Fraction) -> List<Fraction>? {
  var parts = exact.map(round_amount), sum = Fraction.of(0)
  for part in parts { sum = sum.plus(part) }
  if sum == whole { return parts }

  is_over = sum.exceeds(whole)
  var gap = sum.distance(whole)
  for at in order_to_give_way(exact, parts, is_over) {
    step = if gap.exceeds(one) { one } else { gap }
    moved = if is_over { parts[at].minus(step) else continue } else { parts[at].plus(step) }
    if half.exceeds(exact[at]) or moved.is_zero() or moved.distance(exact[at]).exceeds(one) {
      continue
    }

    parts[at] = moved
    gap = gap.distance(step)
    if gap.is_zero() { return parts }
  }

  none
}

// Those that were rounded the wrong way come first. Then it's the largest, where a gram matters
// least, and then the latest.
fn order_to_give_way(exact: [Fraction], parts: [Fraction], is_over: Bool) -> List<Int> {
  var order = List.filled_by(exact.size, at => exact.size - 1 - at)
  order.sort_with((a, b) => exact[a].exceeds(exact[b]))
  order.sorted_by(at => {
    not if is_over { parts[at].exceeds(exact[at]) } else { exact[at].exceeds(parts[at]) }
  })
}
