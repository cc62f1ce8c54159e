// Rounds an ingredient's amounts to whole grams or millilitres, so that they still add up.
import ./fraction { Fraction, Ratio, at_most, is_nearest, nearest_to_equal, product_of, sum_of }
import ./ingredient { Ingredient }
import ./measure { Measure }
import ./quantity { Quantity }
import ./stock { Stock }

const one = Fraction.of(1)
const half = Fraction.of(1, 2)

// Any less stays exact, since a gram of yeast matters.
const least_rounded = Fraction.of(10)

// An ingredient's amounts, once they're scaled and rounded.
pub data Rounded {
  ingredient: Ingredient,  // It has the rounded quantity.
  whole: Fraction,         // that quantity, or its upper end
  taken: List<Fraction>,   // in the order that the steps took them
  left: Fraction,

  // Each of those, by its unscaled amount. That's all that ties "reserving 20 g" to the later step
  // that adds it.
  by_unscaled: Map<Fraction, Fraction>,
}

// `amount` is rounded already.
pub fn Rounded.describe_with_name(self, amount: Fraction) -> Text {
  @ingredient.describe_with_name(amount, none)
}

// Returns none if it stays exact.
pub fn round_ingredient(ingredient: Ingredient, stock: Stock, factor: Fraction) -> Rounded? {
  quantity = try round_quantity(try ingredient.quantity, factor)
  whole = quantity.measure.amount
  unscaled = stock.taken + [stock.left]
  var taken = try round_parts(unscaled.map(amount => amount.times(factor)), whole)
  var by_unscaled = Map<Fraction, Fraction>()
  for at, amount in unscaled { by_unscaled[amount] = taken[at] }
  left = taken.pop() else panic("the last part is what's unused")
  Rounded { ingredient: Ingredient { ..ingredient, quantity }, whole, taken, left, by_unscaled }
}

// Scales and rounds it, or returns none if it stays exact. A range counts at its upper end.
pub fn round_quantity(quantity: Quantity, factor: Fraction) -> Quantity? {
  // Just the amounts of 10 g or 10 ml and more are rounded, to the nearest whole number.
  spec scaled = product_of(quantity.measure.amount.ratio(), factor.ratio())
  claim (result is not none)
    == (quantity.measure.unit.is_g_or_ml() and scaled.top >= 10 * scaled.bottom)
  claim if result is some(rounded) { is_nearest(rounded.measure.amount.ratio(), scaled) }

  exact = quantity.measure.amount.times(factor)
  if not quantity.measure.unit.is_g_or_ml() or least_rounded.exceeds(exact) { return none }
  whole = exact.nearest_whole()
  proof nearest_to_equal(whole.ratio(), exact.ratio(), scaled)
  rounded_to(quantity, factor, whole)
}

// `amount` is what it, or its upper end, has been rounded to. If that gave way, a narrow range's
// lower end goes with it.
pub fn rounded_to(quantity: Quantity, factor: Fraction, amount: Fraction) -> Quantity {
  low = quantity.low.map(unscaled => round_amount(unscaled.times(factor)))
  Quantity {
    ..quantity,
    measure: Measure { ..quantity.measure, amount },
    low: if low?.exceeds(amount) == true { amount } else { low },
  }
}

spec fn is_under_half(amount: Ratio) -> Bool { 2 * amount.top < amount.bottom }

// It's at most a gram out, and nothing appears or vanishes.
spec fn is_harmless(rounded: Fraction, exact: Fraction) -> Bool {
  gram = Ratio { top: 1, bottom: 1 }
  rounded.is_zero() == exact.is_zero()
    and at_most(rounded.ratio(), sum_of(exact.ratio(), gram))
    and at_most(exact.ratio(), sum_of(rounded.ratio(), gram))
    and if is_under_half(exact.ratio()) { rounded == exact }
}

spec fn are_harmless(rounded: [Fraction], exact: [Fraction]) -> Bool {
  rounded.size == exact.size and every at, part in rounded { is_harmless(part, exact[at]) }
}

// An amount under 1/2 stays exact, so that nothing becomes 0.
pub fn round_amount(exact: Fraction) -> Fraction {
  claim if is_under_half(exact.ratio()) {
    result == exact
  } else {
    is_nearest(result.ratio(), exact.ratio())
  }

  claim is_harmless(result, exact)

  if half.exceeds(exact) { exact } else { exact.nearest_whole() }
}

// Rounds the parts of a quantity that's been rounded to `whole`. If they don't add up to it then,
// some give way, by at most 1 from their exact amounts. Returns none if that isn't enough.
pub fn round_parts(exact: [Fraction], whole: Fraction) -> List<Fraction>? {
  claim if result is some(parts) { are_harmless(parts, exact) }

  var parts = exact.map(round_amount), sum = Fraction.of(0)
  for part in parts { sum = sum.plus(part) }
  if sum == whole { return parts }

  is_over = sum.exceeds(whole)
  var gap = sum.distance(whole)
  for at in order_to_give_way(exact, parts, is_over) {
    step = if gap.exceeds(one) { one } else { gap }
    parts[at] = give_way(parts[at], exact[at], step, is_over) else continue
    gap = gap.distance(step)
    if gap.is_zero() { return parts }
  }

  none
}

// Returns a part with `step` taken off or put on, or none if it mustn't go that far.
fn give_way(part: Fraction, exact: Fraction, step: Fraction, is_over: Bool) -> Fraction? {
  claim if result is some(moved) { is_harmless(moved, exact) }

  moved = if is_over { try part.minus(step) } else { part.plus(step) }
  is_too_far = moved.exceeds(exact.plus(one)) or exact.exceeds(moved.plus(one))
  if half.exceeds(exact) or moved.is_zero() or is_too_far { none } else { moved }
}

// Those that were rounded the wrong way come first. Then it's the largest, where a gram matters
// least, and then the latest.
fn order_to_give_way(exact: [Fraction], parts: [Fraction], is_over: Bool) -> List<Int> {
  var order = List.filled_by(exact.size, at => exact.size - 1 - at)
  order.sort_with((a, b) => exact[a].exceeds(exact[b]))
  order.sorted_by(at => {
    not if is_over { parts[at].exceeds(exact[at]) } else { exact[at].exceeds(parts[at]) }
  })
}
