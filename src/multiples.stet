// Rule 9 of NOTES.md without --round, for the text that the app gets, and the proof that it keeps
// rule 1.
import ./fraction {
  Ratio, equal_in_turn, equal_products, equals, product_of, sum_of, total, value_of,
}
import ./recipe {
  Listed, Recipe, Step, Use, accounts_for, adds_up, amount_used, amounts_used, step_amounts,
}

spec fn is_product(scaled: Ratio, plain: Ratio, factor: Ratio) -> Bool {
  scaled.bottom > 0 and plain.bottom > 0 and equals(scaled, product_of(plain, factor))
}

// What has no amount still has none.
pub spec fn is_multiple(scaled: Text?, plain: Text?, factor: Ratio) -> Bool {
  amount = plain else return scaled is none
  scaled is some(text) and is_product(value_of(text), value_of(amount), factor)
}

pub spec fn is_scaled_listed(scaled: Listed, plain: Listed, factor: Ratio) -> Bool {
  is_multiple(scaled.amount, plain.amount, factor)
    and is_multiple(scaled.min_amount, plain.min_amount, factor)
    and is_multiple(scaled.unused, plain.unused, factor)
    and scaled == Listed {
      ..plain,
      amount: scaled.amount,
      min_amount: scaled.min_amount,
      unused: scaled.unused,
    }
}

pub spec fn is_scaled_use(scaled: Use, plain: Use, factor: Ratio) -> Bool {
  is_multiple(scaled.amount, plain.amount, factor)
    and scaled == Use { ..plain, amount: scaled.amount, display: scaled.display }
}

spec fn are_scaled_uses(scaled: [Use], plain: [Use], factor: Ratio) -> Bool {
  scaled.size == plain.size
    and every at, added in scaled { is_scaled_use(added, plain[at], factor) }
}

pub spec fn is_scaled_step(scaled: Step, plain: Step, factor: Ratio) -> Bool {
  are_scaled_uses(scaled.ingredients, plain.ingredients, factor)
    and scaled == Step { ..plain, text: scaled.text, ingredients: scaled.ingredients }
}

pub spec fn are_scaled_steps(scaled: [Step], plain: [Step], factor: Ratio) -> Bool {
  scaled.size == plain.size and every at, step in scaled { is_scaled_step(step, plain[at], factor) }
}

pub spec fn is_scaled(scaled: Recipe, plain: Recipe, factor: Ratio) -> Bool {
  scaled.title == plain.title
    and scaled.notes == plain.notes
    and scaled.ingredients.size == plain.ingredients.size
    and (every at, listed in scaled.ingredients {
      is_scaled_listed(listed, plain.ingredients[at], factor)
    })
    and are_scaled_steps(scaled.steps, plain.steps, factor)
}

spec fn are_products(scaled: [Ratio], plain: [Ratio], factor: Ratio) -> Bool {
  scaled.size == plain.size and every at, amount in scaled { is_product(amount, plain[at], factor) }
}

pub proof fn still_adds_up(scaled: Recipe, plain: Recipe, factor: Ratio) {
  require factor.bottom > 0, adds_up(plain), is_scaled(scaled, plain, factor)
  claim adds_up(scaled)

  prove every at, listed in scaled.ingredients {
    accounts_for(listed, step_amounts(scaled.steps, at + 1))
  } by {
    steps_are_products(scaled.steps, plain.steps, at + 1, factor)
    still_accounts(
      listed,
      plain.ingredients[at],
      step_amounts(scaled.steps, at + 1),
      step_amounts(plain.steps, at + 1),
      factor,
    )
  }
}

proof fn uses_are_products(scaled: [Use], plain: [Use], id: Int, factor: Ratio) {
  require are_scaled_uses(scaled, plain, factor)
  claim are_products(amounts_used(scaled, id), amounts_used(plain, id), factor)

  if scaled.size > 0 {
    spec last = scaled.size - 1
    uses_are_products(scaled[..last], plain[..last], id, factor)
  }
}

proof fn steps_are_products(scaled: [Step], plain: [Step], id: Int, factor: Ratio) {
  require are_scaled_steps(scaled, plain, factor)
  claim are_products(step_amounts(scaled, id), step_amounts(plain, id), factor)

  if scaled.size > 0 {
    spec last = scaled.size - 1
    steps_are_products(scaled[..last], plain[..last], id, factor)
    uses_are_products(scaled[last].ingredients, plain[last].ingredients, id, factor)
  }
}

proof fn still_accounts(
  scaled: Listed,
  plain: Listed,
  amounts: [Ratio],
  before: [Ratio],
  factor: Ratio,
) {
  require factor.bottom > 0, is_scaled_listed(scaled, plain, factor)
  require accounts_for(plain, before), are_products(amounts, before, factor)
  claim accounts_for(scaled, amounts)

  if scaled.amount is some(whole)
      and scaled.unused is some(unused)
      and plain.amount is some(old_whole)
      and plain.unused is some(old_unused) {
    total_is_product(amounts, before, factor)
    sum_is_product(total(amounts), total(before), value_of(unused), value_of(old_unused), factor)
    products_are_equal(
      sum_of(total(amounts), value_of(unused)),
      sum_of(total(before), value_of(old_unused)),
      value_of(whole),
      value_of(old_whole),
      factor,
    )
  }
}

proof fn total_is_product(scaled: [Ratio], plain: [Ratio], factor: Ratio) {
  require are_products(scaled, plain, factor)
  claim is_product(total(scaled), total(plain), factor)

  if scaled.size > 0 {
    spec last = scaled.size - 1
    total_is_product(scaled[..last], plain[..last], factor)
    sum_is_product(total(scaled[..last]), total(plain[..last]), scaled[last], plain[last], factor)
  }
}

proof fn sum_is_product(a: Ratio, plain_a: Ratio, b: Ratio, plain_b: Ratio, factor: Ratio) {
  require is_product(a, plain_a, factor), is_product(b, plain_b, factor)
  claim is_product(sum_of(a, b), sum_of(plain_a, plain_b), factor)
}

proof fn products_are_equal(a: Ratio, plain_a: Ratio, b: Ratio, plain_b: Ratio, factor: Ratio) {
  require factor.bottom > 0, equals(plain_a, plain_b)
  require is_product(a, plain_a, factor), is_product(b, plain_b, factor)
  claim equals(a, b)

  equal_products(plain_a, plain_b, factor, factor)
}
