// Writes one recipe's amounts as the cook is to read them: as written, scaled or rounded. That's
// every "+" line, bracket and flag, and "You need". The fractions that the app reads aren't written
// here, but in convert.stet and its parts, which prove that they add up.
part scaler_stated

import ./catalog { Catalog, IngredientId }
import ./fraction { Fraction }
import ./ingredient { join_notes }
import ./ledger { Addition, Reading }
import ./measure { Measure }
import ./quantity { Quantity }
import ./rounding { Rounded, round_ingredient, round_quantity, rounded_to }
import ./stated { Stated }
import ./stock { Stock }

pub type Scaler {
  catalog: read Catalog,
  factor: Fraction? = none,                      // none unless the recipe is scaled
  pub readonly rounded: List<Rounded?>? = none,  // With --round, there's one for each ingredient.
}

pub fn Scaler.as_written(catalog: Catalog) -> Scaler { Scaler { catalog } }

pub fn Scaler.exact(catalog: Catalog, factor: Fraction) -> Scaler { Scaler { catalog, factor } }

pub fn Scaler.rounding(catalog: Catalog, factor: Fraction, stocks: [Stock?]) -> Scaler {
  rounded = List.filled_by(
    stocks.size,
    at => round_ingredient(catalog.ingredients[at], try stocks[at], factor),
  )

  Scaler { catalog, factor, rounded }
}

// Returns none if its amounts are exact.
fn Scaler.rounded_for(self, id: IngredientId) -> read Rounded? { (try @rounded)[Int(id)] }

pub fn Scaler.describe(self, addition: Addition) -> Text {
  if @rounded_for(addition.id) is some(rounded) {
    return rounded.ingredient.describe(rounded.taken[addition.draw], none)
  }

  amount = addition.amount else panic("only an amount is described")
  @catalog.ingredients[addition.id].describe(amount, @factor)
}

pub fn Scaler.describe_with_name(self, addition: Addition) -> Text {
  if @rounded_for(addition.id) is some(rounded) and addition.amount is not none {
    return rounded.describe_with_name(rounded.taken[addition.draw])
  }

  @catalog.ingredients[addition.id].describe_with_name(addition.amount, @factor)
}

// `left` is what the steps leave of it, unscaled.
pub fn Scaler.describe_unused(self, id: IngredientId, left: Fraction) -> Text {
  if @rounded_for(id) is some(rounded) { return rounded.describe_with_name(rounded.left) }
  @catalog.ingredients[id].describe_with_name(left, @factor)
}

fn Scaler.describe_all(self, id: IngredientId) -> Text {
  if @rounded_for(id) is some(rounded) { return rounded.ingredient.describe_all(none) }
  @catalog.ingredients[id].describe_all(@factor)
}

// Quotes its line, unless that has an amount that's since been scaled.
pub fn Scaler.describe_line(self, id: IngredientId) -> Text {
  ingredient = @catalog.ingredients[id]
  if @factor is none or ingredient.quantity is none { return ingredient.line }
  join_notes(@describe_all(id), ingredient.note)
}

// Lists all of each ingredient.
pub fn Scaler.needs(self) -> List<Text> {
  var needs = List<Text>()
  for id: IngredientId, _ in @catalog.ingredients { needs.push(@describe_all(id)) }
  needs
}
