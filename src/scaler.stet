// Writes one recipe's amounts as the cook is to read them, scaled or not.
import ./catalog { Catalog, IngredientId }
import ./fraction { Fraction }
import ./ledger { Addition }

pub type Scaler {
  catalog: read Catalog,
  factor: Fraction? = none,  // none unless the recipe is scaled
}

pub fn Scaler.as_written(catalog: Catalog) -> Scaler { Scaler { catalog } }

pub fn Scaler.new(catalog: Catalog, factor: Fraction) -> Scaler { Scaler { catalog, factor } }

pub fn Scaler.describe(self, addition: Addition) -> Text {
  amount = addition.amount else panic("only an amount is described")
  @catalog.ingredients[addition.id].describe(amount, @factor)
}

pub fn Scaler.describe_with_name(self, addition: Addition) -> Text {
  @catalog.ingredients[addition.id].describe_with_name(addition.amount, @factor)
}

// `left` is what the steps leave of it, unscaled.
pub fn Scaler.describe_unused(self, id: IngredientId, left: Fraction) -> Text {
  @catalog.ingredients[id].describe_with_name(left, @factor)
}

pub fn Scaler.describe_line(self, id: IngredientId) -> Text {
  @catalog.ingredients[id].describe_line(@factor)
}

// Lists all of each ingredient.
pub fn Scaler.needs(self) -> List<Text> {
  @catalog.ingredients.map(ingredient => ingredient.describe_all(@factor))
}
