// Scales a recipe once it's been converted, so the factor has no say in how its words are read.
part of convert

fn flag_not_scaled(take recipe: Recipe) -> Recipe {
  message = "The recipe doesn't say how many it serves, so it isn't scaled."
  recipe.flags.insert(0, Flag { kind: :not_scaled, message })
  recipe
}

// `recipe` was built from `allocation`.
fn scale_recipe(
  catalog: Catalog,
  allocation: Allocation,
  recipe: Recipe,
  factor: Fraction,
) -> Recipe {
  readings = allocation.ledger.readings
  Recipe {
    title: recipe.title,
    notes: recipe.notes,
    scale: factor.improper(),
    ingredients: recipe.ingredients.map(entry => scale_listed(entry, factor)),
    steps: recipe.steps.map(step => scale_step(catalog, readings, step, factor)),
    flags: allocation.findings.map(finding => flag_for(catalog, readings, finding, factor)),
    needs: catalog.ingredients.map(ingredient => ingredient.describe_all(factor)),
  }
}

fn scale_listed(entry: Listed, factor: Fraction) -> Listed {
  Listed {
    ..entry,
    amount: multiplied(entry.amount, factor),
    min_amount: multiplied(entry.min_amount, factor),
    unused: multiplied(entry.unused, factor),
  }
}

fn scale_step(catalog: Catalog, readings: [Reading], step: Step, factor: Fraction) -> Step {
  first = readings.partition_point(reading => reading.mention.step + 1 < step.number)
  end = readings.partition_point(reading => reading.mention.step < step.number)
  Step {
    ..step,
    text: annotate(catalog, step.original, readings[first..end], factor),
    ingredients: step.ingredients.map(added => scale_use(catalog, added, factor)),
  }
}

fn scale_use(catalog: Catalog, added: Use, factor: Fraction) -> Use {
  unscaled = added.amount.map(text => Fraction.from_improper(text))
  Use {
    ..added,
    amount: multiplied(added.amount, factor),
    display: catalog.ingredients[added.id - 1].describe_with_name(unscaled, factor),
  }
}

fn multiplied(amount: Text?, factor: Fraction) -> Text? {
  Fraction.from_improper(try amount).times(factor).improper()
}
