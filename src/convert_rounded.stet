// Puts the rounded amounts into a scaled recipe. The steps draw them from new stocks, which hold
// the rounded quantities, so they add up just as the unscaled ones do.
part of convert

// `rounded` is none for each ingredient that stays exact.
fn round_recipe(recipe: Recipe, rounded: [Rounded?]) -> Recipe {
  proved require adds_up(recipe) and keeps_words(recipe)
  claim adds_up(result) and keeps_words(result)

  var stocks = rounded.map(amounts => amounts.map(known => Stock.new(known.whole)))
  var steps = List<Step>()
  for step in recipe.steps { steps.push(round_step(step, rounded, edit stocks)) }

  ingredients = List.filled_by(
    recipe.ingredients.size,
    at => round_listed(recipe.ingredients[at], rounded[at], stocks[at]),
  )

  Recipe { ..recipe, ingredients, steps }
}

fn round_step(step: Step, rounded: [Rounded?], edit stocks: List<Stock?>) -> Step {
  var ingredients = List<Use>()
  for added in step.ingredients {
    ingredients.push(round_use(added, rounded[added.id - 1], edit stocks[added.id - 1]))
  }

  Step { ..step, ingredients }
}

fn round_use(added: Use, rounded: Rounded?, edit stock: Stock?) -> Use {
  if added.amount is none { return added }
  amounts = rounded else return added
  edit account = stock else panic("each rounded ingredient has a stock")
  :given(amount) = account.serve(:exactly(amounts.taken[account.taken.size]))
    else panic("the rounded amounts fit in the rounded quantity")
  Use { ..added, amount: amount.improper(), display: amounts.describe_with_name(amount) }
}

fn round_listed(entry: Listed, rounded: Rounded?, stock: Stock?) -> Listed {
  account = stock else return entry
  Listed {
    ..entry,
    amount: account.listed.improper(),
    min_amount: rounded?.ingredient.quantity?.low?.improper(),
    unused: account.left.improper(),
  }
}
