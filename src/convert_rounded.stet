// Puts the rounded amounts into a scaled recipe. The steps draw them from new stocks, which hold
// the rounded quantities, so they add up just as the unscaled ones do. The scaler has already
// written the text that the cook reads, from the same numbers.
part of convert

// `rounded` is none for each ingredient that stays exact.
fn round_recipe(recipe: Recipe, rounded: [Rounded?]) -> Recipe {
  require rounded.size == recipe.ingredients.size
  proved require adds_up(recipe) and keeps_words(recipe)
  claim adds_up(result) and keeps_words(result)
  claim differs_only_in_amounts(result, recipe)

  // An ingredient is listed at its rounded quantity, or else is left alone.
  claim every at, entry in result.ingredients {
    match rounded[at] {
      some(amounts) => entry.amount.map(text => value_of(text)) == amounts.whole.ratio()
      none => entry == recipe.ingredients[at]
        and step_amounts(result.steps, at + 1) == step_amounts(recipe.steps, at + 1)
    }
  }

  var stocks = rounded.map(amounts => amounts.map(known => Stock.new(known.whole)))
  var steps = List<Step>()
  for done, step in recipe.steps {
    invariant are_for(stocks, rounded) and are_same_steps(steps, recipe.steps[..done])
    invariant every at, built in steps { built.text == recipe.steps[at].text }
    invariant every at, stock in stocks {
      step_amounts(steps, at + 1)
        == if stock is none {
          step_amounts(recipe.steps[..done], at + 1)
        } else {
          amounts_taken(stock)
        }
    }

    steps.push(round_step(step, rounded, edit stocks))
  }

  ingredients = List.filled_by(
    recipe.ingredients.size,
    at => round_listed(recipe.ingredients[at], rounded[at], stocks[at]),
  )

  Recipe { ..recipe, ingredients, steps }
}

// Each rounded ingredient has a stock that began with its rounded quantity, and no other has one.
spec fn are_for(stocks: [Stock?], rounded: [Rounded?]) -> Bool {
  stocks.size == rounded.size and every at, stock in stocks { stock?.listed == rounded[at]?.whole }
}

// The amounts of `uses` are just those that the stock has served since `before`. If it has no
// stock, they're those of `exact`.
spec fn are_drawn(uses: [Ratio], exact: [Ratio], before: Stock?, after: Stock?) -> Bool {
  if after is none { uses == exact } else { amounts_taken(after) == amounts_taken(before) + uses }
}

fn round_step(step: Step, rounded: [Rounded?], edit stocks: List<Stock?>) -> Step {
  proved require are_for(stocks, rounded)
  claim are_for(stocks, rounded) and is_same_step(result, step) and result.text == step.text
  claim every at, stock in stocks {
    are_drawn(
      amounts_used(result.ingredients, at + 1),
      amounts_used(step.ingredients, at + 1),
      (old stocks)[at],
      stock,
    )
  }

  var ingredients = List<Use>()
  for done, added in step.ingredients {
    invariant are_for(stocks, rounded) and are_same_uses(ingredients, step.ingredients[..done])
    invariant every at, stock in stocks {
      are_drawn(
        amounts_used(ingredients, at + 1),
        amounts_used(step.ingredients[..done], at + 1),
        (old stocks)[at],
        stock,
      )
    }

    ingredients.push(round_use(added, rounded[added.id - 1], edit stocks[added.id - 1]))
  }

  Step { ..step, ingredients }
}

fn round_use(added: Use, rounded: Rounded?, edit stock: Stock?) -> Use {
  claim is_same_use(result, added) and stock?.listed == (old stock)?.listed
  claim are_drawn(amount_used(result, added.id), amount_used(added, added.id), old stock, stock)

  if added.amount is none { return added }
  edit account = stock else return added
  amounts = rounded else panic("only a rounded ingredient has a stock")
  :given(amount) = account.serve(:exactly(amounts.taken[account.taken.size]))
    else panic("the rounded amounts fit in the rounded quantity")
  Use { ..added, amount: amount.improper() }
}

fn round_listed(entry: Listed, rounded: Rounded?, stock: Stock?) -> Listed {
  claim is_same_listed(result, entry)
  claim if stock is none { result == entry } else { accounts_for(result, amounts_taken(stock)) }
  claim if stock is some(known) {
    result.amount.map(text => value_of(text)) == known.listed.ratio()
  }

  account = stock else return entry
  Listed {
    ..entry,
    amount: account.listed.improper(),
    min_amount: rounded?.ingredient.quantity?.low?.improper(),
    unused: account.left.improper(),
  }
}
