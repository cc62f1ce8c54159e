const words = Vocabulary.built_in()

// `list` has a semicolon between ingredients.
fn recipe_from(list: Str, method: Str, vocabulary: Vocabulary) -> Recipe {
  [recipe] = convert(vocabulary, "Ingredients\n{list.replace("; ", "\n")}\nMethod\n{method}")
    else panic("expected one recipe")
  recipe
}

// Shows the steps, and then each flag's kind and its wording or ingredient.
fn shown(recipe: Recipe) -> Text {
  flags = recipe.flags.map(flag => {
    " [{flag.kind.name}: {flag.wording else recipe.ingredients[(flag.ingredient else 0) - 1].name}]"
  })

  recipe.steps.map(step => step.text).join(" ") + flags.join("")
}

fn guided(list: Str, method: Str) -> Text { shown(recipe_from(list, method, words)) }

test "the first mention gets the amount, and later ones add nothing" {
  recipe = recipe_from(
    "1 onion; 2-3 cloves garlic; salt",
    "Fry the onion, garlic cloves and salt. Stir the onions.",
    words,
  )
  expect shown(recipe)
    == "Fry the onion (1), garlic cloves (2 to 3 cloves) and salt. Stir the onions."
  expect recipe.steps[0].ingredients.map(added => added.display).join(", ")
    == "1 onion, 2 to 3 cloves garlic, salt"
  expect recipe.steps[1].ingredients.is_empty() and recipe.steps[1].already_added == [1]
}

test "never used, and never listed" {
  expect guided("2 eggs; 50 g ham", "Fry the eggs in butter. Spoon the butter over them.")
    == "Fry the eggs (2) in butter. Spoon the butter over them. [never_listed: butter] [never_used: ham]"
}

test "a verb, a mixture or a tool isn't an ingredient" {
  expect guided(
    "50 g butter; 1 cup cream",
    "Cream butter in a rice cooker. Chill the cream mixture and pasta water. Whip cream.",
  )
    == "Cream butter (50 g) in a rice cooker. Chill the cream mixture and pasta water. Whip cream (1 cup)."
}
