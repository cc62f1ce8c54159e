import ./convert { convert }
import ./recipe { Recipe }
import ./scaling { Factor }

const words = Vocabulary.built_in()

// `list` has a semicolon between ingredients.
fn doubled(list: Str, method: Str) -> Recipe {
  paste = "Ingredients\n{list.replace("; ", "\n")}\nMethod\n{method}"
  convert(words, paste, :by(Factor.read("2") else panic("it's a factor")))[0]
}

// `expected` has what doubling puts into the method in square brackets.
fn expect_doubled(list: Str, expected: Str) {
  method = expected.split_text(" [").map(part => part.cut(']').1 else part).join("")
  text = doubled(list, method).steps.map(step => step.text).join(" ")
  expect text == expected.replace("[", "(").replace("]", ")")
}

test "the scaled amount follows the stated one, in the step's unit" {
  expect_doubled(
    "1 kg butter",
    each(
      "Add 50 g [now 100 g] of the butter.",
      "Add about 1 lb 2 oz [now 2 1/4 lb] butter.",
      "Add 1 cup (227 g) [now 2 cups] butter.",
      "Add all but 30 g [now 60 g] of the butter [1 47/50 kg].",
      "Add 20 more grams [now 40 g] of butter.",
      "Add a further 20g [now 40 g] butter.",
      "Add half of the 200 g [now 400 g] butter.",
      "Add 50 g [now 100 g] of the 200 g [now 400 g] butter.",
      "Add 2 kg [now 4 kg] butter [only 2 kg left].",
    ),
  )

  expect_doubled(
    "2-3 tbsp oil",
    each(
      "Heat 2-3 tablespoons [now 4 to 6 tbsp] oil.",
      "Heat the last tablespoon [now 2 tbsp] of oil.",
      "Heat another tsp [now 2 tsp] of oil.",
    ),
  )

  expect_doubled("1 tsp salt; 1 tsp cumin", "Add 1 tsp [now 2 tsp] each of salt and cumin [2 tsp].")
}

test "with no unit, it follows the name" {
  expect_doubled(
    "4 eggs",
    each(
      "Add an egg [now 2], then another egg [now 2].",
      "Add 2 large eggs [now 4].",
      "Add a further 2 eggs [now 4].",
      "Add 2 of the eggs [now 4].",
      "Add 2 [now 4] of the 4 eggs [now 8].",
      "Add half of the 4 eggs [now 8].",
      "Add half an egg [now 1].",
      "Add all but 1 egg [now 2] [6].",
      "Add two 50 g eggs [now 4].",
    ),
  )
}

test "what's counted in a unit keeps it, and a pack keeps its size" {
  expect_doubled(
    "4 cloves garlic; 2 x 400 g tins tomatoes",
    each(
      "Fry 2 garlic cloves [now 4 cloves].",
      "Fry a garlic clove [now 2 cloves].",
      "Fry 2 fat cloves [now 4 cloves] of garlic.",
      "Add a 400 g tin [now 2 cans] of tomatoes.",
      "Add 2 x 400 g tins [now 4 cans] tomatoes.",
      "Add the 400 g tins of tomatoes.",
    ),
  )
}

test "food needn't be listed, have an amount, or go in just now" {
  expect_doubled(
    "salt; 90 g ham",
    each(
      "Add 1/2 tsp [now 1 tsp] salt.",
      "Add a pinch [now 2 pinches] of salt.",
      "Add 600 ml [now 1200 ml] water and 2 tbsp [now 4 tbsp] gochujang.",
      "Add a scant 1/2 cup [now 1 cup] milk and 2 c [now 4 cups] water.",
      "Add up to 50 ml [now 100 ml] water.",
      "Chop an onion [now 2] finely.",
      "Grate a 2 cm piece [now 4 cm] of ginger.",
      "Fry the ham [180 g]. Remove 20 g [now 40 g] of the ham.",
    ),
  )
}

test "shares, turns, sizes and temperatures get none" {
  expect_doubled(
    "2 eggs; 1 kg chicken; 90 g 70% chocolate; oil",
    each(
      "Add half the eggs [2] and a third of the chicken [2/3 kg].",
      "Add 50% of the eggs [2].",
      "Add the first egg [2].",
      "Roast a chicken [2 kg].",
      "Melt the 70% chocolate [180 g].",
      "Heat 2 cm of oil.",
      "Fry in 180C oil.",
      "Bake in a water bath.",
      "Make a pesto.",
    ),
  )
}

fn first_flag(list: Str, method: Str) -> Text {
  recipe = doubled(list, method)
  expect recipe.steps[0].text == recipe.steps[0].original
  recipe.flags[0].message
}

test "an unclear mention keeps its wording, and says so if it states an amount" {
  expect first_flag(
    "90 g butter; 3 eggs; 9 g brown sugar; 9 g white sugar",
    each(
      "Add 1 tbsp butter.",
      "Add 10-20 g butter.",
      "Add 2 cm of butter.",
      "Add up to 20 g butter.",
      "Add all but 1 tbsp of the butter.",
      "Top each with an egg.",
      "Add 5 g sugar.",
      "Add 5 g of the dry ingredients.",
    ),
  ).ends_with(". It isn't scaled.")

  for method in ["Add some of the butter.", "Top each with half the butter."] {
    expect not first_flag("90 g butter", method).contains("scaled")
  }

  expect not first_flag("9 g ham", "Fry for 5 minutes.").contains("scaled")
  expect not doubled("9 g ham", "Add 20 g ham and 5 ml oil.").flags
    .any(flag => flag.message.contains("scaled"))
}
