import ./recipe { Recipe }
import ./tests/helpers { recipe_from, without_brackets }

// `expected` has what scaling puts into the method in square brackets, and the "+" lines of all the
// steps are `added`.
fn expect_rounded(factor: Str, list: Str, expected: Str, added: Str) {
  method = without_brackets(expected)
  steps = recipe_from(list, method, factor, is_rounded: true).steps
  expect steps.map(step => step.text).join(" ") == expected.replace("[", "(").replace("]", ")")
  expect steps.flat_map(step => step.ingredients.map(one => one.display)).join(", ") == added
}

fn messages(recipe: Recipe) -> Text { recipe.flags.map(flag => flag.message).join(" ") }

test "the halves of a rounded quantity add up to it" {
  expect_rounded(
    "2/3",
    "250 g flour",
    each(
      "Add half the flour [83 g]. Add the remaining flour [84 g].",
      "Add 125 g [now 83 g] flour. Add 125 g [now 84 g] flour.",
      "Add 125 g [now 83 g] flour, then 125 g [now 84 g] flour.",
      "Add 125 g [now 83 g] flour. Add the remaining 125 g [now 84 g] flour.",
      "Add 125 g [now 83 g] flour. Add the remaining flour [84 g], about 125 g [now 84 g].",
      "Add half the flour [83 g], about 125 g [now 83 g], then the remaining flour [84 g].",
      "Add 125 g [now 83 g] flour. Add between 100 and 125 g [now 67 to 84 g] flour.",
      "Add 1/8 kg [now 1/12 kg] flour. Add 200 g [now 133 g] flour [only 84 g left].",
    ),
    "83 g flour, 84 g flour",
  )
}

test "the flags have the same numbers as the steps and the list" {
  recipe = recipe_from("250 g flour", "Add half the flour.", "2/3", is_rounded: true)
  expect (recipe.ingredients[0].amount, recipe.ingredients[0].unused) == ("167", "84")
  expect messages(recipe) == "No step uses the last 84 g flour."
  expect messages(
    recipe_from("250 g flour", "Add half the flour. Add 200 g flour.", "2/3", is_rounded: true)
  ) == "Step 2: \"200 g flour\" asks for more than the 84 g that's left."
  expect recipe_from(
    "50 g brown sugar, sifted; 5 g white sugar",
    "Add the sugar.",
    "2/3",
    is_rounded: true,
  ).flags[0].message
    == "Step 1: \"the sugar\" could mean 33 g brown sugar, sifted or 3 1/3 g white sugar."
}

test "the members of a group have the same numbers in the brackets as in the steps" {
  expect_rounded(
    "2/3",
    "250 g flour; 7 g yeast; salt",
    "Add half the dry ingredients [83 g flour, 2 1/3 g yeast, salt]."
      + " Add the remaining dry ingredients [84 g flour, 2 1/3 g yeast].",
    "83 g flour, 2 1/3 g yeast, salt, 84 g flour, 2 1/3 g yeast",
  )
}

test "what's reserved is what the later step adds" {
  expect_rounded(
    "1/2",
    "250 g cheese",
    each(
      "Add the cheese [122 g], reserving 5 g [now 3 g]. Top with the reserved cheese [3 g].",
      "Add all but 5 g [now 3 g] of the cheese [122 g]. Add the remaining cheese [3 g].",
    ),
    "122 g cheese, 3 g cheese",
  )

  expect_rounded(
    "1/2",
    "250 g cheese",
    "Add the cheese [13 g], reserving 225 g [now 112 g]. Top with the reserved cheese [112 g].",
    "13 g cheese, 112 g cheese",
  )
}

test "an ingredient under 10 g stays exact wherever it appears" {
  expect_rounded(
    "1/2",
    "19 g yeast",
    "Add 25 g [now 12 1/2 g] yeast [only 9 1/2 g left].",
    "9 1/2 g yeast",
  )
  expect_rounded(
    "1/2",
    "19 g yeast",
    "Add the yeast [9 1/2 g]. Remove 21 g [now 10 1/2 g] yeast.",
    "9 1/2 g yeast",
  )
  expect_rounded(
    "1/2",
    "5-19 g yeast",
    "Add the yeast [2 1/2 to 9 1/2 g].",
    "2 1/2 to 9 1/2 g yeast",
  )
  expect_rounded("1/2", "5-20 g yeast", "Add 5-20 g [now 3 to 10 g] yeast.", "3 to 10 g yeast")
}

test "an amount under 1/2 stays exact, and another takes up its fraction" {
  expect_rounded("1/3", "1-40 g salt", "Add the salt [1/3 to 13 g].", "1/3 to 13 g salt")
  expect_rounded(
    "1/3",
    "100 g sugar",
    "Add 1 g [now 1/3 g] sugar. Add 99 g [now 32 2/3 g] sugar.",
    "1/3 g sugar, 32 2/3 g sugar",
  )
}

test "an ingredient stays exact if its rounded parts can't add up" {
  recipe = recipe_from("25 g sugar", "Add 1 g sugar. ".repeat(25), "1/2", is_rounded: true)
  expect recipe.needs == ["12 1/2 g sugar"] and recipe.ingredients[0].amount == "25/2"
  expect recipe.steps.all(step => step.text == "Add 1 g (now 1/2 g) sugar.")
}

test "a bracket in g or ml that restates no rounded amount is rounded from 10 up" {
  expect_rounded(
    "1/2",
    "salt; 100 g sugar",
    each(
      "Add 21 ml [now 11 ml] water.",
      "Add 19 ml [now 9 1/2 ml] water.",
      "Add 5-21 ml [now 3 to 11 ml] water.",
      "Add 21 cl [now 10 1/2 cl] water.",
      "Reduce to 125 ml [now 63 ml].",
    ),
    "",
  )

  expect_rounded("1/2", "salt", "Add 21 g [now 11 g] salt.", "salt")
  expect_rounded("1/2", "2 tsp (10 g) salt", "Add 5 g [now 2 1/2 g] salt.", "1/2 tsp salt")
  expect_rounded(
    "1/2",
    "101 ml milk",
    "Add 5 ml [now 3 ml] milk and 5 ml [now 2 1/2 ml] water.",
    "3 ml milk",
  )
}
