import ./convert { convert }
import ./recipe { Recipe }
import ./vocabulary { Vocabulary }

const words = Vocabulary.built_in()

// `list` has a semicolon between ingredients.
fn scaled(factor: Str, list: Str, method: Str) -> Recipe {
  paste = "Ingredients\n{list.replace("; ", "\n")}\nMethod\n{method}"
  convert(words, paste, :by(Factor.read(factor) else panic("not a factor")))[0]
}

// Shows the steps, and then the flags.
fn shown(recipe: Recipe) -> Text {
  (recipe.steps.map(step => step.text) + recipe.flags.map(flag => flag.message)).join(" ")
}

test "a factor is above 0" {
  expect Factor.read(each("1.5", "3/2", "6/4"))?.value == Fraction.of(3, 2)
  expect Factor.read(each("0", "0.0", "0/3", "1/0", "-2", "", "two", "1e3", "1/2/3", "2x")) is none
}

test "amounts, ranges and remainders are multiplied exactly" {
  recipe =
    scaled("2/3", "2-4 tbsp oil; 100 g ham, diced; salt", "Fry half the ham, the oil and salt.")
  [oil, ham, salt] = recipe.ingredients else panic("expected three")
  expect recipe.scale == "2/3"
  expect (oil.min_amount, oil.amount, oil.unused) == ("4/3", "8/3", "0")
  expect (ham.amount, ham.unused, ham.line) == ("200/3", "100/3", "100 g ham, diced")
  expect salt.amount is none and salt.unused is none
  expect recipe.steps[0].ingredients.map(added => added.display).join(", ")
    == "33 1/3 g ham, 1 1/3 to 2 2/3 tbsp oil, salt"
}

test "so are those in brackets and flags" {
  expect shown(scaled("2", "1 cup flour; 90 g sugar", "Add half the dry ingredients."))
    == "Add half the dry ingredients (1 cup flour, 90 g sugar)."
      + " No step uses the last 1 cup flour. No step uses the last 90 g sugar."
  expect shown(scaled("2", "90 g ham", "Add two thirds of the ham. Add half the ham."))
    == "Add two thirds of the ham (120 g). Add half the ham (only 60 g left)."
      + " Step 2: \"half the ham\" asks for more than the 60 g that's left."
  expect scaled("2", "9 g brown sugar, sifted; white sugar", "Add the sugar.").flags[0].message
    == "Step 1: \"the sugar\" could mean 18 g brown sugar, sifted or white sugar."
}

test "a factor of 1 changes nothing" {
  expect scaled(each("1", "1.0", "2/2"), "2 onion", "Fry 1 onion.")
    == convert(words, "Ingredients\n2 onion\nMethod\nFry 1 onion.")[0]
}
