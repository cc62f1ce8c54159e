import ./convert { convert }
import ./recipe { Recipe }
import ./tests/helpers { paste_of, recipe_from, words }

// Shows the steps, and then the flags.
fn with_messages(recipe: Recipe) -> Text {
  (recipe.steps.map(step => step.text) + recipe.flags.map(flag => flag.message)).join(" ")
}

test "a factor is above 0" {
  expect Factor.read(each("1.5", "3/2", "6/4"))?.value == Fraction.of(3, 2)
  expect Factor.read(each("0", "0.0", "0/3", "1/0", "-2", "", "two", "1e3", "1/2/3", "2x")) is none
}

test "amounts, ranges and remainders are multiplied exactly" {
  recipe = recipe_from(
    "2-4 tbsp oil; 100 g ham, diced; salt",
    "Fry half the ham, the oil and salt.",
    "2/3",
  )
  [oil, ham, salt] = recipe.ingredients else panic("expected three")
  expect recipe.scale == "2/3"
  expect (oil.min_amount, oil.amount, oil.unused) == ("4/3", "8/3", "0")
  expect (ham.amount, ham.unused, ham.line) == ("200/3", "100/3", "100 g ham, diced")
  expect salt.amount is none and salt.unused is none
  expect recipe.steps[0].ingredients.map(added => added.display).join(", ")
    == "33 1/3 g ham, 1 1/3 to 2 2/3 tbsp oil, salt"
}

test "the amounts in brackets and flags are multiplied exactly" {
  expect with_messages(recipe_from("1 cup flour; 90 g sugar", "Add half the dry ingredients.", "2"))
    == "Add half the dry ingredients (1 cup flour, 90 g sugar)."
      + " No step uses the last 1 cup flour. No step uses the last 90 g sugar."
  expect with_messages(recipe_from("90 g ham", "Add two thirds of the ham. Add half the ham.", "2"))
    == "Add two thirds of the ham (120 g). Add half the ham (only 60 g left)."
      + " Step 2: \"half the ham\" asks for more than the 60 g that's left."
  expect recipe_from("9 g brown sugar, sifted; white sugar", "Add the sugar.", "2").flags[0].message
    == "Step 1: \"the sugar\" could mean 18 g brown sugar, sifted or white sugar."
}

test "a factor of 1 changes nothing" {
  expect recipe_from("2 onion", "Fry 1 onion.", each("1", "1.0", "2/2"))
    == recipe_from("2 onion", "Fry 1 onion.")
}

fn whole(factor: Str, line: Str) -> Text {
  recipe_from(line, "Add everything.", factor).steps[0].ingredients[0].display
}

test "a name agrees with its number" {
  for (one, two) in [
    ("1 onion", "2 onions"),
    ("1 large Tomato", "2 large Tomatoes"),
    ("1 avocado", "2 avocados"),
    ("1 peach", "2 peaches"),
    ("1 turkey", "2 turkeys"),
    ("1 lemon or lime", "2 lemons or limes"),
    ("1 red or green pepper", "2 red or green peppers"),
    ("1 sea bass", "2 sea bass"),
    ("1 cup pea", "2 cups pea"),
    ("1 clove garlic", "2 cloves garlic"),
  ] {
    expect whole("2", one) == two and whole("1/2", two) == one
  }

  expect whole("2", "1 bay leaf") == "2 bay leaves" and whole("2", "1 anchovy") == "2 anchovies"
  expect whole("2", "1 chilli") == "2 chillies" and whole("2", "1 mug of rice") == "2 mugs rice"
  expect whole("2", "1 glass of wine") == "2 glasses wine"
  expect whole("3/2", "1 egg") == "1 1/2 eggs" and whole("1/4", "2 eggs") == "1/2 egg"
  expect whole("2", "1/2 onion") == "1 onion" and whole("1/2", "1-2 eggs") == "1/2 to 1 egg"
  expect recipe_from("1 onion", "Fry the onion.", "2").ingredients[0].name == "onion"
  expect whole("1", "2 onion") == "2 onion" and whole("1", "2 mug of rice") == "2 mug rice"
}

fn for_twelve(front: Str) -> Recipe {
  convert(words, "{front}\n{paste_of("2 eggs; 9 g ham", "Fry the eggs.")}", :to_serve(12))[0]
}

test "how many a recipe serves is the first number that its title or notes give" {
  recipe = for_twelve(
    each(
      "Eggs\nServes 4",
      "Eggs\nSERVINGS: 4",
      "Eggs\n4 Servings",
      "Eggs\n**Serves:** about four",
      "Eggs (serves 4)\nServes 2",
      "Eggs\nPrep: 5 mins | Serves 4–6",
      "Eggs\nMakes 4 to 6 servings",
      "Eggs\nMakes 12 Servings: 4",
      "Eggs\nServes 0\n0-2 servings\nServes 4\nServes 6",
      "Eggs\n4 servings: enough for lunch",
    )
  )

  expect recipe.scale == "3" and recipe.serves == 12 and recipe.ingredients[0].amount == "6"
  expect for_twelve("Eggs\n1 serving").scale == "12"
}

test "a recipe that doesn't say how many it serves is left as written, and flagged first" {
  recipe = for_twelve(
    each(
      "Eggs",
      "Eggs\nMakes 12",
      "Eggs\nServes 0",
      "Eggs\nServes a crowd",
      "Eggs\nServe 2 each",
      "Eggs\nServing: 1 slice",
      "Eggs\nA serving has 9 g of fat",
    )
  )

  expect recipe.scale is none and recipe.serves is none and recipe.ingredients[0].amount == "2"
  expect recipe.flags.map(flag => flag.kind) == [:not_scaled, :never_used]
}
