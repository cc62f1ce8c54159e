// Scaling by --scale or --serves, which changes only amounts.
import server/scenarios
import ../convert { convert }
import ../main { expect_output }
import ../recipe { Flag, Listed, Recipe, Step, Use }
import ./helpers { paste_of, pick, recipe_from, words }
import ./jumbles { check_unclear, clauses, is_spread_through, jumbled, list_lines, parsed }

test "amounts, ranges and remainders are multiplied exactly" {
  recipe = recipe_from(
    "2-4 tbsp oil; 100 g ham, diced; salt",
    "Fry half the ham, the oil and salt.",
    "2/3",
  )
  [oil, ham, salt] = recipe.ingredients else panic("expected three")
  expect recipe.scale == "2/3"
  expect (oil.min_amount, oil.amount, oil.unused) == ("4/3", "8/3", "0")
  expect (ham.amount, ham.unused, ham.line) == ("200/3", "100/3", "100 g ham, diced")
  expect salt.amount is none and salt.unused is none
  expect recipe.steps[0].ingredients.map(added => added.display).join(", ")
    == "33 1/3 g ham, 1 1/3 to 2 2/3 tbsp oil, salt"
}

// Shows the steps, and then the flags.
fn with_messages(recipe: Recipe) -> Text {
  (recipe.steps.map(step => step.text) + recipe.flags.map(flag => flag.message)).join(" ")
}

test "the amounts in brackets and flags are multiplied exactly" {
  expect with_messages(recipe_from("1 cup flour; 90 g sugar", "Add half the dry ingredients.", "2"))
    == "Add half the dry ingredients (1 cup flour, 90 g sugar)."
      + " No step uses the last 1 cup flour. No step uses the last 90 g sugar."
  expect with_messages(recipe_from("90 g ham", "Add two thirds of the ham. Add half the ham.", "2"))
    == "Add two thirds of the ham (120 g). Add half the ham (only 60 g left)."
      + " Step 2: \"half the ham\" asks for more than the 60 g that's left."
  expect recipe_from("9 g brown sugar, sifted; white sugar", "Add the sugar.", "2").flags[0].message
    == "Step 1: \"the sugar\" could mean 18 g brown sugar, sifted or white sugar."
}

test "a factor of 1 changes nothing" {
  expect recipe_from("2 onion", "Fry 1 onion.", each("1", "1.0", "2/2"))
    == recipe_from("2 onion", "Fry 1 onion.")
}

fn whole(factor: Str, line: Str) -> Text {
  recipe_from(line, "Add everything.", factor).steps[0].ingredients[0].display
}

test "a name agrees with its number" {
  for (one, two) in [
    ("1 onion", "2 onions"),
    ("1 large Tomato", "2 large Tomatoes"),
    ("1 avocado", "2 avocados"),
    ("1 peach", "2 peaches"),
    ("1 turkey", "2 turkeys"),
    ("1 lemon or lime", "2 lemons or limes"),
    ("1 red or green pepper", "2 red or green peppers"),
    ("1 sea bass", "2 sea bass"),
    ("1 cup pea", "2 cups pea"),
    ("1 clove garlic", "2 cloves garlic"),
  ] {
    expect whole("2", one) == two and whole("1/2", two) == one
  }

  expect whole("2", "1 bay leaf") == "2 bay leaves" and whole("2", "1 anchovy") == "2 anchovies"
  expect whole("2", "1 chilli") == "2 chillies" and whole("2", "1 mug of rice") == "2 mugs rice"
  expect whole("2", "1 glass of wine") == "2 glasses wine"
  expect whole("3/2", "1 egg") == "1 1/2 eggs" and whole("1/4", "2 eggs") == "1/2 egg"
  expect whole("2", "1/2 onion") == "1 onion" and whole("1/2", "1-2 eggs") == "1/2 to 1 egg"
  expect recipe_from("1 onion", "Fry the onion.", "2").ingredients[0].name == "onion"
  expect whole("1", "2 onion") == "2 onion" and whole("1", "2 mug of rice") == "2 mug rice"
}

fn for_twelve(front: Str) -> Recipe {
  convert(words, "{front}\n{paste_of("2 eggs; 9 g ham", "Fry the eggs.")}", :to_serve(12))[0]
}

test "how many a recipe serves is the first number that its title or notes give" {
  recipe = for_twelve(
    each(
      "Eggs\nServes 4",
      "Eggs\nSERVINGS: 4",
      "Eggs\n4 Servings",
      "Eggs\n**Serves:** about four",
      "Eggs (serves 4)\nServes 2",
      "Eggs\nPrep: 5 mins | Serves 4–6",
      "Eggs\nMakes 4 to 6 servings",
      "Eggs\nMakes 12 Servings: 4",
      "Eggs\nServes 0\n0-2 servings\nServes 4\nServes 6",
      "Eggs\n4 servings: enough for lunch",
    )
  )

  expect recipe.scale == "3" and recipe.serves == 12 and recipe.ingredients[0].amount == "6"
  expect for_twelve("Eggs\n1 serving").scale == "12"
}

test "a recipe that doesn't say how many it serves is left as written, and flagged first" {
  recipe = for_twelve(
    each(
      "Eggs",
      "Eggs\nMakes 12",
      "Eggs\nServes 0",
      "Eggs\nServes a crowd",
      "Eggs\nServe 2 each",
      "Eggs\nServing: 1 slice",
      "Eggs\nA serving has 9 g of fat",
    )
  )

  expect recipe.scale is none and recipe.serves is none and recipe.ingredients[0].amount == "2"
  expect recipe.flags.map(flag => flag.kind) == [:not_scaled, :never_used]
}

fn times(amount: Text?, factor: Str) -> Text? {
  parsed(try amount).times(parsed(factor)).improper()
}

// Leaves out each " (now …)", which has no bracket inside it.
fn without_nows(text: Str) -> Text {
  parts = text.split_text(" (now ").list()
  parts[0] + parts[1..].map(part => part.cut(')').1 else "").join("")
}

fn check_scaled(method: Text, draw: u8) {
  factor = pick("2|1/2|2/3|7/2", draw)
  list = list_lines.join("\n")
  plain = recipe_from(list, method)
  scaled = recipe_from(list, method, factor)

  expect scaled.ingredients == plain.ingredients.map(listed => Listed {
    ..listed,
    amount: times(listed.amount, factor),
    min_amount: times(listed.min_amount, factor),
    unused: times(listed.unused, factor),
  })

  expect scaled.steps.size == plain.steps.size
  for at, step in scaled.steps {
    before = plain.steps[at]
    expect Step { ..step, text: before.text, ingredients: before.ingredients } == before
    expect step.ingredients.map(added => Use { ..added, display: "" })
      == before.ingredients.map(added => Use {
        ..added,
        amount: times(added.amount, factor),
        display: "",
      })

    // Apart from each "(now …)", it has as many brackets as it has unscaled.
    expect is_spread_through(step.original, step.text)
    expect without_nows(step.text).count("(") == before.text.count("(")
  }

  // The only new flags are for what's repeated.
  expect scaled.flags
      .filter(flag => flag.kind is not :not_scaled)
      .map(flag => Flag { ..flag, message: "" })
    == plain.flags.map(flag => Flag { ..flag, message: "" })
  for flag in scaled.flags {
    if flag.kind is not :unclear | :no_density | :not_scaled { continue }
    step = scaled.steps[(flag.step else 0) - 1]
    if flag.kind is :not_scaled {
      expect ["each", "at a time"].any(word => step.original.contains(word))
    }

    wording = flag.wording else panic("a step's flag has a wording")
    expect step.text.contains(wording)
    check_unclear(step, wording)
  }
}

test "scaling a jumble changes only its amounts" (jumble: List<u8>, factor: u8) {
  check_scaled(jumbled(jumble), factor)
}

test "scaling any verbs, portions and names changes only their amounts" (
  draws: List<[u8; 4]>,
  factor: u8,
) {
  check_scaled(clauses(draws), factor)
}

test "a scaled card says so, and lists what you need" with scenarios {
  paste = """
    Pancakes
    Serves 4

    Ingredients
    250 g flour
    3 eggs
    500 ml milk
    60 g butter
    salt

    Method
    Mix the dry ingredients. Whisk in the eggs and milk. Melt half the butter in a 24 cm pan. Fry for 2-3 minutes. Top with the remaining butter.
    """
  output = """
    Pancakes
    Serves 4
    Scaled by 1/2, to serve 2. Times and pan sizes are as written.

    You need:
    - 125 g flour
    - 1 1/2 eggs
    - 250 ml milk
    - 30 g butter
    - salt

    1. Mix the dry ingredients (125 g flour, salt).
       + 125 g flour
       + salt
    2. Whisk in the eggs (1 1/2) and milk (250 ml).
       + 1 1/2 eggs
       + 250 ml milk
    3. Melt half the butter (15 g) in a 24 cm pan.
       + 15 g butter
    4. Fry for 2-3 minutes.
       timer 2:00 to 3:00
    5. Top with the remaining butter (15 g).
       + 15 g butter

    """
  expect_output("--format text --serves 2", paste, output)
}

test "each recipe has its own factor, or none" with scenarios {
  paste = """
    Omelette (serves 1)

    Ingredients
    2 eggs

    Method
    Fry the eggs.

    Beans
    2 servings

    Ingredients
    400 g beans

    Method
    Heat 400 g beans.

    Biscuits
    Makes 12

    Ingredients
    100 g flour
    50 g butter

    Method
    Sift the flour.
    """
  output = """
    Omelette (serves 1)
    Scaled by 2, to serve 2. Times and pan sizes are as written.

    You need:
    - 4 eggs

    1. Fry the eggs (4).
       + 4 eggs

    Beans
    2 servings

    1. Heat 400 g beans.
       + 400 g beans

    Biscuits
    Makes 12

    1. Sift the flour (100 g).
       + 100 g flour

    Check:
    - The recipe doesn't say how many it serves, so it isn't scaled.
    - No step uses the butter.

    """
  expect_output("--format text --serves 2", paste, output)
}

test "the JSON of a scaled recipe has its factor and exact fractions" with scenarios {
  paste = """
    Toast
    Servings: 3

    Ingredients
    100 g butter

    Method
    Melt 30 g butter for 1 minute.
    """
  output = """
    \{
      "recipes": [
        \{
          "title": "Toast",
          "notes": [
            "Servings: 3"
          ],
          "scale": "2/3",
          "serves": 2,
          "ingredients": [
            \{
              "id": 1,
              "name": "butter",
              "line": "100 g butter",
              "amount": "200/3",
              "unit": "g",
              "unused": "140/3",
              "is_uncertain": false
            }
          ],
          "steps": [
            \{
              "number": 1,
              "text": "Melt 30 g (now 20 g) butter for 1 minute.",
              "original": "Melt 30 g butter for 1 minute.",
              "ingredients": [
                \{
                  "id": 1,
                  "name": "butter",
                  "amount": "20",
                  "unit": "g",
                  "display": "20 g butter",
                  "wording": "30 g butter"
                }
              ],
              "already_added": [],
              "timers": [
                \{
                  "seconds": 60,
                  "wording": "1 minute"
                }
              ]
            }
          ],
          "flags": [
            \{
              "kind": "left_over",
              "ingredient": 1,
              "message": "No step uses the last 46 2/3 g butter."
            }
          ]
        }
      ]
    }

    """
  expect_output("--serves 2", paste, output)
}
