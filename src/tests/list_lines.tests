// The ways to write a line of the list, which all give the steps the same amounts.
import server/scenarios
import ../main { expect_output }
import ./helpers { amounts_of, outcomes, paste_of, pick, pick_from, recipe_from }

test "no mark or label before a listed line changes what the steps get" (draws: [u8; 3]) {
  mark = pick("●|◦|▪|■|□|‣|⁃|➤|→|✓|✔\u{fe0f}|—|+|>|- [ ]|- [x]|\u{f0b7}|🥚|\u{200b}", draws[0])
  label = pick("|Optional: |Topping: |For the filling: ", draws[1])
  line = pick("200 g flour|2 eggs, beaten|1 cup (120 g) flour|salt and pepper|½ onion", draws[2])
  if line.starts_with("salt") and not label.is_empty() { return }  // A label needs a quantity.

  method = "Add half the flour, eggs, onion, salt and pepper."
  marked = "{mark}{each(" ", "\t", "")}{label}{line}"
  expect (marked, outcomes(recipe_from(marked, method)))
    == (marked, outcomes(recipe_from(line, method)))
}

// Returns an amount, a name, and a method that uses some of it.
fn listed_food(draws: [u8; 2]) -> (Text, Text, Text) {
  foods: [(Str, Str, Str)] = [
    ("200 ml|1 1/2 cups|½ l|2-3 tbsp|about 200ml|1 cup (240 g)", "Milk", "Add 1 tbsp milk."),
    ("100 g|1 lb 2 oz|1.000 g|100 - 150 g|half a pound", "Butter", "Add half the butter."),
    ("2|two|1/2|2 or 3|a dozen", "Onions", "Fry the onions."),
    ("400 g tin|2 x 400 g tins|1 (14 oz) can", "Tomatoes", "Add 200 g tomatoes."),
    ("3|2-3", "Garlic cloves", "Add a clove of garlic."),
    ("a pinch|pinch|1 tsp|a little", "Salt", "Add the salt."),
    ("50 g|2 tbsp", "Gochujang", "Add the gochujang."),
    ("1 cup|2 tbsp", "Flour", "Dust a tin with flour. Mix the dry ingredients. Add 10 g flour."),
  ]

  (amounts, name, method) = pick_from(foods, draws[0])
  (pick(amounts, draws[1]), name, method)
}

test "an amount after a name and its note is the same as one before them" (
  foods: [u8; 2],
  draws: [u8; 3],
  is_scaled: Bool,
) {
  (amount, name, method) = listed_food(foods)
  note = pick(
    "|, chopped| (plain)| (cold), cut up|, cut in 4| (70%)|, 2% fat| (120 g)|, for frying"
      + "|, plus 20 g extra|, 2 cm cubes| (at 20 C: no more)| - the best| at room temperature",
    draws[0],
  )
  after = pick("|, divided| (optional)|.", draws[1])
  lines: List<Text> = [
    "{name}{note}: {amount}{after}",
    "{name}{note} – {amount}{after}",
    "| {name}{note} | {amount}{after} |",
    "- **{name}**{note}{if note.ends_with(")") { "" } else { ":" }} {amount}{after}",
  ]

  line = pick_from(lines, draws[2])
  first = "{amount} {name}{note}{after}"
  expect (line, amounts_of(paste_of("{line}; 1 egg", method), is_scaled))
    == (line, amounts_of(paste_of("{first}; 1 egg", method), is_scaled))
}

test "a line of the list is the same if it's broken after its amount" (
  lines: [u8; 3],
  draws: [u8; 4],
  is_scaled: Bool,
) {
  var whole = "", broken = ""
  for line in lines {
    parts = pick(
      "2;eggs|1/2;lemon|1;½;cups;milk|20 g;butter|200;g;flour|2-3;tbsp;oil|a pinch;salt"
        + "|2;cloves;garlic|2;400 g tins tomatoes|400 g tin;chickpeas|3 large;onions, sliced"
        + "|1.5;kohlrabi (200 g each)|100 g;70% chocolate|1 cup;(200 g);rice|250 g;dough",
      line,
    )
    whole.add("{parts.replace(";", " ")}\n")
    broken.add("{parts.replace(";", pick("\n|\n\n|\n- ", draws[0]))}\n")
  }

  top = pick("Ingredients\n|Stew\n\nIngredients\nFor the stew:\n|Stew\n\n|", draws[1])
  method =
    pick("Method\n|\n|\n1\n", draws[2]) + pick("Mix everything.|Fry half the eggs.", draws[3])
  expect (broken, amounts_of(top + broken + method, is_scaled))
    == (broken, amounts_of(top + whole + method, is_scaled))
}

test "a name that begins like a verb keeps its count, between the headings" {
  name = each("Brown onions", "Butter beans", "Roast potatoes, cold", "Cream crackers")
  count = each("1", "2", "1.5")
  expect amounts_of(paste_of("{each("", "- ")}{count} {name}.", "Mix everything."), true)
    == amounts_of(paste_of("{count} {name}", "Mix everything."), true)
}

test "an amount after a name and its note is scaled" with scenarios {
  paste = """
    Potato bake

    Ingredients
    Milk (whole): 200 ml
    Butter, softened: 100 g
    Onions, chopped - 2
    Flour (plain) 50 g
    Potatoes, cut in 4

    Method
    Melt half the butter. Fry the onions. Stir in the flour and milk. Add the potatoes and the remaining butter.
    """
  output = """
    Potato bake
    Scaled by 2. Times and pan sizes are as written.

    You need:
    - 400 ml Milk
    - 200 g Butter
    - 4 Onions
    - 100 g Flour
    - Potatoes

    1. Melt half the butter (100 g).
       + 100 g Butter
    2. Fry the onions (4).
       + 4 Onions
    3. Stir in the flour (100 g) and milk (400 ml).
       + 100 g Flour
       + 400 ml Milk
    4. Add the potatoes and the remaining butter (100 g).
       + Potatoes
       + 100 g Butter

    """
  expect_output("--format text --scale 2", paste, output)
}

test "an amount in a table, on the line above or before a name like a verb is scaled"
    with scenarios {
  paste = """
    Bread

    Ingredients
    | Flour | 500 g |
    | Milk | 300 ml |

    Method
    Mix the flour and milk.

    Omelette

    Ingredients
    2
    eggs
    20 g
    butter
    2 Brown onions.

    Method
    Melt the butter. Fry the onions. Add the eggs.
    """
  output = """
    Bread
    Scaled by 3. Times and pan sizes are as written.

    You need:
    - 1500 g Flour
    - 900 ml Milk

    1. Mix the flour (1500 g) and milk (900 ml).
       + 1500 g Flour
       + 900 ml Milk

    Omelette
    Scaled by 3. Times and pan sizes are as written.

    You need:
    - 6 eggs
    - 60 g butter
    - 6 Brown onions

    1. Melt the butter (60 g).
       + 60 g butter
    2. Fry the onions (6).
       + 6 Brown onions
    3. Add the eggs (6).
       + 6 eggs

    """
  expect_output("--format text --scale 3", paste, output)
}
