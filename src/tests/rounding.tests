// Rounding by --round, which changes only numbers.
import server/scenarios
import ../fraction { Fraction }
import ../main { expect_output }
import ../recipe { Flag, Listed, Recipe, Step, Use }
import ./helpers { pick, pick_from, recipe_from, without_brackets }
import ./jumbles { clauses, jumbled, parsed }

// `expected` has what scaling puts into the method in square brackets, and the "+" lines of all the
// steps are `added`.
fn expect_rounded(factor: Str, list: Str, expected: Str, added: Str) {
  method = without_brackets(expected)
  steps = recipe_from(list, method, factor, is_rounded: true).steps
  expect steps.map(step => step.text).join(" ") == expected.replace("[", "(").replace("]", ")")
  expect steps.flat_map(step => step.ingredients.map(one => one.display)).join(", ") == added
}

test "the halves of a rounded quantity add up to it" {
  expect_rounded(
    "2/3",
    "250 g flour",
    each(
      "Add half the flour [83 g]. Add the remaining flour [84 g].",
      "Add 125 g [now 83 g] flour. Add 125 g [now 84 g] flour.",
      "Add 125 g [now 83 g] flour, then 125 g [now 84 g] flour.",
      "Add 125 g [now 83 g] flour. Add the remaining 125 g [now 84 g] flour.",
      "Add 125 g [now 83 g] flour. Add the remaining flour [84 g], about 125 g [now 84 g].",
      "Add half the flour [83 g], about 125 g [now 83 g], then the remaining flour [84 g].",
      "Add 125 g [now 83 g] flour. Add between 100 and 125 g [now 67 to 84 g] flour.",
      "Add 1/8 kg [now 1/12 kg] flour. Add 200 g [now 133 g] flour [only 84 g left].",
    ),
    "83 g flour, 84 g flour",
  )
}

fn messages(recipe: Recipe) -> Text { recipe.flags.map(flag => flag.message).join(" ") }

test "the flags have the same numbers as the steps and the list" {
  recipe = recipe_from("250 g flour", "Add half the flour.", "2/3", is_rounded: true)
  expect (recipe.ingredients[0].amount, recipe.ingredients[0].unused) == ("167", "84")
  expect messages(recipe) == "No step uses the last 84 g flour."
  expect messages(
    recipe_from("250 g flour", "Add half the flour. Add 200 g flour.", "2/3", is_rounded: true)
  ) == "Step 2: \"200 g flour\" asks for more than the 84 g that's left."
  expect recipe_from(
    "50 g brown sugar, sifted; 5 g white sugar",
    "Add the sugar.",
    "2/3",
    is_rounded: true,
  ).flags[0].message
    == "Step 1: \"the sugar\" could mean 33 g brown sugar, sifted or 3 1/3 g white sugar."
}

test "the members of a group have the same numbers in the brackets as in the steps" {
  expect_rounded(
    "2/3",
    "250 g flour; 7 g yeast; salt",
    "Add half the dry ingredients [83 g flour, 2 1/3 g yeast, salt]."
      + " Add the remaining dry ingredients [84 g flour, 2 1/3 g yeast].",
    "83 g flour, 2 1/3 g yeast, salt, 84 g flour, 2 1/3 g yeast",
  )
}

test "what's reserved is what the later step adds" {
  expect_rounded(
    "1/2",
    "250 g cheese",
    each(
      "Add the cheese [122 g], reserving 5 g [now 3 g]. Top with the reserved cheese [3 g].",
      "Add all but 5 g [now 3 g] of the cheese [122 g]. Add the remaining cheese [3 g].",
    ),
    "122 g cheese, 3 g cheese",
  )

  expect_rounded(
    "1/2",
    "250 g cheese",
    "Add the cheese [13 g], reserving 225 g [now 112 g]. Top with the reserved cheese [112 g].",
    "13 g cheese, 112 g cheese",
  )
}

test "an ingredient under 10 g stays exact wherever it appears" {
  expect_rounded(
    "1/2",
    "19 g yeast",
    "Add 25 g [now 12 1/2 g] yeast [only 9 1/2 g left].",
    "9 1/2 g yeast",
  )
  expect_rounded(
    "1/2",
    "19 g yeast",
    "Add the yeast [9 1/2 g]. Remove 21 g [now 10 1/2 g] yeast.",
    "9 1/2 g yeast",
  )
  expect_rounded(
    "1/2",
    "5-19 g yeast",
    "Add the yeast [2 1/2 to 9 1/2 g].",
    "2 1/2 to 9 1/2 g yeast",
  )
  expect_rounded("1/2", "5-20 g yeast", "Add 5-20 g [now 3 to 10 g] yeast.", "3 to 10 g yeast")
}

test "an amount under 1/2 stays exact, and another takes up its fraction" {
  expect_rounded("1/3", "1-40 g salt", "Add the salt [1/3 to 13 g].", "1/3 to 13 g salt")
  expect_rounded(
    "1/3",
    "100 g sugar",
    "Add 1 g [now 1/3 g] sugar. Add 99 g [now 32 2/3 g] sugar.",
    "1/3 g sugar, 32 2/3 g sugar",
  )
}

test "an ingredient stays exact if its rounded parts can't add up" {
  recipe = recipe_from("25 g sugar", "Add 1 g sugar. ".repeat(25), "1/2", is_rounded: true)
  expect recipe.needs == ["12 1/2 g sugar"] and recipe.ingredients[0].amount == "25/2"
  expect recipe.steps.all(step => step.text == "Add 1 g (now 1/2 g) sugar.")
}

test "a bracket in g or ml that restates no rounded amount is rounded from 10 up" {
  expect_rounded(
    "1/2",
    "salt; 100 g sugar",
    each(
      "Add 21 ml [now 11 ml] water.",
      "Add 19 ml [now 9 1/2 ml] water.",
      "Add 5-21 ml [now 3 to 11 ml] water.",
      "Add 21 cl [now 10 1/2 cl] water.",
      "Reduce to 125 ml [now 63 ml].",
    ),
    "",
  )

  expect_rounded("1/2", "salt", "Add 21 g [now 11 g] salt.", "salt")
  expect_rounded("1/2", "2 tsp (10 g) salt", "Add 5 g [now 2 1/2 g] salt.", "1/2 tsp salt")
  expect_rounded(
    "1/2",
    "101 ml milk",
    "Add 5 ml [now 3 ml] milk and 5 ml [now 2 1/2 ml] water.",
    "3 ml milk",
  )
}

const metric_lines: List<Text> = [
  "250 g flour",
  "125 g butter, plus extra",
  "100 g sugar",
  "95-101 g rice",
  "51 g ham",
  "19 g salt",
  "75 ml soy sauce",
  "1/4 kg tomatoes",
  "3 eggs",
  "2 cloves garlic",
]

// Puts one # in place of each number, even "1 1/2".
fn without_numbers(text: Str) -> Text {
  var masked = ""
  for character in text.chars {
    if not character.is_digit() and character != '/' {
      masked.push_char(character)
    } else if masked.ends_with("# ") {
      _ = masked.pop()
    } else if not masked.ends_with("#") {
      masked.add("#")
    }
  }

  masked
}

fn words_of(recipe: Recipe) -> Recipe {
  Recipe {
    ..recipe,
    ingredients: recipe.ingredients.map(listed => Listed {
      ..listed,
      amount: listed.amount.map(without_numbers),
      min_amount: listed.min_amount.map(without_numbers),
      unused: listed.unused.map(without_numbers),
    }),
    steps: recipe.steps.map(step => Step {
      ..step,
      text: without_numbers(step.text),
      ingredients: step.ingredients.map(added => Use {
        ..added,
        amount: added.amount.map(without_numbers),
        display: without_numbers(added.display),
      }),
    }),
    flags: recipe.flags.map(flag => Flag { ..flag, message: without_numbers(flag.message) }),
    needs: recipe.needs.map(without_numbers),
  }
}

// Returns what the steps add of an ingredient, and then what's unused.
fn parts_of(recipe: Recipe, listed: Listed) -> List<Fraction> {
  uses = recipe.steps.flat_map(step => step.ingredients).filter(added => added.id == listed.id)
  uses.filter_map(added => parsed(try added.amount)) + [parsed(listed.unused)]
}

fn add_up(parts: [Fraction]) -> Fraction {
  var total = Fraction.of(0)
  for part in parts { total = total.plus(part) }
  total
}

// Finds the nearest whole number by counting up. A half goes up, and under 1/2 stays exact.
fn to_whole(exact: Fraction) -> Fraction {
  var whole = 0
  while not Fraction.of(2 * whole + 1, 2).exceeds(exact) { whole += 1 }
  if whole == 0 { exact } else { Fraction.of(whole) }
}

fn check_rounded_amounts(exact: Recipe, rounded: Recipe, at: Size) {
  before = exact.ingredients[at]
  listed = rounded.ingredients[at]
  exact_parts = parts_of(exact, before)
  parts = parts_of(rounded, listed)
  expect add_up(parts) == parsed(listed.amount)
  expect parts.map(part => part.is_zero()) == exact_parts.map(part => part.is_zero())

  is_unchanged = listed == before and parts == exact_parts
  if listed.unit is not some("g" | "ml") or Fraction.of(10).exceeds(parsed(before.amount)) {
    expect is_unchanged and rounded.needs[at] == exact.needs[at]
    return
  }

  // Only amounts under 1 can keep it from adding up in whole numbers.
  nearest = exact_parts.map(to_whole)
  whole = to_whole(parsed(before.amount))
  has_small = exact_parts.any(part => not part.is_zero() and Fraction.of(1).exceeds(part))
  if has_small and is_unchanged and add_up(nearest) != whole { return }

  expect listed.amount == whole.improper()
  expect listed.min_amount == before.min_amount.map(low => to_whole(parsed(low)).improper())
  expect rounded.needs[at].ends_with("{whole.mixed()} {listed.unit else ""} {listed.name}")
  if add_up(nearest) == whole { expect parts == nearest }
  for index, part in parts {
    expect not part.distance(exact_parts[index]).exceeds(Fraction.of(1))
    expect has_small or part == to_whole(part)
  }
}

// Returns each amount in a step's brackets, as in "83 g", without "now", "only" or this name.
fn brackets_of(step: Step, name: Str) -> List<Text> {
  step.text.split('(').list()[1..].flat_map(part => {
    inside = part.cut(')').0.trim_prefix("now ").trim_prefix("only ").trim_suffix(" left")
    inside.split_text(", ").map(amount => "{amount.trim_suffix(" {name}")}")
  })
}

fn amount_shown(added: Use) -> Text { added.display.trim_suffix(" {added.name}") }

fn check_rounded(method: Text, draw: u8) {
  factor = pick("1/2|2/3|1/3|1/5|1/9|7/6", draw)
  list = metric_lines.join("\n")
  exact = recipe_from(list, method, factor)
  rounded = recipe_from(list, method, factor, is_rounded: true)
  expect words_of(rounded) == words_of(exact)
  for at in 0..exact.ingredients.size { check_rounded_amounts(exact, rounded, at) }

  // The cook reads the numbers that the app gets.
  for at, step in rounded.steps {
    for index, added in step.ingredients {
      if added.unit is not some("g" | "ml") { continue }
      shown = amount_shown(added)
      expect " {shown}".ends_with(" {parsed(added.amount).mixed()} {added.unit else ""}")
      before = exact.steps[at]
      if brackets_of(before, added.name).has(amount_shown(before.ingredients[index])) {
        expect brackets_of(step, added.name).has(shown)
      }
    }
  }

  for flag in rounded.flags {
    if flag.kind is not :left_over { continue }
    listed = rounded.ingredients[(flag.ingredient else 0) - 1]
    expect flag.message.contains(" {parsed(listed.unused).mixed()} ")
  }
}

test "rounding a jumble changes only its numbers" (jumble: List<u8>, factor: u8) {
  check_rounded(jumbled(jumble), factor)
}

test "rounding any verbs, portions and names changes only their numbers" (
  draws: List<[u8; 4]>,
  factor: u8,
) {
  check_rounded(clauses(draws), factor)
}

// Those seldom share one ingredient out in many parts, or in small ones.
test "rounding many small parts of one ingredient changes only their numbers" (
  draws: List<(u8, u8)>,
  factor: u8,
) {
  sentences = draws.map(((wording, grams)) => {
    amount = "{grams % 30 + 1} g"
    pick_from(
      [
        "Add {amount} flour.",
        "Add {amount} flour, then {amount} flour.",
        "Add a quarter of the flour.",
        "Add a third of the remaining flour.",
        "Add a third of the remaining dry ingredients.",
        "Add all but {amount} of the flour.",
      ],
      wording,
    )
  })

  check_rounded((sentences + ["Stir."]).join(" "), factor)
}

test "--round gives whole grams and millilitres" with scenarios {
  paste = """
    Flapjacks
    Serves 12

    Ingredients
    250 g oats
    125 g butter
    50 ml milk
    1 egg
    1 tsp cinnamon

    Method
    Melt the butter. Stir in the oats, milk, egg and cinnamon. Bake for 25 minutes.
    """
  output = """
    Flapjacks
    Serves 12
    Scaled by 2/3, to serve 8. Times and pan sizes are as written.

    You need:
    - 167 g oats
    - 83 g butter
    - 33 ml milk
    - 2/3 egg
    - 2/3 tsp cinnamon

    1. Melt the butter (83 g).
       + 83 g butter
    2. Stir in the oats (167 g), milk (33 ml), egg (2/3) and cinnamon (2/3 tsp).
       + 167 g oats
       + 33 ml milk
       + 2/3 egg
       + 2/3 tsp cinnamon
    3. Bake for 25 minutes.
       timer 25:00

    """
  expect_output("--format text --serves 8 --round", paste, output)
}

test "a half goes up, and under 10 g stays exact" with scenarios {
  paste = """
    Rolls

    Ingredients
    125 g flour
    21 g sugar
    19 g butter
    7 g yeast
    75 ml milk

    Method
    Mix the flour, sugar and 7 g yeast. Add the milk and butter.
    """
  output = """
    Rolls
    Scaled by 1/2. Times and pan sizes are as written.

    You need:
    - 63 g flour
    - 11 g sugar
    - 9 1/2 g butter
    - 3 1/2 g yeast
    - 38 ml milk

    1. Mix the flour (63 g), sugar (11 g) and 7 g (now 3 1/2 g) yeast.
       + 63 g flour
       + 11 g sugar
       + 3 1/2 g yeast
    2. Add the milk (38 ml) and butter (9 1/2 g).
       + 38 ml milk
       + 9 1/2 g butter

    """
  expect_output("--format text --scale 1/2 --round", paste, output)
}

test "--round reaches the brackets that restate an amount, and the flags" with scenarios {
  paste = """
    Crumble

    Ingredients
    250 g flour
    200 g butter

    Method
    Rub 150 g of the butter into 100 g of the flour. Stir in the remaining flour.
    """
  output = """
    Crumble
    Scaled by 2/3. Times and pan sizes are as written.

    You need:
    - 167 g flour
    - 133 g butter

    1. Rub 150 g (now 100 g) of the butter into 100 g (now 67 g) of the flour.
       + 100 g butter
       + 67 g flour
    2. Stir in the remaining flour (100 g).
       + 100 g flour

    Check:
    - No step uses the last 33 g butter.

    """
  expect_output("--format text --scale 2/3 --round", paste, output)
}

test "other units stay exact, though their brackets in g or ml may not" with scenarios {
  paste = """
    Stew

    Ingredients
    1 kg potatoes
    2 x 400 g tins tomatoes
    1 cup lentils
    8 oz sausages

    Method
    Boil 250 g of the potatoes in 500 ml water. Add the remaining potatoes, the tomatoes, the lentils and the sausages. Stir in 5 ml vinegar.
    """
  output = """
    Stew
    Scaled by 2/3. Times and pan sizes are as written.

    You need:
    - 2/3 kg potatoes
    - 1 1/3 cans tomatoes
    - 2/3 cup lentils
    - 5 1/3 oz sausages

    1. Boil 250 g (now 167 g) of the potatoes in 500 ml (now 333 ml) water.
       + 1/6 kg potatoes
    2. Add the remaining potatoes (1/2 kg), the tomatoes (1 1/3 cans), the lentils (2/3 cup) and the sausages (5 1/3 oz).
       + 1/2 kg potatoes
       + 1 1/3 cans tomatoes
       + 2/3 cup lentils
       + 5 1/3 oz sausages
    3. Stir in 5 ml (now 3 1/3 ml) vinegar.

    Check:
    - Step 1: "500 ml water" isn't in the ingredient list.
    - Step 3: "5 ml vinegar" isn't in the ingredient list.

    """
  expect_output("--format text --scale 2/3 --round", paste, output)
}

test "a small part of a rounded ingredient is rounded" with scenarios {
  paste = """
    Biscuits

    Ingredients
    100 g sugar
    200 g flour

    Method
    Mix 90 g of the sugar with the flour. Sprinkle with the remaining sugar.
    """
  output = """
    Biscuits
    Scaled by 1/3. Times and pan sizes are as written.

    You need:
    - 33 g sugar
    - 67 g flour

    1. Mix 90 g (now 30 g) of the sugar with the flour (67 g).
       + 30 g sugar
       + 67 g flour
    2. Sprinkle with the remaining sugar (3 g).
       + 3 g sugar

    """
  expect_output("--format text --scale 1/3 --round", paste, output)
}

test "the rest and what's reserved add up to the rounded quantity" with scenarios {
  paste = """
    Dough
    Ingredients
    250 g flour
    100 g cheese
    Method
    Add 125 g flour. Add the remaining flour. Stir the cheese into the dough, reserving 20 g. Top with the reserved cheese.
    """
  output = """
    Dough
    Scaled by 2/3. Times and pan sizes are as written.

    You need:
    - 167 g flour
    - 67 g cheese

    1. Add 125 g (now 83 g) flour.
       + 83 g flour
    2. Add the remaining flour (84 g).
       + 84 g flour
    3. Stir the cheese (54 g) into the dough, reserving 20 g (now 13 g).
       + 54 g cheese
    4. Top with the reserved cheese (13 g).
       + 13 g cheese

    """
  expect_output("--format text --scale 2/3 --round", paste, output)
}

test "with --round, the JSON has whole numbers too" with scenarios {
  paste = """
    Mash

    Ingredients
    200 g butter
    100-125 ml milk

    Method
    Melt 150 g of the butter. Add the milk.
    """
  output = """
    \{
      "recipes": [
        \{
          "title": "Mash",
          "notes": [],
          "scale": "2/3",
          "ingredients": [
            \{
              "id": 1,
              "name": "butter",
              "line": "200 g butter",
              "amount": "133",
              "unit": "g",
              "unused": "33",
              "is_uncertain": false
            },
            \{
              "id": 2,
              "name": "milk",
              "line": "100-125 ml milk",
              "amount": "83",
              "min_amount": "67",
              "unit": "ml",
              "unused": "0",
              "is_uncertain": false
            }
          ],
          "steps": [
            \{
              "number": 1,
              "text": "Melt 150 g (now 100 g) of the butter.",
              "original": "Melt 150 g of the butter.",
              "ingredients": [
                \{
                  "id": 1,
                  "name": "butter",
                  "amount": "100",
                  "unit": "g",
                  "display": "100 g butter",
                  "wording": "150 g of the butter"
                }
              ],
              "already_added": [],
              "timers": []
            },
            \{
              "number": 2,
              "text": "Add the milk (67 to 83 ml).",
              "original": "Add the milk.",
              "ingredients": [
                \{
                  "id": 2,
                  "name": "milk",
                  "amount": "83",
                  "unit": "ml",
                  "display": "67 to 83 ml milk",
                  "wording": "the milk"
                }
              ],
              "already_added": [],
              "timers": []
            }
          ],
          "flags": [
            \{
              "kind": "left_over",
              "ingredient": 1,
              "message": "No step uses the last 33 g butter."
            }
          ]
        }
      ]
    }

    """
  expect_output("--scale 2/3 --round", paste, output)
}

test "--round changes nothing at a factor of 1" with scenarios {
  paste = """
    Dumplings
    Serves 4

    Ingredients
    250 g flour

    Method
    Add a third of the flour. Add the remaining flour.
    """
  output = """
    Dumplings
    Serves 4

    1. Add a third of the flour (83 1/3 g).
       + 83 1/3 g flour
    2. Add the remaining flour (166 2/3 g).
       + 166 2/3 g flour

    """
  expect_output("--format text --serves 4 --round", paste, output)
}
