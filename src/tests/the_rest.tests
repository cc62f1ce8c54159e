// "The rest" with no name, and portions of it.
import server/scenarios
import ../main { expect_output }
import ./helpers {
  amounts, amounts_of, doubled, doubled_card, expect_apart, guided, outcomes, paste_of, pick,
  pick_from, recipe_from,
}

test "the rest, by itself, is the one thing that's unfinished" {
  rest = each("the rest", "the other half", "the remainder of it")
  expect guided("2 cups milk", "Add half the milk. Let it rest. Pour in {rest}.")
    == "Add half the milk (1 cup). Let it rest. Pour in {rest} (1 cup milk)."
}

test "the rest of something else takes nothing" {
  expect amounts("2 cups milk", "Add half the milk. Fry half the batter, then the rest.")
    == "1 cup milk |  [left_over]"
  expect amounts("2 cups milk; 2 eggs", "Add half the milk and 1 egg. Add the rest.")
    == "1 cup milk, 1 egg |  [unclear] [left_over] [left_over]"
}

test "saying how or when never changes what a bare rest takes" (draws: [u8; 5], is_scaled: Bool) {
  before = pick(
    "Add 100 ml milk.|Add 100 ml milk and 20 g sugar.|Add the milk.|Add some of the milk.|Stir."
      + "|Fry half the onions. Remove the onions.|Add 20 g sugar. Pour in half the sauce."
      + "|Chop the onions. Fry 1 onion.",
    draws[0],
  )
  rest = pick("the rest|the remainder|the other half|what's left|whatever is left", draws[1])
  sentence = pick(
    "Add @.|Whisk in @, then stir.|Pour @ over the top.|Add 10 g sugar, then @.|Add @ and sugar."
      + "|Add @ and the onions.|Mix @ with the sugar.|Reserve @.|Set @ aside.|Put @ back."
      + "|Take @ out.|Remove @ from the fridge.|Stir @ in the pan.|Let @ cool.|Don't add @."
      + "|Put @ on each plate.",
    draws[2],
  )
  manner = pick("gradually|evenly|now|later|lightly|finely|SLOWLY|really slowly", draws[3])
  after = pick("Add the rest.|Add the remaining milk.|Add the sugar and onions.", draws[4])

  [worded, plain] = ["{rest} {manner}", rest].map(phrase => {
    method = "{before} {sentence.replace("@", phrase)} {after}"
    amounts_of(paste_of("300 ml milk; 90 g sugar; 4 onions", method), is_scaled)
  }) else panic("there are two")

  expect (before, sentence, rest, manner, worded) == (before, sentence, rest, manner, plain)
}

test "the bracket of the rest comes before the words that say how or when" {
  rest = each("the rest", "the remainder", "the other half", "what's left")
  manner = each(
    "later",
    "evenly across the top",
    "gradually whisking all the time",
    "finely chopped",
    "now or never",
  )
  recipe = recipe_from("80 g cheese", "Add half the cheese. Add {rest} {manner}.")
  expect recipe.steps[1].text == "Add {rest} (40 g cheese) {manner}." and recipe.flags.is_empty()
}

test "an adverb that describes a name doesn't make it the rest of another food" {
  rest = each("the remaining", "the other half", "the rest", "the rest of the")
  (name, outcome) = each(
    ("finely chopped onions", "2 onions"),
    ("thickly sliced onions", "2 onions"),
    ("freshly dug onions", "2 onions"),
    ("finely chopped kohlrabi", "[never_listed]"),
    ("lightly whipped mixture", ""),
    ("chilli", "[never_listed]"),
    ("ravioli", ""),
    ("jelly", ""),
  )
  method = "Fry 2 onions. Add 100 ml milk. Add {rest} {name}."
  expect outcomes(recipe_from("4 onions; 300 ml milk", method))[2] == outcome
}

test "resting something briefly isn't adding the rest" {
  sentence = each("Let it rest briefly.", "Rest briefly.", "Let the dough rest now.")
  expect_apart("300 ml milk", ["Add 100 ml milk.", "Add the rest."], 1, sentence, "")
}

test "the rest is taken however it's added" with scenarios {
  paste = """
    Gratin

    Ingredients
    300 ml milk
    80 g cheese
    2 onions

    Method
    Add 100 ml milk. Whisk in the rest gradually. Add half the cheese. Let it rest briefly. Scatter the other half evenly over the top. Fry 1 onion. Add the remaining finely chopped onion.
    """
  output = """
    Gratin

    1. Add 100 ml milk.
       + 100 ml milk
    2. Whisk in the rest (200 ml milk) gradually.
       + 200 ml milk
    3. Add half the cheese (40 g).
       + 40 g cheese
    4. Let it rest briefly.
    5. Scatter the other half (40 g cheese) evenly over the top.
       + 40 g cheese
    6. Fry 1 onion.
       + 1 onion
    7. Add the remaining finely chopped onion (1).
       + 1 onion

    """
  expect_output("--format text", paste, output)
}

test "\"the rest later\" is unclear just when \"the rest\" would be" with scenarios {
  paste = """
    Custard

    Ingredients
    100 g sugar
    300 ml milk

    Method
    Add 20 g sugar. Add 100 ml milk. Add the rest later. Add the remaining sugar. Add the remainder now.
    """
  output = """
    Custard

    1. Add 20 g sugar.
       + 20 g sugar
    2. Add 100 ml milk.
       + 100 ml milk
    3. Add the rest later.
    4. Add the remaining sugar (80 g).
       + 80 g sugar
    5. Add the remainder (200 ml milk) now.
       + 200 ml milk

    Check:
    - Step 3: "the rest" could mean 100 g sugar or 300 ml milk.

    """
  expect_output("--format text", paste, output)
}

test "a portion of the rest says what it's of, unless it states its amount" {
  start = "Add 50 g sugar."
  for (step, expected) in [
    (
      "Add all but 20 g of the rest.",
      "Add all but 20 g of the rest (130 g sugar). [left_over: sugar]",
    ),
    (
      "Add 200 g of the rest.",
      "Add 200 g of the rest (only 150 g left). [used_twice: 200 g of the rest]",
    ),
    (
      "Add half of what's left, then what's left.",
      "Add half of what's left (75 g sugar), then what's left (75 g sugar).",
    ),
    ("Stir what's left in the pan.", "Stir what's left in the pan. [left_over: sugar]"),
    ("Add half of the rest of the dough.", "Add half of the rest of the dough. [left_over: sugar]"),
  ] {
    expect guided("200 g sugar", "{start} {step}") == "{start} {expected}"
  }
}

test "a portion of the rest is unclear, and takes nothing, if several are unfinished" {
  portion = each("half of the rest", "20 g of the remainder", "some of what's left")
  method = "Add 50 g flour. Add 50 g sugar{each(". Add", ", then")} {portion}."
  expect guided("200 g sugar; 100 g flour", method)
    == "{method} [unclear: {portion}] [left_over: sugar] [left_over: flour]"
}

// Shows all that's counted, without the wordings.
fn counted_parts(list: Str, method: Str, is_scaled: Bool) -> (List<Text>, List<Size>) {
  steps = doubled(list, method).steps
  (amounts_of(paste_of(list, method), is_scaled), steps.map(step => step.text.count("(now ")))
}

test "a portion of the rest is the same whether or not its food is named" (
  uses: List<[u8; 3]>,
  draws: [u8; 2],
  is_scaled: Bool,
) {
  (listed, food) =
    pick_from([("240 g", "sugar"), ("2 cups (400 g)", "rice"), ("48", "eggs")], draws[0])
  var bare = pick(
    "Add a sixth of the {food}.|Add some of the {food}.|Fry a sixth of the {food}. Remove the {food}.",
    draws[1],
  )
  var named = copy bare
  for use in uses.first_items(2) {
    portion = pick(
      "half of|half|a quarter of|1/3 of|½|about 10% of|20 g of|2 tbsp of|2 of|one of|10-20 g of"
        + "|some of|a little of|most of|2 ladles of|another third of",
      use[0],
    )
    rest = pick("the rest|the remainder|what's left|what is left", use[1])
    sentence = pick(
      "Add @.|Stir in @ slowly.|Whisk @ with the oil.|Add @ and milk.|Reserve @.|Set @ aside."
        + "|Remove @.|Put @ back.|Put @ on each plate.|Wait until @ melts.|Sprinkle @ over it.",
      use[2],
    )
    bare.add(" " + sentence.replace("@", "{portion} {rest}"))
    named.add(" " + sentence.replace("@", "{portion} {rest} of the {food}"))
  }

  list = "{listed} {food}\n1 tbsp oil\nmilk"
  expect (bare, counted_parts(list, "{bare} Add the remaining {food}.", is_scaled))
    == (bare, counted_parts(list, "{named} Add the remaining {food}.", is_scaled))
}

test "an amount of the rest of something else is scaled, unless it's for each one" {
  start = "Mix the flour. Bake half the dough."
  expect doubled_card("200 g flour", "{start} Add 20 g of the rest.").contains("20 g (now 40 g) of")
  for_each = doubled_card("200 g flour", "{start} Put 20 g of the rest on each tray.")
  expect for_each.contains("so it isn't scaled") and not for_each.contains("(now")
}

test "a count of the rest is given again after its number, as a count of them is" {
  expect doubled_card("3 eggs", "Add 1 egg. Add 2 of the rest.").contains("2 (now 4) of the rest.")
}

test "saying how or when never changes what a portion of the rest adds" {
  portion = "{each("half of", "50 ml of", "some of")} {each("the rest", "the other half")}"
  [worded, plain] = [" {each("slowly", "now", "later")}", ""].map(manner => {
    outcomes(recipe_from("300 ml milk", "Add 100 ml milk. Add {portion}{manner}."))
  }) else panic("there are two")

  expect worded == plain
}

test "a portion of a bare \"the rest\" takes just that portion" with scenarios {
  paste = """
    Meringue

    Ingredients
    250 g sugar

    Method
    Add 50 g sugar. Add half of the rest. Add 20 g of the remainder. Add a quarter of what's left. Add half the rest. Add the rest.
    """
  output = """
    Meringue

    1. Add 50 g sugar.
       + 50 g sugar
    2. Add half of the rest (100 g sugar).
       + 100 g sugar
    3. Add 20 g of the remainder.
       + 20 g sugar
    4. Add a quarter of what's left (20 g sugar).
       + 20 g sugar
    5. Add half the rest (30 g sugar).
       + 30 g sugar
    6. Add the rest (30 g sugar).
       + 30 g sugar

    """
  expect_output("--format text", paste, output)
}

test "a stated portion of the rest is scaled, and \"some of the rest\" is unclear" with scenarios {
  paste = """
    Sauce

    Ingredients
    300 ml milk

    Method
    Add 100 ml milk. Add 50 ml of the rest. Add some of the rest. Add the rest.
    """
  output = """
    Sauce
    Scaled by 2. Times and pan sizes are as written.

    You need:
    - 600 ml milk

    1. Add 100 ml (now 200 ml) milk.
       + 200 ml milk
    2. Add 50 ml (now 100 ml) of the rest.
       + 100 ml milk
    3. Add some of the rest.
    4. Add the rest.

    Check:
    - Step 3: "some of the rest" doesn't say how much.
    - Step 4: "the rest" depends on an earlier amount that's unknown.

    """
  expect_output("--format text --scale 2", paste, output)
}

test "the rest goes by its own sentence, but a portion of it doesn't" with scenarios {
  paste = """
    Batter
    Ingredients
    100 g flour
    200 g sugar
    300 ml milk
    Method
    Add 40 g flour. Add 100 ml milk, then the rest. Add 50 g sugar, then half of the rest. Add the remaining flour and sugar.
    """
  output = """
    Batter

    1. Add 40 g flour.
       + 40 g flour
    2. Add 100 ml milk, then the rest (200 ml milk).
       + 100 ml milk
       + 200 ml milk
    3. Add 50 g sugar, then half of the rest.
       + 50 g sugar
    4. Add the remaining flour (60 g) and sugar (150 g).
       + 60 g flour
       + 150 g sugar

    Check:
    - Step 3: "half of the rest" could mean 100 g flour or 200 g sugar.

    """
  expect_output("--format text", paste, output)
}
