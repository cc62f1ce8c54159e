// Keeping some of an ingredient back, as in "add the cheese, reserving 20 g".
import ../recipe { Recipe }
import ./drawn { cooking, run_of, unlisted_name }
import ./helpers { amounts, amounts_by_name, guided, outcomes, pick, recipe_from }

test "what's kept back stays unused" {
  expect guided("8 g cheese", "Add the cheese, reserving 2 g. Top with the reserved cheese.")
    == "Add the cheese (6 g), reserving 2 g. Top with the reserved cheese (2 g)."
  expect amounts("8 g cheese", "Add the cheese (keep a quarter). Add the rest.")
    == "6 g cheese | 2 g cheese"
  expect amounts("8 g cheese", "Add the cheese, saving a little.") == " [unclear]"
}

test "what's kept back doesn't go in" {
  kept = each(", keeping 50 g back", ", reserving 50 g of the butter", " except 50 g")
  expect amounts("200 g butter", "Add the butter{kept}. Dot with the reserved butter.")
    == "150 g butter | 50 g butter"
  expect amounts("9 olives", "Add the olives, saving 2 for the top. Add the reserved olives.")
    == "7 olives | 2 olives"
  expect amounts(
    "9 g flour; 8 g sugar",
    "Mix all the ingredients except half the sugar. Top with the remaining sugar.",
  ) == "9 g flour |  [unclear] [unclear]"
}

test "what's reserved is counted once" {
  expect amounts("9 g ham", "Set aside 2 g ham. Add the remaining ham. Top with the reserved ham.")
    == "2 g ham | 7 g ham | "
  expect amounts("9 g ham", "Add 2 g ham, and save the remaining ham. Top with the reserved ham.")
    == "2 g ham | 7 g ham"
}

test "a gap, a pace or another food isn't kept back" {
  after = each(
    ", leaving 2 cm between them",
    ", but 1 at a time",
    ", but 2 is enough",
    ", reserving 1 tbsp of the olive oil",
    ", reserving a little of the liquid",
  )
  expect amounts("9 olives; 1 tbsp olive oil", "Add the olives{after}.").starts_with("9 olives")
}

test "keeping a cup of its cooking water keeps none of the pasta" {
  water = each("its cooking water", "its starchy cooking water", "the cooking water")
  expect amounts("9 g pasta", "Drain the pasta, reserving a cup of {water}.") == "9 g pasta"
}

test "what's reserved later in the sentence is kept back from its first ingredient" {
  method = "Stir the cheese into the sauce, reserving 20 g. Sprinkle with the reserved cheese."
  expect guided("100 g cheese", method)
    == "Stir the cheese (80 g) into the sauce, reserving 20 g. Sprinkle with the reserved cheese (20 g)."
}

test "what's prepared can be asked for as both the remaining and the reserved" {
  start = each("Grate the cheese into a bowl", "Melt the cheese in a pan") + ", reserving 20 g."
  expect amounts("100 g cheese", "{start} Add the remaining cheese. Top with the reserved cheese.")
    == "20 g cheese | 80 g cheese | "
}

fn keeping_back(amount: Str, draws: [u8; 2]) -> Text {
  kept = amount + pick("| of them| of the olives", draws[0])
  pick(
    ", reserving {kept}|, saving {kept} for the top|, keeping {kept} back| (keep {kept} back)"
      + "|, keeping back {kept}|, leaving {kept} for later|, setting aside {kept}"
      + "|, holding back {kept}| except {kept}|, except for {kept}| apart from {kept}| but {kept}",
    draws[1],
  )
}

test "however some is kept back, the step gets the rest" (draws: [u8; 2]) {
  (list, amount, first, kept): (Str, Str, Str, Str) = each(
    ("200 g olives", "50 g", "150 g olives", "50 g olives"),
    ("200 g olives", "a quarter", "150 g olives", "50 g olives"),
    ("12 olives", "3", "9 olives", "3 olives"),
    ("3 handfuls olives", "a handful", "2 handfuls olives", "1 handful olives"),
    ("200 g olives", "a handful", "[unclear]", "[unclear]"),
    ("200 g olives", "a spoonful", "[unclear]", "[unclear]"),
    ("200 g olives", "a few", "[unclear]", "[unclear]"),
    ("200 g olives", "a few slices", "[unclear]", "[unclear]"),
  )

  sentence = "Add all the olives{keeping_back(amount, draws)}."
  recipe = recipe_from(list, "{sentence} Top with the reserved olives.")
  expect (sentence, outcomes(recipe)) == (sentence, [first, kept])
}

// Each puts in the olives, and goes on to other words.
fn adding_olives(draw: u8) -> Text {
  pick(
    "Stir all the olives into the sauce|Add all the olives to the pan and stir well"
      + "|Mix all the olives with the pasta|Add all the olives and the pasta"
      + "|Slice all the olives into a bowl|Stir all the olives into the pesto"
      + "|Fry all the olives in a pan",
    draw,
  )
}

// Leaves in only what's about the first ingredient, or only what isn't.
fn about(take recipe: Recipe, is_first: Bool) -> Recipe {
  for edit step in recipe.steps {
    step.ingredients.retain(added => (added.id == 1) == is_first)
  }

  recipe.flags.retain(flag => (flag.ingredient == 1) == is_first)
  recipe
}

test "some is kept back wherever the sentence says so, if a later step asks for it" (
  draws: [u8; 5],
) {
  (list, amount, first, kept): (Str, Str, Str, Str) = each(
    ("200 g olives", "50 g", "150 g olives", "50 g olives"),
    ("200 g olives", "a quarter", "150 g olives", "50 g olives"),
    ("12 olives", "3", "9 olives", "3 olives"),
    ("200 g olives", "a few", "[unclear]", "[unclear]"),
  )
  before = pick("Heat a pan.|Rinse the olives.|Add everything except the olives.", draws[0])

  // An unknown amount leaves it all with the step that prepared it, which has a test of its own.
  if amount == "a few" and before.starts_with("Rinse") { return }
  add = adding_olives(draws[1])
  last = pick(
    "Top with the reserved olives.|Add the remaining olives.|Scatter over the rest of the olives.",
    draws[2],
  )

  lines = "{list}; 300 g pasta"
  method = [before, "{add}{keeping_back(amount, [draws[3], draws[4]])}.", last]
  recipe = recipe_from(lines, method.join(" "))
  expect (method, outcomes(about(recipe, true))) == (method, ["", first, kept])

  // The other ingredients get what they would have anyway.
  plain = recipe_from(lines, "{before} {add}. Serve.")
  expect (method, outcomes(about(recipe, false))) == (method, outcomes(about(plain, false)))
}

test "keeping back an unknown amount leaves it all with the step that prepared it" {
  method = "Rinse the olives. Tip the olives into a pan, saving a few. Add the reserved olives."
  expect outcomes(recipe_from("9 olives", method)) == ["9 olives", "", ""]
}

test "some can be kept back from the rest, or from the nearer name if that's asked for too" {
  list = "200 g olives; 300 g pasta"
  (kept, first, last) = each(("20 g", "80 g", "20 g"), ("a quarter", "75 g", "25 g"))
  method: List<Text> = [
    "Add half the olives.",
    "Stir the remaining olives into the sauce, reserving {kept}.",
    "Top with the reserved olives.",
  ]
  expect outcomes(recipe_from(list, method.join(" ")))[1..] == ["{first} olives", "{last} olives"]

  both = "Mix the olives and pasta, reserving 20 g. Add the reserved pasta and olives."
  expect outcomes(recipe_from(list, both))[0] == "200 g olives, 280 g pasta"
}

test "nothing is kept back later in a sentence if no step asks for it" (draws: [u8; 2]) {
  add = pick("Stir the olives into the sauce|Mix the olives with the pasta", draws[0])
  last = pick("Serve.|Add the reserved pasta.|Add the reserved sauce.|Stir the olives.", draws[1])
  recipe = recipe_from("200 g olives; 300 g pasta", "{add}, reserving 50 g. {last}")
  expect recipe.steps[0].ingredients[0].display == "200 g olives"
}

test "nothing is kept back from what an earlier step cooked" (ways: [u8; 2], draw: u8) {
  list = "4 onions; 1 tbsp oil; 200 g rice"
  stir: Text = "Stir the onions into the sauce"
  last: Text = "Top with the reserved onions."
  method = cooking(ways) + ["{stir}, reserving {pick("half|1|a few", draw)}.", last]
  expect (method, outcomes(recipe_from(list, method.join(" "))))
    == (method, outcomes(recipe_from(list, (cooking(ways) + ["{stir}.", last]).join(" "))))
}

test "nothing is kept back from what its own sentence has cooked by then" {
  done = each(
    " until soft, reserving",
    ", then tip into a bowl, reserving",
    " in a pan, then reserve",
    " in a pan and set aside",
    " in a pan, set aside",
  )
  method = "Fry the onions{done} half. Top with the reserved onions."
  expect outcomes(recipe_from("4 onions", method)) == ["4 onions", ""]
}

test "reserving later in the sentence doesn't make a run's order matter" (
  order: [u8; 6],
  draw: u8,
) {
  list = "60 g parmesan; 120 g mozzarella"
  names = ["parmesan", "mozzarella", unlisted_name(draw)]
  [drawn, fixed] = [order, [0, 0, 0, 0, 0, 0]].map(positions => {
    method = "Add 20 g parmesan and 40 g mozzarella."
      + " Stir the remaining {run_of(names, positions)} into the pan, reserving 10 g."
      + " Top with the reserved parmesan."
    amounts_by_name(recipe_from(list, method))
  }) else panic("there are two orders")

  expect drawn == fixed
}
