// Runs of names that share a portion, as in "the remaining sheets, sauce and mozzarella".
import server/scenarios
import ../main { expect_output }
import ./drawn { run_of, unlisted_name }
import ./helpers { amounts, amounts_by_name, guided, pick, recipe_from }

test "a share runs on through a list only if the rest is wanted" {
  expect guided(
    "2 eggs; 1 l milk; 1 tsp salt",
    "Add half the eggs, milk and salt. Add the remaining eggs and milk.",
  )
    == "Add half the eggs (1), milk (1/2 l) and salt (1 tsp). Add the remaining eggs (1) and milk (1/2 l)."
  expect guided("1 tsp salt; 2 tsp cumin", "Add 1 tsp each of salt and cumin.")
    == "Add 1 tsp each of salt and cumin (1 tsp). [left_over: cumin]"
}

test "a portion that runs on through a list agrees with the other steps" {
  expect amounts(
    "2 eggs; 8 g ham",
    "Fry half the eggs and ham. Repeat with the remaining ingredients.",
  ) == "1 egg, 4 g ham | 1 egg, 4 g ham"
  expect amounts("2 eggs; 8 g ham", "Fry 1 egg. Fry the ham. Add the remaining egg and ham.")
    == "1 egg | 8 g ham | 1 egg"
}

test "a run ends at the next instruction" {
  next = each("then sauce and cheese", "stir sauce and cheese", "the sauce and cheese", "and slice")
  expect amounts(
    "4 slices ham; 8 g cheese; 2 eggs",
    "Use 1 slice ham, 2 g cheese and 1 egg. Use the remaining egg, {next}.",
  ) == "1 slice ham, 2 g cheese, 1 egg | 1 egg [left_over] [left_over]"
}

test "the remaining reaches each listed name in its run, in any order" (
  order: [u8; 6],
  draws: [u8; 5],
) {
  sheets = pick("sheets|lasagne sheets|lasagne|sheets of lasagne", draws[0])
  soy = pick("soy|soy sauce", draws[1])
  names = ["mozzarella", sheets, soy, unlisted_name(draws[2]), unlisted_name(draws[3])]
  lead = pick(
    "Finish with the remaining|Add the rest of the|Layer remaining|Cover it with what's left of the",
    draws[4],
  )

  last = "{lead} {run_of(names, order)}."
  recipe = recipe_from(
    "9 lasagne sheets; 150 g mozzarella; 4 tbsp soy sauce",
    "Add 3 lasagne sheets and 1 tbsp soy sauce. Add a third of the mozzarella. {last}",
  )
  expect (last, recipe.steps[2].ingredients.map(added => added.display).sorted().join(", "))
    == (last, "100 g mozzarella, 3 tbsp soy sauce, 6 sheets lasagne")
}

test "a name that isn't listed changes nothing for the others in its run" (
  order: [u8; 6],
  draws: [u8; 2],
) {
  lead = pick(
    "Add half the|Add half the remaining|Reserve the remaining|Leave out the remaining"
      + "|Remove the remaining|Add 10 g each",
    draws[0],
  )
  list = "60 g parmesan; 120 g mozzarella"
  first: Text = "Add 20 g parmesan and 40 g mozzarella."
  last: Text = "Add the remaining parmesan and mozzarella."
  run = "{lead} {run_of(["parmesan", "mozzarella", unlisted_name(draws[1])], order)}."
  plain = recipe_from(list, "{first} {lead} parmesan and mozzarella. {last}")
  expect (run, amounts_by_name(recipe_from(list, "{first} {run} {last}")))
    == (run, amounts_by_name(plain))
}

test "the remaining reaches past the sauce" with scenarios {
  paste = """
    Bake
    Ingredients
    500 ml passata
    150 g mozzarella
    60 g parmesan
    Method
    Simmer the passata. Spread half the sauce in a dish. Add a third of the mozzarella. Add half the parmesan. Finish with the remaining parmesan, sauce and mozzarella.
    """
  output = """
    Bake

    1. Simmer the passata (500 ml).
       + 500 ml passata
    2. Spread half the sauce in a dish.
    3. Add a third of the mozzarella (50 g).
       + 50 g mozzarella
    4. Add half the parmesan (30 g).
       + 30 g parmesan
    5. Finish with the remaining parmesan (30 g), sauce and mozzarella (100 g).
       + 30 g parmesan
       + 100 g mozzarella

    """
  expect_output("--format text", paste, output)
}

const layers = "9 lasagne sheets; 4 slices ham; 4 slices bread; 8 g cheese"

test "the remaining slices are the one unfinished thing that's listed in slices" {
  expect amounts(layers, "Use 1 slice ham and the bread. Add the remaining slices.")
    .starts_with("1 slice ham, 4 slices bread | 3 slices ham [")
  rest = each("the remaining 6 sheets", "the rest of the sheets", "the remaining cooked sheets")
  expect amounts(layers, "Use 3 lasagne sheets and 2 g cheese. Add {rest} and cheese.")
    .starts_with("3 sheets lasagne, 2 g cheese | 6 sheets lasagne, 6 g cheese [")
  expect amounts("6 rashers bacon", "Warm the bacon. Add 2 rashers bacon. Add the other rashers.")
    == " | 2 rashers bacon | 4 rashers bacon"
  expect amounts("6 slices ham", "Use 2 slices ham. Add half the remaining slices of ham.")
    == "2 slices ham | 2 slices ham [left_over]"
}

test "slices or sheets alone take nothing unless just one unfinished thing is listed in them" {
  expect amounts(layers, "Add the remaining slices.").starts_with(" [never_used]")
  other = each("the remaining baking sheets", "the sheets", "the remaining sheets of foil")
  expect amounts(layers, "Use 3 lasagne sheets. Add {other}.").starts_with("3 sheets lasagne |  [")

  run = each("ham and slices", "slices and ham")
  expect amounts(layers, "Use 1 slice ham and 1 slice bread. Add the remaining {run}.")
    .starts_with("1 slice ham, 1 slice bread | 3 slices ham [")
}

test "the remaining rashers are the bacon" with scenarios {
  paste = """
    Gratin
    Ingredients
    6 rashers bacon
    100 g cheddar
    Method
    Add 2 rashers bacon and half the cheddar. Top with the remaining rashers and cheddar.
    """
  output = """
    Gratin

    1. Add 2 rashers bacon and half the cheddar (50 g).
       + 2 rashers bacon
       + 50 g cheddar
    2. Top with the remaining rashers (4 rashers) and cheddar (50 g).
       + 4 rashers bacon
       + 50 g cheddar

    """
  expect_output("--format text", paste, output)
}
