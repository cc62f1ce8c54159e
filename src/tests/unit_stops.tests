// A full stop after a shortened unit never changes what a recipe means.
import server/scenarios
import ../card { card }
import ../main { expect_output }
import ./helpers { pick_from, recipe_from, words_with }

// Both have a ^ wherever a full stop may go. It compares all that the cook is shown.
fn expect_same_with_stops(list: Str, method: Str, factor: Str) {
  [plain, stopped] = ["", "."].map(stop => {
    card(recipe_from(list.replace("^", stop), method.replace("^", stop), factor)).replace(".", "")
  }) else panic("there are two")

  expect stopped == plain
}

const units: List<Text> = [
  "tsp^", "Tbsp^", "Tbsps^", "tbs^", "tbl^", "tblsp^", "T^", "t^", "c^", "C^", "oz^", "fl^ oz^",
  "Fl^ Oz^", "fl oz^", "lb^", "lbs^", "pt^", "qt^", "g^", "gr^", "kg^", "mg^", "ml^", "cl^", "dl^",
  "l^", "L^", "cm^",
]

// # is the unit.
const sentences: List<Text> = [
  "Heat 2 # oil.",
  "Heat 2# Oil in a pan.",
  "Add 1 1/2 # Dijon mustard and 1 # Parmesan.",
  "Add 1 # Dijon.",
  "Add 2 # Flour a little at a time.",
  "Add 1 # cream the last 5 minutes.",
  "Add 2 # of the oil.",
  "Add 1/2 # each cumin and salt.",
  "Add 1 # each of cumin and flour.",
  "Add 2 # water, 1 # chopped onion and 1 # gochujang.",
  "Add the remaining 2 # oil.",
  "Add the remaining # oil.",
  "Add another # of oil, then 2 more # flour.",
  "Add a heaped # flour.",
  "Add a # of salt.",
  "Add 1-2 # oil.",
  "Add 1 # to 2 # oil.",
  "Add 1 # plus 2 # flour.",
  "Add 3 # minus 1 # flour.",
  "Add 1 # (120 g^) flour.",
  "Add the flour (2 #) and stir.",
  "Add all but 1 # of the oil.",
  "Add half of the 2 # oil.",
  "Add a few # oil.",
  "Add half the oil, a few # at a time.",
  "Add the oil, 2 # at a time.",
  "Add the oil, reserving 1 # for later.",
  "Add the flour, keeping 1 # back.",
  "Stir the flour into the sauce, reserving 1 # of it. Add the reserved flour.",
  "Grate the Parmesan. Add 1 # to the pan.",
  "Remove 1 # of the oil from the pan.",
  "Rub each steak with 1 # salt.",
  "Add 1 # of the cooking water and 2 # sauce.",
  "Add a 14 # can of tomatoes.",
  "Add 1 (14 #) can tomatoes.",
  "Butter a 2 # baking dish.",
  "Brush a 2 # dish with oil.",
  "Shape into 2 # balls.",
  "Add the remaining oil and flour.",
  "Fry 2 # oil for 3 min^ per side.",
  "Bake for 1 hr^ 30 min^ or so, stirring every 5 mins^ with 1 # oil.",
  "Bake for 1 hr^ 30, then for 1 hr^ and a half.",
  "Bake for 1 hr^ 30 uncovered, or 1 hr^ 5 if it's deep.",
  "Chill for 5 min^ to 1 hr^ in all, or 2 h^ at most.",
]

const measured_list = "90 # oil; 90 # Dijon mustard; Parmesan, 90 #; 90 # flour; 90 # cumin; salt"
  + "; 1 cup cream; 50 g butter; 2 (14 #) cans tomatoes; 2 steaks"

test "a stop changes nothing, for any unit and wherever it's stated" (draws: List<u8>, unit: u8) {
  method = draws.first_items(4).map(draw => pick_from(sentences, draw)).join(" ")
  name = pick_from(units, unit)
  for factor in ["1", "2"] {
    expect_same_with_stops(
      measured_list.replace("#", name),
      "Go. " + method.replace("#", name),
      factor,
    )
  }
}

test "a stop changes nothing in any sentence, with a common unit or a rare one" {
  name = each("Tbsp^", "dl^")
  method = sentences[each(0..sentences.size)].replace("#", name)
  expect_same_with_stops(measured_list.replace("#", name), method, "2")
}

test "a stop changes nothing after any one of the units" {
  name = units[each(0..units.size)]
  method = "Add 2 # Dijon mustard, 24 # of the oil and 1 # each cumin and flour."
  expect_same_with_stops(measured_list.replace("#", name), method.replace("#", name), "2")
}

test "wrapping the line after a unit's stop changes nothing" {
  (before, after) = each(
    ("Heat 2 Tbsp.", "oil in a pan."),
    ("heat 2 tbsp.", "oil in a pan."),
    ("Add 1 Tbsp.", "Dijon mustard."),
    ("Add 1 Tbsp.", "of the oil."),
    ("Add 1 fl.", "oz. oil."),
    ("Add 1 Tbsp.", "(14 g) oil."),
    ("Fry the oil for 3 min.", "per side."),
  )

  list = "3 Tbsp. oil; 3 Tbsp. Dijon mustard"
  expect recipe_from(list, "{before}\n{after}") == recipe_from(list, "{before} {after}")
}

test "a new line after a stop can still begin a step" {
  next =
    each("Oil the tin.", "Honey is optional.", "stir well.", "- oil is next.", "\noil is next.")
  expect recipe_from("3 Tbsp. oil", "Save 2 Tbsp.\n{next}").steps.size == 2
}

test "a timer's wording ends before the stop, and takes no number that begins something else" {
  timers = recipe_from(
    "2 eggs",
    "Bake for 1 hr. {each("or so", "12 eggs fit", "2. Cool")}.",
  ).steps[0].timers
  expect timers.map(timer => (timer.seconds, timer.wording)) == [(3600, "1 hr")]
}

test "a unit of your own can have a stop in it" {
  vocabulary = words_with("[volumes]\nfl. dram = 4")
  recipe = recipe_from("9 ml oil", "Heat 2 fl. dram oil.", vocabulary: vocabulary)
  expect recipe.steps[0].ingredients[0].display == "8 ml oil"
}

test "a unit can have a full stop" with scenarios {
  paste = """
    Beef skillet

    Ingredients
    3 Tbsp. oil
    2 tsp. salt
    1 lb. beef
    2 c. rice

    Method
    Heat 2 Tbsp. oil. Add 1/4 lb. beef and 1/2 tsp. salt. Stir in 1 c. rice. Add remaining 1 Tbsp. oil. Add the remaining beef, salt and rice.
    """
  output = """
    Beef skillet

    1. Heat 2 Tbsp. oil.
       + 2 tbsp oil
    2. Add 1/4 lb. beef and 1/2 tsp. salt.
       + 1/4 lb beef
       + 1/2 tsp salt
    3. Stir in 1 c. rice.
       + 1 cup rice
    4. Add remaining 1 Tbsp. oil.
       + 1 tbsp oil
    5. Add the remaining beef (3/4 lb), salt (1 1/2 tsp) and rice (1 cup).
       + 3/4 lb beef
       + 1 1/2 tsp salt
       + 1 cup rice

    """
  expect_output("--format text", paste, output)
}

test "a unit's full stop doesn't end the sentence before a listed name" with scenarios {
  paste = """
    Mustard sauce

    Ingredients
    3 Tbsp. Dijon mustard
    4 oz. Parmesan
    8 fl. oz. milk
    100 g butter

    Method
    Melt the butter, reserving 20 g. Add 1 Tbsp. Dijon mustard, 2 fl. oz. milk and 1 oz. Parmesan. Simmer for 5 min. Stir in the remaining mustard, milk and Parmesan. Top with the reserved butter.
    """
  output = """
    Mustard sauce

    1. Melt the butter (80 g), reserving 20 g.
       + 80 g butter
    2. Add 1 Tbsp. Dijon mustard, 2 fl. oz. milk and 1 oz. Parmesan.
       + 1 tbsp Dijon mustard
       + 2 fl oz milk
       + 1 oz Parmesan
    3. Simmer for 5 min.
       timer 5:00
    4. Stir in the remaining mustard (2 tbsp), milk (6 fl oz) and Parmesan (3 oz).
       + 2 tbsp Dijon mustard
       + 6 fl oz milk
       + 3 oz Parmesan
    5. Top with the reserved butter (20 g).
       + 20 g butter

    """
  expect_output("--format text", paste, output)
}

test "the scaled amount follows a unit's full stop" with scenarios {
  paste = """
    Spiced rice

    Ingredients
    3 Tbsp. oil
    1 c. rice
    1 tsp. cumin
    1 tsp. paprika

    Method
    Heat 2 Tbsp. oil. Add 1/2 tsp. each cumin and paprika. Add the rice and 2 c. water. Stir in the remaining oil, cumin and paprika.
    """
  output = """
    Spiced rice
    Scaled by 2. Times and pan sizes are as written.

    You need:
    - 6 tbsp oil
    - 2 cups rice
    - 2 tsp cumin
    - 2 tsp paprika

    1. Heat 2 Tbsp. (now 4 tbsp) oil.
       + 4 tbsp oil
    2. Add 1/2 tsp. (now 1 tsp) each cumin and paprika (1 tsp).
       + 1 tsp cumin
       + 1 tsp paprika
    3. Add the rice (2 cups) and 2 c. (now 4 cups) water.
       + 2 cups rice
    4. Stir in the remaining oil (2 tbsp), cumin (1 tsp) and paprika (1 tsp).
       + 2 tbsp oil
       + 1 tsp cumin
       + 1 tsp paprika

    Check:
    - Step 3: "2 c. water" isn't in the ingredient list.

    """
  expect_output("--format text --scale 2", paste, output)
}

test "a spoonful with a full stop still needs a density" with scenarios {
  paste = """
    Buttered rice

    Ingredients
    100 g butter
    200 g rice

    Method
    Melt 2 Tbsp. butter. Add the rice. Stir in the remaining butter.
    """
  output = """
    Buttered rice

    1. Melt 2 Tbsp. butter.
    2. Add the rice (200 g).
       + 200 g rice
    3. Stir in the remaining butter.

    Check:
    - Step 1: "2 Tbsp. butter" needs a density, to convert between weight and volume.
    - Step 3: "the remaining butter" depends on an earlier amount that's unknown.

    """
  expect_output("--format text", paste, output)
}
