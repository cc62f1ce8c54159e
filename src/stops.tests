// A full stop after a shortened unit never changes what a recipe means.
import ./card { card }
import ./tests/helpers { pick, pick_from, recipe_from, words_with }

// Both have a ^ wherever a full stop may go. It compares all that the cook is shown.
fn expect_same_with_stops(list: Str, method: Str, factor: Str) {
  [plain, stopped] = ["", "."].map(stop => {
    card(recipe_from(list.replace("^", stop), method.replace("^", stop), factor)).replace(".", "")
  }) else panic("there are two")

  expect stopped == plain
}

const units: List<Text> = [
  "tsp^", "Tbsp^", "Tbsps^", "tbs^", "tbl^", "tblsp^", "T^", "t^", "c^", "C^", "oz^", "fl^ oz^",
  "Fl^ Oz^", "fl oz^", "lb^", "lbs^", "pt^", "qt^", "g^", "gr^", "kg^", "mg^", "ml^", "cl^", "dl^",
  "l^", "L^", "cm^",
]

// # is the unit.
const sentences: List<Text> = [
  "Heat 2 # oil.",
  "Heat 2# Oil in a pan.",
  "Add 1 1/2 # Dijon mustard and 1 # Parmesan.",
  "Add 1 # Dijon.",
  "Add 2 # Flour a little at a time.",
  "Add 1 # cream the last 5 minutes.",
  "Add 2 # of the oil.",
  "Add 1/2 # each cumin and salt.",
  "Add 1 # each of cumin and flour.",
  "Add 2 # water, 1 # chopped onion and 1 # gochujang.",
  "Add the remaining 2 # oil.",
  "Add the remaining # oil.",
  "Add another # of oil, then 2 more # flour.",
  "Add a heaped # flour.",
  "Add a # of salt.",
  "Add 1-2 # oil.",
  "Add 1 # to 2 # oil.",
  "Add 1 # plus 2 # flour.",
  "Add 3 # minus 1 # flour.",
  "Add 1 # (120 g^) flour.",
  "Add the flour (2 #) and stir.",
  "Add all but 1 # of the oil.",
  "Add half of the 2 # oil.",
  "Add a few # oil.",
  "Add half the oil, a few # at a time.",
  "Add the oil, 2 # at a time.",
  "Add the oil, reserving 1 # for later.",
  "Add the flour, keeping 1 # back.",
  "Stir the flour into the sauce, reserving 1 # of it. Add the reserved flour.",
  "Grate the Parmesan. Add 1 # to the pan.",
  "Remove 1 # of the oil from the pan.",
  "Rub each steak with 1 # salt.",
  "Add 1 # of the cooking water and 2 # sauce.",
  "Add a 14 # can of tomatoes.",
  "Add 1 (14 #) can tomatoes.",
  "Butter a 2 # baking dish.",
  "Brush a 2 # dish with oil.",
  "Shape into 2 # balls.",
  "Add the remaining oil and flour.",
  "Fry 2 # oil for 3 min^ per side.",
  "Bake for 1 hr^ 30 min^ or so, stirring every 5 mins^ with 1 # oil.",
  "Bake for 1 hr^ 30, then for 1 hr^ and a half.",
  "Bake for 1 hr^ 30 uncovered, or 1 hr^ 5 if it's deep.",
  "Chill for 5 min^ to 1 hr^ in all, or 2 h^ at most.",
]

const measured_list = "90 # oil; 90 # Dijon mustard; Parmesan, 90 #; 90 # flour; 90 # cumin; salt"
  + "; 1 cup cream; 50 g butter; 2 (14 #) cans tomatoes; 2 steaks"

test "a stop changes nothing, for any unit and wherever it's stated" (draws: List<u8>, unit: u8) {
  method = draws.first_items(4).map(draw => pick_from(sentences, draw)).join(" ")
  name = pick_from(units, unit)
  for factor in ["1", "2"] {
    expect_same_with_stops(
      measured_list.replace("#", name),
      "Go. " + method.replace("#", name),
      factor,
    )
  }
}

test "a stop changes nothing in any sentence, with a common unit or a rare one" {
  name = each("Tbsp^", "dl^")
  method = sentences[each(0..sentences.size)].replace("#", name)
  expect_same_with_stops(measured_list.replace("#", name), method, "2")
}

test "a stop changes nothing after any one of the units" {
  name = units[each(0..units.size)]
  method = "Add 2 # Dijon mustard, 24 # of the oil and 1 # each cumin and flour."
  expect_same_with_stops(measured_list.replace("#", name), method.replace("#", name), "2")
}

test "wrapping the line after a unit's stop changes nothing" {
  (before, after) = each(
    ("Heat 2 Tbsp.", "oil in a pan."),
    ("heat 2 tbsp.", "oil in a pan."),
    ("Add 1 Tbsp.", "Dijon mustard."),
    ("Add 1 Tbsp.", "of the oil."),
    ("Add 1 fl.", "oz. oil."),
    ("Add 1 Tbsp.", "(14 g) oil."),
    ("Fry the oil for 3 min.", "per side."),
  )

  list = "3 Tbsp. oil; 3 Tbsp. Dijon mustard"
  expect recipe_from(list, "{before}\n{after}") == recipe_from(list, "{before} {after}")
}

test "a new line after a stop can still begin a step" {
  next =
    each("Oil the tin.", "Honey is optional.", "stir well.", "- oil is next.", "\noil is next.")
  expect recipe_from("3 Tbsp. oil", "Save 2 Tbsp.\n{next}").steps.size == 2
}

test "a temperature isn't cups of the food after its stop" {
  method = "Bake at {each("180 C", "180c", "180°C")}. Cheese goes on top."
  steps = recipe_from("50 g cheese", method).steps
  expect steps.map(step => step.ingredients.map(added => added.display)) == [[], ["50 g cheese"]]
}

test "a timer's wording ends before the stop, and takes no number that begins something else" {
  timers = recipe_from(
    "2 eggs",
    "Bake for 1 hr. {each("or so", "12 eggs fit", "2. Cool")}.",
  ).steps[0].timers
  expect timers.map(timer => (timer.seconds, timer.wording)) == [(3600, "1 hr")]
}

test "a unit of your own can have a stop in it" {
  vocabulary = words_with("[volumes]\nfl. dram = 4")
  recipe = recipe_from("9 ml oil", "Heat 2 fl. dram oil.", vocabulary: vocabulary)
  expect recipe.steps[0].ingredients[0].display == "8 ml oil"
}

const sentence_openings: List<Text> = [
  "Butter and line a tin.",
  "Butter two tins.",
  "Oil your hands.",
  "Flour a board.",
  "Cream together the butter and sugar.",
  "Cream butter and sugar.",
  "Cheese goes on top.",
  "Chopped onions go in now.",
  "The onions go in now.",
  "Half the cheese goes on top.",
  "Salt to taste.",
  "Dijon mustard is next.",
  "Honey is optional.",
  "**Butter** it.",
  "Bake for 5 minutes.",
]

test "a sentence is the same after any temperature as after one in F" (draws: [u8; 3]) {
  temperature = each(
    "180C",
    "180 C",
    "180c",
    "180°C",
    "180 °c",
    "180˚C",
    "4°C",
    "180 degrees C",
    "180 deg C",
    "160-180C",
    "350F/180C",
    "180 deg",
    "room temp",
    "Max",
  )

  // Sentences in brackets are one step.
  layout = pick("#. @|#.\n@|#.@|(#. @)", draws[0])
  next = pick_from(sentence_openings, draws[1])
  list = "100 g butter; 90 g sugar; 1 cup cream; 2 cups flour; 50 g cheese; 2 onions; oil; salt"
    + "; 1 tsp Dijon mustard"
  [drawn, fahrenheit] = [temperature, "350F"].map(heat => {
    method = layout.replace("#", "Bring it to {heat}").replace("@", next) + " Beat the butter."
    card(recipe_from(list, method, pick("1|2", draws[2]))).replace(heat, "#")
  }) else panic("there are two")

  expect drawn == fahrenheit
}

test "a sentence is the same after \"deg. C.\" as after \"deg. F.\"" {
  next = sentence_openings[each(0..sentence_openings.size)]
  [celsius, fahrenheit] = ["C", "F"].map(scale => {
    card(recipe_from("9 g butter; 9 g cheese", "Heat to 180 deg. {scale}. {next}"))
      .replace(" {scale}.", " #.")
  }) else panic("there are two")

  expect celsius == fahrenheit
}
