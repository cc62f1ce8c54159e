// Taking out, setting aside or resting what has been cooked, and putting it back.
import server/scenarios
import ../main { expect_output }
import ./drawn { cooking }
import ./helpers {
  amounts, expect_apart, guided, outcomes, pick, recipe_from, sentences_of, shown, words_with,
}

test "what's unused stays apart from what's been taken out" {
  start = "Fry 3 onions. Remove 1 onion."
  expect amounts("4 onions", "{start} Add the remaining onion.") == "3 onions |  | 1 onion"
  again = each("Add the reserved onion.", "Remove the other onions.", "Take out the rest.")
  expect amounts("4 onions", "{start} {again}") == "3 onions |  |  [left_over]"
  expect amounts("9 g ham", "Fry the ham, reserving 2 g. Remove the ham. Add the reserved ham.")
    == "7 g ham |  | 2 g ham"
}

test "every wording for taking out adds nothing" {
  out = each(
    "Take half the onions and ham out.",
    "Take half the onions from the pan.",
    "Lift some of them out.",
    "Remove a third of the onions, then another third.",
  )
  expect amounts(
    "2 onions; 9 g ham",
    "Fry the onions and ham. {out} Add the other half of the onions.",
  ) == "2 onions, 9 g ham |  | "
  expect amounts(
    "2 onions; 8 g ham",
    "Fry 1 onion. Fry the ham. Remove half the ham. Add the rest.",
  ) == "1 onion | 8 g ham |  |  [left_over]"
}

test "what goes back may have something new beside it" {
  list = "9 g beef; 2 cups stock; 2 leeks"
  start = "Fry the beef and leeks in 1 cup stock. Remove the beef and leeks."
  expect amounts(list, "{start} Return the beef, 1 leek and 1 cup stock.")
    == "9 g beef, 2 leeks, 1 cup stock |  | 1 cup stock"
}

test "what no step has used is counted when it's fetched" {
  expect amounts("4 eggs", "Take out 2 eggs. Add the remaining eggs.") == "2 eggs | 2 eggs"
  fetch = each("Take 2 eggs out of the fridge.", "Take out the other eggs.")
  expect amounts("4 eggs", "Beat 2 eggs. {fetch}") == "2 eggs | 2 eggs"
}

test "the rest is still used twice if none of it is out of the pan" {
  between = each("Remove from the heat.", "Remove the ham.", "Remove 1 egg, then return the egg.")
  expect amounts("2 eggs; 9 g ham", "Fry the eggs and ham. {between} Add the remaining eggs.")
    == "2 eggs, 9 g ham |  |  [used_twice]"
}

fn taking_out(draws: [u8; 3]) -> Text {
  portion = pick(
    "half the onions|1 onion|2 of the onions|some of the onions|a third of the onions|an onion"
      + "|half the vegetables|the onions|half",
    draws[0],
  )
  pick(
    "Remove {portion}|Take out {portion}|Lift out {portion}|Take {portion} out of the pan"
      + "|Lift {portion} out|Remove and reserve {portion}|Scoop out {portion}",
    draws[1],
  ) + pick(".| and set aside.|, using a slotted spoon.", draws[2])
}

// Each uses all of four onions.
const ways_to_use_onions = "Fry the onions in the oil.|Add the oil and onions.|Chop the onions."
  + "|Fry the vegetables.|Mix everything.|Fry 2 onions.;Add the remaining onions."

test "taking something out changes no other step" (draws: [u8; 3], kinds: [u8; 2]) {
  before =
    sentences_of(pick("{ways_to_use_onions}|Fry 3 onions.|Fry half the vegetables.", kinds[0]))
  after =
    sentences_of(pick("Add the rice.|Add the remaining ingredients.|Stir the onions.", kinds[1]))
  list = "4 onions; 1 tbsp oil; 200 g rice"
  expect_apart(list, before + after, before.size, taking_out(draws), "")
}

test "putting back what was taken out changes no other step" (draws: [u8; 3], kinds: [u8; 2]) {
  method = sentences_of(pick(ways_to_use_onions, kinds[0])) + [taking_out(draws), "Add the rice."]
  back = pick(
    "Add the reserved onions.|Add the remaining onions.|Stir in the rest of the onions."
      + "|Add half the reserved onions.|Return half the onions to the pan.|Put 1 onion back."
      + "|Add the reserved vegetables.",
    kinds[1],
  )

  expect_apart("4 onions; 1 tbsp oil; 200 g rice", method, method.size, back, "")
}

test "what's been taken out goes back once" {
  out = each("Remove the onions.", "Set aside half the onions.")
  back = each("Add the reserved onions.", "Add the remaining onions.", "Add the fried onions.")
  method: List<Text> = ["Fry the onions.", out, back]
  expect outcomes(recipe_from("4 onions", (method + [back]).join(" ")))
    == ["4 onions", "", "", "[used_twice]"]
  expect_apart("4 onions", method, 3, "Add the onions.", "[used_twice]")
}

test "onions that are taken out and put back are counted once" with scenarios {
  paste = """
    Pilaf
    Ingredients
    2 onions
    1 tbsp oil
    200 g rice
    Method
    Fry the onions in the oil. Remove half the onions and set aside. Add the rice. Add the reserved onions.
    """
  output = """
    Pilaf

    1. Fry the onions (2) in the oil (1 tbsp).
       + 2 onions
       + 1 tbsp oil
    2. Remove half the onions and set aside.
    3. Add the rice (200 g).
       + 200 g rice
    4. Add the reserved onions.

    """
  expect_output("--format text", paste, output)
}

test "every wording for cooking lets some be set aside afterwards" {
  list = "4 onions; 8 g cheese"
  cook = each(
    "Slice the onions. Fry until golden.",
    "Boil for a minute. Slice the onions. Fry them.",
    "Slice the onions and cook 5 minutes.",
    "Put the onions in a pot and bring to the boil.",
    "Let the onions brown.",
    "Fry 1 onion. Add the remaining vegetables.",
  )
  expect amounts(list, "{cook} Set aside half the onions. Add the remaining onions and cheese.")
    .ends_with("|  | 8 g cheese")
  expect amounts(list, "Fry the onions, set aside half, and add the cheese.")
    == "4 onions, 8 g cheese"
  expect amounts(list, "Mix the onions and cheese. Save half the onions. Add the onions.")
    == "4 onions, 8 g cheese |  | "
  expect amounts(list, "Fry the onions and cheese. Reserve 1/3 of the onions, then another third.")
    == "4 onions, 8 g cheese | "
  expect amounts("spinach", "Steam the spinach. Set aside half the spinach.") == "spinach | "
}

test "each name that's set aside goes by its own past" {
  list = "4 onions; 8 g cheese"
  expect amounts(
    list,
    "Grate the cheese and fry the onions. Set aside half the onions and cheese. Add remaining cheese.",
  ) == "4 onions | 4 g cheese | 4 g cheese"
  expect amounts(
    list,
    "Grate the cheese. Add everything except the cheese. Set aside half the cheese. Add the rest.",
  ) == " | 4 onions | 4 g cheese | 4 g cheese"
}

test "the words for cooking can be edited" {
  method = "Braise the leeks. Set aside half the leeks. Top with the reserved leeks."
  expect guided("2 leeks", method).starts_with("Braise the leeks. Set aside half the leeks (1).")

  vocabulary = words_with("[words]\ncook = braise")
  expect shown(recipe_from("2 leeks", method, vocabulary: vocabulary))
    == "Braise the leeks (2). Set aside half the leeks. Top with the reserved leeks."
}

fn setting_aside(portion: Str, draw: u8) -> Text {
  pick(
    "Set aside {portion}.|Set {portion} aside.|Reserve {portion} for the top.|Save {portion}."
      + "|Transfer {portion} to a plate.",
    draw,
  )
}

test "setting aside what's been cooked changes no other step" (ways: [u8; 2], draws: [u8; 3]) {
  portion = pick(
    "half the onions|1 onion|2 of the onions|some of the onions|2 tbsp of the onions|an onion"
      + "|half the vegetables|half|half of them|some|a third of the onions",
    draws[0],
  )
  before = cooking(ways)
  after = pick("Add the rice.|Add the remaining ingredients.|Stir the onions.", draws[1])
  list = "4 onions; 1 tbsp oil; 200 g rice"
  aside = setting_aside(portion, draws[2])
  expect_apart(list, before + [after], before.size, aside, "")

  method = before + [aside, "Add the rice."]
  for back in ["Top with the reserved onions.", "Add the remaining onions."] {
    expect_apart(list, method, method.size, back, "")
  }
}

test "setting aside what hasn't been cooked shares it out" (draws: [u8; 2]) {
  before = sentences_of(
    pick(
      "Chop the onions.|Chop the onions and cook the rice.|Cook the rice and shred the onions."
        + "|Chop the onions while the rice cooks.|Toast the onions until golden brown."
        + "|Boil the rice.;Chop the onions.;Simmer for 5 minutes.|Fry half the onions."
        + "|Chop the onions, then add the rice and fry.",
      draws[0],
    )
  )
  method = before + [setting_aside("half the onions", draws[1])]
  expect (method, outcomes(recipe_from("4 onions; 200 g rice", method.join(" ")))[before.size])
    == (method, "2 onions")
}

test "setting aside fried onions takes them out" with scenarios {
  paste = """
    Soup
    Ingredients
    2 onions
    1 tbsp oil
    200 g lentils
    Method
    Fry the onions in the oil. Set aside half the onions. Add the lentils. Top with the reserved onions.
    """
  output = """
    Soup

    1. Fry the onions (2) in the oil (1 tbsp).
       + 2 onions
       + 1 tbsp oil
    2. Set aside half the onions.
    3. Add the lentils (200 g).
       + 200 g lentils
    4. Top with the reserved onions.

    """
  expect_output("--format text", paste, output)
}

test "what was added is taken out, and what was grated is shared out" with scenarios {
  paste = """
    Toast
    Ingredients
    400 g mushrooms
    100 g cheddar
    Method
    Grate the cheddar. Set aside half the cheddar. Add the mushrooms and fry. Transfer half the mushrooms to a plate. Stir in the remaining cheddar. Top with the remaining mushrooms.
    """
  output = """
    Toast

    1. Grate the cheddar.
    2. Set aside half the cheddar (50 g).
       + 50 g cheddar
    3. Add the mushrooms (400 g) and fry.
       + 400 g mushrooms
    4. Transfer half the mushrooms to a plate.
    5. Stir in the remaining cheddar (50 g).
       + 50 g cheddar
    6. Top with the remaining mushrooms.

    """
  expect_output("--format text", paste, output)
}

const ways_to_cook_steaks = "Fry the steaks.|Fry 2 steaks.|Fry half the steaks in the butter."
  + "|Fry 2 steaks.;Fry the remaining steaks.|Add everything."

// # is the verb.
const places_for_verb = "# |Now # |Remove and # |Turn off the heat, then # |Be sure to # "
  + "|Stir, # |Whisk briefly and # "

test "resting what's been cooked adds nothing, and changes no other step" (draws: [u8; 4]) {
  method = sentences_of(pick(ways_to_cook_steaks, draws[0]))
  steaks = pick(
    "the steaks|steaks|the cooked steaks|your steaks|both steaks|each steak|the meat|the 2 steaks"
      + "|2 steaks|one steak|half the steaks|the first steak|some of the steaks",
    draws[2],
  )
  sentence = "{pick(places_for_verb, draws[1]).replace("#", "rest")}{steaks} for 5 minutes."
  after = pick("Serve.|Add the remaining butter.|Add the remaining ingredients.", draws[3])
  expect_apart("4 steaks; 50 g butter", method + [after], method.size, sentence, "")
}

test "\"rest the\" is read as \"leave the\" is" (draws: [u8; 4]) {
  before = pick("{ways_to_cook_steaks}|Wait.|Melt half the butter.", draws[0])
  object =
    pick("the steaks|the steaks and butter|the dough|the dough and butter|the meat", draws[2])
  after = pick("Add the rest.|Add the steaks.|Fry the remaining steaks.", draws[3])
  [rested, left] = ["rest", "leave"].map(verb => {
    sentence = "{pick(places_for_verb, draws[1]).replace("#", verb)}{object}."
    outcomes(
      recipe_from("4 steaks; 50 g butter", (sentences_of(before) + [sentence, after]).join(" "))
    )
  }) else panic("there are two")

  expect rested == left
}

test "\"rest\" is what's left wherever it isn't a verb" {
  sentence = each(
    "Add rest of butter.",
    "Rest of the butter goes in now.",
    "Stir, then rest of butter.",
    "Add the rest.",
    "Add the rest the butter.",
    "Add rest butter.",
  )
  expect outcomes(recipe_from("50 g butter", "Melt 20 g butter. {sentence}"))[1] == "30 g butter"
}

test "resting the steaks isn't the rest of them" with scenarios {
  paste = """
    Steaks in two goes

    Ingredients
    4 steaks
    50 g butter

    Method
    Fry 2 steaks in half the butter. Rest the steaks for 5 minutes. Fry the remaining steaks in rest of butter. Remove and rest the steaks.
    """
  output = """
    Steaks in two goes

    1. Fry 2 steaks in half the butter (25 g).
       + 2 steaks
       + 25 g butter
    2. Rest the steaks for 5 minutes.
       timer 5:00
    3. Fry the remaining steaks (2) in rest of butter (25 g).
       + 2 steaks
       + 25 g butter
    4. Remove and rest the steaks.

    """
  expect_output("--format text", paste, output)
}
