// Greasing a tin, which never takes what another step needs.
import server/scenarios
import ../main { expect_output }
import ./helpers { amounts, expect_apart, pick, sentences_of }

test "greasing doesn't take all of the butter, unless nothing else does" {
  grease = each("Grease a tin with butter.", "Butter a tin.")
  expect amounts("9 g butter", "{grease} Melt the butter.") == " | 9 g butter [unclear]"
  expect amounts("9 g butter, plus extra", "{grease} Melt the butter.") == "butter | 9 g butter"
  expect amounts("9 g butter, plus extra", "Melt the butter. {grease}") == "9 g butter | butter"
  expect amounts("9 g butter", grease) == "9 g butter"
}

test "every wording for greasing leaves the listed amount for later" {
  grease = each(
    "Heat the oven, then butter and line two tins.",
    "Lightly butter baking dish.",
    "Now butter an ovenproof dish that holds 2 l.",
    "Brush a dish large enough for it with butter.",
    "Grease and line a tin with butter and paper.",
    "Line a tin with paper and brush with butter.",
    "Brush a grill pan all over with butter.",
    "Oil a tin and dust it with butter.",
  )
  expect amounts("9 g butter; oil, for the tin", "{grease} Mix the wet ingredients.")
    .contains("| 9 g butter [unclear]")
  expect amounts(
    "9 g flour",
    "Grease a tin. Flour a tray. Dust with flour. Mix the dry ingredients.",
  ) == " |  |  | 9 g flour [unclear] [unclear]"
  expect amounts("8 g butter", "Melt 2 g butter. Grease it with some butter. Add the rest.")
    == "2 g butter |  | 6 g butter [unclear]"
}

test "greasing between two portions is flagged, unless it's with the first" {
  grease = each("Grease a tin with butter.", "Butter a tin.")
  expect amounts("8 g butter", "Add half the butter. {grease} Add the rest of the butter.")
    == "4 g butter |  | 4 g butter [unclear]"
  expect amounts(
    "8 g butter",
    "Melt 2 g butter. Brush a tin with the butter. Add the remaining butter.",
  ) == "2 g butter |  | 6 g butter"
  expect amounts(
    "8 g butter",
    "Add the butter, reserving 2 g. {grease} Remove half the butter. Add the reserved butter.",
  ) == "6 g butter |  |  | 2 g butter [unclear]"
}

test "greasing takes all of the oil if a later group wouldn't" {
  expect amounts("9 g oil, for the tin; 1 egg", "Oil a tin. Mix everything.") == "9 g oil | 1 egg"
  expect amounts("9 g oil; 1 egg", "Oil a pan. Fry the egg. Stir everything.")
    == "9 g oil | 1 egg | "
  expect amounts("9 g oil; 1 egg", "Oil a pan. Mix everything except the oil.") == "9 g oil | 1 egg"
}

test "greasing with a part of what's listed takes that part" {
  part = each("some of the butter", "a little of the butter")
  expect amounts("8 g butter", "Grease a tin with {part}. Melt the remaining butter.")
    == " |  [unclear] [unclear]"
  expect amounts("8 g butter", "Melt the butter. Brush a tin with half the butter. Add the rest.")
    == " | 4 g butter | 4 g butter"
}

test "what only sounds like greasing is an ordinary use" {
  food = each(
    "the rolls",
    "the rolls on the tray",
    "the tray of rolls",
    "the pan-fried rolls",
    "the tray bake",
  )
  expect amounts("9 g oil", "Brush {food} with oil. Let the oil soak in.") == "9 g oil | "
  expect amounts("9 g oil", "Put them on a tray lined with foil and brush with oil. Cool the oil.")
    == "9 g oil | "
  expect amounts("9 g butter; 1 egg", "Butter the toast. Add the remaining ingredients.")
    == "9 g butter | 1 egg"

  expect amounts("9 g salt; 1 egg", "Salt the pot. Add the remaining ingredients.")
    == "9 g salt | 1 egg"

  after = each("and line a tin", "in a pan", "two minutes, shaking the pan")
  expect amounts("9 g butter; 1 egg", "Beat the egg and butter {after}. Cool the butter.")
    == "1 egg, 9 g butter | "
}

fn greasing(fat: Str, draws: [u8; 4]) -> Text {
  opening = pick(
    "|Preheat the oven, and |Generously |Meanwhile |Heat the oven, then lightly |Remember to ",
    draws[0],
  )
  tin = pick(
    "a tin|an 8-inch pan|your tin|two 20cm tins|an oven tray|the dish|2 baking sheets"
      + "|a deep, round cake tin|a 9 x 13 inch (3 litre) baking dish|a Swiss roll tin"
      + "|the base and sides of a loaf pan|each ramekin|an 8-in pan",
    draws[1],
  )
  smear = pick("|a little |some |a bit of |a little melted ", draws[2]) + fat
  opening + pick(
    "{fat} {tin}.|grease {tin} with {smear}.|brush {tin} with {smear}."
      + "|brush {tin} lightly with {smear}.|take {tin} and brush it with {smear}."
      + "|rub {smear} over {tin}.|use {smear} to grease {tin}.",
    draws[3],
  )
}

test "greasing takes nothing that another step needs" (
  draws: [u8; 4],
  kinds: [u8; 2],
  has_extra: Bool,
) {
  fat = pick("butter|oil|flour", kinds[0])
  method = sentences_of(
    pick(
      "Stir the {fat} into the egg."
        + "|Add half the {fat}.;Add the egg and the rest of the {fat}."
        + "|Add 30 g {fat}.;Add the remaining ingredients."
        + "|Mix all the ingredients."
        + "|Mix everything."
        + "|Mix the dry ingredients.;Add the wet ingredients."
        + "|Fry the egg.;Dust it with {fat}.",
      kinds[1],
    )
  )

  expect_apart(
    "100 g {fat}{if has_extra { ", plus extra" } else { "" }}; 1 egg; 1 tsp salt",
    method,
    0,
    greasing(fat, draws),
    if has_extra { fat } else { "[unclear]" },
  )
}

test "buttering a pan leaves the butter for the loaf" with scenarios {
  paste = """
    Loaf
    Ingredients
    100 g butter
    200 g flour
    Method
    Preheat the oven, and butter an 8-inch pan. Stir the butter into the flour.
    """
  output = """
    Loaf

    1. Preheat the oven, and butter an 8-inch pan.
    2. Stir the butter (100 g) into the flour (200 g).
       + 100 g butter
       + 200 g flour

    Check:
    - Step 1: "butter" doesn't say how much, and the listed amount is kept for other steps.

    """
  expect_output("--format text", paste, output)
}

test "buttering two tins uses the extra" with scenarios {
  paste = """
    Sponge
    Ingredients
    100 g butter, plus extra for greasing
    200 g flour
    Method
    Generously butter two 20cm tins. Rub the butter into the flour.
    """
  output = """
    Sponge

    1. Generously butter two 20cm tins.
       + butter
    2. Rub the butter (100 g) into the flour (200 g).
       + 100 g butter
       + 200 g flour

    """
  expect_output("--format text", paste, output)
}

test "brushing a tray or greasing with a little takes nothing that's needed later" with scenarios {
  paste = """
    Rolls
    Ingredients
    500 g flour
    2 tbsp oil
    50 g butter
    Method
    Brush a tray with oil. Grease a tin with a little butter. Mix the flour, oil and butter.
    """
  output = """
    Rolls

    1. Brush a tray with oil.
    2. Grease a tin with a little butter.
    3. Mix the flour (500 g), oil (2 tbsp) and butter (50 g).
       + 500 g flour
       + 2 tbsp oil
       + 50 g butter

    Check:
    - Step 1: "oil" doesn't say how much, and the listed amount is kept for other steps.
    - Step 2: "a little butter" doesn't say how much, and the listed amount is kept for other steps.

    """
  expect_output("--format text", paste, output)
}
