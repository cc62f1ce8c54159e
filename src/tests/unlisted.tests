// What is flagged as never listed, and what needs no listing.
import server/scenarios
import ../convert { convert }
import ../main { expect_output }
import ./drawn { helping }
import ./helpers { amounts, expect_apart, guided, outcomes, pick, recipe_from, sentences_of, words }

test "what's never used or never listed is flagged once" {
  expect guided("2 eggs; 50 g ham", "Fry the eggs in butter. Spoon the butter over them.")
    == "Fry the eggs (2) in butter. Spoon the butter over them. [never_listed: butter] [never_used: ham]"
}

test "a food that the vocabulary lacks is flagged as never listed" {
  expect guided("1 egg", "Add the egg and the kimchi. Use 2 tbsp gochujang. Stir in sumac.")
    .ends_with(" [never_listed: the kimchi] [never_listed: 2 tbsp gochujang] [never_listed: sumac]")

  no_food = each(
    "Add gradually.",
    "Use a 2 litre glass dish.",
    "Bake at 200C conventional.",
    "Add the mixture and coat.",
  )
  expect amounts("1 egg", "Add the lovely egg, stirring. {no_food}") == "1 egg | "
}

test "words for an amount aren't a food, but what they measure is" {
  pace = each(", little by little", ", bit by bit", ", spoonful by spoonful", ". Add just a little")
  expect guided("1 l milk", "Add the milk{pace}.") == "Add the milk (1 l){pace}."

  food = each(
    "a little kimchi",
    "one marshmallow",
    "little gem",
    "the toffee bits",
    "a little bit of kimchi",
  )
  expect guided("1 egg", "Add the egg. Add {food} at a time.").ends_with(". [never_listed: {food}]")
}

test "an amount is flagged as never listed just when it's of a food" (draw: u8) {
  for (food, is_flagged) in [("", false), (" of honey", true), (" of kimchi", true)] {
    sentence = "Add {helping(draw)}{food} at a time."
    flags = recipe_from("1 egg", "Fry the egg. {sentence}").flags
    expect (sentence, flags.any(flag => flag.kind is :never_listed)) == (sentence, is_flagged)
  }
}

test "the dish itself isn't a missing ingredient" {
  expect convert(words, "Banana bread\n1 banana\nMash the banana. Bake the bread.")[0].flags
    .is_empty()
}

test "cooking water adds nothing, and changes no other step" (draws: [u8; 5], has_water: Bool) {
  water = pick("|pasta |potato |farro |starchy |hot |starchy hot |pasta's ", draws[0])
    + pick("cooking water|cooking water|cooking liquid", draws[1])
  portion = pick(
    "the|100 ml of the|100 ml|a splash of|half the|the reserved|the remaining|a little|a mug of",
    draws[2],
  )
  sentence = pick(
    "Add {portion} {water}.|Reserve {portion} {water}.|Drain, saving {portion} {water}."
      + "|Loosen with {portion} {water}.",
    draws[3],
  )
  method = sentences_of(
    pick(
      "Boil the pasta and potatoes in the water.;Add the milk."
        + "|Boil half the pasta.;Add the remaining ingredients.",
      draws[4],
    )
  )

  list = "300 g pasta; 2 potatoes; 1 cup milk{if has_water { "; 2 l water" } else { "" }}"
  expect_apart(list, method, 1, sentence, "")
}

test "cooking water is never what a later \"the rest\" is the rest of" {
  water = each("pasta water", "cooking water", "pasta cooking water")
  method = sentences_of("Add half the milk.;Add the rest.")
  expect_apart("2 cups milk", method, 1, "Add half the {water}.", "")
  recipe = recipe_from("2 cups milk", "Add half the milk and {water}. Add the rest.")
  expect outcomes(recipe) == ["1 cup milk", "1 cup milk"]
}

test "cooking water isn't the listed water" with scenarios {
  paste = """
    Pasta
    Ingredients
    300 g pasta
    2 l water
    Method
    Boil the pasta in the water. Reserve 100 ml of the cooking water. Add a splash of pasta cooking water.
    """
  output = """
    Pasta

    1. Boil the pasta (300 g) in the water (2 l).
       + 300 g pasta
       + 2 l water
    2. Reserve 100 ml of the cooking water.
    3. Add a splash of pasta cooking water.

    """
  expect_output("--format text", paste, output)
}

test "cooking water needs no listing, but hot water does" with scenarios {
  paste = """
    Noodles
    Ingredients
    200 g noodles
    Method
    Cook the noodles. Add a splash of the cooking water. Add 300 ml hot water.
    """
  output = """
    Noodles

    1. Cook the noodles (200 g).
       + 200 g noodles
    2. Add a splash of the cooking water.
    3. Add 300 ml hot water.

    Check:
    - Step 3: "300 ml hot water" isn't in the ingredient list.

    """
  expect_output("--format text", paste, output)
}
