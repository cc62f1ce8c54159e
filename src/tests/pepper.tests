// Telling the vegetable from the seasoning.
import server/scenarios
import ../main { expect_output }
import ./drawn { run_of }
import ./helpers { amounts, pick, recipe_from }

// Returns the peppers that a sentence adds, and the vegetable's name, and then the seasoning's.
fn peppers_added(sentence: Text, draws: [u8; 2]) -> (List<Text>, Text, Text) {
  vegetable = pick("red pepper|pepper|large green pepper|bell pepper", draws[0])
  seasoning = pick("pepper|black pepper|freshly ground pepper", draws[1])
  recipe = recipe_from("1 {vegetable}; 1 onion; 1 tsp cumin; salt and {seasoning}", sentence)
  added = recipe.steps[0].ingredients.map(added => added.display)
  (added.filter(display => display.contains("pepper")), "1 {vegetable}", seasoning)
}

test "the pepper is the vegetable, anywhere in a run" (order: [u8; 6], draws: [u8; 4]) {
  run = run_of(["pepper", "onion", pick("sauce|tomato sauce|pancetta|ham|cumin", draws[0])], order)
  sentence = pick(
    "Slice the pepper.|Add the {run}.|Fry the {run}, then season with cumin.|Top with the {run}."
      + "|Add the remaining {run}.|Add the salt, cumin and the pepper.|Season the {run} with salt.",
    draws[1],
  )

  (added, vegetable, _) = peppers_added(sentence, [draws[2], draws[3]])
  expect (sentence, added) == (sentence, [vegetable])
}

test "pepper is the seasoning beside salt, or after \"season with\"" (
  order: [u8; 6],
  draws: [u8; 4],
) {
  pair = pick("salt and pepper|pepper and salt|salt, the pepper|pepper, the salt", draws[0])
  sentence = pick(
    "Add the {pair}.|Add {pair}.|Add the {run_of([pair, "onion", "cumin"], order)}."
      + "|Season with the pepper.|Season the onion well with pepper."
      + "|Season with the {run_of(["pepper", "cumin", "sauce"], order)}.",
    draws[1],
  )

  (added, _, seasoning) = peppers_added(sentence, [draws[2], draws[3]])
  expect (sentence, added) == (sentence, [seasoning])
}

test "pepper with no \"the\" of its own, or with a description, is the seasoning" {
  other = each(
    "Add pepper.",
    "Add an onion and pepper.",
    "Add the onion and a pinch of pepper.",
    "Add the onion and ground pepper.",
    "Add the cracked pepper.",
    "Add the onion and pepper the sauce.",
  )
  expect amounts("1 red pepper; 1 onion; pepper", other)
    .replace("1 onion, ", "")
    .starts_with("pepper [never_used]")
}

test "the rule for pepper needs one that's counted, and one with no amount" {
  expect amounts("1 red pepper; 1 tsp pepper", "Slice the pepper.") == "1 tsp pepper [never_used]"
  expect amounts("1 red pepper; 1 green pepper; pepper", "Slice the pepper.")
    == "pepper [never_used] [never_used]"
  expect amounts(
    "2 red peppers; salt and pepper",
    "Slice the pepper. Add half the sliced pepper and salt the pot. Add the remaining pepper.",
  ) == " | 1 red pepper, salt | 1 red pepper [never_used]"
}

test "the pepper beside the onion is the red one" with scenarios {
  paste = """
    Hash
    Ingredients
    1 red pepper
    1 onion
    1 tbsp oil
    salt and pepper
    Method
    Heat the oil. Add the onion and pepper. Add the salt and pepper.
    """
  output = """
    Hash

    1. Heat the oil (1 tbsp).
       + 1 tbsp oil
    2. Add the onion (1) and pepper (1).
       + 1 onion
       + 1 red pepper
    3. Add the salt and pepper.
       + salt
       + pepper

    """
  expect_output("--format text", paste, output)
}
