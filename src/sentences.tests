import ./ingredient { parse_line }
import ./tests/helpers { words }

// `list` has a comma between ingredients.
fn split(paragraph: Str, list: Str = "salt") -> Text {
  split_sentences(words, Catalog.new(words, none, parse_line(words, list)), paragraph).join("|")
}

test "a step for each sentence" {
  expect split("Fry it. stir!  Is it done? Serve") == "Fry it.|stir!|Is it done?|Serve"
  expect split("boil for 9 min. drain") == "boil for 9 min.|drain"
  expect split("Save 2 g. Butter a tin.") == "Save 2 g.|Butter a tin."
  expect split("Mix. **12.** Bake.") == "Mix.|Bake."
  expect split("Mix. 2. Bake.Cool...  Eat.") == "Mix.|Bake.|Cool...|Eat."
  expect split("Cook until \"set.\" Rest for 5 min. Serve.")
    == "Cook until \"set.\"|Rest for 5 min.|Serve."
}

test "not every full stop ends a sentence" {
  sentence = each(
    "Add 1.5 tbsp. oil and 2 tbsp. Parmesan.",
    "Wait approx. 5 min. or so, e.g. while you wash up.",
    "Fry it (really. Don't boil it) well.",
  )

  expect split(sentence) == sentence
}

test "a sentence in brackets is a step, and an unclosed bracket joins none" {
  expect split("Fry. (Stand back.) Serve.") == "Fry.|(Stand back.)|Serve."
  expect split("Fry (gently. Serve.") == "Fry (gently.|Serve."
}

test "a number that ends a sentence isn't taken for the next one's" {
  expect split("Heat it to gas no. 4. Bake.") == "Heat it to gas no. 4.|Bake."
  expect split("How hot? 180. Bake.") == "How hot?|180.|Bake."
}

const listed = "1 tbsp oil, 1 tsp Dijon mustard, 9 g butter, 9 g flour, 9 g cream, 2 pork chops"

// `expected` has a bar where a sentence ends.
fn expect_split(expected: Str) { expect split(expected.replace("|", " "), listed) == expected }

test "a unit's stop doesn't end a sentence before a listed name" {
  expect_split(
    each(
      "Add 1 Tbsp. Dijon mustard.",
      "Add 1 Tbsp. DIJON and stir.",
      "add 1 dl. cream.",
      "Add 2 Fl. Oz. Oil to the pan.",
      "Add 1 c. Flour a spoonful at a time.",
      "Add 1 c. Cream the last 5 minutes.",
      "Add 2 tbsp. butter and flour a tin.",
      "Add 1 lb. Chops.",
    )
  )
}

test "a unit's stop ends a sentence before a listed name that's a verb" {
  expect_split(
    each(
      "Heat 2 tbsp.|Oil the tin.",
      "heat 2 tbsp.|oil the tin.",
      "save 20 g.|butter a tin.",
      "Save 20 g.|Butter two tins.",
      "Save 20 g.|Butter and line a tin.",
      "Save 20 g.|Flour your hands.",
      "Save 20 g.|Cream butter and sugar.",
      "Save 20 g.|Chop finely.",
    )
  )
}

test "a new sentence can begin after a unit, a time or a temperature" {
  expect_split(
    each(
      "Add 1 Tbsp.|Sriracha is good too.",
      "Save 2 cups.|Dijon mustard goes in last.",
      "Simmer for 5 min.|Dijon mustard goes in last.",
      "Heat to 180 C.|Dijon mustard goes in last.",
      "Heat to 180°C.|Dijon mustard goes in last.",
      "Roll it to 1 cm.|cut it up.",
      "roll it to 1 cm.|in a bowl, mix.",
      "Roll it to 1 cm.|10 minutes later, bake.",
      "Roll it to 1 cm.|(Go gently.)",
      "Roll it to 1 cm.|Honey is optional.",
    )
  )
}

test "a temperature's stop ends no sentence before a lower-case word, a number or a bracket" {
  temperature = each("180C", "180°C", "180 deg", "room temp", "max")
  next = each("for 20 minutes", "butter the tin", "20 minutes", "(Gas 4)")
  expect_split("Keep it at {temperature}. {next}.")
}
