// Words for how fast to add something, such as "a little at a time".
import server/scenarios
import ../main { expect_output }
import ./drawn { helping }
import ./helpers { outcomes, pick, recipe_from }

test "saying how fast to add something changes nothing" (draws: [u8; 3]) {
  list = "600 ml milk; 50 g sugar; 2 eggs"
  add = pick("Whisk in the milk|Add the milk and eggs|Add the milk, eggs and sugar", draws[0])
  pace = pick(", | | (", draws[1]) + "{helping(draws[2])} at a time"
  sentence = add + pace + if pace.contains("(") { ")." } else { "." }
  expect (sentence, outcomes(recipe_from(list, sentence)))
    == (sentence, outcomes(recipe_from(list, "{add}.")))
}

test "saying how fast to add a portion doesn't repeat it" {
  add = each("Add half the milk", "Whisk in 300 ml milk")
  pace = each("a little", "a spoonful", "a ladleful", "a few tablespoons")
  recipe = recipe_from("600 ml milk", "{add}, {pace} at a time. Add the rest.")
  expect outcomes(recipe) == ["300 ml milk", "300 ml milk"]
}

test "a little at a time is no ingredient" with scenarios {
  paste = """
    Custard
    Ingredients
    600 ml milk
    50 g sugar
    Method
    Whisk in the milk, a little at a time. Add the sugar, a spoonful at a time. Add a little honey.
    """
  output = """
    Custard

    1. Whisk in the milk (600 ml), a little at a time.
       + 600 ml milk
    2. Add the sugar (50 g), a spoonful at a time.
       + 50 g sugar
    3. Add a little honey.

    Check:
    - Step 3: "a little honey" isn't in the ingredient list.

    """
  expect_output("--format text", paste, output)
}
