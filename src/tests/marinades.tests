// Adding what has been marinated.
import server/scenarios
import ../main { expect_output }
import ./drawn { marinating }
import ./helpers { amounts, expect_apart, pick }

test "a marinade excuses only what was used by then" {
  for method in [
    "Marinate it. Add the sugar. Add the sugar.",
    "Add the sugar. Stir. Add the sugar and marinate.",
    "Add the sugar. Go on without marinating. Add the sugar.",
    "Add the sugar. Stir the marinade. Add the sugar.",
  ] {
    expect amounts("9 g sugar", method).ends_with("|  [used_twice]")
  }
}

test "what wasn't in the marinade is still there to add" {
  expect amounts("4 tbsp oil", "Add 1 tbsp oil. Marinate. Add 1 tbsp oil. Add the remaining oil.")
    == "1 tbsp oil |  | 1 tbsp oil | 2 tbsp oil"
  expect amounts("salt", "Add salt. Marinate. Season with salt.") == "salt |  | salt"
}

test "the next adding after a marinade adds nothing, and isn't flagged" (draws: [u8; 3]) {
  list = "400 g chicken; 2 tbsp soy sauce; 1 tbsp oil"
  method = marinating([draws[0], draws[1]])
  add = pick(
    "Add the chicken and fry.|Stir in the chicken and soy sauce.|Top with the chicken."
      + "|Add half the chicken.|Add 200 g chicken.|Fry half the chicken, then the rest."
      + "|Add half the chicken, then the remaining chicken.",
    draws[2],
  )
  expect_apart(list, method, method.size, add, "")
}

test "the second adding after a marinade is flagged" (draws: [u8; 2]) {
  method = marinating(draws) + ["Add the chicken."]
  list = "400 g chicken; 2 tbsp soy sauce; 1 tbsp oil"
  expect_apart(list, method, method.size, "Add the chicken.", "[used_twice]")
}

test "marinated chicken isn't used twice, but sugar still is" with scenarios {
  paste = """
    Stir-fry
    Ingredients
    400 g chicken
    2 tbsp soy sauce
    1 tbsp oil
    1 tsp sugar
    Method
    Mix the chicken with the soy sauce. Marinate for 30 minutes. Heat the oil. Add the chicken and fry. Add the sugar. Add the sugar.
    """
  output = """
    Stir-fry

    1. Mix the chicken (400 g) with the soy sauce (2 tbsp).
       + 400 g chicken
       + 2 tbsp soy sauce
    2. Marinate for 30 minutes.
       timer 30:00
    3. Heat the oil (1 tbsp).
       + 1 tbsp oil
    4. Add the chicken and fry.
    5. Add the sugar (1 tsp).
       + 1 tsp sugar
    6. Add the sugar.

    Check:
    - Step 6: "the sugar" is added again, but the last of it went into step 5.

    """
  expect_output("--format text", paste, output)
}
