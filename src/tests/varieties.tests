// More exact names, such as "icing sugar" for the listed sugar.
import server/scenarios
import ../convert { convert }
import ../main { expect_output }
import ./helpers { expect_apart, outcomes, pick, recipe_from, sentences_of, words }

// Pairs each food in the vocabulary with each of its varieties, but not an egg with its parts.
fn varieties() -> List<(Text, Text)> {
  words.foods
    .flat_map(variety => variety.kinds.map(kind => (words.foods[kind].name, variety.name)))
    .filter(((food, _)) => food != "egg")
}

test "a more exact name is never listed once other names have had it all" (draws: [u8; 2]) {
  for (food, variety) in varieties() {
    first = pick(
      "Add the {food}.|Add half the {food}, then the rest.|Add 8 g {food}.|Mix everything and the egg.",
      draws[0],
    )
    uses = if first.starts_with("Mix") {
      "Stir the {variety}.|Wait until the {variety} is hot."
    } else {
      "Add the {variety}.|Dust with {variety}.|Add 2 g {variety}.|Add the remaining {variety}."
        + "|Remove the {variety}."
    }

    expect_apart("8 g {food}; 1 egg", [first], 1, pick(uses, draws[1]), "[never_listed]")
  }
}

test "a more exact name means the listed food while there's some, and goes on doing so" (draw: u8) {
  method = pick(
    "Add the X.;Add the X.|Add half the Y.;Add the remaining X.;Stir the X."
      + "|Add half the X.;Add the remaining Y.;Add 2 g X.|Chop the X.;Add half.;Add the rest.;Stir the X.",
    draw,
  )

  for (food, variety) in varieties() {
    plain = method.replace("Y", food)
    exact = sentences_of(plain.replace("X", variety))
    expect (exact, outcomes(recipe_from("8 g {food}", exact.join(" "))))
      == (
        exact,
        outcomes(recipe_from("8 g {food}", sentences_of(plain.replace("X", food)).join(" "))),
      )
  }
}

test "a variety isn't missing if it's a part, is on the line, or there's still some" {
  (list, method): (Str, Str) = each(
    ("2 eggs", "Separate the eggs. Whisk the egg whites. Add the yolks."),
    ("9 g nuts, almonds or pecans", "Chop the nuts. Add the almonds."),
    ("9 g sugar or icing sugar", "Sift the sugar. Add the icing sugar."),
    ("9 g flour, plus extra", "Add the flour. Dust with bread flour."),
    ("pepper", "Season with pepper. Season with black pepper."),
    ("9 g sugar; For the top:; 5 g sugar", "Add the sugar. Stir the caster sugar."),
    ("9 g sugar", "Sift the powdered sugar. Add the icing sugar."),
  )
  expect recipe_from(list, method).flags.all(flag => flag.kind is not :never_listed)
}

test "a variety of the dish's food is missed, but not the dish itself" {
  paste = "Hot chocolate\n9 g chocolate\nMelt the chocolate. Top with white chocolate."
  expect outcomes(convert(words, paste)[0]) == ["9 g chocolate", "[never_listed]"]
  expect convert(words, "Spaghetti\n9 g pasta\nBoil the pasta. Serve the spaghetti.")[0].flags
    .is_empty()
}

test "icing sugar is never listed once the sugar has gone" with scenarios {
  paste = """
    Toast
    Ingredients
    2 tbsp oil
    2 cloves garlic
    50 g butter
    100 g sugar
    Method
    Heat the olive oil. Sprinkle with garlic salt. Spread with almond butter. Fry the garlic in the butter. Add the sugar. Dust with icing sugar.
    """
  output = """
    Toast

    1. Heat the olive oil (2 tbsp).
       + 2 tbsp oil
    2. Sprinkle with garlic salt.
    3. Spread with almond butter.
    4. Fry the garlic (2 cloves) in the butter (50 g).
       + 2 cloves garlic
       + 50 g butter
    5. Add the sugar (100 g).
       + 100 g sugar
    6. Dust with icing sugar.

    Check:
    - Step 2: "garlic salt" isn't in the ingredient list.
    - Step 3: "almond butter" isn't in the ingredient list.
    - Step 6: "icing sugar" isn't in the ingredient list.

    """
  expect_output("--format text", paste, output)
}
