// "The first egg", "the second egg" and so on.
import server/scenarios
import ../main { expect_output }
import ./helpers { guided, outcomes, pick, recipe_from, unused }

test "the first egg is one egg" {
  expect guided("3 eggs", "Add the first egg. Add the second egg. Add the last egg.")
    == "Add the first egg (1). Add the second egg (1). Add the last egg (1)."
}

type Items = Int where 3 <= it <= 12

test "each turn of a counted item is one, and is only added once" (count: Items, draws: [u8; 3]) {
  (listed, form, one): (Str, Str, Str) = each(
    ("eggs", "the TURN egg", "1 egg"),
    ("large eggs", "your TURN large egg", "1 large egg"),
    ("red peppers", "the TURN sliced pepper", "1 red pepper"),
    ("cloves garlic", "the TURN garlic clove", "1 clove garlic"),
    ("cloves garlic", "the TURN clove of garlic", "1 clove garlic"),
    ("tins tomatoes", "the TURN tin of tomatoes", "1 can tomatoes"),
  )
  verb = pick("Add|Fry|Beat in|Chop|Top with", draws[0])
  again = pick("Turn|Stir|Wait until|Remove|Season", draws[1])

  var method = List<Text>(), expected = List<Text>()
  for turn in ["first", "second", "third"].first_items(1 + draws[2] % 3) {
    item = form.replace("TURN", turn)
    method.extend(["{verb} {item}.", "{again} {item}."])
    expected.extend([one, ""])
  }

  recipe = recipe_from("{count} {listed}", method.join(" "))
  expect (method, outcomes(recipe)) == (method, expected)
  expect unused(recipe) == [some("{count - method.size / 2}")]
  expect recipe.steps[0].text.contains(" (1")
}

test "\"the first of the eggs\" and \"a second egg\" are one egg" {
  item = each("the first of the eggs", "the second of the 6 eggs", "a second egg", "a third egg")
  expect outcomes(recipe_from("6 eggs", "Add {item}.")) == ["1 egg"]
}

test "a turn is flagged if it's added twice, but not if it was only got ready" {
  (method, last): (Str, Str) = each(
    ("Add the first egg. Add the first egg.", "[used_twice]"),
    ("Add the eggs. Add the second egg.", "[used_twice]"),
    ("Chop the first egg. Add the first egg. Add the first egg.", "[used_twice]"),
    ("Beat the first egg. Add the first egg.", ""),
    ("Beat the eggs. Add the first egg. Add the second egg.", ""),
    ("Fry 2 eggs. Turn the second egg.", ""),
    ("Add the first egg. Add another egg. Stir the second egg.", ""),
    ("Set aside 1 egg. Add the first egg.", "1 egg"),
    ("Fry the second egg. Fry the first egg.", "1 egg"),
  )
  expect outcomes(recipe_from("3 eggs", method)).last() == last
}

test "a share, a number or a weight is no turn" {
  (list, portion, amount): (Str, Str, Str) = each(
    ("6 eggs", "the first half of the eggs", "3 eggs"),
    ("6 eggs", "the first 2 eggs", "2 eggs"),
    ("6 eggs", "a third of the eggs", "2 eggs"),
    ("6 eggs", "the second third of the eggs", "2 eggs"),
    ("6 eggs", "a third of an egg", "1/3 egg"),
    ("6 tins tomatoes", "a third tin tomatoes", "1/3 can tomatoes"),
    ("2 cups milk", "a third cup of milk", "1/3 cup milk"),
    ("90 g butter", "the first butter", "90 g butter"),
  )
  expect outcomes(recipe_from(list, "Add {portion}.")) == [amount]
}

test "eggs are added in turn, between a quarter after a half and reserved cheese" with scenarios {
  paste = """
    Bake
    Ingredients
    200 g flour
    100 g sugar
    3 eggs
    100 g cheese
    Method
    Mix half the flour and quarter the sugar. Add the first egg. Add the second egg. Add the last egg. Add the remaining flour and sugar. Stir the cheese into the sauce, reserving 20 g. Sprinkle with the reserved cheese.
    """
  output = """
    Bake

    1. Mix half the flour (100 g) and quarter the sugar (25 g).
       + 100 g flour
       + 25 g sugar
    2. Add the first egg (1).
       + 1 egg
    3. Add the second egg (1).
       + 1 egg
    4. Add the last egg (1).
       + 1 egg
    5. Add the remaining flour (100 g) and sugar (75 g).
       + 100 g flour
       + 75 g sugar
    6. Stir the cheese (80 g) into the sauce, reserving 20 g.
       + 80 g cheese
    7. Sprinkle with the reserved cheese (20 g).
       + 20 g cheese

    """
  expect_output("--format text", paste, output)
}
