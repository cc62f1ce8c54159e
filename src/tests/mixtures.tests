// Adding a mixture by the name of its first ingredient.
import server/scenarios
import ../main { expect_output }
import ./helpers { expect_apart, outcomes, pick, recipe_from }

test "a mixture goes in once by its first name, and the rest of it is already in" (draws: [u8; 5]) {
  verb = pick("mix|combine|cream|beat|whisk|blend|sift|rub|fold|melt|stir together", draws[0])
  opening = pick("Now |In a bowl, |Heat the oil, then |Melt the oil and ", draws[1])
  first = pick("the eggs|3 eggs|eggs|all the large eggs", draws[2])
  others = pick(
    " with the milk| and milk|, milk and salt| into the milk| and milk and season with salt"
      + "|, then add the milk",
    draws[3],
  )
  before = pick("Stir.|Peel the eggs.", if first == "3 eggs" { 0 } else { draws[4] })

  list = "3 eggs; 50 ml milk; 1 tbsp oil; salt"
  method: List<Text> = [before, "{opening}{verb} {first}{others}.", "Heat a pan."]
  expect_apart(list, method, 3, "Pour in the eggs.", "")
  expect_apart(list, method + ["Pour in the eggs."], 4, "Add the eggs.", "[used_twice]")

  // Mixing the milk only counts as adding it if it's with something new.
  if before == "Stir." {
    expect_apart(list, method, 3, "Add the milk.", "[used_twice]")
  }
}

test "\"whisk in\", a cake mix and a whisk make no mixture" (draw: u8) {
  sentence = pick(
    "Whisk in the eggs and milk.|Beat in the milk with the eggs.|Fold in gently the eggs and milk."
      + "|Beat the milk with a whisk and the eggs.|Add the milk to the cake mix with the eggs.",
    draw,
  )
  expect_apart("3 eggs; 50 ml milk", [sentence], 1, "Add the eggs.", "[used_twice]")
}

test "a mixture's name never adds what's unused of it" (draws: [u8; 2]) {
  first = pick("2 eggs|half the eggs|an egg", draws[0])
  add = pick("Pour in the eggs.|Fry the eggs.|Top with the egg.|Mix the eggs and oil.", draws[1])
  recipe = recipe_from("4 eggs; 50 ml milk; 1 tbsp oil", "Beat {first} with the milk. {add}")
  expect recipe.steps[1].ingredients.all(added => added.id != 1)
}

test "a mixture's name takes no other section's eggs until the mixture has gone in" {
  method = "Beat the eggs with the milk. Pour in the eggs. Top with the egg."
  recipe = recipe_from("3 eggs; 50 ml milk; For the glaze:; 1 egg", method)
  expect outcomes(recipe) == ["3 eggs, 50 ml milk", "", "1 egg"]
}

test "beaten eggs can be poured in" with scenarios {
  paste = """
    Scramble
    Ingredients
    3 eggs
    1 tbsp cornflour
    2 tbsp milk
    10 g butter
    salt
    Method
    Beat the eggs and season with salt. Mix the cornflour with the milk. Melt the butter. Pour in the eggs. Stir in the cornflour.
    """
  output = """
    Scramble

    1. Beat the eggs (3) and season with salt.
       + 3 eggs
       + salt
    2. Mix the cornflour (1 tbsp) with the milk (2 tbsp).
       + 1 tbsp cornflour
       + 2 tbsp milk
    3. Melt the butter (10 g).
       + 10 g butter
    4. Pour in the eggs.
    5. Stir in the cornflour.

    """
  expect_output("--format text", paste, output)
}

test "beaten eggs go in only once, and their milk is already in" with scenarios {
  paste = """
    Omelette
    Ingredients
    3 eggs
    50 ml milk
    10 g butter
    Method
    Beat the eggs with the milk. Melt the butter. Pour in the eggs. Add the eggs. Add the milk.
    """
  output = """
    Omelette

    1. Beat the eggs (3) with the milk (50 ml).
       + 3 eggs
       + 50 ml milk
    2. Melt the butter (10 g).
       + 10 g butter
    3. Pour in the eggs.
    4. Add the eggs.
    5. Add the milk.

    Check:
    - Step 4: "the eggs" is added again, but the last of it went into step 3.
    - Step 5: "the milk" is added again, but the last of it went into step 1.

    """
  expect_output("--format text", paste, output)
}
