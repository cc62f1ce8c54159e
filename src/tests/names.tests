// Which line of the list a name means, and when a food's name is no mention of it.
import ./helpers { amounts, expect_apart, guided, outcomes, pick, recipe_from }

test "a name that fits two ingredients is unclear" {
  expect guided("1 g brown sugar; 2 g white sugar", "Add the sugar.")
    == "Add the sugar. [unclear: the sugar] [never_used: brown sugar] [never_used: white sugar]"
}

test "what's unused, the amount or a plural settles a name that fits two" {
  sugars = "4 g brown sugar; 6 g white sugar"
  expect amounts(sugars, "Add the brown sugar. Let the sugar melt. Add the sugar.")
    == "4 g brown sugar |  | 6 g white sugar"
  expect amounts(sugars, "Add 6 g sugar. Add 4 g sugar.") == "6 g white sugar | 4 g brown sugar"
  expect amounts(sugars, "Add both sugars.") == "4 g brown sugar, 6 g white sugar"
  expect amounts(
    "1 red pepper; 1 green pepper; black pepper",
    "Slice the peppers. Season with pepper.",
  ) == "1 red pepper, 1 green pepper | black pepper"
}

test "a name means the one that no later step adds" {
  expect amounts(
    "2 g dark chocolate; 1 g white chocolate",
    "Melt the chocolate. Add the white chocolate.",
  ) == "2 g dark chocolate | 1 g white chocolate"
}

test "a name can be cut down to its telling word" {
  expect amounts(
    "2 tbsp soy sauce; 1 tsp tomato puree",
    "Mix half the soy and the puree. Add the rest of the soy.",
  ) == "1 tbsp soy sauce, 1 tsp tomato puree | 1 tbsp soy sauce"
  expect amounts("1 tsp salt; 2 g flaky sea salt", "Use flaky salt. Use salt.")
    == "2 g flaky sea salt | 1 tsp salt"
}

test "a count says what it counts, if the mention doesn't" {
  expect guided("1 lemon; 2 eggs", "Mix the lemon zest and yolks.")
    == "Mix the lemon zest (1 lemon) and yolks (2 eggs)."
}

test "a red pepper isn't the green one" {
  expect amounts("1 red pepper; 2 green peppers", "Add the red pepper. Add the green peppers.")
    == "1 red pepper | 2 green peppers"
}

test "the name that's on the list means that line, whatever its synonyms" (draw: u8) {
  (one, other): (Str, Str) = each(
    ("red pepper", "yellow pepper"),
    ("green pepper", "capsicum"),
    ("breadcrumbs", "panko"),
    ("double cream", "whipping cream"),
    ("prawns", "shrimp"),
  )
  list = if draw % 2 == 0 { "80 g {one}; 60 g {other}" } else { "60 g {other}; 80 g {one}" }
  recipe = recipe_from(list, "Add half the {one}. Add the {other}. Add the remaining {one}.")
  expect outcomes(recipe) == ["40 g {one}", "60 g {other}", "40 g {one}"]
}

test "a food that only says which vinegar or stock isn't added" {
  expect amounts("200 g rice; 2 tbsp vinegar", "Add 1 tbsp rice vinegar. Boil the rice.")
    == "1 tbsp vinegar | 200 g rice [left_over]"
  expect amounts("2 carrots; 1 l stock", "Heat the veg stock. Fry the carrots.")
    == "1 l stock | 2 carrots"
  expect amounts("2 eggs; 1 tbsp oil", "add the eggs oil") == "2 eggs, 1 tbsp oil"
}

test "saying what something is made from changes nothing" (draws: [u8; 3]) {
  product = pick("vinegar|stock|broth|oil|ketchup|noodles|jam|syrup", draws[0])
  source = pick("rice|apple|apple cider|garlic|tomato|veg|vegetable|chilli", draws[1])
  lead = pick("the|half the|20 g|20 g of the|the remaining|a little", draws[2])
  list = "60 g {product}; 200 g rice; 2 apples; 2 cloves garlic; 4 tomatoes; 1 chilli; 2 carrots"
  last: Text = "Add the remaining ingredients."
  sentence = "Add {lead} {source} {product}."
  expect (sentence, outcomes(recipe_from(list, "{sentence} {last}")))
    == (sentence, outcomes(recipe_from(list, "Add {lead} {product}. {last}")))
}

test "garlic salt and almond butter aren't the listed garlic and butter" {
  expect amounts("2 cloves garlic; 50 g butter", "Use garlic salt. Use almond butter.")
    == " |  [never_listed] [never_listed] [never_used] [never_used]"
}

test "a food with two others in its name is neither of them" {
  (first, second): (Str, Str) = each(
    ("garlic", "salt"),
    ("onion", "salt"),
    ("celery", "salt"),
    ("almond", "butter"),
    ("cashew", "butter"),
    ("hazelnut", "butter"),
    ("peanut", "butter"),
    ("nut", "butter"),
    ("apple", "butter"),
    ("cocoa", "butter"),
    ("lemon", "pepper"),
    ("coconut", "water"),
  )
  add = "Add {each("the", "half the", "5 g")} {first} {second}."
  method: List<Text> = ["Add the {first} and {second}."]
  expect_apart("9 g {first}; 8 g {second}", method, 0, add, "[never_listed]")

  listed =
    recipe_from("9 g {first}; 8 g {second}; 10 g {first} {second}", ([add] + method).join(" "))
  expect outcomes(listed)[0].ends_with(" g {first} {second}")
  expect outcomes(listed)[1] == "9 g {first}, 8 g {second}"
}

test "a kind of flour or milk isn't what it's made from" {
  (source, food): (Str, Str) = each(
    ("rice", "flour"),
    ("chickpea", "flour"),
    ("coconut", "flour"),
    ("oat", "flour"),
    ("rice", "milk"),
    ("cashew", "milk"),
    ("coconut", "cream"),
    ("coconut", "sugar"),
  )
  method: List<Text> = ["Add the {source}."]
  expect_apart("9 g {source}", method, 0, "Add the {source} {food}.", "[never_listed]")
  expect outcomes(recipe_from("8 g {source} {food}", "Add the {food}.")) == ["8 g {source} {food}"]
}

test "garlic salt is still dry, and garlic butter is still made from what's listed" {
  list = "1 g garlic salt; 2 g almond butter; 3 g garlic; 4 g butter"
  method = "Mix the garlic and butter. Add the dry ingredients. Add the wet ingredients."
    + " Spread the garlic butter."
  expect outcomes(recipe_from(list, method))
    == ["3 g garlic, 4 g butter", "1 g garlic salt", "2 g almond butter", ""]
}

test "a verb, a mixture or a tool isn't an ingredient" {
  expect guided(
    "50 g butter; 1 cup cream",
    "Cream butter in a rice cooker. Chill the cream mixture and pasta water. Whip cream.",
  )
    == "Cream butter (50 g) in a rice cooker. Chill the cream mixture and pasta water. Whip cream (1 cup)."
}

test "a food's name is as much a verb after \"now\" as after \"then\"" {
  action = each("cream the eggs", "butter the toast", "flour a board", "mince 2 eggs")
  list = "2 eggs; 1 cup cream; 9 g butter; 9 g flour; 9 g mince"
  for after in ["", " Add the remaining ingredients.", " Add the butter and flour."] {
    expect amounts(list, "Now {action}.{after}") == amounts(list, "Then {action}.{after}")
  }
}

test "creaming takes no cream, whatever portion it's of" {
  portion = each("2", "100 g", "half the", "all the large", "1 of the")
  sentence = "{each("In a bowl,", "Then")} VERB {portion} eggs."
  list = "2 eggs (100 g); 1 cup cream"
  expect amounts(list, sentence.replace("VERB", "cream"))
    == amounts(list, sentence.replace("VERB", "beat"))
  expect amounts(list, "Add the eggs and cream 2 minutes later.") == "2 eggs, 1 cup cream"
}
