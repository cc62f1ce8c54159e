import ./tests/helpers { amounts, guided, recipe_from, shown, words, words_with }

test "what's never used or never listed is flagged once" {
  expect guided("2 eggs; 50 g ham", "Fry the eggs in butter. Spoon the butter over them.")
    == "Fry the eggs (2) in butter. Spoon the butter over them. [never_listed: butter] [never_used: ham]"
}

test "a verb, a mixture or a tool isn't an ingredient" {
  expect guided(
    "50 g butter; 1 cup cream",
    "Cream butter in a rice cooker. Chill the cream mixture and pasta water. Whip cream.",
  )
    == "Cream butter (50 g) in a rice cooker. Chill the cream mixture and pasta water. Whip cream (1 cup)."
}

test "a spoonful of what was weighed needs a density" {
  method = "Melt 2 tbsp butter. Add the remaining butter."
  expect guided("227 g butter", method)
    == "{method} [no_density: 2 tbsp butter] [unclear: the remaining butter]"

  vocabulary = words_with("[conversions]\nbutter = 227 g per cup")
  converted = "Melt 2 tbsp butter. Add the remaining butter (198 5/8 g)."
  expect shown(recipe_from("227 g butter", method, vocabulary: vocabulary)) == converted
  expect guided("227 g (1 cup) butter", method) == converted
}

test "a name that fits two ingredients is unclear" {
  expect guided("1 g brown sugar; 2 g white sugar", "Add the sugar.")
    == "Add the sugar. [unclear: the sugar] [never_used: brown sugar] [never_used: white sugar]"
}

test "what's unused, the amount or a plural settles a name that fits two" {
  sugars = "4 g brown sugar; 6 g white sugar"
  expect amounts(sugars, "Add the brown sugar. Let the sugar melt. Add the sugar.")
    == "4 g brown sugar |  | 6 g white sugar"
  expect amounts(sugars, "Add 6 g sugar. Add 4 g sugar.") == "6 g white sugar | 4 g brown sugar"
  expect amounts(sugars, "Add both sugars.") == "4 g brown sugar, 6 g white sugar"
  expect amounts(
    "1 red pepper; 1 green pepper; black pepper",
    "Slice the peppers. Season with pepper.",
  ) == "1 red pepper, 1 green pepper | black pepper"
}

test "pepper with no \"the\" of its own, or with a description, is the seasoning" {
  other = each(
    "Add pepper.",
    "Add an onion and pepper.",
    "Add the onion and a pinch of pepper.",
    "Add the onion and ground pepper.",
    "Add the cracked pepper.",
    "Add the onion and pepper the sauce.",
  )
  expect amounts("1 red pepper; 1 onion; pepper", other)
    .replace("1 onion, ", "")
    .starts_with("pepper [never_used]")
}

test "the rule for pepper needs one that's counted, and one with no amount" {
  expect amounts("1 red pepper; 1 tsp pepper", "Slice the pepper.") == "1 tsp pepper [never_used]"
  expect amounts("1 red pepper; 1 green pepper; pepper", "Slice the pepper.")
    == "pepper [never_used] [never_used]"
  expect amounts(
    "2 red peppers; salt and pepper",
    "Slice the pepper. Add half the sliced pepper and salt the pot. Add the remaining pepper.",
  ) == " | 1 red pepper, salt | 1 red pepper [never_used]"
}

test "each section has its own butter" {
  list = "For the cake:; 9 g butter; 1 cup flour; For the icing:; 5 g butter; 7 g icing sugar"
  icing = each(
    "For the icing, soften the butter and icing sugar.",
    "\nIcing\nSoften the butter with the sugar.",
    "Soften the butter with the icing sugar.",
  )

  expect amounts(list, "Mix the butter and dry ingredients. {icing}")
    == "9 g butter, 1 cup flour | 5 g butter, 7 g icing sugar"
  expect amounts(list, "Mix all the ingredients. Beat the butter and icing sugar.")
    == "9 g butter, 1 cup flour | 5 g butter, 7 g icing sugar"
  expect amounts(
    list,
    "Rub the butter and flour. Beat the butter. Add the rest of the ingredients.",
  ) == "9 g butter, 1 cup flour | 5 g butter | 7 g icing sugar"
  expect amounts(
    list,
    "Melt the butter. Mix the butter and flour. Beat the butter and icing sugar.",
  ) == "9 g butter | 1 cup flour | 5 g butter, 7 g icing sugar"
}

test "a food that the vocabulary lacks is flagged as never listed" {
  expect guided("1 egg", "Add the egg and the kimchi. Use 2 tbsp gochujang. Stir in sumac.")
    .ends_with(" [never_listed: the kimchi] [never_listed: 2 tbsp gochujang] [never_listed: sumac]")

  no_food = each(
    "Add gradually.",
    "Use a 2 litre glass dish.",
    "Bake at 200C conventional.",
    "Add the mixture and coat.",
  )
  expect amounts("1 egg", "Add the lovely egg, stirring. {no_food}") == "1 egg | "
}

test "words for an amount aren't a food, but what they measure is" {
  pace = each(", little by little", ", bit by bit", ", spoonful by spoonful", ". Add just a little")
  expect guided("1 l milk", "Add the milk{pace}.") == "Add the milk (1 l){pace}."

  food = each(
    "a little kimchi",
    "one marshmallow",
    "little gem",
    "the toffee bits",
    "a little bit of kimchi",
  )
  expect guided("1 egg", "Add the egg. Add {food} at a time.").ends_with(". [never_listed: {food}]")
}

test "the dish itself isn't a missing ingredient" {
  expect convert(words, "Banana bread\n1 banana\nMash the banana. Bake the bread.")[0].flags
    .is_empty()
}

test "a name can be cut down to its telling word" {
  expect amounts(
    "2 tbsp soy sauce; 1 tsp tomato puree",
    "Mix half the soy and the puree. Add the rest of the soy.",
  ) == "1 tbsp soy sauce, 1 tsp tomato puree | 1 tbsp soy sauce"
  expect amounts("1 tsp salt; 2 g flaky sea salt", "Use flaky salt. Use salt.")
    == "2 g flaky sea salt | 1 tsp salt"
}

test "a count says what it counts, if the mention doesn't" {
  expect guided("1 lemon; 2 eggs", "Mix the lemon zest and yolks.")
    == "Mix the lemon zest (1 lemon) and yolks (2 eggs)."
}

test "a name means the one that no later step adds" {
  expect amounts(
    "2 g dark chocolate; 1 g white chocolate",
    "Melt the chocolate. Add the white chocolate.",
  ) == "2 g dark chocolate | 1 g white chocolate"
}

test "a food that only says which vinegar or stock isn't added" {
  expect amounts("200 g rice; 2 tbsp vinegar", "Add 1 tbsp rice vinegar. Boil the rice.")
    == "1 tbsp vinegar | 200 g rice [left_over]"
  expect amounts("2 carrots; 1 l stock", "Heat the veg stock. Fry the carrots.")
    == "1 l stock | 2 carrots"
  expect amounts("2 eggs; 1 tbsp oil", "add the eggs oil") == "2 eggs, 1 tbsp oil"
}

test "a red pepper isn't the green one" {
  expect amounts("1 red pepper; 2 green peppers", "Add the red pepper. Add the green peppers.")
    == "1 red pepper | 2 green peppers"
}

test "a food's name is as much a verb after \"now\" as after \"then\"" {
  action = each("cream the eggs", "butter the toast", "flour a board", "mince 2 eggs")
  list = "2 eggs; 1 cup cream; 9 g butter; 9 g flour; 9 g mince"
  for after in ["", " Add the remaining ingredients.", " Add the butter and flour."] {
    expect amounts(list, "Now {action}.{after}") == amounts(list, "Then {action}.{after}")
  }
}

test "creaming takes no cream, whatever portion it's of" {
  portion = each("2", "100 g", "half the", "all the large", "1 of the")
  sentence = "{each("In a bowl,", "Then")} VERB {portion} eggs."
  list = "2 eggs (100 g); 1 cup cream"
  expect amounts(list, sentence.replace("VERB", "cream"))
    == amounts(list, sentence.replace("VERB", "beat"))
  expect amounts(list, "Add the eggs and cream 2 minutes later.") == "2 eggs, 1 cup cream"
}

test "garlic salt and almond butter aren't the listed garlic and butter" {
  expect amounts("2 cloves garlic; 50 g butter", "Use garlic salt. Use almond butter.")
    == " |  [never_listed] [never_listed] [never_used] [never_used]"
}
