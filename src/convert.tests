import ./tests/helpers { amounts, guided, recipe_from, shown, words, words_with }

test "what's never used or never listed is flagged once" {
  expect guided("2 eggs; 50 g ham", "Fry the eggs in butter. Spoon the butter over them.")
    == "Fry the eggs (2) in butter. Spoon the butter over them. [never_listed: butter] [never_used: ham]"
}

test "a verb, a mixture or a tool isn't an ingredient" {
  expect guided(
    "50 g butter; 1 cup cream",
    "Cream butter in a rice cooker. Chill the cream mixture and pasta water. Whip cream.",
  )
    == "Cream butter (50 g) in a rice cooker. Chill the cream mixture and pasta water. Whip cream (1 cup)."
}

test "shares and remainders are exact" {
  expect guided(
    "1 cup milk",
    "Add a third of the milk. Add half the remaining milk. Add the rest of the milk.",
  )
    == "Add a third of the milk (1/3 cup). Add half the remaining milk (1/3 cup). Add the rest of the milk (1/3 cup)."
  expect guided(
    "1 cup sugar; 3 eggs",
    "Whisk 2 tbsp sugar and an egg. Add the remaining sugar and eggs.",
  ) == "Whisk 2 tbsp sugar and an egg. Add the remaining sugar (7/8 cup) and eggs (2)."
  expect guided(
    "3 garlic cloves; 90 g ham",
    "Fry a garlic clove, the ham (50 g) and all but 1 clove of garlic. Add remaining garlic.",
  )
    == "Fry a garlic clove, the ham (50 g) and all but 1 clove of garlic (1 clove). Add remaining garlic (1 clove). [left_over: ham]"
}

test "a share runs on through a list only if the rest is wanted" {
  expect guided(
    "2 eggs; 1 l milk; 1 tsp salt",
    "Add half the eggs, milk and salt. Add the remaining eggs and milk.",
  )
    == "Add half the eggs (1), milk (1/2 l) and salt (1 tsp). Add the remaining eggs (1) and milk (1/2 l)."
  expect guided("1 tsp salt; 2 tsp cumin", "Add 1 tsp each of salt and cumin.")
    == "Add 1 tsp each of salt and cumin (1 tsp). [left_over: cumin]"
}

test "asking for too much is flagged, and gets what's left" {
  expect guided(
    "90 g butter",
    "Melt 60 g butter. Add half the butter. Dot with the remaining butter.",
  )
    == "Melt 60 g butter. Add half the butter (only 30 g left). Dot with the remaining butter."
      + " [used_twice: half the butter] [used_twice: the remaining butter]"
}

test "a spoonful of what was weighed needs a density" {
  method = "Melt 2 tbsp butter. Add the remaining butter."
  expect guided("227 g butter", method)
    == "{method} [no_density: 2 tbsp butter] [unclear: the remaining butter]"

  vocabulary = words_with("[conversions]\nbutter = 227 g per cup")
  converted = "Melt 2 tbsp butter. Add the remaining butter (198 5/8 g)."
  expect shown(recipe_from("227 g butter", method, vocabulary: vocabulary)) == converted
  expect guided("227 g (1 cup) butter", method) == converted
}

test "an unclear amount keeps its wording" {
  for (method, mention) in [
    ("Add some of the cheese.", "some of the cheese"),
    ("Add 20-30 g cheese.", "20-30 g cheese"),
    ("Add 2 slices of cheese.", "2 slices of cheese"),
    ("Put 10 g cheese on each.", "10 g cheese"),
  ] {
    recipe = recipe_from("90 g cheese", method)
    expect shown(recipe) == "{method} [unclear: {mention}]"
    expect recipe.ingredients[0].unused == "90" and recipe.ingredients[0].is_uncertain
  }
}

test "part of a range leaves nothing over, and \"plus extra\" covers a little" {
  expect guided("2-3 tbsp oil", "Heat 2 tbsp oil.") == "Heat 2 tbsp oil."
  expect guided("2-3 tbsp oil", "Heat 2-3 tbsp oil.") == "Heat 2-3 tbsp oil."
  expect guided("90 g flour, plus extra", "Scatter a little flour. Sift the flour.")
    == "Scatter a little flour. Sift the flour (90 g)."
}

test "a first mention can leave the amounts to later steps" {
  expect amounts("8 g cheese", "Grate the cheese. Add half the cheese. Add the remaining cheese.")
    == " | 4 g cheese | 4 g cheese"
  expect amounts("8 g cheese", "Do not add the cheese yet. Add the cheese.") == " | 8 g cheese"
  expect amounts("1 cup water", "Rinse it in cold water. Add the water.") == " | 1 cup water"
}

const muffins = "2 cups flour; 90 g brown sugar; salt; 1 egg; 1 cup milk; oil, for the tin"

test "a group takes what's still unused" {
  expect guided(
    muffins,
    "Oil the tin. Beat the egg and sugar. Sift the dry ingredients. Add the wet ingredients.",
  )
    == "Oil the tin. Beat the egg (1) and sugar (90 g). Sift the dry ingredients (2 cups flour, salt). Add the wet ingredients (1 cup milk)."
  expect amounts(
    "2 cups flour; 1 tsp salt",
    "Use 1 cup flour. Mix the dry ingredients. Add the dry ingredients.",
  ) == "1 cup flour | 1 cup flour, 1 tsp salt | "
}

test "a group leaves what a later step adds by name" {
  expect amounts("1 cup flour; 9 g sugar", "Sift the dry ingredients. Top with the sugar.")
    == "1 cup flour | 9 g sugar"
  expect amounts("1 cup flour; 9 g sugar", "Sift the dry ingredients. Wait until the sugar melts.")
    == "1 cup flour, 9 g sugar | "
}

test "a group can be shared out, unless its members have gone in" {
  halves =
    "Add half the dry ingredients. Stir the dry ingredients. Add the remaining dry ingredients."
  expect amounts("2 cups flour; 8 g sugar", halves)
    == "1 cup flour, 4 g sugar |  | 1 cup flour, 4 g sugar"
  expect amounts("2 cups flour; 8 g sugar", "Mix the flour and sugar. {halves}")
    == "2 cups flour, 8 g sugar |  |  | "
}

test "\"everything\" takes what's unused only if it's added, or begins the recipe" {
  expect amounts(
    "1 egg; 9 g ham; 1 leek",
    "Mix all the ingredients except the ham. Add everything else.",
  ) == "1 egg, 1 leek | 9 g ham"
  expect amounts("1 egg; 9 g ham", "Blend everything. Shred the ham.") == "1 egg, 9 g ham | "
  expect amounts("1 egg; 9 g ham", "Fry the egg. Stir everything.") == "1 egg |  [never_used]"
}

test "the list's own headings are groups" {
  list = "1 egg; For the sauce:; 9 g honey; Dry ingredients:; 9 g teff"
  sauce = each("the sauce ingredients", "the ingredients for the sauce")
  expect amounts(list, "Mix {sauce}. Add the dry ingredients and egg.")
    == "9 g honey | 9 g teff, 1 egg"
}

test "an unclear group keeps its wording" {
  expect guided("1 egg", "Beat the egg. Add the spices. Add the topping ingredients.")
    == "Beat the egg (1). Add the spices. Add the topping ingredients. [unclear: the spices] [unclear: topping ingredients]"
  expect guided("1 cup flour", "Add 2 tbsp of the dry ingredients.")
    == "Add 2 tbsp of the dry ingredients. [unclear: 2 tbsp of the dry ingredients]"
  expect guided("1 cup flour; salt", "Add some of the dry ingredients.")
    == "Add some of the dry ingredients. [unclear: some of the dry ingredients]"
}

test "a name that fits two ingredients is unclear" {
  expect guided("1 g brown sugar; 2 g white sugar", "Add the sugar.")
    == "Add the sugar. [unclear: the sugar] [never_used: brown sugar] [never_used: white sugar]"
}

test "what's unused, the amount or a plural settles a name that fits two" {
  sugars = "4 g brown sugar; 6 g white sugar"
  expect amounts(sugars, "Add the brown sugar. Let the sugar melt. Add the sugar.")
    == "4 g brown sugar |  | 6 g white sugar"
  expect amounts(sugars, "Add 6 g sugar. Add 4 g sugar.") == "6 g white sugar | 4 g brown sugar"
  expect amounts(sugars, "Add both sugars.") == "4 g brown sugar, 6 g white sugar"
  expect amounts(
    "1 red pepper; 1 green pepper; black pepper",
    "Slice the peppers. Season with pepper.",
  ) == "1 red pepper, 1 green pepper | black pepper"
}

test "pepper with no \"the\" of its own, or with a description, is the seasoning" {
  other = each(
    "Add pepper.",
    "Add an onion and pepper.",
    "Add the onion and a pinch of pepper.",
    "Add the onion and ground pepper.",
    "Add the cracked pepper.",
    "Add the onion and pepper the sauce.",
  )
  expect amounts("1 red pepper; 1 onion; pepper", other)
    .replace("1 onion, ", "")
    .starts_with("pepper [never_used]")
}

test "the rule for pepper needs one that's counted, and one with no amount" {
  expect amounts("1 red pepper; 1 tsp pepper", "Slice the pepper.") == "1 tsp pepper [never_used]"
  expect amounts("1 red pepper; 1 green pepper; pepper", "Slice the pepper.")
    == "pepper [never_used] [never_used]"
  expect amounts(
    "2 red peppers; salt and pepper",
    "Slice the pepper. Add half the sliced pepper and salt the pot. Add the remaining pepper.",
  ) == " | 1 red pepper, salt | 1 red pepper [never_used]"
}

test "each section has its own butter" {
  list = "For the cake:; 9 g butter; 1 cup flour; For the icing:; 5 g butter; 7 g icing sugar"
  icing = each(
    "For the icing, soften the butter and icing sugar.",
    "\nIcing\nSoften the butter with the sugar.",
    "Soften the butter with the icing sugar.",
  )

  expect amounts(list, "Mix the butter and dry ingredients. {icing}")
    == "9 g butter, 1 cup flour | 5 g butter, 7 g icing sugar"
  expect amounts(list, "Mix all the ingredients. Beat the butter and icing sugar.")
    == "9 g butter, 1 cup flour | 5 g butter, 7 g icing sugar"
  expect amounts(
    list,
    "Rub the butter and flour. Beat the butter. Add the rest of the ingredients.",
  ) == "9 g butter, 1 cup flour | 5 g butter | 7 g icing sugar"
  expect amounts(
    list,
    "Melt the butter. Mix the butter and flour. Beat the butter and icing sugar.",
  ) == "9 g butter | 1 cup flour | 5 g butter, 7 g icing sugar"
}

test "the rest, by itself, is the one thing that's unfinished" {
  rest = each("the rest", "the other half", "the remainder of it")
  expect guided("2 cups milk", "Add half the milk. Let it rest. Pour in {rest}.")
    == "Add half the milk (1 cup). Let it rest. Pour in {rest} (1 cup milk)."
}

test "the rest of something else takes nothing" {
  expect amounts("2 cups milk", "Add half the milk. Fry half the batter, then the rest.")
    == "1 cup milk |  [left_over]"
  expect amounts("2 cups milk; 2 eggs", "Add half the milk and 1 egg. Add the rest.")
    == "1 cup milk, 1 egg |  [unclear] [left_over] [left_over]"
}

test "a food that the vocabulary lacks is flagged as never listed" {
  expect guided("1 egg", "Add the egg and the kimchi. Use 2 tbsp gochujang. Stir in sumac.")
    .ends_with(" [never_listed: the kimchi] [never_listed: 2 tbsp gochujang] [never_listed: sumac]")

  no_food = each(
    "Add gradually.",
    "Use a 2 litre glass dish.",
    "Bake at 200C conventional.",
    "Add the mixture and coat.",
  )
  expect amounts("1 egg", "Add the lovely egg, stirring. {no_food}") == "1 egg | "
}

test "words for an amount aren't a food, but what they measure is" {
  pace = each(", little by little", ", bit by bit", ", spoonful by spoonful", ". Add just a little")
  expect guided("1 l milk", "Add the milk{pace}.") == "Add the milk (1 l){pace}."

  food = each(
    "a little kimchi",
    "one marshmallow",
    "little gem",
    "the toffee bits",
    "a little bit of kimchi",
  )
  expect guided("1 egg", "Add the egg. Add {food} at a time.").ends_with(". [never_listed: {food}]")
}

test "the dish itself isn't a missing ingredient" {
  expect convert(words, "Banana bread\n1 banana\nMash the banana. Bake the bread.")[0].flags
    .is_empty()
}

test "a name can be cut down to its telling word" {
  expect amounts(
    "2 tbsp soy sauce; 1 tsp tomato puree",
    "Mix half the soy and the puree. Add the rest of the soy.",
  ) == "1 tbsp soy sauce, 1 tsp tomato puree | 1 tbsp soy sauce"
  expect amounts("1 tsp salt; 2 g flaky sea salt", "Use flaky salt. Use salt.")
    == "2 g flaky sea salt | 1 tsp salt"
}

test "a count says what it counts, if the mention doesn't" {
  expect guided("1 lemon; 2 eggs", "Mix the lemon zest and yolks.")
    == "Mix the lemon zest (1 lemon) and yolks (2 eggs)."
}

test "the rest of what a group took whole is flagged" {
  expect amounts("9 g sugar", "Mix the dry ingredients. Add the remaining sugar.")
    == "9 g sugar |  [used_twice]"
}

test "what's prepared whole can be shared out afterwards" {
  expect amounts("2 onions", "Halve the onions. Fry half an onion. Fry the other onions.")
    == " | 1/2 onion | 1 1/2 onions"
  expect amounts("8 g butter", "Melt the butter. Add half the butter. Add the rest.")
    == " | 4 g butter | 4 g butter"
  expect amounts("8 g butter; 1 egg", "Beat the butter and egg. Add half the butter.")
    == "8 g butter, 1 egg |  [used_twice]"
}

test "an amount with no \"of the\" divides a food only if its rest is asked for afterwards" {
  list = "4 cups stock; 2 eggs"
  expect amounts(list, "Boil the eggs. Warm the stock. Use an egg. Add the other egg.")
    == " | 4 cups stock | 1 egg | 1 egg"
  later = each("Add 1 egg, then the rest.", "Add the remaining eggs.")
  expect amounts(list, "Warm the stock. Add 1 cup stock. {later}").starts_with("4 cups stock |  |")
  expect amounts(
    "4 cups stock",
    "Warm the stock. Add 1 cup stock. Use half the soup, then the rest.",
  ) == "4 cups stock |  |  [used_twice]"
}

test "a portion that runs on through a list agrees with the other steps" {
  expect amounts(
    "2 eggs; 8 g ham",
    "Fry half the eggs and ham. Repeat with the remaining ingredients.",
  ) == "1 egg, 4 g ham | 1 egg, 4 g ham"
  expect amounts("2 eggs; 8 g ham", "Fry 1 egg. Fry the ham. Add the remaining egg and ham.")
    == "1 egg | 8 g ham | 1 egg"
}

const layers = "9 lasagne sheets; 4 slices ham; 4 slices bread; 8 g cheese"

test "the remaining slices are the one unfinished thing that's listed in slices" {
  expect amounts(layers, "Use 1 slice ham and the bread. Add the remaining slices.")
    .starts_with("1 slice ham, 4 slices bread | 3 slices ham [")
  rest = each("the remaining 6 sheets", "the rest of the sheets", "the remaining cooked sheets")
  expect amounts(layers, "Use 3 lasagne sheets and 2 g cheese. Add {rest} and cheese.")
    .starts_with("3 sheets lasagne, 2 g cheese | 6 sheets lasagne, 6 g cheese [")
  expect amounts("6 rashers bacon", "Warm the bacon. Add 2 rashers bacon. Add the other rashers.")
    == " | 2 rashers bacon | 4 rashers bacon"
  expect amounts("6 slices ham", "Use 2 slices ham. Add half the remaining slices of ham.")
    == "2 slices ham | 2 slices ham [left_over]"
}

test "slices or sheets alone take nothing unless just one unfinished thing is listed in them" {
  expect amounts(layers, "Add the remaining slices.").starts_with(" [never_used]")
  other = each("the remaining baking sheets", "the sheets", "the remaining sheets of foil")
  expect amounts(layers, "Use 3 lasagne sheets. Add {other}.").starts_with("3 sheets lasagne |  [")

  run = each("ham and slices", "slices and ham")
  expect amounts(layers, "Use 1 slice ham and 1 slice bread. Add the remaining {run}.")
    .starts_with("1 slice ham, 1 slice bread | 3 slices ham [")
}

test "a run ends at the next instruction" {
  next = each("then sauce and cheese", "stir sauce and cheese", "the sauce and cheese", "and slice")
  expect amounts(
    "4 slices ham; 8 g cheese; 2 eggs",
    "Use 1 slice ham, 2 g cheese and 1 egg. Use the remaining egg, {next}.",
  ) == "1 slice ham, 2 g cheese, 1 egg | 1 egg [left_over] [left_over]"
}

test "a name means the one that no later step adds" {
  expect amounts(
    "2 g dark chocolate; 1 g white chocolate",
    "Melt the chocolate. Add the white chocolate.",
  ) == "2 g dark chocolate | 1 g white chocolate"
}

test "a portion with no name is of what was just named" {
  expect amounts("9 g sugar", "Add 1/3 of the sugar, then another third, then the rest.")
    == "3 g sugar, 3 g sugar, 3 g sugar"
  expect amounts(
    "8 g cheese",
    "Grate the cheese. Stir half into the sauce. Scatter the rest on top.",
  ) == " | 4 g cheese | 4 g cheese"
  expect amounts("8 g butter", "Melt the butter and add half of it. Use the rest of the butter.")
    == "4 g butter | 4 g butter"
  expect amounts("8 g ham; 1 egg", "Mix the ham and egg. Fry half, then the rest.")
    == "8 g ham, 1 egg | "
  expect amounts("1 l milk", "Add half the milk. Stir in 50 ml. Add the remaining milk.")
    == "1/2 l milk |  |  [unclear] [unclear]"
}

test "using only the extra leaves the listed amount unused" {
  expect amounts("1 cup butter, plus extra", "Use some butter.") == "butter [never_used]"
}

test "a portion isn't lost on the way to its name" {
  expect amounts("2 x 400 g tins tomatoes", "Add 1 tin of tomatoes. Add the rest.")
    == "1 can tomatoes | 1 can tomatoes"
  half = each("half the brown rice", "half of the 200 g rice", "100 g cut-up rice")
  expect amounts("200 g rice", "Add {half}. Add the rest.") == "100 g rice | 100 g rice"
  expect amounts("4 eggs", "Add 1 of the 4 eggs. Add the rest.") == "1 egg | 3 eggs"
  expect amounts("200 g chocolate", "Melt the 70% dark chocolate.") == "200 g chocolate"
  expect amounts("9 g sugar", "Add part of the sugar.") == " [unclear]"
  expect amounts("2 leeks", "Slice the white part of the leeks.") == "2 leeks"
}

test "to quarter something isn't to take a quarter of it" {
  expect amounts("4 onions", "Quarter the onions. Fry the onions.") == "4 onions | "
  expect amounts("4 onions", "Add quarter of the onions. Add the rest.") == "1 onion | 3 onions"
}

test "a food that only says which vinegar or stock isn't added" {
  expect amounts("200 g rice; 2 tbsp vinegar", "Add 1 tbsp rice vinegar. Boil the rice.")
    == "1 tbsp vinegar | 200 g rice [left_over]"
  expect amounts("2 carrots; 1 l stock", "Heat the veg stock. Fry the carrots.")
    == "1 l stock | 2 carrots"
  expect amounts("2 eggs; 1 tbsp oil", "add the eggs oil") == "2 eggs, 1 tbsp oil"
}

test "a red pepper isn't the green one" {
  expect amounts("1 red pepper; 2 green peppers", "Add the red pepper. Add the green peppers.")
    == "1 red pepper | 2 green peppers"
}

test "what only looks like a description, a verb or something kept back changes no portion" {
  expect amounts("8 g ham", "Add the first half of the ham. Add the rest.") == "4 g ham | 4 g ham"
  expect amounts("8 g mince; 1 egg", "Fry the egg and mince {each("5", "a few")} minutes.")
    == "1 egg, 8 g mince"
  expect amounts("8 g ham", "Fill 2 tins using ham.") == "8 g ham"
  gap = each("1\" around the edge", "2 in at the edge")
  expect amounts("8 g ham", "Spread the ham, leaving {gap}.") == "8 g ham"
  liquid = each("a ladleful", "a splash", "a cup")
  expect amounts("8 g pasta", "Boil the pasta. Drain the pasta, reserving {liquid}.")
    == "8 g pasta | "
  expect amounts("9 olives", "Drain the olives, reserving 2. Add the reserved olives.")
    == "7 olives | 2 olives"
}

test "a food's name is as much a verb after \"now\" as after \"then\"" {
  action = each("cream the eggs", "butter the toast", "flour a board", "mince 2 eggs")
  list = "2 eggs; 1 cup cream; 9 g butter; 9 g flour; 9 g mince"
  for after in ["", " Add the remaining ingredients.", " Add the butter and flour."] {
    expect amounts(list, "Now {action}.{after}") == amounts(list, "Then {action}.{after}")
  }
}

test "creaming takes no cream, whatever portion it's of" {
  portion = each("2", "100 g", "half the", "all the large", "1 of the")
  sentence = "{each("In a bowl,", "Then")} VERB {portion} eggs."
  list = "2 eggs (100 g); 1 cup cream"
  expect amounts(list, sentence.replace("VERB", "cream"))
    == amounts(list, sentence.replace("VERB", "beat"))
  expect amounts(list, "Add the eggs and cream 2 minutes later.") == "2 eggs, 1 cup cream"
}

test "garlic salt and almond butter aren't the listed garlic and butter" {
  expect amounts("2 cloves garlic; 50 g butter", "Use garlic salt. Use almond butter.")
    == " |  [never_listed] [never_listed] [never_used] [never_used]"
}

test "the first egg is one egg" {
  expect guided("3 eggs", "Add the first egg. Add the second egg. Add the last egg.")
    == "Add the first egg (1). Add the second egg (1). Add the last egg (1)."
}

test "a portion of the rest says what it's of, unless it states its amount" {
  start = "Add 50 g sugar."
  for (step, expected) in [
    (
      "Add all but 20 g of the rest.",
      "Add all but 20 g of the rest (130 g sugar). [left_over: sugar]",
    ),
    (
      "Add 200 g of the rest.",
      "Add 200 g of the rest (only 150 g left). [used_twice: 200 g of the rest]",
    ),
    (
      "Add half of what's left, then what's left.",
      "Add half of what's left (75 g sugar), then what's left (75 g sugar).",
    ),
    ("Stir what's left in the pan.", "Stir what's left in the pan. [left_over: sugar]"),
    ("Add half of the rest of the dough.", "Add half of the rest of the dough. [left_over: sugar]"),
  ] {
    expect guided("200 g sugar", "{start} {step}") == "{start} {expected}"
  }
}

test "a portion of the rest is unclear, and takes nothing, if several are unfinished" {
  portion = each("half of the rest", "20 g of the remainder", "some of what's left")
  method = "Add 50 g flour. Add 50 g sugar{each(". Add", ", then")} {portion}."
  expect guided("200 g sugar; 100 g flour", method)
    == "{method} [unclear: {portion}] [left_over: sugar] [left_over: flour]"
}
