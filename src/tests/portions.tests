// How much a mention asks for: a share, a stated amount or an unknown one.
import server/scenarios
import ../main { expect_output }
import ./helpers { amounts, doubled_card, guided, outcomes, pick, recipe_from, shown, unused }

test "shares and remainders are exact" {
  expect guided(
    "1 cup milk",
    "Add a third of the milk. Add half the remaining milk. Add the rest of the milk.",
  )
    == "Add a third of the milk (1/3 cup). Add half the remaining milk (1/3 cup). Add the rest of the milk (1/3 cup)."
  expect guided(
    "1 cup sugar; 3 eggs",
    "Whisk 2 tbsp sugar and an egg. Add the remaining sugar and eggs.",
  ) == "Whisk 2 tbsp sugar and an egg. Add the remaining sugar (7/8 cup) and eggs (2)."
  expect guided(
    "3 garlic cloves; 90 g ham",
    "Fry a garlic clove, the ham (50 g) and all but 1 clove of garlic. Add remaining garlic.",
  )
    == "Fry a garlic clove, the ham (50 g) and all but 1 clove of garlic (1 clove). Add remaining garlic (1 clove). [left_over: ham]"
}

test "asking for too much is flagged, and gets what's left" {
  expect guided(
    "90 g butter",
    "Melt 60 g butter. Add half the butter. Dot with the remaining butter.",
  )
    == "Melt 60 g butter. Add half the butter (only 30 g left). Dot with the remaining butter."
      + " [used_twice: half the butter] [used_twice: the remaining butter]"
}

test "an unclear amount keeps its wording" {
  for (method, mention) in [
    ("Add some of the cheese.", "some of the cheese"),
    ("Add 20-30 g cheese.", "20-30 g cheese"),
    ("Add 2 slices of cheese.", "2 slices of cheese"),
    ("Put 10 g cheese on each.", "10 g cheese"),
  ] {
    recipe = recipe_from("90 g cheese", method)
    expect shown(recipe) == "{method} [unclear: {mention}]"
    expect recipe.ingredients[0].unused == "90" and recipe.ingredients[0].is_uncertain
  }
}

test "part of a range leaves nothing over, and \"plus extra\" covers a little" {
  expect guided("2-3 tbsp oil", "Heat 2 tbsp oil.") == "Heat 2 tbsp oil."
  expect guided("2-3 tbsp oil", "Heat 2-3 tbsp oil.") == "Heat 2-3 tbsp oil."
  expect guided("90 g flour, plus extra", "Scatter a little flour. Sift the flour.")
    == "Scatter a little flour. Sift the flour (90 g)."
}

test "using only the extra leaves the listed amount unused" {
  expect amounts("1 cup butter, plus extra", "Use some butter.") == "butter [never_used]"
}

test "a portion isn't lost on the way to its name" {
  expect amounts("2 x 400 g tins tomatoes", "Add 1 tin of tomatoes. Add the rest.")
    == "1 can tomatoes | 1 can tomatoes"
  half = each("half the brown rice", "half of the 200 g rice", "100 g cut-up rice")
  expect amounts("200 g rice", "Add {half}. Add the rest.") == "100 g rice | 100 g rice"
  expect amounts("4 eggs", "Add 1 of the 4 eggs. Add the rest.") == "1 egg | 3 eggs"
  expect amounts("200 g chocolate", "Melt the 70% dark chocolate.") == "200 g chocolate"
  expect amounts("9 g sugar", "Add part of the sugar.") == " [unclear]"
  expect amounts("2 leeks", "Slice the white part of the leeks.") == "2 leeks"
}

test "what only looks like a description, a verb or something kept back changes no portion" {
  expect amounts("8 g ham", "Add the first half of the ham. Add the rest.") == "4 g ham | 4 g ham"
  expect amounts("8 g mince; 1 egg", "Fry the egg and mince {each("5", "a few")} minutes.")
    == "1 egg, 8 g mince"
  expect amounts("8 g ham", "Fill 2 tins using ham.") == "8 g ham"
  gap = each("1\" around the edge", "2 in at the edge")
  expect amounts("8 g ham", "Spread the ham, leaving {gap}.") == "8 g ham"
  liquid = each("a ladleful", "a splash", "a cup")
  expect amounts("8 g pasta", "Boil the pasta. Drain the pasta, reserving {liquid}.")
    == "8 g pasta | "
  expect amounts("9 olives", "Drain the olives, reserving 2. Add the reserved olives.")
    == "7 olives | 2 olives"
}

test "a portion is the same however its food is described" (draws: [u8; 2]) {
  (portion, first, rest): (Str, Str, Str) = each(
    ("half the", "4 cans", "4 cans"),
    ("a quarter of the", "2 cans", "6 cans"),
    ("800 g", "2 cans", "6 cans"),
    ("800 g of the", "2 cans", "6 cans"),
    ("2 {pick("cans|tins", draws[0])}", "2 cans", "6 cans"),
    ("2 {pick("cans|tins", draws[0])} of", "2 cans", "6 cans"),
    ("half a {pick("can|tin", draws[0])} of", "1/2 can", "7 1/2 cans"),
    ("a quarter of the 8 {pick("cans|tins", draws[0])} of", "2 cans", "6 cans"),
    ("800 g of the 3200 g", "2 cans", "6 cans"),
  )
  described = pick(
    "|chopped |Italian |roast |brown |cut-up |chopped up |100% Italian |lovely chopped Italian ",
    draws[1],
  )

  sentence = "Add {portion} {described}tomatoes."
  recipe = recipe_from("8 x 400 g tins tomatoes", "{sentence} Add the rest.")
  expect (sentence, outcomes(recipe)) == (sentence, ["{first} tomatoes", "{rest} tomatoes"])
}

test "a portion that can't be worked out never gets it all" (draw: u8) {
  portion = pick(
    "part of the|the majority of the|the bulk of the|2 bowls of|half a pot of|1 jug of the"
      + "|some of the lovely organic free range",
    draw,
  )
  expect (portion, outcomes(recipe_from("8 eggs", "Add {portion} eggs.")))
    == (portion, ["[unclear]"])
}

test "to quarter something isn't to take a quarter of it" {
  expect amounts("4 onions", "Quarter the onions. Fry the onions.") == "4 onions | "
  expect amounts("4 onions", "Add quarter of the onions. Add the rest.") == "1 onion | 3 onions"
}

test "after a share, \"quarter the\" is \"a quarter of the\"" (draws: [u8; 4]) {
  share = pick(
    "half the flour|a third of the flour|half the remaining flour|half the batter|half the kimchi"
      + "|half the dry ingredients",
    draws[0],
  )
  start = pick("Mix|Add|Use", draws[1]) + " {share}" + pick(" and|,|, then|, the egg and", draws[2])
  name = pick("butter|soft butter|remaining butter|soy|wet ingredients|sauce and butter", draws[3])

  list = "200 g flour; 100 g butter; 1 egg; 4 tbsp soy sauce"
  last: Text = "Add the remaining ingredients."
  sentence = "{start} quarter the {name}."
  expect (sentence, outcomes(recipe_from(list, "{sentence} {last}")))
    == (sentence, outcomes(recipe_from(list, "{start} a quarter of the {name}. {last}")))
}

test "\"quarter\" is a verb with no share in its sentence, or no \"the\"" {
  method = each(
    "Add half the flour. Quarter the onions.",
    "Add the remaining flour and quarter the onions.",
    "Add 1/2 cup flour and quarter the onions.",
    "Add the flour, reserving half, and quarter the onions.",
    "Add half the flour and quarter 4 onions.",
  )
  expect unused(recipe_from("2 cups flour; 4 onions", method))[1] == "0"
}

test "\"a further\" is read as \"another\" is" {
  verb = each("Add", "Stir in", "Top with", "Fry", "Stir, then")
  amount = each(
    "50 g flour",
    "50 g of the flour",
    "third of the flour",
    "third",
    "50 g",
    "egg",
    "2 eggs",
    "tablespoon of oil",
    "2 tbsp honey",
    "cup of the cooking water",
    "splash of milk",
    "5 minutes",
    "minute",
  )
  [further, another] = ["a further", "another"].map(words_for_more => {
    method = "Add an egg, 1 tbsp oil and a third of the flour. {verb} {words_for_more} {amount}."
    doubled_card("300 g flour; 4 eggs; 3 tbsp oil", method).replace(words_for_more, "#")
  }) else panic("there are two")

  expect further == another
}

test "a further amount is no food" with scenarios {
  paste = """
    Dough

    Ingredients
    300 g flour
    200 ml milk

    Method
    Mix 250 g flour with the milk. Add a further 50 g flour. Knead for a further 5 minutes.
    """
  output = """
    Dough

    1. Mix 250 g flour with the milk (200 ml).
       + 250 g flour
       + 200 ml milk
    2. Add a further 50 g flour.
       + 50 g flour
    3. Knead for a further 5 minutes.
       timer 5:00

    """
  expect_output("--format text", paste, output)
}
