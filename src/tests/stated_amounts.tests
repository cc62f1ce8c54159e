// The amounts that a step states, which a scaled recipe gives again as "(now …)".
import server/scenarios
import ../main { expect_output }
import ./helpers { doubled, expect_doubled, pick, pick_from, recipe_from }

test "the scaled amount follows the stated one, in the step's unit" {
  expect_doubled(
    "1 kg butter",
    each(
      "Add 50 g [now 100 g] of the butter.",
      "Add about 1 lb 2 oz [now 2 1/4 lb] butter.",
      "Add 1 cup (227 g) [now 2 cups] butter.",
      "Add all but 30 g [now 60 g] of the butter [1 47/50 kg].",
      "Add 20 more grams [now 40 g] of butter.",
      "Add a further 20g [now 40 g] butter.",
      "Add half of the 200 g [now 400 g] butter.",
      "Add 50 g [now 100 g] of the 200 g [now 400 g] butter.",
      "Add 2 kg [now 4 kg] butter [only 2 kg left].",
    ),
  )

  expect_doubled(
    "2-3 tbsp oil",
    each(
      "Heat 2-3 tablespoons [now 4 to 6 tbsp] oil.",
      "Heat the last tablespoon [now 2 tbsp] of oil.",
      "Heat another tsp [now 2 tsp] of oil.",
    ),
  )

  expect_doubled("1 tsp salt; 1 tsp cumin", "Add 1 tsp [now 2 tsp] each of salt and cumin [2 tsp].")
}

test "the scaled amount follows the name if there's no unit" {
  expect_doubled(
    "4 eggs",
    each(
      "Add an egg [now 2], then another egg [now 2].",
      "Add 2 large eggs [now 4].",
      "Add a further 2 eggs [now 4].",
      "Add 2 of the eggs [now 4].",
      "Add 2 [now 4] of the 4 eggs [now 8].",
      "Add half of the 4 eggs [now 8].",
      "Add half an egg [now 1].",
      "Add all but 1 egg [now 2] [6].",
      "Add two 50 g eggs [now 4].",
    ),
  )
}

test "what's counted in a unit keeps it, and a pack keeps its size" {
  expect_doubled(
    "4 cloves garlic; 2 x 400 g tins tomatoes",
    each(
      "Fry 2 garlic cloves [now 4 cloves].",
      "Fry a garlic clove [now 2 cloves].",
      "Fry 2 fat cloves [now 4 cloves] of garlic.",
      "Add a 400 g tin [now 2 cans] of tomatoes.",
      "Add 2 x 400 g tins [now 4 cans] tomatoes.",
      "Add the 400 g tins of tomatoes.",
    ),
  )
}

test "an amount is scaled even if its food isn't listed, has no amount or went in before" {
  expect_doubled(
    "salt; 90 g ham",
    each(
      "Add 1/2 tsp [now 1 tsp] salt.",
      "Add a pinch [now 2 pinches] of salt.",
      "Add 600 ml [now 1200 ml] water and 2 tbsp [now 4 tbsp] gochujang.",
      "Add a scant 1/2 cup [now 1 cup] milk and 2 c [now 4 cups] water.",
      "Add up to 50 ml [now 100 ml] water.",
      "Chop an onion [now 2] finely.",
      "Grate a 2 cm piece [now 4 cm] of ginger.",
      "Fry the ham [180 g]. Remove 20 g [now 40 g] of the ham.",
    ),
  )
}

test "a listed food is never taken for equipment" {
  expect_doubled("400 g oven chips", "Bake 100 g [now 200 g] of the oven chips.")
}

test "shares, turns, sizes and temperatures get no scaled amount" {
  expect_doubled(
    "2 eggs; 1 kg chicken; 90 g 70% chocolate; oil",
    each(
      "Add half the eggs [2] and a third of the chicken [2/3 kg].",
      "Add 50% of the eggs [2].",
      "Add the first egg [2].",
      "Roast a chicken [2 kg].",
      "Melt the 70% chocolate [180 g].",
      "Heat 2 cm of oil.",
      "Fry in 180C oil.",
      "Bake in a water bath.",
      "Make a pesto.",
    ),
  )
}

fn first_flag(list: Str, method: Str) -> Text {
  recipe = doubled(list, method)
  expect recipe.steps[0].text == recipe.steps[0].original
  recipe.flags[0].message
}

test "an unclear mention keeps its wording, and says so if it states an amount" {
  expect first_flag(
    "90 g butter; 3 eggs; 9 g brown sugar; 9 g white sugar",
    each(
      "Add 1 tbsp butter.",
      "Add 10-20 g butter.",
      "Add 2 cm of butter.",
      "Add up to 20 g butter.",
      "Add all but 1 tbsp of the butter.",
      "Top each with an egg.",
      "Add 5 g sugar.",
      "Add 5 g of the dry ingredients.",
    ),
  ).ends_with(". It isn't scaled.")

  for method in ["Add some of the butter.", "Top each with half the butter."] {
    expect not first_flag("90 g butter", method).contains("scaled")
  }

  expect not first_flag("9 g ham", "Fry for 5 minutes.").contains("scaled")
  expect not doubled("9 g ham", "Add 20 g ham and 5 ml oil.").flags
    .any(flag => flag.message.contains("scaled"))
}

test "what's kept back is given again, wherever it comes" {
  expect_doubled(
    "90 g cheese; 4 eggs; 200 g pasta",
    each(
      "Add the cheese [140 g], reserving 20 g [now 40 g].",
      "Add the cheese [140 g], keeping 20 g [now 40 g] of the cheese back.",
      "Stir the cheese [140 g] into the sauce, reserving 20 g [now 40 g]. Add the reserved cheese [40 g].",
      "Stir the cheese [180 g] into the sauce, reserving 20 g [now 40 g].",
      "Add the cheese [90 g], reserving half.",
      "Add the eggs [6], reserving 1 [now 2] for the top.",
      "Add the eggs [6], reserving an egg [now 2].",
      "Boil the pasta [400 g]. Drain the pasta, reserving a cup [now 2 cups].",
      "Drain the pasta [400 g], reserving 1 cup [now 2 cups] of the cooking water.",
      "Add the eggs [8], leaving 2 cm between them.",
      "Add the eggs [8], leaving 2 in between.",
    ),
  )
}

test "food that's made along the way, or isn't named, is given again" {
  expect_doubled(
    "90 g sugar; 4 eggs; 9 sheets lasagne",
    each(
      "Add 100 ml [now 200 ml] pasta water and toss in the pan.",
      "Stir 2 tbsp [now 4 tbsp] of the egg mixture into 200 ml [now 400 ml] sauce.",
      "Add another cup [now 2 cups] of the cooking liquid, then 2 more tbsp [now 4 tbsp].",
      "Add a splash [now 2 splashes] of pasta water.",
      "Add 2 ladles [now 4 ladles] of the pasta water and 1 mug [now 2 mugs] of rice.",
      "Scatter 2 handfuls [now 4 handfuls] rocket on top.",
      "Add 2 tbsp. [now 4 tbsp] water, and between 1 and 2 cups [now 2 to 4 cups] stock.",
      "Reduce to about 200 ml [now 400 ml].",
      "Weigh the sugar [180 g], about 90 g [now 180 g].",
      "Add the sugar (50 g [now 100 g]).",
      "Add half the sugar [90 g] (45 g [now 90 g]).",
      "Add 50 g [now 100 g] sugar (1/4 cup [now 1/2 cup]).",
      "Add the eggs (2 [now 4]), then add 1 [now 2] more.",
      "Grate the sugar. Add 50 g [now 100 g]. Add the remaining sugar [80 g].",
      "Lay 3 sheets [now 6 sheets] on top.",
    ),
  )
}

test "cookware, shapes, times and temperatures stay as they are" {
  expect_doubled(
    "4 eggs; 400 ml milk; 2 slices ham; 1 tin tomatoes",
    each(
      "Heat the oven to 180C, 160 C fan, 350°F or gas mark 4.",
      "Chill at 4C overnight, or freeze at -18C.",
      "Use a 24 cm pan, a 2 litre dish, two 900 g loaf tins or the 1 litre jug.",
      "Use a 9 x 13 inch (3 litre) baking dish, a 12-cup muffin tin or a 2 lb tin.",
      "Use a dish (about 2 litres), or one that holds 3 pints.",
      "Divide between 2 tins, or pour into 250 ml jars.",
      "Line 2 tins with 2 sheets of baking paper and a piece of string.",
      "Shape into 12 balls, or into 50 g balls, or cut into 4 slices or 2 cm pieces.",
      "Pour into 4 cups, or divide among 6 cups.",
      "Divide into 8, about 50 g each.",
      "Stir with a teaspoon, using a 1/4 cup measure.",
      "Add 5 to 10 minutes, and keep 2 days.",
      "Add 2 layers of sauce, and 2 minutes of heat.",
      "Add the milk [800 ml], 2 tbsp at a time, and add one at a time.",
      "Add 2 eggs [now 4] (100 g).",
      "Add 1 tin [now 2 cans] tomatoes (400 g).",
    ),
  )
}

test "a bracket never lands in the next mention" {
  expect_doubled("90 g butter", "Use 1 part of the butter.")
  expect_doubled("90 g butter", "Now 70% part of 2 butter serve.")
}

test "an unclear mention's amount isn't given again, even if it comes later" {
  expect first_flag(
    "90 g butter",
    each(
      "Add the butter, reserving 1 tbsp.",
      "Add the butter, reserving 2 spoonfuls.",
      "Stir the butter into the sauce, reserving 1 tbsp. Add the reserved butter.",
      "Add the butter (1 tbsp).",
      "Add 1 tbsp butter (14 g).",
      "Add some of the butter (about 20 g).",
      "Add 2 spoonfuls of the butter.",
    ),
  ).ends_with(". It isn't scaled.")

  recipe = doubled("90 ml milk", "Add half the milk. Stir in 20 ml.")
  expect recipe.steps[1].text == "Stir in 20 ml."
  expect recipe.flags[0].message.ends_with("It isn't scaled.")
}

test "a card gives each stated amount again" with scenarios {
  paste = """
    Baked eggs

    Ingredients
    1 onion
    3 eggs
    50 g butter
    100 g cheese
    salt

    Method
    Fry the onion in 20 g of the butter. Add an egg and 1/2 tsp salt. Add 2 eggs and the remaining butter. Stir in all but 30 g of the cheese. Top with the remaining cheese. Bake at 180C for 10 minutes.
    """
  output = """
    Baked eggs
    Scaled by 2. Times and pan sizes are as written.

    You need:
    - 2 onions
    - 6 eggs
    - 100 g butter
    - 200 g cheese
    - salt

    1. Fry the onion (2) in 20 g (now 40 g) of the butter.
       + 2 onions
       + 40 g butter
    2. Add an egg (now 2) and 1/2 tsp (now 1 tsp) salt.
       + 2 eggs
       + salt
    3. Add 2 eggs (now 4) and the remaining butter (60 g).
       + 4 eggs
       + 60 g butter
    4. Stir in all but 30 g (now 60 g) of the cheese (140 g).
       + 140 g cheese
    5. Top with the remaining cheese (60 g).
       + 60 g cheese
    6. Bake at 180C for 10 minutes.
       timer 10:00

    """
  expect_output("--format text --scale 2", paste, output)
}

test "a card gives the amounts of water and of what's reserved again" with scenarios {
  paste = """
    Rice
    Prep: 5 mins | Serves 4-6

    Ingredients
    300 g rice
    2-3 tbsp oil
    90 g cheese
    100 g peas

    Method
    Heat the oil. Add the rice and 600 ml water. Add the cheese, reserving 20 g. Add half the peas. Top with the reserved cheese.
    """
  output = """
    Rice
    Prep: 5 mins | Serves 4-6
    Scaled by 1 1/2, to serve 6. Times and pan sizes are as written.

    You need:
    - 450 g rice
    - 3 to 4 1/2 tbsp oil
    - 135 g cheese
    - 150 g peas

    1. Heat the oil (3 to 4 1/2 tbsp).
       + 3 to 4 1/2 tbsp oil
    2. Add the rice (450 g) and 600 ml (now 900 ml) water.
       + 450 g rice
    3. Add the cheese (105 g), reserving 20 g (now 30 g).
       + 105 g cheese
    4. Add half the peas (75 g).
       + 75 g peas
    5. Top with the reserved cheese (30 g).
       + 30 g cheese

    Check:
    - Step 2: "600 ml water" isn't in the ingredient list.
    - No step uses the last 75 g peas.

    """
  expect_output("--format text --serves 6", paste, output)
}

test "a card says which amounts aren't scaled" with scenarios {
  paste = """
    Oat pots

    Ingredients
    200 g (2 cups) oats
    60 g butter
    4 tbsp yogurt
    50 g sugar

    Method
    Toast 1 cup of the oats. Add 1 tbsp butter and some of the sugar. Stir in the remaining oats. Top each bowl with 1 tbsp yogurt.
    """
  output = """
    Oat pots
    Scaled by 1 1/2. Times and pan sizes are as written.

    You need:
    - 300 g oats
    - 90 g butter
    - 6 tbsp yogurt
    - 75 g sugar

    1. Toast 1 cup (now 1 1/2 cups) of the oats.
       + 150 g oats
    2. Add 1 tbsp butter and some of the sugar.
    3. Stir in the remaining oats (150 g).
       + 150 g oats
    4. Top each bowl with 1 tbsp yogurt.

    Check:
    - Step 2: "1 tbsp butter" needs a density, to convert between weight and volume. It isn't scaled.
    - Step 2: "some of the sugar" doesn't say how much.
    - Step 4: "1 tbsp yogurt" seems to be repeated, so its total is unknown. It isn't scaled.

    """
  expect_output("--format text --scale 1.5", paste, output)
}

// What a step is told to add mustn't disagree with what its sentence now says.
test "a step that adds a stated amount says the scaled one" (draws: [u8; 3]) {
  lead = pick("|the |another |the remaining |about |a further ", draws[0])
  amount = pick("2|two|1 1/2|1|3", draws[1])
  food = pick_from(
    [
      "eggs",
      "of the eggs",
      "more eggs",
      "cloves garlic",
      "garlic cloves",
      "large slices of ham",
      "g butter",
      "more g of butter",
      "x 400 g cans tomatoes",
    ],
    draws[2],
  )

  method = "Add {lead}{amount} {food}."
  list = "9 eggs\n9 cloves garlic\n9 slices ham\n9 g butter\n9 cans tomatoes"
  step = recipe_from(list, method, "3").steps[0]
  [added] = step.ingredients else panic("expected one ingredient")
  expect step.text.contains("(now {added.display.trim_suffix(" {added.name}")})")
}
