// A step that gets a food ready, and leaves its amounts to later steps.
import server/scenarios
import ../main { expect_output }
import ./helpers { amounts, outcomes, pick, recipe_from, unused }

test "a first mention can leave the amounts to later steps" {
  expect amounts("8 g cheese", "Grate the cheese. Add half the cheese. Add the remaining cheese.")
    == " | 4 g cheese | 4 g cheese"
  expect amounts("8 g cheese", "Do not add the cheese yet. Add the cheese.") == " | 8 g cheese"
  expect amounts("1 cup water", "Rinse it in cold water. Add the water.") == " | 1 cup water"
}

test "what's prepared whole can be shared out afterwards" {
  expect amounts("2 onions", "Halve the onions. Fry half an onion. Fry the other onions.")
    == " | 1/2 onion | 1 1/2 onions"
  expect amounts("8 g butter", "Melt the butter. Add half the butter. Add the rest.")
    == " | 4 g butter | 4 g butter"
  expect amounts("8 g butter; 1 egg", "Beat the butter and egg. Add half the butter.")
    == "8 g butter, 1 egg |  [used_twice]"
}

test "an amount with no \"of the\" divides a food only if its rest is asked for afterwards" {
  list = "4 cups stock; 2 eggs"
  expect amounts(list, "Boil the eggs. Warm the stock. Use an egg. Add the other egg.")
    == " | 4 cups stock | 1 egg | 1 egg"
  later = each("Add 1 egg, then the rest.", "Add the remaining eggs.")
  expect amounts(list, "Warm the stock. Add 1 cup stock. {later}").starts_with("4 cups stock |  |")
  expect amounts(
    "4 cups stock",
    "Warm the stock. Add 1 cup stock. Use half the soup, then the rest.",
  ) == "4 cups stock |  |  [used_twice]"
}

type Cups = Int where 1 <= it <= 3

test "\"of the\" makes no difference if a later step asks for the rest" (
  cups: Cups,
  draws: [u8; 4],
) {
  first = pick("Warm|Melt|Strain|Chop|Add|Beat the egg and|Boil the rice in", draws[0])
  between = pick("Stir.|Add half the rice.|Add 1 cup stock.|Remove the egg.", draws[1])
  rest = pick(
    "Add the remaining stock.|Pour in the rest of the stock.|Add the rest."
      + "|Add half the remaining stock.|Add remaining 1 cup stock.|Add the remaining ingredients."
      + "|Grease a tin with the remaining stock.|Add the remaining rice and stock.",
    draws[2],
  )

  list = "4 cups stock; 200 g rice; 1 egg"
  add = "{pick("Add|Use|Set aside", draws[3])} {cups} cup"
  bare = recipe_from(list, "{first} the stock. {add} stock. {between} {rest}")
  partitive = recipe_from(list, "{first} the stock. {add} of the stock. {between} {rest}")
  expect outcomes(bare) == outcomes(partitive) and unused(bare) == unused(partitive)
}

test "every way to prepare something gives what chopping it does" (draws: [u8; 2]) {
  verb = each("dice", "slice", "cut", "halve", "quarter", "grate", "peel", "mince", "crush", "mash")
  opening = pick("|Wash and |Heat a pan, then |Roughly |Add the oil and |Next, ", draws[0])
  object = pick(" the onions| onions| an onion| 2 onions| the onions and leeks", draws[1])
  list = "4 onions; 2 leeks; 1 tbsp oil"
  for form in ["{opening}VERB{object}.", "Peel{object}, then VERB."] {
    method: List<Text> = [form.replace("VERB", verb), "Fry the onions."]
    chopped = recipe_from(list, form.replace("VERB", "chop") + " Fry the onions.")
    expect (method, outcomes(recipe_from(list, method.join(" ")))) == (method, outcomes(chopped))
  }
}

test "warming the stock doesn't use it up" with scenarios {
  paste = """
    Risotto
    Ingredients
    4 cups stock
    200 g rice
    Method
    Warm the stock in a pan. Toast the rice. Add 1 cup stock. Add the remaining stock.
    """
  output = """
    Risotto

    1. Warm the stock in a pan.
    2. Toast the rice (200 g).
       + 200 g rice
    3. Add 1 cup stock.
       + 1 cup stock
    4. Add the remaining stock (3 cups).
       + 3 cups stock

    """
  expect_output("--format text", paste, output)
}

test "adding the stock uses it up" with scenarios {
  paste = """
    Broth
    Ingredients
    4 cups stock
    Method
    Add the stock. Add 1 cup stock.
    """
  output = """
    Broth

    1. Add the stock (4 cups).
       + 4 cups stock
    2. Add 1 cup stock.

    Check:
    - Step 2: "1 cup stock" asks for more than is left after step 1.

    """
  expect_output("--format text", paste, output)
}
