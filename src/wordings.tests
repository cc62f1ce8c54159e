// Draws the many ways to word one thing, and expects each to mean what a cook would take it to.
import ./convert { convert }
import ./tests/drawn { helping, run_of }
import ./tests/helpers {
  amounts_of, doubled_card, expect_apart, outcomes, paste_of, pick, pick_from, recipe_from,
  sentences_of, words,
}

test "an amount is flagged as never listed just when it's of a food" (draw: u8) {
  for (food, is_flagged) in [("", false), (" of honey", true), (" of kimchi", true)] {
    sentence = "Add {helping(draw)}{food} at a time."
    flags = recipe_from("1 egg", "Fry the egg. {sentence}").flags
    expect (sentence, flags.any(flag => flag.kind is :never_listed)) == (sentence, is_flagged)
  }
}

// Returns the peppers that a sentence adds, and the vegetable's name, and then the seasoning's.
fn peppers_added(sentence: Text, draws: [u8; 2]) -> (List<Text>, Text, Text) {
  vegetable = pick("red pepper|pepper|large green pepper|bell pepper", draws[0])
  seasoning = pick("pepper|black pepper|freshly ground pepper", draws[1])
  recipe = recipe_from("1 {vegetable}; 1 onion; 1 tsp cumin; salt and {seasoning}", sentence)
  added = recipe.steps[0].ingredients.map(added => added.display)
  (added.filter(display => display.contains("pepper")), "1 {vegetable}", seasoning)
}

test "the pepper is the vegetable, anywhere in a run" (order: [u8; 6], draws: [u8; 4]) {
  run = run_of(["pepper", "onion", pick("sauce|tomato sauce|pancetta|ham|cumin", draws[0])], order)
  sentence = pick(
    "Slice the pepper.|Add the {run}.|Fry the {run}, then season with cumin.|Top with the {run}."
      + "|Add the remaining {run}.|Add the salt, cumin and the pepper.|Season the {run} with salt.",
    draws[1],
  )

  (added, vegetable, _) = peppers_added(sentence, [draws[2], draws[3]])
  expect (sentence, added) == (sentence, [vegetable])
}

test "pepper is the seasoning beside salt, or after \"season with\"" (
  order: [u8; 6],
  draws: [u8; 4],
) {
  pair = pick("salt and pepper|pepper and salt|salt, the pepper|pepper, the salt", draws[0])
  sentence = pick(
    "Add the {pair}.|Add {pair}.|Add the {run_of([pair, "onion", "cumin"], order)}."
      + "|Season with the pepper.|Season the onion well with pepper."
      + "|Season with the {run_of(["pepper", "cumin", "sauce"], order)}.",
    draws[1],
  )

  (added, _, seasoning) = peppers_added(sentence, [draws[2], draws[3]])
  expect (sentence, added) == (sentence, [seasoning])
}

test "cooking water adds nothing, and changes no other step" (draws: [u8; 5], has_water: Bool) {
  water = pick("|pasta |potato |farro |starchy |hot |starchy hot |pasta's ", draws[0])
    + pick("cooking water|cooking water|cooking liquid", draws[1])
  portion = pick(
    "the|100 ml of the|100 ml|a splash of|half the|the reserved|the remaining|a little|a mug of",
    draws[2],
  )
  sentence = pick(
    "Add {portion} {water}.|Reserve {portion} {water}.|Drain, saving {portion} {water}."
      + "|Loosen with {portion} {water}.",
    draws[3],
  )
  method = sentences_of(
    pick(
      "Boil the pasta and potatoes in the water.;Add the milk."
        + "|Boil half the pasta.;Add the remaining ingredients.",
      draws[4],
    )
  )

  list = "300 g pasta; 2 potatoes; 1 cup milk{if has_water { "; 2 l water" } else { "" }}"
  expect_apart(list, method, 1, sentence, "")
}

test "cooking water is never what a later \"the rest\" is the rest of" {
  water = each("pasta water", "cooking water", "pasta cooking water")
  method = sentences_of("Add half the milk.;Add the rest.")
  expect_apart("2 cups milk", method, 1, "Add half the {water}.", "")
  recipe = recipe_from("2 cups milk", "Add half the milk and {water}. Add the rest.")
  expect outcomes(recipe) == ["1 cup milk", "1 cup milk"]
}

test "saying what something is made from changes nothing" (draws: [u8; 3]) {
  product = pick("vinegar|stock|broth|oil|ketchup|noodles|jam|syrup", draws[0])
  source = pick("rice|apple|apple cider|garlic|tomato|veg|vegetable|chilli", draws[1])
  lead = pick("the|half the|20 g|20 g of the|the remaining|a little", draws[2])
  list = "60 g {product}; 200 g rice; 2 apples; 2 cloves garlic; 4 tomatoes; 1 chilli; 2 carrots"
  last: Text = "Add the remaining ingredients."
  sentence = "Add {lead} {source} {product}."
  expect (sentence, outcomes(recipe_from(list, "{sentence} {last}")))
    == (sentence, outcomes(recipe_from(list, "Add {lead} {product}. {last}")))
}

test "the name that's on the list means that line, whatever its synonyms" (draw: u8) {
  (one, other): (Str, Str) = each(
    ("red pepper", "yellow pepper"),
    ("green pepper", "capsicum"),
    ("breadcrumbs", "panko"),
    ("double cream", "whipping cream"),
    ("prawns", "shrimp"),
  )
  list = if draw % 2 == 0 { "80 g {one}; 60 g {other}" } else { "60 g {other}; 80 g {one}" }
  recipe = recipe_from(list, "Add half the {one}. Add the {other}. Add the remaining {one}.")
  expect outcomes(recipe) == ["40 g {one}", "60 g {other}", "40 g {one}"]
}

test "no mark or label before a listed line changes what the steps get" (draws: [u8; 3]) {
  mark = pick("●|◦|▪|■|□|‣|⁃|➤|→|✓|✔\u{fe0f}|—|+|>|- [ ]|- [x]|\u{f0b7}|🥚|\u{200b}", draws[0])
  label = pick("|Optional: |Topping: |For the filling: ", draws[1])
  line = pick("200 g flour|2 eggs, beaten|1 cup (120 g) flour|salt and pepper|½ onion", draws[2])
  if line.starts_with("salt") and not label.is_empty() { return }  // A label needs a quantity.

  method = "Add half the flour, eggs, onion, salt and pepper."
  marked = "{mark}{each(" ", "\t", "")}{label}{line}"
  expect (marked, outcomes(recipe_from(marked, method)))
    == (marked, outcomes(recipe_from(line, method)))
}

test "a bullet is no part of a step" (draw: u8) {
  bullet = pick("●|◦|▪|■|□|‣|⁃|➤|→|✓|✔\u{fe0f}|- [ ]|\u{f0b7}", draw)
  recipe = convert(words, "{bullet} 2 eggs\n{bullet} Boil the eggs\n{bullet} Serve")[0]
  expect (bullet, recipe.steps.map(step => step.text)) == (bullet, ["Boil the eggs (2)", "Serve"])
}

test "a food with two others in its name is neither of them" {
  (first, second): (Str, Str) = each(
    ("garlic", "salt"),
    ("onion", "salt"),
    ("celery", "salt"),
    ("almond", "butter"),
    ("cashew", "butter"),
    ("hazelnut", "butter"),
    ("peanut", "butter"),
    ("nut", "butter"),
    ("apple", "butter"),
    ("cocoa", "butter"),
    ("lemon", "pepper"),
    ("coconut", "water"),
  )
  add = "Add {each("the", "half the", "5 g")} {first} {second}."
  method: List<Text> = ["Add the {first} and {second}."]
  expect_apart("9 g {first}; 8 g {second}", method, 0, add, "[never_listed]")

  listed =
    recipe_from("9 g {first}; 8 g {second}; 10 g {first} {second}", ([add] + method).join(" "))
  expect outcomes(listed)[0].ends_with(" g {first} {second}")
  expect outcomes(listed)[1] == "9 g {first}, 8 g {second}"
}

test "a kind of flour or milk isn't what it's made from" {
  (source, food): (Str, Str) = each(
    ("rice", "flour"),
    ("chickpea", "flour"),
    ("coconut", "flour"),
    ("oat", "flour"),
    ("rice", "milk"),
    ("cashew", "milk"),
    ("coconut", "cream"),
    ("coconut", "sugar"),
  )
  method: List<Text> = ["Add the {source}."]
  expect_apart("9 g {source}", method, 0, "Add the {source} {food}.", "[never_listed]")
  expect outcomes(recipe_from("8 g {source} {food}", "Add the {food}.")) == ["8 g {source} {food}"]
}

test "garlic salt is still dry, and garlic butter is still made from what's listed" {
  list = "1 g garlic salt; 2 g almond butter; 3 g garlic; 4 g butter"
  method = "Mix the garlic and butter. Add the dry ingredients. Add the wet ingredients."
    + " Spread the garlic butter."
  expect outcomes(recipe_from(list, method))
    == ["3 g garlic, 4 g butter", "1 g garlic salt", "2 g almond butter", ""]
}

// Pairs each food in the vocabulary with each of its varieties, but not an egg with its parts.
fn varieties() -> List<(Text, Text)> {
  words.foods
    .flat_map(variety => variety.kinds.map(kind => (words.foods[kind].name, variety.name)))
    .filter(((food, _)) => food != "egg")
}

test "a more exact name is never listed once other names have had it all" (draws: [u8; 2]) {
  for (food, variety) in varieties() {
    first = pick(
      "Add the {food}.|Add half the {food}, then the rest.|Add 8 g {food}.|Mix everything and the egg.",
      draws[0],
    )
    uses = if first.starts_with("Mix") {
      "Stir the {variety}.|Wait until the {variety} is hot."
    } else {
      "Add the {variety}.|Dust with {variety}.|Add 2 g {variety}.|Add the remaining {variety}."
        + "|Remove the {variety}."
    }

    expect_apart("8 g {food}; 1 egg", [first], 1, pick(uses, draws[1]), "[never_listed]")
  }
}

test "a more exact name means the listed food while there's some, and goes on doing so" (draw: u8) {
  method = pick(
    "Add the X.;Add the X.|Add half the Y.;Add the remaining X.;Stir the X."
      + "|Add half the X.;Add the remaining Y.;Add 2 g X.|Chop the X.;Add half.;Add the rest.;Stir the X.",
    draw,
  )

  for (food, variety) in varieties() {
    plain = method.replace("Y", food)
    exact = sentences_of(plain.replace("X", variety))
    expect (exact, outcomes(recipe_from("8 g {food}", exact.join(" "))))
      == (
        exact,
        outcomes(recipe_from("8 g {food}", sentences_of(plain.replace("X", food)).join(" "))),
      )
  }
}

test "a variety isn't missing if it's a part, is on the line, or there's still some" {
  (list, method): (Str, Str) = each(
    ("2 eggs", "Separate the eggs. Whisk the egg whites. Add the yolks."),
    ("9 g nuts, almonds or pecans", "Chop the nuts. Add the almonds."),
    ("9 g sugar or icing sugar", "Sift the sugar. Add the icing sugar."),
    ("9 g flour, plus extra", "Add the flour. Dust with bread flour."),
    ("pepper", "Season with pepper. Season with black pepper."),
    ("9 g sugar; For the top:; 5 g sugar", "Add the sugar. Stir the caster sugar."),
    ("9 g sugar", "Sift the powdered sugar. Add the icing sugar."),
  )
  expect recipe_from(list, method).flags.all(flag => flag.kind is not :never_listed)
}

test "a variety of the dish's food is missed, but not the dish itself" {
  paste = "Hot chocolate\n9 g chocolate\nMelt the chocolate. Top with white chocolate."
  expect outcomes(convert(words, paste)[0]) == ["9 g chocolate", "[never_listed]"]
  expect convert(words, "Spaghetti\n9 g pasta\nBoil the pasta. Serve the spaghetti.")[0].flags
    .is_empty()
}

test "a T that's hyphenated to a word only describes it" {
  described = each("T-bone", "t-bone", "T\u{2011}Bone", "large T-bone", "T-shaped")
  quantity = each("2", "two", "2-3", "2 x 300 g")
  plain = recipe_from("{quantity} steaks", "Fry 1 steak. Fry the remaining steaks.")
  list = "{quantity} {each("", "{described} ")}steaks"
  recipe = recipe_from(list, "Fry 1 {described} steak. Fry the remaining {described} steaks.")
  expect recipe.flags.is_empty() and recipe.ingredients[0].unit is none
  expect recipe.steps.map(step => step.ingredients[0].amount)
    == plain.steps.map(step => step.ingredients[0].amount)
}

test "a unit is still one before a hyphen, and so is a T before a space" {
  (line, unit) = each(("2 T bone broth", "tbsp"), ("200g-flour", "g"), ("2 T-3 T oil", "tbsp"))
  expect recipe_from(line, "Stir.").ingredients[0].unit == unit
}

test "a step reads a quantity as the list does" {
  (quantity, amount) = each(
    ("1 cup minus 2 tbsp", "210 ml"),
    ("1 cup less 1 tsp of the", "235 ml"),
    ("1 cup plus 2 tbsp", "270 ml"),
    ("1.250 ml", "1250 ml"),
    ("1 000 ml", "1000 ml"),
  )
  sentence = "{each("Add", "Heat", "Add the remaining")} {quantity} milk."
  expect (sentence, outcomes(recipe_from("2000 ml milk", sentence)))
    == (sentence, ["{amount} milk"])
}

test "a word for a unit's size is read as \"large\" is" (draws: [u8; 4]) {
  size = pick("thick|thin|fat|plump", draws[0])
  line = pick(
    "4 # slices of ham|4 # slices ham|ham, 4 # slices|a # slice of ham|# slice of ham"
      + "|2-4 # rashers of ham|4 fresh # slices (90 g) ham|4 # strips of ham|a few # slices of ham",
    draws[1],
  )
  sentence = pick(
    "Add 2 # slices of ham.|Add a # slice of the ham.|Add the remaining # slices.|Add 1 # clove garlic."
      + "|Add the first # slice of ham.|Add the ham, reserving 1 # slice.|Add a # pinch of salt."
      + "|Add 2 # strips of ham.|Add 2 # handfuls rocket.|Cut the ham into # slices.",
    draws[2],
  )

  // The word may be in another name too.
  other = pick("1 egg|9 g duck fat|9 ml thick cream|9 g thin noodles", draws[3])
  [sized, large] = [size[..], "large"].map(word => {
    doubled_card(
      "{line}; 3 # cloves of garlic; {other}".replace("#", word),
      sentence.replace("#", word),
    )
  }) else panic("there are two")

  expect sized.replace(size, "large") == large.replace(size, "large")
}

test "\"thick\", \"thin\" and \"fat\" are part of a name unless a unit follows" {
  (line, sentence) = each(
    ("100 ml thick cream", "Add the cream."),
    ("50 g duck fat", "Add the fat."),
    ("50 g duck fat", "Add the fat piece by piece."),
    ("50 g duck fat", "Use the fat instead of that."),
    ("50 g fat", "Melt the fat."),
    ("4 thin sausages", "Fry the sausages."),
  )
  expect outcomes(recipe_from(line, sentence)) == [line]
}

// Returns an amount, a name, and a method that uses some of it.
fn listed_food(draws: [u8; 2]) -> (Text, Text, Text) {
  foods: [(Str, Str, Str)] = [
    ("200 ml|1 1/2 cups|½ l|2-3 tbsp|about 200ml|1 cup (240 g)", "Milk", "Add 1 tbsp milk."),
    ("100 g|1 lb 2 oz|1.000 g|100 - 150 g|half a pound", "Butter", "Add half the butter."),
    ("2|two|1/2|2 or 3|a dozen", "Onions", "Fry the onions."),
    ("400 g tin|2 x 400 g tins|1 (14 oz) can", "Tomatoes", "Add 200 g tomatoes."),
    ("3|2-3", "Garlic cloves", "Add a clove of garlic."),
    ("a pinch|pinch|1 tsp|a little", "Salt", "Add the salt."),
    ("50 g|2 tbsp", "Gochujang", "Add the gochujang."),
    ("1 cup|2 tbsp", "Flour", "Dust a tin with flour. Mix the dry ingredients. Add 10 g flour."),
  ]

  (amounts, name, method) = pick_from(foods, draws[0])
  (pick(amounts, draws[1]), name, method)
}

test "an amount after a name and its note is the same as one before them" (
  foods: [u8; 2],
  draws: [u8; 3],
  is_scaled: Bool,
) {
  (amount, name, method) = listed_food(foods)
  note = pick(
    "|, chopped| (plain)| (cold), cut up|, cut in 4| (70%)|, 2% fat| (120 g)|, for frying"
      + "|, plus 20 g extra|, 2 cm cubes| (at 20 C: no more)| - the best| at room temperature",
    draws[0],
  )
  after = pick("|, divided| (optional)|.", draws[1])
  lines: List<Text> = [
    "{name}{note}: {amount}{after}",
    "{name}{note} – {amount}{after}",
    "| {name}{note} | {amount}{after} |",
    "- **{name}**{note}{if note.ends_with(")") { "" } else { ":" }} {amount}{after}",
  ]

  line = pick_from(lines, draws[2])
  first = "{amount} {name}{note}{after}"
  expect (line, amounts_of(paste_of("{line}; 1 egg", method), is_scaled))
    == (line, amounts_of(paste_of("{first}; 1 egg", method), is_scaled))
}

test "a line of the list is the same if it's broken after its amount" (
  lines: [u8; 3],
  draws: [u8; 4],
  is_scaled: Bool,
) {
  var whole = "", broken = ""
  for line in lines {
    parts = pick(
      "2;eggs|1/2;lemon|1;½;cups;milk|20 g;butter|200;g;flour|2-3;tbsp;oil|a pinch;salt"
        + "|2;cloves;garlic|2;400 g tins tomatoes|400 g tin;chickpeas|3 large;onions, sliced"
        + "|1.5;kohlrabi (200 g each)|100 g;70% chocolate|1 cup;(200 g);rice|250 g;dough",
      line,
    )
    whole.add("{parts.replace(";", " ")}\n")
    broken.add("{parts.replace(";", pick("\n|\n\n|\n- ", draws[0]))}\n")
  }

  top = pick("Ingredients\n|Stew\n\nIngredients\nFor the stew:\n|Stew\n\n|", draws[1])
  method =
    pick("Method\n|\n|\n1\n", draws[2]) + pick("Mix everything.|Fry half the eggs.", draws[3])
  expect (broken, amounts_of(top + broken + method, is_scaled))
    == (broken, amounts_of(top + whole + method, is_scaled))
}

test "a name that begins like a verb keeps its count, between the headings" {
  name = each("Brown onions", "Butter beans", "Roast potatoes, cold", "Cream crackers")
  count = each("1", "2", "1.5")
  expect amounts_of(paste_of("{each("", "- ")}{count} {name}.", "Mix everything."), true)
    == amounts_of(paste_of("{count} {name}", "Mix everything."), true)
}

test "no part of a time with a colon is an amount of food" {
  start = each("Grate the cheese.", "Add 50 g cheese.", "Slice the cheese and")
  verb = each("Microwave", "fry", "Add")
  card_for =
    doubled_card("200 g cheese", "{start} {verb} 2:30 minutes. Set half aside. Add the rest.")
  expect card_for.replace("2:30 minutes", "150 seconds")
    == doubled_card("200 g cheese", "{start} {verb} 150 seconds. Set half aside. Add the rest.")
}
