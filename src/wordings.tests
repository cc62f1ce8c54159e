// Draws the many ways to word one thing, and expects each to mean what a cook would take it to.
import ./convert { convert }
import ./tests/helpers {
  amounts_of, doubled_card, outcomes, paste_of, pick, pick_from, recipe_from, words,
}

test "no mark or label before a listed line changes what the steps get" (draws: [u8; 3]) {
  mark = pick("●|◦|▪|■|□|‣|⁃|➤|→|✓|✔\u{fe0f}|—|+|>|- [ ]|- [x]|\u{f0b7}|🥚|\u{200b}", draws[0])
  label = pick("|Optional: |Topping: |For the filling: ", draws[1])
  line = pick("200 g flour|2 eggs, beaten|1 cup (120 g) flour|salt and pepper|½ onion", draws[2])
  if line.starts_with("salt") and not label.is_empty() { return }  // A label needs a quantity.

  method = "Add half the flour, eggs, onion, salt and pepper."
  marked = "{mark}{each(" ", "\t", "")}{label}{line}"
  expect (marked, outcomes(recipe_from(marked, method)))
    == (marked, outcomes(recipe_from(line, method)))
}

test "a bullet is no part of a step" (draw: u8) {
  bullet = pick("●|◦|▪|■|□|‣|⁃|➤|→|✓|✔\u{fe0f}|- [ ]|\u{f0b7}", draw)
  recipe = convert(words, "{bullet} 2 eggs\n{bullet} Boil the eggs\n{bullet} Serve")[0]
  expect (bullet, recipe.steps.map(step => step.text)) == (bullet, ["Boil the eggs (2)", "Serve"])
}

test "a T that's hyphenated to a word only describes it" {
  described = each("T-bone", "t-bone", "T\u{2011}Bone", "large T-bone", "T-shaped")
  quantity = each("2", "two", "2-3", "2 x 300 g")
  plain = recipe_from("{quantity} steaks", "Fry 1 steak. Fry the remaining steaks.")
  list = "{quantity} {each("", "{described} ")}steaks"
  recipe = recipe_from(list, "Fry 1 {described} steak. Fry the remaining {described} steaks.")
  expect recipe.flags.is_empty() and recipe.ingredients[0].unit is none
  expect recipe.steps.map(step => step.ingredients[0].amount)
    == plain.steps.map(step => step.ingredients[0].amount)
}

test "a unit is still one before a hyphen, and so is a T before a space" {
  (line, unit) = each(("2 T bone broth", "tbsp"), ("200g-flour", "g"), ("2 T-3 T oil", "tbsp"))
  expect recipe_from(line, "Stir.").ingredients[0].unit == unit
}

test "a step reads a quantity as the list does" {
  (quantity, amount) = each(
    ("1 cup minus 2 tbsp", "210 ml"),
    ("1 cup less 1 tsp of the", "235 ml"),
    ("1 cup plus 2 tbsp", "270 ml"),
    ("1.250 ml", "1250 ml"),
    ("1 000 ml", "1000 ml"),
  )
  sentence = "{each("Add", "Heat", "Add the remaining")} {quantity} milk."
  expect (sentence, outcomes(recipe_from("2000 ml milk", sentence)))
    == (sentence, ["{amount} milk"])
}

test "a word for a unit's size is read as \"large\" is" (draws: [u8; 4]) {
  size = pick("thick|thin|fat|plump", draws[0])
  line = pick(
    "4 # slices of ham|4 # slices ham|ham, 4 # slices|a # slice of ham|# slice of ham"
      + "|2-4 # rashers of ham|4 fresh # slices (90 g) ham|4 # strips of ham|a few # slices of ham",
    draws[1],
  )
  sentence = pick(
    "Add 2 # slices of ham.|Add a # slice of the ham.|Add the remaining # slices.|Add 1 # clove garlic."
      + "|Add the first # slice of ham.|Add the ham, reserving 1 # slice.|Add a # pinch of salt."
      + "|Add 2 # strips of ham.|Add 2 # handfuls rocket.|Cut the ham into # slices.",
    draws[2],
  )

  // The word may be in another name too.
  other = pick("1 egg|9 g duck fat|9 ml thick cream|9 g thin noodles", draws[3])
  [sized, large] = [size[..], "large"].map(word => {
    doubled_card(
      "{line}; 3 # cloves of garlic; {other}".replace("#", word),
      sentence.replace("#", word),
    )
  }) else panic("there are two")

  expect sized.replace(size, "large") == large.replace(size, "large")
}

test "\"thick\", \"thin\" and \"fat\" are part of a name unless a unit follows" {
  (line, sentence) = each(
    ("100 ml thick cream", "Add the cream."),
    ("50 g duck fat", "Add the fat."),
    ("50 g duck fat", "Add the fat piece by piece."),
    ("50 g duck fat", "Use the fat instead of that."),
    ("50 g fat", "Melt the fat."),
    ("4 thin sausages", "Fry the sausages."),
  )
  expect outcomes(recipe_from(line, sentence)) == [line]
}

// Returns an amount, a name, and a method that uses some of it.
fn listed_food(draws: [u8; 2]) -> (Text, Text, Text) {
  foods: [(Str, Str, Str)] = [
    ("200 ml|1 1/2 cups|½ l|2-3 tbsp|about 200ml|1 cup (240 g)", "Milk", "Add 1 tbsp milk."),
    ("100 g|1 lb 2 oz|1.000 g|100 - 150 g|half a pound", "Butter", "Add half the butter."),
    ("2|two|1/2|2 or 3|a dozen", "Onions", "Fry the onions."),
    ("400 g tin|2 x 400 g tins|1 (14 oz) can", "Tomatoes", "Add 200 g tomatoes."),
    ("3|2-3", "Garlic cloves", "Add a clove of garlic."),
    ("a pinch|pinch|1 tsp|a little", "Salt", "Add the salt."),
    ("50 g|2 tbsp", "Gochujang", "Add the gochujang."),
    ("1 cup|2 tbsp", "Flour", "Dust a tin with flour. Mix the dry ingredients. Add 10 g flour."),
  ]

  (amounts, name, method) = pick_from(foods, draws[0])
  (pick(amounts, draws[1]), name, method)
}

test "an amount after a name and its note is the same as one before them" (
  foods: [u8; 2],
  draws: [u8; 3],
  is_scaled: Bool,
) {
  (amount, name, method) = listed_food(foods)
  note = pick(
    "|, chopped| (plain)| (cold), cut up|, cut in 4| (70%)|, 2% fat| (120 g)|, for frying"
      + "|, plus 20 g extra|, 2 cm cubes| (at 20 C: no more)| - the best| at room temperature",
    draws[0],
  )
  after = pick("|, divided| (optional)|.", draws[1])
  lines: List<Text> = [
    "{name}{note}: {amount}{after}",
    "{name}{note} – {amount}{after}",
    "| {name}{note} | {amount}{after} |",
    "- **{name}**{note}{if note.ends_with(")") { "" } else { ":" }} {amount}{after}",
  ]

  line = pick_from(lines, draws[2])
  first = "{amount} {name}{note}{after}"
  expect (line, amounts_of(paste_of("{line}; 1 egg", method), is_scaled))
    == (line, amounts_of(paste_of("{first}; 1 egg", method), is_scaled))
}

test "a line of the list is the same if it's broken after its amount" (
  lines: [u8; 3],
  draws: [u8; 4],
  is_scaled: Bool,
) {
  var whole = "", broken = ""
  for line in lines {
    parts = pick(
      "2;eggs|1/2;lemon|1;½;cups;milk|20 g;butter|200;g;flour|2-3;tbsp;oil|a pinch;salt"
        + "|2;cloves;garlic|2;400 g tins tomatoes|400 g tin;chickpeas|3 large;onions, sliced"
        + "|1.5;kohlrabi (200 g each)|100 g;70% chocolate|1 cup;(200 g);rice|250 g;dough",
      line,
    )
    whole.add("{parts.replace(";", " ")}\n")
    broken.add("{parts.replace(";", pick("\n|\n\n|\n- ", draws[0]))}\n")
  }

  top = pick("Ingredients\n|Stew\n\nIngredients\nFor the stew:\n|Stew\n\n|", draws[1])
  method =
    pick("Method\n|\n|\n1\n", draws[2]) + pick("Mix everything.|Fry half the eggs.", draws[3])
  expect (broken, amounts_of(top + broken + method, is_scaled))
    == (broken, amounts_of(top + whole + method, is_scaled))
}

test "a name that begins like a verb keeps its count, between the headings" {
  name = each("Brown onions", "Butter beans", "Roast potatoes, cold", "Cream crackers")
  count = each("1", "2", "1.5")
  expect amounts_of(paste_of("{each("", "- ")}{count} {name}.", "Mix everything."), true)
    == amounts_of(paste_of("{count} {name}", "Mix everything."), true)
}

test "no part of a time with a colon is an amount of food" {
  start = each("Grate the cheese.", "Add 50 g cheese.", "Slice the cheese and")
  verb = each("Microwave", "fry", "Add")
  card_for =
    doubled_card("200 g cheese", "{start} {verb} 2:30 minutes. Set half aside. Add the rest.")
  expect card_for.replace("2:30 minutes", "150 seconds")
    == doubled_card("200 g cheese", "{start} {verb} 150 seconds. Set half aside. Add the rest.")
}
