// Numbers, units and sizes, as a step or the list writes them.
import server/scenarios
import ../main { expect_output }
import ./helpers { doubled_card, outcomes, pick, recipe_from }

test "a step reads a quantity as the list does" {
  (quantity, amount) = each(
    ("1 cup minus 2 tbsp", "210 ml"),
    ("1 cup less 1 tsp of the", "235 ml"),
    ("1 cup plus 2 tbsp", "270 ml"),
    ("1.250 ml", "1250 ml"),
    ("1 000 ml", "1000 ml"),
  )
  sentence = "{each("Add", "Heat", "Add the remaining")} {quantity} milk."
  expect (sentence, outcomes(recipe_from("2000 ml milk", sentence)))
    == (sentence, ["{amount} milk"])
}

test "a T that's hyphenated to a word only describes it" {
  described = each("T-bone", "t-bone", "T\u{2011}Bone", "large T-bone", "T-shaped")
  quantity = each("2", "two", "2-3", "2 x 300 g")
  plain = recipe_from("{quantity} steaks", "Fry 1 steak. Fry the remaining steaks.")
  list = "{quantity} {each("", "{described} ")}steaks"
  recipe = recipe_from(list, "Fry 1 {described} steak. Fry the remaining {described} steaks.")
  expect recipe.flags.is_empty() and recipe.ingredients[0].unit is none
  expect recipe.steps.map(step => step.ingredients[0].amount)
    == plain.steps.map(step => step.ingredients[0].amount)
}

test "a unit is still one before a hyphen, and so is a T before a space" {
  (line, unit) = each(("2 T bone broth", "tbsp"), ("200g-flour", "g"), ("2 T-3 T oil", "tbsp"))
  expect recipe_from(line, "Stir.").ingredients[0].unit == unit
}

test "T-bones, a cup less a spoon, thousands and 10/15 minutes are read as written" with scenarios {
  paste = """
    Steak
    Ingredients
    2 T-bone steaks
    1 cup minus 2 tbsp flour
    1.000 g carrots
    1 000 ml stock
    1.500 kg potatoes
    Method
    Fry the steaks for 10/15 minutes. Add the flour, carrots, stock and potatoes. Stir for 1/2 minute. Boil for 1 3/4 minutes. Simmer for 3/4 hour.
    """
  output = """
    Steak

    1. Fry the steaks (2) for 10/15 minutes.
       + 2 T-bone steaks
       timer 10:00 to 15:00
    2. Add the flour (7/8 cup), carrots (1000 g), stock (1000 ml) and potatoes (1 1/2 kg).
       + 7/8 cup flour
       + 1000 g carrots
       + 1000 ml stock
       + 1 1/2 kg potatoes
    3. Stir for 1/2 minute.
       timer 0:30
    4. Boil for 1 3/4 minutes.
       timer 1:45
    5. Simmer for 3/4 hour.
       timer 45:00

    """
  expect_output("--format text", paste, output)
}

test "a word for a unit's size is read as \"large\" is" (draws: [u8; 4]) {
  size = pick("thick|thin|fat|plump", draws[0])
  line = pick(
    "4 # slices of ham|4 # slices ham|ham, 4 # slices|a # slice of ham|# slice of ham"
      + "|2-4 # rashers of ham|4 fresh # slices (90 g) ham|4 # strips of ham|a few # slices of ham",
    draws[1],
  )
  sentence = pick(
    "Add 2 # slices of ham.|Add a # slice of the ham.|Add the remaining # slices.|Add 1 # clove garlic."
      + "|Add the first # slice of ham.|Add the ham, reserving 1 # slice.|Add a # pinch of salt."
      + "|Add 2 # strips of ham.|Add 2 # handfuls rocket.|Cut the ham into # slices.",
    draws[2],
  )

  // The word may be in another name too.
  other = pick("1 egg|9 g duck fat|9 ml thick cream|9 g thin noodles", draws[3])
  [sized, large] = [size[..], "large"].map(word => {
    doubled_card(
      "{line}; 3 # cloves of garlic; {other}".replace("#", word),
      sentence.replace("#", word),
    )
  }) else panic("there are two")

  expect sized.replace(size, "large") == large.replace(size, "large")
}

test "\"thick\", \"thin\" and \"fat\" are part of a name unless a unit follows" {
  (line, sentence) = each(
    ("100 ml thick cream", "Add the cream."),
    ("50 g duck fat", "Add the fat."),
    ("50 g duck fat", "Add the fat piece by piece."),
    ("50 g duck fat", "Use the fat instead of that."),
    ("50 g fat", "Melt the fat."),
    ("4 thin sausages", "Fry the sausages."),
  )
  expect outcomes(recipe_from(line, sentence)) == [line]
}

test "thick slices and fat cloves are slices and cloves" with scenarios {
  paste = """
    Ham toast

    Ingredients
    4 thick slices of ham
    2 thin slices bread
    3 fat cloves of garlic
    100 ml thick cream

    Method
    Toast the bread. Add 2 thick slices of ham and 1 fat clove of garlic. Add the remaining ham and garlic. Pour over the cream.
    """
  output = """
    Ham toast
    Scaled by 2. Times and pan sizes are as written.

    You need:
    - 8 slices ham
    - 4 slices bread
    - 6 cloves garlic
    - 200 ml thick cream

    1. Toast the bread (4 slices).
       + 4 slices bread
    2. Add 2 thick slices (now 4 slices) of ham and 1 fat clove (now 2 cloves) of garlic.
       + 4 slices ham
       + 2 cloves garlic
    3. Add the remaining ham (4 slices) and garlic (4 cloves).
       + 4 slices ham
       + 4 cloves garlic
    4. Pour over the cream (200 ml).
       + 200 ml thick cream

    """
  expect_output("--format text --scale 2", paste, output)
}
