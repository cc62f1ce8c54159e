// Mentions of several ingredients at once, such as "the dry ingredients".
import server/scenarios
import ../main { expect_output }
import ./helpers { amounts, guided }

const muffins = "2 cups flour; 90 g brown sugar; salt; 1 egg; 1 cup milk; oil, for the tin"

test "a group takes what's still unused" {
  expect guided(
    muffins,
    "Oil the tin. Beat the egg and sugar. Sift the dry ingredients. Add the wet ingredients.",
  )
    == "Oil the tin. Beat the egg (1) and sugar (90 g). Sift the dry ingredients (2 cups flour, salt). Add the wet ingredients (1 cup milk)."
  expect amounts(
    "2 cups flour; 1 tsp salt",
    "Use 1 cup flour. Mix the dry ingredients. Add the dry ingredients.",
  ) == "1 cup flour | 1 cup flour, 1 tsp salt | "
}

test "a group leaves what a later step adds by name" {
  expect amounts("1 cup flour; 9 g sugar", "Sift the dry ingredients. Top with the sugar.")
    == "1 cup flour | 9 g sugar"
  expect amounts("1 cup flour; 9 g sugar", "Sift the dry ingredients. Wait until the sugar melts.")
    == "1 cup flour, 9 g sugar | "
}

test "a group can be shared out, unless its members have gone in" {
  halves =
    "Add half the dry ingredients. Stir the dry ingredients. Add the remaining dry ingredients."
  expect amounts("2 cups flour; 8 g sugar", halves)
    == "1 cup flour, 4 g sugar |  | 1 cup flour, 4 g sugar"
  expect amounts("2 cups flour; 8 g sugar", "Mix the flour and sugar. {halves}")
    == "2 cups flour, 8 g sugar |  |  | "
}

test "\"everything\" takes what's unused only if it's added, or begins the recipe" {
  expect amounts(
    "1 egg; 9 g ham; 1 leek",
    "Mix all the ingredients except the ham. Add everything else.",
  ) == "1 egg, 1 leek | 9 g ham"
  expect amounts("1 egg; 9 g ham", "Blend everything. Shred the ham.") == "1 egg, 9 g ham | "
  expect amounts("1 egg; 9 g ham", "Fry the egg. Stir everything.") == "1 egg |  [never_used]"
}

test "the list's own headings are groups" {
  list = "1 egg; For the sauce:; 9 g honey; Dry ingredients:; 9 g teff"
  sauce = each("the sauce ingredients", "the ingredients for the sauce")
  expect amounts(list, "Mix {sauce}. Add the dry ingredients and egg.")
    == "9 g honey | 9 g teff, 1 egg"
}

test "an unclear group keeps its wording" {
  expect guided("1 egg", "Beat the egg. Add the spices. Add the topping ingredients.")
    == "Beat the egg (1). Add the spices. Add the topping ingredients. [unclear: the spices] [unclear: topping ingredients]"
  expect guided("1 cup flour", "Add 2 tbsp of the dry ingredients.")
    == "Add 2 tbsp of the dry ingredients. [unclear: 2 tbsp of the dry ingredients]"
  expect guided("1 cup flour; salt", "Add some of the dry ingredients.")
    == "Add some of the dry ingredients. [unclear: some of the dry ingredients]"
}

test "the rest of what a group took whole is flagged" {
  expect amounts("9 g sugar", "Mix the dry ingredients. Add the remaining sugar.")
    == "9 g sugar |  [used_twice]"
}

test "a share of a group is of what's listed, and half the remaining of what's left"
    with scenarios {
  paste = """
    Batter
    Ingredients
    360 g flour
    120 g sugar
    Method
    Add a quarter of the dry ingredients. Add a quarter of the dry ingredients. Add half the remaining dry ingredients. Add the remaining dry ingredients.
    """
  output = """
    Batter

    1. Add a quarter of the dry ingredients (90 g flour, 30 g sugar).
       + 90 g flour
       + 30 g sugar
    2. Add a quarter of the dry ingredients (90 g flour, 30 g sugar).
       + 90 g flour
       + 30 g sugar
    3. Add half the remaining dry ingredients (90 g flour, 30 g sugar).
       + 90 g flour
       + 30 g sugar
    4. Add the remaining dry ingredients (90 g flour, 30 g sugar).
       + 90 g flour
       + 30 g sugar

    """
  expect_output("--format text", paste, output)
}

test "watching a group that's been started adds nothing" with scenarios {
  paste = """
    Dough
    Ingredients
    300 g flour
    120 g sugar
    Method
    Add half the flour. Stir until the dry ingredients are combined. Add the remaining dry ingredients.
    """
  output = """
    Dough

    1. Add half the flour (150 g).
       + 150 g flour
    2. Stir until the dry ingredients are combined.
    3. Add the remaining dry ingredients (150 g flour, 120 g sugar).
       + 150 g flour
       + 120 g sugar

    """
  expect_output("--format text", paste, output)
}
