// Leaving something out, as in "everything other than the walnuts".
import server/scenarios
import ../main { expect_output }
import ./helpers { doubled_card, expect_apart, pick, recipe_from, sentences_of }

test "every way to leave something out gives what \"apart from\" does" (draws: [u8; 4]) {
  phrase = each("other than", "excluding", "aside from", "with the exception of")
  before = pick(
    "Mix all the ingredients|Add everything,|Put everything|Combine the dry ingredients"
      + "|Add half the ingredients|Add 50 g flour, then the rest|Add the flour, sugar and milk,"
      + "|Set everything|Set the oven, and mix the dry ingredients|Add all the walnuts|",
    draws[0],
  )
  left_out = pick(
    "the walnuts|walnuts|the sugar and walnuts|half the sugar|20 g of the walnuts|20 g"
      + "|the wet ingredients|the chopped walnuts, sugar and milk|the honey",
    draws[1],
  )
  after = pick(".| in a bowl.|, then stir.|, mix everything.", draws[2])
  later = pick("Press the walnuts on top.|Add the flour. Add the remaining ingredients.", draws[3])

  list = "200 g flour; 90 g sugar; 100 ml milk; 50 g walnuts"
  method = "{before} {phrase} {left_out}{after} {later}"
  expect doubled_card(list, method).replace(phrase, "apart from")
    == doubled_card(list, method.replace(phrase, "apart from"))
}

test "setting something aside from the pan takes it out, and leaves nothing out" {
  method = sentences_of("Fry the ham.;Add the peas.")
  aside = each("Set half the ham aside from the rest.", "Set half aside from the heat.")
  expect_apart("100 g ham; 50 g peas", method, 1, aside, "")
  again =
    sentences_of("Add the ham.;Put the ham aside from the {each("heat", "pan")}.;Add the ham.")
  expect recipe_from("100 g ham", again.join(" ")).flags.is_empty()
}

test "what a step leaves out is kept for later, in any words" with scenarios {
  paste = """
    Walnut loaf

    Ingredients
    200 g flour
    100 ml milk
    50 g walnuts

    Method
    Mix all the ingredients other than the walnuts. Press the walnuts on top.

    Walnut buns

    Ingredients
    200 g flour
    100 ml milk
    50 g walnuts

    Method
    Mix all the ingredients excluding the walnuts. Press the walnuts on top.

    Walnut bars

    Ingredients
    200 g flour
    100 ml milk
    50 g walnuts

    Method
    Mix all the ingredients aside from the walnuts. Press the walnuts on top.

    Walnut cake

    Ingredients
    200 g flour
    100 ml milk
    50 g walnuts

    Method
    Mix all the ingredients with the exception of the walnuts. Press the walnuts on top.
    """
  output = """
    Walnut loaf

    1. Mix all the ingredients (200 g flour, 100 ml milk) other than the walnuts.
       + 200 g flour
       + 100 ml milk
    2. Press the walnuts (50 g) on top.
       + 50 g walnuts

    Walnut buns

    1. Mix all the ingredients (200 g flour, 100 ml milk) excluding the walnuts.
       + 200 g flour
       + 100 ml milk
    2. Press the walnuts (50 g) on top.
       + 50 g walnuts

    Walnut bars

    1. Mix all the ingredients (200 g flour, 100 ml milk) aside from the walnuts.
       + 200 g flour
       + 100 ml milk
    2. Press the walnuts (50 g) on top.
       + 50 g walnuts

    Walnut cake

    1. Mix all the ingredients (200 g flour, 100 ml milk) with the exception of the walnuts.
       + 200 g flour
       + 100 ml milk
    2. Press the walnuts (50 g) on top.
       + 50 g walnuts

    """
  expect_output("--format text", paste, output)
}

test "added units and words for leaving out are read" with scenarios {
  paste = """
    Dal
    Ingredients
    500 ml stock
    200 g lentils
    20 g butter
    Method
    Add 1 taza stock. Add all the ingredients barring the butter. Top with the butter.
    """
  output = """
    Dal

    1. Add 1 taza stock.
       + 250 ml stock
    2. Add all the ingredients (250 ml stock, 200 g lentils) barring the butter.
       + 250 ml stock
       + 200 g lentils
    3. Top with the butter (20 g).
       + 20 g butter

    """
  added = "[volumes]\ntaza = 250\n[words]\napart_from = barring"
  expect_output("--format text", paste, output, added)
}
