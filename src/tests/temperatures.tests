// Telling Celsius from cups, and where the sentence ends after a temperature.
import server/scenarios
import ../card { card }
import ../main { expect_output }
import ./helpers { pick, pick_from, recipe_from }

test "a temperature isn't cups of the food after its stop" {
  method = "Bake at {each("180 C", "180c", "180°C")}. Cheese goes on top."
  steps = recipe_from("50 g cheese", method).steps
  expect steps.map(step => step.ingredients.map(added => added.display)) == [[], ["50 g cheese"]]
}

const sentence_openings: List<Text> = [
  "Butter and line a tin.",
  "Butter two tins.",
  "Oil your hands.",
  "Flour a board.",
  "Cream together the butter and sugar.",
  "Cream butter and sugar.",
  "Cheese goes on top.",
  "Chopped onions go in now.",
  "The onions go in now.",
  "Half the cheese goes on top.",
  "Salt to taste.",
  "Dijon mustard is next.",
  "Honey is optional.",
  "**Butter** it.",
  "Bake for 5 minutes.",
]

test "a sentence is the same after any temperature as after one in F" (draws: [u8; 3]) {
  temperature = each(
    "180C",
    "180 C",
    "180c",
    "180°C",
    "180 °c",
    "180˚C",
    "4°C",
    "180 degrees C",
    "180 deg C",
    "160-180C",
    "350F/180C",
    "180 deg",
    "room temp",
    "Max",
  )

  // Sentences in brackets are one step.
  layout = pick("#. @|#.\n@|#.@|(#. @)", draws[0])
  next = pick_from(sentence_openings, draws[1])
  list = "100 g butter; 90 g sugar; 1 cup cream; 2 cups flour; 50 g cheese; 2 onions; oil; salt"
    + "; 1 tsp Dijon mustard"
  [drawn, fahrenheit] = [temperature, "350F"].map(heat => {
    method = layout.replace("#", "Bring it to {heat}").replace("@", next) + " Beat the butter."
    card(recipe_from(list, method, pick("1|2", draws[2]))).replace(heat, "#")
  }) else panic("there are two")

  expect drawn == fahrenheit
}

test "a sentence is the same after \"deg. C.\" as after \"deg. F.\"" {
  next = sentence_openings[each(0..sentence_openings.size)]
  [celsius, fahrenheit] = ["C", "F"].map(scale => {
    card(recipe_from("9 g butter; 9 g cheese", "Heat to 180 deg. {scale}. {next}"))
      .replace(" {scale}.", " #.")
  }) else panic("there are two")

  expect celsius == fahrenheit
}

test "buttering the tin after a temperature is a step of its own" with scenarios {
  paste = """
    Sponge

    Ingredients
    100 g butter, plus extra for greasing
    100 g sugar
    200 g flour

    Method
    Heat the oven to 180C. Butter and line a tin. Beat the butter and sugar. Fold in the flour.
    """
  output = """
    Sponge

    1. Heat the oven to 180C.
    2. Butter and line a tin.
       + butter
    3. Beat the butter (100 g) and sugar (100 g).
       + 100 g butter
       + 100 g sugar
    4. Fold in the flour (200 g).
       + 200 g flour

    """
  expect_output("--format text", paste, output)
}

test "creaming after a temperature takes no cream" with scenarios {
  paste = """
    Cream cake

    Ingredients
    100 g butter, plus extra
    120 g sugar
    200 g flour
    150 ml cream

    Method
    Heat the oven to 180°C. Cream together the butter and sugar. Let it come to room temp. Butter two tins. Add the flour. Whip the cream.
    """
  output = """
    Cream cake

    1. Heat the oven to 180°C.
    2. Cream together the butter (100 g) and sugar (120 g).
       + 100 g butter
       + 120 g sugar
    3. Let it come to room temp.
    4. Butter two tins.
       + butter
    5. Add the flour (200 g).
       + 200 g flour
    6. Whip the cream (150 ml).
       + 150 ml cream

    """
  expect_output("--format text", paste, output)
}

test "a stop after cups, or before a lower-case word, ends no step" with scenarios {
  paste = """
    Loaf

    Ingredients
    3 c flour
    50 g butter

    Method
    Heat the oven to 180 degrees C. Butter your tin. Add 2 C. Flour to the butter. Add the remaining flour. Bake at 180 C. for 20 minutes.
    """
  output = """
    Loaf
    Scaled by 2. Times and pan sizes are as written.

    You need:
    - 6 cups flour
    - 100 g butter

    1. Heat the oven to 180 degrees C.
    2. Butter your tin.
    3. Add 2 C. (now 4 cups) Flour to the butter (100 g).
       + 4 cups flour
       + 100 g butter
    4. Add the remaining flour (2 cups).
       + 2 cups flour
    5. Bake at 180 C. for 20 minutes.
       timer 20:00

    Check:
    - Step 2: "Butter" doesn't say how much, and the listed amount is kept for other steps.

    """
  expect_output("--format text --scale 2", paste, output)
}

test "a C is cups or a temperature, in the list and in the steps" with scenarios {
  paste = """
    Loaf
    Ingredients
    3 c flour
    Water, warm - 40 C
    Butter, cold: 100 g
    Method
    Heat the oven to 180 C. Butter goes in first. Add 2 c flour and the water. Roll to 2 cm. Dust with the remaining flour.
    """
  output = """
    Loaf
    Scaled by 2. Times and pan sizes are as written.

    You need:
    - 6 cups flour
    - Water
    - 200 g Butter

    1. Heat the oven to 180 C.
    2. Butter (200 g) goes in first.
       + 200 g Butter
    3. Add 2 c (now 4 cups) flour and the water.
       + 4 cups flour
       + Water
    4. Roll to 2 cm.
    5. Dust with the remaining flour (2 cups).
       + 2 cups flour

    """
  expect_output("--format text --scale 2", paste, output)
}
