// A density converts its own food, and changes nothing else.
import server/scenarios
import ../main { expect_output }
import ../recipe { Recipe }
import ./helpers { guided, recipe_from, shown, words_with }

// `densities` has a semicolon between them.
fn with_densities(list: Str, method: Str, densities: Str) -> Recipe {
  vocabulary = words_with("[conversions]\n{densities.replace("; ", "\n")}")
  recipe_from(list, method, vocabulary: vocabulary)
}

// Returns the amount that the first step gets, or else its flag.
fn first_outcome(recipe: Recipe) -> Text {
  recipe.steps[0].ingredients.first()?.amount else recipe.flags[0].kind.name
}

table State | word: Str | grams: Int {
  raw       | ""        | 185
  cooked    | "cooked"  | 160
  dried     | "dried"   | 55
}

table Name  | listed: Str     | supplied: Str   | called: Str {
  known     | "rice"          | "rice"          | "rice"
  synonym   | "shrimp"        | "prawns"        | "prawns"
  variety   | "black beans"   | "black bean"    | "beans"
  longer    | "basmati rice"  | "basmati rice"  | "rice"
  with_part | "chicken wings" | "chicken wings" | "chicken"
  unknown   | "quinoa"        | "quinoa"        | "quinoa"
}

fn densities_for(name: Name, states: [State]) -> Text {
  states.map(state => "{state.word} {name.supplied} = {state.grams} g per cup").join("; ")
}

test "only the density for that very food converts it" (
  name: Name,
  state: State,
  supplied: List<State>,
) {
  line = each(
    "{state.word} NAME",
    "cold {state.word} chopped NAME",
    "NAME, {state.word}",
    "NAME ({state.word})",
  )
  list = "400 g {line.replace("NAME", name.listed)}"
  recipe = with_densities(list, "Add 1 cup of the {name.called}.", densities_for(name, supplied))
  expect (list, first_outcome(recipe))
    == (list, if supplied.has(state) { "{state.grams}" } else { "no_density" })
}

test "no density applies if the line only says what it would come to" {
  note = each("about 3 cups cooked", "or dried", "not cooked")
  recipe =
    with_densities("400 g rice ({note})", "Add 1 cup rice.", densities_for(:known, State.all))
  expect first_outcome(recipe) == "no_density"
}

test "no density applies if the step measures a food cooked, and the list doesn't" {
  densities = densities_for(:known, State.all)
  list = each("400 g rice", "370 g (2 cups) rice", "400 g dried rice")
  expect first_outcome(with_densities(list, "Add 1 cup of the cooked rice.", densities))
    == "no_density"
  expect first_outcome(with_densities(list, "Add 1 cup (90 g) cooked rice.", densities)) == "90"
}

test "a line's own density is for what's on it" {
  recipe =
    with_densities("300 g (2 cups) cooked rice", "Add 1 cup cooked rice.", "rice = 9 g per cup")
  expect first_outcome(recipe) == "150"
}

test "supplying a density loses no name or group" {
  (listed, supplied, called): (Str, Str, Str) = each(
    ("cooked rice", "cooked rice", "rice"),
    ("rice", "cooked rice", "cooked rice"),
    ("cooked pasta", "cooked pasta", "spaghetti"),
    ("cooked brown rice", "cooked brown rice", "rice"),
    ("sun-dried tomatoes", "sun-dried tomatoes", "tomatoes"),
    ("cooked carrots", "cooked carrots", "vegetables"),
    ("rye flour", "rye flour", "flour"),
    ("rye flour", "rye flour", "dry ingredients"),
    ("onions", "chopped onions", "chopped onions"),
  )
  method = "Add half the {called}. Add the remaining {called}."
  recipe = with_densities("400 g {listed}", method, "{supplied} = 100 g per cup")
  expect recipe == with_densities("400 g {listed}", method, "") and recipe.flags.is_empty()
}

test "with raw and cooked rice both listed, \"the rice\" is the raw one" {
  list = each("200 g rice; 400 g cooked rice", "400 g cooked rice; 200 g rice")
  method = "Add 1 cup of the cooked rice. Add 1 cup of the rice."
  recipe = with_densities(list, method, densities_for(:known, State.all))
  expect recipe.steps.map(step => step.ingredients[0].display)
    == ["160 g cooked rice", "185 g rice"]
}

test "a spoonful of what was weighed needs a density" {
  method = "Melt 2 tbsp butter. Add the remaining butter."
  expect guided("227 g butter", method)
    == "{method} [no_density: 2 tbsp butter] [unclear: the remaining butter]"

  vocabulary = words_with("[conversions]\nbutter = 227 g per cup")
  converted = "Melt 2 tbsp butter. Add the remaining butter (198 5/8 g)."
  expect shown(recipe_from("227 g butter", method, vocabulary: vocabulary)) == converted
  expect guided("227 g (1 cup) butter", method) == converted
}

test "cooked rice and dried tomatoes need densities of their own" with scenarios {
  paste = """
    Salad
    Ingredients
    400 g cooked rice
    200 g dried tomatoes
    Method
    Add 1 cup of the rice. Add the remaining rice. Add 1 cup of the tomatoes.
    """
  output = """
    Salad

    1. Add 1 cup of the rice.
       + 160 g cooked rice
    2. Add the remaining rice (240 g).
       + 240 g cooked rice
    3. Add 1 cup of the tomatoes.

    Check:
    - Step 3: "1 cup of the tomatoes" needs a density, to convert between weight and volume.

    """
  added = "[conversions]\nrice = 185 g per cup\ncooked rice = 160 g per cup\ntomato = 180 g per cup"
  expect_output("--format text", paste, output, added)
}
