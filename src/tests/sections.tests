// Which part of the list a step is about, as in "For the topping".
import server/scenarios
import ../main { expect_output }
import ./helpers { amounts, pick, recipe_from }

// Shows what each step adds.
fn added(list: Str, method: Str) -> List<Text> {
  recipe_from(list, method).steps.map(step => step.ingredients.map(one => one.display).join(", "))
}

const parts: List<Text> = ["cake", "crumb topping", "caramel"]

// The first part has 100 g of butter and 10 g of sugar, the second 200 g and 20 g, and so on.
fn list_of_parts(draw: u8) -> Text {
  var list = ""
  for at, name in parts {
    list.add(pick("For the {name}:|{name}:|## {name}|**{name} ingredients**", draw))
    list.add("\n{at + 1}00 g butter\n{at + 1}0 g sugar\n")
  }

  list
}

fn opening(name: Str, draw: u8) -> Text {
  pick(
    "{name}: melt|{name.upper_ascii()}: Melt|**{name}:** melt|The {name}: melt|For the {name}: melt"
      + "|{name} ingredients: melt|Prepare the {name} by melting|Prepare the {name}: melt"
      + "|Prepare the {name} for the cake by melting",
    draw,
  )
}

test "however a part is chosen, its steps get its own amounts, in any order" (
  order: [u8; 3],
  openings: [u8; 3],
  draws: [u8; 3],
) {
  var method = pick("|Cake:\n|For the caramel\n", draws[0]), expected = List<Text>()
  for at in [0, 1, 2].sorted_by(at => order[at]) {
    gap = pick(" |\n|\n\n|\n- ", draws[1])
    method.add("{opening(parts[at], openings[at])} the butter.{gap}Stir in the sugar.{gap}")
    expected.extend(["{at + 1}00 g butter", "{at + 1}0 g sugar"])
  }

  expect (method, added(list_of_parts(draws[2]), method)) == (method, expected)
}

test "a heading of the method chooses again, even if it's the same as the last" {
  heading = each("Cake:", "Prepare the cake:")
  method = "{heading}\nMelt the butter. Caramel: melt the butter.\n{heading}\nAdd the sugar."
  expect added(list_of_parts(0), method) == ["100 g butter", "300 g butter", "10 g sugar"]
}

test "naming a part in passing chooses nothing" {
  start =
    each("Caramel comes later: melt", "Before the caramel: melt", "Sauce: melt", "Caramel, melt")
  expect added(list_of_parts(0), "{start} the butter.") == ["100 g butter"]
  expect added(list_of_parts(0), "Cake:\nFind a pan for the caramel. Melt the butter.")
    == ["", "100 g butter"]
}

test "a name with a number or a mark in it chooses its own part" {
  list = "## Layer 1\n10 g butter\n## Layer 2\n20 g butter\n## Salt & seeds\n30 g butter"
  method = "Salt & seeds: melt the butter. Layer 1: melt the butter. Layer 2: melt the butter."
  expect added(list, method) == ["30 g butter", "10 g butter", "20 g butter"]
}

test "each section has its own butter" {
  list = "For the cake:; 9 g butter; 1 cup flour; For the icing:; 5 g butter; 7 g icing sugar"
  icing = each(
    "For the icing, soften the butter and icing sugar.",
    "\nIcing\nSoften the butter with the sugar.",
    "Soften the butter with the icing sugar.",
  )

  expect amounts(list, "Mix the butter and dry ingredients. {icing}")
    == "9 g butter, 1 cup flour | 5 g butter, 7 g icing sugar"
  expect amounts(list, "Mix all the ingredients. Beat the butter and icing sugar.")
    == "9 g butter, 1 cup flour | 5 g butter, 7 g icing sugar"
  expect amounts(
    list,
    "Rub the butter and flour. Beat the butter. Add the rest of the ingredients.",
  ) == "9 g butter, 1 cup flour | 5 g butter | 7 g icing sugar"
  expect amounts(
    list,
    "Melt the butter. Mix the butter and flour. Beat the butter and icing sugar.",
  ) == "9 g butter | 1 cup flour | 5 g butter, 7 g icing sugar"
}

test "a sentence that begins \"Topping:\" gets the topping's amounts" with scenarios {
  paste = """
    Crumb cake

    Ingredients
    For the cake:
    200 g flour
    100 g butter
    120 g sugar
    For the topping:
    80 g flour
    50 g butter
    30 g sugar

    Method
    1. Topping: rub the butter into the flour. Stir in the sugar.
    2. Cake: melt the butter. Add the flour and sugar.
    """
  output = """
    Crumb cake

    1. Topping: rub the butter (50 g) into the flour (80 g).
       + 50 g butter
       + 80 g flour
    2. Stir in the sugar (30 g).
       + 30 g sugar
    3. Cake: melt the butter (100 g).
       + 100 g butter
    4. Add the flour (200 g) and sugar (120 g).
       + 200 g flour
       + 120 g sugar

    """
  expect_output("--format text", paste, output)
}

test "a sentence that begins \"Prepare the topping\" gets the topping's amounts" with scenarios {
  paste = """
    Crumb cake

    Ingredients
    For the cake:
    200 g flour
    100 g butter
    120 g sugar
    For the topping:
    80 g flour
    50 g butter
    30 g sugar

    Method
    Prepare the topping by rubbing the butter into the flour. Stir in the sugar. For the cake, melt the butter. Add the flour and sugar.
    """
  output = """
    Crumb cake

    1. Prepare the topping by rubbing the butter (50 g) into the flour (80 g).
       + 50 g butter
       + 80 g flour
    2. Stir in the sugar (30 g).
       + 30 g sugar
    3. For the cake, melt the butter (100 g).
       + 100 g butter
    4. Add the flour (200 g) and sugar (120 g).
       + 200 g flour
       + 120 g sugar

    """
  expect_output("--format text", paste, output)
}
