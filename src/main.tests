// These tests run the real main on a simulated machine.
import server/scenarios { CommandResult, run_command, start_command, write_file }

const rice = "Rice\n\n1 1/2 cups rice\n2 tazas water\n\nBoil the rice and water for 12 minutes.\n"

fn with_tool(scene: fn()) {
  scenarios.run(main, autostart: false, files: [("rice", rice)], scene)
}

fn recipes_from(arguments: Str, input: Str = "") -> List<Recipe> {
  outcome = run_command(arguments, input: input)
  expect outcome.exit_code == 0 and outcome.stderr == ""
  json.decode<Book>(outcome.stdout).recipes
}

fn refusal(message: Str) -> CommandResult {
  CommandResult { exit_code: 2, stderr: "recipe-steps: {message}\n" }
}

test "recipes come from files or standard input" with scenarios {
  with_tool(() => {
    [recipe] = recipes_from("rice") else panic("expected one recipe")
    expect recipe.title == "Rice"
    expect recipe.ingredients[0].amount == "3/2" and recipe.ingredients[0].unit == "cup"
    expect recipe.steps[0].timers[0].seconds == 720
    expect recipes_from("", rice) == [recipe]
    expect recipes_from("rice -", rice) == [recipe, recipe]
  })
}

test "the vocabulary can be added to, or printed and replaced" with scenarios {
  with_tool(() => {
    write_file("more", "[volumes]\ntaza = 250\n")
    expect recipes_from("rice")[0].ingredients[1].unit is none
    expect recipes_from("rice --add more")[0].ingredients[1].unit == "taza"

    printed = run_command("--print-vocabulary").stdout
    write_file("same", printed)
    expect recipes_from("rice --vocabulary same") == recipes_from("rice")
    write_file("edited", printed.replace("minute, min = 60", ""))
    expect recipes_from("rice --vocabulary edited")[0].steps[0].timers.is_empty()
  })
}

test "--format text prints a card, and --strict fails if it has a flag" with scenarios {
  paste = "Eggs\u{1b}\nServes 1\n2 eggs\n9 g ham\nFor the eggs:\nBoil an egg for 6-7 minutes."
  expected = """
    Eggs\u{fffd}
    Serves 1

    For the eggs:
    1. Boil an egg for 6-7 minutes.
       + 1 egg
       timer 6:00 to 7:00

    Check:
    - No step uses the last 1 egg.
    - No step uses the ham.

    """
  with_tool(() => {
    expect run_command("--format text", input: paste) == CommandResult { stdout: expected }
    expect run_command("--format text --strict", input: paste) == CommandResult {
      exit_code: 1,
      stdout: expected,
      stderr: "recipe-steps: 2 things to check\n",
    }

    expect run_command("--strict rice").exit_code == 0
  })
}

test "bad input is refused, and nothing is printed" with scenarios {
  with_tool(() => {
    write_file("bad", "[weights]\n\ng\n")
    write_file("binary", [0xff, 0xfe])
    expect run_command("rice x") == refusal("\"x\": no such file or folder")
    expect run_command("rice --add bad") == refusal("bad:3: expected NAMES = VALUE")
    expect run_command("binary") == refusal("binary: the text isn't UTF-8")
    expect run_command("", input: "\n")
      == refusal("standard input: found no ingredients or instructions")
  })
}

test "a reader that goes away ends the tool with 141" with scenarios {
  with_tool(() => {
    process = start_command("rice")
    process.close_output()
    expect process.wait_for_exit(1m) == 141
  })
}

// Runs the command on a paste, with and without --strict, which has to fail just when the output
// has a flag in it. `added` is a file of entries for the vocabulary.
pub fn expect_output(arguments: Str, paste: Str, output: Str, added: Str? = none) {
  has_flags = output.contains("Check:") or output.contains(`"kind":`)
  command = if added is none { "{arguments}" } else { "{arguments} --add words.txt" }
  with_tool(() => {
    if added is some(entries) { write_file("words.txt", entries) }
    expect run_command(command, input: paste) == CommandResult { stdout: output }
    strict = run_command("{command} --strict", input: paste)
    expect strict.stdout == output and strict.exit_code == if has_flags { 1 } else { 0 }
  })
}

test "--scale takes a factor above 0" with scenarios {
  with_tool(() => {
    [recipe] = recipes_from("rice --scale 1.5") else panic("expected one recipe")
    expect recipe.scale == "3/2" and recipe.ingredients[0].amount == "9/4"
    expect run_command("rice --scale 1") == run_command("rice")
    for value in ["0", "-1", "1/0", "lots"] {
      outcome = run_command("rice --scale {value}")
      expect outcome.exit_code == 2 and outcome.stdout == ""
    }
  })
}

test "--serves takes a whole number above 0, and can't go with --scale" with scenarios {
  with_tool(() => {
    write_file("toast", "Toast\nServings: 3\n\n100 g butter\n\nMelt the butter.\n")
    [toast, unsaid] = recipes_from("toast rice --serves 2") else panic("expected two recipes")
    expect toast.scale == "2/3" and toast.serves == 2 and unsaid.flags[0].kind is :not_scaled
    expect run_command("toast --serves 3") == run_command("toast")
    expect run_command("rice --serves 2 --strict").exit_code == 1
    for value in ["0", "-1", "1.5", "two", "2 --scale 2"] {
      outcome = run_command("toast --serves {value}")
      expect outcome.exit_code == 2 and outcome.stdout == ""
    }
  })
}

test "a scaled card says so, and lists what you need" with scenarios {
  paste = """
    Pancakes
    Serves 4

    Ingredients
    250 g flour
    3 eggs
    500 ml milk
    60 g butter
    salt

    Method
    Mix the dry ingredients. Whisk in the eggs and milk. Melt half the butter in a 24 cm pan. Fry for 2-3 minutes. Top with the remaining butter.
    """
  output = """
    Pancakes
    Serves 4
    Scaled by 1/2, to serve 2. Times and pan sizes are as written.

    You need:
    - 125 g flour
    - 1 1/2 eggs
    - 250 ml milk
    - 30 g butter
    - salt

    1. Mix the dry ingredients (125 g flour, salt).
       + 125 g flour
       + salt
    2. Whisk in the eggs (1 1/2) and milk (250 ml).
       + 1 1/2 eggs
       + 250 ml milk
    3. Melt half the butter (15 g) in a 24 cm pan.
       + 15 g butter
    4. Fry for 2-3 minutes.
       timer 2:00 to 3:00
    5. Top with the remaining butter (15 g).
       + 15 g butter

    """
  expect_output("--format text --serves 2", paste, output)
}

test "each recipe has its own factor, or none" with scenarios {
  paste = """
    Omelette (serves 1)

    Ingredients
    2 eggs

    Method
    Fry the eggs.

    Beans
    2 servings

    Ingredients
    400 g beans

    Method
    Heat 400 g beans.

    Biscuits
    Makes 12

    Ingredients
    100 g flour
    50 g butter

    Method
    Sift the flour.
    """
  output = """
    Omelette (serves 1)
    Scaled by 2, to serve 2. Times and pan sizes are as written.

    You need:
    - 4 eggs

    1. Fry the eggs (4).
       + 4 eggs

    Beans
    2 servings

    1. Heat 400 g beans.
       + 400 g beans

    Biscuits
    Makes 12

    1. Sift the flour (100 g).
       + 100 g flour

    Check:
    - The recipe doesn't say how many it serves, so it isn't scaled.
    - No step uses the butter.

    """
  expect_output("--format text --serves 2", paste, output)
}

test "a card gives each stated amount again" with scenarios {
  paste = """
    Baked eggs

    Ingredients
    1 onion
    3 eggs
    50 g butter
    100 g cheese
    salt

    Method
    Fry the onion in 20 g of the butter. Add an egg and 1/2 tsp salt. Add 2 eggs and the remaining butter. Stir in all but 30 g of the cheese. Top with the remaining cheese. Bake at 180C for 10 minutes.
    """
  output = """
    Baked eggs
    Scaled by 2. Times and pan sizes are as written.

    You need:
    - 2 onions
    - 6 eggs
    - 100 g butter
    - 200 g cheese
    - salt

    1. Fry the onion (2) in 20 g (now 40 g) of the butter.
       + 2 onions
       + 40 g butter
    2. Add an egg (now 2) and 1/2 tsp (now 1 tsp) salt.
       + 2 eggs
       + salt
    3. Add 2 eggs (now 4) and the remaining butter (60 g).
       + 4 eggs
       + 60 g butter
    4. Stir in all but 30 g (now 60 g) of the cheese (140 g).
       + 140 g cheese
    5. Top with the remaining cheese (60 g).
       + 60 g cheese
    6. Bake at 180C for 10 minutes.
       timer 10:00

    """
  expect_output("--format text --scale 2", paste, output)
}

test "a card says which amounts aren't scaled" with scenarios {
  paste = """
    Oat pots

    Ingredients
    200 g (2 cups) oats
    60 g butter
    4 tbsp yogurt
    50 g sugar

    Method
    Toast 1 cup of the oats. Add 1 tbsp butter and some of the sugar. Stir in the remaining oats. Top each bowl with 1 tbsp yogurt.
    """
  output = """
    Oat pots
    Scaled by 1 1/2. Times and pan sizes are as written.

    You need:
    - 300 g oats
    - 90 g butter
    - 6 tbsp yogurt
    - 75 g sugar

    1. Toast 1 cup (now 1 1/2 cups) of the oats.
       + 150 g oats
    2. Add 1 tbsp butter and some of the sugar.
    3. Stir in the remaining oats (150 g).
       + 150 g oats
    4. Top each bowl with 1 tbsp yogurt.

    Check:
    - Step 2: "1 tbsp butter" needs a density, to convert between weight and volume. It isn't scaled.
    - Step 2: "some of the sugar" doesn't say how much.
    - Step 4: "1 tbsp yogurt" seems to be repeated, so its total is unknown. It isn't scaled.

    """
  expect_output("--format text --scale 1.5", paste, output)
}

test "the JSON of a scaled recipe has its factor and exact fractions" with scenarios {
  paste = """
    Toast
    Servings: 3

    Ingredients
    100 g butter

    Method
    Melt 30 g butter for 1 minute.
    """
  output = """
    \{
      "recipes": [
        \{
          "title": "Toast",
          "notes": [
            "Servings: 3"
          ],
          "scale": "2/3",
          "serves": 2,
          "ingredients": [
            \{
              "id": 1,
              "name": "butter",
              "line": "100 g butter",
              "amount": "200/3",
              "unit": "g",
              "unused": "140/3",
              "is_uncertain": false
            }
          ],
          "steps": [
            \{
              "number": 1,
              "text": "Melt 30 g (now 20 g) butter for 1 minute.",
              "original": "Melt 30 g butter for 1 minute.",
              "ingredients": [
                \{
                  "id": 1,
                  "name": "butter",
                  "amount": "20",
                  "unit": "g",
                  "display": "20 g butter",
                  "wording": "30 g butter"
                }
              ],
              "already_added": [],
              "timers": [
                \{
                  "seconds": 60,
                  "wording": "1 minute"
                }
              ]
            }
          ],
          "flags": [
            \{
              "kind": "left_over",
              "ingredient": 1,
              "message": "No step uses the last 46 2/3 g butter."
            }
          ]
        }
      ]
    }

    """
  expect_output("--serves 2", paste, output)
}

test "a card gives the amounts of water and of what's reserved again" with scenarios {
  paste = """
    Rice
    Prep: 5 mins | Serves 4-6

    Ingredients
    300 g rice
    2-3 tbsp oil
    90 g cheese
    100 g peas

    Method
    Heat the oil. Add the rice and 600 ml water. Add the cheese, reserving 20 g. Add half the peas. Top with the reserved cheese.
    """
  output = """
    Rice
    Prep: 5 mins | Serves 4-6
    Scaled by 1 1/2, to serve 6. Times and pan sizes are as written.

    You need:
    - 450 g rice
    - 3 to 4 1/2 tbsp oil
    - 135 g cheese
    - 150 g peas

    1. Heat the oil (3 to 4 1/2 tbsp).
       + 3 to 4 1/2 tbsp oil
    2. Add the rice (450 g) and 600 ml (now 900 ml) water.
       + 450 g rice
    3. Add the cheese (105 g), reserving 20 g (now 30 g).
       + 105 g cheese
    4. Add half the peas (75 g).
       + 75 g peas
    5. Top with the reserved cheese (30 g).
       + 30 g cheese

    Check:
    - Step 2: "600 ml water" isn't in the ingredient list.
    - No step uses the last 75 g peas.

    """
  expect_output("--format text --serves 6", paste, output)
}

test "an amount for each one isn't scaled" with scenarios {
  paste = """
    Steaks

    Ingredients
    2 steaks
    1 tbsp oil
    salt

    Method
    Rub each steak with 1/2 tsp salt. Fry the steaks in the oil for 2 minutes on each side with 1/4 tsp salt.
    """
  output = """
    Steaks
    Scaled by 2. Times and pan sizes are as written.

    You need:
    - 4 steaks
    - 2 tbsp oil
    - salt

    1. Rub each steak (4) with 1/2 tsp salt.
       + 4 steaks
       + salt
    2. Fry the steaks in the oil (2 tbsp) for 2 minutes on each side with 1/4 tsp (now 1/2 tsp) salt.
       + 2 tbsp oil
       + salt
       timer 2:00

    Check:
    - Step 1: "1/2 tsp salt" seems to be repeated, so it isn't scaled.

    """
  expect_output("--format text --scale 2", paste, output)
}

test "--round needs --scale or --serves, and leaves a recipe that isn't scaled" with scenarios {
  with_tool(() => {
    write_file("thirds", "250 g flour\n\nAdd a third of the flour. Add the remaining flour.\n")
    outcome = run_command("thirds --round")
    expect outcome.exit_code == 2 and outcome.stdout == ""
    expect outcome.stderr.contains("--round needs --scale or --serves")
    expect run_command("thirds --scale 1 --round") == run_command("thirds")
    expect run_command("thirds --serves 2 --round") == run_command("thirds --serves 2")
  })
}

test "--round gives whole grams and millilitres" with scenarios {
  paste = """
    Flapjacks
    Serves 12

    Ingredients
    250 g oats
    125 g butter
    50 ml milk
    1 egg
    1 tsp cinnamon

    Method
    Melt the butter. Stir in the oats, milk, egg and cinnamon. Bake for 25 minutes.
    """
  output = """
    Flapjacks
    Serves 12
    Scaled by 2/3, to serve 8. Times and pan sizes are as written.

    You need:
    - 167 g oats
    - 83 g butter
    - 33 ml milk
    - 2/3 egg
    - 2/3 tsp cinnamon

    1. Melt the butter (83 g).
       + 83 g butter
    2. Stir in the oats (167 g), milk (33 ml), egg (2/3) and cinnamon (2/3 tsp).
       + 167 g oats
       + 33 ml milk
       + 2/3 egg
       + 2/3 tsp cinnamon
    3. Bake for 25 minutes.
       timer 25:00

    """
  expect_output("--format text --serves 8 --round", paste, output)
}

test "a half goes up, and under 10 g stays exact" with scenarios {
  paste = """
    Rolls

    Ingredients
    125 g flour
    21 g sugar
    19 g butter
    7 g yeast
    75 ml milk

    Method
    Mix the flour, sugar and 7 g yeast. Add the milk and butter.
    """
  output = """
    Rolls
    Scaled by 1/2. Times and pan sizes are as written.

    You need:
    - 63 g flour
    - 11 g sugar
    - 9 1/2 g butter
    - 3 1/2 g yeast
    - 38 ml milk

    1. Mix the flour (63 g), sugar (11 g) and 7 g (now 3 1/2 g) yeast.
       + 63 g flour
       + 11 g sugar
       + 3 1/2 g yeast
    2. Add the milk (38 ml) and butter (9 1/2 g).
       + 38 ml milk
       + 9 1/2 g butter

    """
  expect_output("--format text --scale 1/2 --round", paste, output)
}

test "with --round, the JSON has whole numbers too" with scenarios {
  paste = """
    Mash

    Ingredients
    200 g butter
    100-125 ml milk

    Method
    Melt 150 g of the butter. Add the milk.
    """
  output = """
    \{
      "recipes": [
        \{
          "title": "Mash",
          "notes": [],
          "scale": "2/3",
          "ingredients": [
            \{
              "id": 1,
              "name": "butter",
              "line": "200 g butter",
              "amount": "133",
              "unit": "g",
              "unused": "33",
              "is_uncertain": false
            },
            \{
              "id": 2,
              "name": "milk",
              "line": "100-125 ml milk",
              "amount": "83",
              "min_amount": "67",
              "unit": "ml",
              "unused": "0",
              "is_uncertain": false
            }
          ],
          "steps": [
            \{
              "number": 1,
              "text": "Melt 150 g (now 100 g) of the butter.",
              "original": "Melt 150 g of the butter.",
              "ingredients": [
                \{
                  "id": 1,
                  "name": "butter",
                  "amount": "100",
                  "unit": "g",
                  "display": "100 g butter",
                  "wording": "150 g of the butter"
                }
              ],
              "already_added": [],
              "timers": []
            },
            \{
              "number": 2,
              "text": "Add the milk (67 to 83 ml).",
              "original": "Add the milk.",
              "ingredients": [
                \{
                  "id": 2,
                  "name": "milk",
                  "amount": "83",
                  "unit": "ml",
                  "display": "67 to 83 ml milk",
                  "wording": "the milk"
                }
              ],
              "already_added": [],
              "timers": []
            }
          ],
          "flags": [
            \{
              "kind": "left_over",
              "ingredient": 1,
              "message": "No step uses the last 33 g butter."
            }
          ]
        }
      ]
    }

    """
  expect_output("--scale 2/3 --round", paste, output)
}

test "--round changes nothing at a factor of 1" with scenarios {
  paste = """
    Dumplings
    Serves 4

    Ingredients
    250 g flour

    Method
    Add a third of the flour. Add the remaining flour.
    """
  output = """
    Dumplings
    Serves 4

    1. Add a third of the flour (83 1/3 g).
       + 83 1/3 g flour
    2. Add the remaining flour (166 2/3 g).
       + 166 2/3 g flour

    """
  expect_output("--format text --serves 4 --round", paste, output)
}

test "--round reaches the brackets that restate an amount, and the flags" with scenarios {
  paste = """
    Crumble

    Ingredients
    250 g flour
    200 g butter

    Method
    Rub 150 g of the butter into 100 g of the flour. Stir in the remaining flour.
    """
  output = """
    Crumble
    Scaled by 2/3. Times and pan sizes are as written.

    You need:
    - 167 g flour
    - 133 g butter

    1. Rub 150 g (now 100 g) of the butter into 100 g (now 67 g) of the flour.
       + 100 g butter
       + 67 g flour
    2. Stir in the remaining flour (100 g).
       + 100 g flour

    Check:
    - No step uses the last 33 g butter.

    """
  expect_output("--format text --scale 2/3 --round", paste, output)
}

test "other units stay exact, though their brackets in g or ml may not" with scenarios {
  paste = """
    Stew

    Ingredients
    1 kg potatoes
    2 x 400 g tins tomatoes
    1 cup lentils
    8 oz sausages

    Method
    Boil 250 g of the potatoes in 500 ml water. Add the remaining potatoes, the tomatoes, the lentils and the sausages. Stir in 5 ml vinegar.
    """
  output = """
    Stew
    Scaled by 2/3. Times and pan sizes are as written.

    You need:
    - 2/3 kg potatoes
    - 1 1/3 cans tomatoes
    - 2/3 cup lentils
    - 5 1/3 oz sausages

    1. Boil 250 g (now 167 g) of the potatoes in 500 ml (now 333 ml) water.
       + 1/6 kg potatoes
    2. Add the remaining potatoes (1/2 kg), the tomatoes (1 1/3 cans), the lentils (2/3 cup) and the sausages (5 1/3 oz).
       + 1/2 kg potatoes
       + 1 1/3 cans tomatoes
       + 2/3 cup lentils
       + 5 1/3 oz sausages
    3. Stir in 5 ml (now 3 1/3 ml) vinegar.

    Check:
    - Step 1: "500 ml water" isn't in the ingredient list.
    - Step 3: "5 ml vinegar" isn't in the ingredient list.

    """
  expect_output("--format text --scale 2/3 --round", paste, output)
}

test "a small part of a rounded ingredient is rounded" with scenarios {
  paste = """
    Biscuits

    Ingredients
    100 g sugar
    200 g flour

    Method
    Mix 90 g of the sugar with the flour. Sprinkle with the remaining sugar.
    """
  output = """
    Biscuits
    Scaled by 1/3. Times and pan sizes are as written.

    You need:
    - 33 g sugar
    - 67 g flour

    1. Mix 90 g (now 30 g) of the sugar with the flour (67 g).
       + 30 g sugar
       + 67 g flour
    2. Sprinkle with the remaining sugar (3 g).
       + 3 g sugar

    """
  expect_output("--format text --scale 1/3 --round", paste, output)
}

test "the JSON has sections, notes, ranges of time and unclear amounts" with scenarios {
  paste = """
    Toast
    Ingredients
    For the top:
    60 g butter, softened
    Method
    Melt half the butter. Let the butter foam for 1-2 minutes. Add some of the butter.
    """
  output = """
    \{
      "recipes": [
        \{
          "title": "Toast",
          "notes": [],
          "ingredients": [
            \{
              "id": 1,
              "name": "butter",
              "line": "60 g butter, softened",
              "section": "For the top",
              "note": "softened",
              "amount": "60",
              "unit": "g",
              "unused": "30",
              "is_uncertain": true
            }
          ],
          "steps": [
            \{
              "number": 1,
              "text": "Melt half the butter (30 g).",
              "original": "Melt half the butter.",
              "ingredients": [
                \{
                  "id": 1,
                  "name": "butter",
                  "amount": "30",
                  "unit": "g",
                  "display": "30 g butter",
                  "wording": "half the butter"
                }
              ],
              "already_added": [],
              "timers": []
            },
            \{
              "number": 2,
              "text": "Let the butter foam for 1-2 minutes.",
              "original": "Let the butter foam for 1-2 minutes.",
              "ingredients": [],
              "already_added": [
                1
              ],
              "timers": [
                \{
                  "seconds": 60,
                  "max_seconds": 120,
                  "wording": "1-2 minutes"
                }
              ]
            },
            \{
              "number": 3,
              "text": "Add some of the butter.",
              "original": "Add some of the butter.",
              "ingredients": [],
              "already_added": [],
              "timers": []
            }
          ],
          "flags": [
            \{
              "kind": "unclear",
              "step": 3,
              "ingredient": 1,
              "wording": "some of the butter",
              "message": "Step 3: \\"some of the butter\\" doesn't say how much."
            }
          ]
        }
      ]
    }

    """
  expect_output("", paste, output)
}

test "each file is laid out by itself, with or without a title" with scenarios {
  output = """
    Flan
    Tip: go gently.

    1. Heat the oven to 180.
    2. Beat the eggs (2) with the milk (200 ml).
       + 2 eggs
       + 200 ml milk
    3. Bake for 40 minutes.
       timer 40:00

    Untitled recipe

    1. Boil the water (250 ml).
       + 250 ml water

    """
  with_tool(() => {
    write_file(
      "flan.txt",
      "Flan\n\n- 2 eggs\n- 200 ml milk\n\n1. Heat the oven to\n180. Beat the eggs with the milk.\nTip: go gently.\n2. Bake for 40 minutes.\n",
    )
    write_file("tea.txt", "250 ml water\n\nBoil the water.\n")
    expect run_command("--format text flan.txt tea.txt") == CommandResult { stdout: output }
  })
}

test "the rest and what's reserved add up to the rounded quantity" with scenarios {
  paste = """
    Dough
    Ingredients
    250 g flour
    100 g cheese
    Method
    Add 125 g flour. Add the remaining flour. Stir the cheese into the dough, reserving 20 g. Top with the reserved cheese.
    """
  output = """
    Dough
    Scaled by 2/3. Times and pan sizes are as written.

    You need:
    - 167 g flour
    - 67 g cheese

    1. Add 125 g (now 83 g) flour.
       + 83 g flour
    2. Add the remaining flour (84 g).
       + 84 g flour
    3. Stir the cheese (54 g) into the dough, reserving 20 g (now 13 g).
       + 54 g cheese
    4. Top with the reserved cheese (13 g).
       + 13 g cheese

    """
  expect_output("--format text --scale 2/3 --round", paste, output)
}

test "a unit of size 0 is refused, with its file and line" with scenarios {
  with_tool(() => {
    write_file("words.txt", "[volumes]\ntaza = 0\n")
    expect run_command("--add words.txt", input: "2 eggs\n\nBoil the eggs.\n")
      == refusal(`words.txt:2: expected a number above 0, such as 15, 2.5 or 1/3, and not "0"`)
  })
}

test "nothing is printed if a later file has no recipe" with scenarios {
  with_tool(() => {
    write_file("eggs.txt", "2 eggs\n\nBoil the eggs.\n")
    write_file("empty.txt", "Just a title\n")
    expect run_command("eggs.txt empty.txt")
      == refusal("empty.txt: found no ingredients or instructions")
  })
}
