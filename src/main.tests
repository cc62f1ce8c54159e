// These tests run the real main on a simulated machine.
import server/scenarios { CommandResult, run_command, start_command, write_file }

const rice = "Rice\n\n1 1/2 cups rice\n2 tazas water\n\nBoil the rice and water for 12 minutes.\n"

fn with_tool(scene: fn()) {
  scenarios.run(main, autostart: false, files: [("rice", rice)], scene)
}

fn recipes_from(arguments: Str, input: Str = "") -> List<Recipe> {
  outcome = run_command(arguments, input: input)
  expect outcome.exit_code == 0 and outcome.stderr == ""
  json.decode<Book>(outcome.stdout).recipes
}

fn refusal(message: Str) -> CommandResult {
  CommandResult { exit_code: 2, stderr: "recipe-steps: {message}\n" }
}

const readme: Str = embed "../README.md"
const pancakes: Str = embed "../examples/pancakes.txt"

// Indents it as README.md does a sample, with a blank line on each side.
fn as_sample(text: Str) -> Text {
  lines = text.lines().map(line => if line.is_empty() { "" } else { "    {line}" })
  "\n\n{lines.join("\n")}\n\n"
}

test "README.md shows the whole example, and all that it prints" with scenarios {
  with_tool(() => {
    expect readme.contains(as_sample(pancakes))
    expect readme.contains(as_sample(run_command("--format text", input: pancakes).stdout))
  })
}

test "recipes come from files or standard input" with scenarios {
  with_tool(() => {
    [recipe] = recipes_from("rice") else panic("expected one recipe")
    expect recipe.title == "Rice"
    expect recipe.ingredients[0].amount == "3/2" and recipe.ingredients[0].unit == "cup"
    expect recipe.steps[0].timers[0].seconds == 720
    expect recipes_from("", rice) == [recipe]
    expect recipes_from("rice -", rice) == [recipe, recipe]
  })
}

test "the vocabulary can be added to, or printed and replaced" with scenarios {
  with_tool(() => {
    write_file("more", "[volumes]\ntaza = 250\n")
    expect recipes_from("rice")[0].ingredients[1].unit is none
    expect recipes_from("rice --add more")[0].ingredients[1].unit == "taza"

    printed = run_command("--print-vocabulary").stdout
    write_file("same", printed)
    expect recipes_from("rice --vocabulary same") == recipes_from("rice")
    write_file("edited", printed.replace("minute, min = 60", ""))
    expect recipes_from("rice --vocabulary edited")[0].steps[0].timers.is_empty()
  })
}

test "--format text prints a card, and --strict fails if it has a flag" with scenarios {
  paste = "Eggs\u{1b}\nServes 1\n2 eggs\n9 g ham\nFor the eggs:\nBoil an egg for 6-7 minutes."
  expected = """
    Eggs\u{fffd}
    Serves 1

    For the eggs:
    1. Boil an egg for 6-7 minutes.
       + 1 egg
       timer 6:00 to 7:00

    Check:
    - No step uses the last 1 egg.
    - No step uses the ham.

    """
  with_tool(() => {
    expect run_command("--format text", input: paste) == CommandResult { stdout: expected }
    expect run_command("--format text --strict", input: paste) == CommandResult {
      exit_code: 1,
      stdout: expected,
      stderr: "recipe-steps: 2 things to check\n",
    }

    expect run_command("--strict rice").exit_code == 0
  })
}

test "bad input is refused, and nothing is printed" with scenarios {
  with_tool(() => {
    write_file("bad", "[weights]\n\ng\n")
    write_file("binary", [0xff, 0xfe])
    expect run_command("rice x") == refusal("\"x\": no such file or folder")
    expect run_command("rice --add bad") == refusal("bad:3: expected NAMES = VALUE")
    expect run_command("binary") == refusal("binary: the text isn't UTF-8")
    expect run_command("", input: "\n")
      == refusal("standard input: found no ingredients or instructions")
  })
}

test "a reader that goes away ends the tool with 141" with scenarios {
  with_tool(() => {
    process = start_command("rice")
    process.close_output()
    expect process.wait_for_exit(1m) == 141
  })
}

// Runs the command on a paste, with and without --strict, which has to fail just when the output
// has a flag in it. `added` is a file of entries for the vocabulary.
pub fn expect_output(arguments: Str, paste: Str, output: Str, added: Str? = none) {
  has_flags = output.contains("Check:") or output.contains(`"kind":`)
  command = if added is none { "{arguments}" } else { "{arguments} --add words.txt" }
  with_tool(() => {
    if added is some(entries) { write_file("words.txt", entries) }
    expect run_command(command, input: paste) == CommandResult { stdout: output }
    strict = run_command("{command} --strict", input: paste)
    expect strict.stdout == output and strict.exit_code == if has_flags { 1 } else { 0 }
  })
}

test "--scale takes a factor above 0" with scenarios {
  with_tool(() => {
    [recipe] = recipes_from("rice --scale 1.5") else panic("expected one recipe")
    expect recipe.scale == "3/2" and recipe.ingredients[0].amount == "9/4"
    expect run_command("rice --scale 1") == run_command("rice")
    for value in ["0", "-1", "1/0", "lots"] {
      outcome = run_command("rice --scale {value}")
      expect outcome.exit_code == 2 and outcome.stdout == ""
    }
  })
}

test "--serves takes a whole number above 0, and can't go with --scale" with scenarios {
  with_tool(() => {
    write_file("toast", "Toast\nServings: 3\n\n100 g butter\n\nMelt the butter.\n")
    [toast, unsaid] = recipes_from("toast rice --serves 2") else panic("expected two recipes")
    expect toast.scale == "2/3" and toast.serves == 2 and unsaid.flags[0].kind is :not_scaled
    expect run_command("toast --serves 3") == run_command("toast")
    expect run_command("rice --serves 2 --strict").exit_code == 1
    for value in ["0", "-1", "1.5", "two", "2 --scale 2"] {
      outcome = run_command("toast --serves {value}")
      expect outcome.exit_code == 2 and outcome.stdout == ""
    }
  })
}

test "--round needs --scale or --serves, and leaves a recipe that isn't scaled" with scenarios {
  with_tool(() => {
    write_file("thirds", "250 g flour\n\nAdd a third of the flour. Add the remaining flour.\n")
    outcome = run_command("thirds --round")
    expect outcome.exit_code == 2 and outcome.stdout == ""
    expect outcome.stderr.contains("--round needs --scale or --serves")
    expect run_command("thirds --scale 1 --round") == run_command("thirds")
    expect run_command("thirds --serves 2 --round") == run_command("thirds --serves 2")
  })
}

test "the JSON has sections, notes, ranges of time and unclear amounts" with scenarios {
  paste = """
    Toast
    Ingredients
    For the top:
    60 g butter, softened
    Method
    Melt half the butter. Let the butter foam for 1-2 minutes. Add some of the butter.
    """
  output = """
    \{
      "recipes": [
        \{
          "title": "Toast",
          "notes": [],
          "ingredients": [
            \{
              "id": 1,
              "name": "butter",
              "line": "60 g butter, softened",
              "section": "For the top",
              "note": "softened",
              "amount": "60",
              "unit": "g",
              "unused": "30",
              "is_uncertain": true
            }
          ],
          "steps": [
            \{
              "number": 1,
              "text": "Melt half the butter (30 g).",
              "original": "Melt half the butter.",
              "ingredients": [
                \{
                  "id": 1,
                  "name": "butter",
                  "amount": "30",
                  "unit": "g",
                  "display": "30 g butter",
                  "wording": "half the butter"
                }
              ],
              "already_added": [],
              "timers": []
            },
            \{
              "number": 2,
              "text": "Let the butter foam for 1-2 minutes.",
              "original": "Let the butter foam for 1-2 minutes.",
              "ingredients": [],
              "already_added": [
                1
              ],
              "timers": [
                \{
                  "seconds": 60,
                  "max_seconds": 120,
                  "wording": "1-2 minutes"
                }
              ]
            },
            \{
              "number": 3,
              "text": "Add some of the butter.",
              "original": "Add some of the butter.",
              "ingredients": [],
              "already_added": [],
              "timers": []
            }
          ],
          "flags": [
            \{
              "kind": "unclear",
              "step": 3,
              "ingredient": 1,
              "wording": "some of the butter",
              "message": "Step 3: \\"some of the butter\\" doesn't say how much."
            }
          ]
        }
      ]
    }

    """
  expect_output("", paste, output)
}

test "each file is laid out by itself, with or without a title" with scenarios {
  output = """
    Flan
    Tip: go gently.

    1. Heat the oven to 180.
    2. Beat the eggs (2) with the milk (200 ml).
       + 2 eggs
       + 200 ml milk
    3. Bake for 40 minutes.
       timer 40:00

    Untitled recipe

    1. Boil the water (250 ml).
       + 250 ml water

    """
  with_tool(() => {
    write_file(
      "flan.txt",
      "Flan\n\n- 2 eggs\n- 200 ml milk\n\n1. Heat the oven to\n180. Beat the eggs with the milk.\nTip: go gently.\n2. Bake for 40 minutes.\n",
    )
    write_file("tea.txt", "250 ml water\n\nBoil the water.\n")
    expect run_command("--format text flan.txt tea.txt") == CommandResult { stdout: output }
  })
}

test "a unit of size 0 is refused, with its file and line" with scenarios {
  with_tool(() => {
    write_file("words.txt", "[volumes]\ntaza = 0\n")
    expect run_command("--add words.txt", input: "2 eggs\n\nBoil the eggs.\n")
      == refusal(`words.txt:2: expected a number above 0, such as 15, 2.5 or 1/3, and not "0"`)
  })
}

test "nothing is printed if a later file has no recipe" with scenarios {
  with_tool(() => {
    write_file("eggs.txt", "2 eggs\n\nBoil the eggs.\n")
    write_file("empty.txt", "Just a title\n")
    expect run_command("eggs.txt empty.txt")
      == refusal("empty.txt: found no ingredients or instructions")
  })
}
