// An amount for each one, which scaling flags and never multiplies.
import server/scenarios
import ../main { expect_output }
import ./helpers { doubled, expect_doubled }

// # is the food, which each of these states one amount of.
const statements: List<Text> = [
  "Rub each steak with 1/2 tsp #.",
  "Add 1 Tbsp. of the # per steak.",
  "Put 1 tsp # on every steak.",
  "Give the steaks 1 tsp # apiece.",
  "Add 2 tbsp # at a time.",
  "Dust each steak with 1 tsp #.",
  "Top each steak with the # (1 tsp).",
  "Top each steak with half the # (1 tsp).",
  "Top each steak with the remaining # (1 tsp).",
  "Top each steak with all but 1 tsp of the #.",
  "Top each steak with the #, reserving 1 tsp.",
  "Add 1 cup # and simmer, stirring every 5 minutes.",
  "Add the #. Turn each steak until 1 tsp # is left.",
  "Add the #. Remove 1 tsp of the # from each pan.",
  "Fry each steak without the 1 tsp #.",
  "Rub the steaks on each side with 1 tsp #.",
  "Add 1 tsp each # and steak.",
  "Add 1 cup #, a little at a time.",
  "Add 1 tsp #.",
]

test "an amount is scaled just if it would be were its food listed with plenty" {
  (food, line) = each(
    ("salt", "salt"),
    ("honey", "9 g ham"),
    ("water", "9 g ham"),
    ("gochujang", "gochujang, to taste"),
    ("olive oil", "oil"),
  )
  method = statements[each(0..statements.size)].replace("#", food)
  plenty = doubled("2 steaks; 9 cups {food}", method)
  repeated = plenty.flags.filter(flag => flag.message.contains("seems to be repeated"))

  recipe = doubled("2 steaks; {line}", method)
  told = recipe.flags.filter(flag => flag.kind is :not_scaled)
  expect (method, told.map(flag => (flag.step, flag.wording)))
    == (method, repeated.map(flag => (flag.step, flag.wording)))
  expect recipe.steps.any(step => step.text.contains("(now ")) == repeated.is_empty()
}

test "what each one gets is never multiplied, and the cook is told" {
  amount = each(
    "1 tbsp honey",
    "1-2 tsp salt",
    "a pinch of salt",
    "an egg",
    "1 tsp icing sugar",
    "1 tsp of the spices",
    "2 ladles of stock",
    "2 handfuls rocket",
    "2 tbsp of the sauce",
    "1/4 cup batter",
    "50 ml pasta water",
    "2 tbsp",
  )
  sentence = each("Fill each bowl with {amount}.", "Put {amount} in every bowl.")
  recipe = doubled("9 g sugar; salt; cumin", "Add the sugar. {sentence}")
  expect not recipe.steps[1].text.contains("(now ")
  expect recipe.flags.filter(flag => flag.kind is :not_scaled).map(flag => flag.message)
    == ["Step 2: \"{amount}\" seems to be repeated, so it isn't scaled."]
}

fn flagged(list: Str, method: Str) -> Text {
  doubled(list, method).flags.map(flag => "{flag.step else 0} {flag.kind.name}").join(", ")
}

test "the flag for a repeated amount comes once, after its step's others" {
  expect flagged(
    "salt; 9 g ham",
    "Top each with 1 tsp salt (5 g), 2 ml honey and tahini. Add kale.",
  ) == "1 never_listed, 1 never_listed, 1 not_scaled, 1 not_scaled, 2 never_listed, 0 never_used"
}

test "an unclear mention that's repeated keeps just its own flag" {
  expect flagged("90 g butter", "Top each with 10 g butter.") == "1 unclear"
  expect flagged("90 g butter", "Top each with 1 tsp butter.") == "1 no_density"
  expect flagged("brown sugar; white sugar", "Top each with 1 tsp sugar.")
    .starts_with("1 unclear, 0")
}

test "a total is still scaled in a sentence that repeats something" {
  expect_doubled(
    "1 tsp salt",
    each(
      "Rub each with 1 tsp [now 2 tsp] salt.",
      "Reduce to 200 ml [now 400 ml], stirring every 5 minutes.",
      "Top each with the reserved 2 tbsp [now 4 tbsp] honey.",
    ),
  )
}

test "the wording of a repeated amount stops short of the next mention or amount" {
  (method, wording) = each(
    ("Give each 2 tbsp sauce beside the flour.", "2 tbsp sauce beside"),
    ("Now at a time 50 g add the add add add the flour serve.", "50 g add the add add add"),
    ("Add the flour. Now 50 g reserving thirty out each serve.", "50 g reserving"),
  )
  expect doubled("90 g flour", method).flags.map(flag => flag.wording) == [wording]
}

test "an amount for each one isn't scaled" with scenarios {
  paste = """
    Steaks

    Ingredients
    2 steaks
    1 tbsp oil
    salt

    Method
    Rub each steak with 1/2 tsp salt. Fry the steaks in the oil for 2 minutes on each side with 1/4 tsp salt.
    """
  output = """
    Steaks
    Scaled by 2. Times and pan sizes are as written.

    You need:
    - 4 steaks
    - 2 tbsp oil
    - salt

    1. Rub each steak (4) with 1/2 tsp salt.
       + 4 steaks
       + salt
    2. Fry the steaks in the oil (2 tbsp) for 2 minutes on each side with 1/4 tsp (now 1/2 tsp) salt.
       + 2 tbsp oil
       + salt
       timer 2:00

    Check:
    - Step 1: "1/2 tsp salt" seems to be repeated, so it isn't scaled.

    """
  expect_output("--format text --scale 2", paste, output)
}
