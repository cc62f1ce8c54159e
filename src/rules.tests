// Tries the rules in NOTES.md on generated recipes, from the pasted text to the app's structure.
import ./fraction { Fraction }
import ./recipe { Flag, FlagKind, Listed, Recipe, Step, Use }
import ./tests/helpers { pick, pick_from, recipe_from }
import ./tests/jumbles { check_unclear, clauses, is_spread_through, jumbled, list_lines, parsed }

fn times(amount: Text?, factor: Str) -> Text? {
  parsed(try amount).times(parsed(factor)).improper()
}

// Leaves out each " (now …)", which has no bracket inside it.
fn without_nows(text: Str) -> Text {
  parts = text.split_text(" (now ").list()
  parts[0] + parts[1..].map(part => part.cut(')').1 else "").join("")
}

fn check_scaled(method: Text, draw: u8) {
  factor = pick("2|1/2|2/3|7/2", draw)
  list = list_lines.join("\n")
  plain = recipe_from(list, method)
  scaled = recipe_from(list, method, factor)

  expect scaled.ingredients == plain.ingredients.map(listed => Listed {
    ..listed,
    amount: times(listed.amount, factor),
    min_amount: times(listed.min_amount, factor),
    unused: times(listed.unused, factor),
  })

  expect scaled.steps.size == plain.steps.size
  for at, step in scaled.steps {
    before = plain.steps[at]
    expect Step { ..step, text: before.text, ingredients: before.ingredients } == before
    expect step.ingredients.map(added => Use { ..added, display: "" })
      == before.ingredients.map(added => Use {
        ..added,
        amount: times(added.amount, factor),
        display: "",
      })

    // Apart from each "(now …)", it has as many brackets as it has unscaled.
    expect is_spread_through(step.original, step.text)
    expect without_nows(step.text).count("(") == before.text.count("(")
  }

  // The only new flags are for what's repeated.
  expect scaled.flags
      .filter(flag => flag.kind is not :not_scaled)
      .map(flag => Flag { ..flag, message: "" })
    == plain.flags.map(flag => Flag { ..flag, message: "" })
  for flag in scaled.flags {
    if flag.kind is not :unclear | :no_density | :not_scaled { continue }
    step = scaled.steps[(flag.step else 0) - 1]
    if flag.kind is :not_scaled {
      expect ["each", "at a time"].any(word => step.original.contains(word))
    }

    wording = flag.wording else panic("a step's flag has a wording")
    expect step.text.contains(wording)
    check_unclear(step, wording)
  }
}

test "scaling a jumble changes only its amounts" (jumble: List<u8>, factor: u8) {
  check_scaled(jumbled(jumble), factor)
}

test "scaling any verbs, portions and names changes only their amounts" (
  draws: List<[u8; 4]>,
  factor: u8,
) {
  check_scaled(clauses(draws), factor)
}

// What a step is told to add mustn't disagree with what its sentence now says.
test "a step that adds a stated amount says the scaled one" (draws: [u8; 3]) {
  lead = pick("|the |another |the remaining |about |a further ", draws[0])
  amount = pick("2|two|1 1/2|1|3", draws[1])
  food = pick_from(
    [
      "eggs",
      "of the eggs",
      "more eggs",
      "cloves garlic",
      "garlic cloves",
      "large slices of ham",
      "g butter",
      "more g of butter",
      "x 400 g cans tomatoes",
    ],
    draws[2],
  )

  method = "Add {lead}{amount} {food}."
  list = "9 eggs\n9 cloves garlic\n9 slices ham\n9 g butter\n9 cans tomatoes"
  step = recipe_from(list, method, "3").steps[0]
  [added] = step.ingredients else panic("expected one ingredient")
  expect step.text.contains("(now {added.display.trim_suffix(" {added.name}")})")
}

const metric_lines: List<Text> = [
  "250 g flour",
  "125 g butter, plus extra",
  "100 g sugar",
  "95-101 g rice",
  "51 g ham",
  "19 g salt",
  "75 ml soy sauce",
  "1/4 kg tomatoes",
  "3 eggs",
  "2 cloves garlic",
]

// Puts one # in place of each number, even "1 1/2".
fn without_numbers(text: Str) -> Text {
  var masked = ""
  for character in text.chars {
    if not character.is_digit() and character != '/' {
      masked.push_char(character)
    } else if masked.ends_with("# ") {
      _ = masked.pop()
    } else if not masked.ends_with("#") {
      masked.add("#")
    }
  }

  masked
}

fn words_of(recipe: Recipe) -> Recipe {
  Recipe {
    ..recipe,
    ingredients: recipe.ingredients.map(listed => Listed {
      ..listed,
      amount: listed.amount.map(without_numbers),
      min_amount: listed.min_amount.map(without_numbers),
      unused: listed.unused.map(without_numbers),
    }),
    steps: recipe.steps.map(step => Step {
      ..step,
      text: without_numbers(step.text),
      ingredients: step.ingredients.map(added => Use {
        ..added,
        amount: added.amount.map(without_numbers),
        display: without_numbers(added.display),
      }),
    }),
    flags: recipe.flags.map(flag => Flag { ..flag, message: without_numbers(flag.message) }),
    needs: recipe.needs.map(without_numbers),
  }
}

// Returns what the steps add of an ingredient, and then what's unused.
fn parts_of(recipe: Recipe, listed: Listed) -> List<Fraction> {
  uses = recipe.steps.flat_map(step => step.ingredients).filter(added => added.id == listed.id)
  uses.filter_map(added => parsed(try added.amount)) + [parsed(listed.unused)]
}

fn add_up(parts: [Fraction]) -> Fraction {
  var total = Fraction.of(0)
  for part in parts { total = total.plus(part) }
  total
}

// Finds the nearest whole number by counting up. A half goes up, and under 1/2 stays exact.
fn to_whole(exact: Fraction) -> Fraction {
  var whole = 0
  while not Fraction.of(2 * whole + 1, 2).exceeds(exact) { whole += 1 }
  if whole == 0 { exact } else { Fraction.of(whole) }
}

fn check_rounded_amounts(exact: Recipe, rounded: Recipe, at: Size) {
  before = exact.ingredients[at]
  listed = rounded.ingredients[at]
  exact_parts = parts_of(exact, before)
  parts = parts_of(rounded, listed)
  expect add_up(parts) == parsed(listed.amount)
  expect parts.map(part => part.is_zero()) == exact_parts.map(part => part.is_zero())

  is_unchanged = listed == before and parts == exact_parts
  if listed.unit is not some("g" | "ml") or Fraction.of(10).exceeds(parsed(before.amount)) {
    expect is_unchanged and rounded.needs[at] == exact.needs[at]
    return
  }

  // Only amounts under 1 can keep it from adding up in whole numbers.
  nearest = exact_parts.map(to_whole)
  whole = to_whole(parsed(before.amount))
  has_small = exact_parts.any(part => not part.is_zero() and Fraction.of(1).exceeds(part))
  if has_small and is_unchanged and add_up(nearest) != whole { return }

  expect listed.amount == whole.improper()
  expect listed.min_amount == before.min_amount.map(low => to_whole(parsed(low)).improper())
  expect rounded.needs[at].ends_with("{whole.mixed()} {listed.unit else ""} {listed.name}")
  if add_up(nearest) == whole { expect parts == nearest }
  for index, part in parts {
    expect not part.distance(exact_parts[index]).exceeds(Fraction.of(1))
    expect has_small or part == to_whole(part)
  }
}

// Returns each amount in a step's brackets, as in "83 g", without "now", "only" or this name.
fn brackets_of(step: Step, name: Str) -> List<Text> {
  step.text.split('(').list()[1..].flat_map(part => {
    inside = part.cut(')').0.trim_prefix("now ").trim_prefix("only ").trim_suffix(" left")
    inside.split_text(", ").map(amount => "{amount.trim_suffix(" {name}")}")
  })
}

fn amount_shown(added: Use) -> Text { added.display.trim_suffix(" {added.name}") }

fn check_rounded(method: Text, draw: u8) {
  factor = pick("1/2|2/3|1/3|1/5|1/9|7/6", draw)
  list = metric_lines.join("\n")
  exact = recipe_from(list, method, factor)
  rounded = recipe_from(list, method, factor, is_rounded: true)
  expect words_of(rounded) == words_of(exact)
  for at in 0..exact.ingredients.size { check_rounded_amounts(exact, rounded, at) }

  // The cook reads the numbers that the app gets.
  for at, step in rounded.steps {
    for index, added in step.ingredients {
      if added.unit is not some("g" | "ml") { continue }
      shown = amount_shown(added)
      expect " {shown}".ends_with(" {parsed(added.amount).mixed()} {added.unit else ""}")
      before = exact.steps[at]
      if brackets_of(before, added.name).has(amount_shown(before.ingredients[index])) {
        expect brackets_of(step, added.name).has(shown)
      }
    }
  }

  for flag in rounded.flags {
    if flag.kind is not :left_over { continue }
    listed = rounded.ingredients[(flag.ingredient else 0) - 1]
    expect flag.message.contains(" {parsed(listed.unused).mixed()} ")
  }
}

test "rounding a jumble changes only its numbers" (jumble: List<u8>, factor: u8) {
  check_rounded(jumbled(jumble), factor)
}

test "rounding any verbs, portions and names changes only their numbers" (
  draws: List<[u8; 4]>,
  factor: u8,
) {
  check_rounded(clauses(draws), factor)
}

// Those seldom share one ingredient out in many parts, or in small ones.
test "rounding many small parts of one ingredient changes only their numbers" (
  draws: List<(u8, u8)>,
  factor: u8,
) {
  sentences = draws.map(((wording, grams)) => {
    amount = "{grams % 30 + 1} g"
    pick_from(
      [
        "Add {amount} flour.",
        "Add {amount} flour, then {amount} flour.",
        "Add a quarter of the flour.",
        "Add a third of the remaining flour.",
        "Add a third of the remaining dry ingredients.",
        "Add all but {amount} of the flour.",
      ],
      wording,
    )
  })

  check_rounded((sentences + ["Stir."]).join(" "), factor)
}
