// Tries the rules in NOTES.md on generated recipes, from the pasted text to the app's structure.
import ./convert { convert }
import ./fraction { Fraction }
import ./recipe { Flag, FlagKind, Listed, Recipe, Step, Use }
import ./tests/helpers { pick, pick_from, recipe_from, words }
import ./vocabulary { Vocabulary }

table Food {
  butter
  sugar
  flour
}

type Action = add_half | add_third | add_grams(Grams) | add_rest | add_spoonful | add_some | watch

type Grams = Int where 1 <= it <= 400

const listed_grams = 600

data Jar { left: Int = listed_grams, is_opened: Bool = false, is_unknown: Bool = false }

fn sentence(food: Food, action: Action) -> Text {
  match action {
    :add_half => "Add half the {food.name}."
    :add_third => "Stir in a third of the {food.name}."
    :add_grams(grams) => "Whisk in {grams} g {food.name}."
    :add_rest => "Add the remaining {food.name}."
    :add_spoonful => "Add 1 tbsp {food.name}."
    :add_some => "Add some of the {food.name}."
    :watch => "Wait until the {food.name} is warm."
  }
}

// Returns the grams that a step gets, and its flag.
fn Jar.act(edit self, action: Action) -> (Int, FlagKind?) {
  if action is :watch { return (0, none) }
  @is_opened = true
  if action is :add_spoonful | :add_some or (action is :add_rest and @is_unknown) {
    @is_unknown = true
    return (0, if action is :add_spoonful { :no_density } else { :unclear })
  }

  wanted = match action {
    :add_half => listed_grams / 2
    :add_third => listed_grams / 3
    :add_grams(grams) => grams
    else => @left
  }

  given = min(wanted, @left)
  @left -= given
  (given, if given < wanted or given == 0 { :used_twice } else { none })
}

test "amounts and flags match a simple model" (actions: List<(Food, Action)>) {
  // A cook can only watch what has gone in.
  var jars = List.filled(Food.all.size, Jar {}), sentences = List<Text>()
  var expected = List<(Food, Int, FlagKind?)>()
  for (food, action) in actions {
    if action is :watch and not jars[Int(food)].is_opened { continue }
    (grams, flag) = jars[Int(food)].act(action)
    sentences.push(sentence(food, action))
    expected.push((food, grams, flag))
  }

  recipe = recipe_from(
    Food.all.map(food => "{listed_grams} g {food.name}").join("\n"),
    sentences.join(" "),
  )
  expect recipe.steps.size == expected.size
  for at, (food, grams, flag) in expected {
    added = recipe.steps[at].ingredients.map(added => added.display).join(", ")
    expect added == if grams > 0 { "{grams} g {food.name}" } else { "" }
    expect recipe.flags.first_where(raised => raised.step == at + 1)?.kind == flag
  }

  for at, jar in jars {
    expect recipe.ingredients[at].unused == "{jar.left}"
    is_left_over = jar.left > 0 and not jar.is_unknown
    flag: FlagKind? = if not jar.is_opened {
      :never_used
    } else if is_left_over {
      :left_over
    } else {
      none
    }

    expect recipe.flags.first_where(
      raised => raised.step is none and raised.ingredient == at + 1
    )?.kind == flag
  }
}

const list_lines: List<Text> = [
  "100 g butter",
  "1/3 cup butter, plus extra",
  "1 1/2 cups flour",
  "7 oz brown sugar",
  "0 g sugar",
  "2-3 tbsp sugar",
  "3 eggs",
  "2 cloves garlic",
  "salt and pepper",
  "1 l water",
  "For the icing:",
  "1 tsp soy sauce",
  "2 x 400 g cans tomatoes",
  "4 slices ham",
  "1 red pepper",
  "1 cup (200 g) rice",
]

const pieces: List<Text> = [
  "add", "melt", "chop", "grease", "with", "until", "except", "reserving", "reserved", "the", "of",
  "half", "a third", "another", "remaining", "rest", "all but", "some", "a", "2", "50 g", "1 tbsp",
  "1/4 cup", "1-2", "each", "butter", "flour", "sugar", "sugars", "egg", "garlic", "clove", "salt",
  "water", "soy", "tomatoes", "kimchi", "dry ingredients", "everything", "mixture", "icing", "for",
  "5 minutes", "and", ",", "(", ")", "then", "it", "stir.", "add the", "half the", "the remaining",
  "remove", "take", "out", "return", "back", "from the fridge", "brush", "a tin", "a little",
  "over", "a spoonful", "at a time", "between", "1 hr", "30", "fry", "them", "set", "aside",
  "transfer", "sauce", "slices", "ham", "pepper", "season", "cooking water", "marinate", "rice",
  "quarter", "leaving", "but", "tin", "70%", "oil", "part of", "thirty", "five", "plus", "drain",
  "beat", "mix", "first", "second", "third", "into", "cooked", "icing sugar", "minus", "1.000",
  "000", "g", "10/15", "minutes", "T-bone", "2 Tbsp.", "fl. oz.", "min.", "thick", "fat",
  "a further", "the rest", "what's left", "2:30", ":", "other than", "excluding", "aside from",
  "more", "slowly", "later", "the other half",
]

fn fraction(text: Text?) -> Fraction { Fraction.parse(text else "0") else panic("not a fraction") }

// Returns true if `whole` is `part` with more put in.
fn is_spread_through(part: Str, whole: Str) -> Bool {
  var found = 0
  for byte in whole.bytes {
    if part.get(found) == byte { found += 1 }
  }

  found == part.size
}

fn check_rules(recipe: Recipe, method: Str) {
  uses = recipe.steps.flat_map(step => step.ingredients)
  for listed in recipe.ingredients {
    own = uses.filter(added => added.id == listed.id)
    var total = fraction(listed.unused)
    for added in own { total = total.plus(fraction(added.amount)) }
    expect total == fraction(listed.amount)
    expect own.all(added => added.amount is none or added.unit == listed.unit)

    is_flagged = recipe.flags.any(flag => flag.kind is :never_used and flag.ingredient == listed.id)

    // not just "extra"
    is_used = own.any(added => listed.amount is none or added.amount is not none)
    expect is_flagged == (not is_used and not listed.is_uncertain)
  }

  expect recipe.steps.map(step => step.original).join(" ") == method
  for step in recipe.steps {
    expect is_spread_through(step.original, step.text)
    if step.ingredients.is_empty() { expect step.text == step.original }
  }

  for flag in recipe.flags {
    step = recipe.steps[(flag.step else continue) - 1]
    wording = flag.wording else panic("a step's flag has a wording")
    expect step.text.contains(wording)
    if flag.kind is :unclear | :no_density { check_unclear(step, wording) }
  }

  check_units(recipe)
  check_shortages(recipe)
}

// The same words may be clear elsewhere in the step, so it goes by those that are there just once.
fn check_unclear(step: Step, wording: Str) {
  if step.original.count(wording) > 1 { return }
  expect step.ingredients.all(added => added.wording != wording or added.amount is none)
  expect step.text.count("{wording} (") == step.original.count("{wording} (")
}

// Only the rice has a density, unless a mention has one in brackets. The tomatoes' cans have a
// weight.
fn check_units(recipe: Recipe) {
  for added in recipe.steps.flat_map(step => step.ingredients) {
    if added.name == "rice" or added.wording.contains("(") { continue }
    if added.wording.starts_with("50 g {added.name}") {
      expect added.unit is none | some("g" | "oz")
        or (added.name, added.unit) == ("tomatoes", "can")
    }

    if added.wording.starts_with("1 tbsp {added.name}") {
      expect added.unit is none | some("cup" | "tbsp" | "tsp" | "l")
    }
  }
}

// A step that gets less than it asked for is flagged, and nothing that could be given is held back.
fn check_shortages(recipe: Recipe) {
  for step in recipe.steps {
    flags = recipe.flags.filter(flag => flag.step == step.number and flag.kind is :used_twice)
    expect step.text.count("(only ") <= flags.size
    if step.original.contains("all but") or step.original.contains("reserv") { continue }
    expect flags.all(flag => recipe.ingredients[(flag.ingredient else 0) - 1].unused == "0")
  }
}

// Puts plain sentences between two parts of a method. Whatever those mean, these mean one thing.
fn check_plain_sentences(lines: [Text], before: Text, after: Text, draw: u8) {
  check_rules(recipe_from(lines.join("\n"), "{before} {after}"), "{before} {after}")
  first = recipe_from(lines.join("\n"), before).steps.size
  name = pick("flour|eggs|garlic|rice|ham", draw)
  plain: List<Text> = [
    "Stir the {name}.",
    "Add the {name}.",
    "Add the {name}.",
    "Add the honey.",
    "Add 1 tbsp tahini.",
  ]

  // A bracket that opened before them and closed after would make them one step, in one paragraph.
  recipe = recipe_from(lines.join("\n"), ([before] + plain + ["\n{after}"]).join(" "))
  check_rules(recipe, ([before] + plain + [after]).join(" "))

  expect flag_kinds(recipe, first + 3) == [:never_listed]
  expect flag_kinds(recipe, first + 4) == [:never_listed]
  [listed] = recipe.ingredients.filter(listed => listed.name == name) else return

  // What's in the pan isn't added again, and adding it twice running never goes unremarked.
  var is_in_pan = false
  for at, step in recipe.steps[..first + 3] {
    is_added = step.ingredients.any(added => added.id == listed.id and added.amount is not none)
    if at >= first and is_in_pan { expect not is_added and step.already_added == [listed.id] }
    is_in_pan = is_in_pan or is_added
  }

  expect recipe.steps[first + 2].ingredients.is_empty()
  expect flag_kinds(recipe, first + 2) is [:used_twice] | [:unclear]
}

fn flag_kinds(recipe: Recipe, step: Size) -> List<FlagKind> {
  recipe.flags.filter(flag => flag.step == step + 1).map(flag => flag.kind)
}

fn jumbled(draws: [u8]) -> Text {
  (["Now"] + draws.map(draw => pick_from(pieces, draw)) + ["serve."]).join(" ")
}

test "the rules hold for any jumble of words" (list: List<u8>, jumble: List<u8>) {
  lines = list.first_items(8).map(draw => pick_from(list_lines, draw))
  check_rules(recipe_from(lines.join("\n"), jumbled(jumble)), jumbled(jumble))
}

test "plain sentences keep their meaning between jumbles" (
  before: List<u8>,
  after: List<u8>,
  name: u8,
) {
  check_plain_sentences(list_lines, jumbled(before), jumbled(after), name)
}

// A jumble seldom gets far with one ingredient, so these are grammatical, though they're no recipe.
const verbs: List<Text> = [
  "Add",
  "Stir in",
  "Chop",
  "Fry",
  "Mix",
  "Remove",
  "Return",
  "Set aside",
  "Marinate",
  "Top with",
  "Grease a tin with",
  "Wait until",
  "Use everything except",
]

const leads: List<Text> = [
  "the",
  "the",
  "half the",
  "the remaining",
  "half the remaining",
  "the reserved",
  "some of the",
  "50 g",
  "1 tbsp",
  "2",
  "the 2",
  "all but 1 tbsp of the",
  "a little",
  "1-2 tbsp",
  "the first",
  "the second",
  "1 cup of the cooked",
]

const names: List<Text> = [
  "flour", "eggs", "garlic", "rice", "ham", "butter", "sugar", "salt", "dry ingredients",
  "ingredients", "flour and rice", "sauce and ham", "egg", "caster sugar",
]

const endings: List<Text> = [
  ".",
  ".",
  ".",
  ", then the rest.",
  ", then half of the rest.",
  ", then 1 tbsp of what's left.",
  ", then the rest gradually.",
  ", then 10 g more.",
  ", reserving 1 tbsp.",
  " and fry.",
  " in a bowl, reserving half.",
]

fn clauses(draws: [[u8; 4]]) -> Text {
  sentences = draws.map(([verb, lead, name, ending]) => {
    "{pick_from(verbs, verb)} {pick_from(leads, lead)} {pick_from(names, name)}{pick_from(endings, ending)}"
  })

  (sentences + ["Stir."]).join(" ")
}

test "plain sentences keep their meaning between any verbs, portions and names" (
  before: List<[u8; 4]>,
  after: List<[u8; 4]>,
  name: u8,
) {
  check_plain_sentences(list_lines, clauses(before), clauses(after), name)
}

const sample = """
  # Cake
  Serves 4
  Ingredients
  - 1½ cups (180 g) flour, plus extra
  - Juice of 1 lemon
  For the icing:
  - 2 x 400g tins pears; salt & pepper
  Method
  1. Sift half the flour (90 g), reserving 1 tbsp. Bake 1-1/2 hours.
  """

test "a damaged paste never crashes the conversion" (position: u16, length: u8, inserted: Text) {
  characters = sample.char_list().map(character => "{character}")
  start = Int(position) % characters.size
  end = min(start + length % 8, characters.size)
  paste = characters[..start].join("") + inserted + characters[end..].join("")
  _ = convert(words, paste)
  _ = convert(words, paste, :to_serve(6))
}

test "no text crashes the vocabulary" (text: Text) {
  var vocabulary = Vocabulary.empty()
  vocabulary.add(each("", "[weights]\n", "[conversions]\n", "[groups]\n") + text) catch _ {}
  _ = convert(vocabulary, sample)
  _ = convert(vocabulary, sample, :to_serve(6))
}

const prose: List<Text> = [
  "Heat the oven to 180.",
  "Divide the dough into 12.",
  "Freeze it at -18C for 2 - 3 hours.",
  "Whisk the ingredients for the sauce.",
  "Repeat step 7.",
  "Turn it down to gas mark 1.",
  "Cut it so that it serves 4 people.",
  "Use the same method (but cooler) for the rest.",
  "Keep the tips for the sauce.",
  "Stir!",
  "Set it to gas mk. 6.",
  "Add 1.5 tbsp. of the butter (or 3/4 oz), and “don't” stop.",
  "Sauté the jalapeños.",
]

type Width = Int where 75 <= it <= 100

fn wrapped(paragraph: Str, width: Width) -> Text {
  var text = "", line_size = 0
  for word in paragraph.words() {
    is_full = line_size + 1 + word.size > width
    if line_size > 0 {
      text.add(if is_full { "\n" } else { " " })
    }

    line_size = if is_full or line_size == 0 { word.size } else { line_size + 1 + word.size }
    text.add(word)
  }

  text
}

test "wrapping a paragraph loses none of its words" (draws: List<u8>, width: Width) {
  paragraph = (["Begin."] + draws.map(draw => pick_from(prose, draw))).join(" ")
  recipe = recipe_from("50 g butter", wrapped(paragraph, width))
  expect recipe.steps.map(step => step.original).join(" ") == paragraph
}

test "wrapping numbered steps loses none of their words, if another step follows" (
  draws: List<[u8; 4]>,
  width: Width,
) {
  paragraphs = draws.first_items(8).map(([first, second, third, number]) => {
    sentences = [first, second, third].map(draw => pick_from(prose, draw))
    "Begin. {sentences[0]} {sentences[1]} Cut it into {number % 10}. {sentences[2]}"
  }) + ["Serve."]

  var method = ""
  for at, paragraph in paragraphs { method.add(wrapped("{at + 1}. {paragraph}", width) + "\n") }
  recipe = recipe_from("50 g butter", method)
  expect recipe.steps.map(step => step.original).join(" ") == paragraphs.join(" ")
}

fn times(amount: Text?, factor: Str) -> Text? {
  fraction(try amount).times(fraction(factor)).improper()
}

// Leaves out each " (now …)", which has no bracket inside it.
fn without_nows(text: Str) -> Text {
  parts = text.split_text(" (now ").list()
  parts[0] + parts[1..].map(part => part.cut(')').1 else "").join("")
}

fn check_scaled(method: Text, draw: u8) {
  factor = pick("2|1/2|2/3|7/2", draw)
  list = list_lines.join("\n")
  plain = recipe_from(list, method)
  scaled = recipe_from(list, method, factor)

  expect scaled.ingredients == plain.ingredients.map(listed => Listed {
    ..listed,
    amount: times(listed.amount, factor),
    min_amount: times(listed.min_amount, factor),
    unused: times(listed.unused, factor),
  })

  expect scaled.steps.size == plain.steps.size
  for at, step in scaled.steps {
    before = plain.steps[at]
    expect Step { ..step, text: before.text, ingredients: before.ingredients } == before
    expect step.ingredients.map(added => Use { ..added, display: "" })
      == before.ingredients.map(added => Use {
        ..added,
        amount: times(added.amount, factor),
        display: "",
      })

    // Apart from each "(now …)", it has as many brackets as it has unscaled.
    expect is_spread_through(step.original, step.text)
    expect without_nows(step.text).count("(") == before.text.count("(")
  }

  // The only new flags are for what's repeated.
  expect scaled.flags
      .filter(flag => flag.kind is not :not_scaled)
      .map(flag => Flag { ..flag, message: "" })
    == plain.flags.map(flag => Flag { ..flag, message: "" })
  for flag in scaled.flags {
    if flag.kind is not :unclear | :no_density | :not_scaled { continue }
    step = scaled.steps[(flag.step else 0) - 1]
    if flag.kind is :not_scaled {
      expect ["each", "at a time"].any(word => step.original.contains(word))
    }

    wording = flag.wording else panic("a step's flag has a wording")
    expect step.text.contains(wording)
    check_unclear(step, wording)
  }
}

test "scaling a jumble changes only its amounts" (jumble: List<u8>, factor: u8) {
  check_scaled(jumbled(jumble), factor)
}

test "scaling any verbs, portions and names changes only their amounts" (
  draws: List<[u8; 4]>,
  factor: u8,
) {
  check_scaled(clauses(draws), factor)
}

// What a step is told to add mustn't disagree with what its sentence now says.
test "a step that adds a stated amount says the scaled one" (draws: [u8; 3]) {
  lead = pick("|the |another |the remaining |about |a further ", draws[0])
  amount = pick("2|two|1 1/2|1|3", draws[1])
  food = pick_from(
    [
      "eggs",
      "of the eggs",
      "more eggs",
      "cloves garlic",
      "garlic cloves",
      "large slices of ham",
      "g butter",
      "more g of butter",
      "x 400 g cans tomatoes",
    ],
    draws[2],
  )

  method = "Add {lead}{amount} {food}."
  list = "9 eggs\n9 cloves garlic\n9 slices ham\n9 g butter\n9 cans tomatoes"
  step = recipe_from(list, method, "3").steps[0]
  [added] = step.ingredients else panic("expected one ingredient")
  expect step.text.contains("(now {added.display.trim_suffix(" {added.name}")})")
}

const metric_lines: List<Text> = [
  "250 g flour",
  "125 g butter, plus extra",
  "100 g sugar",
  "95-101 g rice",
  "51 g ham",
  "19 g salt",
  "75 ml soy sauce",
  "1/4 kg tomatoes",
  "3 eggs",
  "2 cloves garlic",
]

// Puts one # in place of each number, even "1 1/2".
fn without_numbers(text: Str) -> Text {
  var masked = ""
  for character in text.chars {
    if not character.is_digit() and character != '/' {
      masked.push_char(character)
    } else if masked.ends_with("# ") {
      _ = masked.pop()
    } else if not masked.ends_with("#") {
      masked.add("#")
    }
  }

  masked
}

fn words_of(recipe: Recipe) -> Recipe {
  Recipe {
    ..recipe,
    ingredients: recipe.ingredients.map(listed => Listed {
      ..listed,
      amount: listed.amount.map(without_numbers),
      min_amount: listed.min_amount.map(without_numbers),
      unused: listed.unused.map(without_numbers),
    }),
    steps: recipe.steps.map(step => Step {
      ..step,
      text: without_numbers(step.text),
      ingredients: step.ingredients.map(added => Use {
        ..added,
        amount: added.amount.map(without_numbers),
        display: without_numbers(added.display),
      }),
    }),
    flags: recipe.flags.map(flag => Flag { ..flag, message: without_numbers(flag.message) }),
    needs: recipe.needs.map(without_numbers),
  }
}

// Returns what the steps add of an ingredient, and then what's unused.
fn parts_of(recipe: Recipe, listed: Listed) -> List<Fraction> {
  uses = recipe.steps.flat_map(step => step.ingredients).filter(added => added.id == listed.id)
  uses.filter_map(added => fraction(try added.amount)) + [fraction(listed.unused)]
}

fn add_up(parts: [Fraction]) -> Fraction {
  var total = Fraction.of(0)
  for part in parts { total = total.plus(part) }
  total
}

// Finds the nearest whole number by counting up. A half goes up, and under 1/2 stays exact.
fn to_whole(exact: Fraction) -> Fraction {
  var whole = 0
  while not Fraction.of(2 * whole + 1, 2).exceeds(exact) { whole += 1 }
  if whole == 0 { exact } else { Fraction.of(whole) }
}

fn check_rounded_amounts(exact: Recipe, rounded: Recipe, at: Size) {
  before = exact.ingredients[at]
  listed = rounded.ingredients[at]
  exact_parts = parts_of(exact, before)
  parts = parts_of(rounded, listed)
  expect add_up(parts) == fraction(listed.amount)
  expect parts.map(part => part.is_zero()) == exact_parts.map(part => part.is_zero())

  is_unchanged = listed == before and parts == exact_parts
  if listed.unit is not some("g" | "ml") or Fraction.of(10).exceeds(fraction(before.amount)) {
    expect is_unchanged and rounded.needs[at] == exact.needs[at]
    return
  }

  // Only amounts under 1 can keep it from adding up in whole numbers.
  nearest = exact_parts.map(to_whole)
  whole = to_whole(fraction(before.amount))
  has_small = exact_parts.any(part => not part.is_zero() and Fraction.of(1).exceeds(part))
  if has_small and is_unchanged and add_up(nearest) != whole { return }

  expect listed.amount == whole.improper()
  expect listed.min_amount == before.min_amount.map(low => to_whole(fraction(low)).improper())
  expect rounded.needs[at].ends_with("{whole.mixed()} {listed.unit else ""} {listed.name}")
  if add_up(nearest) == whole { expect parts == nearest }
  for index, part in parts {
    expect not part.distance(exact_parts[index]).exceeds(Fraction.of(1))
    expect has_small or part == to_whole(part)
  }
}

// Returns each amount in a step's brackets, as in "83 g", without "now", "only" or this name.
fn brackets_of(step: Step, name: Str) -> List<Text> {
  step.text.split('(').list()[1..].flat_map(part => {
    inside = part.cut(')').0.trim_prefix("now ").trim_prefix("only ").trim_suffix(" left")
    inside.split_text(", ").map(amount => "{amount.trim_suffix(" {name}")}")
  })
}

fn amount_shown(added: Use) -> Text { added.display.trim_suffix(" {added.name}") }

fn check_rounded(method: Text, draw: u8) {
  factor = pick("1/2|2/3|1/3|1/5|1/9|7/6", draw)
  list = metric_lines.join("\n")
  exact = recipe_from(list, method, factor)
  rounded = recipe_from(list, method, factor, is_rounded: true)
  expect words_of(rounded) == words_of(exact)
  for at in 0..exact.ingredients.size { check_rounded_amounts(exact, rounded, at) }

  // The cook reads the numbers that the app gets.
  for at, step in rounded.steps {
    for index, added in step.ingredients {
      if added.unit is not some("g" | "ml") { continue }
      shown = amount_shown(added)
      expect " {shown}".ends_with(" {fraction(added.amount).mixed()} {added.unit else ""}")
      before = exact.steps[at]
      if brackets_of(before, added.name).has(amount_shown(before.ingredients[index])) {
        expect brackets_of(step, added.name).has(shown)
      }
    }
  }

  for flag in rounded.flags {
    if flag.kind is not :left_over { continue }
    listed = rounded.ingredients[(flag.ingredient else 0) - 1]
    expect flag.message.contains(" {fraction(listed.unused).mixed()} ")
  }
}

test "rounding a jumble changes only its numbers" (jumble: List<u8>, factor: u8) {
  check_rounded(jumbled(jumble), factor)
}

test "rounding any verbs, portions and names changes only their numbers" (
  draws: List<[u8; 4]>,
  factor: u8,
) {
  check_rounded(clauses(draws), factor)
}

// Those seldom share one ingredient out in many parts, or in small ones.
test "rounding many small parts of one ingredient changes only their numbers" (
  draws: List<(u8, u8)>,
  factor: u8,
) {
  sentences = draws.map(((wording, grams)) => {
    amount = "{grams % 30 + 1} g"
    pick_from(
      [
        "Add {amount} flour.",
        "Add {amount} flour, then {amount} flour.",
        "Add a quarter of the flour.",
        "Add a third of the remaining flour.",
        "Add a third of the remaining dry ingredients.",
        "Add all but {amount} of the flour.",
      ],
      wording,
    )
  })

  check_rounded((sentences + ["Stir."]).join(" "), factor)
}
