// Jumbled words and damaged text, for the rules that hold whatever a recipe means.
import ../convert { convert }
import ../fraction { Fraction }
import ../recipe { FlagKind, Recipe, Step }
import ../vocabulary { Vocabulary }
import ./helpers { pick, pick_from, recipe_from, words }

pub const list_lines: List<Text> = [
  "100 g butter",
  "1/3 cup butter, plus extra",
  "1 1/2 cups flour",
  "7 oz brown sugar",
  "0 g sugar",
  "2-3 tbsp sugar",
  "3 eggs",
  "2 cloves garlic",
  "salt and pepper",
  "1 l water",
  "For the icing:",
  "1 tsp soy sauce",
  "2 x 400 g cans tomatoes",
  "4 slices ham",
  "1 red pepper",
  "1 cup (200 g) rice",
]

const pieces: List<Text> = [
  "add", "melt", "chop", "grease", "with", "until", "except", "reserving", "reserved", "the", "of",
  "half", "a third", "another", "remaining", "rest", "all but", "some", "a", "2", "50 g", "1 tbsp",
  "1/4 cup", "1-2", "each", "butter", "flour", "sugar", "sugars", "egg", "garlic", "clove", "salt",
  "water", "soy", "tomatoes", "kimchi", "dry ingredients", "everything", "mixture", "icing", "for",
  "5 minutes", "and", ",", "(", ")", "then", "it", "stir.", "add the", "half the", "the remaining",
  "remove", "take", "out", "return", "back", "from the fridge", "brush", "a tin", "a little",
  "over", "a spoonful", "at a time", "between", "1 hr", "30", "fry", "them", "set", "aside",
  "transfer", "sauce", "slices", "ham", "pepper", "season", "cooking water", "marinate", "rice",
  "quarter", "leaving", "but", "tin", "70%", "oil", "part of", "thirty", "five", "plus", "drain",
  "beat", "mix", "first", "second", "third", "into", "cooked", "icing sugar", "minus", "1.000",
  "000", "g", "10/15", "minutes", "T-bone", "2 Tbsp.", "fl. oz.", "min.", "thick", "fat",
  "a further", "the rest", "what's left", "2:30", ":", "other than", "excluding", "aside from",
  "more", "slowly", "later", "the other half",
]

pub fn parsed(text: Text?) -> Fraction {
  Fraction.parse(text else "0") else panic("not a fraction")
}

// Returns true if `whole` is `part` with more put in.
pub fn is_spread_through(part: Str, whole: Str) -> Bool {
  var found = 0
  for byte in whole.bytes {
    if part.get(found) == byte { found += 1 }
  }

  found == part.size
}

fn check_rules(recipe: Recipe, method: Str) {
  uses = recipe.steps.flat_map(step => step.ingredients)
  for listed in recipe.ingredients {
    own = uses.filter(added => added.id == listed.id)
    var total = parsed(listed.unused)
    for added in own { total = total.plus(parsed(added.amount)) }
    expect total == parsed(listed.amount)
    expect own.all(added => added.amount is none or added.unit == listed.unit)

    is_flagged = recipe.flags.any(flag => flag.kind is :never_used and flag.ingredient == listed.id)

    // not just "extra"
    is_used = own.any(added => listed.amount is none or added.amount is not none)
    expect is_flagged == (not is_used and not listed.is_uncertain)
  }

  expect recipe.steps.map(step => step.original).join(" ") == method
  for step in recipe.steps {
    expect is_spread_through(step.original, step.text)
    if step.ingredients.is_empty() { expect step.text == step.original }
  }

  for flag in recipe.flags {
    step = recipe.steps[(flag.step else continue) - 1]
    wording = flag.wording else panic("a step's flag has a wording")
    expect step.text.contains(wording)
    if flag.kind is :unclear | :no_density { check_unclear(step, wording) }
  }

  check_units(recipe)
  check_shortages(recipe)
}

// The same words may be clear elsewhere in the step, so it goes by those that are there just once.
pub fn check_unclear(step: Step, wording: Str) {
  if step.original.count(wording) > 1 { return }
  expect step.ingredients.all(added => added.wording != wording or added.amount is none)
  expect step.text.count("{wording} (") == step.original.count("{wording} (")
}

// Only the rice has a density, unless a mention has one in brackets. The tomatoes' cans have a
// weight.
fn check_units(recipe: Recipe) {
  for added in recipe.steps.flat_map(step => step.ingredients) {
    if added.name == "rice" or added.wording.contains("(") { continue }
    if added.wording.starts_with("50 g {added.name}") {
      expect added.unit is none | some("g" | "oz")
        or (added.name, added.unit) == ("tomatoes", "can")
    }

    if added.wording.starts_with("1 tbsp {added.name}") {
      expect added.unit is none | some("cup" | "tbsp" | "tsp" | "l")
    }
  }
}

// A step that gets less than it asked for is flagged, and nothing that could be given is held back.
fn check_shortages(recipe: Recipe) {
  for step in recipe.steps {
    flags = recipe.flags.filter(flag => flag.step == step.number and flag.kind is :used_twice)
    expect step.text.count("(only ") <= flags.size
    if step.original.contains("all but") or step.original.contains("reserv") { continue }
    expect flags.all(flag => recipe.ingredients[(flag.ingredient else 0) - 1].unused == "0")
  }
}

pub fn jumbled(draws: [u8]) -> Text {
  (["Now"] + draws.map(draw => pick_from(pieces, draw)) + ["serve."]).join(" ")
}

test "the rules hold for any jumble of words" (list: List<u8>, jumble: List<u8>) {
  lines = list.first_items(8).map(draw => pick_from(list_lines, draw))
  check_rules(recipe_from(lines.join("\n"), jumbled(jumble)), jumbled(jumble))
}

// Puts plain sentences between two parts of a method. Whatever those mean, these mean one thing.
fn check_plain_sentences(lines: [Text], before: Text, after: Text, draw: u8) {
  check_rules(recipe_from(lines.join("\n"), "{before} {after}"), "{before} {after}")
  first = recipe_from(lines.join("\n"), before).steps.size
  name = pick("flour|eggs|garlic|rice|ham", draw)
  plain: List<Text> = [
    "Stir the {name}.",
    "Add the {name}.",
    "Add the {name}.",
    "Add the honey.",
    "Add 1 tbsp tahini.",
  ]

  // A bracket that opened before them and closed after would make them one step, in one paragraph.
  recipe = recipe_from(lines.join("\n"), ([before] + plain + ["\n{after}"]).join(" "))
  check_rules(recipe, ([before] + plain + [after]).join(" "))

  expect flag_kinds(recipe, first + 3) == [:never_listed]
  expect flag_kinds(recipe, first + 4) == [:never_listed]
  [listed] = recipe.ingredients.filter(listed => listed.name == name) else return

  // What's in the pan isn't added again, and adding it twice running never goes unremarked.
  var is_in_pan = false
  for at, step in recipe.steps[..first + 3] {
    is_added = step.ingredients.any(added => added.id == listed.id and added.amount is not none)
    if at >= first and is_in_pan { expect not is_added and step.already_added == [listed.id] }
    is_in_pan = is_in_pan or is_added
  }

  expect recipe.steps[first + 2].ingredients.is_empty()
  expect flag_kinds(recipe, first + 2) is [:used_twice] | [:unclear]
}

fn flag_kinds(recipe: Recipe, step: Size) -> List<FlagKind> {
  recipe.flags.filter(flag => flag.step == step + 1).map(flag => flag.kind)
}

test "plain sentences keep their meaning between jumbles" (
  before: List<u8>,
  after: List<u8>,
  name: u8,
) {
  check_plain_sentences(list_lines, jumbled(before), jumbled(after), name)
}

// A jumble seldom gets far with one ingredient, so these are grammatical, though they're no recipe.
const verbs: List<Text> = [
  "Add",
  "Stir in",
  "Chop",
  "Fry",
  "Mix",
  "Remove",
  "Return",
  "Set aside",
  "Marinate",
  "Top with",
  "Grease a tin with",
  "Wait until",
  "Use everything except",
]

const leads: List<Text> = [
  "the",
  "the",
  "half the",
  "the remaining",
  "half the remaining",
  "the reserved",
  "some of the",
  "50 g",
  "1 tbsp",
  "2",
  "the 2",
  "all but 1 tbsp of the",
  "a little",
  "1-2 tbsp",
  "the first",
  "the second",
  "1 cup of the cooked",
]

const names: List<Text> = [
  "flour", "eggs", "garlic", "rice", "ham", "butter", "sugar", "salt", "dry ingredients",
  "ingredients", "flour and rice", "sauce and ham", "egg", "caster sugar",
]

const endings: List<Text> = [
  ".",
  ".",
  ".",
  ", then the rest.",
  ", then half of the rest.",
  ", then 1 tbsp of what's left.",
  ", then the rest gradually.",
  ", then 10 g more.",
  ", reserving 1 tbsp.",
  " and fry.",
  " in a bowl, reserving half.",
]

pub fn clauses(draws: [[u8; 4]]) -> Text {
  sentences = draws.map(([verb, lead, name, ending]) => {
    "{pick_from(verbs, verb)} {pick_from(leads, lead)} {pick_from(names, name)}{pick_from(endings, ending)}"
  })

  (sentences + ["Stir."]).join(" ")
}

test "plain sentences keep their meaning between any verbs, portions and names" (
  before: List<[u8; 4]>,
  after: List<[u8; 4]>,
  name: u8,
) {
  check_plain_sentences(list_lines, clauses(before), clauses(after), name)
}

const sample = """
  # Cake
  Serves 4
  Ingredients
  - 1½ cups (180 g) flour, plus extra
  - Juice of 1 lemon
  For the icing:
  - 2 x 400g tins pears; salt & pepper
  Method
  1. Sift half the flour (90 g), reserving 1 tbsp. Bake 1-1/2 hours.
  """

test "a damaged paste never crashes the conversion" (position: u16, length: u8, inserted: Text) {
  characters = sample.char_list().map(character => "{character}")
  start = Int(position) % characters.size
  end = min(start + length % 8, characters.size)
  paste = characters[..start].join("") + inserted + characters[end..].join("")
  _ = convert(words, paste)
  _ = convert(words, paste, :to_serve(6))
}

test "no text crashes the vocabulary" (text: Text) {
  var vocabulary = Vocabulary.empty()
  vocabulary.add(each("", "[weights]\n", "[conversions]\n", "[groups]\n") + text) catch _ {}
  _ = convert(vocabulary, sample)
  _ = convert(vocabulary, sample, :to_serve(6))
}
