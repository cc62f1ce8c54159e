// Tries the rules in NOTES.md on generated recipes, from the pasted text to the app's structure.
import ./convert { convert }
import ./fraction { Fraction }
import ./recipe { FlagKind, Recipe }
import ./vocabulary { Vocabulary }

const words = Vocabulary.built_in()

fn recipe_from(lines: [Text], sentences: [Text]) -> Recipe {
  convert(words, "Ingredients\n{lines.join("\n")}\nMethod\n{sentences.join(" ")}")[0]
}

// Part 1: plainly worded recipes, against a model that counts whole grams.

table Food {
  butter
  sugar
  flour
}

type Action = add_half | add_third | add_grams(Grams) | add_rest | add_spoonful | add_some | watch

type Grams = Int where 1 <= it <= 400

const listed_grams = 600

data Jar { left: Int = listed_grams, is_opened: Bool = false, is_unknown: Bool = false }

fn sentence(food: Food, action: Action) -> Text {
  match action {
    :add_half => "Add half the {food.name}."
    :add_third => "Stir in a third of the {food.name}."
    :add_grams(grams) => "Whisk in {grams} g {food.name}."
    :add_rest => "Add the remaining {food.name}."
    :add_spoonful => "Add 1 tbsp {food.name}."
    :add_some => "Add some of the {food.name}."
    :watch => "Wait until the {food.name} is warm."
  }
}

// Returns the grams that a step gets, and its flag.
fn Jar.act(edit self, action: Action) -> (Int, FlagKind?) {
  if action is :watch { return (0, none) }
  @is_opened = true
  if action is :add_spoonful | :add_some or (action is :add_rest and @is_unknown) {
    @is_unknown = true
    return (0, if action is :add_spoonful { :no_density } else { :unclear })
  }

  wanted = match action {
    :add_half => listed_grams / 2
    :add_third => listed_grams / 3
    :add_grams(grams) => grams
    else => @left
  }

  given = min(wanted, @left)
  @left -= given
  (given, if given < wanted or given == 0 { :used_twice } else { none })
}

test "amounts and flags match a simple model" (actions: List<(Food, Action)>) {
  // A cook can only watch what has gone in.
  var jars = List.filled(Food.all.size, Jar {}), sentences = List<Text>()
  var expected = List<(Food, Int, FlagKind?)>()
  for (food, action) in actions {
    if action is :watch and not jars[Int(food)].is_opened { continue }
    (grams, flag) = jars[Int(food)].act(action)
    sentences.push(sentence(food, action))
    expected.push((food, grams, flag))
  }

  recipe = recipe_from(Food.all.map(food => "{listed_grams} g {food.name}"), sentences)
  expect recipe.steps.size == expected.size
  for at, (food, grams, flag) in expected {
    added = recipe.steps[at].ingredients.map(added => added.display).join(", ")
    expect added == if grams > 0 { "{grams} g {food.name}" } else { "" }
    expect recipe.flags.first_where(raised => raised.step == at + 1)?.kind == flag
  }

  for at, jar in jars {
    expect recipe.ingredients[at].unused == "{jar.left}"
    is_left_over = jar.left > 0 and not jar.is_unknown
    flag: FlagKind? = if not jar.is_opened {
      :never_used
    } else if is_left_over {
      :left_over
    } else {
      none
    }

    expect recipe.flags.first_where(
      raised => raised.step is none and raised.ingredient == at + 1
    )?.kind == flag
  }
}

// Part 2: any jumble of the words that matter, for the rules that hold whatever it means.

const list_lines: List<Text> = [
  "100 g butter",
  "1/3 cup butter, plus extra",
  "1 1/2 cups flour",
  "7 oz brown sugar",
  "0 g sugar",
  "2-3 tbsp sugar",
  "3 eggs",
  "2 cloves garlic",
  "salt and pepper",
  "1 l water",
  "For the icing:",
  "1 tsp soy sauce",
  "2 x 400 g cans tomatoes",
  "4 slices ham",
  "1 red pepper",
]

const pieces: List<Text> = [
  "add", "melt", "chop", "grease", "with", "until", "except", "reserving", "reserved", "the", "of",
  "half", "a third", "another", "remaining", "rest", "all but", "some", "a", "2", "50 g", "1 tbsp",
  "1/4 cup", "1-2", "each", "butter", "flour", "sugar", "sugars", "egg", "garlic", "clove", "salt",
  "water", "soy", "tomatoes", "kimchi", "dry ingredients", "everything", "mixture", "icing", "for",
  "5 minutes", "and", ",", "(", ")", "then", "it", "stir.", "add the", "half the", "the remaining",
  "remove", "take", "out", "return", "back", "from the fridge", "brush", "a tin", "a little",
  "over", "a spoonful", "at a time", "between", "1 hr", "30",
  "fry", "them", "set", "aside", "transfer", "sauce", "slices", "ham", "pepper", "season",
  "cooking water", "marinate",
]

fn fraction(text: Text?) -> Fraction { Fraction.parse(text else "0") else panic("not a fraction") }

// Returns true if `whole` is `part` with more put in.
fn is_spread_through(part: Str, whole: Str) -> Bool {
  var found = 0
  for byte in whole.bytes {
    if part.get(found) == byte { found += 1 }
  }

  found == part.size
}

fn check_rules(recipe: Recipe, method: Str) {
  uses = recipe.steps.flat_map(step => step.ingredients)
  for listed in recipe.ingredients {
    own = uses.filter(added => added.id == listed.id)
    var total = fraction(listed.unused)
    for added in own { total = total.plus(fraction(added.amount)) }
    expect total == fraction(listed.amount)
    expect own.all(added => added.amount is none or added.unit == listed.unit)

    is_flagged = recipe.flags.any(flag => flag.kind is :never_used and flag.ingredient == listed.id)

    // not just "extra"
    is_used = own.any(added => listed.amount is none or added.amount is not none)
    expect is_flagged == (not is_used and not listed.is_uncertain)
  }

  expect recipe.steps.map(step => step.original).join(" ") == method
  for step in recipe.steps {
    expect is_spread_through(step.original, step.text)
    if step.ingredients.is_empty() { expect step.text == step.original }
  }

  for flag in recipe.flags {
    step = recipe.steps[(flag.step else continue) - 1]
    expect step.text.contains(flag.wording else "")
  }
}

test "the rules hold for any jumble of words" (list: List<u8>, jumble: List<u8>) {
  lines = list.first_items(8).map(pick => list_lines[pick % list_lines.size])
  method = (["Now"] + jumble.map(pick => pieces[pick % pieces.size]) + ["serve."]).join(" ")
  check_rules(recipe_from(lines, [method]), method)
}

// Part 3: damaged and arbitrary text.

const sample = """
  # Cake
  Serves 4
  Ingredients
  - 1½ cups (180 g) flour, plus extra
  - Juice of 1 lemon
  For the icing:
  - 2 x 400g tins pears; salt & pepper
  Method
  1. Sift half the flour (90 g), reserving 1 tbsp. Bake 1-1/2 hours.
  """

test "damaged text never crashes it" (position: u16, length: u8, inserted: Text) {
  characters = sample.char_list().map(character => "{character}")
  start = Int(position) % characters.size
  end = min(start + length % 8, characters.size)
  _ = convert(words, characters[..start].join("") + inserted + characters[end..].join(""))
}

test "no text crashes the vocabulary" (text: Text) {
  var vocabulary = Vocabulary.empty()
  vocabulary.add(each("", "[weights]\n", "[conversions]\n", "[groups]\n") + text) catch _ {}
  _ = convert(vocabulary, sample)
}
