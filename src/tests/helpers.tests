// What the tests share. Those in this folder convert whole recipes, and are filed by subject. Those
// that try one module by itself are beside that module.
import ../card { card }
import ../convert { convert }
import ../recipe { Recipe }
import ../scaling { Factor, Scaling }
import ../vocabulary { Vocabulary }

pub const words = Vocabulary.built_in()

// Returns the built-in vocabulary with these entries added.
pub fn words_with(entries: Str) -> Vocabulary {
  var vocabulary = copy words
  vocabulary.add(entries) catch _ { panic("the entries are valid") }
  vocabulary
}

// Here and below, `list` has a semicolon or a line break between its lines.
pub fn paste_of(list: Str, method: Str) -> Text {
  "Ingredients\n{list.replace("; ", "\n")}\nMethod\n{method}"
}

pub fn scaled_by(factor: Str) -> Scaling { :by(Factor.read(factor) else panic("not a factor")) }

pub fn recipe_from(
  list: Str,
  method: Str,
  factor: Str? = none,
  is_rounded: Bool = false,
  vocabulary: Vocabulary = words,
) -> Recipe {
  scaling: Scaling = if factor is some(text) { scaled_by(text) } else { :as_written }
  [recipe] = convert(vocabulary, paste_of(list, method), scaling, is_rounded)
    else panic("expected one recipe")
  recipe
}

pub fn doubled(list: Str, method: Str) -> Recipe { recipe_from(list, method, "2") }

pub fn doubled_card(list: Str, method: Str) -> Text { card(doubled(list, method)) }

// Leaves out each " […]", where a test shows what it expects to be put into a method.
pub fn without_brackets(expected: Str) -> Text {
  expected.split_text(" [").map(part => part.cut(']').1 else part).join("")
}

pub fn pick_from<T: Copy>(choices: [T], draw: u8) -> T { choices[Int(draw) % choices.size] }

// `choices` has a bar between them.
pub fn pick(choices: Str, draw: u8) -> Text {
  pick_from(choices.split('|').map(choice => "{choice}"), draw)
}

// Shows the steps, and then each flag's kind and its wording or ingredient.
pub fn shown(recipe: Recipe) -> Text {
  flags = recipe.flags.map(flag => {
    " [{flag.kind.name}: {flag.wording else recipe.ingredients[(flag.ingredient else 0) - 1].name}]"
  })

  recipe.steps.map(step => step.text).join(" ") + flags.join("")
}

// Shows each step's text, with its brackets, and then the flags.
pub fn guided(list: Str, method: Str) -> Text { shown(recipe_from(list, method)) }

// Shows only the amounts that each step adds, with a bar between steps, and then the flags.
pub fn amounts(list: Str, method: Str) -> Text {
  recipe = recipe_from(list, method)
  steps = recipe.steps.map(step => step.ingredients.map(added => added.display).join(", "))
  steps.join(" | ") + recipe.flags.map(flag => " [{flag.kind.name}]").join("")
}

// Shows what each step adds, with its flags.
pub fn outcomes(recipe: Recipe) -> List<Text> {
  recipe.steps.map(step => {
    flags = recipe.flags.filter(flag => flag.step == step.number)
    (step.ingredients.map(added => added.display) + flags.map(flag => "[{flag.kind.name}]")).join(
      ", "
    )
  })
}

pub fn unused(recipe: Recipe) -> List<Text?> { recipe.ingredients.map(listed => listed.unused) }

pub fn amounts_by_name(recipe: Recipe) -> List<List<Text>> {
  recipe.steps.map(step => step.ingredients.map(added => added.display).sorted())
}

// Shows all the amounts of a recipe, and its kinds of flag.
pub fn amounts_of(paste: Str, is_scaled: Bool) -> List<Text> {
  convert(words, paste, scaled_by(if is_scaled { "2/3" } else { "1" })).flat_map(recipe => {
    listed = recipe.ingredients.map(entry => {
      [entry.min_amount, entry.amount, entry.unit, entry.unused].map(part => part else "").join("|")
    })

    listed + outcomes(recipe) + recipe.flags.map(flag => "{flag.kind.name}")
  })
}

// `text` has a semicolon between them.
pub fn sentences_of(text: Str) -> List<Text> { text.split(';').map(sentence => "{sentence}") }

// Expects one more sentence, at `at`, to have this outcome and to change nothing else.
pub fn expect_apart(list: Str, method: [Text], at: Size, sentence: Text, outcome: Text) {
  plain = recipe_from(list, method.join(" "))
  var sentences = copy method, expected = outcomes(plain)
  sentences.insert(at, sentence)
  expected.insert(at, outcome)

  longer = recipe_from(list, sentences.join(" "))
  expect (sentences, outcomes(longer)) == (sentences, expected)
  expect unused(longer) == unused(plain)
}

// `expected` has what doubling puts into the method in square brackets.
pub fn expect_doubled(list: Str, expected: Str) {
  method = without_brackets(expected)
  text = doubled(list, method).steps.map(step => step.text).join(" ")
  expect text == expected.replace("[", "(").replace("]", ")")
}
