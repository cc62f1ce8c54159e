// What the tests share. Those in this folder convert whole recipes, and are filed by subject. Those
// that try one module by itself are beside that module.
import ../card { card }
import ../convert { convert }
import ../recipe { Recipe }
import ../scaling { Factor, Scaling }
import ../vocabulary { Vocabulary }

pub const words = Vocabulary.built_in()

// Returns the built-in vocabulary with these entries added.
pub fn words_with(entries: Str) -> Vocabulary {
  var vocabulary = copy words
  vocabulary.add(entries) catch _ { panic("the entries are valid") }
  vocabulary
}

// Here and below, `list` has a semicolon or a line break between its lines.
pub fn paste_of(list: Str, method: Str) -> Text {
  "Ingredients\n{list.replace("; ", "\n")}\nMethod\n{method}"
}

pub fn scaled_by(factor: Str) -> Scaling { :by(Factor.read(factor) else panic("not a factor")) }

pub fn recipe_from(
  list: Str,
  method: Str,
  factor: Str? = none,
  is_rounded: Bool = false,
  vocabulary: Vocabulary = words,
) -> Recipe {
  scaling: Scaling = if factor is some(text) { scaled_by(text) } else { :as_written }
  [recipe] = convert(vocabulary, paste_of(list, method), scaling, is_rounded)
    else panic("expected one recipe")
  recipe
}

pub fn doubled(list: Str, method: Str) -> Recipe { recipe_from(list, method, "2") }

pub fn doubled_card(list: Str, method: Str) -> Text { card(doubled(list, method)) }

// Leaves out each " […]", where a test shows what it expects to be put into a method.
pub fn without_brackets(expected: Str) -> Text {
  expected.split_text(" [").map(part => part.cut(']').1 else part).join("")
}

pub fn pick_from<T: Copy>(choices: [T], draw: u8) -> T { choices[Int(draw) % choices.size] }

// `choices` has a bar between them.
pub fn pick(choices: Str, draw: u8) -> Text {
  pick_from(choices.split('|').map(choice => "{choice}"), draw)
}
