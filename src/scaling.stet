// How much bigger or smaller the cook wants a recipe.
import ./fraction { Fraction }
import ./layout { Draft }
import ./quantity { is_proper, read_count }
import ./tokens { Token, key_at, tokenize }
import ./vocabulary { Vocabulary }

// It's above 0.
pub type Factor { pub readonly value: Fraction }

pub Factor is Shown {
  fn text(self) -> Text { @value.improper() }
}

pub Factor is FromText {
  misfit = "must be a factor above 0, such as 2, 1.5 or 2/3"

  fn read(text: Str) -> Factor? {
    value = try Fraction.parse(text)
    if value.is_zero() { none } else { Factor { value } }
  }
}

pub type People = Int where it > 0, "must be a whole number above 0"

pub type Scaling = as_written | by(Factor) | to_serve(People)

// Returns the factor for a recipe, or none if that takes a number that it doesn't give.
pub fn Scaling.factor_for(self, vocabulary: Vocabulary, draft: Draft) -> Fraction? {
  match self {
    :as_written => Fraction.of(1)
    :by(factor) => factor.value
    :to_serve(people) => Fraction.of(people).over(try servings(vocabulary, draft))
  }
}

pub fn Scaling.people(self) -> Int? {
  if self is :to_serve(people) { people } else { none }
}

fn servings(vocabulary: Vocabulary, draft: Draft) -> Fraction? {
  if servings_in(vocabulary, draft.title else "") is some(count) { return count }
  for note in draft.notes {
    if servings_in(vocabulary, note) is some(count) { return count }
  }

  none
}

// Finds the first "serves 4", "servings: 4" or "4 servings".
fn servings_in(vocabulary: Vocabulary, text: Str) -> Fraction? {
  tokens = tokenize(text)
  var at = 0
  while at < tokens.size {
    count = read_count(vocabulary, tokens, at) else {
      at += 1
      continue
    }

    // "Serves a crowd" gives no number, and the 12 of "Makes 12 Servings: 4" isn't the one.
    is_number = count.end > at + 1 or tokens[at].key is not "a" | "an"
    is_before_word = key_at(tokens, count.end) == "serving"
      and (key_at(tokens, count.end + 1) != ":" or tokens.get(count.end + 2)?.kind != :numeral)
    lowest = count.low else count.measure.amount
    if is_number and not is_proper(lowest) and (follows_label(tokens, at) or is_before_word) {
      return lowest
    }

    at = count.end
  }

  none
}

// "Serve 2 each" and "Serving: 1 slice" say something else.
fn follows_label(tokens: [Token], at: Size) -> Bool {
  label = tokens.get(if key_at(tokens, at - 1) == ":" { at - 2 } else { at - 1 }) else return false
  label.is_plural and label.key is "serve" | "serving"
}
