// Splits a paragraph of instructions into sentences, each of which becomes a step.
import unicode
import ./tokens { Token, is_capitalized, key_at, tokenize }
import ./vocabulary { Vocabulary }

pub fn split_sentences(vocabulary: Vocabulary, paragraph: Str) -> List<Text> {
  tokens = tokenize(paragraph)
  last_closing = tokens.find_last_where(token => token.key == ")") else 0
  var sentences = List<Text>(), first = 0, start = 0, is_in_brackets = false
  for at, token in tokens {
    if token.key is "(" | ")" { is_in_brackets = token.key == "(" and at < last_closing }
    if is_in_brackets or not ends_sentence(vocabulary, paragraph, tokens, at) { continue }

    // A closing quote stays with its sentence.
    gap = paragraph[token.end..tokens[at + 1].start]
    end = token.end + (gap.find(' ') else 0)
    is_step_number = at == first + 1 and could_number_a_step(tokens[first])
    if not is_step_number { sentences.push(unicode.trim(paragraph[start..end])) }
    first = at + 1
    start = end
  }

  sentences.push(unicode.trim(paragraph[start..]))
  sentences
}

// The last word of "How hot? 180." couldn't.
fn could_number_a_step(token: Token) -> Bool {
  token.kind is :numeral and token.key.to_int() is some(number) and number < 100
}

// Returns true if another sentence begins after this token.
fn ends_sentence(vocabulary: Vocabulary, paragraph: Str, tokens: [Token], at: Size) -> Bool {
  next = tokens.get(at + 1) else return false
  if at == 0 or (next.kind is :symbol and next.key != "(") { return false }
  is_capital = is_capitalized(paragraph[next.start..])
  match tokens[at].key {
    "!" | "?" => true
    ")" => is_capital and key_at(tokens, at - 1) is "." | "!" | "?"
    "." if vocabulary.has(:abbreviation, tokens, at - 1) => {
      // Compare "bake for 5 min. Serve hot" with "add 2 tbsp. Parmesan".
      if vocabulary.seconds.find(tokens, at - 1) is not none {
        return is_capital or vocabulary.has(:action, tokens, at + 1)
      }

      is_food = vocabulary.food_names.find(tokens, at + 1) is not none
      after = key_at(tokens, at + 2)
      is_verb = after == "the" or (after == "a" and vocabulary.has(:action, tokens, at + 1))
      is_capital and (not is_food or is_verb)
    }
    "." => true
    else => false
  }
}
