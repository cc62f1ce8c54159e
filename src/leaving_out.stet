// Reads "other than" and the like as "apart from". Word by word, "other" would ask for the rest,
// and "aside" would take something out of the pan.
import ./cookware { skip_cookware }
import ./tokens { Token, key_at }
import ./vocabulary { Vocabulary }

// Puts the tokens of "apart from" in place of each of the vocabulary's other words for it.
pub fn respell_leaving_out(vocabulary: Vocabulary, take tokens: List<Token>) -> List<Token> {
  if not vocabulary.appears(:apart_from, tokens) { return tokens }

  var respelled = List<Token>(), at = 0, verb: Size? = none
  while at < tokens.size {
    if vocabulary.skip(:apart_from, tokens, at) is some(next)
        and not is_setting_aside(vocabulary, tokens, verb, at, next) {
      end = tokens[next - 1].end
      respelled.push(Token { kind: :word, key: "apart", start: tokens[at].start, end })
      respelled.push(Token { kind: :word, key: "from", start: end, end })
      at = next
    } else {
      is_food = vocabulary.food_names.find(tokens, at) is not none
      if vocabulary.has(:action, tokens, at) and not is_food { verb = at }
      respelled.push(tokens[at])
      at += 1
    }
  }

  respelled
}

// The words are from `at` to `end`, and `verb` is the position of the last one before them. Returns
// true for "set the ham aside from the rest" or "put it aside from the heat", and false for "set
// everything aside from the ham on a tray".
fn is_setting_aside(
  vocabulary: Vocabulary,
  tokens: [Token],
  verb: Size?,
  at: Size,
  end: Size,
) -> Bool {
  if tokens[at].key != "aside" { return false }
  is_from_place = key_at(tokens, vocabulary.skip_all(:article, tokens, end)) == "heat"
    or skip_cookware(vocabulary, tokens, end) is not none
  is_set = verb is some(latest)
    and tokens[latest].key == "set"
    and not vocabulary.has(:everything, tokens, at - 1)
  is_from_place or is_set
}
