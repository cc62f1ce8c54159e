// Splits a paragraph of instructions into sentences, each of which becomes a step.
import unicode
import ./catalog { Catalog }
import ./clocks { join_clocks }
import ./leaving_out { respell_leaving_out }
import ./stops { is_time_stop, is_unit_stop, unit_ends_sentence }
import ./temperatures { ends_after_temperature, may_be_celsius }
import ./tokens { Token, is_capitalized, key_at, tokenize }
import ./vocabulary { Vocabulary }

// Gives the tokens that a step is read by. A unit's full stop is a part of that unit's token, "a
// further" is one token for "another", "2:30" is one, and "other than" is "apart from", so nothing
// that reads them has to allow for those.
pub fn tokenize_step(vocabulary: Vocabulary, sentence: Str) -> List<Token> {
  var tokens = tokenize(sentence)
  for at in 1..tokens.size {
    // "(Heat to 180C. The ham goes in.)" is one step, but it has no cups of ham.
    if ends_after_temperature(sentence, tokens, at) and may_be_celsius(tokens, at - 1) {
      tokens[at - 1].key = "°"
    }

    is_further = tokens[at].key == "further" and tokens[at - 1].key == "a"
    if is_further { tokens[at - 1].key = "another" }
    if is_further or is_part_of_unit(vocabulary, sentence, tokens, at) {
      tokens[at - 1].end = tokens[at].end
      tokens[at].key.clear()
    }
  }

  tokens.retain(token => not token.key.is_empty())
  if sentence.has(':') { join_clocks(vocabulary, edit tokens) }
  respell_leaving_out(vocabulary, tokens)
}

// The timers need to see the stop of "1 hr. 10 min before the end".
fn is_part_of_unit(vocabulary: Vocabulary, sentence: Str, tokens: [Token], at: Size) -> Bool {
  is_unit_stop(vocabulary, sentence, tokens, at)
    and tokens.get(at + 1) is some(next)
    and not (next.kind is :numeral and is_time_stop(vocabulary, tokens, at))
}

pub fn split_sentences(vocabulary: Vocabulary, catalog: Catalog, paragraph: Str) -> List<Text> {
  // Only a bare number is ever left out.
  claim every piece in cut_sentences(vocabulary, catalog, paragraph) {
    is_bare_number(piece) or result.has(unicode.trim(piece))
  }

  pieces = cut_sentences(vocabulary, catalog, paragraph)
  var sentences = List<Text>()
  for at, piece in pieces {
    if at + 1 == pieces.size or not is_step_number(piece) { sentences.push(unicode.trim(piece)) }
  }

  sentences
}

spec fn is_bare_number(piece: Str) -> Bool {
  every byte in unicode.trim(piece).bytes { byte is '0'..='9' | '.' | '*' }
}

// Returns true for "2." or "**2.**", and false for the end of "How hot? 180."
fn is_step_number(piece: Str) -> Bool {
  claim if result { is_bare_number(piece) }

  bytes = unicode.trim(piece).bytes
  bytes.all(byte => byte.is_digit() or byte is '.' | '*')
    and bytes.count(byte => byte.is_digit()) is 1 | 2
    and bytes.count(byte => byte == '.') == 1
}

fn cut_sentences(vocabulary: Vocabulary, catalog: Catalog, paragraph: Str) -> List<Str> {
  claim result.flat_map(piece => piece.bytes) == paragraph.bytes

  tokens = tokenize(paragraph)
  last_closing = tokens.find_last_where(token => token.key == ")") else 0
  var pieces = List<Str>(), start = 0, is_in_brackets = false
  for at, token in tokens {
    // Each piece begins where the last one ended.
    invariant 0 <= start <= paragraph.size
      and pieces.flat_map(piece => piece.bytes) == paragraph.bytes[..start]

    if token.key is "(" | ")" { is_in_brackets = token.key == "(" and at < last_closing }
    if is_in_brackets or not ends_sentence(vocabulary, catalog, paragraph, tokens, at) { continue }

    // A closing quote stays with its sentence.
    gap = paragraph[token.end..tokens[at + 1].start]
    end = token.end + (gap.find(' ') else 0)
    pieces.push(paragraph[start..end])
    start = end
  }

  pieces.push(paragraph[start..])
  pieces
}

// Returns true if another sentence begins after this token.
fn ends_sentence(
  vocabulary: Vocabulary,
  catalog: Catalog,
  paragraph: Str,
  tokens: [Token],
  at: Size,
) -> Bool {
  next = tokens.get(at + 1) else return false
  if at == 0 or (next.kind is :symbol and next.key != "(") { return false }
  if ends_after_temperature(paragraph, tokens, at) { return true }
  if unit_ends_sentence(vocabulary, catalog, paragraph, tokens, at, is_capitalized(paragraph))
      is some(ends) {
    return ends
  }

  is_capital = is_capitalized(paragraph[next.start..])
  match tokens[at].key {
    "!" | "?" => true
    ")" => is_capital and key_at(tokens, at - 1) is "." | "!" | "?"
    "." if vocabulary.has(:abbreviation, tokens, at - 1) => {
      // Compare "bake for 5 min. Serve hot" with "add 2 tbsp. Parmesan".
      if is_time_stop(vocabulary, tokens, at) {
        return is_capital or vocabulary.has(:action, tokens, at + 1)
      }

      is_food = vocabulary.food_names.find(tokens, at + 1) is not none
      after = key_at(tokens, at + 2)
      is_verb = after == "the" or (after == "a" and vocabulary.has(:action, tokens, at + 1))
      is_capital and (not is_food or is_verb)
    }
    "." => true
    else => false
  }
}
