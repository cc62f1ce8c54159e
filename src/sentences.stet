// Splits a paragraph of instructions into sentences, each of which becomes a step.
import unicode
import ./catalog { Catalog }
import ./stops { is_time_stop, unit_ends_sentence }
import ./temperatures { ends_after_temperature }
import ./tokens { Token, is_capitalized, key_at, tokenize }
import ./vocabulary { Vocabulary }

pub fn split_sentences(vocabulary: Vocabulary, catalog: Catalog, paragraph: Str) -> List<Text> {
  // Only a bare number is ever left out.
  claim every piece in cut_sentences(vocabulary, catalog, paragraph) {
    is_bare_number(piece) or result.has(unicode.trim(piece))
  }

  pieces = cut_sentences(vocabulary, catalog, paragraph)
  var sentences = List<Text>()
  for at, piece in pieces {
    if at + 1 == pieces.size or not is_step_number(piece) { sentences.push(unicode.trim(piece)) }
  }

  sentences
}

spec fn is_bare_number(piece: Str) -> Bool {
  every byte in unicode.trim(piece).bytes { byte is '0'..='9' | '.' | '*' }
}

// Returns true for "2." or "**2.**", and false for the end of "How hot? 180."
fn is_step_number(piece: Str) -> Bool {
  claim if result { is_bare_number(piece) }

  bytes = unicode.trim(piece).bytes
  bytes.all(byte => byte.is_digit() or byte is '.' | '*')
    and bytes.count(byte => byte.is_digit()) is 1 | 2
    and bytes.count(byte => byte == '.') == 1
}

fn cut_sentences(vocabulary: Vocabulary, catalog: Catalog, paragraph: Str) -> List<Str> {
  claim result.flat_map(piece => piece.bytes) == paragraph.bytes

  tokens = tokenize(paragraph)
  last_closing = tokens.find_last_where(token => token.key == ")") else 0
  var pieces = List<Str>(), start = 0, is_in_brackets = false
  for at, token in tokens {
    // Each piece begins where the last one ended.
    invariant 0 <= start <= paragraph.size
      and pieces.flat_map(piece => piece.bytes) == paragraph.bytes[..start]

    if token.key is "(" | ")" { is_in_brackets = token.key == "(" and at < last_closing }
    if is_in_brackets or not is_sentence_break(vocabulary, catalog, paragraph, tokens, at) {
      continue
    }

    // A closing quote stays with its sentence.
    gap = paragraph[token.end..tokens[at + 1].start]
    end = token.end + (gap.find(' ') else 0)
    pieces.push(paragraph[start..end])
    start = end
  }

  pieces.push(paragraph[start..])
  pieces
}

// Returns true if another sentence begins after this token.
fn is_sentence_break(
  vocabulary: Vocabulary,
  catalog: Catalog,
  paragraph: Str,
  tokens: [Token],
  at: Size,
) -> Bool {
  next = tokens.get(at + 1) else return false
  if at == 0 or (next.kind is :symbol and next.key != "(") { return false }
  if ends_after_temperature(paragraph, tokens, at) { return true }
  if unit_ends_sentence(vocabulary, catalog, paragraph, tokens, at, is_capitalized(paragraph))
      is some(ends) {
    return ends
  }

  is_capital = is_capitalized(paragraph[next.start..])
  match tokens[at].key {
    "!" | "?" => true
    ")" => is_capital and key_at(tokens, at - 1) is "." | "!" | "?"
    "." if vocabulary.has(:abbreviation, tokens, at - 1) => {
      // Compare "bake for 5 min. Serve hot" with "add 2 tbsp. Parmesan".
      if is_time_stop(vocabulary, tokens, at) {
        return is_capital or vocabulary.has(:action, tokens, at + 1)
      }

      is_food = vocabulary.food_names.find(tokens, at + 1) is not none
      after = key_at(tokens, at + 2)
      has_object = after == "the" or (after == "a" and vocabulary.has(:action, tokens, at + 1))
      is_capital and (not is_food or has_object)
    }
    "." => true
    else => false
  }
}
