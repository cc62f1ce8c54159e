// Tells a word that may name a food that the vocabulary lacks from one that can't.
import ./adverbs { has_adverb_ending }
import ./catalog { Catalog }
import ./tokens { Token, is_word_at, key_at }
import ./vocabulary { Vocabulary }

pub fn is_unknown_word(
  vocabulary: Vocabulary,
  catalog: Catalog,
  tokens: [Token],
  at: Size,
) -> Bool {
  if not is_word_at(tokens, at) or catalog.find(vocabulary, tokens, at) is not none { return false }
  key = tokens[at].key
  is_grammar = key.size < 3 or has_adverb_ending(key) or key.ends_with("ing") or key == "another"
  not is_grammar and not is_amount_word(vocabulary, tokens, at) and not vocabulary.knows(tokens, at)
}

// Returns true for "spoonful" or "ladle", and for the "little" of "a little".
pub fn is_amount_word(vocabulary: Vocabulary, tokens: [Token], at: Size) -> Bool {
  key = key_at(tokens, at)
  if (key.ends_with("ful") and key != "ful") or vocabulary.has(:helping, tokens, at) { return true }
  for start in max(at - 2, 0)..at {
    if vocabulary.skip(:vague, tokens, start) is some(end) and end > at { return true }
  }

  false
}
