// Whether a sentence takes something out or puts it back, going by the words on both sides of it.
import ./cookware { skip_cookware }
import ./tokens { Token, key_at, skip_any }
import ./vocabulary { Role, Vocabulary }

// In tokens. It's enough for "take out and set aside".
const longest_verb = 5

pub type Motion =
  | out     // "remove half the onions"
  | back    // "put the onions back"
  | beside  // the stock of "return the beef and 1 cup stock", which may never have been out
  | stored  // "take 2 eggs out of the fridge", which may be their first use

// What's moved is named from `start` to `end`.
pub fn read_motion(vocabulary: Vocabulary, tokens: [Token], start: Size, end: Size) -> Motion? {
  motion: Motion = if has_verb(vocabulary, :take_out, tokens, start, end)
      or is_lifted_from_cookware(vocabulary, tokens, start, end) {
    :out
  } else if has_verb(vocabulary, :put_back, tokens, start, end) {
    :back
  } else {
    return none
  }

  preposition = skip_any(tokens, end, ["out", "back"])
  place = skip_any(tokens, preposition, ["of", "from", "to", "in", "into"])
  is_stored = vocabulary.has(:store, tokens, vocabulary.skip_all(:article, tokens, place))
  if is_stored { :stored } else { motion }
}

// Returns true for "set the ham aside" or "transfer the ham". Whether that takes it out of the pan
// depends on the steps before.
pub fn sets_aside(vocabulary: Vocabulary, tokens: [Token], start: Size, end: Size) -> Bool {
  [Role.reserve, :transfer].any(role => has_verb(vocabulary, role, tokens, start, end))
}

// Finds "take out the ham", "take the ham out" or "remove and reserve the ham".
fn has_verb(vocabulary: Vocabulary, role: Role, tokens: [Token], start: Size, end: Size) -> Bool {
  for at in max(start - longest_verb, 0)..start {
    next = vocabulary.skip(role, tokens[..start], at) else continue
    is_joined =
      key_at(tokens, next) == "and" and vocabulary.skip(:reserve, tokens, next + 1) == start
    if next == start or is_joined { return true }
  }

  start > 0 and end < tokens.size and vocabulary.has(role, [tokens[start - 1], tokens[end]], 0)
}

// "Take half the onions from the pan."
fn is_lifted_from_cookware(
  vocabulary: Vocabulary,
  tokens: [Token],
  start: Size,
  end: Size,
) -> Bool {
  key_at(tokens, end) == "from"
    and start > 0
    and vocabulary.has(:lift, tokens, start - 1)
    and skip_cookware(vocabulary, tokens, end + 1) is not none
}
