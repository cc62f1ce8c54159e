// What a sentence is doing with an ingredient, going by the words before it.
import ./adverbs { has_adverb_ending }
import ./tokens { Token, key_at }
import ./vocabulary { Role, Vocabulary }

// In tokens.
const longest_cue = 4

pub type Cue =
  | adding     // "stir in the eggs"
  | combining  // "cream the butter and sugar"
  | preparing  // "grate the cheese"
  | coating    // "dust the fish with flour"
  | greasing   // "butter the tin", where it's cookware and no amount is stated
  | watching   // "until the onions soften"
  | holding    // "everything except the cheese"
  | reserving  // "set aside 2 tbsp of the cheese"
  | neutral

pub fn is_verb(vocabulary: Vocabulary, tokens: [Token], at: Size) -> Bool {
  [Role.action, :season, :combine, :prepare, :coat, :lift, :cook].any(
    role => vocabulary.has(role, tokens, at)
  ) or is_resting(vocabulary, tokens, at)
}

// Returns true for the verb of "rest the steaks" or "then rest steaks", and false for "the rest",
// "rest of butter" and "add rest butter".
pub fn is_resting(vocabulary: Vocabulary, tokens: [Token], at: Int) -> Bool {
  before = key_at(tokens, at - 1)
  if key_at(tokens, at) != "rest" or before == "the" { return false }
  vocabulary.has(:article, tokens, at + 1)
    or (may_precede_verb(before) and key_at(tokens, at + 1) != "of")
}

// The key is "" at the start of a sentence.
pub fn may_precede_verb(key: Str) -> Bool {
  key is "" | "," | ";" | ":" | "and" | "then" | "to" | "now" or has_adverb_ending(key)
}

// `before` ends where the mention begins, and `verb` is the position of the last verb in it.
pub fn read_cue(vocabulary: Vocabulary, before: [Token], verb: Size?) -> Cue {
  direct: [(Role, Cue)] = [
    (:hold, :holding),
    (:reserve, :reserving),
    (:watch, :watching),
    (:add, :adding),
  ]

  // The longest phrase wins, since "don't add" ends with "add".
  for start in max(before.size - longest_cue, 0)..before.size {
    for (role, cue) in direct {
      if vocabulary.skip(role, before, start) == before.size { return cue }
    }
  }

  at = verb else return :neutral
  if key_at(before, before.size - 1) == "with" {
    if vocabulary.has(:season, before, at) { return :adding }
    if vocabulary.has(:coat, before, at) { return :coating }
  }

  if vocabulary.has(:prepare, before, at) { return :preparing }
  if vocabulary.has(:combine, before, at) { :combining } else { :neutral }
}
