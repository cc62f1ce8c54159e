// Tells greasing a tin from putting the same fat on food, by what the verb acts on.
import ./adverbs { is_adverb }
import ./cue { is_verb }
import ./tokens { Token, is_word_at, key_at, skip_separator }
import ./vocabulary { Role, Vocabulary }

// In tokens. It's enough for "the base and sides of a deep, 9 x 13 inch (3 litre) baking dish".
const longest_object = 24

// If the words from `start` name cookware, as "two 20cm tins" does, returns the position after it.
pub fn skip_cookware(vocabulary: Vocabulary, tokens: [Token], start: Size) -> Size? {
  for at in start..min(start + longest_object, tokens.size) {
    if vocabulary.skip(:cookware, tokens, at) is some(end) and ends_noun(vocabulary, tokens, end) {
      return end
    }

    if ends_object(vocabulary, tokens, at) { return none }
  }

  none
}

// "The pan juices", "the pan-fried fish" and "the tray of potatoes" are food.
fn ends_noun(vocabulary: Vocabulary, tokens: [Token], at: Size) -> Bool {
  key = key_at(tokens, at)
  is_cooked = key == "bake"
    or (key.ends_with("ed")
      and is_word_at(tokens, at + 1)
      and not vocabulary.has(:connector, tokens, at + 1))
  key != "of"
    and not is_cooked
    and vocabulary.food_names.find(tokens, at) is none
    and not [Role.part, :product].any(role => vocabulary.has(role, tokens, at))
}

fn ends_object(vocabulary: Vocabulary, tokens: [Token], at: Size) -> Bool {
  match tokens[at].key {
    "a" | "an" | "of" | "or" | "by" => false
    "," | "and" => is_verb(vocabulary, tokens, at + 1) or key_at(tokens, at + 1).ends_with("ing")
    "in" if tokens.get(at - 1)?.kind == :numeral => false  // "an 8-in pan"
    "." | ";" | ":" => true
    else =>
      vocabulary.has(:connector, tokens, at) or vocabulary.seconds.find(tokens, at) is not none
  }
}

// Returns the position after any "and flour" or ", flour and line" that joins a verb.
pub fn skip_joined_verbs(vocabulary: Vocabulary, tokens: [Token], at: Size) -> Size {
  var end = at
  while end < at + longest_object {
    verb = skip_separator(tokens, end)
    if verb == end or not is_verb(vocabulary, tokens, verb) { break }
    end = verb + 1
  }

  end
}

// Returns true if what's named from `start` to `end` is smeared on cookware. `follows_greasing`
// says that a tin has just been greased, so that "dust it with flour" is about that.
pub fn is_smeared_on_cookware(
  vocabulary: Vocabulary,
  tokens: [Token],
  start: Size,
  end: Size,
  follows_greasing: Bool,
) -> Bool {
  if key_at(tokens, start - 1) == "with" {
    return smears_cookware(vocabulary, tokens[..start - 1], follows_greasing)
  }

  // "Use butter to grease a tin", or "brush oil over a tray".
  object = match key_at(tokens, end) {
    "to" if vocabulary.has(:smear, tokens, end + 1) => end + 2
    "on" | "onto" | "over" | "around" if start > 0 and vocabulary.has(:smear, tokens, start - 1) =>
      end + 1
    else => return false
  }

  skip_cookware(vocabulary, tokens, object) is not none
}

// Reads the words before a "with", as in "brush a tray well" or "heat a pan and brush it".
fn smears_cookware(vocabulary: Vocabulary, before: [Token], follows_greasing: Bool) -> Bool {
  var end = skip_back(before, before.size)
  has_no_object = end > 0 and vocabulary.has(:smear, before, end - 1)
  if has_no_object and follows_greasing and vocabulary.has(:coat, before, end - 1) { return true }
  if has_no_object { end = skip_back(before, end - 1) }

  for verb in max(end - longest_object, 0)..end {
    if not vocabulary.has(:smear, before, verb)
        and not (has_no_object and is_verb(vocabulary, before, verb)) {
      continue
    }

    object = skip_joined_verbs(vocabulary, before, verb + 1)
    after = skip_cookware(vocabulary, before[..end], object) else continue
    if after == end { return true }

    // A lining can come between, or "large enough", but not another clause.
    is_lining =
      before[after].key == "with" and before[end - 1].key is "paper" | "foil" | "parchment"
    is_same_clause = before[after..end].all(token => token.key is not "," | ";" | "and" | "then")
    if is_same_clause and (is_lining or not has_no_object) { return true }
  }

  false
}

// Goes back over the small words that come between a verb and what it acts on.
fn skip_back(tokens: [Token], end: Size) -> Size {
  last = tokens[..end].find_last_where(
    token => not is_adverb(token.key) and token.key is not "it" | "them" | "," | "and" | "then"
  )

  (last else return 0) + 1
}
