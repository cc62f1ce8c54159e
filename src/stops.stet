// Tells the full stop of "2 Tbsp. oil" from the end of a sentence.
import ./catalog { Catalog }
import ./cookware { skip_cookware, skip_joined_verbs }
import ./quantity { read_number, read_quantity }
import ./temperatures { is_celsius }
import ./tokens { Token, is_capitalized, is_word_at, key_at }
import ./vocabulary { Vocabulary }

// In tokens. It's enough for "1 1/2 fl. oz." before "at a time".
const longest_pace = 6

// Returns true for the full stop after a shortened unit, of food or of time.
pub fn is_unit_stop(vocabulary: Vocabulary, text: Str, tokens: [Token], at: Size) -> Bool {
  if at == 0 or tokens[at].key != "." { return false }
  unit = at - 1
  (vocabulary.has(:abbreviation, tokens, unit) or vocabulary.has(:short_unit, tokens, unit))
    and (vocabulary.units.find(tokens, unit) is not none or is_time_stop(vocabulary, tokens, at))
    and key_at(tokens, unit - 2) != "e"  // "e.g."
    and not is_celsius(text, tokens, unit)
}

pub fn is_time_stop(vocabulary: Vocabulary, tokens: [Token], at: Size) -> Bool {
  vocabulary.seconds.find(tokens, at - 1) is not none
}

// Returns whether a unit's full stop ends its sentence, or none if it's no unit's or what follows
// doesn't settle that. `has_capitals` says that the paragraph begins with one.
pub fn unit_ends_sentence(
  vocabulary: Vocabulary,
  catalog: Catalog,
  text: Str,
  tokens: [Token],
  at: Size,
  has_capitals: Bool,
) -> Bool? {
  if not is_unit_stop(vocabulary, text, tokens, at) { return none }
  next = try tokens.get(at + 1)
  is_capital = is_capitalized(text[next.start..])
  if vocabulary.units.find(tokens, at - 1) is some(unit) {
    if unit.end > at { return false }  // "Fl. Oz."
    if skip_listed_name(vocabulary, catalog, tokens, at + 1) is some(end) {
      return end == at + 2 and begins_instruction(vocabulary, catalog, tokens, at + 1, is_capital)
    }
  }

  // The amount plainly goes on in "2 dl. of the milk" and "2 dl. (200 g) milk".
  goes_on = if next.kind is :word {
    has_capitals and not is_capital and not vocabulary.has(:action, tokens, at + 1)
  } else {
    at > 1 and read_quantity(vocabulary, tokens, at - 2) is some(amount) and amount.end > at + 1
  }

  if goes_on { false } else { none }
}

// One word of a name will do if it's by itself, as "Dijon" does for Dijon mustard.
fn skip_listed_name(vocabulary: Vocabulary, catalog: Catalog, tokens: [Token], at: Size) -> Size? {
  if catalog.find(vocabulary, tokens, at) is some(name) {
    return if name.meaning is :listed(_) { name.end } else { none }
  }

  is_short_name = is_word_at(tokens, at)
    and catalog.with_word(tokens[at].key) is not none
    and not vocabulary.knows(tokens, at)
    and (not is_word_at(tokens, at + 1) or vocabulary.has(:connector, tokens, at + 1))
  if is_short_name { at + 1 } else { none }
}

// The name is one word. Returns true for "Oil the tin" or "Butter two slices", and false for "Oil
// in a pan", "Flour a little at a time" or "cream the last 5 minutes".
fn begins_instruction(
  vocabulary: Vocabulary,
  catalog: Catalog,
  tokens: [Token],
  at: Size,
  is_capital: Bool,
) -> Bool {
  next = at + 1
  key = key_at(tokens, next)
  is_action = vocabulary.has(:action, tokens, at)
  if key == "the" {
    return (is_action or is_capital) and key_at(tokens, next + 1) is not "last" | "next"
  }

  if not is_action or is_before_pace(vocabulary, tokens, next) { return false }
  if not is_capital {
    return key == "a" and skip_cookware(vocabulary, tokens, next) is not none
  }

  // "Chop" and "Roast" are seldom foods, even if pork chops are listed.
  if vocabulary.food_names.find(tokens, at) is none { return is_word_at(tokens, next) }
  key is "it" | "them" | "each" | "together"
    or vocabulary.has(:article, tokens, next)
    or read_number(vocabulary, tokens, next) is not none
    or catalog.find(vocabulary, tokens, next) is not none
    or skip_cookware(vocabulary, tokens, skip_joined_verbs(vocabulary, tokens, next)) is not none
}

fn is_before_pace(vocabulary: Vocabulary, tokens: [Token], start: Size) -> Bool {
  for at in start..=start + longest_pace {
    if key_at(tokens, at) == "at" { return vocabulary.has(:repeat, tokens, at) }
  }

  false
}
