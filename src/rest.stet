// "The rest", "the remainder", "the other half" or "what's left" with no name, and any portion of
// it. It's the one ingredient that's been started and not finished, so which that is waits for the
// kitchen. This module reads the words, and has each way in which all of it and a portion differ.
import ./adverbs { is_manner }
import ./catalog { Candidate, Catalog, IngredientId, Target }
import ./cookware { skip_cookware }
import ./cue { is_verb }
import ./fraction { Fraction }
import ./ledger { Reading }
import ./mentions { Mention }
import ./phrases { Found }
import ./portion { Lead, read_lead }
import ./quantity { is_proper }
import ./tokens { Token, key_at, skip_any }
import ./unknown_words { is_unknown_word }
import ./unnamed { bare_end }
import ./vocabulary { Vocabulary }

// In tokens. It's enough for "squeezed blood orange" after "freshly".
const longest_description = 5

// A portion, such as "half of the rest", is read as it would be with a name (rule 11 of NOTES.md).
//
// `goes_by_own_step`: if several ingredients are unfinished, it's the one that its step used, as
// in "add 50 g sugar, then the rest". A portion isn't guessed at.
//
// `can_move`: taking it out or putting it back moves that ingredient, as in "put half of the rest
// back". "Take out the rest" is the rest of what's in the pan instead, and no ingredient.
pub table Rest | goes_by_own_step: Bool | can_move: Bool {
  whole        | true                   | false
  portion      | false                  | true
}

// Returns what a lead with no name after it is of.
pub fn target_without_name(lead: Lead) -> Target {
  if lead.is_rest { return :rest(:portion) }
  if lead.portion is :share_of_rest(_) { :rest(:whole) } else { :unnamed }
}

// Returns the mention that it would be if it named this ingredient.
pub fn with_name(mention: Mention, id: IngredientId) -> Mention {
  Mention { ..mention, target: :listed([Candidate { id, is_exact: true }]) }
}

// Returns true for "20 g of the rest" after "bake half the dough". Like "20 g of the dough", its
// amount belongs to no ingredient.
pub fn is_rest_of_other(reading: Reading) -> Bool {
  reading.mention.target is :rest(:portion)
    and reading.ingredient() is none
    and not reading.is_unclear
}

// `floor` and `follows_share` are as `read_lead` takes them.
pub data RestReader {
  vocabulary: read Vocabulary,
  catalog: read Catalog,
  text: Str,
  tokens: [Token],
  floor: Size,
  follows_share: Bool,
}

// If "the rest" begins at `at` and no name follows, returns its lead and where it ends.
pub fn RestReader.read(self, at: Size) -> (Lead, Size)? {
  rest_end = try @skip_rest(at)
  end = @bare_rest_end(rest_end)
  lead = read_lead(@vocabulary, @tokens[..rest_end], @floor, @follows_share)
  if lead.start >= at or lead.asks_for_all() {
    if @is_in_pan(at, rest_end) { return none }
    return (
      Lead { start: at, portion: :share_of_rest(Fraction.of(1)), is_partitive: true },
      try end,
    )
  }

  // Any word but a name can follow a portion, since that's never "the rest period".
  if end is none and @may_go_on_to_name(rest_end) { return none }
  (as_part(lead), end else rest_end)
}

// With no "the" to go by, "1/2 what's left" was read as "1/2 onion" is.
fn as_part(take lead: Lead) -> Lead {
  lead.is_partitive = true
  if lead.portion is :measured(count)
      and count.measure.unit.is_item()
      and count.low is none
      and is_proper(count.measure.amount) {
    lead.portion = :share_of_rest(count.measure.amount)
  }

  lead
}

// Skips "the rest", "the other half" or "what's left".
fn RestReader.skip_rest(self, at: Size) -> Size? {
  if @tokens[at].key is "what" | "whatever" { return @vocabulary.skip(:rest, @tokens, at) }
  if @tokens[at].key != "the" { return none }
  end = skip_any(@tokens, try @vocabulary.skip(:rest, @tokens, at + 1), ["half"])
  if key_at(@tokens, end - 1) is "other" | "last" { none } else { end }  // "one after the other"
}

// Returns true for "what's left in the pan". Its first words are from `at` to `end`.
fn RestReader.is_in_pan(self, at: Size, end: Size) -> Bool {
  place = @skip_manner(end)
  @tokens[at].key != "the"
    and key_at(@tokens, place) is "in" | "on"
    and skip_cookware(@vocabulary, @tokens, place + 1) is not none
}

// As `bare_end`, but words for how or when may follow, as in "the rest gradually".
fn RestReader.bare_rest_end(self, at: Size) -> Size? {
  next = @skip_manner(at)
  if next == at or @tokens[at - 1].key is not "rest" | "remainder" | "left" | "half" {
    return bare_end(@vocabulary, @tokens, at)
  }

  if bare_end(@vocabulary, @tokens, next) is not none { return at }

  // "Set the rest carefully aside" and "let the rest slowly cool" add none of it.
  if is_verb(@vocabulary, @tokens, next) or @leads_to_food(next) { none } else { at }
}

// Skips any "now", "later" or "gradually".
pub fn RestReader.skip_manner(self, at: Size) -> Size {
  var end = at
  while @tokens.get(end) is some(token) {
    if not is_manner(@text[token.start..token.end]) or @name_at(end) is not none { break }
    end += 1
  }

  end
}

// Returns true after the adverb of "thickly sliced ham" or "finely chopped kohlrabi", and false
// after that of "evenly across the top".
fn RestReader.leads_to_food(self, start: Size) -> Bool {
  for at in start..start + longest_description {
    if bare_end(@vocabulary, @tokens, at) is not none or @vocabulary.has(:article, @tokens, at) {
      return false
    }

    is_food = @tokens[at].key == "of"
      or @name_at(at) is not none
      or @vocabulary.has(:product, @tokens, at)
      or (is_unknown_word(@vocabulary, @catalog, @tokens, at)
        and @vocabulary.has(:descriptor, @tokens, at - 1)
        and at > start)
    if is_food { return true }
  }

  false
}

// Returns true after "the remaining" or in "the rest of the ham", and false in "the rest slowly".
fn RestReader.may_go_on_to_name(self, at: Size) -> Bool {
  next = @vocabulary.skip_all(:descriptor, @tokens, at)
  @tokens[at - 1].key is not "rest" | "remainder" | "left"
    or @tokens[at].key == "of"
    or @name_at(next) is not none
    or @vocabulary.has(:product, @tokens, next)
}

fn RestReader.name_at(self, at: Size) -> Found<Target>? { @catalog.find(@vocabulary, @tokens, at) }
