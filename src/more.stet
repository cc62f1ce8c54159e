// "50 ml more" and "2 more tbsp", with no name, are read as "another 50 ml" is. That's rule 11 of
// NOTES.md, both for what a step takes and for what's scaled.
import ./quantity { Quantity, read_count }
import ./temperatures { is_celsius }
import ./tokens { Token, key_at, skip_any }
import ./unnamed { bare_end, ends_phrase }
import ./vocabulary { Vocabulary }

// Reads a weight or a volume that says "more", as in "50 ml more" or "2 more tbsp".
fn read_more(vocabulary: Vocabulary, tokens: [Token], at: Size) -> Quantity? {
  var quantity = try read_count(vocabulary, tokens, at)
  is_before_unit = key_at(tokens, quantity.end) == "more"
  if is_before_unit { quantity.end += 1 }
  quantity.read_after_number(vocabulary, tokens)
  if quantity.measure.unit.dimension is :count(_) { return none }
  if is_before_unit { return quantity }

  if key_at(tokens, quantity.end) != "more" { return none }
  quantity.end += 1
  quantity.read_alternatives(vocabulary, tokens)  // "1 cup more (120 g)"
  quantity
}

// Reads one that a step takes, and returns where it ends, after any "of it". Like "another 50 ml",
// it needs no verb before it.
pub fn read_bare_more(
  vocabulary: Vocabulary,
  text: Str,
  tokens: [Token],
  at: Size,
) -> (Quantity, Size)? {
  quantity = try read_more(vocabulary, tokens, skip_any(tokens, at, ["another"]))
  if is_celsius(text, tokens, quantity.end - 2) { return none }  // "turn it up 25C more"
  (quantity, try bare_end(vocabulary, tokens, quantity.end))
}

// The words around a stated amount that can show it to be a size, a total or a pace.
pub data Neighbors {
  before: [Token],
  after: Size,  // the position of the first
}

pub fn Neighbors.last_key(self) -> Str { key_at(@before, @before.size - 1) }

// The amount is from `at` to `end`. "Another" stands between a number and the words before it, so
// those don't count for "50 ml more" either, and the words after it begin after its "more".
pub fn neighbors_of(vocabulary: Vocabulary, tokens: [Token], at: Size, end: Size) -> Neighbors {
  if read_more(vocabulary, tokens, at)?.end is some(after)
      and ends_phrase(vocabulary, tokens, after) {
    is_named = key_at(tokens, after) == "of" and key_at(tokens, after + 1) is not "it" | "them"
    if not is_named { return Neighbors { before: [], after } }
  }

  Neighbors { before: tokens[..at], after: end }
}
