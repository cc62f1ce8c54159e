// Finds where a step mentions ingredients. What those mentions take is decided in kitchen.stet.
import ./catalog { Catalog, Target }
import ./phrases { Found }
import ./quantity { skip_any }
import ./tokens { Token, key_at, tokenize, wording }
import ./vocabulary { Vocabulary }

pub data Mention {
  step: Size,  // from 0
  wording: Text,
  end: Size,  // an offset in the step's text
  target: Target,
}

pub fn find_mentions(
  vocabulary: Vocabulary,
  catalog: Catalog,
  step: Size,
  text: Str,
) -> List<Mention> {
  var scanner = Scanner { vocabulary, catalog, step, text, tokens: tokenize(text) }
  var at = 0
  while at < scanner.tokens.size { at = scanner.read_at(at) }
  scanner.mentions
}

type Scanner {
  vocabulary: read Vocabulary,
  catalog: read Catalog,
  step: Size,
  text: Str,
  tokens: List<Token>,
  mentions: List<Mention> = [],
}

// Returns where to look next.
fn Scanner.read_at(edit self, at: Size) -> Size {
  name = @name_at(at) else return at + 1
  if @vocabulary.skip(:product, @tokens, at) is some(end) and end > name.end { return end }
  if @is_verb(at, name.end) or @is_unit(at, name.end) { return name.end }

  end = @skip_part(name.end)
  if @is_before_product(at, end) { return end }
  @mentions.push(Mention {
    step: @step,
    wording: wording(@text, @tokens[at..end]),
    end: @tokens[end - 1].end,
    target: name.meaning,
  })

  end
}

fn Scanner.name_at(self, at: Size) -> Found<Target>? { @catalog.find(@vocabulary, @tokens, at) }

// Returns true for the first word of "Cream the butter" or "then flour a board".
fn Scanner.is_verb(self, at: Size, end: Size) -> Bool {
  begins_clause = key_at(@tokens, at - 1) is "" | "," | ";" | ":" | "and" | "then" | "lightly"
  if end > at + 1 or not begins_clause { return false }

  next = key_at(@tokens, end)
  if next == "the" or (next == "a" and not @vocabulary.has(:vague, @tokens, end)) { return true }
  @vocabulary.has(:action, @tokens, at)
    and (at == 0 or next == "together" or @name_at(end) is not none)
}

// Returns true for "cloves" in "2 cloves of garlic", even if the spice is listed too.
fn Scanner.is_unit(self, at: Size, end: Size) -> Bool {
  @vocabulary.units.find(@tokens, at)?.end == end
    and @name_at(skip_any(@tokens, end, ["of"])) is not none
}

// Skips the rest of "lemon juice" or "garlic cloves".
fn Scanner.skip_part(self, at: Size) -> Size {
  if @vocabulary.units.find(@tokens, at) is some(unit) and unit.meaning.dimension is :count(_) {
    return unit.end
  }

  @vocabulary.skip(:part, @tokens, at) else at
}

// Returns true for "the egg mixture" or "the flour mix", and false for "add flour mix well".
fn Scanner.is_before_product(self, at: Size, end: Size) -> Bool {
  @vocabulary.has(:product, @tokens, end)
    and (key_at(@tokens, at - 1) == "the" or not @vocabulary.has(:action, @tokens, end))
}
