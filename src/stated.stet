// Finds the amounts of food that a step's own words state. Those words never change, so a scaled
// recipe has to give each amount again.
part stated_apart

import ./catalog { Catalog }
import ./cookware { skip_cookware }
import ./cue { read_cue }
import ./fraction { Fraction }
import ./ledger { Reading }
import ./measure { Measure, Unit }
import ./more { Neighbors, neighbors_of }
import ./quantity { Quantity, is_proper, read_number, read_quantity, read_unit }
import ./rest { is_rest_of_other }
import ./scanner { says_to_repeat }
import ./step_tokens { tokenize_step }
import ./temperatures { is_stated_in_c, is_stated_temperature }
import ./tokens { Token, is_word_at, key_at, plural, singular_if_regular, skip_any, wording }
import ./unnamed { ends_phrase }
import ./vocabulary { Vocabulary }

pub data Stated {
  quantity: Quantity,  // as it's written
  end: Size,           // the offset of its unit's end, or else of its food's name's
  owner: Size?,        // the position of the mention that it's a part of, among the step's
  for_each: Text?,     // its wording, if it's for each of several things and no stock counts it
}

// Where a mention's lead and name begin among the tokens, and where it ends.
data Span { owner: Size, start: Size, name: Size, end: Size }

type Finder {
  vocabulary: read Vocabulary,
  catalog: read Catalog,
  readings: [Reading],
  text: Str,
  tokens: List<Token>,
  spans: List<Span>,
  keeper: Size?,  // the first mention with a "reserving" after it, which may be much further on
  is_repeated: Bool,
}

// `readings` are this step's. The result is in order.
pub fn find_stated(
  vocabulary: Vocabulary,
  catalog: Catalog,
  text: Str,
  readings: [Reading],
) -> List<Stated> {
  tokens = tokenize_step(vocabulary, text)
  spans = find_spans(tokens, readings)
  keeper = readings.find_where(reading => reading.mention.lead.keeping is some(:after_name(_)))
  is_repeated = says_to_repeat(vocabulary, tokens)
  finder = Finder { vocabulary, catalog, readings, text, tokens, spans, keeper, is_repeated }
  var found = List<Stated>(), at = 0
  while at < finder.tokens.size {
    (next, stated) = finder.read_at(at)
    if stated is some(amount) { found.push(amount) }
    at = next
  }

  found
}

// Leaves out the likes of "2 tins" and "100 ml of the sauce", which may or may not be food.
fn find_spans(tokens: [Token], readings: [Reading]) -> List<Span> {
  var spans = List<Span>()
  for owner, reading in readings {
    mention = reading.mention
    if mention.target is :something_else or is_rest_of_other(reading) { continue }
    end = tokens.partition_point(token => token.end <= mention.end)
    spans.push(Span { owner, start: mention.lead.start, name: end - mention.name.size, end })
  }

  spans
}

// Returns where to look next, and any amount of food that begins here.
fn Finder.read_at(self, at: Size) -> (Size, Stated?) {
  if @vocabulary.skip(:vague, @tokens, at) is some(end) { return (end, none) }
  ahead = @spans.get(@spans.partition_point(span => span.end <= at))
  around = if ahead is some(span) and span.start <= at { span } else { none }
  owner = around?.owner else @owner_after(at)
  if around is some(span) and at < span.name {
    quantity = @amount_at(at, span.name) else @lone_unit(at, span) else return (at + 1, none)
    food = @in_lead(at, quantity, span) else return (quantity.end, none)
    return (food.end, @stated(at, food, owner))
  }

  // A name can have a number in it, as "five spice" does.
  if around?.name == at and @catalog.find(@vocabulary, @tokens, at) is some(name) {
    return (name.end, none)
  }

  // A quantity stops short of the next mention.
  limit = around?.end else ahead?.start else @tokens.size
  quantity = @amount_at(at, limit) else return (at + 1, none)
  food = @apart(at, quantity, owner) else return (quantity.end, none)
  if food.end > limit { return (quantity.end, none) }
  (food.end, @stated(at, food, owner))
}

// `quantity` begins at `at`.
fn Finder.stated(self, at: Size, take quantity: Quantity, owner: Size?) -> Stated {
  if key_at(@tokens, at - 3) == "between" and @tokens[at - 1].key == "and" {
    quantity.low = read_number(@vocabulary, @tokens, at - 2)?.meaning else quantity.low
  }

  for_each = @for_each(at, quantity, owner)
  Stated { end: @tokens[quantity.end - 1].end, quantity, owner, for_each }
}

fn Finder.for_each(self, at: Size, quantity: Quantity, owner: Size?) -> Text? {
  reading = @readings[owner else return @for_each_apart(at, quantity)]
  if reading.is_for_each() { reading.mention.wording } else { none }
}

fn Finder.span_before(self, at: Size) -> Span? {
  @spans.get(@spans.partition_point(span => span.end <= at) - 1)
}

// Finds the mention that an amount after it belongs to, as what it keeps back or in brackets.
fn Finder.owner_after(self, at: Size) -> Size? {
  if @keeper is some(owner) and @is_kept_by(owner, at) { return owner }
  span = try @span_before(at)
  is_bracketed = at == span.end + 1 and @tokens[span.end].key == "("
  if is_bracketed or @is_kept_by(span.owner, at) { span.owner } else { none }
}

fn Finder.is_kept_by(self, owner: Size, at: Size) -> Bool {
  @readings[owner].mention.lead.keeping is some(:after_name(words))
    and words.start <= @tokens[at].start < words.end
}

// Reads a quantity that ends by `limit`. "Another" is one, unless a number follows it.
fn Finder.amount_at(self, at: Size, limit: Size) -> Quantity? {
  tokens = @tokens[..limit]
  if tokens[at].key == "another" and read_number(@vocabulary, tokens, at + 1) is none {
    return Quantity.one_of(Unit.item(), at + 1)
  }

  // "A scant 1/2 cup" or "a 1/2 cup of" isn't a pack of that size.
  quantity = try read_quantity(@vocabulary, tokens, at)
  is_pack = quantity.measure.unit.is_item() and not quantity.equivalences.is_empty()
  is_measure = key_at(tokens, quantity.end) == "of" or @vocabulary.has(:hedge, tokens, at + 1)
  if is_pack and is_measure and @is_a(at) { none } else { quantity }
}

fn Finder.is_a(self, at: Size) -> Bool { key_at(@tokens, at) is "a" | "an" }

// Reads the "tablespoon" of "the remaining tablespoon of oil".
fn Finder.lone_unit(self, at: Size, span: Span) -> Quantity? {
  unit = try @vocabulary.units.find(@tokens, at)
  measure = try @readings[span.owner].mention.lead.quantity()?.measure
  if unit.meaning == measure.unit and unit.end <= span.name {
    Quantity.one_of(unit.meaning, unit.end)
  } else {
    none
  }
}

// `quantity` begins at `at`, before a mention's name. If it's of that food, this returns it with
// its unit, and ending where the scaled amount goes.
fn Finder.in_lead(self, at: Size, quantity: Quantity, span: Span) -> Quantity? {
  reading = @readings[span.owner]
  lead = reading.mention.lead
  if lead.turn is not none { return none }
  if not quantity.measure.unit.is_item() {
    return if @measures_food(quantity, span) { quantity } else { none }
  }

  // A share isn't restated, and nor is the 70% of "70% chocolate".
  article_end = @vocabulary.skip(:article, @tokens, skip_any(@tokens, quantity.end, ["of"]))
  is_share = is_proper(quantity.measure.amount) and article_end is not none
  if is_share or key_at(@tokens, quantity.end - 1) == "%" { return none }
  if lead.portion is :vague {
    return @in_unknown_unit(at, quantity) else @counted(at, quantity, span.owner)
  }

  if lead.portion is :one {
    return if @counts_one(span) { Quantity.one_of(Unit.item(), span.end) } else { none }
  }

  // The "a" of "an extra 2 eggs" isn't their number.
  asked = try lead.quantity()
  if @is_a(at) and asked.measure.amount != quantity.measure.amount { return none }

  // The unit can come later, as in "2 more tbsp" or "2 garlic cloves".
  var counted = copy quantity
  counted.measure.unit = asked.measure.unit
  is_of_whole =
    article_end is some(next) and read_number(@vocabulary, @tokens[..span.name], next) is not none
  is_nameless = reading.mention.target is :rest(_) and counted.measure.unit.is_item()
  if is_of_whole or is_nameless { return counted }  // "1 of the 2 tins" or "2 of the rest"
  counted.end = @unit_end(counted.measure.unit, quantity.end, span.end)
  if counted.measure.unit.is_item() or @measures_food(counted, span) { counted } else { none }
}

// Returns the position after the first such unit from `start` on, or `end` if there's none by then.
fn Finder.unit_end(self, unit: Unit, start: Size, end: Size) -> Size {
  for at in start..end {
    if @vocabulary.units.find(@tokens[..end], at) is some(found) and found.meaning == unit {
      return found.end
    }
  }

  end
}

// Returns false for "180C oil", "the 400 g tins of tomatoes" and "a 2 cm layer of cheese".
fn Finder.measures_food(self, quantity: Quantity, span: Span) -> Bool {
  unit = quantity.measure.unit
  is_listed = @readings[span.owner].mention.is_of_list()  // "rice paper" or "oven chips"
  if not is_listed and names_equipment(@tokens[span.name..span.end]) { return false }
  if unit.is_length() {
    return has_drawn(@readings[span.owner]) or @tokens[quantity.end - 1].key == "piece"
  }

  is_size = unit.dimension is not :count(_)
    and @vocabulary.units.find(@tokens[..span.name], quantity.end) is not none
  not is_size and not is_stated_temperature(@tokens, quantity)
}

fn has_drawn(reading: Reading) -> Bool {
  reading.added.any(addition => addition.amount is not none)
}

// Returns true for "add an egg". It's false for "a chicken" that's listed by weight, and for "a
// water bath" or "make a pesto".
fn Finder.counts_one(self, span: Span) -> Bool {
  reading = @readings[span.owner]
  ingredients =
    reading.mention.likeliest().map(id => @catalog.ingredients[id].quantity?.measure.unit.is_item())
  if ingredients.has(true) { return true }
  if ingredients.has(false) or @catalog.is_made_here(reading.mention.name) { return false }

  is_made = key_at(@tokens, span.start - 1) is "make" | "form" | "like" | "into" | "to"
  ends_phrase(@vocabulary, @tokens, span.end) and not is_made
}
